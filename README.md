# Weather Inside the Crate
A library for C that steps heat and moisture through a painting's packing, a minute at a time. It shows the wooden panel's delayed swelling, the periods outside the lender's limits, and how long the crate has to rest before it's opened, whether that's once or at every stop of a tour.

## Try it
    stet release crate.stet --lib c -o out
    cc -O2 -iquote out hosts/c/courier.c out/crate_rt.c out/crate_try.c out/libcrate.a -pthread -lm -o out/courier
    out/courier 4

That flies an oak panel in a double crate, and leaves it for 4 hours on an apron at -15 °C. It prints a chart, and then:

    too cold from 13:40 to 26:44, by up to 10.1, during: apron van gallery
    temperature swing from 14:10 to 15:47, by up to 0.208, during: apron
    bowing from 16:52 to 32:55, by up to 0.67, during: van gallery
    Rest the crate for 17:45 before opening it.

`out/courier tour` plans the whole loan, which is opened at customs, in the gallery and back home:

    too cold from 13:40 to 30:29, by up to 10.1, during: apron customs
    temperature swing from 14:10 to 15:47, by up to 0.208, during: apron
    bowing from 16:52 to 45:18, by up to 0.863, during: customs van gallery
    too warm from 111:37 to 118:34, by up to 2.99, during: summer-apron home
    bowing from 111:56 to 125:49, by up to 0.609, during: summer-apron home
    bowing from 126:06 to 127:05, by up to 0.316, during: home

    customs: arrives at 16:00, rests for 17:49, opens at 33:49.
    gallery: arrives at 36:19, rests for 24:00, opens at 60:19.
    home: arrives at 112:19, rests for 13:46, opens at 126:05.

A stop with no time gives its reason instead, and one that opens on a wet panel adds a warning. The demo's stops have no longest rest. With one of 10 hours at customs, that line would be:

    customs: arrives at 16:00, rests for 10:00, cut short by 7:49, opens at 26:00.

If opening late would be unsafe, the line warns of that too. After 150 minutes on the apron, a gallery that allows half an hour would get:

    gallery: arrives at 14:30, rests for 0:30, cut short by 16:50, opens at 15:00. Warning: unsafe to open from 15:12, when the panel would be near or below the dew point.

## Call it
Start from [hosts/c/courier.c](hosts/c/courier.c), which makes both calls. out/crate.h gives each field's meaning, unit and range.

- **Use `plan_tour` to learn when to open the crate,** at one stop or at many. It chooses each rest, so there's no length to guess, and its readings include the openings.
- **Use `forecast` for a journey whose times are all fixed,** and that ends shut. Its advice looks no further than the end of the last leg, so a last leg of 5 minutes can say "open now" while the cold is still on its way in. It's also the one to use for a rest of over a week.

### A forecast
    crate_try_forecast(&heap, &packing, &packed_in, journey, &limits, &result)

| You give | |
|-|-|
| `packing` | The panel, and the cases around it from the outside in. Each case has layers, a seal and any packs. |
| `packed_in` | The climate in which the crate had settled when it was shut. |
| `journey` | Legs, each with its minutes and climate. A leg may be open, as for customs. **The last leg is the rest in the room where the crate will be opened.** |
| `limits` | The lender's temperature, humidity, swings, swelling and bow, and the conditions for opening. `INFINITY` turns off a limit on swings or shape. |

| You get | |
|-|-|
| `readings` | One for each minute, to chart: the air around the panel, the panel's temperature and shape, and the water in nanograms. `condensed_on_panel` is the part of the dew or frost that's on the panel's faces or in its wood. |
| `breaches` | Each period outside a limit, with its worst moment and the indexes of its legs. A panel that has dew on it, or is below the dew point of the air around it, is always in a `condensation` breach. Its excess is the degrees below that dew point, or 0 if it's only wet. Dew that's only on walls or packs is no breach. |
| `opening` | The earliest time to open, or why there's none. It holds until the last leg ends, so make that leg as long as the crate could be left. |

Opening is *acceptable* when the room is within the lender's temperature and humidity, or past them by no more than 0.0006, and all of the panel is above the room's dew point by the lender's margin, which is at least 0.05 °C, and within their gap of its temperature. That least margin only allows for the dew point's formula, so **a lender's margin must cover the model's error,** which is described below.

**Dew on the panel doesn't delay the opening,** since in a tight case it may never dry, and a conservator should see it. So look for a breach that's still running at the advised minute: one with `first_minute <= opening.ready.minute` and `opening.ready.minute <= last_minute`. If it's `condensation`, expect a wet panel.

A journey that can't be made, such as one whose panel doesn't fit, comes back as a `crate_Problem`. A number that's out of range stops the call, and `crate_stopped()` says why. Plain `crate_forecast` aborts the process on such a number, so use the `try` form for numbers that people enter. A year's journey takes about 3 seconds and 85 MB.

### A tour
    crate_try_plan_tour(&heap, &packing, &packed_in, itinerary, &limits, &result)

The packing, its climate and the limits are the same. Each leg of the `itinerary` is `ordinary` or a `stop`, in any order. An ordinary leg that's open is opened regardless, with no advice.

A stop gives a room's `climate`, the `minutes` for which the crate is to be open, and `least_rest_minutes`, from 0 to 10,080. The room's air is still. The crate rests there shut, is open for those minutes, and goes straight on. Its rest is the fewest minutes, no fewer than the least, after which opening is acceptable and would stay so if it were left shut until 10,080 minutes (a week) after it arrived. If there's no such rest, it has none and isn't opened. It stands shut for the stop's minutes, and the tour goes on.

A stop may also give `longest_rest_minutes`, from 1 to 10,080 and no shorter than its least rest. Left out, or 0, it has none. A rest that would be longer is cut to it, and later legs find the crate as that shorter rest left it. A cut rest isn't a breach in itself, and a stop that would get no time anyway keeps its reason.

- **A cut rest gives up the lender's gap and dew margin,** so it may leave nothing to cover the model's error. The opening minute's reading has the panel's temperature.
- **It may be safe for only minutes,** since cold can still be on its way in. If so, `first_unsafe_minute.is_some` is true, and its `value` is the first minute, counted from packing, at which the panel would be no more than 0.05 °C above the dew point if the crate were left shut. It looks until 10,080 minutes after arrival, and changes no rest. Uncut rests and stops with no time have none.
- **It never opens the crate below the dew point.** If the longest rest would end with any of the panel below the room's dew point, or within 0.05 °C of it, the stop gets no time. Its reason is `near_dew_point`, and `needs_longer_rest` is true. At the demo's customs, that's any longest rest under 280 minutes. To see what opening it regardless would do, write the stop as a shut leg and an open one.

| You get | |
|-|-|
| `stops` | For each stop in order, its `leg`, its `arrival_minute` and its `opening`. That's the opening minute and the rest's length, or else a reason, judged at the end of that week unless `needs_longer_rest` is true. `is_wet_at_opening` says that the panel has dew on it at the opening minute, which doesn't delay the opening. `cut_short_minutes` is how much rest was given up, which is 0 for a rest that wasn't cut and for a stop with no time. `first_unsafe_minute` warns against opening late. |
| `readings`, `breaches` | As in a forecast, for the tour as planned. They number the legs as the itinerary does, so a stop is one leg. The first open reading is the one after the opening minute. |

Refusals and ranges are a forecast's, except that a tour may end open. A year's tour with 24 stops takes about 5 seconds and 90 MB. Each stop takes 12 ms of that, however short it is.

## The model
The panel is cut into 16 slices, and each layer into 8 or more. Where a layer absorbs water, its slices get thinner toward each face that vapor crosses, down to the depth that it reaches in a minute at -15 °C. So 25 mm of plywood has up to 24. Neighboring layers of the same material are cut as one, so splitting a layer changes nothing but rounding.

Heat and vapor diffuse through the slices, air flows through each seal in proportion to the pressure across it, and water above saturation condenses, whether that's in the air, in a slice or on a face of a wall or the panel. The panel's width and bow follow from the water at each depth.

Materials take up water in proportion to humidity, which fits wood from about 30% to 70% and understates swelling above that. Sunshine, latent heat, heat through fasteners and mounts, heat in leaking air, the panel's edges, and the restraint of a frame or cradle are left out. **It hasn't been compared with data from a real crate,** so check it against a logger before a loan depends on it.

### Narrow gaps
Each surface has a film of air that passes 8 W/(m²·K). In a shut case, the contents are taken as centered, and a gap holds back heat as its two films do or as that thickness of still air does, at 0.025 W/(m·K), whichever is less. So a gap under 6.25 mm insulates less than a wide one. Open crates, packs and vapor have whole films, whatever the gap.

Where the gap differs from side to side, **a case has one resistance: the mean over the sides of what it holds, by their areas.** For the panel, only the front and back count, since its edges are left out.

That rule's limit is that each wall has one temperature at each depth. So a side that's tight, or touching, makes no cold spot, and passes less heat than it should while the wide sides pass more. A panel that lies against one wall is chilled faster on that face than it's forecast to be.

### Edges and corners
A wall's edges and corners conduct half as well as its flat sides: at each depth, heat and vapor cross the mean of the area there and the area of the case's inside. That rule was checked against heat solved in three dimensions, with the same films, one air in each case and the panel at one temperature.

These crates are airtight, with 12 mm of plywood outside any foam, and the demo's materials and limits. They're packed at 20 °C, stand at -15 °C in a wind of 6 m/s, and rest at 21 °C and 50%. Sizes are in mm.

| Oak panel | Inside of case | Foam | Hours outside | Rest in minutes | In three dimensions |
|-|-|-:|-:|-:|-:|
| 500 × 700 × 10 | 600 × 800 × 100 | 0 | 24 | 146 | 146 |
| the same | the same | 50 | 24 | 378 | 376 |
| the same | the same | 100 | 4 | 628 | 610 |
| the same | the same | 100 | 24 | 698 | 673 |
| the same, with no margin or gap | the same | 100 | 24 | 339 | 325 |
| 200 × 280 × 20 | 220 × 300 × 40 | 100 | 24 | 956 | 911 |
| the same, with no margin or gap | the same | 100 | 24 | 454 | 427 |
| 1200 × 1500 × 20 | 1250 × 1550 × 80 | 100 | 24 | 1564 | 1547 |

So those rests are 0 to 6.3% long. After the 4 hours, the panel's coldest is -2.6 °C, against -3.3.

The tests also draw single and double crates, with panels of 200 to 1500 mm a side, 6 to 20 mm of plywood, up to 100 mm of foam and sometimes a wooden lining. The mean time that a change takes to reach the panel is typically 2% long, and has to be from 4% short to 15% long. It's shortest for a small, thin panel in thick plywood with no foam, so give such a crate a dew margin.

**Beyond those crates the rule is a guess,** as it is for vapor in all of them.

## What's proved
These hold for every forecast that's returned, and tours have their own list below. They're about the model, whose physics is only tested. So is working out a reading's humidity, dew point, swings, shape and dew, on which the breaches and the warning of a wet panel rely.

**Opening**
- Opening is never advised while any of the panel's 16 slices is below the room's dew point or within 0.04 °C of it, from the advised minute until the last leg ends. That holds before rounding.
- The room's dew point is the one that Alduchov and Eskridge's formulas give. How near those are to nature is only tested, below.
- Each reading's coldest and warmest are those of all 16 slices at that minute, rounded.
- The advised minute is the first since arrival from which opening stays acceptable. There's always such advice unless opening is still unacceptable when the last leg ends, and then the reason that's given is true.

**Water**
- Each minute, the whole nanograms in the crate change by exactly what went through leaks or the opening. None goes through the opening while the crate is shut, and none leaks if its outer seal is airtight. How much should go through is only tested, and the model lets no vapor seep through the outermost wall, even if it's bare wood.
- No reading has less than no water in the panel, in the packs or as dew. The panel and the packs together never have more than the total.
- The dew on the panel is never less than none, or more than the crate's dew.

**Breaches**
- Every minute whose reading is outside a limit is in a breach of that limit. Outside means past it by more than rounding could add, which is taken as 0.0006, or 0.000006 for the shape and 0 for condensation. A NaN counts as outside.
- Each breach is outside its limit throughout, and isn't part of a longer one.
- Every minute whose reading has any dew on the panel is in a condensation breach. The only other minutes in one are those when the panel is below the air's dew point, or either is NaN.
- Every breach names all the legs during which it occurred, and no others.
- Breaches are listed once each, in the order that they begin, with their first worst minute and its excess.

**Refusals**
- A journey is refused if it has no legs, ends open, doesn't fit or is too large, and the `crate_Problem` is one that it has. Fit is right to 10 nanometers on a side, and a cubic millimeter of air.
- Too large means that the slices and packs could absorb over 100 tonnes of water, or that they and the air come to over 500,000 m³. What each absorbs and its volume are only tested.
- The only other refusal is `flooded`, which a crate that's airtight and stays shut never gets. For other crates, it's only tested that it takes 1,000 tonnes of water.

**Tours**
- Each stop has one piece of advice, in order, with its own index and the minute at which the leg before it ends.
- No stop opens the crate while any of the panel's 16 slices is below that room's dew point or within 0.04 °C of it, before rounding. That's at the opening minute, even of a rest that's cut short. That the panel stays above the dew point while the crate is open is only tested, in rooms of about 50% humidity. In saturated air it may not.
- The rest that a stop needs is the fewest minutes, no fewer than its least, from which opening would stay acceptable until 10,080 minutes after arrival, for the crate as the earlier legs and rests left it.
- A stop that opens the crate gets the rest that it needs, or its longest rest if that's shorter, and says that it was cut short by exactly the difference. After a cut rest, the lender's margin and gap may not be met.
- In the week after arrival, opening late is never below the dew point without a warning. If the crate is left shut, all 16 slices stay over 0.04 °C above it, before rounding, from the opening minute until just before the first unsafe minute. If there's none, they do until 10,080 minutes after arrival.
- A first unsafe minute is the first in that week, after the opening minute, at which the shut panel's coldest, rounded as in a reading, isn't more than 0.05 °C above the dew point. Only a cut rest has one.
- A stop with a longest rest lasts no longer than that rest and its own minutes together. One without is never cut short, and never says that it needs a longer rest.
- A stop opens the crate except in two cases, and in both it's cut short by 0:
  - Opening would still be unacceptable after those 10,080 minutes. The reason that's given is true.
  - Opening would be acceptable by then, but the longest rest would end with the panel no more than 0.05 °C above the dew point. The stop says that it needs a longer rest, which it does in no other case.
- A stop says that the panel is wet just when it opens the crate and that minute's reading has dew on the panel.
- The readings are those of a forecast of the tour written out as shut and open legs, but for the legs' numbers. There's one for each minute, with its leg of the itinerary.
- All that's said above of water and of breaches holds, by the itinerary's legs. At a stop, water goes through the opening only after the advised minute, and never if there's no time. That the breaches are also listed just as that forecast lists them is only tested.
- A tour is refused if it has no legs, doesn't fit or is too large, and the `crate_Problem` is one that it has. The only other refusal is `flooded`, and then the journey as planned floods.

## What's only tested
- Cooling, wind, narrow gaps, vapor diffusion, coatings, leaks, breathing, packs, opening, dew and bowing are compared with textbook solutions.
- Heat through edges and corners is compared with three dimensions, as above. The model for the drawn crates is src/solid.tests.
- Drawn crates with up to 25 mm of plywood and 100 mm of foam in a layer, shut and at a steady pressure, are compared with the same walls cut far finer, from -30 to 45 °C. The largest bow has to be within 10% or 0.05 mm, and the lowest and highest humidity within 1 point. About 1 crate in 20,000 is a little outside those, and harsher climates can cost a few points. The same bounds are tested in every climate for a layer that's entered as up to eight.
- Whole forecasts are compared with a plain model, src/plain.tests, on short journeys in which every number of the packing and the climates is drawn from a realistic range. It's written separately, but assumes the same physics.
- Drawn miniatures, down to 10 mm square and -70 °C, are compared with that model too. Its water isn't rounded. They must have dew and a breach where it has real dew, and neither where it's dry and 1 °C above the dew point.
- Drawn tours, with and without longest rests, are compared with a slow planner, which asks `forecast` about a week at every stop.
- Crates from anywhere in the allowed ranges are checked for impossible readings, including NaN.
- The swings are compared with a plain search of the readings.
- Against Murphy and Koop's formulas, the dew point is at most 0.04 °C too low or 0.2 °C too high, at each whole degree and each whole percent from 1. The advice is judged by them too, in generated rooms. A `dew_margin_degrees` of 0 allows for that error, but not for the model's own.
- The C tests are in hosts/c/tests.c, and include a year's journey, a year's tour with 24 stops, and bad values for each kind of input. test/hosts.sh runs them and the demo.

## What's checked as it runs
Input ranges are checked on every call. So are indexes, overflow, that no cell of the crate holds less than no water, and that the room's dew point is from -274 to 71 °C, wherever the compiler hasn't ruled them out. A check that fails stops the call, and it isn't proved that none does.
