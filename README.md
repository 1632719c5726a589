# Weather Inside the Crate
This library tells an art courier how long a painting's crate has to rest before it's opened, for example after hours on a cold airport apron. A shipper's C program gives it the packing, the journey and the lender's limits. The library follows heat and moisture through the packing a minute at a time. It returns the periods outside those limits, the swelling and bow of the wooden panel, and the earliest acceptable time to open the crate, whether that's once or at every stop of a tour.

## Read this before you rely on it
**The model hasn't been compared with a real crate.** Check it against a data logger before a loan depends on it. Set the lender's dew margin wide enough to cover the model's error, since the least margin of 0.05 °C only allows for the dew point's formula.

### When you enter a crate and its journey
- **The outermost wall passes no vapor, so a bare wooden crate looks safer than it is.** After 30 days at 15% humidity, a box of 12 mm plywood seems to be at 48.7% inside, with no breach. With vapor crossing its wood, it's at 30.8%, and has been in breach since the fourth day. To enter such a crate, put it inside one more case, as [the example](#an-example) does. Make that case 1 mm larger each way than the crate's outside, with a wall of 0.001 mm of polythene and 1,000,000 air changes a day. If the crate's own seal has liters, give that case 1,000,000 of those too, or the crate can't breathe. The added case also holds back a little heat.
- **A seal with no liters never breathes.** However many air changes it has, it keeps its pressure through a flight, and draws in no damp air as it lands. So give a real seal its `liters_per_hour_per_hpa`.
- **Air changes carry no heat.** A drafty crate is forecast to stay just as warm as an airtight one.
- **A change of pressure in one step can make breaches that a gradual one doesn't.** A leg's climate is steady, and changes at once when the next leg starts. So enter a climb or a landing as several short legs. One flight in tests/seals.tests has three breaches as it stands, and none when each change is spread over 25 legs of a minute.

### When you call it
- **A stopped call loses its heap and every earlier result in it, so give each call its own `crate_Heap`.** A number that's out of range stops a call, and any later call with that heap gives `crate_HEAP_LOST`. Use the `crate_try_` functions for numbers that people enter, since the plain ones end the process instead.
- **Use `plan_tour` to learn when to open the crate,** even at a single stop. A forecast looks no further than its last leg, so a short one can say "open now" while the cold is still on its way in. In one test, a last leg of 5 minutes gets no rest where a stop gets 715 minutes.

### When you read its advice
- **The advice takes no account of the humidity in the crate, or of the panel's shape.** Nor does an earlier breach delay it. A crate that has dried out may be ready to open at once, and its panel may then bow in the room's air. A tour shows that as a breach, so read the breaches as well.
- **Dew on the panel doesn't delay the opening,** since in a tight case it may never dry, and a conservator should see it. A stop warns of it by `is_wet_at_opening`. In a forecast, look for a `condensation` breach that includes the advised minute.
- **A rest that's cut short gives up the lender's gap and dew margin, and may be safe for only minutes.** It never ends below the model's dew point, but it may leave nothing to cover the model's error. If the stop has a `first_unsafe_minute`, open the crate before then.

## Try it
These commands build the library and its demo, [hosts/c/courier.c](hosts/c/courier.c), and run it.

    stet release crate.stet --lib c -o out
    cc -O2 -iquote out hosts/c/courier.c out/crate_rt.c out/crate_try.c out/libcrate.a -pthread -lm -o out/courier
    out/courier 4

That flies an oak panel in a double crate, and leaves it for 4 hours on an apron at -15 °C. It prints a chart, and then:

    too cold from 13:40 to 26:44, by up to 10.1, during: apron van gallery
    temperature swing from 14:10 to 15:47, by up to 0.208, during: apron
    bowing from 16:52 to 32:55, by up to 0.67, during: van gallery
    Rest the crate for 17:45 before opening it.

`out/courier tour` plans the whole loan, which is opened at customs, in the gallery and back home:

    too cold from 13:40 to 30:29, by up to 10.1, during: apron customs
    temperature swing from 14:10 to 15:47, by up to 0.208, during: apron
    bowing from 16:52 to 45:18, by up to 0.863, during: customs van gallery
    too warm from 111:37 to 118:34, by up to 2.99, during: summer-apron home
    bowing from 111:56 to 125:49, by up to 0.609, during: summer-apron home
    bowing from 126:06 to 127:05, by up to 0.316, during: home

    customs: arrives at 16:00, rests for 17:49, opens at 33:49.
    gallery: arrives at 36:19, rests for 24:00, opens at 60:19.
    home: arrives at 112:19, rests for 13:46, opens at 126:05.

A stop with no time gives its reason instead, and one that opens on a wet panel adds a warning. The demo's stops have no longest rest. With one of 10 hours at customs, that line would be:

    customs: arrives at 16:00, rests for 10:00, cut short by 7:49, opens at 26:00.

If opening late would be unsafe, the line warns of that too. After 150 minutes on the apron, a gallery that allows half an hour would get:

    gallery: arrives at 14:30, rests for 0:30, cut short by 16:50, opens at 15:00. Warning: unsafe to open from 15:12, when the panel would be near or below the dew point.

## Call it
The header, out/crate.h, gives each field's meaning, unit and range. [NOTES.md](NOTES.md) has the finer rules, such as how readings are rounded.

### An example
This whole program finds the rest for a bare plywood crate that has spent an hour at -15 °C.

```c
#include <stdio.h>
#include "crate.h"

int main(void) {
  crate_Material oak = {.density = 650, .conductivity = 0.17, .specific_heat = 1700,
                        .vapor_resistance = 50, .buffering = 1.8, .humidity_drift = 0.35};
  crate_Material plywood = {.density = 550, .conductivity = 0.13, .specific_heat = 1600,
                            .vapor_resistance = 150, .buffering = 1.6, .humidity_drift = 0.35};
  crate_Material polythene = {.density = 930, .conductivity = 0.35, .specific_heat = 2000,
                              .vapor_resistance = 100000};
  crate_Layer film = {.material = polythene, .thickness_mm = 0.001};
  crate_Layer wall = {.material = plywood, .thickness_mm = 12};

  // The cases go from the outside in. The first isn't real, and only lets vapor reach the wood.
  crate_Case cases[] = {
    {.width_mm = 625, .height_mm = 825, .depth_mm = 125, .layers = {.data = &film, .size = 1},
     .seal = {.air_changes_per_day = 1000000}},
    {.width_mm = 600, .height_mm = 800, .depth_mm = 100, .layers = {.data = &wall, .size = 1},
     .seal = {.air_changes_per_day = 2}},
  };
  crate_Packing packing = {
    .cases = {.data = cases, .size = 2},
    .panel = {.width_mm = 500, .height_mm = 700, .thickness_mm = 10,
              .wood = oak, .swelling_ratio = 0.2, .paint_air_meters = 2},
  };
  crate_Limits limits = {
    .min_celsius = 15, .max_celsius = 25, .min_humidity_percent = 45, .max_humidity_percent = 55,
    .max_hourly_swing_degrees = 3, .max_daily_swing_percent = 5,
    .max_swelling_percent = 0.05, .max_bow_mm = 0.5,
    .dew_margin_degrees = 3, .max_opening_gap_degrees = 2,
  };

  // The crate is packed indoors, waits outside for an hour, and comes back to be open for an hour.
  crate_Climate room = {.celsius = 20, .humidity_percent = 50, .pressure_hpa = 1010};
  crate_Climate winter = {.celsius = -15, .humidity_percent = 75, .pressure_hpa = 1010};
  crate_TourLeg legs[] = {
    {.kind = crate_TourLeg_ordinary, .ordinary = {.minutes = 60, .climate = winter}},
    {.kind = crate_TourLeg_stop, .stop = {.minutes = 60, .climate = room}},
  };
  crate_TourLegSlice itinerary = {.data = legs, .size = 2};

  crate_Heap heap = {0};  // Each call needs its own.
  crate_TourPlanOrProblem result;
  if (crate_try_plan_tour(&heap, &packing, &room, itinerary, &limits, &result) != crate_RETURNED) {
    printf("The call stopped: %s\n", crate_stopped());
  } else if (result.kind == crate_TourPlanOrProblem_failed) {
    printf("The tour was refused, with crate_Problem %d.\n", result.failed.kind);
  } else {
    crate_StopAdvice advice = result.ok.stops.data[0];
    printf("There are %zu breaches.\n", result.ok.breaches.size);
    if (advice.opening.kind == crate_Opening_ready) {
      printf("Rest the crate for %d minutes.\n", (int)advice.opening.ready.rest_minutes);
    } else {
      puts("Don't open the crate here.");
    }
    if (advice.is_wet_at_opening) puts("The panel will be wet.");
  }
  crate_free_heap(&heap);  // This frees the result too.
}
```

Save it as out/example.c. Once the library is built as above, these commands run it:

    cc -O2 out/example.c out/crate_rt.c out/crate_try.c out/libcrate.a -pthread -lm -o out/example
    out/example

It prints:

```text
There are 6 breaches.
Rest the crate for 140 minutes.
```

### What both calls take and return
    crate_try_plan_tour(&heap, &packing, &packed_in, itinerary, &limits, &result)
    crate_try_forecast(&heap, &packing, &packed_in, journey, &limits, &result)

- `packing` is the panel, and the cases around it from the outside in. Each case has layers, a seal and any packs.
- `packed_in` is the climate in which the crate had settled when it was shut.
- Each leg has its minutes and its climate. A leg may be open, as for customs, and is then opened regardless, with no advice.
- `limits` has the lender's temperature, humidity, swings, swelling and bow, and the conditions for opening. `INFINITY` turns off a limit on swings or shape.

The result has `readings` and `breaches`. There's a reading for each minute, with the air around the panel, the panel's temperature and shape, and the water in nanograms. Its `condensed_on_panel` is the part of the dew or frost that's on the panel's faces or in its wood.

A breach is a period outside one limit, with its worst moment and the indexes of its legs. A panel that has dew on it, or is below the dew point of the air around it, is always in a `condensation` breach. That breach's excess is the degrees below the dew point, or 0 if the panel is only wet. Dew that's only on walls or packs is no breach.

Opening is *acceptable* when all three of these hold:
- The room is within the lender's temperature and humidity, or past them by no more than 0.0006.
- All of the panel is above the room's dew point by the lender's margin, and in any case by more than 0.05 °C.
- All of the panel is within the lender's gap of the room's temperature.

A journey that can't be made comes back as a `crate_Problem`. That happens if it has no legs, if something doesn't fit in its case, or if there's too much water to count: the crate could absorb over 100 tonnes or is over 500,000 m³, or over 1,000 tonnes would come in by leaks, or by opening. A number that's out of range stops the call instead, and `crate_stopped()` says why.

### A tour
Each leg of the `itinerary` is `ordinary` or a `stop`, in any order, and a tour may end open. A stop gives a room's `climate`, and the `minutes` for which the crate is to be open. The room's air is still. The crate rests there shut, is open for those minutes, and goes straight on.

The rest is the fewest minutes after which opening is acceptable, and would stay so if the crate were left shut until 10,080 minutes (a week) after it arrived. It's no shorter than the stop's `least_rest_minutes`, which is from 0 to 10,080. If there's no such rest, the stop gets no time. The crate then has no rest, stands shut for the stop's minutes, and goes on.

A stop may also give `longest_rest_minutes`, from 1 to 10,080 and no shorter than its least rest. If that's left out, or 0, it has none. A rest that would be longer is cut to it, and later legs find the crate as that shorter rest left it. A cut rest isn't a breach in itself, and a stop that would get no time anyway keeps its reason.

If the longest rest would end with any of the panel below the room's dew point, or within 0.05 °C of it, the stop gets no time. At the demo's customs, that's any longest rest under 280 minutes. To see what opening it regardless would do, write the stop as a shut leg and an open one.

The result's `stops` has the advice for each stop, in order:
- `leg` and `arrival_minute` say which stop it is, and when the crate gets there.
- `opening` has the opening minute and the rest's length, or else the reason why there's no time. A reason is judged at the end of that week, unless `needs_longer_rest` is true.
- `needs_longer_rest` says that only the longest rest keeps the crate shut. The reason is then `near_dew_point`.
- `cut_short_minutes` is how much rest was given up. It's 0 for a rest that wasn't cut, and for a stop with no time.
- `first_unsafe_minute`, if its `is_some` is true, has in its `value` the first minute after a cut rest at which the panel would be no more than 0.05 °C above the dew point if the crate were left shut. It's counted from packing, looks to the end of that week, and changes no rest. Uncut rests and stops with no time have none.
- `is_wet_at_opening` says that the panel has dew on it at the opening minute.

The readings and breaches are those of the tour as planned, openings and all. They number the legs as the itinerary does, so a stop is one leg. The opening minute's reading has the panel's temperature as the rest ends, and the first open reading is the one after it.

A year's tour with 24 stops takes about 5 seconds and 90 MB. Each stop takes 12 ms of that, however short it is.

### A forecast
Use `forecast` for a journey whose times are all fixed, or for a rest of over a week. Its last leg is the rest in the room where the crate will be opened, so that leg can't be open.

The result's `opening` is the earliest time from which opening stays acceptable, or else the reason why there's none. It holds only until the last leg ends, so make that leg as long as the crate could be left. A year's journey takes about 3 seconds and 85 MB.

## What's proved
These hold for every forecast that's returned, and tours have their own list below. They're about the model, whose physics is only tested. So is working out a reading's humidity, dew point, swings, shape and dew, on which the breaches and the warning of a wet panel rely.

**Opening**
- Opening is never advised while any of the panel's 16 slices is below the room's dew point or within 0.04 °C of it, from the advised minute until the last leg ends. That holds before rounding.
- The room's dew point is the one that Alduchov and Eskridge's formulas give. How near those are to nature is only tested, below.
- Each reading's coldest and warmest are those of all 16 slices at that minute, rounded.
- The advised minute is the first since arrival from which opening stays acceptable. There's always such advice unless opening is still unacceptable when the last leg ends, and then the reason that's given is true.

**Water**
- Each minute, the whole nanograms in the crate change by exactly what went through leaks or the opening. None goes through the opening while the crate is shut, and none leaks if its outer seal is airtight. How much should go through is only tested, and the model lets no vapor seep through the outermost wall, even if it's bare wood.
- No reading has less than no water in the panel, in the packs or as dew. The panel and the packs together never have more than the total.
- The dew on the panel is never less than none, or more than the crate's dew.

**Breaches**
- Every minute whose reading is outside a limit is in a breach of that limit. Outside means past it by more than rounding could add, which is taken as 0.0006, or 0.000006 for the shape and 0 for condensation. A NaN counts as outside.
- Each breach is outside its limit throughout, and isn't part of a longer one.
- Every minute whose reading has any dew on the panel is in a condensation breach. The only other minutes in one are those when the panel is below the air's dew point, or either is NaN.
- Every breach names all the legs during which it occurred, and no others.
- Breaches are listed once each, in the order that they begin, with their first worst minute and its excess.

**Refusals**
- A journey is refused if it has no legs, ends open, doesn't fit or is too large, and the `crate_Problem` is one that it has. Fit is right to 10 nanometers on a side, and a cubic millimeter of air.
- Too large means that the slices and packs could absorb over 100 tonnes of water, or that they and the air come to over 500,000 m³. What each absorbs and its volume are only tested.
- The only other refusal is `flooded`, which a crate that's airtight and stays shut never gets. For other crates, it's only tested that it takes 1,000 tonnes of water.

**Tours**
- Each stop has one piece of advice, in order, with its own index and the minute at which the leg before it ends.
- No stop opens the crate while any of the panel's 16 slices is below that room's dew point or within 0.04 °C of it, before rounding. That's at the opening minute, even of a rest that's cut short. That the panel stays above the dew point while the crate is open is only tested, in rooms of about 50% humidity. In saturated air it may not.
- The rest that a stop needs is the fewest minutes, no fewer than its least, from which opening would stay acceptable until 10,080 minutes after arrival, for the crate as the earlier legs and rests left it.
- A stop that opens the crate gets the rest that it needs, or its longest rest if that's shorter, and says that it was cut short by exactly the difference. After a cut rest, the lender's margin and gap may not be met.
- In the week after arrival, opening late is never below the dew point without a warning. If the crate is left shut, all 16 slices stay over 0.04 °C above it, before rounding, from the opening minute until just before the first unsafe minute. If there's none, they do until 10,080 minutes after arrival.
- A first unsafe minute is the first in that week, after the opening minute, at which the shut panel's coldest, rounded as in a reading, isn't more than 0.05 °C above the dew point. Only a cut rest has one.
- A stop with a longest rest lasts no longer than that rest and its own minutes together. One without is never cut short, and never says that it needs a longer rest.
- A stop opens the crate except in two cases, and in both it's cut short by 0:
  - Opening would still be unacceptable after those 10,080 minutes. The reason that's given is true.
  - Opening would be acceptable by then, but the longest rest would end with the panel no more than 0.05 °C above the dew point. The stop says that it needs a longer rest, which it does in no other case.
- A stop says that the panel is wet just when it opens the crate and that minute's reading has dew on the panel.
- The readings are those of a forecast of the tour written out as shut and open legs, but for the legs' numbers. There's one for each minute, with its leg of the itinerary.
- All that's said above of water and of breaches holds, by the itinerary's legs. At a stop, water goes through the opening only after the advised minute, and never if there's no time. That the breaches are also listed just as that forecast lists them is only tested.
- A tour is refused if it has no legs, doesn't fit or is too large, and the `crate_Problem` is one that it has. The only other refusal is `flooded`, and then the journey as planned floods.

## What's only tested
- Cooling, wind, narrow gaps, vapor diffusion, coatings, leaks, breathing, packs, opening, dew and bowing are compared with textbook solutions.
- Heat through edges and corners is compared with three dimensions, as [described below](#edges-and-corners). The model for the drawn crates is src/solid.tests.
- Drawn crates with up to 25 mm of plywood and 100 mm of foam in a layer, shut and at a steady pressure, are compared with the same walls cut far finer, from -30 to 45 °C. The largest bow has to be within 10% or 0.05 mm, and the lowest and highest humidity within 1 point. About 1 crate in 20,000 is a little outside those, and harsher climates can cost a few points. The same bounds are tested in every climate for a layer that's entered as up to eight.
- Whole forecasts are compared with a plain model, src/plain.tests, on short journeys in which every number of the packing and the climates is drawn from a realistic range. It's written separately, but assumes the same physics.
- Drawn miniatures, down to 10 mm square and -70 °C, are compared with that model too. Its water isn't rounded. They must have dew and a breach where it has real dew, and neither where it's dry and 1 °C above the dew point.
- Drawn tours, with and without longest rests, are compared with a slow planner, which asks `forecast` about a week at every stop.
- Crates from anywhere in the allowed ranges are checked for impossible readings, including NaN.
- The warnings above about a bare crate, seals, steps of pressure and a short last leg are each tested on one crate.
- The swings are compared with a plain search of the readings.
- Against Murphy and Koop's formulas, the dew point is at most 0.04 °C too low or 0.2 °C too high, at each whole degree and each whole percent from 1. The advice is judged by them too, in generated rooms. A `dew_margin_degrees` of 0 allows for that error, but not for the model's own.
- The C tests are in hosts/c/tests.c, and include a year's journey, a year's tour with 24 stops, and bad values for each kind of input. test/hosts.sh runs them, the demo and the example above.

## What's checked as it runs
Input ranges are checked on every call. So are indexes, overflow, that no cell of the crate holds less than no water, and that the room's dew point is from -274 to 71 °C, wherever the compiler hasn't ruled them out. A check that fails stops the call, and it isn't proved that none does.

## The model
The panel is cut into 16 slices, and each layer into 8 or more. Where a layer absorbs water, its slices get thinner toward each face that vapor crosses, down to the depth that it reaches in a minute at -15 °C. So 25 mm of plywood has up to 24. Neighboring layers of the same material are cut as one, so splitting a layer changes nothing but rounding.

Heat and vapor diffuse through the slices, though no vapor crosses the outermost face. Air flows through each seal in proportion to the pressure across it, and water above saturation condenses, whether that's in the air, in a slice or on a face of a wall or the panel. The panel's width and bow follow from the water at each depth.

Materials take up water in proportion to humidity, which fits wood from about 30% to 70% and understates swelling above that. Sunshine, latent heat, heat through fasteners and mounts, heat in leaking air, the panel's edges, and the restraint of a frame or cradle are left out.

### Narrow gaps
Each surface has a film of air that passes 8 W/(m²·K). In a shut case, the contents are taken as centered, and a gap holds back heat as its two films do or as that thickness of still air does, at 0.025 W/(m·K), whichever is less. So a gap under 6.25 mm insulates less than a wide one. Open crates, packs and vapor have whole films, whatever the gap.

Where the gap differs from side to side, **a case has one resistance: the mean over the sides of what it holds, by their areas.** For the panel, only the front and back count, since its edges are left out.

That rule's limit is that each wall has one temperature at each depth. So a side that's tight, or touching, makes no cold spot, and passes less heat than it should while the wide sides pass more. A panel that lies against one wall is chilled faster on that face than it's forecast to be.

### Edges and corners
A wall's edges and corners conduct half as well as its flat sides: at each depth, heat and vapor cross the mean of the area there and the area of the case's inside. That rule was checked against heat solved in three dimensions, with the same films, one air in each case and the panel at one temperature.

These crates are airtight, with 12 mm of plywood outside any foam, and the demo's materials and limits. They're packed at 20 °C, stand at -15 °C in a wind of 6 m/s, and rest at 21 °C and 50%. Sizes are in mm.

| Oak panel | Inside of case | Foam | Hours outside | Rest in minutes | In three dimensions |
|-|-|-:|-:|-:|-:|
| 500 × 700 × 10 | 600 × 800 × 100 | 0 | 24 | 146 | 146 |
| the same | the same | 50 | 24 | 378 | 376 |
| the same | the same | 100 | 4 | 628 | 610 |
| the same | the same | 100 | 24 | 698 | 673 |
| the same, with no margin or gap | the same | 100 | 24 | 339 | 325 |
| 200 × 280 × 20 | 220 × 300 × 40 | 100 | 24 | 956 | 911 |
| the same, with no margin or gap | the same | 100 | 24 | 454 | 427 |
| 1200 × 1500 × 20 | 1250 × 1550 × 80 | 100 | 24 | 1564 | 1547 |

So those rests are 0 to 6.3% long. After the 4 hours, the panel's coldest is -2.6 °C, against -3.3.

The tests also draw single and double crates, with panels of 200 to 1500 mm a side, 6 to 20 mm of plywood, up to 100 mm of foam and sometimes a wooden lining. The mean time that a change takes to reach the panel is typically 2% long, and has to be from 4% short to 15% long. It's shortest for a small, thin panel in thick plywood with no foam, so give such a crate a dew margin.

**Beyond those crates the rule is a guess,** as it is for vapor in all of them.

## Working on it
`stet prove --thorough` proves the claims, and `stet test --thorough --scripts` runs every test.

- crate.stet has the calls and their claims. src/ has the model, with the terms of a tour's claims in src/specs and the lemmas in src/proofs.
- Each module's own tests are beside it. tests/ follows whole journeys, with a file for each rule.
- The tests share src/samples.tests for materials and simple crates, src/demo.tests for the demo's loan, and draw.tests, measure.tests and touring.tests in the same folder.
- src/plain.tests, src/solid.tests and src/murphy_koop.tests are the slow models. Like the spec functions, they're kept apart from the code that they check.
