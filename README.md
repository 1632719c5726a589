# Weather Inside the Crate
A library for C that steps heat and moisture through a painting's packing, a minute at a time. It shows the wooden panel's delayed swelling, the periods outside the lender's limits, and how long the crate has to rest before it's opened.

## Try it
    stet release crate.stet --lib c -o out
    cc -O2 -iquote out hosts/c/courier.c out/crate_rt.c out/crate_try.c out/libcrate.a -pthread -lm -o out/courier
    out/courier 4

That flies an oak panel in a double crate, and leaves it for 4 hours on an apron at -15 °C. It prints a chart, and then:

    too cold from 13:40 to 26:44, by up to 10.1, during: apron van gallery
    temperature swing from 14:10 to 15:47, by up to 0.207, during: apron
    bowing from 16:37 to 32:43, by up to 0.683, during: van gallery
    Rest the crate for 17:45 before opening it.

## Call it
Start from [hosts/c/courier.c](hosts/c/courier.c). One call does everything, and out/crate.h gives each field's meaning, unit and range.

    crate_try_forecast(&heap, &packing, &packed_in, journey, &limits, &result)

| You give | |
|-|-|
| `packing` | The panel, and the cases around it from the outside in. Each case has layers, a seal and any packs. |
| `packed_in` | The climate in which the crate had settled when it was shut. |
| `journey` | Legs, each with its minutes and climate. A leg may be open, as for customs. **The last leg is the rest in the room where the crate will be opened.** |
| `limits` | The lender's temperature, humidity, swings, swelling and bow, and the conditions for opening. `INFINITY` turns off a limit on swings or shape. |

| You get | |
|-|-|
| `readings` | One for each minute, to chart: the air around the panel, the panel's temperature and shape, and the water in nanograms. `condensed_on_panel` is the part of the dew or frost that's on the panel's faces or in its wood. |
| `breaches` | Each period outside a limit, with its worst moment and the indexes of its legs. A panel that has dew on it, or is below the dew point of the air around it, is always in a `condensation` breach. Its excess is the degrees below that dew point, or 0 if it's only wet. Dew that's only on walls or packs is no breach. |
| `opening` | The earliest time to open, or why there's none. It holds until the last leg ends, so make that leg as long as the crate could be left. |

Opening is *acceptable* when the room is within the lender's temperature and humidity, and all of the panel is above the room's dew point by the lender's margin, which is at least 0.05 °C, and within their gap of its temperature. That least margin only allows for the dew point's formula, so **a lender's margin must cover the model's error,** which is described below.

**Dew on the panel doesn't delay the opening,** since in a tight case it may never dry, and a conservator should see it. So look for a breach that's still running at the advised minute: one with `first_minute <= opening.ready.minute` and `opening.ready.minute <= last_minute`. If it's `condensation`, expect a wet panel.

A journey that can't be made, such as one whose panel doesn't fit, comes back as a `crate_Problem`. A number that's out of range stops the call, and `crate_stopped()` says why. Plain `crate_forecast` aborts the process on such a number, so use the `try` form for numbers that people enter. A year's journey takes about 2.5 seconds and 85 MB.

## The model
Each layer is cut into 8 slices and the panel into 16. Heat and vapor diffuse through them, air flows through each seal in proportion to the pressure across it, and water above saturation condenses, whether that's in the air, in a slice or on a face of a wall or the panel. The panel's width and bow follow from the water at each depth.

Materials take up water in proportion to humidity, which fits wood from about 30% to 70% and understates swelling above that. Sunshine, latent heat, heat through fasteners and mounts, heat in leaking air, the panel's edges, and the restraint of a frame or cradle are left out. **It hasn't been compared with data from a real crate,** so check it against a logger before a loan depends on it.

### Edges and corners
A wall's edges and corners conduct half as well as its flat sides: at each depth, heat and vapor cross the mean of the area there and the area of the case's inside. That rule was checked against heat solved in three dimensions, with the same films, one air in each case and the panel at one temperature.

These crates are airtight, with 12 mm of plywood outside any foam, and the demo's materials and limits. They're packed at 20 °C, stand at -15 °C in a wind of 6 m/s, and rest at 21 °C and 50%. Sizes are in mm.

| Oak panel | Inside of case | Foam | Hours outside | Rest in minutes | In three dimensions |
|-|-|-:|-:|-:|-:|
| 500 × 700 × 10 | 600 × 800 × 100 | 0 | 24 | 146 | 146 |
| the same | the same | 50 | 24 | 378 | 376 |
| the same | the same | 100 | 4 | 628 | 610 |
| the same | the same | 100 | 24 | 698 | 673 |
| the same, with no margin or gap | the same | 100 | 24 | 339 | 325 |
| 200 × 280 × 20 | 220 × 300 × 40 | 100 | 24 | 956 | 911 |
| the same, with no margin or gap | the same | 100 | 24 | 454 | 427 |
| 1200 × 1500 × 20 | 1250 × 1550 × 80 | 100 | 24 | 1564 | 1547 |

So those rests are 0 to 6.3% long. After the 4 hours, the panel's coldest is -2.6 °C, against -3.3.

The tests also draw single and double crates, with panels of 200 to 1500 mm a side, 6 to 20 mm of plywood, up to 100 mm of foam and sometimes a wooden lining. The mean time that a change takes to reach the panel is typically 2% long, and has to be from 4% short to 15% long. It's shortest for a small, thin panel in thick plywood with no foam, so give such a crate a dew margin.

**Beyond those crates the rule is a guess,** as it is for vapor in all of them.

## What's proved
These hold for every forecast that's returned. They're about the model, whose physics is only tested.

**Opening**
- Opening is never advised while any of the panel's 16 slices is below the room's dew point or within 0.04 °C of it, at the advised minute or any later one of the rest. That holds before rounding.
- The dew point is the one that Alduchov and Eskridge's formulas give. How near those are to nature is only tested, below.
- Each reading's coldest and warmest are those of all 16 slices at that minute, rounded.
- The advised minute is the first since arrival from which opening stays acceptable. No time is given only if it's still unacceptable when the rest ends, and then the reason is true.

**Water**
- Each minute, the whole nanograms in the crate change by exactly what went through leaks or the opening. None goes through the opening while the crate is shut, and none leaks if its outer seal is airtight. How much should go through is only tested.
- No reading has less than no water in the panel, in the packs or as dew. The panel and the packs together never have more than the total.
- The dew on the panel is never less than none, or more than the crate's dew. How much of it is the panel's is only tested.

**Breaches**
- Every minute whose reading is outside a limit is in a breach of that limit. Outside means past it by more than rounding could add, which is taken as 0.0006, or 0.000006 for the shape and 0 for condensation. A NaN counts as outside. Each breach is outside its limit throughout, and isn't part of a longer one. Working out a reading's humidity, dew point, swings and shape is only tested.
- Every minute whose reading has any dew on the panel is in a condensation breach. The only other minutes in one are those when the panel is below the air's dew point, or either is NaN.
- Every breach names all the legs during which it occurred, and no others.
- Breaches are listed once each, in the order that they begin, with their first worst minute and its excess.

**Refusals**
- A journey is refused if it has no legs, ends open, doesn't fit or is too large, and the `crate_Problem` is one that it has. Fit is right to 10 nanometers on a side, and a cubic millimeter of air.
- Too large means that the slices and packs could absorb over 100 tonnes of water, or that they and the air come to over 500,000 m³. What each absorbs and its volume are only tested.
- The only other refusal is `flooded`, which a crate that's airtight and stays shut never gets. For other crates, it's only tested that it takes 1,000 tonnes of water.

## What's only tested
- Cooling, wind, vapor diffusion, coatings, leaks, breathing, packs, opening, dew and bowing are compared with textbook solutions.
- Heat through edges and corners is compared with three dimensions, as above. The model for the drawn crates is src/solid.tests.
- Whole forecasts are compared with a plain model, src/plain.tests, on short journeys in which every number of the packing and the climates is drawn from a realistic range. It's written separately, but assumes the same physics.
- Crates from anywhere in the allowed ranges are checked for impossible readings, including NaN.
- The swings are compared with a plain search of the readings.
- Against Murphy and Koop's formulas, the dew point is at most 0.04 °C too low or 0.2 °C too high, at each whole degree and each whole percent from 1. The advice is judged by them too, in generated rooms. A `dew_margin_degrees` of 0 allows for that error, but not for the model's own.
- The C tests are in hosts/c/tests.c, and include a year's tour and bad values for each kind of input. test/hosts.sh runs them and the demo.

## What's checked as it runs
Input ranges are checked on every call. So are indexes, overflow, that no cell of the crate holds less than no water, and that the room's dew point is from -274 to 71 °C, wherever the compiler hasn't ruled them out. A check that fails stops the call, and it isn't proved that none does.
