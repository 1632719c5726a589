# Weather Inside the Crate
A library for C that steps heat and moisture through a painting's packing, a minute at a time. It shows the wooden panel's delayed swelling, the periods outside the lender's limits, and how long the crate has to rest before it's opened.

## Try it
    stet release crate.stet --lib c -o out
    cc -O2 -iquote out hosts/c/courier.c out/crate_rt.c out/crate_try.c out/libcrate.a -pthread -lm -o out/courier
    out/courier 4

That flies an oak panel in a double crate, and leaves it for 4 hours on an apron at -15 °C. It prints a chart, and then:

    too cold from 13:23 to 26:03, by up to 11.7, during: apron van gallery
    temperature swing from 13:41 to 16:20, by up to 0.66, during: apron van
    bowing from 16:19 to 31:47, by up to 0.749, during: van gallery
    Rest the crate for 15:52 before opening it.

## Call it
Start from [hosts/c/courier.c](hosts/c/courier.c). One call does everything, and out/crate.h gives each field's meaning, unit and range.

    crate_try_forecast(&heap, &packing, &packed_in, journey, &limits, &result)

| You give | |
|-|-|
| `packing` | The panel, and the cases around it from the outside in. Each case has layers, a seal and any packs. |
| `packed_in` | The climate in which the crate had settled when it was shut. |
| `journey` | Legs, each with its minutes and climate. A leg may be open, as for customs. **The last leg is the rest in the room where the crate will be opened.** |
| `limits` | The lender's temperature, humidity, swings, swelling and bow, and the conditions for opening. `INFINITY` turns off a limit on swings or shape. |

| You get | |
|-|-|
| `readings` | One for each minute, to chart: the air around the panel, the panel's temperature and shape, and the water in nanograms. |
| `breaches` | Each period outside a limit, with its worst moment and the indexes of its legs. Condensation on the panel is always one. |
| `opening` | The earliest time to open, or why there's none. It holds until the last leg ends, so make that leg as long as the crate could be left. |

Opening is *acceptable* when the room is within the lender's temperature and humidity, and all of the panel is above the room's dew point by the lender's margin and within their gap of its temperature.

A journey that can't be made, such as one whose panel doesn't fit, comes back as a `crate_Problem`. A number that's out of range stops the call, and `crate_stopped()` says why. Plain `crate_forecast` aborts the process on such a number, so use the `try` form for numbers that people enter. A year's journey takes about 2 seconds and 80 MB.

## The model
Each layer is cut into 8 slices and the panel into 16. Heat and vapor diffuse through them, air flows through each seal in proportion to the pressure across it, and water above saturation condenses. The panel's width and bow follow from the water at each depth.

Materials take up water in proportion to humidity, which fits wood from about 30% to 70% and understates swelling above that. Sunshine, latent heat, heat through fasteners and mounts, and the restraint of a frame or cradle are left out. **It hasn't been compared with data from a real crate,** so check it against a logger before a loan depends on it.

## What's proved
These hold for every forecast that's returned. They're about the library's own readings, whose physics is only tested.
- Opening is never advised while the panel is colder than the room's dew point, at the advised minute or any later one of the rest. The formula for the dew point is only tested.
- The advised minute is the first since arrival from which opening stays acceptable. No time is given only if it's still unacceptable when the rest ends.
- Each minute, the whole nanograms in the crate change by exactly what went through leaks or the opening. None goes through the opening while the crate is shut, and none leaks if its outer seal is airtight.
- Every minute outside a limit is in a breach of that limit. Each breach is outside its limit throughout, and isn't part of a longer one.
- Every breach names all the legs during which it occurred, and no others.

A journey is refused only for a listed `crate_Problem`. The checks of fit and size behind two of those are only tested.

## What's only tested, or checked as it runs
- Cooling, vapor diffusion, leaks, breathing, packs, dew and bowing are compared with textbook solutions. Generated crates are checked for impossible readings.
- The swings, the order of the breaches, that none is listed twice, their worst moments and the reason that's given for not opening are tested.
- The C tests are in hosts/c/tests.c, and include a year's tour. test/hosts.sh runs them and the demo.
- Input ranges are checked on every call, and so are indexes, overflow and that no part of the crate holds less than no water, wherever the compiler hasn't ruled them out.
