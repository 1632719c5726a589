# Notes

## Open questions
- **Does vapor soak through the crate's outer skin?** The spec moves vapor inward, but lets water in only through leaks or opening. So the outermost face is taken to be vapor-tight, as a painted or lined crate nearly is. Vapor that has leaked in moves through every layer. For a bare crate, count the seepage in the outer seal's air changes.
- **What else makes an opening "acceptable"?** The spec names only the dew point. The library also asks that the panel be near the room's temperature, that the room meet the lender's limits, and that all this stay true for the remainder of the rest.
- **Is the rest in the destination room a journey leg?** It's taken to be the last one, so that a breach that arrives late still has a leg to name.

## Rules that must always hold
1. I'm never told to open the crate while any part of the panel is colder than the room's dew point, even if I open it later in the rest than I was told.
2. I'm not kept waiting: the time that I'm given is the earliest that's acceptable.
3. Water is counted in whole units, and enters or leaves only through leaks or opening. No part of the crate holds less than none.
4. Every minute outside the lender's limits is in a breach, and no other minute is.
5. Every breach names exactly the legs during which it occurred.
6. Every minute at which the panel is wet is in a condensation breach.
7. The dew on the panel is never less than none, or more than the crate's dew.

## Other rules
- A leg's climate is steady, and changes at once when the next leg starts. To show a gradual climb, use several legs.
- A reading is taken at the end of its minute and belongs to the leg that the minute was spent in. The reading at packing belongs to the first leg.
- Temperatures, humidities and pressures are rounded to 3 places, and the panel's shape to 5. Limits and the gap for opening are compared with the rounded values, which may pass them by 0.6 of the last place. So a value that's exactly on a limit is inside it, even a limit such as 65 °F.
- A reading that isn't a number is outside each limit that watches it, even one that's turned off. No input is known to give one.
- Temperature limits apply to every part of the panel. Humidity limits and both swings apply to the air around it.
- Below freezing, the frost point stands in for the dew point, since it's the warmer of the two.
- Water condenses only above saturation over liquid water, even below freezing. So frost can be a breach while `condensed` is 0, and a frosted wall leaves the air damper than ice would.
- One nanogram of dew on the panel is a breach, and rounding can leave one or two on a very small, cold panel, such as 10 mm square at -15 °C or 100 mm at -60 °C.
- Air changes carry vapor, but neither heat nor pressure. A seal with no liters per hour holds its pressure, however many air changes it has.
- Even with no margin, the panel has to be more than 0.05 °C above the dew point before opening is advised, which allows for the formula's error.
- A breach earlier in the journey doesn't delay the opening, and nor does the panel's shape or the humidity in the crate.
- Breaches are reported to the end of the last leg, as if the crate stayed shut for all of it.
- A seal's liters are liters of the outside air, even for an inner case.
- An open leg opens every case, and puts the panel in the room's air. The last leg can't be open.
- Each case needs a layer, and room for its contents and a milliliter of air. With only a few milliliters, whole nanograms show as noise in the humidity.
- A crate that could absorb over 100 tonnes of water, or that's over 500,000 m³, is refused, since its nanograms might not fit in 64 bits. So is a journey on which over 1,000 tonnes would come in by leaks, or by opening.
