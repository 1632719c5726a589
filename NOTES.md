# Notes

## Open questions
- **Does vapor soak through the crate's outer skin?** The spec moves vapor inward, but lets water in only through leaks or opening. So the outermost face is taken to be vapor-tight, as a painted or lined crate nearly is. Vapor that has leaked in moves through every layer. For a bare crate, count the seepage in the outer seal's air changes.
- **What else makes an opening "acceptable"?** The spec names only the dew point. The library also asks that the panel be near the room's temperature, that the room meet the lender's limits, and that all this stay true for the remainder of the rest.
- **Is the rest in the destination room a journey leg?** It's taken to be the last one, so that a breach that arrives late still has a leg to name.

## Rules that must always hold
1. I'm never told to open the crate while any part of the panel is colder than the room's dew point, even if I open it later in the rest than I was told.
2. I'm not kept waiting: the time that I'm given is the earliest that's acceptable.
3. Water is counted in whole units, and enters or leaves only through leaks or opening. No part of the crate holds less than none.
4. Every minute outside the lender's limits is in a breach, and no other minute is.
5. Every breach names exactly the legs during which it occurred.
