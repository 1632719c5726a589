# Notes

## Open questions
- **Should a forecast warn of opening after its last leg ends?** Rule 1 asks for a warning whenever opening late would be below the dew point, but the ticket gives the first unsafe minute only to stops. So a forecast's advice still looks no further than its last leg, and a stop's no further than a week.

## Rules that must always hold
1. I'm never told to open the crate while any part of the panel is colder than the room's dew point, and I'm warned whenever opening it later than advised would be. That's until a forecast's last leg ends, or for a week from arriving at a stop.
2. I'm not kept waiting: the time that I'm given is the earliest that's acceptable, and at a stop it's the earliest that my least rest allows. Only my longest rest makes it any earlier.
3. Water is counted in whole units, and enters or leaves only through leaks or opening. No part of the crate holds less than none.
4. Every minute outside the lender's limits is in a breach, and no other minute is.
5. Every breach names exactly the legs during which it occurred. In a tour those are the legs of my itinerary, where a stop is one leg.
6. Every minute at which the panel is wet is in a condensation breach.
7. The dew on the panel is never less than none, or more than the crate's dew.
8. A tour's plan is a real journey. Written out as ordinary shut and open legs, it gets the same readings and breaches from `forecast`, but for the legs' numbers. So looking ahead leaves no reading, water, swing, breach or refusal.
9. The crate never rests at a stop for longer than that stop's longest rest, and I'm told whenever a rest was cut short.

## Other rules
- The crate's outermost face is vapor-tight, though vapor that has leaked in moves through every layer. For a bare crate, count the seepage in the outer seal's air changes.
- An opening is acceptable as README.md says, and only if it stays so for the remainder of the rest. At a stop, that's until 10,080 minutes after arrival, as if the crate were left shut.
- A stop's rest counts from its own arrival, even if the leg before was in the same room. A stop with no time doesn't get even its least rest. Standing shut there isn't a rest, so it may outlast the longest rest.
- A stop reports a wet panel only when it opens the crate. At a stop with no time, dew shows in the readings and as a breach.
- In a forecast, the last leg is the rest, and a breach during it names it like any other. A rest that's given as two legs counts only the last.
- A leg's climate is steady, and changes at once when the next leg starts. To show a gradual climb, use several legs.
- A reading is taken at the end of its minute and belongs to the leg that the minute was spent in. The reading at packing belongs to the first leg.
- Temperatures, humidities and pressures are rounded to 3 places, and the panel's shape to 5. Limits and the gap for opening are compared with the rounded values, which may pass them by 0.6 of the last place. So a value that's exactly on a limit is inside it, even a limit such as 65 °F. A room's own climate gets the same 0.0006, but isn't rounded first.
- A reading that isn't a number is outside each limit that watches it, even one that's turned off. No input is known to give one.
- Temperature limits apply to every part of the panel. Humidity limits and both swings apply to the air around it.
- Below freezing, the frost point stands in for the dew point, since it's the warmer of the two.
- Water condenses only above saturation over liquid water, even below freezing. So frost can be a breach while `condensed` is 0, and a frosted wall leaves the air damper than ice would.
- One nanogram of dew on the panel is a breach. Water counts as dew only where the vapor is saturated, so a nanogram that rounding leaves on a dry face isn't dew, though it's still in the total.
- Air changes carry vapor, but neither heat nor pressure. A seal with no liters per hour holds its pressure, however many air changes it has.
- Even with no margin, the panel has to be more than 0.05 °C above the dew point before opening is advised, which allows for the formula's error. Rule 1 is about the model's panel, so a lender's margin has to cover the model's own error.
- A breach earlier in the journey doesn't delay the opening, and nor does the panel's shape or the humidity in the crate.
- A forecast's breaches are reported to the end of the last leg, as if the crate stayed shut for all of it. A tour's are those of the tour as planned, openings and all.
- A seal's liters are liters of the outside air, even for an inner case.
- An open leg opens every case, and puts the panel in the room's air. It's opened regardless, with no advice. A forecast's last leg can't be open, but a tour's can.
- Each case needs a layer, and room for its contents and a milliliter of air.
- A crate that could absorb over 100 tonnes of water, or that's over 500,000 m³, is refused, since its nanograms might not fit in 64 bits. So is a journey on which over 1,000 tonnes would come in by leaks, or by opening.
