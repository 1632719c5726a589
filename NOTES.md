# Notes

## Rules that must always hold
1. I'm never told to open the crate while any part of the panel is colder than the room's dew point. A forecast's time holds until its last leg ends, and it looks no further. A stop's holds for a week from arrival, or else the stop gives me its first unsafe minute.
2. I'm not kept waiting: my time is the earliest that's acceptable, and at a stop the earliest that my least rest allows. Only my longest rest makes it any earlier. No rest is longer than that, and I'm told whenever one was cut short.
3. Water is counted in whole units, and enters or leaves only through leaks or opening. No part of the crate holds less than none, and the panel's dew is from none to all of the crate's.
4. Every minute at which the crate is outside the lender's limits, or the panel is wet or below the dew point of the air around it, is in a breach of that kind. No other minute is.
5. Every breach names exactly the legs during which it occurred. In a tour those are the legs of my itinerary, where a stop is one leg.
6. A tour's plan is a real journey. Written out as ordinary shut and open legs, it gets the same readings and breaches from `forecast`, but for the legs' numbers. So looking ahead leaves no reading, water, swing, breach or refusal.

## Other rules
- A rest counts from the start of its stop, or of a forecast's last leg, even if the leg before was in the same room.
- Standing shut at a stop with no time isn't a rest, so it may be shorter than the least rest or longer than the longest.
- A forecast's breaches run to the end of its last leg, as if the crate stayed shut for all of it, and name that leg like any other.
- A reading is taken at the end of its minute and belongs to the leg that the minute was spent in. The reading at packing belongs to the first leg.
- Temperatures, humidities and pressures are rounded to 3 places, and the panel's shape to 5. Limits and the gap for opening are compared with the rounded values, which may pass them by 0.6 of the last place. A room's own climate isn't rounded first.
- A reading that isn't a number is outside even a limit that's turned off. No input is known to give one.
- Temperature limits apply to every part of the panel. Humidity limits and both swings apply to the air around it.
- Below freezing, the frost point stands in for the dew point, since it's the warmer of the two. But water still condenses only above saturation over liquid water. So frost can be a breach while `condensed` is 0, and a frosted wall leaves the air damper than ice would.
- Water counts as dew only where the vapor is saturated. There one nanogram is enough, but one that rounding leaves on a dry face isn't dew, though it's still in the total.
- A seal's liters are liters of the outside air, even for an inner case.
- An open leg opens every case, and puts the panel in the room's air.
- Each case needs a layer, and room for its contents and a milliliter of air.
