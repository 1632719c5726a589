# Reviews

## 2027-01-09, after "Let a stop have a longest rest"
**No bug found.** The crate, limits, legs and rooms below are the demo's, unless they're given.

### For the owner to decide
README.md or NOTES.md names each of these gaps, but each could hurt a user. The worst is first.

1. **A cut rest can be safe for only a few minutes, and the advice doesn't say so.** Truck, flight, 150 minutes on the apron, and a stop in the gallery with a longest rest of 30. It "rests for 0:30, cut short by 16:50, opens at 15:00". Left shut, the panel is below the room's dew point from 15:14 to 17:55, by up to 1.3 °C. Opening it at 16:00 is a condensation breach. Nothing in the advice tells this from a cut rest that it's safe to overstay. Should it warn, or be refused?
2. **A cut rest keeps none of the lender's dew margin.** At customs, a longest rest of 280 opens the crate 0.06 °C above the dew point, where the lender asked for 3. The model is less exact than that: README.md has its coldest 0.7 °C from the one in three dimensions.
3. **No vapor crosses the outermost wall, so a bare wooden crate looks safer than it is.** One case of 600 × 800 × 100 mm, with 12 mm of plywood, 2 air changes a day and no packs, stands for 30 days at 20 °C and 15%. It ends at 48.7%, with no breach. Put in a very leaky wrapping of no thickness, so that vapor does cross the plywood, it ends at 30.7%, and is in breach for bowing, swelling and dryness. Only NOTES.md tells a caller to count seepage as air changes, and it gives no figure. It takes about 40 a day to come near.
4. **A stop can stay shut for its longest rest when a shorter one would open it.** In the first tour, a longest rest of 1 to 41 opens the crate, 42 to 207 keeps it shut with `needs_longer_rest`, and 208 opens it. The ticket asks for a cut in every case, but SPEC.md rules that out here.
5. **A crate that's kept shut for its longest rest stands for the whole stop.** Truck, flight, apron, van, and 2880 minutes in the gallery with a longest rest of 60: it's never opened in those two days, though it's fit to open after 17:45.
6. **A forecast with a short last leg says "open now" too soon.** After 90 minutes on the apron and 5 in a room at 20 °C and 55%, the rest is 0:00. With 50 hours in that room, it's 11:55, and the panel falls to 14.1 °C first.

### Odd, but only on input that no loan is likely to have
- A stop can open the crate into saturated air, and the panel then falls below the dew point while it's open. It takes limits that allow such a room, and a crate that stays warm for a week: here 1000 mm of foam, a 40 mm panel, no margin or gap, and a room at -5 °C and 100%. The breach is reported.
- A nanogram or two of rounding gave a 30 × 40 × 5 mm panel 97 condensation breaches in a day at -40 °C, while it was 4 °C above the dew point. There were none at -30 °C, or for 50 × 60 mm. A 710 × 60 mm panel that was open in fog at 0 °C had over 140.
- A year at exactly 0 °C takes 6 seconds, and 2.7 at 1 °C.

### What was tried
All of it was from C, against a release build.
- About 10,600 drawn tours with realistic crates of 1 to 4 cases, of which 3,600 stops were cut short. No call stopped, no reading was impossible, and no panel got wet or fell below the dew point while a stop had it open. A steady climate changed nothing but the last place of a humidity.
- About 15,000 tours drawn from the whole of each range and its ends. No call stopped or gave a NaN, and none took over 1.5 seconds.
- Every longest rest from 1 to 1099 at customs, and from 1 to 399 after shorter waits on the apron. The ends of a stop's ranges, an unknown kind of leg, and a tour too long for memory.
- The same crate with its layers or its gel split up, and with its panel turned over. The rest was the same to the minute.
- A year in each of seven climates, and as 525,600 legs. Four threads at once, 900 calls with no growth in memory, and odd arguments to the demo.
