# Reviews

## 2027-01-09, after "Let a stop have a longest rest"
**No bug found.** The crate, limits, legs and rooms below are the demo's, unless they're given.

### For the owner to decide
README.md or NOTES.md names each of these gaps, but each could hurt a user. The worst is first.

1. **A cut rest can be safe for only a few minutes, and the advice doesn't say so.** Truck, flight, 150 minutes on the apron, and a stop in the gallery with a longest rest of 30. It "rests for 0:30, cut short by 16:50, opens at 15:00". Left shut, the panel is below the room's dew point from 15:14 to 17:55, by up to 1.3 °C. Opening it at 16:00 is a condensation breach. Nothing in the advice tells this from a cut rest that it's safe to overstay. Should it warn, or be refused?
2. **A cut rest keeps none of the lender's dew margin.** At customs, a longest rest of 280 opens the crate 0.06 °C above the dew point, where the lender asked for 3. The model is less exact than that: README.md has its coldest 0.7 °C from the one in three dimensions.
3. **No vapor crosses the outermost wall, so a bare wooden crate looks safer than it is.** One case of 600 × 800 × 100 mm, with 12 mm of plywood, 2 air changes a day and no packs, stands for 30 days at 20 °C and 15%. It ends at 48.7%, with no breach. Put in a very leaky wrapping of no thickness, so that vapor does cross the plywood, it ends at 30.7%, and is in breach for bowing, swelling and dryness. Only NOTES.md tells a caller to count seepage as air changes, and it gives no figure. It takes about 40 a day to come near.
4. **A stop can stay shut for its longest rest when a shorter one would open it.** In the first tour, a longest rest of 1 to 41 opens the crate, 42 to 207 keeps it shut with `needs_longer_rest`, and 208 opens it. The ticket asks for a cut in every case, but SPEC.md rules that out here.
5. **A crate that's kept shut for its longest rest stands for the whole stop.** Truck, flight, apron, van, and 2880 minutes in the gallery with a longest rest of 60: it's never opened in those two days, though it's fit to open after 17:45.
6. **A forecast with a short last leg says "open now" too soon.** After 90 minutes on the apron and 5 in a room at 20 °C and 55%, the rest is 0:00. With 50 hours in that room, it's 11:55, and the panel falls to 14.1 °C first.

### Odd, but only on input that no loan is likely to have
- A stop can open the crate into saturated air, and the panel then falls below the dew point while it's open. It takes limits that allow such a room, and a crate that stays warm for a week: here 1000 mm of foam, a 40 mm panel, no margin or gap, and a room at -5 °C and 100%. The breach is reported.
- A nanogram or two of rounding gave a 30 × 40 × 5 mm panel 97 condensation breaches in a day at -40 °C, while it was 4 °C above the dew point. There were none at -30 °C, or for 50 × 60 mm. A 710 × 60 mm panel that was open in fog at 0 °C had over 140.
- A year at exactly 0 °C takes 6 seconds, and 2.7 at 1 °C.

### What was tried
All of it was from C, against a release build.
- About 10,600 drawn tours with realistic crates of 1 to 4 cases, of which 3,600 stops were cut short. No call stopped, no reading was impossible, and no panel got wet or fell below the dew point while a stop had it open. A steady climate changed nothing but the last place of a humidity.
- About 15,000 tours drawn from the whole of each range and its ends. No call stopped or gave a NaN, and none took over 1.5 seconds.
- Every longest rest from 1 to 1099 at customs, and from 1 to 399 after shorter waits on the apron. The ends of a stop's ranges, an unknown kind of leg, and a tour too long for memory.
- The same crate with its layers or its gel split up, and with its panel turned over. The rest was the same to the minute.
- A year in each of seven climates, and as 525,600 legs. Four threads at once, 900 calls with no growth in memory, and odd arguments to the demo.

## 2027-01-09, a second review
**Three bugs.** The first two are in the physics, which isn't proved, and no claim is broken. The panel, materials, limits, legs and rooms are the demo's, unless they're given. A *box* is one case of 600 × 800 × 100 mm with no packs.

The *reference* is a solver written for this review, with the library's own materials, films and rule for edges, but 120 slices in the wall and in the panel, and steps of 2 seconds. Neither has been compared with a real crate.

### Bugs
1. **A thin plastic wrap keeps the panel degrees too warm, so a stop opens a crate that should stay shut.**
   - Input: a box of 12 mm plywood, with the demo's outer seal. In it is a wrap of 502 × 702 × 12 mm with the demo's inner seal, which leaves 1 mm of air around the panel. The wrap is 0.05 mm of polythene (930 kg/m³, 0.35 W/(m·K), 2000 J/(kg·K), μ 100,000, no buffering). The tour is 15 minutes on the apron, and a stop of 60 in the gallery with a longest rest of 20.
   - Right answer: no time, and `needs_longer_rest`, as the same box gets with no wrap. The film and 1 mm of still air add at most 0.04 m²·K/W. With that, the reference has the panel at 8.1 °C at minute 35, and the room's dew point is 10.2. SPEC.md rules out opening then.
   - It did: opened at minute 35, with the panel at 11.3 °C and no condensation breach. With no wrap it has 7.7.
   - Forecasts err the same way. After 30 minutes on the apron, the coldest is -0.2 °C with no wrap and 5.3 with it, where the reference has -0.6 and 0.6. It's still 5.3 with only 0.01 mm of air. With 0.15 mm of air in each, two wraps give 8.4 and three give 10.3. Behind 50 mm of foam, one is worth 1 °C. crate.h offers "a sealed wrapping" as a case, and nothing warns of this.
2. **The same plywood gets different breaches as one layer and as three, and as one its bow is up to a third too small.**
   - Input: an airtight box of 25 mm plywood. It stands for 60 minutes in still air at 10 °C, 75% and 1010 hPa, and then for 600 in the gallery.
   - Right answer: a bowing breach. The reference bows by 0.66 mm, and the limit is 0.5. The library itself gives 0.60, and a breach from minute 54 to 86, if the wall is entered as three layers of 25/3 mm.
   - It did: bowed by 0.49 mm, with no bowing breach. After 10 minutes on the apron instead, it has 0.61 and the reference 0.94.
   - It also reports breaches that aren't there. With 18 mm of plywood, and 60 minutes at 5 °C in a wind of 3 m/s, there's a humidity swing from minute 67 to 660. As three layers of 6 mm there's none, and the reference's humidity ranges over only 3.8 points. After 4 hours on the apron, that box is too dry by 8.05, as three layers by 4.67, and in the reference by 4.67.
   - Of 1,500 drawn crates, cutting each layer into 8 took away a humidity swing in 18, and added bowing in 6 and condensation in 1. No rest moved by over 5 minutes. The demo's own bowing starts at minute 997, or 1017 when it's cut so. The ticket's cases give 997, so a fix may move them.
3. **A room that's on a limit but for a float's last bit is refused.** This one errs on the safe side.
   - Input: a forecast of 600 minutes at 20 °C and `0.55 * 100` percent, with the demo's maximum of 55. Or the crate is packed in a room at `(65 - 32) / 1.8` °C and stays there, with a minimum of `(65 - 32) * (5.0 / 9)`.
   - Right answer: open at once. NOTES.md says that values are rounded to 3 places before they're compared, so that one on a limit is inside it, "even a limit such as 65 °F". The second crate sits at the room's temperature and has no breach.
   - It did: `room_outside_limits` for both. A stop in the first room is never opened.

### For the owner to decide
NOTES.md or the C header names each of these, and the first review didn't list them. The worst is first.

1. **"Open now" takes no account of the humidity in the crate.** A box of 12 mm plywood and 50 mm of foam, with 20 air changes a day and 20 liters an hour per hPa, stands for 14 days at 20 °C and 15%. In the gallery its rest is 0:00, at 38% inside. Opened then, the panel bows by 7.9 mm the other way within a day. A tour shows that as a breach, but a forecast can't.
2. **A seal with air changes and no liters never breathes.** A box of 12 mm plywood and 100 mm of foam, with 2 air changes a day, takes the truck, the flight, 2 hours at 30 °C and 80%, and a day in the gallery. With the liters left out there's no breach. With 20 it has three, and reaches 69%.
3. **A climb or landing that's given as one step can make breaches of its own.** Those three go away if each change of pressure is spread over 25 legs of a minute. One was a humidity swing that lasted for 32 hours. The demo gives its flight as one leg, and only NOTES.md says to use several.
4. **Gaps in a crate let in no cold.** With 1,000,000 air changes a day, a box of 12 mm plywood and 50 mm of foam is as warm after an hour on the apron as an airtight one, and has the same rest.
5. **One bad number loses every earlier chart that was made with the same `crate_Heap`.** That heap then gives `crate_HEAP_LOST`, even after `crate_free_heap`. README.md recommends the `try` form for numbers that people enter, without saying to give each call its own heap.

### What was tried
All of it was through the C interface of a release build. Apart from the above, nothing was wrong.
- The 1,500 crates had 1 to 3 cases, of wood, foams, vacuum panels, card, acrylic, foil and polythene. Each was run whole, with its layers cut up, and in a scratch build with a finer mesh.
- For 200 of them, cutting legs in two, swapping width with height, and waiting 50 hours before setting out changed no rest, humidity or coldest temperature.
- Under AddressSanitizer: an allocator that fails at about 700 different points, 200 heap limits, no heap, and a heap that's used again. Also a 96 KB stack, and a caller that rounds upward, flushes denormals or traps on float errors. The header compiles as C99 and C++.
- 40,000 dew points at fractions of a degree, against Murphy and Koop: from 0.033 °C too low to 0.17 too high, as README.md says. The eight rests in its table are as given.
- A month of frost with 48 layers, 400 packs, and 200 stops. None took over about 2 seconds.
