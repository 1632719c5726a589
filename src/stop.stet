// Chooses the rest at one stop of a tour.
//
// A rest depends only on the panel's temperatures, so only heat is followed here. Looking ahead
// then can't move any water, or flood the crate in a minute that it never spends.

part specs/stop, proofs/stop

import ./air { Climate, published_dew_point }
import ./breaches { Limits }
import ./heat { Exposure, after_minutes, extremes_of }
import ./journey { Extremes, Leg, Minutes }
import ./mesh { Mesh, ends_with_panel }
import ./opening { Opening, OpeningTime, has_true_reason, is_acceptable }
import ./weather

// How long after its arrival a crate has to stay fit to open, which is a week.
const look_ahead_minutes = 10_080

pub type LeastRest = u32 where it <= 10_080
pub type LongestRest = u32 where it <= 10_080

// A room with still air, where the crate rests shut for as long as it needs and is then opened.
pub data Stop {
  // How long it's to be open. If no rest would do, it stands shut for this long instead.
  minutes: Minutes,
  climate: Climate,
  least_rest_minutes: LeastRest = 0,
  // A rest that would be longer is cut to this. With 0, there's no longest rest.
  longest_rest_minutes: LongestRest = 0,
}
  where longest_rest_minutes == 0 or least_rest_minutes <= longest_rest_minutes,
    "the longest rest is shorter than the least"

pub data StopAdvice {
  // The stop's index in the itinerary.
  leg: Size,
  arrival_minute: Size,
  // A time would hold, and a reason is judged, as if the crate were left shut until 10,080 minutes
  // after it arrived, unless the rest is cut short or has to be longer. With a reason, it has no
  // rest and isn't opened.
  opening: Opening,
  // Whether the panel has dew on it at the opening minute, which doesn't delay the opening. It's
  // false if the crate isn't opened.
  is_wet_at_opening: Bool = false,
  // How much longer the rest would have been, but for the stop's longest rest. It's 0 if the crate
  // isn't opened.
  cut_short_minutes: Size = 0,
  // Whether the crate stays shut only because of the longest rest, which would end with the panel
  // below the room's dew point or within 0.05 °C of it. The reason is then `near_dew_point`.
  needs_longer_rest: Bool = false,
  // The first minute after the opening minute, and up to 10,080 after arrival, at which any of the
  // panel would be no more than 0.05 °C above the room's dew point if the crate were left shut.
  // It's counted from packing. Only a rest that's cut short can have one.
  first_unsafe_minute: Size? = none,
}

// `celsius` has each cell's temperature as the crate arrives. Heat can't tell whether the panel is
// wet, so `is_wet_at_opening` is left false, for `Schedule.advice` to set.
pub fn Stop.advise(
  self,
  leg: Size,
  arrival: Size,
  mesh: Mesh,
  celsius: [F64],
  limits: Limits,
) -> StopAdvice {
  proved require ends_with_panel(mesh.cells) and celsius.size == mesh.cells.size
  claim result.leg == leg and result.arrival_minute == arrival
  claim @is_best(result, mesh, celsius, limits)
  claim @warns_truly(result, mesh, celsius)
  claim @opens_dry_when_late(result, mesh, celsius) by {
    dry_until_warned(self, result, mesh, celsius)
  }

  claim if result.opening is :ready(time) { time.rest_minutes <= 10_080 }

  // The outlook's minutes count from the arrival.
  outlook = heat.outlook(mesh, celsius, Exposure { celsius: @climate.celsius }, look_ahead_minutes)
  uncut = opening.advise(outlook, @least_rest_minutes, @climate, limits)
  advice = StopAdvice { leg, arrival_minute: arrival, opening: uncut }
  :ready(needed) = uncut else return advice

  // A cut rest may give up the lender's margin and gap, but never opens below the dew point.
  rest = @cut_to_longest(needed.minute)
  dew_point = @climate.dew_point()
  if not opening.has_least_margin(outlook[rest], dew_point) {
    return StopAdvice { ..advice, opening: :near_dew_point, needs_longer_rest: true }
  }

  StopAdvice {
    ..advice,
    opening: :ready(OpeningTime { minute: arrival + rest, rest_minutes: rest }),
    cut_short_minutes: needed.minute - rest,
    first_unsafe_minute: first_unsafe_after(rest, outlook, dew_point).map(later => arrival + later),
  }
}

fn Stop.cut_to_longest(self, rest: Size) -> Size {
  if @longest_rest_minutes == 0 { rest } else { min(rest, @longest_rest_minutes) }
}

// Cold may still be on its way in when a cut rest ends.
fn first_unsafe_after(rest: Size, outlook: [Extremes], dew_point: F64) -> Size? {
  for later in rest + 1..outlook.size {
    if not opening.has_least_margin(outlook[later], dew_point) { return later }
  }

  none
}

// Returns the ordinary legs that the stop comes to, if this advice is followed.
pub fn Stop.legs(self, advice: Opening) -> List<Leg> {
  proved require if advice is :ready(time) { time.rest_minutes <= 10_080 }
  claim identical(result, @written_out(advice))

  stay = Leg { minutes: @minutes, climate: @climate }
  :ready(time) = advice else return [stay]
  opened = Leg { ..stay, is_open: true }
  if time.rest_minutes == 0 { return [opened] }
  [Leg { ..stay, minutes: u32(time.rest_minutes) }, opened]
}
