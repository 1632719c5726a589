// Decides when a crate that's resting in a room can be opened there.

import ./air { Climate, published_dew_point }
import ./breaches { Limits }
import ./journey { Extremes, HasExtremes, climate_slack }

pub data OpeningTime {
  // Minutes since packing, which is the index of a reading.
  minute: Size,
  // Minutes since the crate came into the room.
  rest_minutes: Size,
}

// `ready` isn't first, so that a struct which C has only zeroed doesn't say to open the crate.
pub type Opening =
  // The room itself is outside the lender's limits, so no rest would help.
  | room_outside_limits
  // When the rest ends, the panel is too near the room's dew point, or below it.
  | near_dew_point
  // When the rest ends, the panel is still too far from the room's temperature.
  | unsettled
  // The crate can be opened then, or at any later minute of the rest.
  | ready(OpeningTime)

// The conditions as a lender would put them, for the claims.
pub spec fn is_acceptable(panel: Extremes, room: Climate, limits: Limits) -> Bool {
  suits_lender(room, limits)
    and stays_dry(panel, room, limits)
    and is_near_room(panel, room, limits)
}

// A room may pass a limit by as much as a reading may.
spec fn suits_lender(room: Climate, limits: Limits) -> Bool {
  room.celsius + 0.0006 >= limits.min_celsius
    and room.celsius <= limits.max_celsius + 0.0006
    and room.humidity_percent + 0.0006 >= limits.min_humidity_percent
    and room.humidity_percent <= limits.max_humidity_percent + 0.0006
}

spec fn stays_dry(panel: Extremes, room: Climate, limits: Limits) -> Bool {
  panel.coldest_celsius > published_dew_point(room) + 0.05
    and panel.coldest_celsius >= published_dew_point(room) + limits.dew_margin_degrees
}

spec fn is_near_room(panel: Extremes, room: Climate, limits: Limits) -> Bool {
  gap = limits.max_opening_gap_degrees + 0.0006
  panel.coldest_celsius >= room.celsius - gap and panel.warmest_celsius <= room.celsius + gap
}

// Says that the advice is the first minute since arrival from which opening stays acceptable, and
// that there's no such minute if none is given.
pub spec fn is_earliest<T: HasExtremes>(
  opening: Opening,
  readings: [T],
  arrival: Int,
  room: Climate,
  limits: Limits,
) -> Bool {
  if opening is :ready(time) {
    0 <= arrival <= time.minute < readings.size
      and time.rest_minutes == time.minute - arrival
      and (every minute in time.minute..readings.size {
        is_acceptable(readings[minute].extremes(), room, limits)
      })
      and (time.minute == arrival
        or not is_acceptable(readings[time.minute - 1].extremes(), room, limits))
  } else {
    readings.last() is some(last) and not is_acceptable(last.extremes(), room, limits)
  }
}

// Says that the reason for not opening is the first that applies when the rest ends.
pub spec fn has_true_reason(
  opening: Opening,
  last: Extremes,
  room: Climate,
  limits: Limits,
) -> Bool {
  match opening {
    :room_outside_limits => not suits_lender(room, limits)
    :near_dew_point => suits_lender(room, limits) and not stays_dry(last, room, limits)
    :unsettled => suits_lender(room, limits)
      and stays_dry(last, room, limits)
      and not is_near_room(last, room, limits)
    :ready(_) => true
  }
}

fn is_within(room: Climate, limits: Limits) -> Bool {
  is_between(room.celsius, limits.min_celsius, limits.max_celsius)
    and is_between(room.humidity_percent, limits.min_humidity_percent, limits.max_humidity_percent)
}

fn is_between(value: F64, low: F64, high: F64) -> Bool {
  low <= value + climate_slack and value <= high + climate_slack
}

// Even with no margin, the panel has to be clear by this much. The formula's dew point can be
// 0.04 °C too low, and a reading can be rounded up.
const min_dew_margin = 0.05

// No advice goes without this, whatever the lender's limits.
pub fn has_least_margin(panel: Extremes, dew_point: F64) -> Bool {
  panel.coldest_celsius > dew_point + min_dew_margin
}

fn has_lenders_margin(panel: Extremes, dew_point: F64, limits: Limits) -> Bool {
  claim if result { panel.coldest_celsius > dew_point }

  has_least_margin(panel, dew_point)
    and panel.coldest_celsius >= dew_point + limits.dew_margin_degrees
}

fn is_settled(panel: Extremes, room: Climate, limits: Limits) -> Bool {
  gap = limits.max_opening_gap_degrees + climate_slack
  panel.coldest_celsius >= room.celsius - gap and panel.warmest_celsius <= room.celsius + gap
}

// The crate is in the room from the reading at `arrival` to the last one.
//
// The search runs backward, since cold can still be on its way in. A panel may be warm on arrival
// and below the dew point two hours later, when the courier gets to it.
pub fn advise(
  readings: [any HasExtremes],
  arrival: Size,
  room: Climate,
  limits: Limits,
) -> Opening {
  require arrival < readings.size
  claim is_earliest(result, readings, arrival, room, limits)
  claim has_true_reason(result, readings[readings.size - 1].extremes(), room, limits)
  claim if result is :ready(_) { -274.0 <= published_dew_point(room) <= 71.0 }
  claim if result is :ready(time) {
    every minute in time.minute..readings.size {
      readings[minute].extremes().coldest_celsius > published_dew_point(room)
    }
  }

  if not is_within(room, limits) { return :room_outside_limits }

  dew_point = room.dew_point()
  var minute = readings.size - 1
  if not has_lenders_margin(readings[minute].extremes(), dew_point, limits) {
    return :near_dew_point
  }

  if not is_settled(readings[minute].extremes(), room, limits) { return :unsettled }

  while minute > arrival {
    earlier = readings[minute - 1].extremes()
    if not has_lenders_margin(earlier, dew_point, limits) or not is_settled(earlier, room, limits) {
      break
    }

    minute -= 1
  }

  :ready(OpeningTime { minute, rest_minutes: minute - arrival })
}
