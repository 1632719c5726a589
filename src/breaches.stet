// Finds the periods in which a crate was outside the lender's limits.

import ./air { Celsius, Percent }
import ./journey { Reading, climate_slack }
import ./swelling { shape_slack }

// A maximum of infinity is no limit.
pub type Allowance = F64 where it >= 0.0

// What the lender allows. A reading that's on a limit, or only rounded past it, is inside it.
pub data Limits {
  // For every part of the panel.
  min_celsius: Celsius,
  max_celsius: Celsius,
  // For the air around the panel.
  min_humidity_percent: Percent,
  max_humidity_percent: Percent,
  // For how far that air's temperature ranges in any hour, and its humidity in any 24 hours.
  max_hourly_swing_degrees: Allowance,
  max_daily_swing_percent: Allowance,
  // For the panel's change of shape since packing, in either direction.
  max_swelling_percent: Allowance,
  max_bow_mm: Allowance,
  // The crate may be opened once all of the panel is this far above the room's dew point, and no
  // further than this from the room's temperature. A margin under 0.05 counts as 0.05.
  dew_margin_degrees: Allowance,
  max_opening_gap_degrees: Allowance,
}
  where min_celsius <= max_celsius and min_humidity_percent <= max_humidity_percent,
    "a minimum is above its maximum"

pub type BreachKind =
  | too_cold
  | too_warm
  | too_dry
  | too_damp
  | temperature_swing
  | humidity_swing
  | swelling
  | bowing
  // The panel has dew or frost on it, or part of it is colder than the dew point of the air around
  // it, which no lender allows. The excess is how much colder, or 0 if it's only wet.
  | condensation

// An unbroken period outside one limit. Both ends of each range are included.
pub data Breach {
  kind: BreachKind,
  // These are indexes of readings.
  first_minute: Size,
  last_minute: Size,
  // It occurred during these two legs, and each one between them.
  first_leg: Size,
  last_leg: Size,
  // When it was first at its worst, and how far past the limit that was, in the limit's own unit.
  worst_minute: Size,
  worst_excess: F64,
}

// The limits as a lender would put them, for the claims. They say what's inside, since a NaN fails
// every comparison, and mustn't pass as safe.
pub spec fn is_inside(kind: BreachKind, reading: Reading, limits: Limits) -> Bool {
  match kind {
    :too_cold => reading.coldest_celsius + 0.0006 >= limits.min_celsius
    :too_warm => reading.warmest_celsius <= limits.max_celsius + 0.0006
    :too_dry => reading.humidity_percent + 0.0006 >= limits.min_humidity_percent
    :too_damp => reading.humidity_percent <= limits.max_humidity_percent + 0.0006
    :temperature_swing => reading.hourly_swing_degrees <= limits.max_hourly_swing_degrees + 0.0006
    :humidity_swing => reading.daily_swing_percent <= limits.max_daily_swing_percent + 0.0006
    :swelling => reading.shape.swelling_percent.abs() <= limits.max_swelling_percent + 0.000006
    :bowing => reading.shape.bow_mm.abs() <= limits.max_bow_mm + 0.000006
    :condensation =>
      reading.coldest_celsius >= reading.dew_point_celsius and reading.water.condensed_on_panel <= 0
  }
}

pub spec fn is_outside(kind: BreachKind, reading: Reading, limits: Limits) -> Bool {
  not is_inside(kind, reading, limits)
}

// Says that a reading keeps all of the limits at once, with a number for each.
pub spec fn is_safe(reading: Reading, limits: Limits) -> Bool {
  most_swelling = limits.max_swelling_percent + 0.000006
  most_bow = limits.max_bow_mm + 0.000006
  limits.min_celsius <= reading.coldest_celsius + 0.0006
    and reading.warmest_celsius <= limits.max_celsius + 0.0006
    and limits.min_humidity_percent <= reading.humidity_percent + 0.0006
    and reading.humidity_percent <= limits.max_humidity_percent + 0.0006
    and reading.hourly_swing_degrees <= limits.max_hourly_swing_degrees + 0.0006
    and reading.daily_swing_percent <= limits.max_daily_swing_percent + 0.0006
    and -most_swelling <= reading.shape.swelling_percent <= most_swelling
    and -most_bow <= reading.shape.bow_mm <= most_bow
    and reading.dew_point_celsius <= reading.coldest_celsius
    and reading.water.condensed_on_panel <= 0
}

// Says that a breach is outside its limit throughout, can't be made longer, and has its ends' legs.
pub spec fn is_true_breach(breach: Breach, readings: [Reading], limits: Limits) -> Bool {
  (kind, first, last) = (breach.kind, breach.first_minute, breach.last_minute)
  first <= last < readings.size
    and (every minute in first..=last { is_outside(kind, readings[minute], limits) })
    and (first == 0 or not is_outside(kind, readings[first - 1], limits))
    and (last == readings.size - 1 or not is_outside(kind, readings[last + 1], limits))
    and breach.first_leg == readings[first].leg
    and breach.last_leg == readings[last].leg
}

pub spec fn is_reported(breaches: [Breach], kind: BreachKind, minute: Int) -> Bool {
  any breach in breaches {
    breach.kind == kind and breach.first_minute <= minute <= breach.last_minute
  }
}

// Says that the breaches are in the order that they begin, and that none is listed twice.
pub spec fn is_in_order(breaches: [Breach]) -> Bool {
  has_no_repeats(breaches)
    and every at in 1..breaches.size { breaches[at - 1].first_minute <= breaches[at].first_minute }
}

spec fn has_no_repeats(breaches: [Breach]) -> Bool {
  every i, a in breaches {
    every j, b in breaches {
      i == j or a.kind != b.kind or a.first_minute != b.first_minute
    }
  }
}

// Returns how far past a limit a reading is.
spec fn excess_of(kind: BreachKind, reading: Reading, limits: Limits) -> F64 {
  match kind {
    :too_cold => limits.min_celsius - reading.coldest_celsius
    :too_warm => reading.warmest_celsius - limits.max_celsius
    :too_dry => limits.min_humidity_percent - reading.humidity_percent
    :too_damp => reading.humidity_percent - limits.max_humidity_percent
    :temperature_swing => reading.hourly_swing_degrees - limits.max_hourly_swing_degrees
    :humidity_swing => reading.daily_swing_percent - limits.max_daily_swing_percent
    :swelling => reading.shape.swelling_percent.abs() - limits.max_swelling_percent
    :bowing => reading.shape.bow_mm.abs() - limits.max_bow_mm
    :condensation => max(reading.dew_point_celsius - reading.coldest_celsius, 0.0)
  }
}

// Says that no minute of a breach is worse than its worst one, and no earlier minute is as bad.
pub spec fn has_its_worst(breach: Breach, readings: [Reading], limits: Limits) -> Bool {
  breach.first_minute <= breach.worst_minute <= breach.last_minute < readings.size
    and identical(
      breach.worst_excess,
      excess_of(breach.kind, readings[breach.worst_minute], limits),
    )
    and every minute in breach.first_minute..=breach.last_minute {
      excess = excess_of(breach.kind, readings[minute], limits)
      not (excess > breach.worst_excess)
        and not (minute < breach.worst_minute and excess == breach.worst_excess)
    }
}

// Whether a reading breaks a limit, and by how much.
type Verdict { is_broken: Bool, excess: F64 }

fn judge(kind: BreachKind, reading: Reading, limits: Limits) -> Verdict {
  claim result.is_broken == is_outside(kind, reading, limits)
  claim identical(result.excess, excess_of(kind, reading, limits))

  match kind {
    :too_cold => at_most(limits.min_celsius, reading.coldest_celsius)
    :too_warm => at_most(reading.warmest_celsius, limits.max_celsius)
    :too_dry => at_most(limits.min_humidity_percent, reading.humidity_percent)
    :too_damp => at_most(reading.humidity_percent, limits.max_humidity_percent)
    :temperature_swing => at_most(reading.hourly_swing_degrees, limits.max_hourly_swing_degrees)
    :humidity_swing => at_most(reading.daily_swing_percent, limits.max_daily_swing_percent)
    :swelling =>
      at_most(reading.shape.swelling_percent.abs(), limits.max_swelling_percent, shape_slack)
    :bowing => at_most(reading.shape.bow_mm.abs(), limits.max_bow_mm, shape_slack)
    :condensation => judge_dew(reading)
  }
}

// Judges a limit by which `lower` should be no more than `upper`, but for some slack.
fn at_most(lower: F64, upper: F64, slack: F64 = climate_slack) -> Verdict {
  // This isn't `lower > upper`, which would let a NaN through.
  Verdict { is_broken: not (lower <= upper + slack), excess: lower - upper }
}

// The panel has to be dry, and no colder than the dew point. That needs no slack, since both
// temperatures are rounded alike.
fn judge_dew(reading: Reading) -> Verdict {
  is_dry = reading.water.condensed_on_panel <= 0
  is_warm_enough = reading.coldest_celsius >= reading.dew_point_celsius
  Verdict {
    is_broken: not (is_dry and is_warm_enough),
    excess: max(reading.dew_point_celsius - reading.coldest_celsius, 0.0),
  }
}

// Returns the breach that begins at this minute.
fn breach_from(first: Size, kind: BreachKind, readings: [Reading], limits: Limits) -> Breach {
  require first < readings.size
  proved require is_outside(kind, readings[first], limits)
  proved require first == 0 or is_inside(kind, readings[first - 1], limits)
  claim is_true_breach(result, readings, limits)
  claim has_its_worst(result, readings, limits)
  claim result.kind == kind and result.first_minute == first

  var last = first
  var worst_minute = first
  var worst_excess = judge(kind, readings[first], limits).excess
  while last + 1 < readings.size {
    next = judge(kind, readings[last + 1], limits)
    if not next.is_broken { break }
    last += 1
    if next.excess > worst_excess { (worst_minute, worst_excess) = (last, next.excess) }
  }

  Breach {
    kind,
    first_minute: first,
    last_minute: last,
    first_leg: readings[first].leg,
    last_leg: readings[last].leg,
    worst_minute,
    worst_excess,
  }
}

// Returns the breaches in the order that they begin.
pub fn find(readings: [Reading], limits: Limits) -> List<Breach> {
  claim every breach in result { is_true_breach(breach, readings, limits) }
  claim every breach in result { has_its_worst(breach, readings, limits) }
  claim is_in_order(result)
  claim every minute, reading in readings {
    every kind: BreachKind {
      if is_outside(kind, reading, limits) { is_reported(result, kind, minute) }
    }
  }

  claim if result.is_empty() {
    every reading in readings { is_safe(reading, limits) }
  }

  var breaches = List<Breach>()
  for at, kind in BreachKind.all {
    invariant every breach in breaches { Int(breach.kind) < at }
    invariant every minute, reading in readings {
      every done in BreachKind.all[..at] {
        if is_outside(done, reading, limits) { is_reported(breaches, done, minute) }
      }
    }

    breaches += find_kind(kind, readings, limits)
  }

  breaches.sort_by(breach => breach.first_minute)
  breaches
}

fn find_kind(kind: BreachKind, readings: [Reading], limits: Limits) -> List<Breach> {
  claim every breach in result { is_true_breach(breach, readings, limits) }
  claim every breach in result { has_its_worst(breach, readings, limits) }
  claim has_no_repeats(result) and every breach in result { breach.kind == kind }
  claim every minute, reading in readings {
    if is_outside(kind, reading, limits) { is_reported(result, kind, minute) }
  }

  var breaches = List<Breach>(), minute = 0
  while minute < readings.size {
    if judge(kind, readings[minute], limits).is_broken {
      breach = breach_from(minute, kind, readings, limits)
      breaches.push(breach)
      minute = breach.last_minute
    }

    minute += 1
  }

  breaches
}
