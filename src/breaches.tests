import ./journey { Water }
import ./samples { calm_reading, sample_limits }

// Returns a reading for each humidity, with two minutes to a leg.
fn with_humidities(humidities: [F64]) -> List<Reading> {
  List.filled_by(humidities.size, at => {
    Reading { ..calm_reading, leg: at / 2, humidity_percent: humidities[at] }
  })
}

test "a breach has its minutes, its legs and its worst moment" {
  breach = Breach {
    kind: :too_damp,
    first_minute: 1,
    last_minute: 4,
    first_leg: 0,
    last_leg: 2,
    worst_minute: 2,
    worst_excess: 9.0,
  }

  expect find(with_humidities([50.0, 56.0, 64.0, 64.0, 57.0, 55.0]), sample_limits) == [breach]
}

test "breaches come once each, in order, and may touch both ends of the journey" {
  found = find(with_humidities([60.0, 40.0, 45.0, 40.0, 60.0]), sample_limits)
  expect found.map(breach => (breach.kind, breach.first_minute, breach.last_minute))
    == [(:too_damp, 0, 0), (:too_dry, 1, 1), (:too_dry, 3, 3), (:too_damp, 4, 4)]
}

test "each limit is watched, and in both directions" {
  var reading = calm_reading
  kind = each(BreachKind.all)
  sign = each(1.0, -1.0)
  match kind {
    :too_cold => reading.coldest_celsius = 15.0
    :too_warm => reading.warmest_celsius = 25.0
    :too_dry => reading.humidity_percent = 44.0
    :too_damp => reading.humidity_percent = 56.0
    :temperature_swing => reading.hourly_swing_degrees = 4.0
    :humidity_swing => reading.daily_swing_percent = 6.0
    :swelling => reading.shape.swelling_percent = sign * 1.125
    :bowing => reading.shape.bow_mm = sign * 3.0
    :condensation => reading.dew_point_celsius = 21.0
  }

  expect find([reading], sample_limits).map(breach => (breach.kind, breach.worst_excess))
    == [(kind, 1.0)]
}

// Each minute is given as the air's dew point and the nanograms of dew on a panel that's at 20 °C.
// Returns each breach's first, last and worst minutes, and its excess.
fn dew_periods(minutes: [(F64, Int)]) -> List<(Size, Size, Size, F64)> {
  readings = minutes.map(((dew_point_celsius, condensed_on_panel)) => Reading {
    ..calm_reading,
    dew_point_celsius,
    water: Water { ..calm_reading.water, condensed: 9, condensed_on_panel },
  })

  find(readings, sample_limits).map(breach => {
    (breach.first_minute, breach.last_minute, breach.worst_minute, breach.worst_excess)
  })
}

test "condensation lasts while the panel is either wet or below the dew point" {
  expect dew_periods([(20.0, 0), (21.0, 0), (22.0, 9), (19.0, 1), (19.0, 0)]) == [(1, 3, 2, 2.0)]
}

test "a panel that's only wet has no excess, so its first minute is its worst" {
  expect dew_periods([(9.0, 0), (15.0, 1), (19.0, 9), (20.0, 9)]) == [(1, 3, 1, 0.0)]
}

type Fraction = F64 where 0.0 <= it <= 1.0

test "a value on any limit is inside it once it's rounded, and two places past is outside" (
  drawn: Fraction,
) {
  (kind, value) = (each(BreachKind.all), 20.0 + drawn)
  (low, high) = (value - 0.002, value + 0.002)
  for is_past in [false, true] {
    under = (if is_past { low } else { value }).round_to(3)
    over = (if is_past { high } else { value }).round_to(3)
    shape = (each(1.0, -1.0) * if is_past { value + 0.00002 } else { value }).round_to(5)
    var reading = calm_reading, lender = Limits { ..sample_limits, min_humidity_percent: 0.0 }
    match kind {
      :too_cold => (reading.coldest_celsius, lender.min_celsius) = (under, value)
      :too_warm => (reading.warmest_celsius, lender.max_celsius) = (over, value)
      :too_dry => (reading.humidity_percent, lender.min_humidity_percent) = (under, value)
      :too_damp => (reading.humidity_percent, lender.max_humidity_percent) = (over, value)
      :temperature_swing =>
        (reading.hourly_swing_degrees, lender.max_hourly_swing_degrees) = (over, value)
      :humidity_swing =>
        (reading.daily_swing_percent, lender.max_daily_swing_percent) = (over, value)
      :swelling => (reading.shape.swelling_percent, lender.max_swelling_percent) = (shape, value)
      :bowing => (reading.shape.bow_mm, lender.max_bow_mm) = (shape, value)
      :condensation =>
        (reading.coldest_celsius, reading.dew_point_celsius) = (under, value.round_to(3))
    }

    expect kinds_of(reading, lender) == if is_past { [kind] } else { [] }
  }
}

fn kinds_of(reading: Reading, lender: Limits) -> List<BreachKind> {
  find([reading], lender).map(breach => breach.kind)
}

test "a NaN is outside each limit that watches it, even one that's turned off" {
  (nan, calm) = (F64.nan(), calm_reading)
  lender = Limits { ..sample_limits, max_bow_mm: F64.infinity() }
  expect kinds_of(Reading { ..calm, coldest_celsius: nan }, lender) == [:too_cold, :condensation]
  expect kinds_of(Reading { ..calm, warmest_celsius: nan }, lender) == [:too_warm]
  expect kinds_of(Reading { ..calm, humidity_percent: nan }, lender) == [:too_dry, :too_damp]
  expect kinds_of(Reading { ..calm, hourly_swing_degrees: nan }, lender) == [:temperature_swing]
  expect kinds_of(Reading { ..calm, daily_swing_percent: nan }, lender) == [:humidity_swing]
  expect kinds_of(Reading { ..calm, dew_point_celsius: nan }, lender) == [:condensation]

  var warped = calm
  (warped.shape.swelling_percent, warped.shape.bow_mm) = (nan, nan)
  expect kinds_of(warped, lender) == [:swelling, :bowing]
}

test "a NaN's excess doesn't pass for 0" { expect dew_periods([(F64.nan(), 1)])[0].3.is_nan() }

test "no readings have no breaches" { expect find([], sample_limits).is_empty() }
