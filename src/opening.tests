import ./journey { Reading }
import ./murphy_koop { gathers_water }
import ./samples { calm_reading, climate, indoors, sample_limits }

fn at_temperatures(temperatures: [F64]) -> List<Reading> {
  temperatures.map(celsius => {
    Reading { ..calm_reading, coldest_celsius: celsius, warmest_celsius: celsius }
  })
}

fn ready(minute: Size, rest_minutes: Size) -> Opening {
  :ready(OpeningTime { minute, rest_minutes })
}

// Only the dew point holds the opening back.
const lax = Limits {
  ..sample_limits,
  max_humidity_percent: 100.0,
  dew_margin_degrees: 0.0,
  max_opening_gap_degrees: F64.infinity(),
}

test "a crate waits until the panel is near the room's temperature, from either side" {
  expect advise(at_temperatures([0.0, 5.0, 17.9, 18.0, 19.0]), 1, indoors, sample_limits)
    == ready(3, 2)
  expect advise(at_temperatures([30.0, 22.1, 22.0]), 0, indoors, sample_limits) == ready(2, 2)
}

type Gap = F64 where 0.0 <= it <= 5.0

test "a panel that's just the gap from the room can be opened once it's rounded, and no further" (
  warmer: Gap,
  gap: Gap,
) {
  room = climate(18.0 + warmer, 50.0)
  lender = Limits { ..sample_limits, max_opening_gap_degrees: gap }
  side = each(1.0, -1.0)
  celsius = [gap + 0.002, gap].map(away => (room.celsius + side * away).round_to(3))
  expect advise(at_temperatures(celsius), 0, room, lender) == ready(1, 1)
}

test "a crate that's settled can be opened on arrival, and no sooner" {
  expect advise(at_temperatures([20.0, 20.0, 20.0]), 1, indoors, sample_limits) == ready(1, 0)
}

test "a panel that's warm on arrival waits for the cold that's on its way" {
  expect advise(at_temperatures([20.0, 19.0, 9.0, 12.0, 19.0]), 0, indoors, lax) == ready(3, 3)
}

test "the margin is counted from the room's dew point of 9.261, and is at least 0.05" {
  readings = at_temperatures([9.31, 9.32, 12.2, 12.3])
  expect advise(readings, 0, indoors, lax) == ready(1, 1)
  expect advise(readings, 0, indoors, Limits { ..lax, dew_margin_degrees: 3.0 }) == ready(3, 3)
}

test "in any room, a panel that warms slowly is dry when it's opened" (room: Climate) {
  anywhere = Limits { ..lax, min_celsius: -70.0, max_celsius: 70.0, min_humidity_percent: 0.0 }

  // No panel is colder than the coldest climate.
  start = max(room.dew_point() - 0.1, -70.0)
  readings = at_temperatures(List.filled_by(200, at => (start + 0.001 * F64(at)).round_to(3)))
  :ready(time) =
    advise(readings, 0, room, anywhere) else panic("the panel ends above the dew point")

  // The reading may have been rounded up.
  expect not gathers_water(readings[time.minute].coldest_celsius - 0.0005, room)
}

test "a rest that doesn't help says why" {
  expect advise(at_temperatures([0.0, 9.0]), 0, indoors, sample_limits) == :near_dew_point
  expect advise(at_temperatures([0.0, 17.0]), 0, indoors, sample_limits) == :unsettled
  room = each(climate(15.0, 50.0), climate(25.0, 50.0), climate(20.0, 44.0), climate(20.0, 56.0))
  expect advise(at_temperatures([20.0]), 0, room, sample_limits) == :room_outside_limits
}

test "near any limit, a room is refused just when a reading of it would be a breach" (steps: i8) {
  past = F64(steps) * each(1e-14, 1e-5)
  room = each(
    climate(sample_limits.min_celsius - past, 50.0),
    climate(sample_limits.max_celsius + past, 50.0),
    climate(20.0, sample_limits.min_humidity_percent - past),
    climate(20.0, sample_limits.max_humidity_percent + past),
  )

  var readings = at_temperatures([room.celsius])
  readings[0].humidity_percent = room.humidity_percent
  is_refused = advise(readings, 0, room, sample_limits) == :room_outside_limits
  expect is_refused == (breaches.find(readings, sample_limits).size > 0)
}

test "a crate is never opened in saturated air at its own temperature, or on a NaN" {
  expect advise(at_temperatures([20.0]), 0, climate(20.0, 100.0), lax) == :near_dew_point
  expect advise(at_temperatures([F64.nan()]), 0, indoors, lax) == :near_dew_point
}

test "the panel's extremes alone get the same advice as whole readings" (temperatures: List<u8>) {
  readings = at_temperatures([20.0] + temperatures.map(celsius => F64(celsius % 25)))
  expect advise(readings.map(reading => reading.extremes()), 0, indoors, sample_limits)
    == advise(readings, 0, indoors, sample_limits)
}
