// A room that's on a limit, but for a float's last bit, is within it.

import ../crate
import ../src/air { Climate }
import ../src/breaches { Limits }
import ../src/demo { limits, packed_in }
import ../src/opening { Opening, OpeningTime }
import ../src/samples { stay }
import ../src/stop { Stop }

// Returns a forecast's advice for ten hours in a room, and that of a stop there.
fn advice_in(room: Climate, store: Climate = packed_in, lender: Limits = limits) -> [Opening; 2] {
  found = crate.forecast(demo.packing(), store, [stay(10, room)], lender)
  plan = crate.plan_tour(demo.packing(), store, [:stop(Stop { minutes: 1, climate: room })], lender)
  [found.opening, plan.stops[0].opening]
}

const at_once = Opening.ready(OpeningTime { minute: 0, rest_minutes: 0 })

test "a room of 0.55 times 100 percent is within a maximum of 55, and one of 55.001 isn't" {
  room = Climate { ..packed_in, humidity_percent: 0.55 * 100.0 }
  expect room.humidity_percent > 55.0
  expect advice_in(room) == [at_once; 2]
  expect advice_in(Climate { ..room, humidity_percent: 55.001 }) == [:room_outside_limits; 2]
}

test "a room of 65 °F is within a minimum of 65 °F, however each was converted" {
  room = Climate { ..packed_in, celsius: (65.0 - 32.0) / 1.8 }
  lender = Limits { ..limits, min_celsius: (65.0 - 32.0) * (5.0 / 9.0) }
  expect room.celsius < lender.min_celsius
  expect advice_in(room, room, lender) == [at_once; 2]
}
