// What the tests read off a forecast.

import ../crate { Forecast }
import ./breaches { Breach, BreachKind }
import ./journey { Leg }
import ./packing { Packing }
import ./samples { climate, sample_limits }

pub fn breaches_of(kind: BreachKind, found: Forecast) -> List<Breach> {
  found.breaches.filter(breach => breach.kind == kind)
}

pub fn rest_minutes(found: Forecast) -> Size {
  :ready(time) = found.opening else panic("the last leg is long enough for the rest")
  time.rest_minutes
}

pub fn coldest_celsius(found: Forecast) -> F64 {
  found.readings.map(reading => reading.coldest_celsius).min() else F64.nan()
}

// Returns how long a change in a still room takes, on average, to reach the panel's slowest part.
// The crate is followed for `long_enough` minutes.
pub fn lag_minutes(packing: Packing, long_enough: F64) -> F64 {
  minutes = u32(long_enough.to_int() else panic("a lag is a number"))
  legs = [Leg { minutes, climate: climate(20.0, 50.0) }]
  readings = crate.forecast(packing, climate(0.0, 50.0), legs, sample_limits).readings
  readings[1..].sum(reading => 1.0 - reading.coldest_celsius / 20.0)
}
