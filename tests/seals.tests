// What gets into a shut crate and what doesn't. README.md warns of each of these.

import ../crate { Forecast }
import ../src/air { Climate, Hectopascals }
import ../src/breaches { BreachKind }
import ../src/demo { flight, gallery, limits, on_apron, packed_in, truck }
import ../src/journey { Leg }
import ../src/measure { coldest_celsius, rest_minutes }
import ../src/packing { Case, Layer, LeakRate, Packing, Seal }
import ../src/samples { at_sea_level, box_of, foam_layer, plywood_layer, stay }

// Returns each breach's kind, and its first and last minutes.
fn breach_minutes(found: Forecast) -> List<(BreachKind, Int, Int)> {
  found.breaches.map(breach => (breach.kind, breach.first_minute, breach.last_minute))
}

const bare_crate = box_of([plywood_layer(12.0)], Seal { air_changes_per_day: 2.0 })

fn after_dry_month(packing: Packing) -> Forecast {
  store = Climate { ..packed_in, humidity_percent: 15.0 }
  crate.forecast(packing, packed_in, [stay(30 * 24, store)], limits)
}

test "no vapor crosses the outermost wall, so a bare crate seems safe for a dry month" {
  found = after_dry_month(bare_crate)
  expect found.readings[43_200].humidity_percent == 48.717
  expect found.breaches == []
}

test "a bare crate that's entered inside a leaky film dries out through its wood" {
  film = Case {
    width_mm: 625.0,
    height_mm: 825.0,
    depth_mm: 125.0,
    layers: [Layer { material: samples.polythene, thickness_mm: 0.001 }],
    seal: Seal { air_changes_per_day: 1e6 },
  }

  found = after_dry_month(Packing { ..bare_crate, cases: [film, bare_crate.cases[0]] })
  expect found.readings[43_200].humidity_percent == 30.782
  expect breach_minutes(found)
    == [(:bowing, 4353, 43_200), (:swelling, 9868, 43_200), (:too_dry, 12_817, 43_200)]
}

const tropics = stay(2, at_sea_level(30.0, 80.0))

// Follows an insulated box from the truck, through these legs, to a day in the gallery.
fn flown(liters_per_hour_per_hpa: LeakRate, legs: [Leg]) -> Forecast {
  seal = Seal { air_changes_per_day: 2.0, liters_per_hour_per_hpa }
  packing = box_of([plywood_layer(12.0), foam_layer(100.0)], seal)
  crate.forecast(packing, packed_in, [truck] + legs + [stay(24, gallery)], limits)
}

test "a seal with air changes and no liters never breathes" {
  found = flown(0.0, [flight, tropics])
  expect found.readings[720].pressure_hpa == 994.931
  expect found.breaches == []
}

test "a seal with liters breathes, and a change of pressure in one step makes breaches" {
  found = flown(20.0, [flight, tropics])
  expect found.readings[720].pressure_hpa == 759.999
  expect breach_minutes(found)
    == [(:too_dry, 241, 241), (:humidity_swing, 241, 2164), (:too_damp, 721, 723)]
}

// Returns the leg with its first 25 minutes as equal steps to its pressure.
fn eased_from(hpa: Hectopascals, leg: Leg) -> List<Leg> {
  steps = List.filled_by(25, at => {
    pressure_hpa = hpa + (leg.climate.pressure_hpa - hpa) * F64(at + 1) / 25.0
    Leg { ..leg, minutes: 1, climate: Climate { ..leg.climate, pressure_hpa } }
  })

  steps + [Leg { ..leg, minutes: leg.minutes - 25 }]
}

test "a climb and a landing that take 25 minutes each make no breach" {
  expect flown(20.0, eased_from(1010.0, flight) + eased_from(760.0, tropics)).breaches == []
}

fn chilled(seal: Seal) -> Forecast {
  packing = box_of([plywood_layer(12.0), foam_layer(50.0)], seal)
  crate.forecast(packing, packed_in, [on_apron(60), stay(24, gallery)], limits)
}

fn temperatures(found: Forecast) -> List<(F64, F64, F64)> {
  found.readings.map(reading => {
    (reading.air_celsius, reading.coldest_celsius, reading.warmest_celsius)
  })
}

test "air changes let in no cold" {
  (airtight, drafty) = (chilled(Seal {}), chilled(Seal { air_changes_per_day: 1e6 }))
  expect temperatures(drafty) == temperatures(airtight)
  expect coldest_celsius(drafty) == 5.936
  expect rest_minutes(drafty) == 304 and rest_minutes(airtight) == 304
}
