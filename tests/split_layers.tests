// Checks that a wall's moisture is right, however its layers are entered.

import ../crate { Forecast }
import ../src/breaches { Breach, BreachKind }
import ../src/air { Celsius, Climate }
import ../src/demo { gallery, limits, on_apron, packed_in, plywood }
import ../src/journey { Leg }
import ../src/packing { Layer, Packing }
import ../src/samples { stay }

fn split(layer: Layer, parts: Size) -> List<Layer> {
  List.filled(parts, Layer { ..layer, thickness_mm: layer.thickness_mm / F64(parts) })
}

// Follows an airtight box through one leg, and ten hours in the gallery.
fn in_box(take layers: List<Layer>, leg: Leg) -> Forecast {
  packing = Packing { cases: [samples.case_of(layers)], panel: samples.panel }
  crate.forecast(packing, packed_in, [leg, stay(10, gallery)], limits)
}

fn hour_at(celsius: Celsius) -> Leg {
  stay(1, Climate { ..packed_in, celsius, humidity_percent: 75.0 })
}

fn largest_bow(found: Forecast) -> F64 {
  found.readings.map(reading => reading.shape.bow_mm.abs()).max() else F64.nan()
}

fn lowest_humidity(found: Forecast) -> F64 {
  found.readings.map(reading => reading.humidity_percent).min() else F64.nan()
}

fn breaches_of(kind: BreachKind, found: Forecast) -> List<Breach> {
  found.breaches.filter(breach => breach.kind == kind)
}

test "a chill in thick plywood bows the panel" {
  layers = split(plywood(25.0), each(1, 3, 8))
  found = in_box(layers, hour_at(10.0))
  expect 0.58 <= largest_bow(found) <= 0.7
  expect breaches_of(:bowing, found).map(breach => (breach.first_leg, breach.last_leg)) == [(0, 1)]
  expect 0.82 <= largest_bow(in_box(layers, on_apron(10))) <= 1.0
}

test "plywood steadies the humidity in a chill" {
  layers = split(plywood(18.0), each(1, 3))
  found = in_box(layers, Leg { ..hour_at(5.0), wind_m_per_s: 3.0 })
  expect breaches_of(:humidity_swing, found) == []
  expect 39.8 <= lowest_humidity(in_box(layers, on_apron(240))) <= 40.8
}
