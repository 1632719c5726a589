// Checks that a wall's moisture is right, however its layers are entered.

import random { Rng }
import ../crate { Forecast }
import ../src/air { Celsius, Climate }
import ../src/demo { gallery, limits, on_apron, packed_in }
import ../src/draw { between }
import ../src/journey { Leg }
import ../src/measure { breaches_of }
import ../src/packing { Block, Case, Layer, Packing, Panel, Seal }
import ../src/samples { box_of, case_around, foam_layer, nest, plywood_layer, stay }

fn split(layer: Layer, parts: Size) -> List<Layer> {
  List.filled(parts, Layer { ..layer, thickness_mm: layer.thickness_mm / F64(parts) })
}

// Follows an airtight box through one leg, and ten hours in the gallery.
fn in_box(take layers: List<Layer>, leg: Leg) -> Forecast {
  crate.forecast(box_of(layers), packed_in, [leg, stay(10, gallery)], limits)
}

fn hour_at(celsius: Celsius) -> Leg {
  stay(1, Climate { ..packed_in, celsius, humidity_percent: 75.0 })
}

fn largest_bow(found: Forecast) -> F64 {
  found.readings.map(reading => reading.shape.bow_mm.abs()).max() else F64.nan()
}

fn lowest_humidity(found: Forecast) -> F64 {
  found.readings.map(reading => reading.humidity_percent).min() else F64.nan()
}

fn highest_humidity(found: Forecast) -> F64 {
  found.readings.map(reading => reading.humidity_percent).max() else F64.nan()
}

test "a chill in thick plywood bows the panel" {
  layers = split(plywood_layer(25.0), each(1, 3, 8))
  found = in_box(layers, hour_at(10.0))
  expect 0.58 <= largest_bow(found) <= 0.7
  expect breaches_of(:bowing, found).map(breach => (breach.first_leg, breach.last_leg)) == [(0, 1)]
  expect 0.82 <= largest_bow(in_box(layers, on_apron(10))) <= 1.0
}

test "plywood steadies the humidity in a chill" {
  layers = split(plywood_layer(18.0), each(1, 3))
  found = in_box(layers, Leg { ..hour_at(5.0), wind_m_per_s: 3.0 })
  expect breaches_of(:humidity_swing, found) == []
  expect 39.8 <= lowest_humidity(in_box(layers, on_apron(240))) <= 40.8
}

// Returns a case whose wall has plywood and foam by turns.
fn any_layered_case(edit rng: Rng, contents: Block) -> Case {
  first = rng.below(2)
  spare_mm = [
    between(edit rng, 2.0, 200.0),
    between(edit rng, 2.0, 200.0),
    between(edit rng, 7.0, 200.0),
  ]
  layers = List.filled_by(1 + rng.below(3), at => {
    share = between(edit rng, 0.04, 1.0)
    if at % 2 == first { plywood_layer(25.0 * share) } else { foam_layer(100.0 * share) }
  })

  Case { ..case_around(contents, spare_mm, layers), seal: [Seal {}, demo.outer_seal][rng.below(2)] }
}

fn any_layered_crate(edit rng: Rng) -> Packing {
  panel = Panel {
    ..samples.panel,
    width_mm: between(edit rng, 100.0, 1500.0),
    height_mm: between(edit rng, 100.0, 1500.0),
    thickness_mm: between(edit rng, 3.0, 30.0),
  }

  cases = nest(panel.block(), 1 + rng.below(2), contents => any_layered_case(edit rng, contents))
  Packing { cases, panel }
}

// The pressure is steady.
fn any_shut_legs(edit rng: Rng, coldest: Celsius, warmest: Celsius) -> List<Leg> {
  List.filled_by(2, _ => Leg {
    minutes: u32(1 + rng.below(180)),
    climate: Climate {
      ..packed_in,
      celsius: between(edit rng, coldest, warmest),
      humidity_percent: between(edit rng, 0.0, 100.0),
    },
    wind_m_per_s: between(edit rng, 0.0, 12.0),
  })
}

// These are the owner's bounds.
fn expect_alike(packing: Packing, other: Packing, legs: [Leg]) {
  a = crate.forecast(packing, packed_in, legs, limits)
  b = crate.forecast(other, packed_in, legs, limits)
  expect largest_bow(a).is_near(largest_bow(b), max(0.1 * largest_bow(a), 0.05))
  expect lowest_humidity(a).is_near(lowest_humidity(b), 1.0)
  expect highest_humidity(a).is_near(highest_humidity(b), 1.0)
}

test "in any climate, a layer may be entered as up to eight equal ones" (seed: u64) {
  var rng = random.new(seed)
  packing = any_layered_crate(edit rng)
  var entered = copy packing
  for edit case in entered.cases {
    case.layers = case.layers.flat_map(layer => split(layer, 1 + rng.below(8)))
  }

  expect_alike(packing, entered, any_shut_legs(edit rng, -70.0, 70.0))
}

test "a wall whose parts add up exactly gets the very same forecast" {
  parts = each(2, 3, 8)
  entered = split(plywood_layer(24.0), parts)
    + split(foam_layer(96.0), parts)
    + split(plywood_layer(6.0), parts)
  expect in_box(entered, on_apron(240))
    == in_box([plywood_layer(24.0), foam_layer(96.0), plywood_layer(6.0)], on_apron(240))
}

// No two of the parts are quite the same material, so each has to get slices of its own.
fn cut_finer(take packing: Packing) -> Packing {
  for edit case in packing.cases {
    case.layers = case.layers.flat_map(layer => split(layer, 8))
    for at, edit layer in case.layers { layer.material.density += 1e-6 * F64(at) }
  }

  packing
}

test "in an airport's weather, a wall that's cut far finer gives the same answers" (seed: u64) {
  var rng = random.new(seed)
  packing = any_layered_crate(edit rng)
  expect_alike(packing, cut_finer(packing), any_shut_legs(edit rng, -30.0, 45.0))
}

// A long search found this, when the slices were only thin enough for a warm wall.
test "thin plywood in a hard frost gives the same answers when it's cut far finer" {
  box = Case {
    width_mm: 500.0,
    height_mm: 1081.4,
    depth_mm: 30.2,
    layers: [plywood_layer(6.16)],
    seal: demo.outer_seal,
  }

  panel = Panel { ..samples.panel, width_mm: 423.6, height_mm: 891.3, thickness_mm: 14.05 }
  packing = Packing { cases: [box], panel }
  frost = Climate { ..packed_in, celsius: -26.6, humidity_percent: 21.2 }
  thaw = Climate { ..packed_in, celsius: 33.3, humidity_percent: 68.6 }
  expect_alike(packing, cut_finer(packing), [
    Leg { minutes: 66, climate: frost, wind_m_per_s: 9.56 },
    Leg { minutes: 142, climate: thaw, wind_m_per_s: 11.56 },
  ])
}
