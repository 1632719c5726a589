// Compares the rest that's advised with what heat does in three dimensions.

import random { Rng }
import ../crate { Forecast }
import ../src/breaches { Limits }
import ../src/demo { gallery, limits, on_apron, packed_in }
import ../src/draw { between, scaled }
import ../src/measure { coldest_celsius, lag_minutes, rest_minutes }
import ../src/packing { Block, Case, Layer, Packing, Panel }
import ../src/samples { box_of, case_around, foam_layer, nest, plywood_layer, stay }
import ../src/solid

const thick_wall: List<Layer> = [plywood_layer(12.0), foam_layer(100.0)]
const sample = box_of(thick_wall)

const small = Packing {
  cases: [Case { width_mm: 220.0, height_mm: 300.0, depth_mm: 40.0, layers: thick_wall }],
  panel: Panel { ..samples.panel, width_mm: 200.0, height_mm: 280.0, thickness_mm: 20.0 },
}

const large = Packing {
  cases: [Case { width_mm: 1250.0, height_mm: 1550.0, depth_mm: 80.0, layers: thick_wall }],
  panel: Panel { ..samples.panel, width_mm: 1200.0, height_mm: 1500.0, thickness_mm: 20.0 },
}

fn after_apron(packing: Packing, hours: u16, lender: Limits = limits) -> Forecast {
  crate.forecast(packing, packed_in, [on_apron(60 * u32(hours)), stay(36, gallery)], lender)
}

// The figures in these three tests are the owner's, from a solution in three dimensions.
test "a rest is at most 2% shorter than in three dimensions, or 10% longer" {
  (packing, hours, minutes) = each(
    (sample, 4, 610.0),
    (sample, 24, 673.0),
    (small, 24, 911.0),
    (box_of([plywood_layer(12.0)]), 24, 146.0),
    (box_of([plywood_layer(12.0), foam_layer(50.0)]), 24, 376.0),
    (large, 24, 1547.0),
  )

  expect 0.98 * minutes <= F64(rest_minutes(after_apron(packing, u16(hours)))) <= 1.1 * minutes
}

test "with no margin and no gap, a rest is no shorter than in three dimensions" {
  (packing, minutes) = each((sample, 325.0), (small, 427.0))
  bare = Limits { ..limits, dew_margin_degrees: 0.0, max_opening_gap_degrees: F64.infinity() }
  expect minutes <= F64(rest_minutes(after_apron(packing, 24, bare))) <= 1.1 * minutes
}

test "four hours on the apron chill the panel as they do in three dimensions" {
  expect coldest_celsius(after_apron(sample, 4)).is_near(-3.3, 1.0)
}

// Returns a case of plywood and foam, which may have a wooden lining.
fn any_insulated_case(edit rng: Rng, contents: Block) -> Case {
  var layers: List<Layer> = [plywood_layer(between(edit rng, 6.0, 20.0))]
  layers.push(foam_layer(between(edit rng, 1.0, 100.0)))
  if rng.below(3) == 0 { layers.push(plywood_layer(between(edit rng, 3.0, 10.0))) }
  spare_mm = [
    between(edit rng, 10.0, 100.0),
    between(edit rng, 10.0, 100.0),
    between(edit rng, 10.0, 200.0),
  ]
  case_around(contents, spare_mm, layers)
}

fn any_insulated_crate(edit rng: Rng) -> Packing {
  panel = Panel {
    ..samples.panel,
    width_mm: scaled(edit rng, 200.0, 1500.0),
    height_mm: scaled(edit rng, 200.0, 1500.0),
    thickness_mm: between(edit rng, 5.0, 20.0),
  }

  count = if rng.below(3) == 0 { 2 } else { 1 }
  cases = nest(panel.block(), count, contents => any_insulated_case(edit rng, contents))
  Packing { cases, panel }
}

// These crates go beyond the owner's, and so do the bounds. The smallest panel nears one of them in
// thick plywood, and the other in thick foam.
test "in any crate, the panel lags the room as it does in three dimensions" (seed: u64) {
  var rng = random.new(seed)
  packing = any_insulated_crate(edit rng)
  minutes = solid.solved_lag_minutes(packing)
  expect 0.96 * minutes <= lag_minutes(packing, 6.0 * minutes) <= 1.15 * minutes
}
