// Works out a panel's shape from the water at each depth in it. The panel is free to move, and its
// paint doesn't restrain it.

import ./ledger { nanograms_per_kg }
import ./packing { Panel }
import ./slices { Slice }

// How the panel has changed since it was packed. Shrinking is negative.
pub data Shape {
  // The change in its width.
  swelling_percent: F64,
  // How much the wood just under the paint and at the back would swell if it were cut loose.
  front_percent: F64,
  back_percent: F64,
  // How far the middle stands out from the edges, on the painted side. It's positive when the back
  // is drier than the front.
  bow_mm: F64,
}

// The shape is rounded, so that a stray nanogram doesn't show as movement.
const places = 5

// A little more than that rounding could add.
pub const shape_slack = 0.000006

// `gained` has the nanograms that each slice has absorbed since packing, from front to back.
pub fn shape(panel: Panel, slices: [Slice], gained: [F64]) -> Shape {
  require not slices.is_empty(), gained.size == slices.size

  strains = List.filled_by(slices.size, at => {
    panel.swelling_ratio * gained[at] / (slices[at].kilograms() * nanograms_per_kg)
  })

  // The panel takes the stretch and the curve that fit its slices' strains best.
  block = panel.block()
  var stretch = 0.0, moment = 0.0, height = block.depth / 2.0
  for at, slice in slices {
    stretch += strains[at] * slice.thickness / block.depth
    moment += strains[at] * slice.thickness * (height - slice.thickness / 2.0)
    height -= slice.thickness
  }

  curvature = 12.0 * moment / block.depth.powi(3)
  Shape {
    swelling_percent: (100.0 * stretch).round_to(places),
    front_percent: (100.0 * strains[0]).round_to(places),
    back_percent: (100.0 * strains[strains.size - 1]).round_to(places),
    bow_mm: (1000.0 * curvature * block.width.powi(2) / 8.0).round_to(places),
  }
}
