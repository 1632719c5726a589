// Follows heat across the narrow gaps that wraps leave.

import random
import ../crate
import ../src/demo { gallery, limits, on_apron, packed_in }
import ../src/draw { scaled }
import ../src/journey { Leg }
import ../src/measure { coldest_celsius, lag_minutes }
import ../src/packing { Packing }
import ../src/samples { box_of, nest, plywood_layer, stay }
import ../src/stop { Stop, StopAdvice }
import ../src/tour { TourLeg }

// Returns the owner's box of 12 mm plywood, with the panel in this many wraps.
fn wrapped(wraps: Size, edge_mm: F64, face_mm: F64) -> Packing {
  var packing = box_of([plywood_layer(12.0)], demo.outer_seal)
  packing.cases += nest(samples.panel.block(), wraps, held => demo.wrap(held, edge_mm, face_mm))
  packing
}

test "a chilled panel stays shut, whether or not it's wrapped" {
  packing = each(wrapped(1, 1.0, 1.0), wrapped(1, 10.0, 1.0), wrapped(0, 0.0, 0.0))
  stop = Stop { minutes: 60, climate: gallery, longest_rest_minutes: 20 }
  itinerary = [TourLeg.ordinary(on_apron(15)), :stop(stop)]
  expect crate.plan_tour(packing, packed_in, itinerary, limits).stops == [
    StopAdvice { leg: 1, arrival_minute: 15, opening: :near_dew_point, needs_longer_rest: true },
  ]
}

test "wraps are poor insulation" {
  (packing, low, high) = each(
    (wrapped(0, 0.0, 0.0), -0.7, 0.0),
    (wrapped(1, 1.0, 1.0), -0.3, 1.3),
    (wrapped(3, 0.15, 0.15), -0.5, 1.0),
  )

  found = crate.forecast(packing, packed_in, [on_apron(30), stay(10, gallery)], limits)
  expect low <= coldest_celsius(found) <= high
}

// The panel is metal and the wraps are a micron thick, so only the air holds back heat.
test "any gap holds back heat as its still air does, or as two films if that's less" (seed: u64) {
  var rng = random.new(seed), panel = samples.panel
  (panel.wood, panel.thickness_mm) = (samples.foil, 10.0)
  var area = 2.0 * 0.5 * 0.7, degrees_per_watt = 0.0
  cases = nest(panel.block(), 1 + rng.below(4), contents => {
    gap_mm = scaled(edit rng, 0.002, 20.0)
    var wrap = demo.wrap(contents, gap_mm, gap_mm)
    wrap.layers[0].thickness_mm = 0.001

    // Half of the gap has the area of what's inside it, and half has the wrap's.
    resistance = min(gap_mm / 1000.0 / 0.025, 2.0 / 8.0)
    degrees_per_watt += resistance / 2.0 * (1.0 / area + 1.0 / wrap.outside().area())
    area = wrap.outside().area()
    wrap
  })

  minutes = 0.0035 * 2700.0 * 900.0 * (degrees_per_watt + 1.0 / (8.0 * area)) / 60.0
  expect (lag_minutes(Packing { cases, panel }, 8.0 * minutes) / minutes).is_near(1.0, 0.01)
}

test "wraps that touch the panel's faces, and each other's, hold back next to no heat" {
  packing = wrapped(each(1, 3), 1.0, 0.0)
  bare = lag_minutes(wrapped(0, 0.0, 0.0), 666.0)
  expect (lag_minutes(packing, 666.0) / bare).is_near(1.0, 0.03)
}

test "once the crate is open, a wrap makes no difference to the panel's temperature" {
  legs = [Leg { ..on_apron(30), is_open: true }, stay(1, gallery)]
  bare = crate.forecast(wrapped(0, 0.0, 0.0), packed_in, legs, limits).readings[30]
  tight = crate.forecast(wrapped(2, 0.15, 0.15), packed_in, legs, limits).readings[30]
  expect tight.coldest_celsius.is_near(bare.coldest_celsius, 0.001)
}
