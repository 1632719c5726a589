// Follows heat across the narrow gaps that wraps leave.

import ../crate
import ../src/demo { gallery, limits, on_apron, packed_in }
import ../src/packing { Case, Packing }
import ../src/samples { stay }
import ../src/tour { Stop, StopAdvice, TourLeg }

// Returns the owner's box of 12 mm plywood, with the panel in this many wraps.
fn wrapped(wraps: Size, edge_mm: F64, face_mm: F64) -> Packing {
  var cases = List<Case>(), contents = samples.panel.block()
  for _ in 0..wraps {
    cases.insert(0, demo.wrap(contents, edge_mm, face_mm))
    contents = cases[0].outside()
  }

  cases.insert(0, Case { ..samples.case_of([demo.plywood(12.0)]), seal: demo.outer_seal })
  Packing { cases, panel: samples.panel }
}

test "a chilled panel stays shut, whether or not it's wrapped" {
  packing = each(wrapped(1, 1.0, 1.0), wrapped(1, 10.0, 1.0), wrapped(0, 0.0, 0.0))
  stop = Stop { minutes: 60, climate: gallery, longest_rest_minutes: 20 }
  itinerary = [TourLeg.ordinary(on_apron(15)), :stop(stop)]
  expect crate.plan_tour(packing, packed_in, itinerary, limits).stops == [
    StopAdvice { leg: 1, arrival_minute: 15, opening: :near_dew_point, needs_longer_rest: true },
  ]
}

test "wraps are poor insulation" {
  (packing, low, high) = each(
    (wrapped(0, 0.0, 0.0), -0.7, 0.0),
    (wrapped(1, 1.0, 1.0), -0.3, 1.3),
    (wrapped(3, 0.15, 0.15), -0.5, 1.0),
  )

  readings = crate.forecast(packing, packed_in, [on_apron(30), stay(10, gallery)], limits).readings
  expect low <= (readings.map(reading => reading.coldest_celsius).min() else F64.nan()) <= high
}
