// A stop at which no rest would do keeps the crate shut, and says why, whatever its longest rest.

import ../crate { plan_tour }
import ../src/air { Climate }
import ../src/breaches { Limits }
import ../src/demo { apron, flight, gallery, limits, packed_in, summer_apron, truck, van }
import ../src/samples { at_sea_level, box_of, plywood_layer }
import ../src/stop { StopAdvice }
import ../src/touring {
  last_minute, open_minutes, opens, ordinary, planned, stop_for, to_customs, to_gallery,
}

test "a room that's outside the limits gets no opening, and the tour goes on" {
  shed = stop_for(15, at_sea_level(25.0, 80.0), 600)
  plan = planned(ordinary([truck, flight, apron]) + [shed, :ordinary(van), stop_for(60, gallery)])
  refused = StopAdvice { leg: 3, arrival_minute: 960, opening: :room_outside_limits }
  expect plan.stops == [refused, opens(5, 1095, 2142)]
  expect open_minutes(plan).first() == 2143
}

test "a room that's outside the limits keeps its reason, despite a longest rest" {
  plan = planned([:ordinary(summer_apron), stop_for(15, at_sea_level(28.0, 40.0), longest: 60)])
  expect plan.stops == [StopAdvice { leg: 1, arrival_minute: 240, opening: :room_outside_limits }]
  expect last_minute(plan) == 255 and open_minutes(plan) == []
}

test "a stop is near the dew point if its room can't give the lender's margin" {
  lender = Limits { ..limits, dew_margin_degrees: 12.0 }
  plan = plan_tour(demo.packing(), packed_in, to_gallery(0), lender)
  expect plan.stops == [StopAdvice { leg: 4, arrival_minute: 1080, opening: :near_dew_point }]
  expect last_minute(plan) == 1140 and open_minutes(plan) == []
}

test "a margin that the room can't give isn't blamed on the longest rest" {
  lender = Limits { ..limits, dew_margin_degrees: 12.0 }
  plan = plan_tour(demo.packing(), packed_in, to_customs(each(60, 600)), lender)
  expect plan.stops == [StopAdvice { leg: 3, arrival_minute: 960, opening: :near_dew_point }]
}

test "a crate that needs more than a week is unsettled" {
  packing = box_of([plywood_layer(1000.0)])
  plan = plan_tour(packing, Climate { ..packed_in, celsius: 16.0 }, [stop_for(60, gallery)], limits)
  expect plan.stops == [StopAdvice { leg: 0, arrival_minute: 0, opening: :unsettled }]
  expect last_minute(plan) == 60
}

test "a crate that needs more than a week is still unsettled, despite a longest rest" {
  packing = box_of([plywood_layer(1000.0)])
  cool = Climate { ..packed_in, celsius: 16.0 }
  plan = plan_tour(packing, cool, [stop_for(60, gallery, longest: 120)], limits)
  expect plan.stops == [StopAdvice { leg: 0, arrival_minute: 0, opening: :unsettled }]
  expect last_minute(plan) == 60
}
