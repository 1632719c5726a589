// A rest is cut to the stop's longest, and the advice says by how much.

import ../src/demo { apron, flight, gallery, packed_in, summer_apron, truck, van }
import ../src/stop { LeastRest }
import ../src/touring {
  last_minute, open_minutes, opens, ordinary, periods, planned, stop_for, to_customs,
}

test "a longest rest of ten hours cuts the rest at customs short" {
  plan = planned(to_customs(600))
  expect plan.stops == [opens(3, 960, 1560, cut_short: 469)] and last_minute(plan) == 1590
  expect open_minutes(plan) == List.filled_by(30, at => 1561 + at)
  expect periods(plan) == [
    (:too_cold, 820, 1567, 2, 3),
    (:temperature_swing, 850, 947, 2, 2),
    (:bowing, 1012, 1590, 3, 3),
    (:temperature_swing, 1561, 1590, 3, 3),
  ]
}

test "a longest rest that's just long enough changes nothing" {
  plan = planned(to_customs(0))
  expect plan.stops == [opens(3, 960, 2029)]
  expect planned(to_customs(1069)) == plan and planned(to_customs(10_080)) == plan
  expect planned(to_customs(1068)).stops == [opens(3, 960, 2028, cut_short: 1)]
}

test "a longest rest may be the same as the least" {
  (rest, minute, cut_short): (LeastRest, Size, Size) = each((1440, 2520, 0), (720, 1800, 345))
  plan = planned(ordinary([truck, flight, apron, van]) + [stop_for(60, gallery, rest, rest)])
  expect plan.stops == [opens(4, 1080, minute, cut_short)]
}

test "later stops find the crate as a cut rest left it" {
  home = stop_for(60, packed_in, longest: 240)
  plan = planned(
    to_customs(600) + [:ordinary(van), stop_for(2880, gallery), :ordinary(summer_apron), home]
  )
  expect plan.stops == [
    opens(3, 960, 1560, cut_short: 469),
    opens(5, 1710, 2059),
    opens(7, 5179, 5419, cut_short: 586),
  ]

  expect last_minute(plan) == 5479
}
