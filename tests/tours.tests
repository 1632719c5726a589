// The owner's cases for planning a tour, and what happens where a longest rest meets the dew point.

import ../crate { TourPlan, plan_tour }
import ../src/air { Climate }
import ../src/breaches { Limits }
import ../src/demo {
  apron, customs_hall, flight, gallery, limits, on_apron, packed_in, summer_apron, truck, van,
}
import ../src/journey { Leg }
import ../src/packing
import ../src/samples { at_sea_level, box_of, plywood_layer }
import ../src/tour { LeastRest, LongestRest, StopAdvice, TourLeg }
import ../src/touring {
  kept_shut, last_minute, open_minutes, opens, ordinary, periods, planned, stop_for, to_customs,
  to_gallery,
}

test "one stop rests for as long as the demo is told to" {
  plan = planned(to_gallery(0))
  expect plan.stops == [opens(4, 1080, 2145)] and last_minute(plan) == 2205
  expect open_minutes(plan) == List.filled_by(60, at => 2146 + at)
  expect plan.breaches[..3]
    == crate.forecast(demo.packing(), packed_in, demo.journey(), limits).breaches

  expect periods(plan)[3..] == [(:bowing, 2149, 2192, 4, 4)]
  expect planned(to_gallery(600)) == plan
}

test "a least rest that's longer than the crate needs is kept" {
  (least, minute): (LeastRest, Size) = each((1440, 2520), (10_080, 11_160))
  plan = planned(to_gallery(least))
  expect plan.stops == [opens(4, 1080, minute)] and last_minute(plan) == minute + 60
  expect plan.breaches.size == 3
}

test "a short stop waits for the cold that's on its way in" {
  cold = Leg { minutes: 60, climate: at_sea_level(-25.0, 70.0), wind_m_per_s: 8.0 }
  plan = planned([:ordinary(cold), stop_for(5, at_sea_level(20.0, 50.0))])
  expect plan.stops == [opens(1, 60, 757)]
  expect periods(plan).filter(period => period.0 == :too_cold) == [(:too_cold, 153, 301, 1, 1)]
}

test "a tour has a rest at customs, at the gallery and at home" {
  plan = planned([
    :ordinary(truck),
    :ordinary(flight),
    :ordinary(apron),
    stop_for(30, customs_hall),
    :ordinary(van),
    stop_for(2880, gallery, 1440),
    :ordinary(summer_apron),
    stop_for(60, packed_in),
  ])

  expect plan.stops == [opens(3, 960, 2029), opens(5, 2179, 3619), opens(7, 6739, 7565)]
  expect last_minute(plan) == 7625
  expect periods(plan) == [
    (:too_cold, 820, 1829, 2, 3),
    (:temperature_swing, 850, 947, 2, 2),
    (:bowing, 1012, 2718, 3, 5),
    (:too_warm, 6697, 7114, 6, 7),
    (:bowing, 6716, 7549, 6, 7),
    (:bowing, 7566, 7625, 7, 7),
  ]
}

test "a crate that needs no rest is open from the first minute" {
  store = Climate { ..packed_in, humidity_percent: 35.0 }
  room = Climate { celsius: 21.0, humidity_percent: 55.0, pressure_hpa: 1010.0 }
  lender = Limits { ..limits, min_humidity_percent: 35.0 }
  plan = plan_tour(demo.packing(), store, [stop_for(1440, room)], lender)
  expect plan.stops == [opens(0, 0, 0)]
  expect plan.readings.size == 1441 and plan.readings.all(reading => reading.leg == 0)
  expect periods(plan)
    == [(:humidity_swing, 1, 1440, 0, 0), (:bowing, 3, 1440, 0, 0), (:swelling, 118, 1440, 0, 0)]
}

test "a room that's outside the limits gets no opening, and the tour goes on" {
  shed = stop_for(15, at_sea_level(25.0, 80.0), 600)
  plan = planned(ordinary([truck, flight, apron]) + [shed, :ordinary(van), stop_for(60, gallery)])
  refused = StopAdvice { leg: 3, arrival_minute: 960, opening: :room_outside_limits }
  expect plan.stops == [refused, opens(5, 1095, 2142)]
  expect open_minutes(plan).first() == 2143
}

test "a margin that the room can't give is near the dew point" {
  lender = Limits { ..limits, dew_margin_degrees: 12.0 }
  plan = plan_tour(demo.packing(), packed_in, to_gallery(0), lender)
  expect plan.stops == [StopAdvice { leg: 4, arrival_minute: 1080, opening: :near_dew_point }]
  expect last_minute(plan) == 1140 and open_minutes(plan) == []
}

test "a crate that needs more than a week is unsettled" {
  packing = box_of([plywood_layer(1000.0)])
  plan = plan_tour(packing, Climate { ..packed_in, celsius: 16.0 }, [stop_for(60, gallery)], limits)
  expect plan.stops == [StopAdvice { leg: 0, arrival_minute: 0, opening: :unsettled }]
  expect last_minute(plan) == 60
}

test "a panel that's still wet is opened on time, with a warning" {
  itinerary = ordinary(demo.wetted_at_customs()) + [stop_for(60, gallery)]
  plan = plan_tour(demo.foil_lined(), packed_in, itinerary, limits)
  expect plan.stops == [StopAdvice { ..opens(5, 1335, 1538), is_wet_at_opening: true }]
  expect periods(plan).filter(period => period.0 == :condensation)
    == [(:condensation, 1201, 1565, 3, 5)]
}

test "a tour with no stops is a forecast, but may end open" {
  var legs = demo.journey()
  found = crate.forecast(demo.packing(), packed_in, legs, limits)
  expect planned(ordinary(legs))
    == TourPlan { readings: found.readings, breaches: found.breaches, stops: [] }

  legs[4].is_open = true
  expect crate.forecast(demo.packing(), packed_in, legs, limits) fails :last_leg_open
  expect open_minutes(planned(ordinary(legs))).first() == 1081
}

test "a tour with no legs, or whose panel doesn't fit, is refused" {
  var packing = demo.packing()
  expect plan_tour(packing, packed_in, [], limits) fails :no_legs
  packing.panel.width_mm = 601.0
  expect plan_tour(packing, packed_in, to_gallery(0), limits) fails :overfull(1)
}

test "a rest at customs is cut to ten hours" {
  plan = planned(to_customs(600))
  expect plan.stops == [opens(3, 960, 1560, cut_short: 469)] and last_minute(plan) == 1590
  expect open_minutes(plan) == List.filled_by(30, at => 1561 + at)
  expect periods(plan) == [
    (:too_cold, 820, 1567, 2, 3),
    (:temperature_swing, 850, 947, 2, 2),
    (:bowing, 1012, 1590, 3, 3),
    (:temperature_swing, 1561, 1590, 3, 3),
  ]
}

test "a longest rest that's just long enough changes nothing" {
  plan = planned(to_customs(0))
  expect plan.stops == [opens(3, 960, 2029)]
  expect planned(to_customs(1069)) == plan and planned(to_customs(10_080)) == plan
  expect planned(to_customs(1068)).stops == [opens(3, 960, 2028, cut_short: 1)]
}

test "later stops find the crate as a cut rest left it" {
  home = stop_for(60, packed_in, longest: 240)
  plan = planned(
    to_customs(600) + [:ordinary(van), stop_for(2880, gallery), :ordinary(summer_apron), home]
  )
  expect plan.stops == [
    opens(3, 960, 1560, cut_short: 469),
    opens(5, 1710, 2059),
    opens(7, 5179, 5419, cut_short: 586),
  ]

  expect last_minute(plan) == 5479
}

test "a longest rest may be the same as the least" {
  (rest, minute, cut_short): (LeastRest, Size, Size) = each((1440, 2520, 0), (720, 1800, 345))
  plan = planned(ordinary([truck, flight, apron, van]) + [stop_for(60, gallery, rest, rest)])
  expect plan.stops == [opens(4, 1080, minute, cut_short)]
}

test "a room that's outside the limits keeps its reason, despite a longest rest" {
  plan = planned([:ordinary(summer_apron), stop_for(15, at_sea_level(28.0, 40.0), longest: 60)])
  expect plan.stops == [StopAdvice { leg: 1, arrival_minute: 240, opening: :room_outside_limits }]
  expect last_minute(plan) == 255 and open_minutes(plan) == []
}

test "a crate that needs more than a week is still unsettled, despite a longest rest" {
  packing = box_of([plywood_layer(1000.0)])
  cool = Climate { ..packed_in, celsius: 16.0 }
  plan = plan_tour(packing, cool, [stop_for(60, gallery, longest: 120)], limits)
  expect plan.stops == [StopAdvice { leg: 0, arrival_minute: 0, opening: :unsettled }]
  expect last_minute(plan) == 60
}

test "a margin that the room can't give isn't blamed on the longest rest" {
  lender = Limits { ..limits, dew_margin_degrees: 12.0 }
  plan = plan_tour(demo.packing(), packed_in, to_customs(each(60, 600)), lender)
  expect plan.stops == [StopAdvice { leg: 3, arrival_minute: 960, opening: :near_dew_point }]
}

test "a cut rest warns of a panel that's wet as it ends" {
  itinerary = ordinary(demo.wetted_at_customs()) + [stop_for(60, gallery, longest: 120)]
  plan = plan_tour(demo.foil_lined(), packed_in, itinerary, limits)
  advice = StopAdvice { ..opens(5, 1335, 1455, cut_short: 83), is_wet_at_opening: true }
  expect plan.stops == [advice] and last_minute(plan) == 1515
}

// The hall's dew point is 8.0 °C. The panel reaches that after 277 minutes, and is 0.05 °C above it
// after 280.
test "a rest isn't cut to open below the dew point, and the tour goes on" {
  plan = planned(to_customs(each(1, 120, 277, 279)) + [:ordinary(van), stop_for(60, gallery)])
  standing = Leg { minutes: 30, climate: customs_hall }
  by_hand = planned(ordinary([truck, flight, apron, standing, van]) + [stop_for(60, gallery)])
  expect plan == TourPlan { ..by_hand, stops: [kept_shut(3, 960), by_hand.stops[0]] }
}

test "a cut rest gives up the lender's dew margin, and the panel stays dry" {
  plan = planned(to_customs(280))
  expect plan.stops == [opens(3, 960, 1240, cut_short: 789)]
  expect plan.breaches.all(breach => breach.kind != :condensation)
}

test "with cold on its way in, a cut rest is judged at the minute that it ends" {
  cold =
    TourLeg.ordinary(Leg { minutes: 180, climate: at_sea_level(-25.0, 70.0), wind_m_per_s: 8.0 })
  expect planned([cold, stop_for(300, packed_in, longest: 120)]).stops == [kept_shut(1, 180)]

  plan = planned([cold, stop_for(300, packed_in, longest: 5)])
  expect plan.stops[0].opening == opens(1, 180, 185).opening
  expect plan.readings.all(reading => reading.coldest_celsius > packed_in.dew_point())
}

// The crate arrives at minute 870, with the cold still on its way in.
fn straight_from_apron(longest: LongestRest) -> StopAdvice {
  planned(
    ordinary([truck, flight, on_apron(150)]) + [stop_for(60, gallery, longest: longest)]
  ).stops[0]
}

test "a cut rest that's safe for only minutes says when it stops being so" {
  advice = straight_from_apron(30)
  expect advice.opening == opens(3, 870, 900).opening
  expect advice.first_unsafe_minute is some(minute) and 910 <= minute <= 914
}

test "a stop has no unsafe minute if it stays shut, or rests until the cold has passed" {
  expect straight_from_apron(100) == kept_shut(3, 870)

  (cut, uncut) = (straight_from_apron(300), straight_from_apron(0))
  expect cut.opening == opens(3, 870, 1170).opening and cut.cut_short_minutes > 0
  expect cut.first_unsafe_minute is none
  expect uncut.opening is :ready(_) and uncut.first_unsafe_minute is none
}
