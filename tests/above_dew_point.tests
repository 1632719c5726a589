// No advice opens the crate below the room's dew point, and a stop warns if opening late would.

import ../crate { TourPlan }
import ../src/air { Climate }
import ../src/demo { apron, customs_hall, flight, gallery, limits, on_apron, packed_in, truck, van }
import ../src/journey { Leg, Minutes }
import ../src/measure { rest_minutes }
import ../src/samples { at_sea_level }
import ../src/stop { LongestRest, StopAdvice }
import ../src/tour { TourLeg }
import ../src/touring { kept_shut, last_minute, opens, ordinary, planned, stop_for, to_customs }

test "a forecast looks no further than its last leg, but a stop looks a week ahead" {
  room = Climate { ..packed_in, humidity_percent: 55.0 }
  (minutes, rest): (Minutes, Size) = each((5, 0), (3000, 715))
  legs = [on_apron(90), Leg { minutes, climate: room }]
  expect rest_minutes(crate.forecast(demo.packing(), packed_in, legs, limits)) == rest
  expect planned([:ordinary(on_apron(90)), stop_for(5, room)]).stops == [opens(1, 90, 90 + 715)]
}

// The hall's dew point is 8.0 °C. The panel reaches that after 277 minutes, and is 0.05 °C above it
// after 280.
test "a rest isn't cut to open below the dew point, and the tour goes on" {
  plan = planned(to_customs(each(1, 120, 277, 279)) + [:ordinary(van), stop_for(60, gallery)])
  standing = Leg { minutes: 30, climate: customs_hall }
  by_hand = planned(ordinary([truck, flight, apron, standing, van]) + [stop_for(60, gallery)])
  expect plan == TourPlan { ..by_hand, stops: [kept_shut(3, 960), by_hand.stops[0]] }
}

test "a crate that's kept shut for a longer rest stays shut for all of its stop" {
  plan = planned(ordinary([truck, flight, apron, van]) + [stop_for(2880, gallery, longest: 60)])
  expect plan.stops == [kept_shut(4, 1080)] and last_minute(plan) == 3960
  expect plan.readings.all(reading => reading.water.through_opening == 0)
}

test "a cut rest gives up the lender's dew margin, and the panel stays dry" {
  plan = planned(to_customs(280))
  expect plan.stops == [opens(3, 960, 1240, cut_short: 789)]
  expect plan.breaches.all(breach => breach.kind != :condensation)
}

test "with cold on its way in, a cut rest is judged at the minute that it ends" {
  cold =
    TourLeg.ordinary(Leg { minutes: 180, climate: at_sea_level(-25.0, 70.0), wind_m_per_s: 8.0 })
  expect planned([cold, stop_for(300, packed_in, longest: 120)]).stops == [kept_shut(1, 180)]

  plan = planned([cold, stop_for(300, packed_in, longest: 5)])
  expect plan.stops[0].opening == opens(1, 180, 185).opening
  expect plan.readings.all(reading => reading.coldest_celsius > packed_in.dew_point())
}

// The crate arrives at minute 870, with the cold still on its way in.
fn straight_from_apron(longest: LongestRest) -> StopAdvice {
  itinerary = ordinary([truck, flight, on_apron(150)]) + [stop_for(60, gallery, longest: longest)]
  planned(itinerary).stops[0]
}

test "a cut rest that's safe for only minutes says when it stops being so" {
  advice = straight_from_apron(30)
  expect advice.opening == opens(3, 870, 900).opening
  expect advice.first_unsafe_minute is some(minute) and 910 <= minute <= 914
}

test "a stop has no unsafe minute if it stays shut, or rests until the cold has passed" {
  expect straight_from_apron(100) == kept_shut(3, 870)

  (cut, uncut) = (straight_from_apron(300), straight_from_apron(0))
  expect cut.opening == opens(3, 870, 1170).opening and cut.cut_short_minutes > 0
  expect cut.first_unsafe_minute is none
  expect uncut.opening is :ready(_) and uncut.first_unsafe_minute is none
}

test "a longest rest opens the crate up to the minute before the cold, and from the one after it" {
  expect straight_from_apron(41)
    == StopAdvice { ..opens(3, 870, 911, cut_short: 999), first_unsafe_minute: 912 }

  expect straight_from_apron(each(42, 207)) == kept_shut(3, 870)
  expect straight_from_apron(208) == opens(3, 870, 1078, cut_short: 832)
}
