// A stop opens the crate as soon as that's acceptable, and its least rest allows.

import ../crate { plan_tour }
import ../src/air { Climate }
import ../src/breaches { Limits }
import ../src/demo {
  apron, customs_hall, flight, gallery, limits, packed_in, summer_apron, truck, van,
}
import ../src/journey { Leg }
import ../src/samples { at_sea_level }
import ../src/stop { LeastRest }
import ../src/touring { last_minute, open_minutes, opens, periods, planned, stop_for, to_gallery }

test "a stop in the gallery gets the rest that the demo's forecast advises" {
  plan = planned(to_gallery(0))
  expect plan.stops == [opens(4, 1080, 2145)] and last_minute(plan) == 2205
  expect open_minutes(plan) == List.filled_by(60, at => 2146 + at)
  expect plan.breaches[..3]
    == crate.forecast(demo.packing(), packed_in, demo.journey(), limits).breaches

  expect periods(plan)[3..] == [(:bowing, 2149, 2192, 4, 4)]
  expect planned(to_gallery(600)) == plan
}

test "a crate that needs no rest is open from the first minute" {
  store = Climate { ..packed_in, humidity_percent: 35.0 }
  room = Climate { celsius: 21.0, humidity_percent: 55.0, pressure_hpa: 1010.0 }
  lender = Limits { ..limits, min_humidity_percent: 35.0 }
  plan = plan_tour(demo.packing(), store, [stop_for(1440, room)], lender)
  expect plan.stops == [opens(0, 0, 0)]
  expect plan.readings.size == 1441 and plan.readings.all(reading => reading.leg == 0)
  expect periods(plan)
    == [(:humidity_swing, 1, 1440, 0, 0), (:bowing, 3, 1440, 0, 0), (:swelling, 118, 1440, 0, 0)]
}

test "a short stop waits for the cold that's on its way in" {
  cold = Leg { minutes: 60, climate: at_sea_level(-25.0, 70.0), wind_m_per_s: 8.0 }
  plan = planned([:ordinary(cold), stop_for(5, at_sea_level(20.0, 50.0))])
  expect plan.stops == [opens(1, 60, 757)]
  expect periods(plan).filter(period => period.0 == :too_cold) == [(:too_cold, 153, 301, 1, 1)]
}

test "a least rest that's longer than the crate needs is kept" {
  (least, minute): (LeastRest, Size) = each((1440, 2520), (10_080, 11_160))
  plan = planned(to_gallery(least))
  expect plan.stops == [opens(4, 1080, minute)] and last_minute(plan) == minute + 60
  expect plan.breaches.size == 3
}

test "a tour has a rest at customs, at the gallery and at home" {
  plan = planned([
    :ordinary(truck),
    :ordinary(flight),
    :ordinary(apron),
    stop_for(30, customs_hall),
    :ordinary(van),
    stop_for(2880, gallery, 1440),
    :ordinary(summer_apron),
    stop_for(60, packed_in),
  ])

  expect plan.stops == [opens(3, 960, 2029), opens(5, 2179, 3619), opens(7, 6739, 7565)]
  expect last_minute(plan) == 7625
  expect periods(plan) == [
    (:too_cold, 820, 1829, 2, 3),
    (:temperature_swing, 850, 947, 2, 2),
    (:bowing, 1012, 2718, 3, 5),
    (:too_warm, 6697, 7114, 6, 7),
    (:bowing, 6716, 7549, 6, 7),
    (:bowing, 7566, 7625, 7, 7),
  ]
}
