// The owner's cases for planning a tour.

import ../crate { TourPlan, plan_tour }
import ../src/air { Climate }
import ../src/breaches { BreachKind, Limits }
import ../src/demo { climate, limits, packed_in }
import ../src/journey { Leg, Minutes }
import ../src/opening { OpeningTime }
import ../src/packing { Packing }
import ../src/samples
import ../src/tour { LeastRest, Stop, StopAdvice, TourLeg }

const gallery = Climate { celsius: 21.0, humidity_percent: 50.0, pressure_hpa: 1020.0 }
const truck = TourLeg.ordinary(demo.journey(4)[0])
const flight = TourLeg.ordinary(demo.journey(4)[1])
const apron = TourLeg.ordinary(demo.journey(4)[2])
const van = TourLeg.ordinary(demo.journey(4)[3])

fn stop(minutes: Minutes, room: Climate, least_rest_minutes: LeastRest = 0) -> TourLeg {
  :stop(Stop { minutes, climate: room, least_rest_minutes })
}

fn planned(itinerary: [TourLeg]) -> TourPlan {
  plan_tour(demo.packing(), packed_in, itinerary, limits)
}

fn opens(leg: Size, arrival_minute: Size, minute: Size) -> StopAdvice {
  time = OpeningTime { minute, rest_minutes: minute - arrival_minute }
  StopAdvice { leg, arrival_minute, opening: :ready(time) }
}

// Returns each breach's kind, its first and last minutes, and its first and last legs.
fn periods(plan: TourPlan) -> List<(BreachKind, Int, Int, Int, Int)> {
  plan.breaches.map(breach => {
    (breach.kind, breach.first_minute, breach.last_minute, breach.first_leg, breach.last_leg)
  })
}

fn last_minute(plan: TourPlan) -> Int { plan.readings.size - 1 }

// Returns the minutes in which water goes through the opening.
fn open_minutes(plan: TourPlan) -> List<Int> {
  var minutes = List<Int>()
  for minute in 1..plan.readings.size {
    (before, after) = (plan.readings[minute - 1].water, plan.readings[minute].water)
    if after.through_opening != before.through_opening { minutes.push(minute) }
  }

  minutes
}

fn to_gallery(least_rest_minutes: LeastRest) -> List<TourLeg> {
  [truck, flight, apron, van, stop(60, gallery, least_rest_minutes)]
}

test "one stop rests for as long as the demo is told to" {
  plan = planned(to_gallery(0))
  expect plan.stops == [opens(4, 1080, 2145)] and last_minute(plan) == 2205
  expect open_minutes(plan) == List.filled_by(60, at => 2146 + at)
  expect plan.breaches[..3]
    == crate.forecast(demo.packing(), packed_in, demo.journey(4), limits).breaches

  expect periods(plan)[3..] == [(:bowing, 2150, 2190, 4, 4)]
  expect planned(to_gallery(600)) == plan
}

test "a least rest that's longer than the crate needs is kept" {
  (least, minute): (LeastRest, Size) = each((1440, 2520), (10_080, 11_160))
  plan = planned(to_gallery(least))
  expect plan.stops == [opens(4, 1080, minute)] and last_minute(plan) == minute + 60
  expect plan.breaches.size == 3
}

test "a short stop waits for the cold that's on its way in" {
  cold = Leg { minutes: 60, climate: climate(-25.0, 70.0), wind_m_per_s: 8.0 }
  plan = planned([:ordinary(cold), stop(5, climate(20.0, 50.0))])
  expect plan.stops == [opens(1, 60, 757)]
  expect periods(plan).filter(period => period.0 == :too_cold) == [(:too_cold, 153, 301, 1, 1)]
}

test "a tour has a rest at customs, at the gallery and at home" {
  customs = stop(30, Climate { celsius: 18.0, humidity_percent: 52.0, pressure_hpa: 1020.0 })
  summer = TourLeg.ordinary(Leg { minutes: 240, climate: climate(40.0, 60.0), wind_m_per_s: 3.0 })
  plan = planned([
    truck,
    flight,
    apron,
    customs,
    van,
    stop(2880, gallery, 1440),
    summer,
    stop(60, packed_in),
  ])

  expect plan.stops == [opens(3, 960, 2029), opens(5, 2179, 3619), opens(7, 6739, 7565)]
  expect last_minute(plan) == 7625
  expect periods(plan) == [
    (:too_cold, 820, 1829, 2, 3),
    (:temperature_swing, 850, 947, 2, 2),
    (:bowing, 997, 2684, 3, 5),
    (:too_warm, 6697, 7114, 6, 7),
    (:bowing, 6707, 7539, 6, 7),
    (:bowing, 7566, 7625, 7, 7),
  ]
}

test "a crate that needs no rest is open from the first minute" {
  store = Climate { ..packed_in, humidity_percent: 35.0 }
  room = Climate { celsius: 21.0, humidity_percent: 55.0, pressure_hpa: 1010.0 }
  lender = Limits { ..limits, min_humidity_percent: 35.0 }
  plan = plan_tour(demo.packing(), store, [stop(1440, room)], lender)
  expect plan.stops == [opens(0, 0, 0)]
  expect plan.readings.size == 1441 and plan.readings.all(reading => reading.leg == 0)
  expect periods(plan)
    == [(:humidity_swing, 1, 1440, 0, 0), (:bowing, 3, 1440, 0, 0), (:swelling, 118, 1440, 0, 0)]
}

test "a room that's outside the limits gets no opening, and the tour goes on" {
  shed = stop(15, climate(25.0, 80.0), 600)
  plan = planned([truck, flight, apron, shed, van, stop(60, gallery)])
  refused = StopAdvice { leg: 3, arrival_minute: 960, opening: :room_outside_limits }
  expect plan.stops == [refused, opens(5, 1095, 2142)]
  expect open_minutes(plan).first() == 2143
}

test "a margin that the room can't give is near the dew point" {
  lender = Limits { ..limits, dew_margin_degrees: 12.0 }
  plan = plan_tour(demo.packing(), packed_in, to_gallery(0), lender)
  expect plan.stops == [StopAdvice { leg: 4, arrival_minute: 1080, opening: :near_dew_point }]
  expect last_minute(plan) == 1140 and open_minutes(plan) == []
}

test "a crate that needs more than a week is unsettled" {
  packing = Packing { cases: [samples.case_of([demo.plywood(1000.0)])], panel: samples.panel }
  plan = plan_tour(packing, Climate { ..packed_in, celsius: 16.0 }, [stop(60, gallery)], limits)
  expect plan.stops == [StopAdvice { leg: 0, arrival_minute: 0, opening: :unsettled }]
  expect last_minute(plan) == 60
}

test "a panel that's still wet is opened on time, with a warning" {
  long_apron = TourLeg.ordinary(demo.journey(8)[2])
  customs = TourLeg.ordinary(Leg { minutes: 15, climate: climate(25.0, 80.0), is_open: true })
  itinerary = [truck, flight, long_apron, customs, van, stop(60, gallery)]
  plan = plan_tour(demo.foil_lined(), packed_in, itinerary, limits)
  expect plan.stops == [StopAdvice { ..opens(5, 1335, 1538), is_wet_at_opening: true }]
  expect periods(plan).filter(period => period.0 == :condensation)
    == [(:condensation, 1201, 1565, 3, 5)]
}

test "a tour with no stops is a forecast, but may end open" {
  var legs = demo.journey(4)
  found = crate.forecast(demo.packing(), packed_in, legs, limits)
  expect planned(legs.map(leg => TourLeg.ordinary(leg)))
    == TourPlan { readings: found.readings, breaches: found.breaches, stops: [] }

  legs[4].is_open = true
  expect crate.forecast(demo.packing(), packed_in, legs, limits) fails :last_leg_open
  expect open_minutes(planned(legs.map(leg => TourLeg.ordinary(leg)))).first() == 1081
}

test "a tour with no legs, or whose panel doesn't fit, is refused" {
  var packing = demo.packing()
  expect plan_tour(packing, packed_in, [], limits) fails :no_legs
  packing.panel.width_mm = 601.0
  expect plan_tour(packing, packed_in, to_gallery(0), limits) fails :overfull(1)
}
