// Builds tours of the demo's crate, and reads their plans, for the tests.

import ../crate { TourPlan, plan_tour }
import ./air { Climate }
import ./breaches { BreachKind }
import ./demo { apron, customs_hall, flight, gallery, limits, packed_in, truck, van }
import ./journey { Leg, Minutes }
import ./opening { OpeningTime }
import ./stop { LeastRest, LongestRest, Stop, StopAdvice }
import ./tour { TourLeg }

pub fn ordinary(legs: [Leg]) -> List<TourLeg> { legs.map(leg => TourLeg.ordinary(leg)) }

pub fn stop_for(
  minutes: Minutes,
  room: Climate,
  least: LeastRest = 0,
  longest: LongestRest = 0,
) -> TourLeg {
  :stop(Stop { minutes, climate: room, least_rest_minutes: least, longest_rest_minutes: longest })
}

// Plans a tour for the demo's crate, with the demo's limits.
pub fn planned(itinerary: [TourLeg]) -> TourPlan {
  plan_tour(demo.packing(), packed_in, itinerary, limits)
}

// The demo's journey, with a stop that's reached at minute 1080.
pub fn to_gallery(least_rest_minutes: LeastRest) -> List<TourLeg> {
  ordinary([truck, flight, apron, van]) + [stop_for(60, gallery, least_rest_minutes)]
}

// The demo's journey as far as customs, which is reached at minute 960.
pub fn to_customs(longest: LongestRest) -> List<TourLeg> {
  ordinary([truck, flight, apron]) + [stop_for(30, customs_hall, longest: longest)]
}

pub fn opens(leg: Size, arrival_minute: Size, minute: Size, cut_short: Size = 0) -> StopAdvice {
  time = OpeningTime { minute, rest_minutes: minute - arrival_minute }
  StopAdvice { leg, arrival_minute, opening: :ready(time), cut_short_minutes: cut_short }
}

// The advice at a stop whose longest rest would end too near the dew point.
pub fn kept_shut(leg: Size, arrival_minute: Size) -> StopAdvice {
  StopAdvice { leg, arrival_minute, opening: :near_dew_point, needs_longer_rest: true }
}

// Returns each breach's kind, its first and last minutes, and its first and last legs.
pub fn periods(plan: TourPlan) -> List<(BreachKind, Int, Int, Int, Int)> {
  plan.breaches.map(breach => {
    (breach.kind, breach.first_minute, breach.last_minute, breach.first_leg, breach.last_leg)
  })
}

pub fn last_minute(plan: TourPlan) -> Int { plan.readings.size - 1 }

// Returns the minutes in which water goes through the opening.
pub fn open_minutes(plan: TourPlan) -> List<Int> {
  var minutes = List<Int>()
  for minute in 1..plan.readings.size {
    (before, after) = (plan.readings[minute - 1].water, plan.readings[minute].water)
    if after.through_opening != before.through_opening { minutes.push(minute) }
  }

  minutes
}
