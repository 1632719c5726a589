// Writes a tour out as ordinary legs, with a rest at each of its stops.

part specs/tour, proofs/tour

import ./air { Climate, published_dew_point }
import ./breaches { Breach, Limits, is_true_breach }
import ./heat { Exposure, after_legs, after_minutes }
import ./journey { Leg, Reading, is_during, start_of }
import ./mesh { Mesh, ends_with_panel }
import ./opening { is_acceptable }
import ./packing { Seal }
import ./stop { Stop, StopAdvice }
import ./weather

pub type TourLeg =
  // If this is open, it's opened regardless, with no advice.
  | ordinary(Leg)
  | stop(Stop)

// Returns a leg's minutes, without any rest.
fn TourLeg.given_minutes(self) -> Int {
  match self {
    :ordinary(leg) => leg.minutes
    :stop(stop) => stop.minutes
  }
}

// A tour whose rests have been chosen, but that hasn't been traveled yet.
pub type Schedule {
  pub readonly legs: List<Leg> = [],
  // For each of those, the index of the itinerary's leg that it's a part of.
  sources: List<Size> = [],
  // The advice at each stop, as far as heat decides it. None of it says that the panel is wet, so
  // other modules get it only from `advice`.
  rests: List<StopAdvice> = [],
}

// Stops the call if memory can't hold a reading for each minute that the tour is sure to have. A
// forecast finds that out at once, and scheduling such a tour first could take hours.
pub fn check_memory(itinerary: [TourLeg]) {
  var readings = List<Reading>()
  readings.reserve(itinerary.sum(tour_leg => tour_leg.given_minutes()))
}

pub fn schedule(mesh: Mesh, packed_in: Climate, itinerary: [TourLeg], limits: Limits) -> Schedule {
  proved require ends_with_panel(mesh.cells)
  claim is_advised(itinerary, result.rests, itinerary.size, mesh, packed_in, limits)
  claim identical(result.legs, written_out(itinerary, result.rests, itinerary.size))
  claim are_sources(result.sources, itinerary, result.rests, itinerary.size)

  var plan = Schedule {}, minute = 0
  var celsius = List.filled(mesh.cells.size, F64(packed_in.celsius))
  for index, tour_leg in itinerary {
    invariant identical(plan.legs, written_out(itinerary, plan.rests, index))
    invariant minute == plan.legs.sum(leg => Int(leg.minutes))
    invariant identical(celsius, after_legs(mesh, heat.as_packed(mesh, packed_in), plan.legs))
    invariant is_advised(itinerary, plan.rests, index, mesh, packed_in, limits)

    spec earlier = plan.rests
    legs: List<Leg> = match tour_leg {
      :ordinary(leg) => [leg]
      :stop(stop) => {
        advice = stop.advise(index, minute, mesh, celsius, limits)
        plan.rests.push(advice)
        stop.legs(advice.opening)
      }
    }

    proof same_so_far(itinerary, earlier, plan.rests, index)
    proof heat.legs_add_up(mesh, heat.as_packed(mesh, packed_in), plan.legs, legs)
    celsius = heat.follow(mesh, celsius, legs)
    minute += legs.sum(leg => Int(leg.minutes))
    plan.sources.grow_by(legs.size, index)
    plan.legs += legs
  }

  plan
}

// Numbers the readings of the written legs as the itinerary does.
pub fn Schedule.renumber(self, edit readings: List<Reading>) {
  claim is_same_but_for_legs(readings, old readings)
  claim every minute, reading in readings {
    @sources.get((old readings)[minute].leg) == reading.leg
  }

  for edit reading in readings { reading.leg = @sources[reading.leg] }
}

// Returns the advice at each stop, with a warning where the readings show a wet panel as it opens.
pub fn Schedule.advice(self, readings: [Reading]) -> List<StopAdvice> {
  @rests.map(rest => StopAdvice {
    ..rest,
    is_wet_at_opening: rest.opening is :ready(time)
      and readings[time.minute].water.condensed_on_panel > 0,
  })
}
