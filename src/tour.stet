// Writes a tour out as ordinary legs, with a rest at each of its stops.

part specs/tour, proofs/tour

import ./air { Climate, published_dew_point }
import ./breaches { Breach, Limits }
import ./heat { Exposure, after_legs, after_minutes }
import ./journey { Leg, Reading, is_during, start_of }
import ./mesh { Mesh, ends_with_panel }
import ./opening { is_acceptable }
import ./packing { Seal }
import ./stop { Stop, StopAdvice }
import ./weather

pub type TourLeg =
  // If this is open, it's opened regardless, with no advice.
  | ordinary(Leg)
  | stop(Stop)

// Returns a leg's minutes, without any rest.
fn TourLeg.given_minutes(self) -> Int {
  match self {
    :ordinary(leg) => leg.minutes
    :stop(stop) => stop.minutes
  }
}

pub data Schedule {
  legs: List<Leg> = [],
  // For each of those, the index of the itinerary's leg that it's a part of.
  sources: List<Size> = [],
  stops: List<StopAdvice> = [],
}

// Stops the call if memory can't hold a reading for each minute that the tour is sure to have. A
// forecast finds that out at once, and scheduling such a tour first could take hours.
pub fn check_memory(itinerary: [TourLeg]) {
  var readings = List<Reading>()
  readings.reserve(itinerary.sum(tour_leg => tour_leg.given_minutes()))
}

pub fn schedule(mesh: Mesh, packed_in: Climate, itinerary: [TourLeg], limits: Limits) -> Schedule {
  proved require ends_with_panel(mesh.cells)
  claim is_advised(itinerary, result.stops, itinerary.size, mesh, packed_in, limits)
  claim identical(result.legs, written_out(itinerary, result.stops, itinerary.size))
  claim are_sources(result.sources, itinerary, result.stops, itinerary.size)

  var plan = Schedule {}, minute = 0
  var celsius = List.filled(mesh.cells.size, F64(packed_in.celsius))
  for index, tour_leg in itinerary {
    invariant identical(plan.legs, written_out(itinerary, plan.stops, index))
    invariant minute == plan.legs.sum(leg => Int(leg.minutes))
    invariant identical(celsius, after_legs(mesh, heat.as_packed(mesh, packed_in), plan.legs))
    invariant is_advised(itinerary, plan.stops, index, mesh, packed_in, limits)

    spec earlier = plan.stops
    legs: List<Leg> = match tour_leg {
      :ordinary(leg) => [leg]
      :stop(stop) => {
        advice = stop.advise(index, minute, mesh, celsius, limits)
        plan.stops.push(advice)
        stop.legs(advice.opening)
      }
    }

    proof same_so_far(itinerary, earlier, plan.stops, index)
    proof heat.legs_add_up(mesh, heat.as_packed(mesh, packed_in), plan.legs, legs)
    celsius = heat.follow(mesh, celsius, legs)
    minute += legs.sum(leg => Int(leg.minutes))
    plan.sources.grow_by(legs.size, index)
    plan.legs += legs
  }

  plan
}

// Numbers the readings of the written legs as the itinerary does.
pub fn Schedule.renumber(self, edit readings: List<Reading>) {
  claim is_same_but_for_legs(readings, old readings)
  claim every minute, reading in readings {
    @sources.get((old readings)[minute].leg) == reading.leg
  }

  for edit reading in readings { reading.leg = @sources[reading.leg] }
}
