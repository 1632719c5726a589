// Chooses the rest at each stop of a tour, and writes the tour out as ordinary legs.
//
// A rest depends only on the panel's temperatures, so only heat is followed here. Looking ahead
// then can't move any water, or flood the crate in a minute that it never spends.

import ./air { Climate }
import ./breaches { Limits }
import ./heat { Exposure }
import ./journey { Leg, Minutes, Reading }
import ./mesh { Mesh, ends_with_panel }
import ./opening { Opening, OpeningTime }

// How long after its arrival a crate has to stay fit to open, which is a week.
const look_ahead_minutes = 10_080

pub type LeastRest = u32 where it <= 10_080

// A room with still air, where the crate rests shut for as long as it needs and is then opened.
pub data Stop {
  // How long it's to be open. If no rest would do, it stands shut for this long instead.
  minutes: Minutes,
  climate: Climate,
  least_rest_minutes: LeastRest = 0,
}

pub type TourLeg =
  // If this is open, it's opened regardless, with no advice.
  | ordinary(Leg)
  | stop(Stop)

// Returns a leg's minutes, without any rest.
fn TourLeg.given_minutes(self) -> Int {
  match self {
    :ordinary(leg) => leg.minutes
    :stop(stop) => stop.minutes
  }
}

pub data StopAdvice {
  // The stop's index in the itinerary.
  leg: Size,
  arrival_minute: Size,
  // A time would hold, and a reason is judged, as if the crate were left shut until 10,080 minutes
  // after it arrived. With a reason, it has no rest and isn't opened.
  opening: Opening,
  // Whether the panel has dew on it at the opening minute, which doesn't delay the opening. It's
  // false if the crate isn't opened.
  is_wet_at_opening: Bool = false,
}

pub data Schedule {
  legs: List<Leg> = [],
  // For each of those, the index of the itinerary's leg that it's a part of.
  sources: List<Size> = [],
  stops: List<StopAdvice> = [],
}

// `celsius` has each cell's temperature as the crate arrives.
fn Stop.advise(self, arrival: Size, mesh: Mesh, celsius: [F64], limits: Limits) -> Opening {
  proved require ends_with_panel(mesh.cells) and celsius.size == mesh.cells.size

  outlook = heat.outlook(mesh, celsius, Exposure { celsius: @climate.celsius }, look_ahead_minutes)
  advice = opening.advise(outlook, @least_rest_minutes, @climate, limits)
  :ready(time) = advice else return advice

  // The outlook's minutes count from the arrival.
  :ready(OpeningTime { minute: arrival + time.minute, rest_minutes: time.minute })
}

fn Stop.legs(self, advice: Opening) -> List<Leg> {
  stay = Leg { minutes: @minutes, climate: @climate }
  :ready(time) = advice else return [stay]
  opened = Leg { ..stay, is_open: true }
  if time.rest_minutes == 0 { return [opened] }
  [Leg { ..stay, minutes: u32(time.rest_minutes) }, opened]
}

// Stops the call if memory can't hold a reading for each minute that the tour is sure to have. A
// forecast finds that out at once, and scheduling such a tour first could take hours.
pub fn check_memory(itinerary: [TourLeg]) {
  var readings = List<Reading>()
  readings.reserve(itinerary.sum(tour_leg => tour_leg.given_minutes()))
}

pub fn schedule(mesh: Mesh, packed_in: Climate, itinerary: [TourLeg], limits: Limits) -> Schedule {
  proved require ends_with_panel(mesh.cells)

  var plan = Schedule {}, minute = 0
  var celsius = List.filled(mesh.cells.size, F64(packed_in.celsius))
  for index, tour_leg in itinerary {
    legs: List<Leg> = match tour_leg {
      :ordinary(leg) => [leg]
      :stop(stop) => {
        advice = stop.advise(minute, mesh, celsius, limits)
        plan.stops.push(StopAdvice { leg: index, arrival_minute: minute, opening: advice })
        stop.legs(advice)
      }
    }

    celsius = heat.follow(mesh, celsius, legs)
    minute += legs.sum(leg => Int(leg.minutes))
    plan.sources.grow_by(legs.size, index)
    plan.legs += legs
  }

  plan
}
