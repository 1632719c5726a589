import ./demo { gallery, limits, packed_in }
import ./opening { OpeningTime }
import ./samples { at_sea_level, outdoors, stay }

fn scheduled(itinerary: [TourLeg]) -> Schedule {
  schedule(Mesh(samples.foil_bag()), packed_in, itinerary, limits)
}

test "a stop is written out as a shut rest and an open leg, in still air" {
  windy = Leg { ..stay(1, packed_in), wind_m_per_s: 5.0 }
  stop = Stop { minutes: 5, climate: gallery, least_rest_minutes: 30 }
  plan = scheduled([:ordinary(windy), :stop(stop), :ordinary(windy)])
  rest = Leg { minutes: 30, climate: gallery }
  expect plan.legs == [windy, rest, Leg { ..rest, minutes: 5, is_open: true }, windy]
  expect plan.sources == [0, 1, 1, 2]

  time = OpeningTime { minute: 90, rest_minutes: 30 }
  expect plan.rests == [StopAdvice { leg: 1, arrival_minute: 60, opening: :ready(time) }]
}

test "a rest of no minutes has no leg" {
  plan = scheduled([:stop(Stop { minutes: 5, climate: gallery })])
  expect plan.legs == [Leg { minutes: 5, climate: gallery, is_open: true }]
}

test "a stop with no time stands shut for its minutes, without even its least rest" {
  plan = scheduled([:stop(Stop { minutes: 5, climate: outdoors, least_rest_minutes: 600 })])
  expect plan.legs == [Leg { minutes: 5, climate: outdoors }]
  expect plan.rests == [StopAdvice { leg: 0, arrival_minute: 0, opening: :room_outside_limits }]
}

test "a stop finds the crate as the stop before left it, and not as it would be in a week" {
  (cool, warm) = (at_sea_level(15.0, 50.0), at_sea_level(25.0, 50.0))
  stops = [cool, cool, warm].map(room => TourLeg.stop(Stop { minutes: 1, climate: room }))
  rests = scheduled(stops).rests.map(stop => {
    :ready(time) = stop.opening else panic("a bag settles within hours")
    time.rest_minutes
  })

  // The panel is still near 17 °C when it comes to the warm room.
  from_17 = schedule(Mesh(samples.foil_bag()), at_sea_level(17.0, 50.0), stops[2..], limits)
  expect rests[0] > 0 and rests[1] == 0
  expect from_17.rests[0].opening is :ready(time) and (time.rest_minutes - rests[2]).abs() <= 2
}
