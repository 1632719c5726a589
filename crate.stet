// Forecasts the weather inside a painting's crate, for a caller in C.

import ./src/air { Climate, published_dew_point }
import ./src/breaches {
  Breach, BreachKind, Limits, is_outside, is_reported, is_safe, is_true_breach,
}
import ./src/journey { Leg, Reading, is_during, overlaps, start_of }
import ./src/ledger { Flooded }
import ./src/mesh { Mesh }
import ./src/opening { Opening, is_earliest }
import ./src/packing { Packing }
import ./src/stop { StopAdvice }
import ./src/tour { TourLeg, written_out }
import ./src/vapor
import ./src/weather

pub data Forecast {
  // The reading at index n is from n minutes after packing.
  readings: List<Reading>,
  // In the order that they begin.
  breaches: List<Breach>,
  opening: Opening,
}

pub data TourPlan {
  // The reading at index n is from n minutes after packing. Readings and breaches number the legs
  // as the itinerary does, so a stop is one leg, its rest and its open minutes alike.
  readings: List<Reading>,
  // In the order that they begin.
  breaches: List<Breach>,
  // One for each stop, in order.
  stops: List<StopAdvice>,
}

pub type Problem =
  // There has to be at least one leg.
  | no_legs
  // A forecast's last leg is the rest before opening, so the crate has to be shut for it.
  | last_leg_open
  // The case at this index is too small for its contents and a milliliter of air.
  | overfull(Size)
  // The crate could absorb over 100 tonnes of water, or has over 500,000 m³ for vapor to fill,
  // which is too much to count in nanograms.
  | too_large
  // On the way, over 1,000 tonnes of water would come in by leaks or by opening, which is too much
  // to count as well.
  | flooded

// Follows a crate through the legs of a journey. It starts settled in the climate `packed_in`,
// except that its packs have their own humidity.
//
// The last leg is the rest in the room where the crate is to be opened. Make it as long as the
// crate could be left there.
export fn forecast(packing: Packing, packed_in: Climate, legs: [Leg], limits: Limits) -> Forecast
    fails Problem {
  // A journey is refused only for one of the listed problems.
  claim (fails and not fails :flooded)
    == (legs.is_empty()
      or legs[legs.size - 1].is_open
      or packing.find_overfull() is not none
      or not vapor.is_within_size_limits(Mesh(packing)))

  // The problem that's named is one that the journey has, and a crate that's accepted fits.
  claim if fails :no_legs { legs.is_empty() }
  claim if fails :last_leg_open { legs.last() is some(last) and last.is_open }
  claim if fails :overfull(index) {
    index < packing.cases.size and not packing.has_room(index, :strict)
  }

  claim if fails :too_large { not vapor.is_within_size_limits(Mesh(packing)) }
  claim if fails :flooded {
    seal = packing.cases[0].seal
    seal.air_changes_per_day > 0.0
      or seal.liters_per_hour_per_hpa > 0.0
      or legs.any(leg => leg.is_open)
  }

  claim if succeeds {
    every index in 0..packing.cases.size { packing.has_room(index, :lenient) }
  }

  // There's a reading for every minute, which knows its leg.
  claim if succeeds { result.readings.size == 1 + start_of(legs, legs.size) }
  claim if succeeds {
    every minute, reading in result.readings { is_during(legs, reading.leg, minute) }
  }

  // A tour's readings come from `travel` too, which is what makes its plan a real journey.
  claim if succeeds {
    identical(result.readings, weather.travel(Mesh(packing), packed_in, legs))
  }

  // A reading's coldest and warmest are those of all the panel's slices at that minute.
  claim if succeeds {
    weather.follows_the_panel(result.readings, Mesh(packing), packed_in, legs)
  }

  // Water enters or leaves only through leaks or opening.
  claim if succeeds {
    weather.is_water_kept(result.readings, legs, packing.cases[0].seal)
  }

  claim if succeeds { weather.is_water_accounted_for(result.readings) }

  // The breaches cover the minutes that are outside a limit, and no others.
  claim if succeeds {
    every breach in result.breaches { is_true_breach(breach, result.readings, limits) }
  }

  claim if succeeds {
    every minute, reading in result.readings {
      every kind: BreachKind {
        if is_outside(kind, reading, limits) { is_reported(result.breaches, kind, minute) }
      }
    }
  }

  // A lender is never told that the panel was dry while it was wet.
  claim if succeeds {
    every minute, reading in result.readings {
      if reading.water.condensed_on_panel > 0 {
        is_reported(result.breaches, :condensation, minute)
      }
    }
  }

  // A journey with no breaches was safe at every minute.
  claim if succeeds and result.breaches.is_empty() {
    every reading in result.readings { is_safe(reading, limits) }
  }

  // Each breach is listed once, in order, with its worst moment.
  claim if succeeds { breaches.is_in_order(result.breaches) }
  claim if succeeds {
    every breach in result.breaches { breaches.has_its_worst(breach, result.readings, limits) }
  }

  // Each breach names just the legs during which it occurred.
  claim if succeeds {
    every breach in result.breaches { names_its_legs(breach, legs) }
  }

  // Opening is never advised while the panel is colder than the room's dew point.
  claim if succeeds and result.opening is :ready(time) {
    every minute in time.minute..result.readings.size {
      result.readings[minute].coldest_celsius > published_dew_point(legs[legs.size - 1].climate)
    }
  }

  // That goes for each slice of the panel, and not only for the rounded reading, even if the true
  // dew point is 0.04 °C above the formula's.
  claim if succeeds and result.opening is :ready(time) {
    every minute in time.minute..result.readings.size {
      weather.is_panel_above(
        published_dew_point(legs[legs.size - 1].climate) + 0.04,
        Mesh(packing),
        weather.celsius_at(Mesh(packing), packed_in, legs, result.readings[minute].leg, minute),
      )
    }
  }

  // The time that's advised is the earliest acceptable one.
  claim if succeeds {
    is_earliest(
      result.opening,
      result.readings,
      start_of(legs, legs.size - 1),
      legs[legs.size - 1].climate,
      limits,
    )
  }

  // If there's no such time, the reason that's given is true.
  claim if succeeds {
    opening.has_true_reason(
      result.opening,
      result.readings[result.readings.size - 1].extremes(),
      legs[legs.size - 1].climate,
      limits,
    )
  }

  rest = legs.last() else fail :no_legs
  if rest.is_open { fail :last_leg_open }

  mesh = checked_mesh(packing)
  readings = weather.travel(mesh, packed_in, legs) catch Flooded(_) { fail :flooded }
  found = breaches.find(readings, limits)
  prove every breach in found { names_its_legs(breach, legs) } by {
    journey.legs_between(
      legs, breach.first_leg, breach.last_leg, breach.first_minute, breach.last_minute,
    )
  }

  advice = opening.advise(readings, readings.size - 1 - rest.minutes, rest.climate, limits)
  proof if advice is :ready(time) {
    dew = published_dew_point(rest.climate)
    weather.rounding_hides_no_dew(dew, time.minute, readings, mesh, packed_in, legs)
  }

  Forecast { readings, breaches: found, opening: advice }
}

// Plans a tour whose legs are ordinary ones or stops, in any order. The crate starts as it does for
// `forecast`, and the same journeys are refused, except that a tour may end open.
//
// At a stop, the crate rests shut, is open for the stop's minutes, and goes straight on. The rest
// is the fewest minutes, no fewer than the stop's least, after which opening is acceptable and
// would stay so if the crate were left shut there until 10,080 minutes after it arrived.
//
// A rest that's longer than the stop's longest is cut to that. But if the panel would then be below
// the room's dew point, or within 0.05 °C of it, the stop gets no time and the crate stays shut.
// If it would only come to that later in the week, the stop gives that as its first unsafe minute.
export fn plan_tour(
  packing: Packing,
  packed_in: Climate,
  itinerary: [TourLeg],
  limits: Limits,
) -> TourPlan fails Problem {
  // A tour is refused only for a problem that it has, and never for ending open.
  claim (fails and not fails :flooded)
    == (itinerary.is_empty()
      or packing.find_overfull() is not none
      or not vapor.is_within_size_limits(Mesh(packing)))

  claim never fails :last_leg_open
  claim if fails :no_legs { itinerary.is_empty() }
  claim if fails :overfull(index) {
    index < packing.cases.size and not packing.has_room(index, :strict)
  }

  claim if fails :too_large { not vapor.is_within_size_limits(Mesh(packing)) }
  claim if succeeds {
    every index in 0..packing.cases.size { packing.has_room(index, :lenient) }
  }

  // Looking ahead floods nothing. A flood is one on the journey that's planned.
  claim if fails :flooded {
    plan = tour.schedule(Mesh(packing), packed_in, itinerary, limits)
    weather.travel(Mesh(packing), packed_in, plan.legs) fails Flooded {}
  }

  // Each stop has its advice, which is the best for the crate as everything before it left it. It
  // warns of the first minute at which opening late would be too near the dew point.
  claim if succeeds {
    tour.is_advised(itinerary, result.stops, itinerary.size, Mesh(packing), packed_in, limits)
  }

  // The tour's own readings bear the advice out.
  claim if succeeds {
    every advice in result.stops {
      tour.opens_on_time(advice, result.readings, itinerary, limits)
    }
  }

  // No stop holds the crate for longer than its longest rest allows.
  claim if succeeds {
    every advice in result.stops { tour.keeps_longest_rest(advice, itinerary, result.stops) }
  }

  // No stop opens the crate while any part of the panel is colder than that room's dew point.
  claim if succeeds {
    legs = written_out(itinerary, result.stops, itinerary.size)
    every advice in result.stops {
      tour.opens_above_dew(advice, itinerary, legs, Mesh(packing), packed_in)
    }
  }

  // No stop opens on a wet panel without a warning, and a dry one gets none.
  claim if succeeds {
    every advice in result.stops {
      advice.is_wet_at_opening
        == (advice.opening is :ready(time)
          and result.readings[time.minute].water.condensed_on_panel > 0)
    }
  }

  // The plan is a real journey: `forecast` gets its readings from `travel` too.
  claim if succeeds {
    legs = written_out(itinerary, result.stops, itinerary.size)
    tour.is_same_but_for_legs(result.readings, weather.travel(Mesh(packing), packed_in, legs))
  }

  claim if succeeds { tour.is_numbered(result.readings, itinerary, result.stops) }

  // Water enters or leaves only through leaks or opening.
  claim if succeeds {
    tour.is_water_kept(result.readings, itinerary, result.stops, packing.cases[0].seal)
  }

  claim if succeeds { weather.is_water_accounted_for(result.readings) }

  // The breaches cover the minutes that are outside a limit, and no others.
  claim if succeeds {
    every breach in result.breaches { is_true_breach(breach, result.readings, limits) }
  }

  claim if succeeds {
    every minute, reading in result.readings {
      every kind: BreachKind {
        if is_outside(kind, reading, limits) { is_reported(result.breaches, kind, minute) }
      }
    }
  }

  // Each breach is listed once, in order, with its worst moment.
  claim if succeeds { breaches.is_in_order(result.breaches) }
  claim if succeeds {
    every breach in result.breaches { breaches.has_its_worst(breach, result.readings, limits) }
  }

  // Each breach names just the legs of the itinerary during which it occurred.
  claim if succeeds {
    every breach in result.breaches { tour.names_its_legs(breach, itinerary, result.stops) }
  }

  if itinerary.is_empty() { fail :no_legs }

  mesh = checked_mesh(packing)
  tour.check_memory(itinerary)
  schedule = tour.schedule(mesh, packed_in, itinerary, limits)
  var readings = weather.travel(mesh, packed_in, schedule.legs) catch Flooded(_) { fail :flooded }
  spec real = readings
  schedule.renumber(edit readings)
  stops = schedule.advice(readings)
  found = breaches.find(readings, limits)

  proof tour.plan_is_right(
    schedule, real, readings, stops, found, itinerary, mesh, packed_in, limits,
  )
  TourPlan { readings, breaches: found, stops }
}

fn checked_mesh(packing: Packing) -> Mesh fails Problem {
  if packing.find_overfull() is some(index) { fail :overfull(index) }

  mesh = Mesh(packing)
  if not vapor.is_countable(mesh) { fail :too_large }
  mesh
}

spec fn names_its_legs(breach: Breach, legs: [Leg]) -> Bool {
  breach.first_leg <= breach.last_leg < legs.size and every index in 0..legs.size {
    (breach.first_leg <= index <= breach.last_leg)
      == overlaps(legs, index, breach.first_minute, breach.last_minute)
  }
}

// Returns the temperature in °C below which a surface gathers dew or frost in this climate.
export fn dew_point(climate: Climate) -> F64 {
  claim identical(result, published_dew_point(climate))

  climate.dew_point()
}
