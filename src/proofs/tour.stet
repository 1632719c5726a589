// The lemmas behind the claims on a tour.

part of tour

// How the first legs are written out depends only on the openings at their own stops.
proof fn same_so_far(itinerary: [TourLeg], a: [StopAdvice], b: [StopAdvice], end: Int) {
  require 0 <= end <= itinerary.size, stops_before(itinerary, end) <= a.size <= b.size
  require every nth, advice in a { advice.opening == b[nth].opening }
  claim every index in 0..=end {
    identical(written_out(itinerary, a, index), written_out(itinerary, b, index))
  }

  if end > 0 { same_so_far(itinerary, a, b, end - 1) }
}

proof fn only_grows(itinerary: [TourLeg], stops: [StopAdvice], earlier: Int, later: Int) {
  require 0 <= earlier <= later <= itinerary.size

  spec first = written_out(itinerary, stops, earlier)
  spec all = written_out(itinerary, stops, later)
  claim first.size + (later - earlier) <= all.size and identical(first, all[..first.size])
  claim stops_before(itinerary, earlier) <= stops_before(itinerary, later)
  claim arrival_at(itinerary, stops, earlier) + (later - earlier)
    <= arrival_at(itinerary, stops, later)

  if earlier < later { only_grows(itinerary, stops, earlier, later - 1) }
}

// A leg of the itinerary has its parts in the whole tour, from its arrival to the next one's.
proof fn is_placed(itinerary: [TourLeg], stops: [StopAdvice], index: Int) {
  require 0 <= index < itinerary.size

  spec legs = written_out(itinerary, stops, itinerary.size)
  spec first = written_out(itinerary, stops, index).size
  spec next = written_out(itinerary, stops, index + 1).size
  claim index <= first < next <= legs.size
  claim identical(legs[..first], written_out(itinerary, stops, index))
  claim identical(legs[first..next], parts_of(itinerary, stops, index))
  claim start_of(legs, first) == arrival_at(itinerary, stops, index)
  claim start_of(legs, next) == arrival_at(itinerary, stops, index + 1)

  only_grows(itinerary, stops, index + 1, itinerary.size)
}

// Each stop has its own advice.
proof fn has_advice(
  itinerary: [TourLeg],
  stops: [StopAdvice],
  index: Int,
  mesh: Mesh,
  packed_in: Climate,
  limits: Limits,
) {
  require is_advised(itinerary, stops, itinerary.size, mesh, packed_in, limits)
  require 0 <= index < itinerary.size, itinerary[index] is :stop(_)

  spec nth = stops_before(itinerary, index)
  claim nth < stops.size and stops[nth].leg == index
  claim if stops[nth].opening is :ready(time) {
    time.rest_minutes <= 10_080
      and time.minute == arrival_at(itinerary, stops, index) + time.rest_minutes
  }
}

// A minute of a written leg is in the leg that it's a part of, and is open just when that is.
proof fn is_in_source(
  itinerary: [TourLeg],
  stops: [StopAdvice],
  index: Int,
  at: Int,
  minute: Int,
  mesh: Mesh,
  packed_in: Climate,
  limits: Limits,
) {
  spec legs = written_out(itinerary, stops, itinerary.size)

  require is_advised(itinerary, stops, itinerary.size, mesh, packed_in, limits)
  require 0 <= index < itinerary.size, is_during(legs, at, minute)
  require written_out(itinerary, stops, index).size <= at
  require at < written_out(itinerary, stops, index + 1).size

  claim overlaps(itinerary, stops, index, minute, minute)
  claim if minute > 0 {
    legs[at].is_open == is_open_at(itinerary, stops, index, minute)
  }

  is_placed(itinerary, stops, index)
  if itinerary[index] is :stop(_) { has_advice(itinerary, stops, index, mesh, packed_in, limits) }
}

// What's true of a journey's readings is true of the tour's, once they're numbered by its legs.
proof fn renumbering_is_right(
  readings: [Reading],
  real: [Reading],
  sources: [Size],
  itinerary: [TourLeg],
  stops: [StopAdvice],
  outer_seal: Seal,
  mesh: Mesh,
  packed_in: Climate,
  limits: Limits,
) {
  spec legs = written_out(itinerary, stops, itinerary.size)

  require is_advised(itinerary, stops, itinerary.size, mesh, packed_in, limits)
  require are_sources(sources, itinerary, stops, itinerary.size)
  require real.size == 1 + start_of(legs, legs.size), is_same_but_for_legs(readings, real)
  require every minute, reading in real {
    is_during(legs, reading.leg, minute) and readings[minute].leg == sources[reading.leg]
  }

  require weather.is_water_kept(real, legs, outer_seal)

  claim is_numbered(readings, itinerary, stops)
  claim is_water_kept(readings, itinerary, stops, outer_seal)

  prove every minute, reading in readings {
    overlaps(itinerary, stops, reading.leg, minute, minute)
      and (minute == 0
        or legs[real[minute].leg].is_open == is_open_at(itinerary, stops, reading.leg, minute))
  } by {
    is_in_source(itinerary, stops, reading.leg, real[minute].leg, minute, mesh, packed_in, limits)
  }
}

// A period overlaps the legs of its two ends, those between them, and no others.
proof fn legs_between(breach: Breach, itinerary: [TourLeg], stops: [StopAdvice]) {
  spec first = breach.first_minute
  spec last = breach.last_minute

  require overlaps(itinerary, stops, breach.first_leg, first, first), first <= last
  require overlaps(itinerary, stops, breach.last_leg, last, last)

  claim names_its_legs(breach, itinerary, stops)

  prove every index in 0..itinerary.size {
    (breach.first_leg <= index <= breach.last_leg) == overlaps(itinerary, stops, index, first, last)
  } by {
    if index < breach.first_leg {
      only_grows(itinerary, stops, index + 1, breach.first_leg)
    } else {
      only_grows(itinerary, stops, breach.first_leg + 1, index + 1)
    }

    if index > breach.last_leg {
      only_grows(itinerary, stops, breach.last_leg + 1, index)
    } else {
      only_grows(itinerary, stops, index, breach.last_leg)
    }
  }
}

// Noting which panels are wet changes nothing else.
proof fn wetness_is_ignored(
  plan: Schedule,
  stops: [StopAdvice],
  itinerary: [TourLeg],
  mesh: Mesh,
  packed_in: Climate,
  limits: Limits,
) {
  require is_advised(itinerary, plan.rests, itinerary.size, mesh, packed_in, limits)
  require are_sources(plan.sources, itinerary, plan.rests, itinerary.size)
  require identical(plan.legs, written_out(itinerary, plan.rests, itinerary.size))
  require is_same_but_for_wetness(stops, plan.rests)

  claim is_advised(itinerary, stops, itinerary.size, mesh, packed_in, limits)
  claim are_sources(plan.sources, itinerary, stops, itinerary.size)
  claim identical(plan.legs, written_out(itinerary, stops, itinerary.size))

  // The openings are the same, so the tour is written out the same way.
  same_so_far(itinerary, plan.rests, stops, itinerary.size)
}

// What was foreseen for a rest is what the readings then show.
proof fn rest_is_as_foreseen(
  nth: Int,
  real: [Reading],
  itinerary: [TourLeg],
  stops: [StopAdvice],
  mesh: Mesh,
  packed_in: Climate,
  limits: Limits,
) {
  spec legs = written_out(itinerary, stops, itinerary.size)

  require is_advised(itinerary, stops, itinerary.size, mesh, packed_in, limits)
  require 0 <= nth < stops.size, real.size == 1 + start_of(legs, legs.size)
  require every minute, reading in real { is_during(legs, reading.leg, minute) }
  require weather.follows_the_panel(real, mesh, packed_in, legs)

  claim opens_on_time(stops[nth], real, itinerary, limits)
  claim opens_above_dew(stops[nth], itinerary, legs, mesh, packed_in)
  claim keeps_longest_rest(stops[nth], itinerary, stops)

  advice = stops[nth]
  if advice.opening is :ready(time) and itinerary[advice.leg] is :stop(stop) {
    is_placed(itinerary, stops, advice.leg)
    first = written_out(itinerary, stops, advice.leg).size
    arrived = after_legs(mesh, heat.as_packed(mesh, packed_in), legs[..first])
    rest = time.rest_minutes
    prove stop.is_best(advice, mesh, arrived, limits)
    prove rest <= 10_080 and time.minute == start_of(legs, first) + rest
    prove every at in 0..legs.size {
      if is_during(legs, at, time.minute) {
        identical(
          weather.celsius_at(mesh, packed_in, legs, at, time.minute),
          after_minutes(mesh, arrived, Exposure { celsius: stop.climate.celsius }, rest),
        )
      }
    } by {
      weather.at_reading(mesh, packed_in, legs, first, rest, at)
    }

    prove identical(real[time.minute].extremes(), stop.panel_after(rest, mesh, arrived))
    if rest > 0 {
      weather.at_reading(mesh, packed_in, legs, first, rest - 1, real[time.minute - 1].leg)
    }
  }
}

// Puts those together, for a schedule that was traveled to get `real`, and the readings, advice and
// breaches that were made from that.
pub proof fn plan_is_right(
  plan: Schedule,
  real: [Reading],
  readings: [Reading],
  stops: [StopAdvice],
  breaches: [Breach],
  itinerary: [TourLeg],
  mesh: Mesh,
  packed_in: Climate,
  limits: Limits,
) {
  require not mesh.spaces.is_empty()

  spec outer_seal = mesh.spaces[0].seal

  require is_advised(itinerary, plan.rests, itinerary.size, mesh, packed_in, limits)
  require are_sources(plan.sources, itinerary, plan.rests, itinerary.size)
  require identical(plan.legs, written_out(itinerary, plan.rests, itinerary.size))

  require real.size == 1 + start_of(plan.legs, plan.legs.size)
  require weather.follows_the_panel(real, mesh, packed_in, plan.legs)
  require weather.is_water_kept(real, plan.legs, outer_seal)

  require is_same_but_for_legs(readings, real) and every minute, reading in real {
    is_during(plan.legs, reading.leg, minute) and readings[minute].leg == plan.sources[reading.leg]
  }

  require is_same_but_for_wetness(stops, plan.rests)
  require every breach in breaches { is_true_breach(breach, readings, limits) }

  claim is_advised(itinerary, stops, itinerary.size, mesh, packed_in, limits)
  claim identical(plan.legs, written_out(itinerary, stops, itinerary.size))
  claim is_numbered(readings, itinerary, stops)
  claim is_water_kept(readings, itinerary, stops, outer_seal)
  claim every breach in breaches { names_its_legs(breach, itinerary, stops) }
  claim every advice in stops {
    opens_on_time(advice, real, itinerary, limits)
      and opens_above_dew(advice, itinerary, plan.legs, mesh, packed_in)
      and keeps_longest_rest(advice, itinerary, stops)
  }

  wetness_is_ignored(plan, stops, itinerary, mesh, packed_in, limits)
  renumbering_is_right(
    readings, real, plan.sources, itinerary, stops, outer_seal, mesh, packed_in, limits,
  )
  prove every breach in breaches { names_its_legs(breach, itinerary, stops) } by {
    legs_between(breach, itinerary, stops)
  }

  prove every nth, advice in stops {
    opens_on_time(advice, real, itinerary, limits)
      and opens_above_dew(advice, itinerary, plan.legs, mesh, packed_in)
      and keeps_longest_rest(advice, itinerary, stops)
  } by {
    rest_is_as_foreseen(nth, real, itinerary, stops, mesh, packed_in, limits)
  }
}
