// What the claims on a tour mean. None of this runs, and it's kept apart from the code that it
// checks.

part of tour

spec fn stops_before(itinerary: [TourLeg], end: Int) -> Int {
  claim result >= 0

  if not (0 < end <= itinerary.size) { return 0 }
  stops_before(itinerary, end - 1) + if itinerary[end - 1] is :stop(_) { 1 } else { 0 }
}

// Returns the ordinary legs that one leg of the itinerary comes to, if the advice is followed.
spec fn parts_of(itinerary: [TourLeg], stops: [StopAdvice], index: Int) -> [Leg] {
  require 0 <= index < itinerary.size
  claim result.size >= 1

  match itinerary[index] {
    :ordinary(leg) => [leg]
    :stop(stop) =>
      stop.written_out(stops.get(stops_before(itinerary, index))?.opening else :unsettled)
  }
}

// Returns those for all of the itinerary's legs before `end`.
pub spec fn written_out(itinerary: [TourLeg], stops: [StopAdvice], end: Int) -> [Leg] {
  if not (0 < end <= itinerary.size) { return [] }
  written_out(itinerary, stops, end - 1) + parts_of(itinerary, stops, end - 1)
}

// Returns the minute at which a leg of the itinerary starts.
pub spec fn arrival_at(itinerary: [TourLeg], stops: [StopAdvice], index: Int) -> Int {
  written_out(itinerary, stops, index).sum(leg => Int(leg.minutes))
}

// Says that the stops before `end` have advice in order, and that each one's is the best for the
// crate as the legs before it left it.
pub spec fn is_advised(
  itinerary: [TourLeg],
  stops: [StopAdvice],
  end: Int,
  mesh: Mesh,
  packed_in: Climate,
  limits: Limits,
) -> Bool {
  0 <= end <= itinerary.size
    and stops.size == stops_before(itinerary, end)
    and every nth, advice in stops {
      before = written_out(itinerary, stops, advice.leg)
      celsius = after_legs(mesh, heat.as_packed(mesh, packed_in), before)
      advice.leg < end
        and stops_before(itinerary, advice.leg) == nth
        and advice.arrival_minute == arrival_at(itinerary, stops, advice.leg)
        and itinerary[advice.leg] is :stop(stop)
        and stop.is_best(advice, mesh, celsius, limits)
        and stop.warns_truly(advice, mesh, celsius)
        and stop.opens_dry_when_late(advice, mesh, celsius)
    }
}

// Says that each written leg's source is the leg of the itinerary that it's a part of.
pub spec fn are_sources(
  sources: [Size],
  itinerary: [TourLeg],
  stops: [StopAdvice],
  end: Int,
) -> Bool {
  sources.size == written_out(itinerary, stops, end).size and every at, index in sources {
    index < end
      and written_out(itinerary, stops, index).size <= at
      and at < written_out(itinerary, stops, index + 1).size
  }
}

// Says that a leg of the itinerary includes the end of any minute from `first` to `last`. The
// moment of packing belongs to the first leg.
pub spec fn overlaps(
  itinerary: [TourLeg],
  stops: [StopAdvice],
  index: Int,
  first: Int,
  last: Int,
) -> Bool {
  0 <= index < itinerary.size
    and (arrival_at(itinerary, stops, index) < last or index == 0)
    and first <= arrival_at(itinerary, stops, index + 1)
}

pub spec fn names_its_legs(breach: Breach, itinerary: [TourLeg], stops: [StopAdvice]) -> Bool {
  breach.first_leg <= breach.last_leg < itinerary.size and every index in 0..itinerary.size {
    (breach.first_leg <= index <= breach.last_leg)
      == overlaps(itinerary, stops, index, breach.first_minute, breach.last_minute)
  }
}

// Says that there's a reading for every minute, which knows its leg of the itinerary.
pub spec fn is_numbered(readings: [Reading], itinerary: [TourLeg], stops: [StopAdvice]) -> Bool {
  readings.size == 1 + arrival_at(itinerary, stops, itinerary.size)
    and every minute, reading in readings {
      overlaps(itinerary, stops, reading.leg, minute, minute)
    }
}

pub spec fn is_same_but_for_legs(readings: [Reading], real: [Reading]) -> Bool {
  readings.size == real.size and every minute, reading in readings {
    identical(reading, Reading { ..real[minute], leg: reading.leg })
  }
}

spec fn is_same_but_for_wetness(stops: [StopAdvice], rests: [StopAdvice]) -> Bool {
  stops.size == rests.size and every nth, advice in stops {
    advice == StopAdvice { ..rests[nth], is_wet_at_opening: advice.is_wet_at_opening }
  }
}

// Says that a minute of this leg is spent open, which at a stop is only after the advised minute.
spec fn is_open_at(itinerary: [TourLeg], stops: [StopAdvice], index: Int, minute: Int) -> Bool {
  require 0 <= index < itinerary.size

  match itinerary[index] {
    :ordinary(leg) => leg.is_open
    :stop(_) => stops.get(stops_before(itinerary, index)) is some(advice)
      and advice.opening is :ready(time)
      and time.minute < minute
  }
}

// As `weather.is_water_kept`, but by the shipper's own itinerary and the advice that's given.
pub spec fn is_water_kept(
  readings: [Reading],
  itinerary: [TourLeg],
  stops: [StopAdvice],
  outer_seal: Seal,
) -> Bool {
  every minute in 1..readings.size {
    (before, after) = (readings[minute - 1], readings[minute])
    after.leg < itinerary.size
      and weather.is_fair_change(
        before.water,
        after.water,
        is_open_at(itinerary, stops, after.leg, minute),
        outer_seal,
      )
  }
}

// Says that by the tour's own readings, a stop's opening is acceptable, and that a minute sooner
// would be unacceptable or would cut the least rest short. Or else the rest is said to be cut, is
// the longest rest, and ends with the least margin.
pub spec fn opens_on_time(
  advice: StopAdvice,
  readings: [Reading],
  itinerary: [TourLeg],
  limits: Limits,
) -> Bool {
  :ready(time) = advice.opening else return true
  itinerary.get(advice.leg) is some(:stop(stop))
    and time.minute < readings.size
    and if advice.cut_short_minutes > 0 {
      0 < stop.longest_rest_minutes == time.rest_minutes
        and stop.has_least_margin(readings[time.minute].extremes())
    } else {
      is_acceptable(readings[time.minute].extremes(), stop.climate, limits)
        and (time.rest_minutes == stop.least_rest_minutes
          or (time.minute > 0
            and not is_acceptable(readings[time.minute - 1].extremes(), stop.climate, limits)))
    }
}

// Says that a stop lasts no longer than its longest rest and its own minutes. One that has no
// longest rest is never cut short, or kept shut for a longer one.
pub spec fn keeps_longest_rest(
  advice: StopAdvice,
  itinerary: [TourLeg],
  stops: [StopAdvice],
) -> Bool {
  stay = arrival_at(itinerary, stops, advice.leg + 1) - arrival_at(itinerary, stops, advice.leg)
  itinerary.get(advice.leg) is some(:stop(stop))
    and if stop.longest_rest_minutes == 0 {
      advice.cut_short_minutes == 0 and not advice.needs_longer_rest
    } else {
      stay <= stop.longest_rest_minutes + stop.minutes
    }
}

// Says that on the journey through `legs`, each slice of the panel is over 0.04 °C above the room's
// dew point at a stop's opening minute.
pub spec fn opens_above_dew(
  advice: StopAdvice,
  itinerary: [TourLeg],
  legs: [Leg],
  mesh: Mesh,
  packed_in: Climate,
) -> Bool {
  :ready(time) = advice.opening else return true
  itinerary.get(advice.leg) is some(:stop(stop)) and every at in 0..legs.size {
    if is_during(legs, at, time.minute) {
      weather.is_panel_above(
        published_dew_point(stop.climate) + 0.04,
        mesh,
        weather.celsius_at(mesh, packed_in, legs, at, time.minute),
      )
    }
  }
}
