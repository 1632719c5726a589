// Chooses the rest at each stop of a tour, and writes the tour out as ordinary legs.
//
// A rest depends only on the panel's temperatures, so only heat is followed here. Looking ahead
// then can't move any water, or flood the crate in a minute that it never spends.

part proofs/tour

import ./air { Climate, published_dew_point }
import ./breaches { Breach, Limits }
import ./heat { Exposure, after_legs, after_minutes, extremes_of, has_extremes }
import ./journey { Extremes, Leg, Minutes, Reading, is_during, start_of }
import ./mesh { Mesh, ends_with_panel }
import ./opening { Opening, OpeningTime, has_true_reason, is_acceptable }
import ./packing { Seal }
import ./weather

// How long after its arrival a crate has to stay fit to open, which is a week.
const look_ahead_minutes = 10_080

pub type LeastRest = u32 where it <= 10_080
pub type LongestRest = u32 where it <= 10_080

// A room with still air, where the crate rests shut for as long as it needs and is then opened.
pub data Stop {
  // How long it's to be open. If no rest would do, it stands shut for this long instead.
  minutes: Minutes,
  climate: Climate,
  least_rest_minutes: LeastRest = 0,
  // A rest that would be longer is cut to this. With 0, there's no longest rest.
  longest_rest_minutes: LongestRest = 0,
}
  where longest_rest_minutes == 0 or least_rest_minutes <= longest_rest_minutes,
    "the longest rest is shorter than the least"

pub type TourLeg =
  // If this is open, it's opened regardless, with no advice.
  | ordinary(Leg)
  | stop(Stop)

// Returns a leg's minutes, without any rest.
fn TourLeg.given_minutes(self) -> Int {
  match self {
    :ordinary(leg) => leg.minutes
    :stop(stop) => stop.minutes
  }
}

pub data StopAdvice {
  // The stop's index in the itinerary.
  leg: Size,
  arrival_minute: Size,
  // A time would hold, and a reason is judged, as if the crate were left shut until 10,080 minutes
  // after it arrived, unless the rest is cut short or has to be longer. With a reason, it has no
  // rest and isn't opened.
  opening: Opening,
  // Whether the panel has dew on it at the opening minute, which doesn't delay the opening. It's
  // false if the crate isn't opened.
  is_wet_at_opening: Bool = false,
  // How much longer the rest would have been, but for the stop's longest rest. It's 0 if the crate
  // isn't opened.
  cut_short_minutes: Size = 0,
  // Whether the crate stays shut only because of the longest rest, which would end with the panel
  // below the room's dew point or within 0.05 °C of it. The reason is then `near_dew_point`.
  needs_longer_rest: Bool = false,
  // The first minute after the opening minute, and up to 10,080 after arrival, at which any of the
  // panel would be no more than 0.05 °C above the room's dew point if the crate were left shut.
  // It's counted from packing. Only a rest that's cut short can have one.
  first_unsafe_minute: Size? = none,
}

pub data Schedule {
  legs: List<Leg> = [],
  // For each of those, the index of the itinerary's leg that it's a part of.
  sources: List<Size> = [],
  stops: List<StopAdvice> = [],
}

// Returns the panel's extremes if the crate came with these temperatures, and was left shut.
spec fn Stop.panel_after(self, minutes: Int, mesh: Mesh, celsius: [F64]) -> Extremes {
  extremes_of(mesh, after_minutes(mesh, celsius, Exposure { celsius: @climate.celsius }, minutes))
}

// Says that this is the fewest minutes, no fewer than the least, from which opening stays
// acceptable until 10,080 minutes after arrival.
spec fn Stop.needs(self, rest: Int, mesh: Mesh, celsius: [F64], limits: Limits) -> Bool {
  @least_rest_minutes <= rest <= 10_080
    and (every later in rest..=10_080 {
      is_acceptable(@panel_after(later, mesh, celsius), @climate, limits)
    })
    and (rest == @least_rest_minutes
      or not is_acceptable(@panel_after(rest - 1, mesh, celsius), @climate, limits))
}

// Says that the panel is more than 0.05 °C above the room's dew point.
spec fn Stop.is_clear_of_dew(self, panel: Extremes) -> Bool {
  panel.coldest_celsius > published_dew_point(@climate) + 0.05
}

// Says that the rest is the one that the crate needs, less the minutes that it's said to be cut
// short by, and that it's only cut to the longest rest. Or else the longest rest would open it too
// near the dew point, or no rest would do, for the given reason.
spec fn Stop.is_best(self, advice: StopAdvice, mesh: Mesh, celsius: [F64], limits: Limits) -> Bool {
  opaque

  (longest, cut) = (@longest_rest_minutes, advice.cut_short_minutes)
  after_week = @panel_after(10_080, mesh, celsius)
  if advice.opening is :ready(time) {
    rest = time.rest_minutes
    @needs(rest + cut, mesh, celsius, limits)
      and time.minute == advice.arrival_minute + rest
      and (longest == 0 or rest <= longest)
      and (cut == 0 or 0 < longest == rest)
      and @is_clear_of_dew(@panel_after(rest, mesh, celsius))
      and not advice.needs_longer_rest
  } else if advice.needs_longer_rest {
    advice.opening is :near_dew_point
      and is_acceptable(after_week, @climate, limits)
      and longest > 0
      and not @is_clear_of_dew(@panel_after(longest, mesh, celsius))
      and cut == 0
  } else {
    has_true_reason(advice.opening, after_week, @climate, limits) and cut == 0
  }
}

// Says that when the rest ends, each slice of the panel is above the room's dew point, even if
// that's 0.04 °C above the formula's.
spec fn Stop.opens_dry(self, advice: Opening, mesh: Mesh, celsius: [F64]) -> Bool {
  opaque

  if advice is :ready(time) {
    rested = after_minutes(mesh, celsius, Exposure { celsius: @climate.celsius }, time.rest_minutes)
    weather.is_panel_above(published_dew_point(@climate) + 0.04, mesh, rested)
  } else {
    true
  }
}

// Returns how long after arrival the advice first says that it's unsafe to open, or else a minute
// more than the week.
spec fn StopAdvice.safe_for(self) -> Int {
  minute = @first_unsafe_minute else return 10_081
  minute - @arrival_minute
}

// Says that the unsafe minute is the first of the week, after the opening minute, at which the shut
// panel isn't clear of the dew point, and that only a cut rest has one.
spec fn Stop.warns_truly(self, advice: StopAdvice, mesh: Mesh, celsius: [F64]) -> Bool {
  opaque

  :ready(time) = advice.opening else return advice.first_unsafe_minute is none
  (every later in time.rest_minutes..advice.safe_for() {
    @is_clear_of_dew(@panel_after(later, mesh, celsius))
  })
    and if advice.first_unsafe_minute is not none {
      advice.cut_short_minutes > 0
        and time.rest_minutes < advice.safe_for() <= 10_080
        and not @is_clear_of_dew(@panel_after(advice.safe_for(), mesh, celsius))
    }
}

// Says that however late the crate is opened, in the week and before any warning, each slice of the
// panel is above the room's dew point, even if that's 0.04 °C above the formula's.
spec fn Stop.opens_dry_when_late(self, advice: StopAdvice, mesh: Mesh, celsius: [F64]) -> Bool {
  opaque

  :ready(time) = advice.opening else return true
  every later in time.rest_minutes..advice.safe_for() {
    left_shut = after_minutes(mesh, celsius, Exposure { celsius: @climate.celsius }, later)
    weather.is_panel_above(published_dew_point(@climate) + 0.04, mesh, left_shut)
  }
}

// `celsius` has each cell's temperature as the crate arrives.
fn Stop.advise(
  self,
  leg: Size,
  arrival: Size,
  mesh: Mesh,
  celsius: [F64],
  limits: Limits,
) -> StopAdvice {
  proved require ends_with_panel(mesh.cells) and celsius.size == mesh.cells.size
  claim result.leg == leg and result.arrival_minute == arrival
  claim @is_best(result, mesh, celsius, limits) and @opens_dry(result.opening, mesh, celsius)
  claim @warns_truly(result, mesh, celsius) and @opens_dry_when_late(result, mesh, celsius)
  claim if result.opening is :ready(time) { time.rest_minutes <= 10_080 }

  outlook = heat.outlook(mesh, celsius, Exposure { celsius: @climate.celsius }, look_ahead_minutes)
  uncut = opening.advise(outlook, @least_rest_minutes, @climate, limits)
  advice = StopAdvice { leg, arrival_minute: arrival, opening: uncut }
  :ready(time) = uncut else return advice

  // The outlook's minutes count from the arrival.
  needed = time.minute
  rest = if @longest_rest_minutes == 0 { needed } else { min(needed, @longest_rest_minutes) }

  // A cut rest may give up the lender's margin and gap, but never opens below the dew point.
  dew_point = @climate.dew_point()
  if not opening.has_least_margin(outlook[rest], dew_point) {
    return StopAdvice { ..advice, opening: :near_dew_point, needs_longer_rest: true }
  }

  // Cold may still be on its way in when it ends.
  var unsafe = rest + 1
  while unsafe < outlook.size and opening.has_least_margin(outlook[unsafe], dew_point) {
    unsafe += 1
  }

  spec outside = Exposure { celsius: @climate.celsius }
  prove every later in rest..unsafe {
    weather.is_panel_above(
      published_dew_point(@climate) + 0.04,
      mesh,
      after_minutes(mesh, celsius, outside, later),
    )
  } by {
    rested = after_minutes(mesh, celsius, outside, later)
    prove has_extremes(outlook[later], mesh, rested) by { unfold extremes_of(mesh, rested) }
    weather.slices_are_clear(published_dew_point(@climate), outlook[later], mesh, rested)
  }

  StopAdvice {
    ..advice,
    opening: :ready(OpeningTime { minute: arrival + rest, rest_minutes: rest }),
    cut_short_minutes: needed - rest,
    first_unsafe_minute: if unsafe < outlook.size { arrival + unsafe } else { none },
  }
}

// Returns a stop as the shipper would write it out for `forecast`.
spec fn Stop.written_out(self, advice: Opening) -> [Leg] {
  claim 1 <= result.size <= 2

  if advice is :ready(time) {
    opened = Leg { minutes: @minutes, climate: @climate, wind_m_per_s: 0.0, is_open: true }
    if 1 <= time.rest_minutes <= 10_080 {
      [Leg { ..opened, minutes: u32(time.rest_minutes), is_open: false }, opened]
    } else {
      [opened]
    }
  } else {
    [Leg { minutes: @minutes, climate: @climate, wind_m_per_s: 0.0, is_open: false }]
  }
}

fn Stop.legs(self, advice: Opening) -> List<Leg> {
  proved require if advice is :ready(time) { time.rest_minutes <= 10_080 }
  claim identical(result, @written_out(advice))

  stay = Leg { minutes: @minutes, climate: @climate }
  :ready(time) = advice else return [stay]
  opened = Leg { ..stay, is_open: true }
  if time.rest_minutes == 0 { return [opened] }
  [Leg { ..stay, minutes: u32(time.rest_minutes) }, opened]
}

// Stops the call if memory can't hold a reading for each minute that the tour is sure to have. A
// forecast finds that out at once, and scheduling such a tour first could take hours.
pub fn check_memory(itinerary: [TourLeg]) {
  var readings = List<Reading>()
  readings.reserve(itinerary.sum(tour_leg => tour_leg.given_minutes()))
}

spec fn stops_before(itinerary: [TourLeg], end: Int) -> Int {
  claim result >= 0

  if not (0 < end <= itinerary.size) { return 0 }
  stops_before(itinerary, end - 1) + if itinerary[end - 1] is :stop(_) { 1 } else { 0 }
}

// Returns the ordinary legs that one leg of the itinerary comes to, if the advice is followed.
spec fn parts_of(itinerary: [TourLeg], stops: [StopAdvice], index: Int) -> [Leg] {
  require 0 <= index < itinerary.size
  claim result.size >= 1

  match itinerary[index] {
    :ordinary(leg) => [leg]
    :stop(stop) =>
      stop.written_out(stops.get(stops_before(itinerary, index))?.opening else :unsettled)
  }
}

// Returns those for all of the itinerary's legs before `end`.
pub spec fn written_out(itinerary: [TourLeg], stops: [StopAdvice], end: Int) -> [Leg] {
  if not (0 < end <= itinerary.size) { return [] }
  written_out(itinerary, stops, end - 1) + parts_of(itinerary, stops, end - 1)
}

// Returns the minute at which a leg of the itinerary starts.
pub spec fn arrival_at(itinerary: [TourLeg], stops: [StopAdvice], index: Int) -> Int {
  written_out(itinerary, stops, index).sum(leg => Int(leg.minutes))
}

// Says that the stops before `end` have advice in order, and that each one's is the best for the
// crate as the legs before it left it.
pub spec fn is_advised(
  itinerary: [TourLeg],
  stops: [StopAdvice],
  end: Int,
  mesh: Mesh,
  packed_in: Climate,
  limits: Limits,
) -> Bool {
  0 <= end <= itinerary.size
    and stops.size == stops_before(itinerary, end)
    and every nth, advice in stops {
      before = written_out(itinerary, stops, advice.leg)
      celsius = after_legs(mesh, heat.as_packed(mesh, packed_in), before)
      advice.leg < end
        and stops_before(itinerary, advice.leg) == nth
        and advice.arrival_minute == arrival_at(itinerary, stops, advice.leg)
        and itinerary[advice.leg] is :stop(stop)
        and stop.is_best(advice, mesh, celsius, limits)
        and stop.opens_dry(advice.opening, mesh, celsius)
        and stop.warns_truly(advice, mesh, celsius)
        and stop.opens_dry_when_late(advice, mesh, celsius)
    }
}

// Says that each written leg's source is the leg of the itinerary that it's a part of.
pub spec fn are_sources(
  sources: [Size],
  itinerary: [TourLeg],
  stops: [StopAdvice],
  end: Int,
) -> Bool {
  sources.size == written_out(itinerary, stops, end).size and every at, index in sources {
    index < end
      and written_out(itinerary, stops, index).size <= at
      and at < written_out(itinerary, stops, index + 1).size
  }
}

// Says that a leg of the itinerary includes the end of any minute from `first` to `last`. The
// moment of packing belongs to the first leg.
pub spec fn overlaps(
  itinerary: [TourLeg],
  stops: [StopAdvice],
  index: Int,
  first: Int,
  last: Int,
) -> Bool {
  0 <= index < itinerary.size
    and (arrival_at(itinerary, stops, index) < last or index == 0)
    and first <= arrival_at(itinerary, stops, index + 1)
}

pub spec fn names_its_legs(breach: Breach, itinerary: [TourLeg], stops: [StopAdvice]) -> Bool {
  breach.first_leg <= breach.last_leg < itinerary.size and every index in 0..itinerary.size {
    (breach.first_leg <= index <= breach.last_leg)
      == overlaps(itinerary, stops, index, breach.first_minute, breach.last_minute)
  }
}

// Says that there's a reading for every minute, which knows its leg of the itinerary.
pub spec fn is_numbered(readings: [Reading], itinerary: [TourLeg], stops: [StopAdvice]) -> Bool {
  readings.size == 1 + arrival_at(itinerary, stops, itinerary.size)
    and every minute, reading in readings {
      overlaps(itinerary, stops, reading.leg, minute, minute)
    }
}

pub spec fn is_same_but_for_legs(readings: [Reading], real: [Reading]) -> Bool {
  readings.size == real.size and every minute, reading in readings {
    identical(reading, Reading { ..real[minute], leg: reading.leg })
  }
}

// Says that a minute of this leg is spent open, which at a stop is only after the advised minute.
spec fn is_open_at(itinerary: [TourLeg], stops: [StopAdvice], index: Int, minute: Int) -> Bool {
  require 0 <= index < itinerary.size

  match itinerary[index] {
    :ordinary(leg) => leg.is_open
    :stop(_) => stops.get(stops_before(itinerary, index)) is some(advice)
      and advice.opening is :ready(time)
      and time.minute < minute
  }
}

// As `weather.is_water_kept`, but by the shipper's own itinerary and the advice that's given.
pub spec fn is_water_kept(
  readings: [Reading],
  itinerary: [TourLeg],
  stops: [StopAdvice],
  outer_seal: Seal,
) -> Bool {
  every minute in 1..readings.size {
    (before, after) = (readings[minute - 1], readings[minute])
    after.leg < itinerary.size
      and weather.is_fair_change(
        before.water,
        after.water,
        is_open_at(itinerary, stops, after.leg, minute),
        outer_seal,
      )
  }
}

// Says that by the tour's own readings, a stop's opening is acceptable, and that a minute sooner
// would be unacceptable or would cut the least rest short. Or else the rest is said to be cut, is
// the longest rest, and ends clear of the dew point.
pub spec fn opens_on_time(
  advice: StopAdvice,
  readings: [Reading],
  itinerary: [TourLeg],
  limits: Limits,
) -> Bool {
  :ready(time) = advice.opening else return true
  itinerary.get(advice.leg) is some(:stop(stop))
    and time.minute < readings.size
    and if advice.cut_short_minutes > 0 {
      0 < stop.longest_rest_minutes == time.rest_minutes
        and stop.is_clear_of_dew(readings[time.minute].extremes())
    } else {
      is_acceptable(readings[time.minute].extremes(), stop.climate, limits)
        and (time.rest_minutes == stop.least_rest_minutes
          or (time.minute > 0
            and not is_acceptable(readings[time.minute - 1].extremes(), stop.climate, limits)))
    }
}

// Says that a stop lasts no longer than its longest rest and its own minutes. One that has no
// longest rest is never cut short, or kept shut for a longer one.
pub spec fn keeps_longest_rest(
  advice: StopAdvice,
  itinerary: [TourLeg],
  stops: [StopAdvice],
) -> Bool {
  stay = arrival_at(itinerary, stops, advice.leg + 1) - arrival_at(itinerary, stops, advice.leg)
  itinerary.get(advice.leg) is some(:stop(stop))
    and if stop.longest_rest_minutes == 0 {
      advice.cut_short_minutes == 0 and not advice.needs_longer_rest
    } else {
      stay <= stop.longest_rest_minutes + stop.minutes
    }
}

// Says that on the journey through `legs`, each slice of the panel is over 0.04 °C above the room's
// dew point at a stop's opening minute.
pub spec fn opens_above_dew(
  advice: StopAdvice,
  itinerary: [TourLeg],
  legs: [Leg],
  mesh: Mesh,
  packed_in: Climate,
) -> Bool {
  :ready(time) = advice.opening else return true
  itinerary.get(advice.leg) is some(:stop(stop)) and every at in 0..legs.size {
    if is_during(legs, at, time.minute) {
      weather.is_panel_above(
        published_dew_point(stop.climate) + 0.04,
        mesh,
        weather.celsius_at(mesh, packed_in, legs, at, time.minute),
      )
    }
  }
}

pub fn schedule(mesh: Mesh, packed_in: Climate, itinerary: [TourLeg], limits: Limits) -> Schedule {
  proved require ends_with_panel(mesh.cells)
  claim is_advised(itinerary, result.stops, itinerary.size, mesh, packed_in, limits)
  claim identical(result.legs, written_out(itinerary, result.stops, itinerary.size))
  claim are_sources(result.sources, itinerary, result.stops, itinerary.size)

  var plan = Schedule {}, minute = 0
  var celsius = List.filled(mesh.cells.size, F64(packed_in.celsius))
  for index, tour_leg in itinerary {
    invariant identical(plan.legs, written_out(itinerary, plan.stops, index))
    invariant minute == plan.legs.sum(leg => Int(leg.minutes))
    invariant identical(celsius, after_legs(mesh, heat.as_packed(mesh, packed_in), plan.legs))
    invariant is_advised(itinerary, plan.stops, index, mesh, packed_in, limits)

    spec earlier = plan.stops
    legs: List<Leg> = match tour_leg {
      :ordinary(leg) => [leg]
      :stop(stop) => {
        advice = stop.advise(index, minute, mesh, celsius, limits)
        plan.stops.push(advice)
        stop.legs(advice.opening)
      }
    }

    proof same_so_far(itinerary, earlier, plan.stops, index)
    proof heat.legs_add_up(mesh, heat.as_packed(mesh, packed_in), plan.legs, legs)
    celsius = heat.follow(mesh, celsius, legs)
    minute += legs.sum(leg => Int(leg.minutes))
    plan.sources.grow_by(legs.size, index)
    plan.legs += legs
  }

  plan
}

// Numbers the readings of the written legs as the itinerary does.
pub fn Schedule.renumber(self, edit readings: List<Reading>) {
  claim is_same_but_for_legs(readings, old readings)
  claim every minute, reading in readings {
    @sources.get((old readings)[minute].leg) == reading.leg
  }

  for edit reading in readings { reading.leg = @sources[reading.leg] }
}
