// A tour's plan is a real journey. Drawn tours are compared with a slow planner, which asks
// `forecast` about a week at every stop.

import random { Rng }
import ../crate { TourPlan }
import ../src/air { Climate }
import ../src/breaches { Breach, Limits }
import ../src/demo { packed_in }
import ../src/draw { between }
import ../src/journey { Leg, Reading }
import ../src/murphy_koop { gathers_water }
import ../src/opening { OpeningTime }
import ../src/packing { Pack, Packing, Seal }
import ../src/samples { at_sea_level, plywood_layer }
import ../src/stop { Stop, StopAdvice }
import ../src/tour { TourLeg }
import ../src/touring { open_minutes, ordinary, planned }

test "a tour with no stops is a forecast, but may end open" {
  var legs = demo.journey()
  found = crate.forecast(demo.packing(), packed_in, legs, demo.limits)
  expect planned(ordinary(legs))
    == TourPlan { readings: found.readings, breaches: found.breaches, stops: [] }

  legs[4].is_open = true
  expect crate.forecast(demo.packing(), packed_in, legs, demo.limits) fails :last_leg_open
  expect open_minutes(planned(ordinary(legs))).first() == 1081
}

data SlowPlan { legs: List<Leg> = [], numbers: List<Size> = [], stops: List<StopAdvice> = [] }

fn SlowPlan.add(edit self, number: Size, minutes: Int, leg: Leg) {
  if minutes == 0 { return }
  @legs.push(Leg { ..leg, minutes: u32(minutes) })
  @numbers.push(number)
}

fn plan_slowly(packing: Packing, itinerary: [TourLeg], limits: Limits) -> SlowPlan {
  var plan = SlowPlan {}
  for number, tour_leg in itinerary {
    match tour_leg {
      :ordinary(leg) => plan.add(number, leg.minutes, leg)
      :stop(stop) => {
        arrival = plan.legs.sum(leg => Int(leg.minutes))
        week = Leg { minutes: 10_080, climate: stop.climate }
        left_shut = crate.forecast(packing, packed_in, plan.legs + [week], limits)
        var advice = StopAdvice { leg: number, arrival_minute: arrival, opening: left_shut.opening }
        if left_shut.opening is :ready(time) {
          needed = max(time.rest_minutes, stop.least_rest_minutes)
          is_cut = 0 < stop.longest_rest_minutes < needed
          rest: Int = if is_cut { stop.longest_rest_minutes } else { needed }
          rested = left_shut.readings[arrival + rest]
          too_cold = crate.dew_point(stop.climate) + 0.05
          if is_cut and rested.coldest_celsius <= too_cold {
            advice.opening = :near_dew_point
            advice.needs_longer_rest = true
          } else {
            advice.opening = :ready(OpeningTime { minute: arrival + rest, rest_minutes: rest })
            advice.is_wet_at_opening = rested.water.condensed_on_panel > 0
            advice.cut_short_minutes = needed - rest
            for minute in reverse arrival + rest + 1..=arrival + 10_080 {
              if left_shut.readings[minute].coldest_celsius <= too_cold {
                advice.first_unsafe_minute = minute
              }
            }

            plan.add(number, rest, week)
          }
        }

        plan.add(number, stop.minutes, Leg { ..week, is_open: advice.opening is :ready(_) })
        plan.stops.push(advice)
      }
    }
  }

  plan
}

fn any_tour_leg(edit rng: Rng, has_longest_rests: Bool) -> TourLeg {
  minutes = u32(1 + rng.below(120))
  if rng.below(2) == 0 {
    room = at_sea_level(between(edit rng, 14.0, 26.0), between(edit rng, 44.0, 56.0))
    least_rest_minutes = u32([0, 0, 1, rng.below(300)][rng.below(4)])
    longest = if has_longest_rests {
      [0, 1, 1 + rng.below(30), 1 + rng.below(300)][rng.below(4)]
    } else {
      0
    }

    longest_rest_minutes = if longest == 0 { 0 } else { max(u32(longest), least_rest_minutes) }
    return :stop(Stop { minutes, climate: room, least_rest_minutes, longest_rest_minutes })
  }

  :ordinary(Leg {
    minutes,
    climate: Climate {
      celsius: between(edit rng, -30.0, 45.0),
      humidity_percent: between(edit rng, 5.0, 99.0),
      pressure_hpa: between(edit rng, 700.0, 1050.0),
    },
    wind_m_per_s: between(edit rng, 0.0, 10.0),
    is_open: rng.below(3) == 0,
  })
}

test "a tour is planned as it would be by a forecast at every stop" (seed: u64) {
  set_time_limit(120s)
  var rng = random.new(seed)
  legs = List.filled_by(1 + rng.below(5), _ => any_tour_leg(edit rng, has_longest_rests: false))
  compare(edit rng, legs)
}

test "a cold crate's longest rests are planned as by a forecast at every stop" (seed: u64) {
  set_time_limit(120s)
  var rng = random.new(seed)
  frost = at_sea_level(between(edit rng, -30.0, 5.0), 70.0)
  cold = TourLeg.ordinary(Leg { minutes: u32(1 + rng.below(240)), climate: frost })
  legs = List.filled_by(1 + rng.below(4), _ => any_tour_leg(edit rng, has_longest_rests: true))
  compare(edit rng, [cold] + legs)
}

// Draws a crate and its limits, and plans the itinerary both ways.
fn compare(edit rng: Rng, itinerary: [TourLeg]) {
  var packing = demo.foil_lined()
  packing.cases[0].layers = [plywood_layer(between(edit rng, 1.0, 60.0))]
  limits = Limits {
    ..demo.limits,
    dew_margin_degrees: [0.0, 3.0, 10.5][rng.below(3)],
    max_opening_gap_degrees: [0.5, 2.0, F64.infinity()][rng.below(3)],
  }

  plan = crate.plan_tour(packing, packed_in, itinerary, limits)
  slow = plan_slowly(packing, itinerary, limits)
  expect plan.stops == slow.stops

  // A forecast can't end open, so then it gets one more minute, which is then left off.
  var legs = copy slow.legs
  is_padded = legs[legs.size - 1].is_open
  if is_padded { legs.push(Leg { minutes: 1, climate: packed_in }) }
  real = crate.forecast(packing, packed_in, legs, limits)
  readings = real.readings[..real.readings.size - if is_padded { 1 } else { 0 }]
  expect plan.readings
    == readings.map(reading => Reading { ..reading, leg: slow.numbers[reading.leg] })

  real_breaches = if is_padded { breaches.find(readings, limits) } else { real.breaches }
  expect plan.breaches == real_breaches.map(breach => Breach {
    ..breach,
    first_leg: slow.numbers[breach.first_leg],
    last_leg: slow.numbers[breach.last_leg],
  })

  // By more exact formulas too, the panel gathers no dew from a stop's room while it's open.
  for advice in plan.stops {
    if advice.opening is :ready(time) and itinerary[advice.leg] is :stop(stop) {
      for reading in plan.readings[time.minute..=time.minute + stop.minutes] {
        expect not gathers_water(reading.coldest_celsius - 0.0005, stop.climate)
      }
    }
  }
}

test "a crate isn't refused for a flood in a week that it never spends" {
  var packing = samples.foil_bag()
  edit case = packing.cases[0]
  (case.width_mm, case.height_mm, case.depth_mm) = (20_000.0, 20_000.0, 20_000.0)
  case.seal = Seal { air_changes_per_day: 1e4 }

  // Frozen gel that's this heavy goes on gathering dew from the air that leaks in.
  pack = Pack { dry_grams: 1e6, buffering: 30.0, conditioned_percent: 0.0, half_time_minutes: 0.1 }
  case.packs = List.filled(10, pack)
  (frozen, steam) = (at_sea_level(-70.0, 100.0), at_sea_level(70.0, 100.0))
  week = Leg { minutes: 10_080, climate: steam }
  anywhere = Limits { ..demo.limits, max_celsius: 70.0, max_humidity_percent: 100.0 }
  expect crate.forecast(packing, frozen, [week], anywhere) fails :flooded
  expect crate.plan_tour(packing, frozen, [:ordinary(week)], anywhere) fails :flooded

  plan = crate.plan_tour(packing, frozen, [:stop(Stop { minutes: 1, climate: steam })], anywhere)
  expect plan.readings.size == 2 and plan.stops[0].opening == :near_dew_point
}
