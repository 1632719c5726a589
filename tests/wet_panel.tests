// A wet panel is in breach, and a stop that opens on one warns of it. A dry panel gets neither.

import ../crate { Forecast, plan_tour }
import ../src/air { Climate }
import ../src/demo { gallery, limits, packed_in }
import ../src/journey { Leg, Reading }
import ../src/measure { breaches_of }
import ../src/packing { Case, Length, Pack, Packing, Panel }
import ../src/samples { at_sea_level, plywood_layer, stay }
import ../src/stop { StopAdvice }
import ../src/touring { last_minute, opens, ordinary, periods, stop_for }

fn through_customs(packing: Packing) -> Forecast {
  crate.forecast(packing, packed_in, demo.wetted_at_customs() + [stay(36, gallery)], limits)
}

fn is_wet(reading: Reading) -> Bool { reading.water.condensed_on_panel > 0 }

test "a panel that's wetted at customs is in breach until it's dry" {
  found = through_customs(demo.packing())
  [breach] = breaches_of(:condensation, found) else panic("there's one breach")
  expect (breach.first_minute, breach.first_leg) == (1201, 3)
  expect breach.last_minute > 1215 + 30
  expect found.readings.find_last_where(is_wet) == breach.last_minute
  expect not found.readings[..1201].any(is_wet)
}

test "a panel that can't dry is in breach to the end, and can still be opened" {
  found = through_customs(demo.foil_lined())
  expect breaches_of(:condensation, found).any(breach => {
    breach.first_minute <= 1201 and breach.last_minute == 3495 and breach.last_leg == 5
  })

  expect found.readings[3495].water.condensed_on_panel > 10_000_000_000
  expect found.opening is :ready(_)
}

test "a panel that's still wet is opened on time, with a warning" {
  itinerary = ordinary(demo.wetted_at_customs()) + [stop_for(60, gallery)]
  plan = plan_tour(demo.foil_lined(), packed_in, itinerary, limits)
  expect plan.stops == [StopAdvice { ..opens(5, 1335, 1538), is_wet_at_opening: true }]
  expect periods(plan).filter(period => period.0 == :condensation)
    == [(:condensation, 1201, 1565, 3, 5)]
}

test "a cut rest warns of a panel that's wet as it ends" {
  itinerary = ordinary(demo.wetted_at_customs()) + [stop_for(60, gallery, longest: 120)]
  plan = plan_tour(demo.foil_lined(), packed_in, itinerary, limits)
  advice = StopAdvice { ..opens(5, 1335, 1455, cut_short: 83), is_wet_at_opening: true }
  expect plan.stops == [advice] and last_minute(plan) == 1515
}

test "dew that's only on the walls is no breach" {
  legs = [
    Leg { ..stay(1, at_sea_level(-25.0, 70.0)), wind_m_per_s: 8.0 },
    stay(36, at_sea_level(20.0, 50.0)),
  ]
  found = crate.forecast(demo.packing(), packed_in, legs, limits)
  expect found.readings.any(reading => reading.water.condensed > 0)
  expect not found.readings.any(is_wet)
  expect breaches_of(:condensation, found) == []
}

fn miniature(width_mm: Length, height_mm: Length) -> Panel {
  Panel { ..samples.panel, width_mm, height_mm, thickness_mm: 5.0 }
}

test "a dry miniature has no dew on it in a day of frost" {
  (panel, celsius) = each(
    (miniature(30.0, 40.0), -40.0),
    (miniature(10.0, 10.0), -15.0),
    (miniature(100.0, 100.0), -60.0),
  )

  frost = stay(24, Climate { ..packed_in, celsius, humidity_percent: 75.0 })
  found = crate.forecast(Packing { ..demo.packing(), panel }, packed_in, [frost], limits)
  expect breaches_of(:condensation, found).size == 0
  expect not found.readings.any(is_wet)
}

// At -70 °C, a milliliter of air can hold only five nanograms.
test "a stray nanogram in the air of a tiny box is no condensation breach" {
  box = Case {
    width_mm: 12.3,
    height_mm: 12.3,
    depth_mm: 10.0,
    layers: [plywood_layer(6.0)],
    packs: [Pack { ..samples.gel(45.0), dry_grams: 2.0 }],
  }

  packing = Packing { cases: [box], panel: miniature(10.0, 10.0) }
  found = crate.forecast(packing, packed_in, [stay(24, at_sea_level(-70.0, 30.0))], limits)
  expect breaches_of(:condensation, found).size == 0
}
