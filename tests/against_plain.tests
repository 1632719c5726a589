// Compares whole forecasts with a plain model, on crates in which every number is drawn afresh. So
// an input that's ignored, or used in another's place, changes some reading.

import random { Rng }
import ../crate
import ../src/air { Climate }
import ../src/demo
import ../src/draw { between, scaled }
import ../src/journey { Leg, Reading }
import ../src/measure { breaches_of }
import ../src/packing { Block, Case, Layer, Material, Pack, Packing, Panel, Seal }
import ../src/plain { Crate }
import ../src/samples { case_around, nest, plywood_layer }

fn any_material(edit rng: Rng) -> Material {
  Material {
    density: scaled(edit rng, 20.0, 1000.0),
    conductivity: scaled(edit rng, 0.02, 1.0),
    specific_heat: between(edit rng, 800.0, 2000.0),
    vapor_resistance: scaled(edit rng, 2.0, 2000.0),
    buffering: scaled(edit rng, 0.01, 3.0),
    humidity_drift: rng.float(),
  }
}

fn any_pack(edit rng: Rng) -> Pack {
  Pack {
    dry_grams: scaled(edit rng, 10.0, 2000.0),
    buffering: between(edit rng, 2.0, 9.0),
    conditioned_percent: between(edit rng, 10.0, 90.0),
    half_time_minutes: scaled(edit rng, 20.0, 2000.0),
  }
}

fn any_leak(edit rng: Rng, low: F64, high: F64) -> F64 {
  if rng.below(4) == 0 { 0.0 } else { scaled(edit rng, low, high) }
}

fn any_case(edit rng: Rng, contents: Block) -> Case {
  spare_mm = [
    scaled(edit rng, 2.0, 100.0),
    scaled(edit rng, 2.0, 100.0),
    scaled(edit rng, 2.0, 100.0),
  ]
  layers = List.filled_by(1 + rng.below(2), _ => Layer {
    material: any_material(edit rng),
    thickness_mm: scaled(edit rng, 0.5, 30.0),
  })

  Case {
    ..case_around(contents, spare_mm, layers),
    seal: Seal {
      air_changes_per_day: any_leak(edit rng, 1.0, 1000.0),
      liters_per_hour_per_hpa: any_leak(edit rng, 0.01, 100.0),
    },
    packs: List.filled_by(rng.below(3), _ => any_pack(edit rng)),
  }
}

fn any_packing(edit rng: Rng) -> Packing {
  panel = Panel {
    width_mm: between(edit rng, 200.0, 900.0),
    height_mm: between(edit rng, 200.0, 900.0),
    thickness_mm: between(edit rng, 3.0, 30.0),
    wood: any_material(edit rng),
    swelling_ratio: between(edit rng, 0.1, 0.4),
    paint_air_meters: scaled(edit rng, 0.01, 5.0),
    backing_air_meters: scaled(edit rng, 0.001, 1.0),
  }

  cases = nest(panel.block(), 1 + rng.below(3), contents => any_case(edit rng, contents))
  Packing { cases, panel }
}

fn any_climate(edit rng: Rng) -> Climate {
  Climate {
    celsius: between(edit rng, -25.0, 45.0),
    humidity_percent: between(edit rng, 5.0, 99.0),
    pressure_hpa: between(edit rng, 650.0, 1050.0),
  }
}

// The tolerances allow for the readings' rounding, and for the library's whole nanograms.
fn expect_same(reading: Reading, model: Crate) {
  (air_celsius, humidity_percent) = (model.inner_air().celsius, model.humidity_percent())
  expect reading.air_celsius.is_near(air_celsius, 0.001)
  expect reading.humidity_percent.is_near(humidity_percent, 0.005)
  expect reading.pressure_hpa.is_near(model.pressure_hpa(), 0.001)

  // The formula for the dew point has its own tests.
  air = samples.climate(air_celsius, humidity_percent)
  expect reading.dew_point_celsius.is_near(crate.dew_point(air), 0.005)

  celsius = model.panel.map(sheet => model.lumps[sheet.at].celsius).sorted()
  expect reading.coldest_celsius.is_near(celsius[0], 0.001)
  expect reading.warmest_celsius.is_near(celsius[15], 0.001)

  (strains, (swelling, bow)) = (model.strains(), model.swelling_and_bow())
  expect reading.shape.front_percent.is_near(strains[0], 1e-4)
  expect reading.shape.back_percent.is_near(strains[15], 1e-4)
  expect reading.shape.swelling_percent.is_near(swelling, 1e-4)
  expect reading.shape.bow_mm.is_near(bow, 1e-3)

  water = reading.water
  expect_water(water.total, model.lumps.sum(lump => lump.water))
  expect_water(water.through_leaks, model.through_leaks)
  expect_water(water.through_opening, model.through_opening)
  expect_water(water.in_panel, model.panel.sum(sheet => model.lumps[sheet.at].water))
  expect_water(water.in_packs, model.packs.sum(at => model.lumps[at].water))
  expect_water(water.condensed, model.lumps.sum(lump => lump.dew()))
  expect_water(water.condensed_on_panel, model.dew_on_panel())
}

fn expect_water(nanograms: Int, kilograms: F64) {
  expect (F64(nanograms) / 1e12).is_near(kilograms, 1e-8 + 1e-5 * kilograms.abs())
}

test "a forecast's readings are those of a plain model" (seed: u64) {
  var rng = random.new(seed)
  (packing, packed_in) = (any_packing(edit rng), any_climate(edit rng))
  legs = List.filled_by(4, index => Leg {
    minutes: u32(1 + rng.below(20)),
    climate: any_climate(edit rng),
    wind_m_per_s: between(edit rng, 0.0, 15.0),
    is_open: index < 3 and rng.below(4) == 0,
  })

  readings = crate.forecast(packing, packed_in, legs, samples.sample_limits).readings
  var model = Crate(packing, packed_in), minute = 0
  expect_same(readings[0], model)
  for leg in legs {
    for _ in 0..leg.minutes {
      model.step(leg)
      minute += 1
      expect_same(readings[minute], model)
    }
  }
}

// Returns a small oak panel, in a wrap or a box that has from a milliliter of air to a liter.
fn any_miniature(edit rng: Rng) -> Packing {
  panel = Panel {
    ..samples.panel,
    width_mm: scaled(edit rng, 10.0, 100.0),
    height_mm: scaled(edit rng, 10.0, 100.0),
    thickness_mm: between(edit rng, 2.0, 6.0),
  }

  gap_mm = scaled(edit rng, 1.0, 20.0)
  var case = demo.wrap(panel.block(), gap_mm, max(gap_mm, 4.0))
  if rng.below(2) == 0 { case.layers = [plywood_layer(between(edit rng, 1.0, 6.0))] }
  if rng.below(2) == 0 {
    case.packs = [Pack { ..any_pack(edit rng), dry_grams: scaled(edit rng, 1.0, 50.0) }]
  }

  Packing { cases: [case], panel }
}

fn any_frost(edit rng: Rng) -> Climate {
  Climate { ..any_climate(edit rng), celsius: between(edit rng, -70.0, 0.0) }
}

// The plain model keeps its water in floats, so it has no stray nanograms.
test "however little vapor there is, a panel is in breach if it's wet, and not if it's dry" (
  seed: u64,
) {
  var rng = random.new(seed)
  (packing, packed_in) = (any_miniature(edit rng), any_frost(edit rng))
  legs = List.filled_by(3, index => Leg {
    minutes: u32(1 + rng.below(40)),
    climate: any_frost(edit rng),
    is_open: index == 1 and rng.below(3) == 0,
  })

  found = crate.forecast(packing, packed_in, legs, samples.sample_limits)
  wettings = breaches_of(:condensation, found)
  var model = Crate(packing, packed_in), minute = 0
  for leg in legs {
    for _ in 0..leg.minutes {
      model.step(leg)
      minute += 1
      reading = found.readings[minute]
      is_wet = reading.water.condensed_on_panel > 0
      is_in_breach = wettings.any(breach => breach.first_minute <= minute <= breach.last_minute)

      // Rounding can move a nanogram a minute, so either answer will do near the edge.
      if 1e12 * model.dew_on_panel() > F64(minute) + 2.0 { expect is_wet and is_in_breach }
      air = samples.climate(model.inner_air().celsius, model.humidity_percent())
      if model.dew_on_panel() == 0.0 and reading.coldest_celsius > crate.dew_point(air) + 1.0 {
        expect not is_wet and not is_in_breach
      }
    }
  }
}
