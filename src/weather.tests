// These compare the model with textbook solutions, in crates that are simple enough to have one.

import math { pi }
import ./packing { AirMeters, Layer, Material, Pack, Packing, Seal, VaporResistance }
import ./samples { climate, indoors, opened, outdoors, stay }

fn last_reading(packing: Packing, legs: [Leg]) -> Reading {
  travel(Mesh(packing), indoors, legs).last() else panic("there's always a reading")
}

test "there's a reading for packing and for each minute, marked with its leg" {
  legs = [Leg { minutes: 2, climate: outdoors }, Leg { minutes: 1, climate: indoors }]
  expect travel(Mesh(samples.foil_bag()), indoors, legs).map(reading => reading.leg) == [0, 0, 0, 1]
}

test "a crate starts in the climate that it was packed in, and stays there" {
  (celsius, percent, hpa) = each((12.0, 35.0, 900.0), (28.0, 65.0, 1030.0))
  room = Climate { celsius, humidity_percent: percent, pressure_hpa: hpa }
  var packing = samples.double_crate()
  for edit case in packing.cases {
    case.seal = Seal { air_changes_per_day: 5.0, liters_per_hour_per_hpa: 5.0 }
  }

  // The panel is 2,275 g of oak, which holds 0.18% of its weight for each point at 20 °C.
  grams = 2275.0 * 0.0018 * percent * (0.35 / 50.0 * (20.0 - celsius)).exp()
  for reading in travel(Mesh(packing), room, [stay(1, room)]) {
    expect (reading.air_celsius, reading.humidity_percent) == (celsius, percent)
    expect (reading.coldest_celsius, reading.warmest_celsius) == (celsius, celsius)
    expect reading.pressure_hpa == hpa
      and reading.dew_point_celsius.is_near(room.dew_point(), 0.001)
    expect (reading.hourly_swing_degrees, reading.daily_swing_percent) == (0.0, 0.0)
    expect reading.shape == samples.calm_reading.shape
    expect (F64(reading.water.in_panel) / 1e9).is_near(grams, 0.1)
  }
}

test "a metal panel behind weightless insulation cools by Newton's law" {
  var packing = samples.foil_bag()
  packing.panel.wood = samples.foil
  fluff = Material { ..samples.foam, density: 1.0, specific_heat: 100.0 }
  packing.cases[0].layers = [Layer { material: fluff, thickness_mm: 10.0 }]

  // Langmuir's shape factor for a box counts its 6 meters of edges, and its 8 corners.
  wall = 0.035 * (1.24 / 0.01 + 0.54 * 6.0 + 8.0 * 0.15 * 0.01)

  // The outer film, the wall, the inner film and the panel's film are in series.
  resistance = 1.0 / (8.0 * 1.3624) + 1.0 / wall + 1.0 / (8.0 * 1.24) + 1.0 / (8.0 * 0.7)
  time_constant = resistance * 0.0035 * 2700.0 * 900.0
  hours = each(1, 2, 6)
  expected = -10.0 + 30.0 * (-3600.0 * F64(hours) / time_constant).exp()
  expect (last_reading(packing, [stay(u16(hours), outdoors)]).coldest_celsius - expected).abs()
    < 0.15
}

test "the middle of a thick panel cools by Fourier's series" {
  var packing = samples.foil_bag()
  packing.panel.thickness_mm = 90.0
  packing.panel.wood.conductivity = 0.005

  diffusivity = 0.005 / (650.0 * 1700.0)

  // The films on the panel and on both sides of the bag act like more wood on each face.
  depth = 0.09 + 2.0 * 0.005 * (1.0 + 2.0 * 0.7 / 1.24) / 8.0
  left = 4.0 / pi * (-pi * pi * diffusivity * 72.0 * 3600.0 / (depth * depth)).exp()
  middle = last_reading(packing, [stay(72, outdoors)]).warmest_celsius
  expect (middle - (-10.0 + 30.0 * left)).abs() < 0.1
}

test "a thick panel's face leads its middle, whether it cools or warms" {
  var packing = samples.foil_bag()
  packing.panel.thickness_mm = 90.0
  packing.panel.wood.conductivity = 0.005
  change = each(-30.0, 30.0)
  reading = last_reading(packing, [stay(72, climate(20.0 + change, 50.0))])

  // As above. The first slice is 0.86 mm thick, so its middle is 0.43 mm under the face.
  films = 0.005 * (1.0 + 2.0 * 0.7 / 1.24) / 8.0
  depth = 0.09 + 2.0 * films
  left = 4.0 / pi * (-pi * pi * 0.005 / (650.0 * 1700.0) * 72.0 * 3600.0 / (depth * depth)).exp()
  middle = 20.0 + change * (1.0 - left)
  face = 20.0 + change * (1.0 - left * (pi * (films + 0.00043) / depth).sin())
  expect reading.coldest_celsius.is_near(min(face, middle), 0.1)
  expect reading.warmest_celsius.is_near(max(face, middle), 0.1)
}

test "each m/s of wind adds 4 W/(m²·K) to the outer film, as in ISO 6946" {
  var packing = samples.foil_bag()
  (packing.panel.wood, packing.panel.thickness_mm) = (samples.foil, 50.0)
  wind = each(0.0, 1.0, 10.0)
  reading = last_reading(packing, [Leg { ..stay(3, outdoors), wind_m_per_s: wind }])

  resistance = 1.0 / ((8.0 + 4.0 * wind) * 1.24) + 1.0 / (8.0 * 1.24) + 1.0 / (8.0 * 0.7)
  time_constant = resistance * 0.0175 * 2700.0 * 900.0
  expected = -10.0 + 30.0 * (-3.0 * 3600.0 / time_constant).exp()
  expect reading.coldest_celsius.is_near(expected, 0.05)
}

test "insulation slows the cold, and wind hastens it" {
  calm = [stay(2, outdoors)]
  windy = [Leg { ..stay(2, outdoors), wind_m_per_s: 10.0 }]
  crated = last_reading(samples.insulated_crate(), calm).coldest_celsius
  expect last_reading(samples.foil_bag(), calm).coldest_celsius < crated
  expect last_reading(samples.insulated_crate(), windy).coldest_celsius < crated
  expect last_reading(samples.double_crate(), calm).coldest_celsius > crated
}

test "the panel goes on cooling after the crate has come indoors" {
  readings = travel(Mesh(samples.double_crate()), indoors, [stay(3, outdoors), stay(6, indoors)])
  expect (readings.find_min_by(reading => reading.coldest_celsius) else 0) > 4 * 60
}

// A bag in which nothing absorbs water.
fn bag_of_air() -> Packing {
  var packing = samples.foil_bag()
  packing.panel.wood = samples.foil
  packing
}

test "air by itself gets damper as it cools" {
  // Air at 20 °C and 50% has 8.65 g/m³ of water, and at 12 °C it could hold 10.67.
  reading = last_reading(bag_of_air(), [stay(24, climate(12.0, 0.0))])
  expect (reading.humidity_percent - 100.0 * 8.65 / 10.67).abs() < 0.2
  expect reading.water.condensed == 0
}

test "air that's cooled past its dew point sheds dew, and takes it back when it warms" {
  // At 0 °C air can hold 4.85 g/m³, and the bag has 48 liters if the panel's pores are counted.
  cold = last_reading(bag_of_air(), [stay(24, climate(0.0, 0.0))])
  expect cold.humidity_percent == 100.0
  expect (F64(cold.water.condensed) / 1e9 - 0.048 * (8.65 - 4.85)).abs() < 0.002

  warm = last_reading(bag_of_air(), [stay(24, climate(0.0, 0.0)), stay(24, indoors)])
  expect warm.water.condensed == 0 and (warm.humidity_percent - 50.0).abs() < 0.05
}

test "air around wood gets drier as it cools" {
  var packing = samples.insulated_crate()
  packing.cases[0].layers.push(Layer { material: samples.foil, thickness_mm: 0.01 })
  reading = last_reading(packing, [stay(72, climate(10.0, 90.0))])
  expect (reading.humidity_percent - (50.0 - 10.0 * 0.35)).abs() < 0.3
}

test "a cold wall draws water out of a warm panel" {
  readings = travel(Mesh(samples.foil_bag()), indoors, [Leg { minutes: 10, climate: outdoors }])
  expect readings[10].water.in_panel < readings[0].water.in_panel
  expect readings[10].water.condensed > 0
  expect readings[10].water.total == readings[0].water.total
}

test "two packs meet halfway, at the pace of their half time" {
  var packing = bag_of_air()
  packing.cases[0].packs = [samples.gel(30.0), samples.gel(70.0)]
  minutes = each(240, 600)
  for edit pack in packing.cases[0].packs { pack.half_time_minutes = F64(minutes) }
  var weather = Weather(Mesh(packing), indoors)
  for _ in 0..minutes { weather.step(stay(4, indoors)) }

  dry = weather.mesh.cells.find_where(cell => cell.part == :pack) else panic("there are packs")
  expect (weather.humidity(dry) - 0.4).abs() < 0.001
  expect (weather.humidity(dry + 1) - 0.6).abs() < 0.001
}

test "a dry pack and a panel share their water by how much each absorbs" {
  var packing = samples.foil_bag()
  packing.panel.thickness_mm = 1.0
  packing.cases[0].packs = [samples.gel(30.0)]
  readings = travel(Mesh(packing), indoors, [stay(48, indoors)])

  // These are the grams that each takes up for one point of humidity.
  (panel, air, pack) = (0.2275 * 1.8, 0.048 * 0.173, 4.0)
  settled = (50.0 * (panel + air) + 30.0 * pack) / (panel + air + pack)
  expect (readings[48 * 60].humidity_percent - settled).abs() < 0.01
  expect (F64(readings[48 * 60].water.in_packs) / 1e9 - pack * settled).abs() < 0.05
}

test "a pack steadies the humidity in a bag that cools" {
  var packing = bag_of_air()
  packing.cases[0].packs = [samples.gel(50.0)]
  readings = travel(Mesh(packing), indoors, [stay(12, climate(10.0, 50.0))])
  expect readings.all(reading => (reading.humidity_percent - 50.0).abs() < 25.0)
  expect (readings[12 * 60].humidity_percent - 50.0).abs() < 0.2
}

test "a leaky bag drifts to the outside humidity at the rate of its air changes" {
  var packing = bag_of_air()
  packing.cases[0].seal = Seal { air_changes_per_day: 2.0 }
  outside = each(10.0, 90.0)
  reading = last_reading(packing, [stay(12, climate(20.0, outside))])
  expected = outside + (50.0 - outside) * (-1.0).exp()
  expect (reading.humidity_percent - expected).abs() < 0.05

  grams = 0.0445 * 17.3 * (expected - 50.0) / 100.0
  expect (F64(reading.water.through_leaks) / 1e9 - grams).abs() < 0.001
}

fn bag_in_a_bag(extra_mm: F64) -> Packing {
  var packing = bag_of_air()
  var outer = packing.cases[0]
  outer.width_mm += extra_mm
  outer.height_mm += extra_mm
  outer.depth_mm += extra_mm
  packing.cases.insert(0, outer)
  packing
}

test "a leak reaches the panel only if every case around it leaks" {
  var packing = bag_in_a_bag(100.0)
  (outer_changes, inner_changes) = (each(0.0, 50.0), each(0.0, 50.0))
  packing.cases[0].seal = Seal { air_changes_per_day: outer_changes }
  packing.cases[1].seal = Seal { air_changes_per_day: inner_changes }
  reading = last_reading(packing, [stay(12, climate(20.0, 90.0))])

  // The inner foil is like 10 km of still air, so about a milligram seeps through it.
  expected = if outer_changes == 0.0 { 50.0 } else if inner_changes == 0.0 { 50.12 } else { 90.0 }
  expect (reading.humidity_percent - expected).abs() < 0.01
  expect (reading.water.through_leaks > 0) == (outer_changes > 0.0)
}

const cabin = Climate { ..indoors, pressure_hpa: 750.0 }

test "a flight swaps a quarter of the air for the destination's" {
  // The gap between two bags holds a tiny part of the air that passes through it.
  var packing = each(bag_of_air(), bag_in_a_bag(0.1))
  packing.panel.thickness_mm = 0.1
  for edit case in packing.cases { case.seal = Seal { liters_per_hour_per_hpa: 100.0 } }
  readings = travel(Mesh(packing), indoors, [stay(1, cabin), stay(1, climate(20.0, 90.0))])

  expect readings[60].pressure_hpa == 750.0 and readings[120].pressure_hpa == 1000.0
  expect (readings[60].humidity_percent - 37.5).abs() < 0.05
  expect (readings[120].humidity_percent - (37.5 + 90.0 / 4.0)).abs() < 0.1
}

test "a slow leak lets the pressure down at its own pace" {
  var packing = bag_of_air()
  packing.cases[0].seal = Seal { liters_per_hour_per_hpa: 0.0445 / 3.0 }  // For a lag of 4 hours.
  reading = last_reading(packing, [stay(4, cabin)])
  expect (reading.pressure_hpa - (750.0 + 250.0 * (-1.0).exp())).abs() < 0.3
}

test "damp air keeps its vapor as it's pushed inward, however far the outside pressure has risen" {
  var packing = bag_in_a_bag(100.0)
  packing.cases[0].seal = Seal { liters_per_hour_per_hpa: 0.03 }
  packing.cases[1].seal = Seal { liters_per_hour_per_hpa: 100.0 }
  mountain = Climate { celsius: 20.0, humidity_percent: 80.0, pressure_hpa: 500.0 }
  reading = travel(Mesh(packing), mountain, [stay(1, climate(20.0, 0.0))])[60]

  // Dry air flushes the gap's 78 liters into the inner bag's 44.5.
  flushed = 1.0 - (reading.pressure_hpa / 500.0).pow(-44.5 / 78.0)
  expect reading.humidity_percent.is_near(80.0 * (1.0 + flushed * 78.0 / 44.5), 0.1)
}

test "an airtight bag's pressure follows only its temperature" {
  reading = last_reading(bag_of_air(), [stay(24, Climate { ..cabin, celsius: 30.0 })])
  expect (reading.pressure_hpa - 1000.0 * 303.15 / 293.15).abs() < 0.01
  expect reading.water.through_leaks == 0
}

test "a bag breathes in as it cools" {
  var packing = bag_of_air()
  packing.cases[0].seal = Seal { liters_per_hour_per_hpa: 100.0 }
  reading = last_reading(packing, [stay(24, climate(12.0, 50.0))])

  // The air shrinks by 8 parts in 293, and what comes in has 5.33 g/m³ of water.
  expect (F64(reading.water.through_leaks) / 1e9 - 0.0445 * 8.0 / 293.15 * 5.33).abs() < 0.0001
}

fn drafty_bag() -> Packing {
  var packing = samples.foil_bag()
  packing.cases[0].seal = Seal { air_changes_per_day: 1e6 }
  packing
}

test "a bare panel swells by Fourier's series, and stays flat" {
  var packing = drafty_bag()
  packing.panel.paint_air_meters = 0.0
  hours = each(24, 48, 120)
  shape = last_reading(packing, [stay(u16(hours), climate(20.0, 70.0))]).shape

  // The film on each face is like 0.2 mm more of wood.
  diffusivity = 2e-10 / 50.0 * 2333.0 / (650.0 * 0.18)
  age = pi * pi * diffusivity * F64(hours) * 3600.0 / (0.0104 * 0.0104)
  left = [1.0, 3.0, 5.0].sum(n => {
    8.0 / (n * pi).powi(2) * (10.4 / 10.0) * (n * pi * 0.2 / 10.4).cos() * (-n * n * age).exp()
  })

  settled = 20.0 * 0.18 * 0.2
  expect (shape.swelling_percent / settled - (1.0 - left)).abs() < 0.01
  expect shape.bow_mm == 0.0
}

test "a porous panel swells at the pace of its two coatings" {
  var packing = drafty_bag()
  (paint, backing, ratio) = each((2.0, 0.5, 0.35), (1.0, 3.0, 0.1))
  edit panel = packing.panel
  (panel.thickness_mm, panel.wood.vapor_resistance) = (1.0, 1.0)
  (panel.paint_air_meters, panel.backing_air_meters, panel.swelling_ratio) = (paint, backing, ratio)
  shape = last_reading(packing, [stay(24, climate(20.0, 70.0))]).shape

  // These are for a square meter, in kg for each pascal. Each face also has its film of air.
  capacity = 0.65 * 0.18 / 2333.0
  per_second = 2e-10 / (paint + 0.01) + 2e-10 / (backing + 0.01)
  reached = 1.0 - (-24.0 * 3600.0 * per_second / capacity).exp()
  expect (shape.swelling_percent / (20.0 * 0.18 * ratio)).is_near(reached, 0.001)
}

test "dew on the panel doesn't swell it past saturation" {
  var packing = samples.foil_bag()
  edit panel = packing.panel
  panel.wood = Material { ..samples.oak, density: 5000.0, buffering: 0.01, humidity_drift: 0.0 }
  (panel.thickness_mm, panel.wood.vapor_resistance) = (50.0, 1.0)
  reading = travel(Mesh(packing), climate(0.0, 50.0), [opened(1, climate(30.0, 90.0))])[60]

  // The porous back has dew on it and in it, but its wood has only gone from 50% to 100%.
  expect reading.water.condensed > 1_000_000_000
  expect reading.shape.back_percent.is_near(0.2 * 0.001 * 50.0, 0.0001)
}

test "dew inside the wood counts as the panel's" {
  var packing = bag_of_air()
  packing.cases[0].packs = [Pack { ..samples.gel(0.0), half_time_minutes: 1.0 }]
  reading = last_reading(packing, [stay(24, climate(0.0, 0.0))])

  // The pack dries the bag, but the metal panel's 3.5 liters of pores keep their 8.65 g/m³, of
  // which 4.85 can stay as vapor.
  expect (F64(reading.water.condensed_on_panel) / 1e9).is_near(0.0035 * (8.65 - 4.85), 0.0005)
}

// It absorbs nothing, and is too heavy to warm up.
fn cold_slab(vapor_resistance: VaporResistance) -> Material {
  Material { ..samples.foil, density: 25_000.0, specific_heat: 10_000.0, vapor_resistance }
}

test "every cold face gathers dew at the pace of its film of air, whatever it's made of" (
  outer: VaporResistance,
  inner: VaporResistance,
  wood: VaporResistance,
  paint: AirMeters,
  backing: AirMeters,
) {
  var packing = bag_in_a_bag(200.0)
  packing.cases[0].layers = [Layer { material: cold_slab(outer), thickness_mm: 50.0 }]
  packing.cases[1].layers = [Layer { material: cold_slab(inner), thickness_mm: 50.0 }]
  edit panel = packing.panel
  (panel.wood, panel.thickness_mm) = (cold_slab(wood), 50.0)
  (panel.paint_air_meters, panel.backing_air_meters) = (paint, backing)
  legs = [Leg { minutes: 5, climate: climate(20.0, 80.0), is_open: true }]
  reading = travel(Mesh(packing), climate(0.0, 100.0), legs)[5]

  // These are the outer case's inside, and both sides of the inner case and of the panel. The room
  // has 1,867 Pa of vapor, and a wet face at 0 °C has 611.
  square_meters = 2.68 + 1.9 + 1.24 + 2.0 * 0.35
  grams = 1000.0 * square_meters * 2e-10 / 0.01 * (1867.0 - 611.0) * 300.0
  expect (F64(reading.water.condensed) / 1e9 / grams).is_near(1.0, 0.01)

  panel_grams = grams * 2.0 * 0.35 / square_meters
  expect (F64(reading.water.condensed_on_panel) / 1e9 / panel_grams).is_near(1.0, 0.01)
}

test "a painted panel bows in dry air, and flattens as its front catches up" {
  readings = travel(Mesh(drafty_bag()), indoors, [stay(20 * 24, climate(20.0, 30.0))])
  (early, late) = (readings[24 * 60].shape, readings[20 * 24 * 60].shape)
  expect early.back_percent < early.swelling_percent < early.front_percent < 0.0
  expect early.bow_mm > 5.0 * late.bow_mm > 0.0
  expect late.swelling_percent < 3.0 * early.swelling_percent
}

test "opening lets the room's air in, and closing shuts it in" {
  shed = Climate { celsius: 25.0, humidity_percent: 70.0, pressure_hpa: 900.0 }
  legs = [stay(1, shed), opened(1, shed), stay(1, indoors)]
  readings = travel(Mesh(samples.double_crate()), indoors, legs)
  (before, during, after) = (readings[60], readings[61], readings[180])

  expect before.air_celsius < 21.0 and before.water.through_opening == 0
  expect (during.air_celsius - 25.0).abs() < 0.01 and (during.humidity_percent - 70.0).abs() < 0.01
  expect (during.pressure_hpa - 900.0).abs() < 0.01 and after.pressure_hpa < 900.0
  expect after.water.through_opening == readings[120].water.through_opening > 0
  expect after.water.total == before.water.total + after.water.through_opening
  expect after.water.through_leaks == 0 and after.shape.swelling_percent > 0.0
}

test "opening lets the room's air into every case" {
  var packing = bag_in_a_bag(100.0)
  packing.cases.insert(0, bag_in_a_bag(200.0).cases[0])
  packing.cases[each(0..3)].packs = [samples.gel(50.0)]
  reading = last_reading(packing, [opened(4, climate(20.0, 90.0))])

  // Wherever the pack lies, one half time takes it from 50% to 70%, at 4 g for each point.
  expect (F64(reading.water.in_packs) / 1e9 / 4.0).is_near(70.0, 0.05)
}

test "each swing is the range of the air's own readings, over the last hour or day" {
  shed = climate(30.0, 80.0)
  legs = [stay(5, outdoors), stay(9, shed), opened(1, climate(15.0, 20.0)), stay(30, indoors)]
  readings = travel(Mesh(samples.double_crate()), climate(18.0, 45.0), legs)
  for minute, reading in readings {
    hour = readings[max(minute - 60, 0)..minute + 1].map(earlier => earlier.air_celsius)
    day = readings[max(minute - 1440, 0)..minute + 1].map(earlier => earlier.humidity_percent)

    // A swing and both of its ends are rounded separately.
    expect reading.hourly_swing_degrees.is_near(range_of(hour), 0.0015)
    expect reading.daily_swing_percent.is_near(range_of(day), 0.0015)
  }
}

fn range_of(values: [F64]) -> F64 {
  (values.max() else F64.nan()) - (values.min() else F64.nan())
}
