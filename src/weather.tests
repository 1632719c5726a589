// These compare the model with textbook solutions, in crates that are simple enough to have one.

import math { pi }
import ./packing { Layer, Material }
import ./samples { apron, gallery, stay }

fn last_reading(packing: Packing, legs: [Leg]) -> Reading {
  travel(packing, gallery, legs).last() else panic("there's always a reading")
}

test "there's a reading for packing and for each minute, marked with its leg" {
  legs = [Leg { minutes: 2, climate: apron }, Leg { minutes: 1, climate: gallery }]
  expect travel(samples.foil_bag(), gallery, legs).map(reading => reading.leg) == [0, 0, 0, 1]
}

test "a metal panel behind weightless insulation cools by Newton's law" {
  var packing = samples.foil_bag()
  packing.panel.wood = samples.foil
  fluff = Material { ..samples.foam, density: 1.0, specific_heat: 100.0 }
  packing.cases[0].layers = [Layer { material: fluff, thickness_mm: 10.0 }]

  // The outer film, the wall, the inner film and the panel's film are in series.
  resistance = 1.0 / (8.0 * 1.3624) + 0.01 / (0.035 * 1.3) + 1.0 / (8.0 * 1.24) + 1.0 / (8.0 * 0.7)
  time_constant = resistance * 0.0035 * 2700.0 * 900.0
  hours = each(1, 2, 6)
  expected = -10.0 + 30.0 * (-3600.0 * F64(hours) / time_constant).exp()
  expect (last_reading(packing, [stay(u16(hours), apron)]).coldest_celsius - expected).abs() < 0.15
}

test "the middle of a thick panel cools by Fourier's series" {
  var packing = samples.foil_bag()
  packing.panel.thickness_mm = 90.0
  packing.panel.wood.conductivity = 0.005

  diffusivity = 0.005 / (650.0 * 1700.0)

  // The films on the panel and on both sides of the bag act like more wood on each face.
  depth = 0.09 + 2.0 * 0.005 * (1.0 + 2.0 * 0.7 / 1.24) / 8.0
  left = 4.0 / pi * (-pi * pi * diffusivity * 72.0 * 3600.0 / (depth * depth)).exp()
  middle = last_reading(packing, [stay(72, apron)]).warmest_celsius
  expect (middle - (-10.0 + 30.0 * left)).abs() < 0.1
}

test "insulation slows the cold, and wind hastens it" {
  calm = [stay(2, apron)]
  windy = [Leg { ..stay(2, apron), wind_m_per_s: 10.0 }]
  crated = last_reading(samples.insulated_crate(), calm).coldest_celsius
  expect last_reading(samples.foil_bag(), calm).coldest_celsius < crated
  expect last_reading(samples.insulated_crate(), windy).coldest_celsius < crated
  expect last_reading(samples.double_crate(), calm).coldest_celsius > crated
}

test "the panel goes on cooling after the crate has come indoors" {
  readings = travel(samples.double_crate(), gallery, [stay(3, apron), stay(6, gallery)])
  expect (readings.find_min_by(reading => reading.coldest_celsius) else 0) > 4 * 60
}
