import ./samples

test "a case's air is what its contents leave" {
  packing = samples.double_crate()
  expect (packing.air_volume(0) - (0.66 * 0.86 * 0.16 - 0.618 * 0.818 * 0.118)).abs() < 1e-12
  expect (packing.air_volume(1) - (0.048 - 0.0035)).abs() < 1e-12
  expect packing.find_overfull() is none
}

test "the case that's too small is named" {
  var packing = samples.double_crate()
  packing.panel.height_mm = 801.0
  expect packing.find_overfull() == 1
  packing.cases[0].depth_mm = 117.0
  expect packing.find_overfull() == 0
}

test "contents may touch the sides, as long as some air is left" {
  var packing = samples.double_crate()
  (packing.cases[0].width_mm, packing.cases[0].height_mm) = (618.0, 818.0)
  expect packing.find_overfull() is none
  packing.cases[0].depth_mm = 118.0
  expect packing.find_overfull() == 0
}

test "each side has to fit, to well under a micron" {
  var packing = samples.foil_bag()
  (side, over) = (each(0..3), each(0.0, 0.0001))
  if side == 0 { packing.panel.width_mm = 600.0 + over }
  if side == 1 { packing.panel.height_mm = 800.0 + over }
  if side == 2 { packing.panel.thickness_mm = 100.0 + over }
  expect (packing.find_overfull() is none) == (over == 0.0)
}

test "a milliliter of air is enough, and less isn't" {
  var packing = samples.foil_bag()
  (packing.panel.width_mm, packing.panel.height_mm) = (600.0, 800.0)
  milliliters = each(0.99, 1.01)
  packing.panel.thickness_mm = 100.0 - 1000.0 * milliliters / (600.0 * 800.0)
  expect (packing.find_overfull() is none) == (milliliters > 1.0)
}
