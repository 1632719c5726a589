import ./src/samples { gallery, stay }

test "a journey that can't be made is refused" {
  var packing = samples.double_crate()
  expect forecast(packing, gallery, []) fails :no_legs
  packing.panel.width_mm = 601.0
  expect forecast(packing, gallery, [stay(1, gallery)]) fails :overfull(1)
}

test "a crate with too much water to count is refused" {
  var packing = samples.insulated_crate()
  edit case = packing.cases[0]
  (case.width_mm, case.height_mm, case.depth_mm) = (20_000.0, 20_000.0, 20_000.0)
  case.layers[0].thickness_mm = 1000.0
  expect forecast(packing, gallery, [stay(1, gallery)]) fails :too_large
}
