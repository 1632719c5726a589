import ./src/samples { gallery, stay }

test "a journey that can't be made is refused" {
  var packing = samples.double_crate()
  expect forecast(packing, gallery, []) fails :no_legs
  packing.panel.width_mm = 601.0
  expect forecast(packing, gallery, [stay(1, gallery)]) fails :overfull(1)
}
