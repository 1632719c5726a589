import ./mesh { Mesh }
import ./samples

// Returns the sample panel's shape when each half has gained these points of moisture content.
fn shape_of_halves(front: F64, back: F64) -> Shape {
  slices = Mesh(samples.foil_bag()).panel_slices
  gained = List.filled_by(slices.size, at => {
    points = if at < slices.size / 2 { front } else { back }
    points / 100.0 * slices[at].kilograms() * 1e12
  })

  shape(samples.panel, slices, gained)
}

test "a panel that's evenly damp swells and stays flat" {
  expect shape_of_halves(2.0, 2.0)
    == Shape { swelling_percent: 0.4, front_percent: 0.4, back_percent: 0.4, bow_mm: 0.0 }
}

test "a dry back bows the paint outward, as Timoshenko's bimetal strip does" {
  // The strip's curvature is 1.5 times the difference in strain, over its thickness.
  curvature = 1.5 * 0.002 / 0.01
  dried = shape_of_halves(0.0, -1.0)
  expect (dried.bow_mm - 1000.0 * curvature * 0.5 * 0.5 / 8.0).abs() < 1e-4
  expect (dried.swelling_percent, dried.front_percent, dried.back_percent) == (-0.1, 0.0, -0.2)
}

test "the shape follows the panel's own wood and size" {
  var packing = samples.foil_bag()
  edit panel = packing.panel
  (panel.swelling_ratio, panel.width_mm, panel.thickness_mm) = (0.35, 300.0, 25.0)
  slices = Mesh(packing).panel_slices

  // The front half gains one point of moisture content.
  gained = List.filled_by(16, at => if at < 8 { 0.01 * slices[at].kilograms() * 1e12 } else { 0.0 })
  damp = shape(packing.panel, slices, gained)
  expect (damp.swelling_percent, damp.front_percent, damp.back_percent) == (0.175, 0.35, 0.0)
  expect damp.bow_mm.is_near(1000.0 * (1.5 * 0.0035 / 0.025) * 0.3 * 0.3 / 8.0, 1e-4)
}
