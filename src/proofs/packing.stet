// Shows that checking a fit in meters gives the answer that millimeters would.

part of packing

// Says that two lengths are the same but for rounding, or else are both too long for any case.
spec fn is_same_length(meters: F64, mm: F64) -> Bool {
  (0.0 <= mm <= 1e5 and 0.0 <= meters <= 101.0 and (1000.0 * meters - mm).abs() <= 1e-10)
    or (mm > 30_000.0 and meters > 30.0)
}

spec fn is_same_block(meters: Block, mm: Block) -> Bool {
  is_same_length(meters.width, mm.width)
    and is_same_length(meters.height, mm.height)
    and is_same_length(meters.depth, mm.depth)
}

proof fn contents_agree(packing: Packing, index: Size) {
  require index < packing.cases.size
  claim is_same_block(packing.contents(index), packing.contents_mm(index))

  if packing.cases.get(index + 1) is some(inner) {
    wall_is_a_length(inner.layers)
    wall_mm = inner.layers.sum(layer => layer.thickness_mm)
    outsides_agree(inner.width_mm, wall_mm)
    outsides_agree(inner.height_mm, wall_mm)
    outsides_agree(inner.depth_mm, wall_mm)
  } else {
    lengths_agree(packing.panel.width_mm)
    lengths_agree(packing.panel.height_mm)
    lengths_agree(packing.panel.thickness_mm)
  }
}

proof fn wall_is_a_length(layers: [Layer]) {
  claim layers.sum(layer => layer.thickness_mm) >= 0.0

  if not layers.is_empty() { wall_is_a_length(layers[..layers.size - 1]) }
}

proof fn lengths_agree(mm: F64) {
  require 0.0 <= mm <= 20_000.0
  claim is_same_length(mm / 1000.0, mm)
}

proof fn outsides_agree(inside_mm: Length, wall_mm: F64) {
  require wall_mm >= 0.0
  claim is_same_length(
    inside_mm / 1000.0 + 2.0 * (wall_mm / 1000.0),
    inside_mm + 2.0 * wall_mm,
  ) by {
    cases wall_mm <= 20_000.0
  }
}

proof fn fit_agrees(case: Case, meters: Block, mm: Block) {
  require is_same_block(meters, mm)
  claim if case.holds(meters) {
    case.holds_mm(mm, :lenient)
  } else {
    not case.holds_mm(mm, :strict)
  }

  sides_agree(case.width_mm, meters.width, mm.width)
  sides_agree(case.height_mm, meters.height, mm.height)
  sides_agree(case.depth_mm, meters.depth, mm.depth)
  if mm.width <= 20_001.0 and mm.height <= 20_001.0 and mm.depth <= 20_001.0 {
    air_agrees(case, meters, mm)
  }
}

proof fn sides_agree(space_mm: Length, meters: F64, mm: F64) {
  require is_same_length(meters, mm)
  claim if meters <= space_mm / 1000.0 + 2.0 * rounding_meters {
    mm <= space_mm + 1e-5 and mm <= 20_001.0
  } else {
    mm > space_mm - 1e-5
  }

  claim if mm <= space_mm - 1e-5 { mm <= 20_001.0 }
}

proof fn air_agrees(case: Case, meters: Block, mm: Block) {
  require is_same_block(meters, mm),
    mm.width <= 20_001.0,
    mm.height <= 20_001.0,
    mm.depth <= 20_001.0

  spec air_mm3 = case.width_mm * case.height_mm * case.depth_mm - mm.width * mm.height * mm.depth
  claim if case.inside().volume() - meters.volume() >= min_air_volume {
    air_mm3 >= 999.0
  } else {
    air_mm3 < 1001.0
  }

  prove (1e9 * meters.volume() - mm.width * mm.height * mm.depth).abs() <= 0.3
  prove (1e9 * case.inside().volume() - case.width_mm * case.height_mm * case.depth_mm).abs() <= 0.3
}
