// Materials, crates and climates that the tests share. The materials and the panel are the demo's
// too, and ./demo has the rest of its loan, under names that aren't used here.

import ./air { Celsius, Climate, Percent }
import ./breaches { Limits }
import ./journey { Leg, Reading, Water }
import ./packing { Block, Case, Layer, Material, Pack, Packing, Panel, Seal, Thickness }
import ./swelling { Shape }

pub const oak = Material {
  density: 650.0,
  conductivity: 0.17,
  specific_heat: 1700.0,
  vapor_resistance: 50.0,
  buffering: 1.8,
  humidity_drift: 0.35,
}

pub const plywood = Material {
  ..oak,
  density: 550.0,
  conductivity: 0.13,
  specific_heat: 1600.0,
  vapor_resistance: 150.0,
  buffering: 1.6,
}

pub const foam = Material {
  density: 30.0,
  conductivity: 0.035,
  specific_heat: 1400.0,
  vapor_resistance: 60.0,
  buffering: 0.0,
  humidity_drift: 0.0,
}

pub const foil = Material {
  ..foam,
  density: 2700.0,
  conductivity: 200.0,
  specific_heat: 900.0,
  vapor_resistance: 1e9,
}

pub const polythene = Material {
  ..foam,
  density: 930.0,
  conductivity: 0.35,
  specific_heat: 2000.0,
  vapor_resistance: 1e5,
}

pub fn plywood_layer(thickness_mm: Thickness) -> Layer { Layer { material: plywood, thickness_mm } }

pub fn foam_layer(thickness_mm: Thickness) -> Layer { Layer { material: foam, thickness_mm } }

pub const panel = Panel {
  width_mm: 500.0,
  height_mm: 700.0,
  thickness_mm: 10.0,
  wood: oak,
  swelling_ratio: 0.2,
  paint_air_meters: 2.0,
  backing_air_meters: 0.0,
}

pub fn gel(conditioned_percent: Percent) -> Pack {
  Pack { dry_grams: 1000.0, buffering: 4.0, conditioned_percent, half_time_minutes: 240.0 }
}

// A case that leaves the panel 50 mm of air at each edge, and 45 mm at each face.
pub fn case_of(take layers: List<Layer>) -> Case {
  Case { width_mm: 600.0, height_mm: 800.0, depth_mm: 100.0, layers }
}

// The panel in one such case, with no packs.
pub fn box_of(take layers: List<Layer>, seal: Seal = Seal {}) -> Packing {
  Packing { cases: [Case { ..case_of(layers), seal }], panel }
}

pub fn foil_bag() -> Packing { box_of([Layer { material: foil, thickness_mm: 0.01 }]) }

pub fn insulated_crate() -> Packing { box_of([plywood_layer(12.0), foam_layer(100.0)]) }

// A plywood case inside an insulated crate.
pub fn double_crate() -> Packing {
  var outer = insulated_crate().cases[0]
  (outer.width_mm, outer.height_mm, outer.depth_mm) = (660.0, 860.0, 160.0)
  Packing { cases: [outer, case_of([plywood_layer(9.0)])], panel }
}

// Returns a case that's this many millimeters wider, higher and deeper inside than its contents,
// but no shallower than the 10 mm that a case has to be.
pub fn case_around(contents: Block, spare_mm: [F64; 3], take layers: List<Layer>) -> Case {
  Case {
    width_mm: 1000.0 * contents.width + spare_mm[0],
    height_mm: 1000.0 * contents.height + spare_mm[1],
    depth_mm: max(1000.0 * contents.depth + spare_mm[2], 10.0),
    layers,
  }
}

// Makes one case after another, each for the size of what it has to hold. Returns them from the
// outside in.
pub fn nest(innermost: Block, count: Size, case_for: fn(Block) -> Case) -> List<Case> {
  var cases = List<Case>()
  for _ in 0..count {
    cases.insert(0, case_for(cases.first()?.outside() else innermost))
  }

  cases
}

pub fn climate(celsius: Celsius, humidity_percent: Percent) -> Climate {
  Climate { celsius, humidity_percent, pressure_hpa: 1000.0 }
}

pub fn at_sea_level(celsius: Celsius, humidity_percent: Percent) -> Climate {
  Climate { celsius, humidity_percent, pressure_hpa: 1013.0 }
}

pub const indoors = climate(20.0, 50.0)
pub const outdoors = climate(-10.0, 80.0)

pub fn opened(hours: u16, climate: Climate) -> Leg { Leg { ..stay(hours, climate), is_open: true } }

pub fn stay(hours: u16, climate: Climate) -> Leg { Leg { minutes: 60 * u32(hours), climate } }

pub const sample_limits = Limits {
  min_celsius: 16.0,
  max_celsius: 24.0,
  min_humidity_percent: 45.0,
  max_humidity_percent: 55.0,
  max_hourly_swing_degrees: 3.0,
  max_daily_swing_percent: 5.0,
  max_swelling_percent: 0.125,
  max_bow_mm: 2.0,
  dew_margin_degrees: 3.0,
  max_opening_gap_degrees: 2.0,
}

// A crate that's at rest indoors.
pub const calm_reading = Reading {
  leg: 0,
  air_celsius: 20.0,
  humidity_percent: 50.0,
  pressure_hpa: 1000.0,
  dew_point_celsius: 9.3,
  hourly_swing_degrees: 0.0,
  daily_swing_percent: 0.0,
  coldest_celsius: 20.0,
  warmest_celsius: 20.0,
  shape: Shape { swelling_percent: 0.0, front_percent: 0.0, back_percent: 0.0, bow_mm: 0.0 },
  water: Water {
    total: 0,
    through_leaks: 0,
    through_opening: 0,
    in_panel: 0,
    in_packs: 0,
    condensed: 0,
    condensed_on_panel: 0,
  },
}
