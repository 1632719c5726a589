// What the shipper says about a crate and the panel in it. The ranges take in any real material,
// and keep out NaN, negative sizes and most slips of units.

part proofs/packing

import ./air { Percent }

pub type Length = F64 where 10.0 <= it <= 20_000.0
pub type Thickness = F64 where 0.001 <= it <= 1000.0
pub type Density = F64 where 1.0 <= it <= 25_000.0
pub type Conductivity = F64 where 0.001 <= it <= 500.0
pub type SpecificHeat = F64 where 100.0 <= it <= 10_000.0
pub type VaporResistance = F64 where 1.0 <= it <= 1e9
pub type Buffering = F64 where 0.0 <= it <= 30.0
pub type Drift = F64 where 0.0 <= it <= 1.0
pub type AirMeters = F64 where 0.0 <= it <= 1e6
pub type SwellingRatio = F64 where 0.0 <= it <= 1.0
pub type Grams = F64 where 0.1 <= it <= 1e6
pub type HalfTime = F64 where 0.1 <= it <= 1e6
pub type LeakRate = F64 where 0.0 <= it <= 1e6

pub data Material {
  // In kg/m³.
  density: Density,
  // In W/(m·K).
  conductivity: Conductivity,
  // In J/(kg·K).
  specific_heat: SpecificHeat,
  // How many times harder it is for vapor to cross than still air is, which data sheets call μ.
  vapor_resistance: VaporResistance,
  // The grams of water that a kilogram takes up for each point of relative humidity, at 20 °C.
  // It's about 1.8 for wood, and 0 for metals and most foams.
  buffering: Buffering,
  // The points by which one degree of warming raises a humidity of 50% in a sealed box that's full
  // of this material. It's about 0.35 for wood.
  humidity_drift: Drift,
}

pub data Layer { material: Material, thickness_mm: Thickness }

// Silica gel or another sorbent, which lies in a case's air and takes up none of its space.
pub data Pack {
  dry_grams: Grams,
  // As for a material. Data sheets call it the M value, and it's 2 to 9 for most gels.
  buffering: Buffering,
  // The humidity that the pack was conditioned to.
  conditioned_percent: Percent,
  // How long it takes at 20 °C to get halfway to the humidity of a large room.
  half_time_minutes: HalfTime,
}

// How leaky a case is. If it's all zeros, the case is airtight.
pub data Seal {
  // How often the case's air is replaced when there's no difference in pressure.
  air_changes_per_day: LeakRate = 0.0,
  // How fast air is pushed through it by a difference in pressure.
  liters_per_hour_per_hpa: LeakRate = 0.0,
}

pub fn Seal.is_airtight(self) -> Bool {
  @air_changes_per_day == 0.0 and @liters_per_hour_per_hpa == 0.0
}

// A closed container, such as the crate itself, an inner case or a sealed wrapping.
pub data Case {
  // The size of the space inside the innermost layer. What it holds is taken to be centered there.
  width_mm: Length,
  height_mm: Length,
  depth_mm: Length,
  // The layers of every side, from the outside in.
  layers: List<Layer>,
  seal: Seal = Seal {},
  packs: List<Pack> = [],
} where not layers.is_empty(), "a case needs at least one layer"

// A wooden panel that's painted on its front. Air reaches both of its faces.
pub data Panel {
  // Across the grain, which is the way that wood swells.
  width_mm: Length,
  height_mm: Length,
  thickness_mm: Thickness,
  wood: Material,
  // The percent that it widens for each point of moisture content. It's about 0.2 for quarter-sawn
  // oak, and 0.35 for flat-sawn.
  swelling_ratio: SwellingRatio,
  // The meters of still air that would hold vapor back as well as each face's coating does, which
  // data sheets call Sd. It's 0 for bare wood.
  paint_air_meters: AirMeters,
  backing_air_meters: AirMeters,
}

pub data Packing {
  // From the outside in. Each holds the next, and the last holds the panel.
  cases: List<Case>,
  panel: Panel,
} where not cases.is_empty(), "the panel needs at least one case"

// The size of a rectangular block, in meters.
pub data Block { width: F64, height: F64, depth: F64 }

pub fn Block.volume(self) -> F64 { @width * @height * @depth }

pub fn Block.area(self) -> F64 {
  2.0 * (@width * @height + @height * @depth + @depth * @width)
}

// Returns the block with a wall of this thickness on every side.
pub fn Block.padded(self, wall: F64) -> Block {
  Block { width: @width + 2.0 * wall, height: @height + 2.0 * wall, depth: @depth + 2.0 * wall }
}

fn block_of_mm(width: F64, height: F64, depth: F64) -> Block {
  Block { width: width / 1000.0, height: height / 1000.0, depth: depth / 1000.0 }
}

pub fn Case.inside(self) -> Block { block_of_mm(@width_mm, @height_mm, @depth_mm) }

pub fn Case.wall_meters(self) -> F64 { @layers.sum(layer => layer.thickness_mm) / 1000.0 }

pub fn Case.outside(self) -> Block { @inside().padded(@wall_meters()) }

pub fn Panel.block(self) -> Block { block_of_mm(@width_mm, @height_mm, @thickness_mm) }

// Returns the size of what a case holds.
pub fn Packing.contents(self, index: Size) -> Block {
  if @cases.get(index + 1) is some(inner) { inner.outside() } else { @panel.block() }
}

// Returns the cubic meters of air between a case and what it holds.
pub fn Packing.air_volume(self, index: Size) -> F64 {
  require index < @cases.size

  @cases[index].inside().volume() - @contents(index).volume()
}

// The model passes heat and vapor inward through the air in each case, so there has to be some.
const min_air_volume = 1e-6

// Sizes that match in millimeters may differ by rounding once they're added up in meters.
const rounding_meters = 1e-9

// Returns the first case that's too small for its contents and a milliliter of air.
pub fn Packing.find_overfull(self) -> Size? {
  claim every index in 0..(result else @cases.size) { @has_room(index, :lenient) }
  claim if result is some(index) { index < @cases.size and not @has_room(index, :strict) }

  for index, case in @cases {
    proof contents_agree(self, index)
    proof fit_agrees(case, @contents(index), @contents_mm(index))
    if not case.holds(@contents(index)) { return index }
  }

  none
}

fn Case.holds(self, contents: Block) -> Bool {
  space = @inside().padded(rounding_meters)
  contents.width <= space.width
    and contents.height <= space.height
    and contents.depth <= space.depth
    and @inside().volume() - contents.volume() >= min_air_volume
}

// How the claims allow for rounding, by 10 nanometers on a side and a cubic millimeter of air.
pub table Judging | slack_mm: F64 | air_mm3: F64 {
  lenient         | 1e-5          | 999.0
  strict          | -1e-5         | 1001.0
}

// Says that a case has room for its contents and a milliliter of air, in the shipper's own units.
pub spec fn Packing.has_room(self, index: Int, judging: Judging) -> Bool {
  0 <= index < @cases.size and @cases[index].holds_mm(@contents_mm(index), judging)
}

spec fn Case.holds_mm(self, contents: Block, judging: Judging) -> Bool {
  air = @width_mm * @height_mm * @depth_mm - contents.width * contents.height * contents.depth
  contents.width <= @width_mm + judging.slack_mm
    and contents.height <= @height_mm + judging.slack_mm
    and contents.depth <= @depth_mm + judging.slack_mm
    and air >= judging.air_mm3
}

spec fn Packing.contents_mm(self, index: Int) -> Block {
  if @cases.get(index + 1) is some(inner) {
    walls = 2.0 * inner.layers.sum(layer => layer.thickness_mm)
    Block {
      width: inner.width_mm + walls,
      height: inner.height_mm + walls,
      depth: inner.depth_mm + walls,
    }
  } else {
    Block { width: @panel.width_mm, height: @panel.height_mm, depth: @panel.thickness_mm }
  }
}
