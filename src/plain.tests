// A slow, plain model of a crate, for the tests to compare with. It's cut into the same slices, but
// has none of the library's code, keeps its water in floats, and solves one full matrix.
// Everything is in SI units.

import math { pi }
import ./air { Climate }
import ./journey { Leg }
import ./packing { Material, Packing }

pub data Lump {
  joules_per_degree: F64,
  volume: F64,
  // The kilograms of water that it absorbs at 20 °C and 100% humidity.
  absorbs: F64 = 0.0,
  drift: F64 = 0.0,
  celsius: F64 = 0.0,
  water: F64 = 0.0,
}

// What passes between two lumps in a second, for each degree or pascal of difference.
pub data Path { a: Size, b: Size, conductance: F64 }

// The same, between a lump and the outside. An infinite conductance holds the lump at that level.
data Source { at: Size, conductance: F64, level: F64 }

// A slice, with the resistances to heat and vapor from its middle to either face.
pub data Sheet { at: Size, thickness: F64, area: F64, heat: F64, vapor: F64 }

pub data Crate {
  packing: Packing,
  lumps: List<Lump> = [],
  heat_paths: List<Path> = [],
  // What a narrow gap adds to those while the crate is shut.
  gap_paths: List<Path> = [],
  vapor_paths: List<Path> = [],
  // Each case's first slice, the lump of its air, and that air's pressure times volume over
  // temperature.
  skins: List<Sheet> = [],
  airs: List<Size> = [],
  air_amounts: List<F64> = [],
  packs: List<Size> = [],
  panel: List<Sheet> = [],
  panel_faces: List<Size> = [],
  as_packed: List<F64> = [],
  through_leaks: F64 = 0.0,
  through_opening: F64 = 0.0,
}

fn saturated_pascals(celsius: F64) -> F64 { 610.94 * (17.625 * celsius / (243.04 + celsius)).exp() }

fn vapor_in(climate: Climate) -> F64 {
  saturated_pascals(climate.celsius) * climate.humidity_percent / 100.0
}

pub fn Lump.saturated_water(self) -> F64 {
  @absorbs * (-@drift * (@celsius - 20.0) / 50.0).exp()
    + @volume * saturated_pascals(@celsius) / (461.5 * (@celsius + 273.15))
}

pub fn Lump.dew(self) -> F64 { max(@water - @saturated_water(), 0.0) }

fn Lump.water_per_pascal(self) -> F64 { @saturated_water() / saturated_pascals(@celsius) }

fn Crate.add(edit self, lump: Lump) -> Size {
  @lumps.push(lump)
  @lumps.size - 1
}

fn Crate.join(edit self, a: Size, b: Size, heat_resistance: F64, vapor_resistance: F64) {
  @heat_paths.push(Path { a, b, conductance: 1.0 / heat_resistance })
  @vapor_paths.push(Path { a, b, conductance: 1.0 / vapor_resistance })
}

// Adds a slice, and joins it to the one before it. Its edges, which are a part of its area, conduct
// half as well as the rest.
fn Crate.add_sheet(
  edit self,
  edit sheets: List<Sheet>,
  material: Material,
  thickness: F64,
  area: F64,
  edges: F64 = 0.0,
) {
  flat_area = area - 0.5 * edges
  kilograms = material.density * thickness * area
  sheet = Sheet {
    at: @add(Lump {
      joules_per_degree: kilograms * material.specific_heat,
      volume: thickness * area,
      absorbs: kilograms * material.buffering / 10.0,
      drift: material.humidity_drift,
    }),
    thickness,
    area,
    heat: thickness / (2.0 * material.conductivity * flat_area),
    vapor: thickness * material.vapor_resistance / (2.0 * 2e-10 * flat_area),
  }

  if sheets.last() is some(last) {
    @join(last.at, sheet.at, last.heat + sheet.heat, last.vapor + sheet.vapor)
  }

  sheets.push(sheet)
}

// Joins a slice to the air, by way of a micron of air on its face, where dew can settle. Returns
// the face's lump. It has half of the gap's resistance, which is for a square meter.
fn Crate.expose(edit self, sheet: Sheet, air: Size, gap: F64, coating: F64 = 0.0) -> Size {
  face = @add(Lump { joules_per_degree: 0.0, volume: sheet.area / 1e6 })
  @join(sheet.at, face, sheet.heat, sheet.vapor + coating / (2e-10 * sheet.area))
  @join(face, air, 1.0 / (8.0 * sheet.area), 0.01 / (2e-10 * sheet.area))
  @gap_paths.push(Path { a: face, b: air, conductance: (2.0 / gap - 8.0) * sheet.area })
  face
}

// Returns a square meter's resistance to heat between a case and what's centered in it. That's the
// mean over the six sides of an inner case, or the two faces of the panel.
fn gap_resistance(packing: Packing, index: Size) -> F64 {
  case = packing.cases[index]
  inner = packing.cases.get(index + 1) else return across(case.depth_mm, packing.panel.thickness_mm)

  walls = 2.0 * inner.layers.sum(layer => layer.thickness_mm)
  (w, h, d) = (inner.width_mm + walls, inner.height_mm + walls, inner.depth_mm + walls)
  (across(case.width_mm, w) / w + across(case.height_mm, h) / h + across(case.depth_mm, d) / d)
    / (1.0 / w + 1.0 / h + 1.0 / d)
}

// One side has the resistance of its still air, but never more than two films have.
fn across(space_mm: F64, contents_mm: F64) -> F64 {
  min((space_mm - contents_mm) / 2000.0 / 0.025, 0.25)
}

// Returns the depths of a slice's two faces, in a layer that's cut into this many.
fn faces(slice: Int, count: Int, layer_mm: F64) -> (F64, F64) {
  (depth_of_cut(slice, count, layer_mm), depth_of_cut(slice + 1, count, layer_mm))
}

fn depth_of_cut(cut: Int, count: Int, layer_mm: F64) -> F64 {
  (pi * F64(cut) / F64(2 * count)).sin().powi(2) * layer_mm / 1000.0
}

// Returns the depths of the faces of a wall's slices. It starts from eight, and halves each that's
// thicker than vapor diffuses in a minute at -15 °C, plus one and a half times its distance from a
// surface. The outer half of the crate's outermost layer is left as it is.
fn wall_faces(material: Material, layer_mm: F64, is_outermost: Bool) -> List<(F64, F64)> {
  diffusivity = 2e-10 * saturated_pascals(-15.0)
    / (material.vapor_resistance * material.density * material.buffering / 10.0)
  var slices = List.filled_by(8, slice => faces(slice, 8, layer_mm))
  while slices.find_where(((near, far)) => {
    far - near > (60.0 * diffusivity).sqrt() + 1.5 * min(near, layer_mm / 1000.0 - far)
      and not (is_outermost and near + far < layer_mm / 1000.0)
  }) is some(at) {
    (near, far) = slices[at]
    slices[at] = (near, (near + far) / 2.0)
    slices.insert(at + 1, ((near + far) / 2.0, far))
  }

  slices
}

pub fn Crate.new(packing: Packing, packed_in: Climate) -> Crate {
  var crate = Crate { packing }, conditioned = Map<Size, F64>()
  panel = packing.panel
  for index, case in packing.cases {
    (width, height, depth) =
      (case.width_mm / 1000.0, case.height_mm / 1000.0, case.depth_mm / 1000.0)
    contents_mm3 = if packing.cases.get(index + 1) is some(inner) {
      walls = 2.0 * inner.layers.sum(layer => layer.thickness_mm)
      (inner.width_mm + walls) * (inner.height_mm + walls) * (inner.depth_mm + walls)
    } else {
      panel.width_mm * panel.height_mm * panel.thickness_mm
    }

    volume = width * height * depth - contents_mm3 / 1e9
    air = crate.add(Lump { joules_per_degree: 1200.0 * volume, volume })
    var wall = List<Sheet>()
    for at, layer in case.layers {
      outer_face = case.layers[at..].sum(inner => inner.thickness_mm) / 1000.0
      for (near, far) in wall_faces(layer.material, layer.thickness_mm, index == 0 and at == 0) {
        grown = 2.0 * outer_face - near - far
        (w, h, d) = (width + grown, height + grown, depth + grown)
        edges = 4.0 * (width + height + depth) * grown + 6.0 * grown * grown
        crate.add_sheet(edit wall, layer.material, far - near, 2.0 * (w * h + w * d + h * d), edges)
      }
    }

    if crate.airs.last() is some(around) {
      _ = crate.expose(wall[0], around, gap_resistance(packing, index - 1))
    }

    _ = crate.expose(wall[wall.size - 1], air, gap_resistance(packing, index))
    crate.skins.push(wall[0])
    crate.airs.push(air)

    for pack in case.packs {
      (absorbs, side) = (pack.dry_grams * pack.buffering / 1e4, (pack.dry_grams / 750e3).cbrt())
      at = crate.add(Lump { joules_per_degree: pack.dry_grams, volume: side.powi(3), absorbs })
      seconds = 60.0 * pack.half_time_minutes / (2.0).ln()
      crate.join(
        at,
        air,
        1.0 / (8.0 * 6.0 * side * side),
        seconds * saturated_pascals(20.0) / absorbs,
      )
      crate.packs.push(at)
      conditioned[at] = pack.conditioned_percent
    }
  }

  var sheets = List<Sheet>()
  for slice in 0..16 {
    (near, far) = faces(slice, 16, panel.thickness_mm)
    crate.add_sheet(edit sheets, panel.wood, far - near, panel.width_mm * panel.height_mm / 1e6)
  }

  (air, gap) = (crate.airs[crate.airs.size - 1], gap_resistance(packing, packing.cases.size - 1))
  front = crate.expose(sheets[0], air, gap, panel.paint_air_meters)
  back = crate.expose(sheets[15], air, gap, panel.backing_air_meters)
  (crate.panel, crate.panel_faces) = (sheets, [front, back])
  for at, edit lump in crate.lumps {
    lump.celsius = packed_in.celsius
    lump.water =
      lump.saturated_water() * (conditioned.get(at) else packed_in.humidity_percent) / 100.0
  }

  crate.as_packed = crate.lumps.map(lump => lump.water)
  crate.fill_with_air(packed_in)
  crate
}

fn Crate.fill_with_air(edit self, room: Climate) {
  @air_amounts =
    @airs.map(air => 100.0 * room.pressure_hpa * @lumps[air].volume / (room.celsius + 273.15))
}

// Returns the levels after a minute of backward Euler, by Gaussian elimination.
fn solve(capacities: [F64], amounts: [F64], paths: [Path], sources: [Source]) -> List<F64> {
  n = capacities.size
  var rows = List.filled(n, List.filled(n + 1, 0.0))
  for at in 0..n { (rows[at][at], rows[at][n]) = (capacities[at], amounts[at]) }
  for path in paths {
    for (a, b) in [(path.a, path.b), (path.b, path.a)] {
      rows[a][a] += 60.0 * path.conductance
      rows[a][b] -= 60.0 * path.conductance
    }
  }

  for source in sources {
    if source.conductance.is_finite() {
      rows[source.at][source.at] += 60.0 * source.conductance
      rows[source.at][n] += 60.0 * source.conductance * source.level
    } else {
      rows[source.at] = List.filled(n + 1, 0.0)
      (rows[source.at][source.at], rows[source.at][n]) = (1.0, source.level)
    }
  }

  for pivot in 0..n {
    for row in pivot + 1..n {
      if rows[row][pivot] == 0.0 { continue }
      factor = rows[row][pivot] / rows[pivot][pivot]
      for column in pivot..=n { rows[row][column] -= factor * rows[pivot][column] }
    }
  }

  var levels = List.filled(n, 0.0)
  for row in reverse 0..n {
    var left = rows[row][n]
    for column in row + 1..n { left -= rows[row][column] * levels[column] }
    levels[row] = left / rows[row][row]
  }

  levels
}

fn held_at(at: Size, level: F64) -> Source { Source { at, conductance: F64.infinity(), level } }

// An open case's air trades with the room as this many films of still air on the crate would.
const open_films = 1e5

pub fn Crate.step(edit self, leg: Leg) {
  before = @lumps.sum(lump => lump.water)
  @conduct(leg)
  if leg.is_open { @fill_with_air(leg.climate) } else { @breathe(leg.climate) }
  @diffuse(leg)
  gained = @lumps.sum(lump => lump.water) - before
  if leg.is_open { @through_opening += gained } else { @through_leaks += gained }
}

fn Crate.conduct(edit self, leg: Leg) {
  (skin, outside) = (@skins[0], leg.climate.celsius)
  resistance = skin.heat + 1.0 / ((8.0 + 4.0 * leg.wind_m_per_s) * skin.area)
  var sources: List<Source> = [
    Source { at: skin.at, conductance: 1.0 / resistance, level: outside },
  ]
  if leg.is_open {
    conductance = open_films * 8.0 * skin.area
    sources += @airs.map(air => Source { at: air, conductance, level: outside })
  }

  joules = @lumps.map(lump => lump.joules_per_degree * lump.celsius)
  paths = if leg.is_open { copy @heat_paths } else { @heat_paths + @gap_paths }
  celsius = solve(@lumps.map(lump => lump.joules_per_degree), joules, paths, sources)
  for at, edit lump in @lumps { lump.celsius = celsius[at] }
}

// Here the outside comes after the cases, as one more space whose pressure is held.
fn Crate.breathe(edit self, room: Climate) {
  (outside, room_pascals) = (@airs.size, 100.0 * room.pressure_hpa)
  var seals = List.filled_by(outside, index => Path {
    a: if index == 0 { outside } else { index - 1 },
    b: index,
    conductance: @packing.cases[index].seal.liters_per_hour_per_hpa / 3.6e8 * room_pascals
      / (room.celsius + 273.15),
  })

  capacities = @airs.map(air => @lumps[air].volume / (@lumps[air].celsius + 273.15))
  pascals = solve(capacities + [1.0], @air_amounts + [0.0], seals, [held_at(outside, room_pascals)])
  seals.sort_by(seal => -max(pascals[seal.a], pascals[seal.b]))
  for seal in seals {
    (from, to) = if pascals[seal.a] > pascals[seal.b] { (seal.a, seal.b) } else { (seal.b, seal.a) }
    amount = 60.0 * seal.conductance * (pascals[from] - pascals[to])
    var water = amount * vapor_in(room) / room_pascals / 461.5
    if from != outside {
      edit air = @lumps[@airs[from]]
      saturated = saturated_pascals(air.celsius) / pascals[from] / 461.5
      water = amount * min(air.water / @air_amounts[from], saturated)
      air.water -= water
      @air_amounts[from] -= amount
    }

    if to != outside {
      @lumps[@airs[to]].water += water
      @air_amounts[to] += amount
    }
  }
}

// The kilograms of dew that raise a wet lump's pressure by a pascal.
const dew_per_pascal = 10.0

// Every lump is first taken to be wet, and those that turn out below saturation are crossed off.
fn Crate.diffuse(edit self, leg: Leg) {
  var paths = copy @vapor_paths, inlets = List<Source>()
  for index, air in @airs {
    conductance =
      @packing.cases[index].seal.air_changes_per_day / 86_400.0 * @lumps[air].water_per_pascal()
    if leg.is_open {
      opening = open_films * 2e-10 * @skins[0].area / 0.01
      inlets.push(Source { at: air, conductance: opening, level: vapor_in(leg.climate) })
    } else if index == 0 {
      inlets.push(Source { at: air, conductance, level: vapor_in(leg.climate) })
    } else {
      paths.push(Path { a: @airs[index - 1], b: air, conductance })
    }
  }

  capacities = @lumps.map(lump => lump.water_per_pascal())
  saturated = @lumps.map(lump => saturated_pascals(lump.celsius))
  var wet = List.filled(@lumps.size, true)
  loop {
    var sources = copy inlets
    for at, level in saturated {
      if wet[at] {
        sources.push(Source { at, conductance: dew_per_pascal / 60.0, level })
      }
    }

    pascals = solve(capacities, @lumps.map(lump => lump.water), paths, sources)
    next = List.filled_by(wet.size, at => wet[at] and pascals[at] > saturated[at])
    if next == wet {
      for at, edit lump in @lumps {
        dew = if wet[at] { dew_per_pascal * (pascals[at] - saturated[at]) } else { 0.0 }
        lump.water = capacities[at] * pascals[at] + dew
      }

      return
    }

    wet = next
  }
}

pub fn Crate.inner_air(self) -> Lump { @lumps[@airs[@airs.size - 1]] }

pub fn Crate.humidity_percent(self) -> F64 {
  100.0 * min(@inner_air().water / @inner_air().saturated_water(), 1.0)
}

pub fn Crate.pressure_hpa(self) -> F64 {
  @air_amounts[@airs.size - 1] * (@inner_air().celsius + 273.15) / @inner_air().volume / 100.0
}

pub fn Crate.dew_on_panel(self) -> F64 {
  @panel_faces.sum(at => @lumps[at].dew()) + @panel.sum(sheet => @lumps[sheet.at].dew())
}

// Returns how much each of the panel's slices would swell by itself, in percent.
pub fn Crate.strains(self) -> List<F64> {
  panel = @packing.panel
  @panel.map(sheet => {
    lump = @lumps[sheet.at]
    gained = min(lump.water, lump.saturated_water()) - @as_packed[sheet.at]
    100.0 * panel.swelling_ratio * gained / (panel.wood.density * lump.volume)
  })
}

// Returns the swelling in percent and the bow in mm, from the line that fits the strains best.
pub fn Crate.swelling_and_bow(self) -> (F64, F64) {
  (thickness, width) = (@packing.panel.thickness_mm / 1000.0, @packing.panel.width_mm / 1000.0)
  var mean = 0.0, slope = 0.0
  for slice, strain in @strains() {
    (near, far) = faces(slice, 16, 1000.0 * thickness)
    mean += strain * (far - near) / thickness
    slope += strain * 6.0 * ((far - thickness / 2.0).powi(2) - (near - thickness / 2.0).powi(2))
      / thickness.powi(3)
  }

  (mean, -slope / 100.0 * width * width / 8.0 * 1000.0)
}
