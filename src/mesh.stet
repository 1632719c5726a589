// Makes a packed crate into a row of cells, and links them.
//
// The cells run from the outside in. Each case has the slices of its wall, its packs and then its
// air, which is their hub. The panel's slices come just before the innermost air, from the paint to
// the back. Wherever a slice meets a case's air, there's a face between them.

import ./air
import ./barriers { Conductance, Gap, whole_film }
import ./network { Links, step_seconds }
import ./packing { Pack, Packing, Panel, Seal }
import ./slices { Slice, absorbed_nanograms, slice_panel, slice_wall, slices_per_panel }

pub type Part = wall | wall_face | pack | panel | panel_face | air

pub data Cell {
  part: Part,
  // The index of the next air after it, or its own if it's the last. `join_hubs` sets it.
  hub: Size = 0,
  joules_per_degree: F64,
  // The water that the cell's material holds at 20 °C and 100% humidity.
  absorbs_nanograms: F64 = 0.0,
  humidity_drift: F64 = 0.0,
  // The humidity that it starts at, if that isn't the packing room's.
  conditioned_percent: F64? = none,
  // The cubic meters that vapor can fill, which in a solid stands for its pores.
  volume: F64,
  // In joules for each degree. They differ where a shut case leaves only a narrow gap.
  heat: Links = Links {},
  heat_when_open: Links = Links {},
  // In nanograms for each pascal.
  vapor: Links = Links {},
}

// The air in a case, and the seal between it and the air around that case.
pub data Space { cell: Size, seal: Seal }

pub data Mesh {
  cells: List<Cell>,
  // From the outside in.
  spaces: List<Space>,
  // The outermost slice.
  skin: Slice,
  panel: Panel,
  panel_slices: List<Slice>,
}

fn Cell.link_to_next(edit self, conductance: Conductance) {
  @heat.to_next = conductance.heat
  @heat_when_open.to_next = conductance.heat_when_open
  @vapor.to_next = conductance.vapor
}

fn Cell.link_to_hub(edit self, conductance: Conductance) {
  @heat.to_hub = conductance.heat
  @heat_when_open.to_hub = conductance.heat_when_open
  @vapor.to_hub = conductance.vapor
}

fn slice_cell(slice: Slice, part: Part) -> Cell {
  Cell {
    part,
    joules_per_degree: slice.kilograms() * slice.material.specific_heat,
    absorbs_nanograms: absorbed_nanograms(slice.kilograms(), slice.material.buffering),
    humidity_drift: slice.material.humidity_drift,
    volume: slice.thickness * slice.area,
  }
}

// A face is given a micron of air, so that it has a vapor pressure and a saturation as any other
// cell does. Whether its water is dew is for `Saturation.condensed` to say.
const face_meters = 1e-6

// Returns the cell in which dew settles on a slice, even if vapor can't get into it.
fn face_cell(slice: Slice, part: Part) -> Cell {
  Cell { part, joules_per_degree: 0.0, volume: face_meters * slice.area }
}

fn face_to_hub(slice: Slice, part: Part, gap: Gap) -> Cell {
  var face = face_cell(slice, part)
  face.link_to_hub(gap.film(slice.area))
  face
}

// Returns a cell for each slice, linked in a row that leads through a coating to a face.
fn stack(slices: [Slice], part: Part, coating_air_meters: F64 = 0.0) -> List<Cell> {
  claim result.size == slices.size and every cell in result { cell.part == part }

  List.filled_by(slices.size, at => {
    slice = slices[at]
    var cell = slice_cell(slice, part)
    if slices.get(at + 1) is some(next) {
      cell.link_to_next(barriers.between(slice, next))
    } else {
      cell.link_to_next(barriers.to_face(slice, coating_air_meters))
    }

    cell
  })
}

fn panel_cells(panel: Panel, slices: [Slice], gap: Gap) -> List<Cell> {
  claim result.size == slices.size + 2
    and every at, cell in result { (cell.part == :panel) == (1 <= at <= slices.size) }

  var cells: List<Cell> = [face_to_hub(slices[0], :panel_face, gap)]
  cells[0].link_to_next(barriers.to_face(slices[0], panel.paint_air_meters))
  cells += stack(slices, :panel, panel.backing_air_meters)
  cells.push(face_to_hub(slices[slices.size - 1], :panel_face, gap))
  cells
}

// A pack warms and cools as a cube of silica gel does.
const gel_density = 750.0
const gel_specific_heat = 1000.0

fn pack_cell(pack: Pack) -> Cell {
  kilograms = pack.dry_grams / 1000.0
  volume = kilograms / gel_density
  absorbs_nanograms = absorbed_nanograms(kilograms, pack.buffering)
  share_per_step = (2.0).ln() * step_seconds / (pack.half_time_minutes * 60.0)
  heat = Links { to_hub: whole_film(6.0 * volume.cbrt().powi(2)).heat }
  Cell {
    part: :pack,
    joules_per_degree: kilograms * gel_specific_heat,
    absorbs_nanograms,
    conditioned_percent: F64(pack.conditioned_percent),
    volume,
    heat,
    heat_when_open: heat,
    vapor: Links { to_hub: share_per_step * absorbs_nanograms / air.saturation_pascals(20.0) },
  }
}

const air_joules_per_degree_m3 = 1200.0

fn air_cell(volume: F64) -> Cell {
  Cell { part: :air, joules_per_degree: air_joules_per_degree_m3 * volume, volume }
}

// Returns the cells of a case's wall, its inner face and its packs.
fn case_cells(wall: [Slice], packs: [Pack], gap: Gap) -> List<Cell> {
  claim every cell in result { cell.part != :panel }

  var cells = stack(wall, :wall)
  cells.push(face_to_hub(wall[wall.size - 1], :wall_face, gap))
  cells + packs.map(pack => pack_cell(pack))
}

// Returns a case's air, and the outer face of the case that it holds, which begins with this slice.
fn cells_between_cases(air_volume: F64, gap: Gap, inner: Slice) -> List<Cell> {
  var around = air_cell(air_volume), face = face_cell(inner, :wall_face)
  around.link_to_next(gap.film(inner.area))
  face.link_to_next(barriers.to_face(inner))
  [around, face]
}

fn join_hubs(edit cells: List<Cell>) {
  claim every at, cell in cells { cell.part == (old cells)[at].part }

  var hub = cells.size - 1
  for at in reverse 0..cells.size {
    cells[at].hub = hub
    if cells[at].part == :air { hub = at }
  }
}

// Says that only a face and the air come after the panel's cells, so that `panel_part` has them
// all.
pub spec fn ends_with_panel(cells: [Cell]) -> Bool {
  cells.size >= slices_per_panel + 2 and every at, cell in cells {
    (cell.part == :panel) == (cells.size - 2 - slices_per_panel <= at < cells.size - 2)
  }
}

pub fn Mesh.new(packing: Packing) -> Mesh {
  claim result.spaces.size == packing.cases.size
  claim identical(result.spaces[0].seal, packing.cases[0].seal)
  claim ends_with_panel(result.cells)

  walls = List.filled_by(packing.cases.size, index => slice_wall(packing, index))
  panel_slices = slice_panel(packing.panel)
  var cells = List<Cell>(), spaces = List<Space>()
  for index, case in packing.cases {
    invariant if index < packing.cases.size {
      every cell in cells { cell.part != :panel }
    } else {
      ends_with_panel(cells)
    }

    gap = Gap(packing, index)
    cells += case_cells(walls[index], case.packs, gap)
    if walls.get(index + 1) is some(inner) {
      spaces.push(Space { cell: cells.size, seal: case.seal })
      cells += cells_between_cases(packing.air_volume(index), gap, inner[0])
    } else {
      cells += panel_cells(packing.panel, panel_slices, gap)
      spaces.push(Space { cell: cells.size, seal: case.seal })
      cells.push(air_cell(packing.air_volume(index)))
    }
  }

  join_hubs(edit cells)
  Mesh { cells, spaces, skin: walls[0][0], panel: packing.panel, panel_slices }
}

// Returns the conductance for heat between the outside air and the first cell.
pub fn Mesh.skin_conductance(self, wind_m_per_s: F64) -> F64 {
  barriers.heat_from_outside(@skin, wind_m_per_s)
}

// An open case's air is renewed so fast that it's the room's air, whatever is in it. This is its
// conductance to the room for each square meter of the crate, as a multiple of a film's.
const open_films = 1e5

pub fn Mesh.open_heat_conductance(self) -> F64 {
  open_films * whole_film(@skin.area).heat_when_open
}

pub fn Mesh.open_vapor_conductance(self) -> F64 { open_films * whole_film(@skin.area).vapor }

// Returns the cell of the air around the panel.
pub fn Mesh.inner_air(self) -> Size { @cells.size - 1 }

// Returns the panel's part of a list that has a value for each cell.
pub fn Mesh.panel_part(self, values: [F64]) -> [F64] {
  back_face = @inner_air() - 1
  values[back_face - slices_per_panel..back_face]
}
