// Cuts a packed crate into cells, and works out what each holds and conducts.
//
// The cells run from the outside in. Each case has the slices of its wall, its packs and then its
// air, which is their hub. The panel's slices come just before the innermost air, from the paint to
// the back. Wherever a slice meets a case's air, there's a face between them.

import ./air
import ./ledger { nanograms_per_kg }
import ./network { Links, step_seconds }
import ./packing { Pack, Packing, Panel, Seal }
import ./slices { Slice, absorbed_nanograms, slice_panel, slice_wall, slices_per_panel }

// The heat that a surface trades with still air, by convection and radiation, in W/(m²·K).
const still_air_watts = 8.0

// What each m/s of wind adds to that, as in ISO 6946.
const wind_watts = 4.0

// The air that clings to a surface holds vapor back as well as this many meters of still air.
const film_meters = 0.01

pub type Part = wall | wall_face | pack | panel | panel_face | air

pub data Cell {
  part: Part,
  hub: Size,
  joules_per_degree: F64,
  // The water that the cell's material holds at 20 °C and 100% humidity.
  absorbs_nanograms: F64 = 0.0,
  humidity_drift: F64 = 0.0,
  // The humidity that it starts at, if that isn't the packing room's.
  conditioned_percent: F64? = none,
  // The cubic meters that vapor can fill, which in a solid stands for its pores.
  volume: F64,
  // In joules for each degree. They differ where a shut case leaves only a narrow gap.
  heat: Links = Links {},
  heat_when_open: Links = Links {},
  // In nanograms for each pascal.
  vapor: Links = Links {},
}

// The air in a case, and the seal between it and the air around that case.
pub data Space { cell: Size, seal: Seal }

pub data Mesh {
  cells: List<Cell>,
  // From the outside in.
  spaces: List<Space>,
  // The outermost slice.
  skin: Slice,
  panel: Panel,
  panel_slices: List<Slice>,
}

// What lies between the middles of two cells.
// Its resistance to vapor is the thickness of still air that would match it, divided by its area.
type Barrier { degrees_per_watt: F64, air_per_area: F64 }

fn Barrier.then(self, other: Barrier) -> Barrier {
  Barrier {
    degrees_per_watt: @degrees_per_watt + other.degrees_per_watt,
    air_per_area: @air_per_area + other.air_per_area,
  }
}

fn Barrier.heat_conductance(self) -> F64 { step_seconds / @degrees_per_watt }

fn Barrier.vapor_conductance(self) -> F64 {
  step_seconds * nanograms_per_kg * air.permeability / @air_per_area
}

fn half_of(slice: Slice) -> Barrier {
  length_per_area = slice.thickness / 2.0 / slice.conducting_area
  Barrier {
    degrees_per_watt: length_per_area / slice.material.conductivity,
    air_per_area: length_per_area * slice.material.vapor_resistance,
  }
}

// Returns the barrier of the still air that clings to a surface.
fn film(area: F64) -> Barrier {
  Barrier { degrees_per_watt: 1.0 / (still_air_watts * area), air_per_area: film_meters / area }
}

// Surfaces that touch are taken to be this far apart, since a conductance has to be finite.
const touching_meters = 1e-9

// Returns the share of its two films that there's room for on each side of something centered.
fn film_share(space_meters: F64, contents_meters: F64) -> F64 {
  gap = max((space_meters - contents_meters) / 2.0, touching_meters)
  min(gap / air.conductivity / (2.0 / still_air_watts), 1.0)
}

// Returns the share of a film's resistance to heat that each face has in a shut case's air. It's
// the mean by area over the sides of what the case holds, leaving out a panel's edges.
fn film_share_in(packing: Packing, index: Size) -> F64 {
  (space, contents) = (packing.cases[index].inside(), packing.contents(index))
  at_faces = film_share(space.depth, contents.depth)
  if index == packing.cases.size - 1 { return at_faces }

  at_sides = film_share(space.width, contents.width)
  at_ends = film_share(space.height, contents.height)
  faces = contents.width * contents.height
  (sides, ends) = (contents.height * contents.depth, contents.width * contents.depth)
  (at_faces * faces + at_sides * sides + at_ends * ends) / (faces + sides + ends)
}

// A coating is too thin to hold back heat.
fn to_face(slice: Slice, coating_air_meters: F64 = 0.0) -> Barrier {
  half_of(slice)
    .then(Barrier { degrees_per_watt: 0.0, air_per_area: coating_air_meters / slice.area })
}

// While the crate is shut, only this share of the barrier holds back heat.
fn Cell.link_to_next(edit self, barrier: Barrier, share: F64 = 1.0) {
  @heat.to_next = barrier.heat_conductance() / share
  @heat_when_open.to_next = barrier.heat_conductance()
  @vapor.to_next = barrier.vapor_conductance()
}

fn Cell.link_to_hub(edit self, barrier: Barrier, share: F64) {
  @heat.to_hub = barrier.heat_conductance() / share
  @heat_when_open.to_hub = barrier.heat_conductance()
  @vapor.to_hub = barrier.vapor_conductance()
}

fn slice_cell(slice: Slice, part: Part, hub: Size) -> Cell {
  Cell {
    part,
    hub,
    joules_per_degree: slice.kilograms() * slice.material.specific_heat,
    absorbs_nanograms: absorbed_nanograms(slice.kilograms(), slice.material.buffering),
    humidity_drift: slice.material.humidity_drift,
    volume: slice.thickness * slice.area,
  }
}

// A face holds a micron of air, so that a nanogram that's left by rounding doesn't count as dew.
const face_meters = 1e-6

// Returns the cell in which dew settles on a slice, even if vapor can't get into it.
fn face_cell(slice: Slice, part: Part, hub: Size) -> Cell {
  Cell { part, hub, joules_per_degree: 0.0, volume: face_meters * slice.area }
}

fn face_to_hub(slice: Slice, part: Part, hub: Size, share: F64) -> Cell {
  var face = face_cell(slice, part, hub)
  face.link_to_hub(film(slice.area), share)
  face
}

// Returns a cell for each slice, linked in a row that leads through a coating to a face.
fn stack(slices: [Slice], part: Part, hub: Size, coating_air_meters: F64 = 0.0) -> List<Cell> {
  claim result.size == slices.size and every cell in result { cell.part == part }

  List.filled_by(slices.size, at => {
    slice = slices[at]
    var cell = slice_cell(slice, part, hub)
    if slices.get(at + 1) is some(next) {
      cell.link_to_next(half_of(slice).then(half_of(next)))
    } else {
      cell.link_to_next(to_face(slice, coating_air_meters))
    }

    cell
  })
}

fn panel_cells(panel: Panel, hub: Size, share: F64) -> List<Cell> {
  claim result.size == slices_per_panel + 2
    and every at, cell in result { (cell.part == :panel) == (1 <= at <= slices_per_panel) }

  slices = slice_panel(panel)
  var cells: List<Cell> = [face_to_hub(slices[0], :panel_face, hub, share)]
  cells[0].link_to_next(to_face(slices[0], panel.paint_air_meters))
  cells += stack(slices, :panel, hub, panel.backing_air_meters)
  cells.push(face_to_hub(slices[slices_per_panel - 1], :panel_face, hub, share))
  cells
}

// A pack warms and cools as a cube of silica gel does.
const gel_density = 750.0
const gel_specific_heat = 1000.0

fn pack_cell(pack: Pack, hub: Size) -> Cell {
  kilograms = pack.dry_grams / 1000.0
  volume = kilograms / gel_density
  absorbs_nanograms = absorbed_nanograms(kilograms, pack.buffering)
  share_per_step = (2.0).ln() * step_seconds / (pack.half_time_minutes * 60.0)
  heat = Links { to_hub: film(6.0 * volume.cbrt().powi(2)).heat_conductance() }
  Cell {
    part: :pack,
    hub,
    joules_per_degree: kilograms * gel_specific_heat,
    absorbs_nanograms,
    conditioned_percent: F64(pack.conditioned_percent),
    volume,
    heat,
    heat_when_open: heat,
    vapor: Links { to_hub: share_per_step * absorbs_nanograms / air.saturation_pascals(20.0) },
  }
}

const air_joules_per_degree_m3 = 1200.0

fn air_cell(volume: F64, at: Size) -> Cell {
  Cell { part: :air, hub: at, joules_per_degree: air_joules_per_degree_m3 * volume, volume }
}

// Says that only a face and the air come after the panel's cells, so that `panel_part` has them
// all.
pub spec fn ends_with_panel(cells: [Cell]) -> Bool {
  cells.size >= slices_per_panel + 2 and every at, cell in cells {
    (cell.part == :panel) == (cells.size - 2 - slices_per_panel <= at < cells.size - 2)
  }
}

pub fn Mesh.new(packing: Packing) -> Mesh {
  claim result.spaces.size == packing.cases.size
  claim identical(result.spaces[0].seal, packing.cases[0].seal)
  claim ends_with_panel(result.cells)

  var cells = List<Cell>(), spaces = List<Space>()
  for index, case in packing.cases {
    invariant if index < packing.cases.size {
      every cell in cells { cell.part != :panel }
    } else {
      ends_with_panel(cells)
    }

    wall = slice_wall(packing, index)
    holds_panel = index == packing.cases.size - 1
    wall_faces = if index == 0 { 1 } else { 2 }
    panel_size = if holds_panel { slices_per_panel + 2 } else { 0 }
    hub = cells.size + wall.size + wall_faces + case.packs.size + panel_size

    if spaces.last() is some(outer) {
      cells[outer.cell].hub = hub
      cells[outer.cell].link_to_next(film(wall[0].area), film_share_in(packing, index - 1))
      var face = face_cell(wall[0], :wall_face, hub)
      face.link_to_next(to_face(wall[0]))
      cells.push(face)
    }

    share = film_share_in(packing, index)
    cells += stack(wall, :wall, hub)
    cells.push(face_to_hub(wall[wall.size - 1], :wall_face, hub, share))
    cells += case.packs.map(pack => pack_cell(pack, hub))
    if holds_panel { cells += panel_cells(packing.panel, hub, share) }
    cells.push(air_cell(packing.air_volume(index), hub))
    spaces.push(Space { cell: hub, seal: case.seal })
  }

  Mesh {
    cells,
    spaces,
    skin: slice_wall(packing, 0)[0],
    panel: packing.panel,
    panel_slices: slice_panel(packing.panel),
  }
}

// Returns the conductance for heat between the outside air and the first cell.
pub fn Mesh.skin_conductance(self, wind_m_per_s: F64) -> F64 {
  watts_per_degree = (still_air_watts + wind_watts * wind_m_per_s) * @skin.area
  step_seconds / (half_of(@skin).degrees_per_watt + 1.0 / watts_per_degree)
}

// An open case's air is renewed so fast that it's the room's air, whatever is in it. This is its
// conductance to the room for each square meter of the crate, as a multiple of a film's.
const open_films = 1e5

pub fn Mesh.open_heat_conductance(self) -> F64 { open_films * film(@skin.area).heat_conductance() }

pub fn Mesh.open_vapor_conductance(self) -> F64 {
  open_films * film(@skin.area).vapor_conductance()
}

// Returns the cell of the air around the panel.
pub fn Mesh.inner_air(self) -> Size { @cells.size - 1 }

// Returns the panel's part of a list that has a value for each cell.
pub fn Mesh.panel_part(self, values: [F64]) -> [F64] {
  back_face = @inner_air() - 1
  values[back_face - slices_per_panel..back_face]
}
