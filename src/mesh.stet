// Cuts a packed crate into cells, and works out what each holds and conducts.
//
// The cells run from the outside in. Each case has the slices of its wall, and then its air, which
// is their hub. The panel's slices come just before the innermost air, from the paint to the back.

import math { pi }
import ./network { Links }
import ./packing { Case, Material, Packing, Panel }

pub const step_seconds = 60.0

const layer_slices = 8
const panel_slices = 16

// The heat that a surface trades with still air, by convection and radiation, in W/(m²·K).
const still_air_watts = 8.0

// What each m/s of wind adds to that, as in ISO 6946.
const wind_watts = 4.0

pub type Part = wall | panel | air

pub data Cell {
  part: Part,
  hub: Size,
  joules_per_degree: F64,
  // In joules for each degree.
  heat: Links = Links {},
}

pub data Mesh {
  cells: List<Cell>,
  // The cell of each case's air, from the outside in.
  spaces: List<Size>,
  skin: Slice,
}

// A sheet of one material that's thin enough to have one temperature. Its sizes are in meters.
pub data Slice { material: Material, thickness: F64, area: F64 }

// Returns how far through a layer the cut before a slice is, from 0 to 1. The slices are thinnest
// at the faces, where changes arrive.
fn cut_at(slice: Int, slices: Int) -> F64 { (1.0 - (pi * F64(slice) / F64(slices)).cos()) / 2.0 }

fn slice_wall(case: Case) -> List<Slice> {
  var slices = List<Slice>(), wall_left = case.wall_meters()
  for layer in case.layers {
    for at in 0..layer_slices {
      share = cut_at(at + 1, layer_slices) - cut_at(at, layer_slices)
      thickness = share * layer.thickness_mm / 1000.0
      area = case.inside().padded(wall_left - thickness / 2.0).area()
      slices.push(Slice { material: layer.material, thickness, area })
      wall_left -= thickness
    }
  }

  slices
}

fn slice_panel(panel: Panel) -> List<Slice> {
  block = panel.block()
  List.filled_by(panel_slices, at => Slice {
    material: panel.wood,
    thickness: (cut_at(at + 1, panel_slices) - cut_at(at, panel_slices)) * block.depth,
    area: block.width * block.height,
  })
}

// What lies between the middles of two cells.
type Barrier { degrees_per_watt: F64 }

fn Barrier.then(self, other: Barrier) -> Barrier {
  Barrier { degrees_per_watt: @degrees_per_watt + other.degrees_per_watt }
}

fn Barrier.heat_conductance(self) -> F64 { step_seconds / @degrees_per_watt }

fn Slice.half(self) -> Barrier {
  Barrier { degrees_per_watt: @thickness / 2.0 / (@material.conductivity * @area) }
}

// Returns the barrier of the still air that clings to a surface.
fn film(area: F64) -> Barrier { Barrier { degrees_per_watt: 1.0 / (still_air_watts * area) } }

fn Slice.to_air(self) -> Barrier { @half().then(film(@area)) }

fn Cell.link_to_next(edit self, barrier: Barrier) { @heat.to_next = barrier.heat_conductance() }

fn Cell.link_to_hub(edit self, barrier: Barrier) { @heat.to_hub = barrier.heat_conductance() }

// Returns a cell for each slice, linked in a row whose last face is open to the hub's air.
fn stack(slices: [Slice], part: Part, hub: Size) -> List<Cell> {
  List.filled_by(slices.size, at => {
    slice = slices[at]
    kilograms = slice.material.density * slice.thickness * slice.area
    var cell = Cell { part, hub, joules_per_degree: kilograms * slice.material.specific_heat }
    if slices.get(at + 1) is some(next) {
      cell.link_to_next(slice.half().then(next.half()))
    } else {
      cell.link_to_hub(slice.to_air())
    }

    cell
  })
}

fn panel_cells(panel: Panel, hub: Size) -> List<Cell> {
  slices = slice_panel(panel)
  var cells = stack(slices, :panel, hub)
  cells[0].link_to_hub(slices[0].to_air())
  cells
}

const air_joules_per_degree_m3 = 1200.0

fn air_cell(volume: F64, at: Size) -> Cell {
  Cell { part: :air, hub: at, joules_per_degree: air_joules_per_degree_m3 * volume }
}

pub fn Mesh.new(packing: Packing) -> Mesh {
  var cells = List<Cell>(), spaces = List<Size>()
  for index, case in packing.cases {
    wall = slice_wall(case)
    holds_panel = index == packing.cases.size - 1
    hub = cells.size + wall.size + if holds_panel { panel_slices } else { 0 }

    if spaces.last() is some(outer) {
      cells[outer].hub = hub
      cells[outer].link_to_next(wall[0].to_air())
    }

    cells += stack(wall, :wall, hub)
    if holds_panel { cells += panel_cells(packing.panel, hub) }
    cells.push(air_cell(packing.air_volume(index), hub))
    spaces.push(hub)
  }

  Mesh { cells, spaces, skin: slice_wall(packing.cases[0])[0] }
}

// Returns the conductance for heat between the outside air and the first cell.
pub fn Mesh.skin_conductance(self, wind_m_per_s: F64) -> F64 {
  watts_per_degree = (still_air_watts + wind_watts * wind_m_per_s) * @skin.area
  @skin.half().then(Barrier { degrees_per_watt: 1.0 / watts_per_degree }).heat_conductance()
}

// Returns the cell of the air around the panel.
pub fn Mesh.inner_air(self) -> Size { @cells.size - 1 }

// Returns the panel's part of a list that has a value for each cell.
pub fn Mesh.panel_part(self, values: [F64]) -> [F64] {
  values[@inner_air() - panel_slices..@inner_air()]
}
