// Works out how easily heat and vapor cross slices, coatings, films of air and narrow gaps.

import ./air
import ./ledger { nanograms_per_kg }
import ./network { step_seconds }
import ./packing { Packing }
import ./slices { Slice }

// The heat that a surface trades with still air, by convection and radiation, in W/(m²·K).
const still_air_watts = 8.0

// What each m/s of wind adds to that, as in ISO 6946.
const wind_watts = 4.0

// The air that clings to a surface holds vapor back as well as this many meters of still air.
const film_meters = 0.01

// What crosses between the middles of two cells in one step.
pub data Conductance {
  // In joules for each degree. They differ where a shut case leaves only a narrow gap.
  heat: F64,
  heat_when_open: F64,
  // In nanograms for each pascal.
  vapor: F64,
}

// Something that heat and vapor have to cross. Its resistance to vapor is the thickness of still
// air that would match it, divided by its area.
type Barrier { degrees_per_watt: F64, air_per_area: F64 }

fn Barrier.then(self, other: Barrier) -> Barrier {
  Barrier {
    degrees_per_watt: @degrees_per_watt + other.degrees_per_watt,
    air_per_area: @air_per_area + other.air_per_area,
  }
}

fn Barrier.conductance(self) -> Conductance {
  heat = step_seconds / @degrees_per_watt
  vapor = step_seconds * nanograms_per_kg * air.permeability / @air_per_area
  Conductance { heat, heat_when_open: heat, vapor }
}

fn half_of(slice: Slice) -> Barrier {
  length_per_area = slice.thickness / 2.0 / slice.conducting_area
  Barrier {
    degrees_per_watt: length_per_area / slice.material.conductivity,
    air_per_area: length_per_area * slice.material.vapor_resistance,
  }
}

pub fn between(slice: Slice, next: Slice) -> Conductance {
  half_of(slice).then(half_of(next)).conductance()
}

// A coating is too thin to hold back heat.
pub fn to_face(slice: Slice, coating_air_meters: F64 = 0.0) -> Conductance {
  coating = Barrier { degrees_per_watt: 0.0, air_per_area: coating_air_meters / slice.area }
  half_of(slice).then(coating).conductance()
}

// Returns the conductance of the still air that clings to a surface, where it has room to.
pub fn whole_film(area: F64) -> Conductance {
  film = Barrier {
    degrees_per_watt: 1.0 / (still_air_watts * area),
    air_per_area: film_meters / area,
  }

  film.conductance()
}

// Returns the conductance for heat from the outside air to the crate's outermost slice.
pub fn heat_from_outside(skin: Slice, wind_m_per_s: F64) -> F64 {
  watts_per_degree = (still_air_watts + wind_watts * wind_m_per_s) * skin.area
  step_seconds / (half_of(skin).degrees_per_watt + 1.0 / watts_per_degree)
}

// The air between a case and what it holds, which has a film on each side of it.
pub type Gap {
  // How much of those films' thickness there's room for, which is 1 in a wide gap.
  film_share: F64,
}

// Returns the gap inside the case at this index. It's the mean by area over the sides of what the
// case holds, leaving out a panel's edges.
pub fn Gap.new(packing: Packing, index: Size) -> Gap {
  (space, contents) = (packing.cases[index].inside(), packing.contents(index))
  at_faces = film_share_beside(space.depth, contents.depth)
  if index == packing.cases.size - 1 { return Gap { film_share: at_faces } }

  at_sides = film_share_beside(space.width, contents.width)
  at_ends = film_share_beside(space.height, contents.height)
  faces = contents.width * contents.height
  (sides, ends) = (contents.height * contents.depth, contents.width * contents.depth)
  Gap {
    film_share: (at_faces * faces + at_sides * sides + at_ends * ends) / (faces + sides + ends),
  }
}

// Surfaces that touch are taken to be this far apart, since a conductance has to be finite.
const touching_meters = 1e-9

// Returns the share of its two films that there's room for on each side of something centered.
fn film_share_beside(space_meters: F64, contents_meters: F64) -> F64 {
  meters = max((space_meters - contents_meters) / 2.0, touching_meters)
  min(meters / air.conductivity / (2.0 / still_air_watts), 1.0)
}

// Returns the conductance between the gap's air and a surface that borders it. While the crate is
// shut, a film that's half as thick passes twice the heat.
pub fn Gap.film(self, area: F64) -> Conductance {
  whole = whole_film(area)
  Conductance { ..whole, heat: whole.heat / @film_share }
}
