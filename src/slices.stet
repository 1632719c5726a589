// Cuts the walls and the panel into slices.

import math { pi }
import ./air
import ./ledger { nanograms_per_kg }
import ./network { step_seconds }
import ./packing { Material, Packing, Panel }

const least_slices_per_layer = 8
pub const slices_per_panel = 16

// A sheet of one material that's thin enough to have one temperature. Its sizes are in meters.
pub data Slice {
  material: Material,
  thickness: F64,
  area: F64,
  // The part of that area which carries heat and vapor through it.
  conducting_area: F64,
}

pub fn Slice.kilograms(self) -> F64 { @material.density * @thickness * @area }

// Returns the water that this much of a material holds at 20 °C and 100% humidity.
pub fn absorbed_nanograms(kilograms: F64, buffering: F64) -> F64 {
  kilograms * buffering * 100.0 / 1000.0 * nanograms_per_kg
}

// Returns how far through a layer the cut before a slice is, from 0 to 1. The slices are thinnest
// at the faces, where changes arrive.
fn cut_at(slice: Int, slices: Int) -> F64 { (1.0 - (pi * F64(slice) / F64(slices)).cos()) / 2.0 }

// Vapor moves slowly in the cold, so the slices are made thin enough for a winter's apron.
const apron_celsius = -15.0

// Returns about how many meters a change of humidity gets into a material in one step. That's
// infinite if it absorbs nothing.
fn vapor_reach(material: Material) -> F64 {
  passes = nanograms_per_kg * air.permeability / material.vapor_resistance
  absorbs = absorbed_nanograms(material.density, material.buffering)
  (step_seconds * passes * air.saturation_pascals(apron_celsius) / absorbs).sqrt()
}

// A slice may be thicker than vapor's reach by this many times its depth under the face.
const slice_growth = 1.5

// Returns the thickness of each slice from one face of a layer to its middle.
//
// A few are enough for heat. But wood trades water with the air through a skin that's far thinner,
// so the slices near the face are halved until they can follow that.
fn cut_to_middle(layer_meters: F64, reach: F64) -> List<F64> {
  var slices = List.filled_by(least_slices_per_layer / 2, at => {
    (cut_at(at + 1, least_slices_per_layer) - cut_at(at, least_slices_per_layer)) * layer_meters
  })

  var at = 0, depth = 0.0
  while at < slices.size {
    if slices[at] > reach + slice_growth * depth {
      slices[at] /= 2.0
      slices.insert(at, slices[at])
    } else {
      depth += slices[at]
      at += 1
    }
  }

  slices
}

// Returns the slices of a case's wall, from the outside in.
pub fn slice_wall(packing: Packing, index: Size) -> List<Slice> {
  case = packing.cases[index]
  var slices = List<Slice>(), wall_left = case.wall_meters()

  // Neighbors of one material are one layer, so it doesn't matter how they were entered.
  for parts in case.layers.chunks_by(layer => layer.material) {
    (material, meters) = (parts[0].material, parts.sum(layer => layer.thickness_mm) / 1000.0)
    reach = vapor_reach(material)

    // No vapor crosses the crate's outermost face.
    outer_reach = if index == 0 and slices.is_empty() { F64.infinity() } else { reach }
    for thickness in cut_to_middle(meters, outer_reach) + cut_to_middle(meters, reach).reversed() {
      area = case.inside().padded(wall_left - thickness / 2.0).area()

      // What a slice has beyond the area of the case's inside is its edges and corners. Heat has to
      // turn there, so they carry about half as much as a flat wall would.
      conducting_area = (case.inside().area() + area) / 2.0
      slices.push(Slice { material, thickness, area, conducting_area })
      wall_left -= thickness
    }
  }

  slices
}

// Returns the panel's slices, from the paint to the back.
pub fn slice_panel(panel: Panel) -> List<Slice> {
  block = panel.block()
  area = block.width * block.height
  List.filled_by(slices_per_panel, at => Slice {
    material: panel.wood,
    thickness: (cut_at(at + 1, slices_per_panel) - cut_at(at, slices_per_panel)) * block.depth,
    area,
    conducting_area: area,
  })
}
