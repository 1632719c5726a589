// The state of a crate, which is stepped a minute at a time.

import ./air { Climate }
import ./breathing { Lungs }
import ./journey { Leg, Reading, Water }
import ./ledger { Ledger, Nanograms, Route }
import ./mesh { Mesh, Part }
import ./network { Node }
import ./swelling { Shape }
import ./vapor { Saturation }

// The lists have an item for each of the mesh's cells.
type Weather {
  mesh: Mesh,
  celsius: List<F64>,
  saturations: List<Saturation>,
  lungs: Lungs,
  water: Ledger,
  as_packed: List<Nanograms>,
}

// Everything but the packs starts settled in the climate where it was packed.
fn Weather.new(take mesh: Mesh, packed_in: Climate) -> Weather {
  celsius = List.filled(mesh.cells.size, F64(packed_in.celsius))
  saturations = saturations_at(mesh, celsius)
  held: List<Nanograms> = List.filled_by(mesh.cells.size, at => {
    percent = mesh.cells[at].conditioned_percent else packed_in.humidity_percent
    vapor.whole(saturations[at].nanograms * percent / 100.0)
  })

  Weather {
    lungs: Lungs(mesh, packed_in),
    mesh,
    celsius,
    saturations,
    as_packed: held,
    water: Ledger(held),
  }
}

fn saturations_at(mesh: Mesh, celsius: [F64]) -> List<Saturation> {
  List.filled_by(mesh.cells.size, at => Saturation(mesh.cells[at], celsius[at]))
}

// Returns the way by which water can get in or out.
fn route(mesh: Mesh, leg: Leg) -> Route? {
  if leg.is_open { :opening } else if mesh.spaces[0].seal.is_airtight() { none } else { :leak }
}

fn Weather.step(edit self, leg: Leg) {
  claim @water.follows(old @water, route(@mesh, leg))

  @celsius = conduct_heat(@mesh, @celsius, leg)
  @saturations = saturations_at(@mesh, @celsius)
  way = route(@mesh, leg)
  if leg.is_open {
    @lungs = Lungs(@mesh, leg.climate)
  } else {
    @lungs.breathe(@mesh, @celsius, @saturations, leg.climate, way, edit @water)
  }

  vapor.diffuse(@mesh, @saturations, leg.climate, way, edit @water)
}

fn conduct_heat(mesh: Mesh, celsius: [F64], leg: Leg) -> List<F64> {
  var nodes = List.filled_by(mesh.cells.size, at => {
    cell = mesh.cells[at]
    capacity = cell.joules_per_degree
    Node { capacity, amount: capacity * celsius[at], links: cell.heat, hub: cell.hub }
  })

  nodes[0].tie(mesh.skin_conductance(leg.wind_m_per_s), leg.climate.celsius)
  if leg.is_open {
    for space in mesh.spaces {
      nodes[space.cell].tie(mesh.open_heat_conductance(), leg.climate.celsius)
    }
  }

  network.settle(nodes)
}

// Readings are rounded, so that a crate that sits exactly on a limit isn't put over it by noise in
// the last bits of a float.
const climate_places = 3

fn Weather.humidity(self, cell: Size) -> F64 { @saturations[cell].humidity(@water.held[cell]) }

fn Weather.water_in(self, part: Part) -> Int {
  var total = 0
  for at, cell in @mesh.cells {
    if cell.part == part { total += @water.held[at] }
  }

  total
}

fn Weather.count_water(self) -> Water {
  var condensed = 0
  for at, saturation in @saturations { condensed += saturation.condensed(@water.held[at]) }
  Water {
    total: @water.held.sum(),
    through_leaks: @water.through_leaks,
    through_opening: @water.through_opening,
    in_panel: @water_in(:panel),
    in_packs: @water_in(:pack),
    condensed,
  }
}

// Dew that lies on the panel doesn't swell it.
fn Weather.shape(self) -> Shape {
  gained = List.filled_by(@mesh.cells.size, at => {
    min(F64(@water.held[at]), @saturations[at].nanograms) - F64(@as_packed[at])
  })

  swelling.shape(@mesh.panel, @mesh.panel_slices, @mesh.panel_part(gained))
}

fn Weather.reading(self, leg: Size) -> Reading {
  panel = @mesh.panel_part(@celsius)
  Reading {
    leg,
    air_celsius: @celsius[@mesh.inner_air()].round_to(climate_places),
    humidity_percent: (100.0 * @humidity(@mesh.inner_air())).round_to(climate_places),
    pressure_hpa: (@lungs.inner_pascals(@mesh, @celsius) / 100.0).round_to(climate_places),
    coldest_celsius: (panel.min() else panic("a panel has slices")).round_to(climate_places),
    warmest_celsius: (panel.max() else panic("a panel has slices")).round_to(climate_places),
    shape: @shape(),
    water: @count_water(),
  }
}

// Returns a reading for the moment of packing, and one for each minute after it.
pub fn travel(mesh: Mesh, packed_in: Climate, legs: [Leg]) -> List<Reading> {
  var weather = Weather(mesh, packed_in), readings = List<Reading>()
  readings.reserve(1 + legs.sum(leg => Int(leg.minutes)))
  readings.push(weather.reading(0))
  for index, leg in legs {
    for _ in 0..leg.minutes {
      weather.step(leg)
      readings.push(weather.reading(index))
    }
  }

  readings
}
