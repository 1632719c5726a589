// The state of a crate, which is stepped a minute at a time.

import ./air { Climate }
import ./journey { Leg, Reading }
import ./mesh { Mesh }
import ./network { Node }
import ./packing { Packing }

pub type Weather { mesh: Mesh, celsius: List<F64> }

// Everything starts settled in the climate where it was packed.
pub fn Weather.new(packing: Packing, packed_in: Climate) -> Weather {
  mesh = Mesh(packing)
  Weather { celsius: List.filled(mesh.cells.size, F64(packed_in.celsius)), mesh }
}

pub fn Weather.step(edit self, leg: Leg) { @celsius = conduct_heat(@mesh, @celsius, leg) }

fn conduct_heat(mesh: Mesh, celsius: [F64], leg: Leg) -> List<F64> {
  var nodes = List.filled_by(mesh.cells.size, at => {
    cell = mesh.cells[at]
    capacity = cell.joules_per_degree
    Node { capacity, amount: capacity * celsius[at], links: cell.heat, hub: cell.hub }
  })

  nodes[0].tie(mesh.skin_conductance(leg.wind_m_per_s), leg.climate.celsius)
  network.settle(nodes)
}

// Readings are rounded, so that a crate that sits exactly on a limit isn't put over it by noise in
// the last bits of a float.
const climate_places = 3

pub fn Weather.reading(self, leg: Size) -> Reading {
  panel = @mesh.panel_part(@celsius)
  Reading {
    leg,
    air_celsius: @celsius[@mesh.inner_air()].round_to(climate_places),
    coldest_celsius: (panel.min() else panic("a panel has slices")).round_to(climate_places),
    warmest_celsius: (panel.max() else panic("a panel has slices")).round_to(climate_places),
  }
}

// Returns a reading for the moment of packing, and one for each minute after it.
pub fn travel(packing: Packing, packed_in: Climate, legs: [Leg]) -> List<Reading> {
  var weather = Weather(packing, packed_in), readings = List<Reading>()
  readings.reserve(1 + legs.sum(leg => Int(leg.minutes)))
  readings.push(weather.reading(0))
  for index, leg in legs {
    for _ in 0..leg.minutes {
      weather.step(leg)
      readings.push(weather.reading(index))
    }
  }

  readings
}
