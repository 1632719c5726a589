// Moves heat through the cells. Nothing here depends on the crate's water or air, so its
// temperatures can be followed on their own.

import ./air { Celsius }
import ./journey { Extremes, Leg, WindSpeed, climate_places }
import ./mesh { Mesh, ends_with_panel }
import ./network { Node }

// All of a leg that matters to heat.
pub data Exposure { celsius: Celsius, wind_m_per_s: WindSpeed = 0.0, is_open: Bool = false }

pub fn Exposure.new(leg: Leg) -> Exposure {
  Exposure { celsius: leg.climate.celsius, wind_m_per_s: leg.wind_m_per_s, is_open: leg.is_open }
}

// Returns each cell's temperature a minute later.
pub fn conduct(mesh: Mesh, celsius: [F64], outside: Exposure) -> List<F64> {
  claim result.size == mesh.cells.size

  var nodes = List.filled_by(mesh.cells.size, at => {
    cell = mesh.cells[at]
    capacity = cell.joules_per_degree
    Node { capacity, amount: capacity * celsius[at], links: cell.heat, hub: cell.hub }
  })

  nodes[0].tie(mesh.skin_conductance(outside.wind_m_per_s), outside.celsius)
  if outside.is_open {
    for space in mesh.spaces {
      nodes[space.cell].tie(mesh.open_heat_conductance(), outside.celsius)
    }
  }

  network.settle(nodes)
}

// The code's own step, which a recursive spec can only use where it's known to return.
pub spec fn after_minute(mesh: Mesh, celsius: [F64], outside: Exposure) -> [F64] {
  if celsius.size <= 1 << 48 and conduct(mesh, celsius, outside) returns _ {
    conduct(mesh, celsius, outside)
  } else {
    []
  }
}

// Says that these are the extremes of the panel's cells, as rounded.
pub spec fn has_extremes(panel: Extremes, mesh: Mesh, celsius: [F64]) -> Bool {
  opaque

  celsius.size == mesh.cells.size
    and (any at, coldest in celsius {
      mesh.cells[at].part == :panel
        and identical(panel.coldest_celsius, coldest.round_to(3))
        and every other, cell in mesh.cells {
          cell.part != :panel or coldest <= celsius[other] or coldest.is_nan()
        }
    })
    and (any at, warmest in celsius {
      mesh.cells[at].part == :panel
        and identical(panel.warmest_celsius, warmest.round_to(3))
        and every other, cell in mesh.cells {
          cell.part != :panel or warmest >= celsius[other] or warmest.is_nan()
        }
    })
}

pub fn extremes(mesh: Mesh, celsius: [F64]) -> Extremes {
  proved require ends_with_panel(mesh.cells) and celsius.size == mesh.cells.size
  claim has_extremes(result, mesh, celsius)

  panel = mesh.panel_part(celsius)
  Extremes {
    coldest_celsius: (panel.min() else panic("a panel has slices")).round_to(climate_places),
    warmest_celsius: (panel.max() else panic("a panel has slices")).round_to(climate_places),
  }
}

// Returns each cell's temperature at the end of these legs.
pub fn follow(mesh: Mesh, start: [F64], legs: [Leg]) -> List<F64> {
  var celsius = copy start
  for leg in legs {
    for _ in 0..leg.minutes { celsius = conduct(mesh, celsius, Exposure(leg)) }
  }

  celsius
}

// Returns the panel's extremes now, and after each of the next few minutes.
pub fn outlook(mesh: Mesh, start: [F64], outside: Exposure, minutes: Size) -> List<Extremes> {
  proved require ends_with_panel(mesh.cells) and start.size == mesh.cells.size

  var celsius = copy start, found: List<Extremes> = [extremes(mesh, start)]
  for _ in 0..minutes {
    celsius = conduct(mesh, celsius, outside)
    found.push(extremes(mesh, celsius))
  }

  found
}
