// Moves heat through the cells. Nothing here depends on the crate's water or air, so its
// temperatures can be followed on their own.

import ./air { Celsius, Climate }
import ./journey { Extremes, Leg, WindSpeed, climate_places }
import ./mesh { Mesh, ends_with_panel }
import ./network { Node }

// All of a leg that matters to heat.
pub data Exposure { celsius: Celsius, wind_m_per_s: WindSpeed = 0.0, is_open: Bool = false }

pub fn Exposure.new(leg: Leg) -> Exposure {
  Exposure { celsius: leg.climate.celsius, wind_m_per_s: leg.wind_m_per_s, is_open: leg.is_open }
}

// Returns each cell's temperature a minute later.
pub fn conduct(mesh: Mesh, celsius: [F64], outside: Exposure) -> List<F64> {
  claim result.size == mesh.cells.size

  var nodes = List.filled_by(mesh.cells.size, at => {
    cell = mesh.cells[at]
    capacity = cell.joules_per_degree
    links = if outside.is_open { cell.heat_when_open } else { cell.heat }
    Node { capacity, amount: capacity * celsius[at], links, hub: cell.hub }
  })

  nodes[0].tie(mesh.skin_conductance(outside.wind_m_per_s), outside.celsius)
  if outside.is_open {
    for space in mesh.spaces {
      nodes[space.cell].tie(mesh.open_heat_conductance(), outside.celsius)
    }
  }

  network.settle(nodes)
}

// The code's own step, which a recursive spec can only use where it's known to return.
pub spec fn after_minute(mesh: Mesh, celsius: [F64], outside: Exposure) -> [F64] {
  if celsius.size <= 1 << 48 and conduct(mesh, celsius, outside) returns _ {
    conduct(mesh, celsius, outside)
  } else {
    []
  }
}

pub spec fn as_packed(mesh: Mesh, packed_in: Climate) -> [F64] {
  mesh.cells.map(_ => F64(packed_in.celsius))
}

// Returns each cell's temperature after some minutes of the same exposure.
pub spec fn after_minutes(mesh: Mesh, start: [F64], outside: Exposure, minutes: Int) -> [F64] {
  if minutes <= 0 { return start }
  after_minute(mesh, after_minutes(mesh, start, outside, minutes - 1), outside)
}

pub spec fn after_legs(mesh: Mesh, start: [F64], legs: [Leg]) -> [F64] {
  last = legs.last() else return start
  after_minutes(mesh, after_legs(mesh, start, legs[..legs.size - 1]), Exposure(last), last.minutes)
}

pub proof fn legs_add_up(mesh: Mesh, start: [F64], first: [Leg], next: [Leg]) {
  claim identical(
    after_legs(mesh, start, first + next),
    after_legs(mesh, after_legs(mesh, start, first), next),
  )

  if not next.is_empty() { legs_add_up(mesh, start, first, next[..next.size - 1]) }
}

// Says that these are the extremes of the panel's cells, as rounded.
pub spec fn has_extremes(panel: Extremes, mesh: Mesh, celsius: [F64]) -> Bool {
  opaque

  celsius.size == mesh.cells.size
    and (any at, coldest in celsius {
      mesh.cells[at].part == :panel
        and identical(panel.coldest_celsius, coldest.round_to(3))
        and every other, cell in mesh.cells {
          cell.part != :panel or coldest <= celsius[other] or coldest.is_nan()
        }
    })
    and (any at, warmest in celsius {
      mesh.cells[at].part == :panel
        and identical(panel.warmest_celsius, warmest.round_to(3))
        and every other, cell in mesh.cells {
          cell.part != :panel or warmest >= celsius[other] or warmest.is_nan()
        }
    })
}

pub fn extremes(mesh: Mesh, celsius: [F64]) -> Extremes {
  proved require ends_with_panel(mesh.cells) and celsius.size == mesh.cells.size
  claim has_extremes(result, mesh, celsius)

  panel = mesh.panel_part(celsius)
  Extremes {
    coldest_celsius: (panel.min() else panic("a panel has slices")).round_to(climate_places),
    warmest_celsius: (panel.max() else panic("a panel has slices")).round_to(climate_places),
  }
}

// The code's own extremes, for a spec's temperatures, or NaN if those aren't this mesh's.
pub spec fn extremes_of(mesh: Mesh, celsius: [F64]) -> Extremes {
  opaque

  if ends_with_panel(mesh.cells)
      and celsius.size == mesh.cells.size
      and extremes(mesh, celsius) returns _ {
    extremes(mesh, celsius)
  } else {
    Extremes { coldest_celsius: F64.nan(), warmest_celsius: F64.nan() }
  }
}

// Returns each cell's temperature at the end of these legs.
pub fn follow(mesh: Mesh, start: [F64], legs: [Leg]) -> List<F64> {
  claim identical(result, after_legs(mesh, start, legs))
  claim if start.size == mesh.cells.size { result.size == mesh.cells.size }

  var celsius = copy start
  for leg in legs {
    spec before = celsius
    for minute in 0..leg.minutes {
      invariant identical(celsius, after_minutes(mesh, before, Exposure(leg), minute))

      celsius = conduct(mesh, celsius, Exposure(leg))
    }
  }

  celsius
}

pub spec fn is_outlook(found: [Extremes], mesh: Mesh, start: [F64], outside: Exposure) -> Bool {
  every minute, panel in found {
    identical(panel, extremes_of(mesh, after_minutes(mesh, start, outside, minute)))
  }
}

// Returns the panel's extremes now, and after each of the next few minutes.
pub fn outlook(mesh: Mesh, start: [F64], outside: Exposure, minutes: Size) -> List<Extremes> {
  proved require ends_with_panel(mesh.cells) and start.size == mesh.cells.size
  claim result.size == minutes + 1
  claim is_outlook(result, mesh, start, outside)

  var celsius = copy start, found: List<Extremes> = [extremes(mesh, start)]
  for minute in 0..minutes {
    invariant identical(celsius, after_minutes(mesh, start, outside, minute))
    invariant found.size == minute + 1 and is_outlook(found, mesh, start, outside)

    celsius = conduct(mesh, celsius, outside)
    found.push(extremes(mesh, celsius))
  }

  found
}
