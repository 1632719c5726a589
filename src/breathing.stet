// Moves air through the seals when pressures differ, as they do when an aircraft climbs or a case
// cools, along with the vapor that the air carries.
//
// An amount of air is measured as pressure times volume over temperature, in Pa·m³/K.

import ./air { Climate }
import ./ledger { Ledger, Route, nanograms_per_kg }
import ./mesh { Mesh, Space }
import ./network { Links, Node, step_seconds }
import ./vapor { Saturation }

// The air in each case, from the outside in.
pub type Lungs { amounts: List<F64> }

fn air_per_pascal(mesh: Mesh, space: Space, celsius: F64) -> F64 {
  mesh.cells[space.cell].volume / air.kelvins(celsius)
}

pub fn Lungs.new(mesh: Mesh, climate: Climate) -> Lungs {
  Lungs {
    amounts: mesh.spaces.map(space => {
      air_per_pascal(mesh, space, climate.celsius) * climate.pascals()
    }),
  }
}

// Returns the air that crosses a seal in one step, for each pascal of difference.
fn seal_conductance(space: Space, outside: Climate) -> F64 {
  cubic_meters = space.seal.liters_per_hour_per_hpa / 1000.0 / 100.0 * step_seconds / 3600.0
  cubic_meters * outside.pascals() / air.kelvins(outside.celsius)
}

// For each case, its pressure at the end of a step, and the air that has gone in through its seal,
// or out if that's negative.
type Breath { pascals: List<F64>, inflows: List<F64> }

fn Lungs.next_breath(self, mesh: Mesh, celsius: [F64], outside: Climate) -> Breath {
  conductances = mesh.spaces.map(space => seal_conductance(space, outside))
  var nodes = List.filled_by(mesh.spaces.size, index => Node {
    capacity: air_per_pascal(mesh, mesh.spaces[index], celsius[mesh.spaces[index].cell]),
    amount: @amounts[index],
    links: Links { to_next: conductances.get(index + 1) else 0.0 },
    hub: index + 1,
  })

  nodes[0].tie(conductances[0], outside.pascals())
  pascals = network.settle(nodes)
  inflows = List.filled_by(pascals.size, index => {
    around = if index == 0 { outside.pascals() } else { pascals[index - 1] }
    conductances[index] * (around - pascals[index])
  })

  Breath { pascals, inflows }
}

// Returns the vapor in a unit of air, if that's the given share of the air's pressure.
fn nanograms_in_air(share: F64) -> F64 { share / air.vapor_gas_constant * nanograms_per_kg }

// Takes air out of a case, and returns the vapor that goes with it. Dew stays behind.
fn Lungs.draw(edit self, index: Size, amount: F64, held: Int, saturated_share: F64) -> Int {
  nanograms = amount * min(F64(held) / @amounts[index], nanograms_in_air(saturated_share))
  @amounts[index] -= amount
  vapor.whole(nanograms)
}

// Moves the air for one step. Water passes to or from the outside only if there's a route.
//
// Inward flows are followed from the outside in, and outward ones from the inside out, so a narrow
// gap gets its air before it passes on more than it holds.
pub fn Lungs.breathe(
  edit self,
  mesh: Mesh,
  celsius: [F64],
  saturations: [Saturation],
  outside: Climate,
  route: Route?,
  edit water: Ledger,
) {
  claim water.follows(old water, route)
  claim if fails { route is not none }

  Breath { pascals, inflows } = @next_breath(mesh, celsius, outside)
  cells = mesh.spaces.map(space => space.cell)
  saturated =
    List.filled_by(cells.size, index => saturations[cells[index]].pascals / pascals[index])

  if route is some(way) and inflows[0] > 0.0 {
    nanograms = inflows[0] * nanograms_in_air(outside.vapor_pascals() / outside.pascals())
    water.admit(way, cells[0], vapor.whole(nanograms))
    @amounts[0] += inflows[0]
  }

  for inner in 1..cells.size {
    if inflows[inner] > 0.0 {
      @pass(inner - 1, inner, inflows[inner], cells, saturated, edit water)
    }
  }

  for inner in reverse 1..cells.size {
    if inflows[inner] < 0.0 {
      @pass(inner, inner - 1, -inflows[inner], cells, saturated, edit water)
    }
  }

  if route is some(way) and inflows[0] < 0.0 {
    nanograms = @draw(0, -inflows[0], water.held[cells[0]], saturated[0])
    water.admit(way, cells[0], -nanograms)
  }
}

// Moves air, with its vapor, from one case to another.
fn Lungs.pass(
  edit self,
  from: Size,
  to: Size,
  amount: F64,
  cells: [Size],
  saturated_shares: [F64],
  edit water: Ledger,
) {
  claim water.follows(old water, none)

  nanograms = @draw(from, amount, water.held[cells[from]], saturated_shares[from])
  @amounts[to] += amount
  water.move(cells[from], cells[to], nanograms)
}

// Returns the pressure around the panel.
pub fn Lungs.inner_pascals(self, mesh: Mesh, celsius: [F64]) -> F64 {
  inner = mesh.spaces.size - 1
  @amounts[inner] / air_per_pascal(mesh, mesh.spaces[inner], celsius[mesh.inner_air()])
}
