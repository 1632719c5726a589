// Moves water vapor through the cells, from high vapor pressure to low.

import ./air { Climate }
import ./ledger { Ledger, Nanograms, Route, nanograms_per_kg }
import ./mesh { Cell, Mesh }
import ./network { Node, step_seconds }

// The most that a cell can hold at its temperature before water condenses in it. Below that, what
// it holds is in proportion to its vapor pressure.
pub data Saturation { pascals: F64, nanograms: F64 }

pub fn Saturation.new(cell: Cell, celsius: F64) -> Saturation {
  pascals = air.saturation_pascals(celsius)
  in_air = cell.volume * pascals / (air.vapor_gas_constant * air.kelvins(celsius))

  // Warm material holds less, so the humidity around it rises. The drift is given at 50%.
  absorbed = cell.absorbs_nanograms * (cell.humidity_drift / 50.0 * (20.0 - celsius)).exp()
  Saturation { pascals, nanograms: absorbed + in_air * nanograms_per_kg }
}

fn Saturation.nanograms_per_pascal(self) -> F64 { @nanograms / @pascals }

// Returns the relative humidity, from 0 to 1, of a cell with this vapor pressure.
pub fn Saturation.humidity(self, vapor_pascals: F64) -> F64 { min(vapor_pascals / @pascals, 1.0) }

// Returns how much of a cell's water is dew or frost. Its vapor pressure says whether there's any,
// since a small, cold cell holds less vapor than the nanogram that rounding can leave in it.
pub fn Saturation.condensed(self, held: Int, vapor_pascals: F64) -> Nanograms {
  if vapor_pascals <= @pascals { 0 } else { max(held - whole(@nanograms), 0) }
}

// The ledger's Ints hold 9,000 tonnes. This leaves room for what a crate takes up in the cold.
const max_absorbed_nanograms = 100_000.0 * nanograms_per_kg

// Vapor fills pores as well as air, and at its densest this much of it weighs 100 tonnes too.
const max_cubic_meters = 500_000.0

// The limits as `Problem` words them, for the claims. A tonne is 1e15 nanograms.
pub spec fn is_within_size_limits(mesh: Mesh) -> Bool {
  mesh.cells.sum(cell => cell.absorbs_nanograms) <= 100e15
    and mesh.cells.sum(cell => cell.volume) <= 5e5
}

pub fn is_countable(mesh: Mesh) -> Bool {
  claim result == is_within_size_limits(mesh)

  mesh.cells.sum(cell => cell.absorbs_nanograms) <= max_absorbed_nanograms
    and mesh.cells.sum(cell => cell.volume) <= max_cubic_meters
}

pub fn whole(nanograms: F64) -> Int {
  nanograms.round().to_int() else panic("the crate's water was checked to be countable")
}

// A wet cell takes this much more water for each pascal above saturation, which is so much that its
// pressure stays there.
const wet_nanograms_per_pascal = 10.0 * nanograms_per_kg

fn settle_with(dry: [Node], saturations: [Saturation], wet: [Bool]) -> List<F64> {
  var nodes = copy dry
  for at, edit node in nodes {
    if wet[at] { node.tie(wet_nanograms_per_pascal, saturations[at].pascals) }
  }

  network.settle(nodes)
}

// Returns each cell's vapor pressure at the end of the step.
//
// Which cells end up wet isn't known beforehand, so this is Newton's method. Whatever the first
// guess was, pressures only fall after it, so cells only dry and the loop ends.
fn settle_pressures(dry: [Node], saturations: [Saturation], held: [Nanograms]) -> List<F64> {
  var wet = List.filled_by(dry.size, at => F64(held[at]) > saturations[at].nanograms)
  var is_first_guess = true
  loop {
    pascals = settle_with(dry, saturations, wet)
    next = List.filled_by(dry.size, at => {
      (is_first_guess or wet[at]) and pascals[at] > saturations[at].pascals
    })

    if next == wet { return pascals }
    (wet, is_first_guess) = (next, false)
  }
}

type Flow { from: Size, to: Size, nanograms: Nanograms }

// Returns what crosses each link, from the highest pressure down. In that order a cell gets all of
// its water before it gives any, which matters since far more may pass through air than it holds.
fn downhill_flows(nodes: [Node], pascals: [F64]) -> List<Flow> {
  var flows = List<Flow>()
  for at, node in nodes[..nodes.size - 1] {
    for (other, conductance) in [(at + 1, node.links.to_next), (node.hub, node.links.to_hub)] {
      amount = whole(conductance * (pascals[at] - pascals[other]))
      if amount > 0 { flows.push(Flow { from: at, to: other, nanograms: amount }) }
      if amount < 0 { flows.push(Flow { from: other, to: at, nanograms: -amount }) }
    }
  }

  flows.sort_by(flow => -pascals[flow.from])
  flows
}

// Returns the vapor that a case's air changes carry in one step, for each pascal of difference.
fn seal_conductance(mesh: Mesh, index: Size, saturations: [Saturation]) -> F64 {
  space = mesh.spaces[index]
  changes = space.seal.air_changes_per_day * step_seconds / (24h).float_seconds()
  changes * saturations[space.cell].nanograms_per_pascal()
}

// A cell that trades vapor with the outside air.
type Inlet { cell: Size, conductance: F64 }

fn Inlet.inflow(self, outside_pascals: F64, pascals: [F64]) -> Int {
  whole(@conductance * (outside_pascals - pascals[@cell]))
}

fn inlets_of(mesh: Mesh, saturations: [Saturation], route: Route?) -> List<Inlet> {
  way = route else return []
  match way {
    :leak => [
      Inlet { cell: mesh.spaces[0].cell, conductance: seal_conductance(mesh, 0, saturations) },
    ]
    :opening => mesh.spaces.map(space => Inlet {
      cell: space.cell,
      conductance: mesh.open_vapor_conductance(),
    })
  }
}

// Moves the vapor for one step, and returns each cell's vapor pressure, which isn't rounded to
// whole nanograms. It trades with the outside air only if there's a route.
pub fn diffuse(
  mesh: Mesh,
  saturations: [Saturation],
  outside: Climate,
  route: Route?,
  edit water: Ledger,
) -> List<F64> {
  claim water.follows(old water, route)
  claim if fails { route is not none }

  var nodes = List.filled_by(mesh.cells.size, at => Node {
    capacity: saturations[at].nanograms_per_pascal(),
    amount: F64(water.held[at]),
    links: mesh.cells[at].vapor,
    hub: mesh.cells[at].hub,
  })

  for index in 1..mesh.spaces.size {
    nodes[mesh.spaces[index - 1].cell].links.to_hub = seal_conductance(mesh, index, saturations)
  }

  inlets = inlets_of(mesh, saturations, route)
  outside_pascals = outside.vapor_pascals()
  for inlet in inlets { nodes[inlet.cell].tie(inlet.conductance, outside_pascals) }
  pascals = settle_pressures(nodes, saturations, water.held)

  // Water comes in first and goes out last, for the same reason that the flows are in order.
  if route is some(way) {
    for inlet in inlets {
      water.admit(way, inlet.cell, max(inlet.inflow(outside_pascals, pascals), 0))
    }
  }

  for flow in downhill_flows(nodes, pascals) { water.move(flow.from, flow.to, flow.nanograms) }

  if route is some(way) {
    for inlet in inlets {
      water.admit(way, inlet.cell, min(inlet.inflow(outside_pascals, pascals), 0))
    }
  }

  pascals
}
