// Takes one step of diffusion through a row of connected nodes. Heat, vapor and air all use it.
//
// The step is implicit (backward Euler), so it stays stable although a pocket of air settles in
// seconds and a panel takes weeks.

pub const step_seconds = 60.0

// The conductances from a node to later ones, as the amount that flows in one step for each unit of
// difference in level.
pub data Links { to_next: F64 = 0.0, to_hub: F64 = 0.0 }

// A node holds `capacity` times its level, which is a temperature or a pressure.
//
// The nodes come in runs, each of which shares a hub: the node just after the run. The last node's
// hub and links are ignored.
pub data Node { capacity: F64, amount: F64, links: Links, hub: Size }

// Connects the node to something so large that its level doesn't change.
pub fn Node.tie(edit self, conductance: F64, level: F64) {
  @capacity += conductance
  @amount += conductance * level
}

fn Node.weight(self) -> F64 { @capacity + @links.to_next + @links.to_hub }

// Returns each node's level at the end of the step.
//
// Each node in turn is folded into its two later neighbors. That never subtracts one conductance
// from another, so a metal foil beside a foam costs no precision.
pub fn settle(take nodes: List<Node>) -> List<F64> {
  require not nodes.is_empty()
  claim result.size == (old nodes).size

  last = nodes.size - 1
  for at in 0..last {
    node = nodes[at]
    next_share = node.links.to_next / node.weight()
    hub_share = node.links.to_hub / node.weight()
    nodes[at + 1].absorb(node, next_share)
    nodes[node.hub].absorb(node, hub_share)
    if node.hub != at + 1 { nodes[at + 1].links.to_hub += next_share * node.links.to_hub }
  }

  var levels = List.filled(nodes.size, 0.0)
  levels[last] = nodes[last].amount / nodes[last].capacity
  for at in reverse 0..last {
    node = nodes[at]
    drawn = node.links.to_next * levels[at + 1] + node.links.to_hub * levels[node.hub]
    levels[at] = (node.amount + drawn) / node.weight()
  }

  levels
}

fn Node.absorb(edit self, other: Node, share: F64) {
  @capacity += share * other.capacity
  @amount += share * other.amount
}
