data Sample { capacity: u8, level: i8, to_next: u8, to_hub: u8, is_hub: Bool }

fn nodes_of(samples: [Sample]) -> List<Node> {
  List.filled_by(samples.size, at => {
    sample = samples[at]
    capacity = F64(sample.capacity) + 1.0
    hub = samples[at + 1..].find_where(later => later.is_hub).map(gap => at + 1 + gap)
    Node {
      capacity,
      amount: capacity * F64(sample.level),
      links: Links { to_next: F64(sample.to_next), to_hub: F64(sample.to_hub) },
      hub: hub else samples.size - 1,
    }
  })
}

test "each node gains just what flows in at the final levels" (samples: List<Sample>) {
  if samples.is_empty() { return }
  nodes = nodes_of(samples)
  levels = settle(nodes)

  var amounts = nodes.map(node => node.amount)
  for at, node in nodes[..nodes.size - 1] {
    for (other, conductance) in [(at + 1, node.links.to_next), (node.hub, node.links.to_hub)] {
      flow = conductance * (levels[at] - levels[other])
      amounts[at] -= flow
      amounts[other] += flow
    }
  }

  // A hub adds up a term for each node, and each addition may round. That only matters from about
  // 40 nodes on.
  rounding = F64(nodes.size) * F64.epsilon() * nodes.sum(node => node.amount.abs())
  for at, node in nodes {
    expect (amounts[at] - node.capacity * levels[at]).abs() < max(1e-8, rounding)
  }
}

test "a tied node moves toward the fixed level" {
  var node = Node { capacity: 3.0, amount: 60.0, links: Links {}, hub: 0 }
  node.tie(1.0, 0.0)
  expect settle([node]) == [15.0]
}

test "a huge conductance evens two nodes out, and loses nothing" {
  levels = settle([
    Node { capacity: 1e-6, amount: 3e-6, links: Links { to_next: 1e15 }, hub: 1 },
    Node { capacity: 2e-6, amount: 0.0, links: Links {}, hub: 1 },
  ])

  expect levels.all(level => (level - 1.0).abs() < 1e-12)
}
