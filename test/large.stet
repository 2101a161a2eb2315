// Recovers graphs that are too large for the ordinary tests, after merging them from two sites.

import connectivity { Edge, Plan, Sketch, Update }

fn merged_from_two_sites(node_count: Int, here: [Update], there: [Update]) -> Sketch {
  plan = Plan(node_count, 7)
  var sketch = Sketch(plan), other = Sketch(plan)
  sketch.apply_all(here)
  other.apply_all(there)
  sketch.merge(Sketch.from_bytes(other.to_bytes()))
  sketch
}

// A long ring takes the most rounds, since its groups never have more than two outgoing edges.
fn check_cut_ring() {
  size = 70_000
  ring = List<Update>.filled_by(size, node => :add(node, (node + 1) % size))
  recovery = merged_from_two_sites(size, ring, [:remove(9, 10), :remove(66_000, 66_001)]).recover()
  if not recovery.is_complete() { panic("the ring is unresolved") }
  if recovery.pieces.map(piece => piece.nodes.size) != [4009, 65_991] { panic("wrong arcs") }
  if recovery.forest.size != size - 2 { panic("the ring's forest has the wrong size") }
}

// Every edge is added, and then all but one of those between odd and even nodes are removed.
fn check_hidden_bridge() {
  size = 1500
  bridge = Edge { low: 700, high: 1201 }
  var additions = List<Update>(), removals = List<Update>()
  for high in 0..size {
    for low in 0..high {
      additions.push(:add(low, high))
      if low % 2 != high % 2 and (Edge { low, high }) != bridge {
        removals.push(:remove(low, high))
      }
    }
  }

  recovery = merged_from_two_sites(size, additions, removals).recover()
  if not recovery.is_complete() or recovery.pieces.size != 1 { panic("the halves aren't joined") }
  if recovery.forest.filter(edge => edge.low % 2 != edge.high % 2) != [bridge] {
    panic("the halves are joined by the wrong edges")
  }
}

// A batch packs its nodes' numbers, so this has a path through nodes of up to 22 bits.
fn check_high_nodes() {
  size = (1 << 21) + 2
  plan = Plan { node_count: size, seed: 7, rounds: 4 }
  updates = List<Update>.filled_by(21, bit => :add((1 << bit) + 1, (2 << bit) + 1))
  var batched = Sketch(plan), one_by_one = Sketch(plan)
  batched.apply_all(updates)
  for update in updates { one_by_one.apply(update) }
  if batched != one_by_one { panic("a batch differs from its updates") }
  if batched.edge_leaving([size - 1]) != :found(Edge { low: (1 << 20) + 1, high: size - 1 }) {
    panic("the last node's edge is lost")
  }
}

fn main() {
  check_high_nodes()
  check_cut_ring()
  check_hidden_bridge()
}
