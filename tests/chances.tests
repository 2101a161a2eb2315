// Measures how often recovery is incomplete, with so few rounds that it can be seen to happen.

import connectivity { Plan, Sketch }

const node_count = 16
const seeds = 300

// A ring is the hardest shape for a round, since every group has exactly two outgoing edges.
type Shape = ring | path | star | clique | cliques_with_two_bridges

fn Shape.has_edge(self, low: Int, high: Int) -> Bool {
  match self {
    :ring => high == low + 1 or high - low == node_count - 1
    :path => high == low + 1
    :star => low == 0
    :clique => true
    :cliques_with_two_bridges => low % 2 == high % 2 or (low == 0 and high < 4)
  }
}

fn is_recovered(shape: Shape, plan: Plan) -> Bool {
  var sketch = Sketch(plan)
  for high in 0..node_count {
    for low in 0..high {
      if shape.has_edge(low, high) { sketch.add(low, high) }
    }
  }

  // Every shape is connected, so anything else has to be marked.
  recovery = sketch.recover()
  expect recovery.pieces.all(piece => piece.is_resolved == (piece.nodes.size == node_count))
  recovery.is_complete()
}

test "recovery fails no more often than its plan states" {
  shape = each(Shape.all)
  plan = Plan(node_count, 0, each(0.5, 0.05))
  var failures = 0
  for seed in 0..seeds {
    if not is_recovered(shape, Plan { ..plan, seed: u64(seed) }) { failures += 1 }
  }

  expect F64(failures) <= F64(seeds) * plan.error_chance()
}

// A search of 2^33 edges found that this ring's first and fifth have the same 64-bit hash under the
// seed 7, so they share a level in every round. The other six hide them until they're a whole cut.
test "the stated chance allows for a seed that no number of rounds can overcome" {
  ring = [33_730, 79_017, 12, 1, 103_597, 78_406, 3, 8]
  plan = Plan { node_count: 103_598, seed: 7, rounds: 100 }
  var sketch = Sketch(plan)
  for at, node in ring { sketch.add(node, ring[(at + 1) % ring.size]) }
  expect sketch.recover().connection(ring[0], ring[1]) == :unknown

  // That's one seed in 2^64.
  expect plan.unresolved_chance() >= 0.5.powi(64)
}

// If the rounds shared their levels, a cut that one missed would be missed by all of them.
test "each round is a fresh try at a cut that the last one missed" {
  failures = [2, 4].map(rounds => {
    var count = 0
    for seed in 0..seeds {
      plan = Plan { node_count, seed: u64(seed), rounds }
      if not is_recovered(:cliques_with_two_bridges, plan) { count += 1 }
    }

    count
  })

  expect failures[0] > 20 and failures[1] * 10 < failures[0]
}
