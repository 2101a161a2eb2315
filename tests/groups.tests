import connectivity { Edge, Plan, Sketch, UnknownNode }
import ./model { edge_counts, edges_where, leaves }
import ./streams { SmallNode, Step, sketch_of, small_plan }

test "a group's own edges cancel, and reveal the one that leaves it" (seed: u64) {
  var sketch = Sketch(small_plan(seed))
  for a in 0..5 {
    for b in 0..a { sketch.add(a, b) }
  }

  expect sketch.edge_leaving([0, 1, 2, 3, 4]) == :closed
  sketch.add(6, 3)
  expect sketch.edge_leaving([0, 1, 2, 3, 4]) == :found(Edge { low: 3, high: 6 })
  expect sketch.edge_leaving([6, 7]) == :found(Edge { low: 3, high: 6 })
  expect sketch.edge_leaving([0, 1, 2, 3, 4, 6, 3]) == :closed
  expect sketch.edge_leaving([]) == :closed
}

test "what leaves a group agrees with a list of the edges" (
  seed: u64,
  steps: List<Step>,
  nodes: List<SmallNode>,
) {
  group = nodes.map(node => Int(node))
  counts = edge_counts(steps)
  present = edges_where(counts, count => count > 0).filter(edge => leaves(edge, group))
  negative = edges_where(counts, count => count < 0).filter(edge => leaves(edge, group))
  match sketch_of(small_plan(seed), steps).edge_leaving(group) {
    :found(edge) => expect present.has(edge)
    :closed => expect present.is_empty() and negative.is_empty()
    :unresolved => expect not negative.is_empty()
  }
}

test "a group is unresolved when its two edges share a level, which they do 5 times in 24" {
  var unresolved = 0
  for seed in 0..2400 {
    var sketch = Sketch(Plan { node_count: 3, seed: u64(seed), rounds: 1 })
    sketch.add(0, 1)
    sketch.add(1, 2)
    outgoing = sketch.edge_leaving([1])
    expect outgoing != :closed
    if outgoing is :unresolved { unresolved += 1 }
  }

  expect 440 <= unresolved <= 560  // That's 500, give or take three standard deviations.
}

// For about one seed in 80 these four share a level, where only their fingerprints don't cancel.
test "a group isn't closed when its edges cancel in their counts and ids" {
  for seed in 0..1000 {
    var sketch = Sketch(Plan { node_count: 7, seed: u64(seed), rounds: 1 })
    sketch.apply_all([:add(1, 4), :add(1, 6), :add(0, 5), :add(2, 5)])
    expect sketch.edge_leaving([1, 5]) != :closed
  }
}

test "a group with an unknown node is refused" {
  expect Sketch(Plan(4, 7)).edge_leaving([0, 4]) fails UnknownNode { node: 4, node_count: 4 }
}
