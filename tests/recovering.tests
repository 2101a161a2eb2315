import connectivity { Edge, Piece, Plan, Recovery, Sketch, UnknownNode, Update }
import random
import ./model { edge_counts, edges_where, leaves, lowest_reachable }
import ./streams { Step, node_count, sketch_of, small_plan }

test "removing a bridge splits a piece" {
  var sketch = Sketch(Plan(5, 7))
  for (a, b) in [(0, 3), (3, 1), (1, 2)] { sketch.add(a, b) }
  expect sketch.recover().connection(0, 2) == :connected

  sketch.remove(1, 3)
  recovery = sketch.recover()
  expect recovery.is_complete() and recovery.connection(0, 2) == :separate
  expect recovery.pieces.map(piece => piece.nodes) == [[0, 3], [1, 2], [4]]
  expect Set.of(recovery.forest) == Set.of([Edge { low: 0, high: 3 }, Edge { low: 1, high: 2 }])
  expect recovery.connection(0, 5) fails UnknownNode { node: 5, node_count: 5 }
}

test "a graph with no nodes has no pieces" {
  recovery = Sketch(Plan(0, 7)).recover()
  expect recovery.is_complete() and recovery.pieces.is_empty() and recovery.forest.is_empty()
}

test "an edge that's removed but never added joins nothing, and is reported" {
  var sketch = Sketch(Plan(4, 7))
  sketch.add(0, 1)
  sketch.remove(1, 2)
  recovery = sketch.recover()
  expect recovery.over_removed == [Edge { low: 1, high: 2 }]
  expect recovery.pieces == [
    Piece { nodes: [0, 1], is_resolved: false },
    Piece { nodes: [2], is_resolved: false },
    Piece { nodes: [3], is_resolved: true },
  ]

  expect recovery.connection(0, 2) == :unknown and recovery.connection(0, 3) == :separate
  expect recovery.connection(2, 0) == :unknown and recovery.connection(3, 0) == :separate
  expect recovery.connection(0, 1) == :connected
}

test "an edge is found however many times it was added" {
  var sketch = Sketch(Plan(2, 7))
  sketch.add(0, 1)
  for _ in 0..59 {
    sketch.merge(copy sketch)
    expect sketch.recover().forest == [Edge { low: 0, high: 1 }]
  }
}

// Checks all that a recovery says, whether or not it's complete, against the edges themselves.
fn expect_truthful(recovery: Recovery, counts: Map<Edge, Int>) {
  size = recovery.plan.node_count
  present = edges_where(counts, count => count > 0)
  expect recovery.forest.all(edge => present.has(edge))
  expect recovery.over_removed.all(edge => counts.get(edge) is some(count) and count < 0)

  // The pieces are the forest's trees. One more edge than this would make a cycle.
  trees = lowest_reachable(size, recovery.forest)
  nodes = List<Int>.filled_by(size, node => node)
  tree_nodes = nodes.group_by(node => trees[node]).values()
  expect recovery.pieces.map(piece => piece.nodes.map(node => Int(node))) == tree_nodes
  expect recovery.forest.size == size - recovery.pieces.size

  uncanceled = edges_where(counts, count => count != 0)
  for index, piece in recovery.pieces {
    expect piece.is_resolved == not uncanceled.any(edge => leaves(edge, tree_nodes[index]))
    expect piece.nodes.all(node => recovery.piece_index(node) == index)
  }

  // A node's only edge can't be missed, so it's in the forest or else reported.
  for node in nodes {
    if uncanceled.filter(edge => leaves(edge, [node])) is [only] {
      expect if present.has(only) {
        recovery.forest.has(only)
      } else {
        recovery.over_removed.has(only)
      }
    }
  }

  truth = lowest_reachable(size, present)
  for a in nodes {
    for b in nodes {
      match recovery.connection(a, b) {
        :connected => expect truth[a] == truth[b]
        :separate => expect truth[a] != truth[b]
        :unknown => {
          expect not recovery.is_complete()
          for node in [a, b] {
            expect not recovery.pieces[recovery.piece_index(node)].is_resolved
          }
        }
      }
    }
  }
}

test "a stream that only removes what's there is recovered in full" (seed: u64, steps: List<Step>) {
  var kept = List<Step>()
  for step in steps {
    kept.push(step)
    if edge_counts(kept).any((_, count) => count < 0) { _ = kept.pop() }
  }

  recovery = sketch_of(small_plan(seed), kept).recover()
  expect recovery.is_complete()
  expect_truthful(recovery, edge_counts(kept))
}

test "any stream is recovered truthfully, even with too few rounds" (seed: u64, steps: List<Step>) {
  plan = Plan { node_count, seed, rounds: each(1, 2, 20) }
  expect_truthful(sketch_of(plan, steps).recover(), edge_counts(steps))
}

test "a larger graph is recovered truthfully from batches at two sites" (seed: u64) {
  var rng = random.new(seed), counts = Map<Edge, Int>(), updates = List<Update>()
  size = 20 + rng.below(60)
  for _ in 0..rng.below(2 * size) {
    high = 1 + rng.below(size - 1)
    low = rng.below(high)
    is_removal = rng.chance(0.05)
    counts.get_or_insert(Edge { low, high }, 0) += if is_removal { -1 } else { 1 }
    updates.push(if is_removal { :remove(high, low) } else { :add(low, high) })
  }

  plan = Plan { node_count: size, seed, rounds: each(1, 3, 30) }
  var here = Sketch(plan), there = Sketch(plan)
  here.apply_all(updates[..updates.size / 2])
  there.apply_all(updates[updates.size / 2..])
  here.merge(there)
  expect_truthful(here.recover(), counts)
}

// Removals join nothing, so 1 and 5 stay apart from the rest. For about one seed in 80 the four
// removals share a level, where only their fingerprints don't cancel.
test "a piece isn't resolved when its edges cancel in their counts and ids" {
  removals = [(1, 4), (1, 6), (0, 5), (2, 5)].map(((a, b)) => Step { a, b, is_removal: true })
  steps = removals + [Step { a: 1, b: 5, is_removal: false }]
  for seed in 0..1000 {
    plan = Plan { node_count, seed: u64(seed), rounds: 1 }
    expect_truthful(sketch_of(plan, steps).recover(), edge_counts(steps))
  }
}

test "one round leaves a ring unresolved for some seeds, and says so" {
  ring = List.filled_by(node_count, a => Step { a, b: (a + 1) % node_count, is_removal: false })
  var incomplete = 0
  for seed in 0..200 {
    recovery = sketch_of(Plan { node_count, seed: u64(seed), rounds: 1 }, ring).recover()
    expect_truthful(recovery, edge_counts(ring))
    if not recovery.is_complete() { incomplete += 1 }
  }

  expect incomplete > 0
}
