import ./connectivity { Sketch }

// With so few nodes, generated steps often name the same edge.
type SmallNode = Int where 0 <= it < 5
data Step { a: SmallNode, b: SmallNode, is_removal: Bool }

const small_plan = Plan { node_count: 5, seed: 7, rounds: 4 }

fn Step.update(self) -> Update {
  if @is_removal { :remove(@a, @b) } else { :add(@a, @b) }
}

fn sums_of(steps: [Step]) -> SparseSketch {
  var sparse = SparseSketch()
  for step in steps { sparse.apply(step.update(), small_plan) }
  sparse
}

test "it has the sums that a whole sketch would" (steps: List<Step>) {
  var whole = Sketch(small_plan), expanded = Sketch(small_plan)
  for step in steps { whole.apply(step.update()) }
  expanded.merge_sparse(sums_of(steps))
  expect expanded == whole
}

test "a batch does what its updates would do one at a time" (
  earlier: List<Step>,
  steps: List<Step>,
) {
  var batched = sums_of(earlier)
  batched.apply_all(steps.map(step => step.update()), small_plan)
  expect batched == sums_of(earlier + steps)
}

test "merging gives the sums and fingerprint of both streams" (
  here: List<Step>,
  there: List<Step>,
) {
  var merged = sums_of(here)
  merged.merge(sums_of(there))
  expect merged == sums_of(there + here)
}

test "a node whose edges have canceled takes no room" (steps: List<Step>) {
  undoing = steps.map(step => Step { ..step, is_removal: not step.is_removal })
  var merged = sums_of(steps)
  merged.merge(sums_of(undoing))
  expect merged == SparseSketch()
  expect sums_of(steps + undoing) == SparseSketch()

  var batched = sums_of(steps)
  batched.apply_all(undoing.map(step => step.update()), small_plan)
  expect batched == SparseSketch()
}

test "streams that leave an edge with different counts have different fingerprints" {
  // These are all the ways to give the six edges among four nodes a count of -1, 0 or 1.
  var streams: List<List<Step>> = [[]]
  for b in 0..4 {
    for a in 0..b {
      streams = streams.flat_map(steps => [
        copy steps,
        steps + [Step { a, b, is_removal: false }],
        steps + [Step { a, b, is_removal: true }],
      ])
    }
  }

  expect Set.of(streams.map(steps => sums_of(steps).fingerprint)).size == 729
}
