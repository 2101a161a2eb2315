import connectivity { Edge, Plan, Sketch }
import random
import ./streams { Step, sketch_of, small_plan }

test "sites merged in any order give the sketch of the combined stream" (
  seed: u64,
  sites: List<List<Step>>,
) {
  plan = small_plan(seed)
  var sketches = sites.map(steps => sketch_of(plan, steps)), rng = random.new(seed)
  sketches.push(Sketch(plan))

  // Merging two at random, until one is left, can give any order and any grouping.
  while sketches.size > 1 {
    taken = sketches.swap_remove(rng.below(sketches.size))
    into = rng.below(sketches.size)
    sketches[into].merge(taken)
  }

  expect sketches[0] == sketch_of(plan, sites.flat_map(steps => copy steps))
}

test "one site's removal cancels another's addition" {
  var here = Sketch(small_plan(7)), there = Sketch(small_plan(7))
  here.add(1, 2)
  there.remove(2, 1)
  here.merge(there)
  expect here == Sketch(small_plan(7))
}

test "a count that's doubled 60 times reads as below zero, and once more is back where it began" {
  var sketch = Sketch(Plan(6, 7))
  sketch.add(0, 1)
  at_first = sketch.to_bytes()
  for _ in 0..60 { sketch.merge(copy sketch) }

  recovery = sketch.recover()
  expect recovery.pieces.size == 6 and not recovery.is_complete()
  expect recovery.over_removed == [Edge { low: 0, high: 1 }]
  expect recovery.connection(0, 1) == :unknown

  sketch.merge(copy sketch)
  expect sketch.to_bytes() == at_first
}

test "a sketch with another plan is refused, and changes nothing" {
  plan = small_plan(7)
  before = sketch_of(plan, [Step { a: 0, b: 1, is_removal: false }])
  var sketch = copy before
  expect sketch.merge(Sketch(Plan { ..plan, seed: 8 })) fails :seeds
  expect sketch.merge(Sketch(Plan { ..plan, node_count: 9 })) fails :node_counts
  expect sketch.merge(Sketch(Plan { ..plan, rounds: 3 })) fails :rounds
  expect sketch == before
}
