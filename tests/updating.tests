import connectivity { Plan, Sketch, UnknownNode }
import random
import ./streams { SmallNode, Step, sketch_of, small_plan }

test "adding an edge and removing it restores the sketch" (
  seed: u64,
  steps: List<Step>,
  a: SmallNode,
  b: SmallNode,
) {
  before = sketch_of(small_plan(seed), steps)
  var sketch = copy before
  sketch.add(a, b)
  expect (sketch == before) == (a == b)
  sketch.remove(b, a)
  expect sketch == before
}

test "a removal can come before its addition" {
  var sketch = Sketch(small_plan(7))
  sketch.remove(1, 2)
  expect sketch != Sketch(small_plan(7))
  sketch.add(1, 2)
  expect sketch == Sketch(small_plan(7))
}

test "an edge that's added twice has to be removed twice" {
  var once = Sketch(small_plan(7)), twice = Sketch(small_plan(7))
  once.add(1, 2)
  twice.add(1, 2)
  twice.add(1, 2)
  expect twice != once
  twice.remove(1, 2)
  expect twice == once
}

test "the order of a stream doesn't matter" (seed: u64, steps: List<Step>) {
  var shuffled = copy steps, rng = random.new(seed)
  rng.shuffle(edit shuffled)
  expect sketch_of(small_plan(seed), shuffled) == sketch_of(small_plan(seed), steps)
}

test "an unknown node is refused, and changes nothing" {
  node = each(-1, 4, Int.min_value(), Int.max_value())
  refusal = UnknownNode { node, node_count: 4 }
  var sketch = Sketch(Plan(4, 7))
  expect sketch.add(0, node) fails refusal
  expect sketch.remove(node, 3) fails refusal
  expect sketch.add(node, node) fails refusal
  expect sketch == Sketch(Plan(4, 7))
}
