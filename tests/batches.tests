import connectivity { Plan, Sketch, UnknownNode, Update }
import random
import ./streams { Step, sketch_of, small_plan }

test "a batch gives the same sketch as its updates one at a time" (
  seed: u64,
  earlier: List<Step>,
  steps: List<Step>,
) {
  var sketch = sketch_of(small_plan(seed), earlier)
  sketch.apply_all(steps.map(step => step.update()))
  expect sketch == sketch_of(small_plan(seed), earlier + steps)
}

test "that's also so when the nodes are shared among the cores unevenly" {
  node_count = each(1, 255, 256, 257, 1001)
  plan = Plan { node_count, seed: 7, rounds: 3 }
  var rng = random.new(1), one_by_one = Sketch(plan), batched = Sketch(plan)
  var updates: List<Update> = [:add(0, node_count - 1)]
  for _ in 0..3000 {
    (a, b) = (rng.below(node_count), rng.below(node_count))
    updates.push(if rng.chance(0.7) { :add(a, b) } else { :remove(a, b) })
  }

  for update in updates { one_by_one.apply(update) }
  batched.apply_all(updates)
  expect batched == one_by_one
}

test "a graph with no nodes takes an empty batch" {
  var sketch = Sketch(Plan(0, 7))
  sketch.apply_all([])
  expect sketch == Sketch(Plan(0, 7))
}

test "a batch with an unknown node changes nothing" {
  var sketch = Sketch(Plan(4, 7))
  expect sketch.apply_all([:add(0, 1), :remove(2, 4)]) fails UnknownNode { node: 4, node_count: 4 }
  expect sketch == Sketch(Plan(4, 7))
}
