// Small generated streams, which the other tests share.

import connectivity { Plan, Sketch, Update }

// With so few nodes, generated steps often name the same edge.
pub const node_count = 8

pub type SmallNode = Int where 0 <= it < node_count
pub data Step { a: SmallNode, b: SmallNode, is_removal: Bool }

pub fn Step.update(self) -> Update {
  if @is_removal { :remove(@a, @b) } else { :add(@a, @b) }
}

pub fn small_plan(seed: u64) -> Plan { Plan(node_count, seed, 1e-9) }

pub fn sketch_of(plan: Plan, steps: [Step]) -> Sketch {
  var sketch = Sketch(plan)
  for step in steps { sketch.apply(step.update()) }
  sketch
}
