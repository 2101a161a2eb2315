// Laws about several calls. This file is only here for its proofs, and users can't import it.

import ./connectivity { Plan, Sketch, Update, same_sums_are_equal }
import ./field { prime }
import ./sums { Slot, has_known_nodes, share }

// Adding an edge and removing it restores any sketch, whichever node is named first.
pub fn add_then_remove(edit sketch: Sketch, a: Int, b: Int, is_flipped: Bool) {
  claim fails == not has_known_nodes(:add(a, b), sketch.plan)
  claim sketch == old sketch

  sketch.add(a, b)
  if is_flipped { sketch.remove(b, a) } else { sketch.remove(a, b) }
  proof same_sums_are_equal(sketch, old sketch)
}

// The order of a stream doesn't matter.
pub fn reorder(plan: Plan, stream: [Update], reordered: [Update]) -> Bool {
  proved require is_permutation(stream, reordered)
  claim if succeeds { result }

  first = sketch_of(plan, stream)
  second = sketch_of(plan, reordered)
  prove every slot: Slot { total(stream, plan, slot) == total(reordered, plan, slot) } by {
    permutation_sum(stream, reordered, update => share(update, plan, slot))
  }

  proof same_sums_are_equal(first, second)
  first == second
}

// Merging gives the sketch of the combined stream, however its updates were split between the two
// sites. So sketches that were merged in any order and any grouping are equal too.
pub fn merge_two_sites(plan: Plan, here: [Update], there: [Update], combined: [Update]) -> Bool {
  proved require is_permutation(here + there, combined)
  claim fails == not (here + there + combined).all(update => has_known_nodes(update, plan))
  claim if succeeds { result }

  var merged = sketch_of(plan, here)
  merged.merge(sketch_of(plan, there))
  whole = sketch_of(plan, combined)
  prove every slot: Slot {
    total(here, plan, slot) + total(there, plan, slot) == total(combined, plan, slot)
  } by {
    sum_join(here, there, update => share(update, plan, slot))
    permutation_sum(here + there, combined, update => share(update, plan, slot))
  }

  proof same_sums_are_equal(merged, whole)
  merged == whole
}

fn sketch_of(plan: Plan, stream: [Update]) -> Sketch {
  claim fails == not stream.all(update => has_known_nodes(update, plan))
  claim if succeeds {
    result.plan == plan
      and every slot: Slot { result.sum_at(slot) == total(stream, plan, slot) % prime }
  }

  var sketch = Sketch(plan)
  for at, update in stream {
    invariant sketch.plan == plan
    invariant every slot: Slot {
      sketch.sum_at(slot) == total(stream[..at], plan, slot) % prime
    }

    sketch.apply(update)
  }

  sketch
}

spec fn total(stream: [Update], plan: Plan, slot: Slot) -> Int {
  claim result >= 0

  stream.sum(update => share(update, plan, slot))
}
