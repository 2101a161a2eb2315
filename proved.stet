// Laws about several calls. This file is only here for its proofs, and users can't import it.

import ./cell
import ./connectivity { Collector, Edge, Node, Plan, Reporter, Sketch, Update, same_sums_are_equal }
import ./edge
import ./field { prime }
import ./history { History }
import ./plan { level_count }
import ./report { ReportNumber, SiteName }
import ./sums { Part, Slot, has_known_nodes, share, total }

// Adding an edge and removing it restores any sketch, whichever node is named first.
pub fn add_then_remove(edit sketch: Sketch, a: Int, b: Int, is_flipped: Bool) {
  claim fails == not has_known_nodes(:add(a, b), sketch.plan)
  claim sketch == old sketch

  sketch.add(a, b)
  if is_flipped { sketch.remove(b, a) } else { sketch.remove(a, b) }
  proof same_sums_are_equal(sketch, old sketch)
}

// A batch does just what its updates would do one at a time, to any sketch. So the other laws hold
// however a stream is cut into batches.
pub fn batch_or_one_at_a_time(before: Sketch, updates: [Update]) -> Bool {
  claim fails == not updates.all(update => has_known_nodes(update, before.plan))
  claim if succeeds { result }

  var batched = copy before, one_at_a_time = copy before
  batched.apply_all(updates)
  apply_each(edit one_at_a_time, updates)

  proof same_sums_are_equal(batched, one_at_a_time)
  batched == one_at_a_time
}

// A batch is undone by a batch of the opposite updates, in any order.
pub fn batch_then_undo(edit sketch: Sketch, updates: [Update], undoing: [Update]) {
  proved require is_permutation(updates.map(opposite), undoing)
  claim fails == not updates.all(update => has_known_nodes(update, sketch.plan))
  claim sketch == old sketch

  sketch.apply_all(updates)
  sketch.apply_all(undoing)
  prove every slot: Slot { sketch.sum_at(slot) == (old sketch).sum_at(slot) } by {
    opposites_cancel(updates, sketch.plan, slot)
  }

  proof same_sums_are_equal(sketch, old sketch)
}

spec fn opposite(update: Update) -> Update {
  match update {
    :add(a, b) => :remove(a, b)
    :remove(a, b) => :add(a, b)
  }
}

proof fn opposites_cancel(updates: [Update], plan: Plan, slot: Slot) {
  claim (total(updates, plan, slot) + total(updates.map(opposite), plan, slot)) % prime == 0

  if updates.last() is some(update) {
    rest = updates[..updates.size - 1]
    opposites_cancel(rest, plan, slot)
  }
}

// The order of a stream doesn't matter.
pub fn reorder(plan: Plan, stream: [Update], reordered: [Update]) -> Bool {
  proved require is_permutation(stream, reordered)
  claim fails == not stream.all(update => has_known_nodes(update, plan))
  claim if succeeds { result }

  first = sketch_of(plan, stream)
  second = sketch_of(plan, reordered)

  proof same_sums_are_equal(first, second)
  first == second
}

// Merging gives the sketch of the combined stream, however its updates were split between the two
// sites. So sketches that were merged in any order and any grouping are equal too.
pub fn merge_two_sites(plan: Plan, here: [Update], there: [Update], combined: [Update]) -> Bool {
  proved require is_permutation(here + there, combined)
  claim fails == not (here + there + combined).all(update => has_known_nodes(update, plan))
  claim if succeeds { result }

  var merged = sketch_of(plan, here)
  merged.merge(sketch_of(plan, there))
  whole = sketch_of(plan, combined)

  // Each sum is a total of the updates' shares, so it can be split and reordered.
  prove every slot: Slot {
    total(here, plan, slot) + total(there, plan, slot) == total(combined, plan, slot)
  }

  proof same_sums_are_equal(merged, whole)
  merged == whole
}

// A sketch reaches another site unchanged.
pub fn send(sketch: Sketch) -> Bool {
  claim succeeds and result

  Sketch.from_bytes(sketch.to_bytes()) == sketch
}

// A reporter and a collector read back from their saves unchanged.
pub fn save_reporter(reporter: Reporter) -> Bool {
  claim succeeds and result

  Reporter.from_bytes(reporter.to_bytes()) == reporter
}

pub fn save_collector(collector: Collector) -> Bool {
  claim succeeds and result

  Collector.from_bytes(collector.to_bytes()) == collector
}

// A collector's sketch equals a plain one that was given each listed site's updates up to its
// position, in any order. A new collector is true to every history, and stays so as it drops sites,
// receives true reports and merges in other true collectors.
pub fn collect(collector: Collector, past: ProofOnly<History>, stream: [Update]) -> Bool {
  proved require collector.is_true(past) and is_permutation(collector.counted_updates(past), stream)
  claim fails == not stream.all(update => has_known_nodes(update, collector.plan))
  claim if succeeds { result }

  combined = collector.sketch()
  plain = sketch_of(collector.plan, stream)
  proof same_sums_are_equal(combined, plain)
  combined == plain
}

// Merging two collectors gives the merge of their sketches, unless it counts a waiting report.
pub fn merge_collectors(north: Collector, south: Collector) -> ProofOnly<Bool> {
  claim if succeeds { result }

  var merged = copy north, both = north.sketch()
  merged.merge(south)
  both.merge(south.sketch())
  combined = merged.sketch()
  prove if merged.keeps_positions_of(north, south) { combined == both } by {
    same_sums_are_equal(combined, both)
  }

  proof_only(not merged.keeps_positions_of(north, south) or combined == both)
}

// After a merge, a site that only one collector listed gets the answers that it would have got
// there, and a report that either one ignored is still ignored.
pub fn carry_on_after_merge(edit north: Collector, south: Collector) {
  claim if succeeds {
    north.answers_as(old north, south) and north.answers_as(south, old north)
  }

  claim if succeeds {
    every name: SiteName {
      every number: ReportNumber {
        if (old north).ignores(name, number) or south.ignores(name, number) {
          north.ignores(name, number)
        }
      }
    }
  }

  north.merge(south)
}

// An edge cancels in a group that has both of its nodes, and isn't seen by one that has neither.
pub fn update_that_stays_on_one_side(
  edit sketch: Sketch,
  update: Update,
  group: [Node],
  round: Size,
) -> ProofOnly<Bool> {
  proved require round < sketch.plan.rounds and group.all_distinct(node => node)
  proved require every node in group { node < sketch.plan.node_count }
  proved require if has_known_nodes(update, sketch.plan) {
    group.has(update.ends().0) == group.has(update.ends().1)
  }

  claim fails == not has_known_nodes(update, sketch.plan)
  claim if succeeds { result }

  before = sketch.cut(group, round)
  sketch.apply(update)
  after = sketch.cut(group, round)
  prove every level in 0..level_count { after.at(level) == before.at(level) } by {
    spec index = level * sketch.plan.rounds + round
    prove every part: Part {
      part.within(after.at(level)) == part.within(before.at(level))
    } by {
      total_gains_shares(old sketch, sketch, update, group, index, part)
    }
  }

  proof_only(every level in 0..level_count { after.at(level) == before.at(level) })
}

// Once a group's own edges have canceled, a single edge that leaves it shows in every round. This
// ties what decoding looks for to what an update writes.
pub fn add_only_outgoing_edge(edit sketch: Sketch, link: Edge, group: [Node], round: Size) {
  proved require round < sketch.plan.rounds and group.all_distinct(node => node)
  proved require group.has(link.low) != group.has(link.high) and sketch.is_empty(group, round)
  claim fails == (link.high >= sketch.plan.node_count)
  claim if succeeds {
    sketch.reveals(group, round, link) and not sketch.is_empty(group, round)
  }

  sketch.add(link.low, link.high)

  spec level = edge.level(link.placement(sketch.plan.seed), round)
  spec index = level * sketch.plan.rounds + round
  spec added = link.cell(sketch.plan.seed)
  prove index % sketch.plan.rounds == round and index / sketch.plan.rounds == level
  prove (old sketch).group_cell(group, round, level) == cell.zero
  proof total_gains_shares(old sketch, sketch, :add(link.low, link.high), group, index, :count)
  proof total_gains_shares(old sketch, sketch, :add(link.low, link.high), group, index, :ids)
  proof total_gains_shares(
    old sketch,
    sketch,
    :add(link.low, link.high),
    group,
    index,
    :fingerprints,
  )
  prove sketch.group_cell(group, round, level)
    == if group.has(link.low) { added } else { added.negated() }
}

spec fn share_in(
  group: [Node],
  update: Update,
  plan: Plan,
  node: Node,
  index: Size,
  part: Part,
) -> Int {
  claim result >= 0

  if group.has(node) { share(update, plan, Slot { node, index, part }) } else { 0 }
}

// A group's total gains the shares of those of the update's two nodes that are in it.
proof fn total_gains_shares(
  before: Sketch,
  after: Sketch,
  update: Update,
  group: [Node],
  index: Size,
  part: Part,
) {
  require group.all_distinct(node => node) and has_known_nodes(update, before.plan)
  require every slot: Slot {
    after.sum_at(slot) == (before.sum_at(slot) + share(update, before.plan, slot)) % prime
  }

  claim after.group_total(group, index, part) % prime
    == (
      before.group_total(group, index, part)
        + share_in(group, update, before.plan, update.ends().0, index, part)
        + share_in(group, update, before.plan, update.ends().1, index, part)
    ) % prime

  if group.last() is some(node) {
    rest = group[..group.size - 1]
    total_gains_shares(before, after, update, rest, index, part)
    slot = Slot { node, index, part }
    prove not rest.has(node)
    prove after.sum_at(slot) == (before.sum_at(slot) + share(update, before.plan, slot)) % prime
    prove after.group_total(group, index, part)
      == after.group_total(rest, index, part) + after.sum_at(slot)
    prove before.group_total(group, index, part)
      == before.group_total(rest, index, part) + before.sum_at(slot)
  }
}

fn sketch_of(plan: Plan, stream: [Update]) -> Sketch {
  claim fails == not stream.all(update => has_known_nodes(update, plan))
  claim if succeeds {
    result.plan == plan
      and every slot: Slot { result.sum_at(slot) == total(stream, plan, slot) % prime }
  }

  var sketch = Sketch(plan)
  apply_each(edit sketch, stream)
  sketch
}

fn apply_each(edit sketch: Sketch, stream: [Update]) {
  claim sketch.plan == old sketch.plan
  claim fails == not stream.all(update => has_known_nodes(update, sketch.plan))
  claim if succeeds {
    every slot: Slot {
      sketch.sum_at(slot) == ((old sketch).sum_at(slot) + total(stream, sketch.plan, slot)) % prime
    }
  }

  for update in stream { sketch.apply(update) }
}
