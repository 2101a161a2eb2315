// Applies many updates at once.
//
// One update writes to dozens of cells in two rows, and in a large sketch most of those miss the
// cache. Sorting a batch by node fetches each row once, and gives each core rows of its own.

import ./edge { Edge }
import ./plan { Plan }
import ./row { Row }

// This is enough to keep the cores busy when some nodes have far more updates than others.
const part_count = 256

pub type Batch { halves: List<HalfUpdate> = [] }

// An update, as one of its two nodes sees it.
type HalfUpdate { node: u32, other: u32, is_addition: Bool }

pub fn Batch.new() -> Batch { Batch {} }

pub fn Batch.push(edit self, changed: Edge, is_addition: Bool) {
  (low, high) = (u32(changed.low), u32(changed.high))
  @halves.push(HalfUpdate { node: low, other: high, is_addition })
  @halves.push(HalfUpdate { node: high, other: low, is_addition })
}

pub fn Batch.apply_to(take self, edit rows: [Row], plan: Plan) {
  var halves = take @halves
  halves.sort_by_int(half => half.node)
  rows.parallel_chunks(rows.size / part_count + 1, (first_node, edit part) => {
    start = halves.partition_point(half => half.node < first_node)
    end = halves.partition_point(half => half.node < first_node + part.size)
    for half in halves[start..end] { half.apply_to(edit part[Int(half.node) - first_node], plan) }
  })
}

fn HalfUpdate.apply_to(self, edit row: Row, plan: Plan) {
  changed = Edge { low: min(@node, @other), high: max(@node, @other) }
  added = changed.cell(plan.seed)
  sums = if @is_addition == (@node < @other) { added } else { added.negated() }
  row.add(sums, changed.placement(plan.seed), plan.rounds)
}
