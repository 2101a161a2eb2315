// Applies many updates at once.
//
// One update writes to dozens of cells in two rows, and in a large sketch most of those miss the
// cache. Sorting a batch by node fetches each row once, and gives each core rows of its own.

import ./connectivity { Update }
import ./edge { Edge, Node, UnknownNode, checked_node }
import ./field { prime }
import ./plan { Plan, max_nodes }
import ./row { Row }
import ./sums { Slot, sum_at }

// This is enough to keep the cores busy when some nodes have far more updates than others.
const part_count = 256

pub type Batch { halves: List<HalfUpdate> = [] }

// An update, as one of its two nodes sees it.
type HalfUpdate { node: u32, other: u32, is_addition: Bool }
  where node != other and node < max_nodes and other < max_nodes

pub fn Batch.new(updates: [Update], plan: Plan) -> Batch fails UnknownNode {
  claim fails == not updates.all(update => sums.has_known_nodes(update, plan))
  claim if succeeds {
    every slot: Slot { result.total(plan, slot) == sums.total(updates, plan, slot) }
  }

  var pending = Batch {}
  for at, update in updates {
    invariant every slot: Slot {
      pending.total(plan, slot) == sums.total(updates[..at], plan, slot)
    }

    (a, b) = update.ends()
    changed = Edge.between(checked_node(a, plan), checked_node(b, plan)) else continue
    pending.push(changed, update is :add(_, _))
  }

  pending
}

fn Batch.push(edit self, changed: Edge, is_addition: Bool) {
  claim every plan: Plan {
    every slot: Slot {
      @total(plan, slot)
        == (old self).total(plan, slot) + sums.edge_share(changed, is_addition, plan, slot)
    }
  }

  (low, high) = (u32(changed.low), u32(changed.high))
  @halves.push(HalfUpdate { node: low, other: high, is_addition })
  @halves.push(HalfUpdate { node: high, other: low, is_addition })
}

pub fn Batch.apply_to(take self, edit rows: [Row], plan: Plan) {
  claim every slot: Slot {
    slot.node >= rows.size
      or sum_at(rows, slot.node, slot.index, slot.part)
        == (sum_at(old rows, slot.node, slot.index, slot.part) + (old self).total(plan, slot))
          % prime
  }

  var halves = take @halves
  halves.sort_by_int(half => half.node)
  rows.parallel_chunks(rows.size / part_count + 1, (first_node, edit part) => {
    invariant every node in first_node..rows.size { identical(rows[node], (old rows)[node]) }
    invariant every slot: Slot {
      slot.node >= min(first_node, rows.size)
        or slot.part.within(rows[slot.node].at(slot.index))
          == (slot.part.within((old rows)[slot.node].at(slot.index)) + total(halves, plan, slot))
            % prime
    }

    apply_to_part(halves, edit part, first_node, plan)
  })
}

// Does the same to a sketch that leaves out its empty rows, in time that follows the batch's size.
pub fn Batch.apply_to_sparse(take self, edit rows: Map<Node, Row>, plan: Plan) {
  var halves = take @halves
  halves.sort_by_int(half => half.node)
  var nodes: List<Node> = halves.map(half => Int(half.node))
  nodes.dedup()

  // The cores can't share the map, so the rows are moved out of it while they change.
  var touched = List<Row>()
  for node in nodes { touched.push(rows.swap_remove(node) else Row.new()) }
  touched.parallel_chunks(1, (at, edit part) => apply_to_part(halves, edit part, nodes[at], plan))
  for at, own in take touched {
    if not own.is_empty() { rows[nodes[at]] = own }
  }
}

// Applies those of the sorted `halves` whose rows are in `part`, which starts at `first_node`.
fn apply_to_part(halves: [HalfUpdate], edit part: [Row], first_node: Size, plan: Plan) {
  proved require halves.sorted((a, b) => a.node < b.node)
  claim every slot: Slot {
    if first_node <= slot.node < first_node + part.size {
      slot.part.within(part[slot.node - first_node].at(slot.index))
        == (
          slot.part.within((old part)[slot.node - first_node].at(slot.index))
            + total(halves, plan, slot)
        ) % prime
    }
  }

  start = halves.partition_point(half => half.node < first_node)
  end = halves.partition_point(half => half.node < first_node + part.size)
  run = halves[start..end]
  prove every slot: Slot {
    if first_node <= slot.node < first_node + part.size {
      total(halves, plan, slot) == total(run, plan, slot)
    }
  }

  for at, half in run {
    invariant every slot: Slot {
      if first_node <= slot.node < first_node + part.size {
        slot.part.within(part[slot.node - first_node].at(slot.index))
          == (
            slot.part.within((old part)[slot.node - first_node].at(slot.index))
              + total(run[..at], plan, slot)
          ) % prime
      }
    }

    half.apply_to(edit part[Int(half.node) - first_node], plan)
  }
}

fn HalfUpdate.apply_to(self, edit row: Row, plan: Plan) {
  claim every slot: Slot {
    if slot.node == @node {
      slot.part.within(row.at(slot.index))
        == (slot.part.within((old row).at(slot.index)) + @share(plan, slot)) % prime
    }
  }

  changed = Edge { low: min(@node, @other), high: max(@node, @other) }
  added = changed.cell(plan.seed)
  change = if @is_addition == (@node < @other) { added } else { added.negated() }
  row.add(change, changed.placement(plan.seed), plan.rounds)
}

// What the batch adds to one sum, modulo the prime.
pub spec fn Batch.total(self, plan: Plan, slot: Slot) -> Int {
  claim result >= 0

  total(@halves, plan, slot)
}

spec fn total(halves: [HalfUpdate], plan: Plan, slot: Slot) -> Int {
  claim result >= 0

  halves.sum(half => half.share(plan, slot))
}

spec fn HalfUpdate.share(self, plan: Plan, slot: Slot) -> Int {
  claim result >= 0

  if slot.node != @node { return 0 }
  sums.edge_share(
    Edge { low: min(@node, @other), high: max(@node, @other) },
    @is_addition,
    plan,
    slot,
  )
}
