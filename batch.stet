// Applies many updates at once.
//
// One update writes to dozens of cells in two rows, and in a large sketch most of those miss the
// cache. Sorting a batch by node fetches each row once, and gives each core rows of its own.

import ./edge { Edge, Node, UnknownNode }
import ./field { prime }
import ./plan { Plan, max_nodes }
import ./row { Row }
import ./sums { Slot, sum_at }
import ./update { Effect, Update }

// This is enough to keep the cores busy when some nodes have far more updates than others.
const part_count = 256

pub type Batch { halves: List<HalfUpdate> }
  claim @halves.sorted((a, b) => a.node < b.node)

// An update, as one of its two nodes sees it.
type HalfUpdate { node: u32, other: u32, is_addition: Bool }
  where node != other and node < max_nodes and other < max_nodes

pub fn Batch.new(updates: [Update], plan: Plan) -> Batch fails UnknownNode {
  claim fails == not updates.all(update => sums.has_known_nodes(update, plan))
  claim if succeeds {
    every slot: Slot { result.total(plan, slot) == sums.total(updates, plan, slot) }
  }

  claim if succeeds { result.fits(plan) }

  var halves = List<HalfUpdate>()
  for at, update in updates {
    invariant every slot: Slot {
      total(halves, plan, slot) == sums.total(updates[..at], plan, slot)
    }

    changed = update.edge(plan) else continue
    push_halves(edit halves, changed, update.is_addition())
  }

  halves.sort_by_int(half => half.node)
  Batch { halves }
}

fn push_halves(edit halves: List<HalfUpdate>, changed: Edge, is_addition: Bool) {
  claim every plan: Plan {
    every slot: Slot {
      total(halves, plan, slot)
        == total(old halves, plan, slot) + sums.edge_share(changed, is_addition, plan, slot)
    }
  }

  (low, high) = (u32(changed.low), u32(changed.high))
  halves.push(HalfUpdate { node: low, other: high, is_addition })
  halves.push(HalfUpdate { node: high, other: low, is_addition })
}

// Applies it to the rows of a whole sketch.
pub fn Batch.apply_to(self, edit rows: [Row], plan: Plan) {
  claim every slot: Slot {
    slot.node >= rows.size
      or sum_at(rows, slot.node, slot.index, slot.part)
        == (sum_at(old rows, slot.node, slot.index, slot.part) + @total(plan, slot)) % prime
  }

  rows.parallel_chunks(rows.size / part_count + 1, (first_node, edit part) => {
    invariant every node in first_node..rows.size { identical(rows[node], (old rows)[node]) }

    // The rows before this part have gained their totals.
    invariant every slot: Slot {
      slot.node >= min(first_node, rows.size)
        or slot.part.within(rows[slot.node].at(slot.index))
          == (slot.part.within((old rows)[slot.node].at(slot.index)) + @total(plan, slot)) % prime
    }

    apply_to_part(@halves, edit part, first_node, plan)
  })
}

// Returns the nodes whose rows it changes.
pub fn Batch.nodes(self) -> List<Node> {
  claim result.all_distinct(node => node)
  claim every plan: Plan {
    if @fits(plan) {
      every node in result { node < plan.node_count }
    }
  }

  claim every plan: Plan {
    every slot: Slot {
      if every node in result { node != slot.node } { @total(plan, slot) == 0 }
    }
  }

  var nodes: List<Node> = @halves.map(half => Int(half.node))
  nodes.dedup()
  nodes
}

// Applies it to `touched`, which has a row for each of `nodes`.
pub fn Batch.apply_to_nodes(self, edit touched: [Row], nodes: [Node], plan: Plan) {
  proved require touched.size == nodes.size
  claim every at, own in touched { has_gained((old touched)[at], own, nodes[at], @halves, plan) }

  touched.parallel_chunks(1, (at, edit part) => apply_to_part(@halves, edit part, nodes[at], plan))
}

// Whether `after` is what `halves` make of a node's row.
spec fn has_gained(before: Row, after: Row, node: Node, halves: [HalfUpdate], plan: Plan) -> Bool {
  (not before.fits(plan.rounds) or after.fits(plan.rounds)) and every slot: Slot {
    if slot.node == node {
      slot.part.within(after.at(slot.index))
        == (slot.part.within(before.at(slot.index)) + total(halves, plan, slot)) % prime
    }
  }
}

// Applies those of the sorted `halves` whose rows are in `part`, which starts at `first_node`.
fn apply_to_part(halves: [HalfUpdate], edit part: [Row], first_node: Size, plan: Plan) {
  proved require halves.sorted((a, b) => a.node < b.node)
  claim every slot: Slot {
    if first_node <= slot.node < first_node + part.size {
      slot.part.within(part[slot.node - first_node].at(slot.index))
        == (
          slot.part.within((old part)[slot.node - first_node].at(slot.index))
            + total(halves, plan, slot)
        ) % prime
    }
  }

  claim every at, own in part {
    if (old part)[at].fits(plan.rounds) { own.fits(plan.rounds) }
  }

  start = halves.partition_point(half => half.node < first_node)
  end = halves.partition_point(half => half.node < first_node + part.size)
  run = halves[start..end]

  // The halves are in order of node, so none outside the run touches this part.
  prove every slot: Slot {
    if first_node <= slot.node < first_node + part.size {
      total(halves, plan, slot) == total(run, plan, slot)
    }
  }

  for at, half in run {
    invariant every slot: Slot {
      if first_node <= slot.node < first_node + part.size {
        slot.part.within(part[slot.node - first_node].at(slot.index))
          == (
            slot.part.within((old part)[slot.node - first_node].at(slot.index))
              + total(run[..at], plan, slot)
          ) % prime
      }
    }

    half.apply_to(edit part[Int(half.node) - first_node], plan)
  }
}

fn HalfUpdate.apply_to(self, edit row: Row, plan: Plan) {
  claim every slot: Slot {
    if slot.node == @node {
      slot.part.within(row.at(slot.index))
        == (slot.part.within((old row).at(slot.index)) + @share(plan, slot)) % prime
    }
  }

  changed = Edge { low: min(@node, @other), high: max(@node, @other) }
  effect = Effect(changed, @is_addition, plan.seed)
  row.add(effect.sums_for(@node), changed.placement(plan.seed), plan.rounds)
}

pub spec fn Batch.fits(self, plan: Plan) -> Bool {
  every half in @halves { half.node < plan.node_count }
}

// What the batch adds to one sum, modulo the prime.
pub spec fn Batch.total(self, plan: Plan, slot: Slot) -> Int {
  claim result >= 0

  total(@halves, plan, slot)
}

spec fn total(halves: [HalfUpdate], plan: Plan, slot: Slot) -> Int {
  claim result >= 0

  halves.sum(half => half.share(plan, slot))
}

spec fn HalfUpdate.share(self, plan: Plan, slot: Slot) -> Int {
  claim result >= 0

  if slot.node != @node { return 0 }
  sums.edge_share(
    Edge { low: min(@node, @other), high: max(@node, @other) },
    @is_addition,
    plan,
    slot,
  )
}
