// Applies many updates at once.
//
// One update writes to dozens of cells in two rows, and in a large sketch most of those miss the
// cache. Sorting a batch by node fetches each row once, and gives each core rows of its own.

import ./edge { Edge, Node, UnknownNode }
import ./field { prime }
import ./plan { Plan, max_nodes }
import ./row { Row }
import ./sums { Slot, sparse_sum_at, sum_at }
import ./update { Effect, Update }

// This is enough to keep the cores busy when some nodes have far more updates than others.
const part_count = 256

pub type Batch { halves: List<HalfUpdate> = [] }

// An update, as one of its two nodes sees it.
type HalfUpdate { node: u32, other: u32, is_addition: Bool }
  where node != other and node < max_nodes and other < max_nodes

pub fn Batch.new(updates: [Update], plan: Plan) -> Batch fails UnknownNode {
  claim fails == not updates.all(update => sums.has_known_nodes(update, plan))
  claim if succeeds {
    every slot: Slot { result.total(plan, slot) == sums.total(updates, plan, slot) }
  }

  claim if succeeds { result.fits(plan) }

  var pending = Batch {}
  for at, update in updates {
    invariant every slot: Slot {
      pending.total(plan, slot) == sums.total(updates[..at], plan, slot)
    }

    changed = update.edge(plan) else continue
    pending.push(changed, update.is_addition())
  }

  pending
}

fn Batch.push(edit self, changed: Edge, is_addition: Bool) {
  claim every plan: Plan {
    every slot: Slot {
      @total(plan, slot)
        == (old self).total(plan, slot) + sums.edge_share(changed, is_addition, plan, slot)
    }
  }

  (low, high) = (u32(changed.low), u32(changed.high))
  @halves.push(HalfUpdate { node: low, other: high, is_addition })
  @halves.push(HalfUpdate { node: high, other: low, is_addition })
}

pub fn Batch.apply_to(take self, edit rows: [Row], plan: Plan) {
  claim every slot: Slot {
    slot.node >= rows.size
      or sum_at(rows, slot.node, slot.index, slot.part)
        == (sum_at(old rows, slot.node, slot.index, slot.part) + (old self).total(plan, slot))
          % prime
  }

  var halves = take @halves
  halves.sort_by_int(half => half.node)
  rows.parallel_chunks(rows.size / part_count + 1, (first_node, edit part) => {
    invariant every node in first_node..rows.size { identical(rows[node], (old rows)[node]) }
    invariant every slot: Slot {
      slot.node >= min(first_node, rows.size)
        or slot.part.within(rows[slot.node].at(slot.index))
          == (slot.part.within((old rows)[slot.node].at(slot.index)) + total(halves, plan, slot))
            % prime
    }

    apply_to_part(halves, edit part, first_node, plan)
  })
}

// Does the same to a sketch that leaves out its empty rows, in time that follows the batch's size.
pub fn Batch.apply_to_sparse(take self, edit rows: Map<Node, Row>, plan: Plan) {
  claim every slot: Slot {
    sparse_sum_at(rows, slot)
      == (sparse_sum_at(old rows, slot) + (old self).total(plan, slot)) % prime
  }

  claim if every _, own in old rows { not own.is_empty() } {
    every _, own in rows { not own.is_empty() }
  }

  claim if (old self).fits(plan)
      and every node, own in old rows { node < plan.node_count and own.fits(plan.rounds) } {
    every node, own in rows { node < plan.node_count and own.fits(plan.rounds) }
  }

  var halves = take @halves
  halves.sort_by_int(half => half.node)
  var nodes: List<Node> = halves.map(half => Int(half.node))
  nodes.dedup()

  // The cores can't share the map, so the rows are moved out of it while they change.
  var touched = take_out(edit rows, nodes)
  apply_to_nodes(halves, edit touched, nodes, plan)
  put_back(edit rows, nodes, touched)

  // The nodes that were taken out have gained their totals, and the other nodes' totals are zero.
  prove every slot: Slot { total(halves, plan, slot) == (old self).total(plan, slot) }
  prove every half in halves { nodes.has(Int(half.node)) }
  prove every node in nodes {
    every slot: Slot {
      if slot.node == node {
        sparse_sum_at(rows, slot)
          == (sparse_sum_at(old rows, slot) + total(halves, plan, slot)) % prime
      }
    }
  }

  prove every slot: Slot {
    if every node in nodes { node != slot.node } { total(halves, plan, slot) == 0 }
  }
}

fn take_out(edit rows: Map<Node, Row>, nodes: [Node]) -> List<Row> {
  proved require nodes.all_distinct(node => node)
  claim result.size == nodes.size
  claim every at, node in nodes {
    if (old rows).get(node) is some(own) { result[at] == own } else { result[at].is_empty() }
  }

  claim every node: Node {
    if nodes.has(node) { not rows.has(node) } else { rows.get(node) == (old rows).get(node) }
  }

  var taken = List<Row>()
  for done, next in nodes {
    invariant taken.size == done
    invariant every at, node in nodes[..done] {
      if (old rows).get(node) is some(own) { taken[at] == own } else { taken[at].is_empty() }
    }

    invariant every node: Node {
      if nodes[..done].has(node) {
        not rows.has(node)
      } else {
        rows.get(node) == (old rows).get(node)
      }
    }

    taken.push(rows.swap_remove(next) else Row.new())
  }

  taken
}

// Puts each row under its node, unless it's empty.
fn put_back(edit rows: Map<Node, Row>, nodes: [Node], take touched: List<Row>) {
  proved require nodes.all_distinct(node => node) and touched.size == nodes.size
  proved require every node in nodes { not rows.has(node) }
  claim every at, own in old touched {
    if own.is_empty() { not rows.has(nodes[at]) } else { rows.get(nodes[at]) == own }
  }

  claim every node: Node { nodes.has(node) or rows.get(node) == (old rows).get(node) }

  for done, next in take touched {
    invariant every at, own in (old touched)[..done] {
      if own.is_empty() { not rows.has(nodes[at]) } else { rows.get(nodes[at]) == own }
    }

    invariant every node: Node {
      nodes[..done].has(node) or rows.get(node) == (old rows).get(node)
    }

    if not next.is_empty() { rows[nodes[done]] = next }
  }
}

// Applies the sorted `halves` to `touched`, which has a row for each of `nodes`.
fn apply_to_nodes(halves: [HalfUpdate], edit touched: [Row], nodes: [Node], plan: Plan) {
  proved require halves.sorted((a, b) => a.node < b.node) and touched.size == nodes.size
  claim every at, own in touched { has_gained((old touched)[at], own, nodes[at], halves, plan) }

  touched.parallel_chunks(1, (at, edit part) => apply_to_part(halves, edit part, nodes[at], plan))
}

// Whether `after` is what `halves` make of a node's row.
spec fn has_gained(before: Row, after: Row, node: Node, halves: [HalfUpdate], plan: Plan) -> Bool {
  (not before.fits(plan.rounds) or after.fits(plan.rounds)) and every slot: Slot {
    if slot.node == node {
      slot.part.within(after.at(slot.index))
        == (slot.part.within(before.at(slot.index)) + total(halves, plan, slot)) % prime
    }
  }
}

// Applies those of the sorted `halves` whose rows are in `part`, which starts at `first_node`.
fn apply_to_part(halves: [HalfUpdate], edit part: [Row], first_node: Size, plan: Plan) {
  proved require halves.sorted((a, b) => a.node < b.node)
  claim every slot: Slot {
    if first_node <= slot.node < first_node + part.size {
      slot.part.within(part[slot.node - first_node].at(slot.index))
        == (
          slot.part.within((old part)[slot.node - first_node].at(slot.index))
            + total(halves, plan, slot)
        ) % prime
    }
  }

  claim every at, own in part {
    if (old part)[at].fits(plan.rounds) { own.fits(plan.rounds) }
  }

  start = halves.partition_point(half => half.node < first_node)
  end = halves.partition_point(half => half.node < first_node + part.size)
  run = halves[start..end]

  // The halves are in order of node, so none outside the run touches this part.
  prove every slot: Slot {
    if first_node <= slot.node < first_node + part.size {
      total(halves, plan, slot) == total(run, plan, slot)
    }
  }

  for at, half in run {
    invariant every slot: Slot {
      if first_node <= slot.node < first_node + part.size {
        slot.part.within(part[slot.node - first_node].at(slot.index))
          == (
            slot.part.within((old part)[slot.node - first_node].at(slot.index))
              + total(run[..at], plan, slot)
          ) % prime
      }
    }

    half.apply_to(edit part[Int(half.node) - first_node], plan)
  }
}

fn HalfUpdate.apply_to(self, edit row: Row, plan: Plan) {
  claim every slot: Slot {
    if slot.node == @node {
      slot.part.within(row.at(slot.index))
        == (slot.part.within((old row).at(slot.index)) + @share(plan, slot)) % prime
    }
  }

  changed = Edge { low: min(@node, @other), high: max(@node, @other) }
  effect = Effect(changed, @is_addition, plan.seed)
  row.add(effect.sums_for(@node), changed.placement(plan.seed), plan.rounds)
}

pub spec fn Batch.fits(self, plan: Plan) -> Bool {
  every half in @halves { half.node < plan.node_count }
}

// What the batch adds to one sum, modulo the prime.
pub spec fn Batch.total(self, plan: Plan, slot: Slot) -> Int {
  claim result >= 0

  total(@halves, plan, slot)
}

spec fn total(halves: [HalfUpdate], plan: Plan, slot: Slot) -> Int {
  claim result >= 0

  halves.sum(half => half.share(plan, slot))
}

spec fn HalfUpdate.share(self, plan: Plan, slot: Slot) -> Int {
  claim result >= 0

  if slot.node != @node { return 0 }
  sums.edge_share(
    Edge { low: min(@node, @other), high: max(@node, @other) },
    @is_addition,
    plan,
    slot,
  )
}
