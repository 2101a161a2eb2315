// The terms that claims use to speak of a sketch's sums one at a time. None of this is compiled.

import ./cell { Cell }
import ./edge { Edge, Node }
import ./field { prime }
import ./plan { Plan, max_nodes }
import ./row { Row }
import ./update { Update }

pub type Part = count | ids | fingerprints

// Where one sum is: in which node's row, in which of its cells, and in which part of that.
pub data Slot { node: Size, index: Size, part: Part }

pub spec fn Part.within(self, sums: Cell) -> Int {
  match self {
    :count => sums.count
    :ids => sums.ids
    :fingerprints => sums.fingerprints
  }
}

// Whether these could be the rows of a sketch with this plan.
pub spec fn fits(plan: Plan, rows: [Row]) -> Bool {
  rows.size == plan.node_count and every own in rows { own.fits(plan.rounds) }
}

// One of a node's sums, which is 0 if it isn't stored.
pub spec fn sum_at(rows: [Row], node: Size, index: Int, part: Part) -> Int {
  if node < rows.size { part.within(rows[node].at(index)) } else { 0 }
}

// The same, in a sketch that leaves out its empty rows.
pub spec fn sparse_sum_at(rows: Map<Node, Row>, slot: Slot) -> Int {
  if slot.node >= max_nodes { return 0 }
  own = rows.get(slot.node) else return 0
  slot.part.within(own.at(slot.index))
}

pub spec fn group_total(rows: [Row], group: [Node], index: Int, part: Part) -> Int {
  claim result >= 0

  group.sum(node => sum_at(rows, node, index, part))
}

// The sum of a group's cells on one level of one round.
pub spec fn group_cell(plan: Plan, rows: [Row], group: [Node], round: Size, level: Size) -> Cell {
  index = level * plan.rounds + round
  Cell {
    count: group_total(rows, group, index, :count) % prime,
    ids: group_total(rows, group, index, :ids) % prime,
    fingerprints: group_total(rows, group, index, :fingerprints) % prime,
  }
}

// Whether a group's counts, ids and fingerprints all add up to zero, on every level of one round.
pub spec fn is_empty(plan: Plan, rows: [Row], group: [Node], round: Size) -> Bool {
  every level: Size {
    group_cell(plan, rows, group, round, level) == Cell { count: 0, ids: 0, fingerprints: 0 }
  }
}

// Whether `crossing` leaves a group, and is alone on some level of the group's sums for one round.
pub spec fn reveals(plan: Plan, rows: [Row], group: [Node], round: Size, crossing: Edge) -> Bool {
  crossing.high < plan.node_count
    and group.has(crossing.low) != group.has(crossing.high)
    and any level: Size {
      shows(
        group_cell(plan, rows, group, round, level),
        crossing,
        group.has(crossing.low),
        plan.seed,
      )
    }
}

// Whether one round shows that something leaves a group, but not what.
pub spec fn is_miss(plan: Plan, rows: [Row], group: [Node], round: Size) -> Bool {
  not is_empty(plan, rows, group, round)
    and every leaving: Edge { not reveals(plan, rows, group, round, leaving) }
}

// Whether some group's sums reveal an edge, in one of the plan's rounds.
pub spec fn is_ever_revealed(plan: Plan, rows: [Row], crossing: Edge) -> Bool {
  any round in 0..plan.rounds {
    any group: List<Node> {
      group.all_distinct(node => node) and reveals(plan, rows, group, round, crossing)
    }
  }
}

// Whether a group's sums are empty in some round, or else all of the first few rounds miss.
pub spec fn finds_nothing(plan: Plan, rows: [Row], group: [Node], rounds: Size) -> Bool {
  is_closed = any round in 0..plan.rounds { is_empty(plan, rows, group, round) }
  is_closed or every round in 0..rounds { is_miss(plan, rows, group, round) }
}

// Whether one of a group's cells is just what it would be if its only edge were `crossing`, with
// more additions than removals. A high node holds the negation, so there the count is negative.
pub spec fn shows(sums: Cell, crossing: Edge, has_low_node: Bool, seed: u64) -> Bool {
  edge.is_multiple_of(sums, crossing, seed) and (sums.count <= prime / 2) == has_low_node
}

pub spec fn has_known_nodes(update: Update, plan: Plan) -> Bool {
  (a, b) = update.ends()
  0 <= a < plan.node_count and 0 <= b < plan.node_count
}

// What an update adds to one sum, modulo the prime. It doesn't depend on what's in the sketch.
pub spec fn share(update: Update, plan: Plan, slot: Slot) -> Int {
  claim result >= 0

  (a, b) = update.ends()
  if not has_known_nodes(update, plan) or a == b { return 0 }
  edge_share(Edge { low: min(a, b), high: max(a, b) }, update is :add(_, _), plan, slot)
}

pub spec fn edge_share(changed: Edge, is_addition: Bool, plan: Plan, slot: Slot) -> Int {
  claim result >= 0

  if slot.node != changed.low and slot.node != changed.high { return 0 }
  if not row.is_chosen(slot.index, changed.placement(plan.seed), plan.rounds) { return 0 }
  amount = slot.part.within(changed.cell(plan.seed))
  if is_addition == (slot.node == changed.low) { amount } else { prime - amount }
}

// What a whole stream adds to one sum, modulo the prime.
pub spec fn total(stream: [Update], plan: Plan, slot: Slot) -> Int {
  claim result >= 0

  stream.sum(update => share(update, plan, slot))
}
