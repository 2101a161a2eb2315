// The sums of one site's updates, in room that follows the nodes whose sums aren't zero.

import bytes { Bytes }
import ./batch { Batch }
import ./cell { Cell }
import ./edge { Edge, Node, UnknownNode }
import ./field { Residue, prime }
import ./peak { Peak }
import ./plan { Plan, Rounds, max_nodes }
import ./row { Row }
import ./sums { Slot }
import ./update { Update }

// The rows of a sketch, without those that are all zeros. Its owner keeps the plan.
pub type SparseSketch {
  rows: Rows,

  // The sum of the edges' fingerprints, each weighted by its count. It tells one stream's sums from
  // another's without comparing their rows.
  pub readonly fingerprint: Residue,
}
  claim every _, own in @rows.by_node { not own.is_empty() }

pub SparseSketch is Equal
pub SparseSketch is Bytes

// The peak isn't compared or written.
type Rows { by_node: Map<Node, Row>, peak: Peak = Peak() }

Rows is Equal {
  fn equals(self, other: Rows) -> Bool {
    claim result == (@by_node == other.by_node)

    // Rows that are read back are only known to be equal, and they have to fit their plan too.
    claim every plan: Plan {
      if result { @fits(plan) == other.fits(plan) }
    }

    @by_node == other.by_node
  }
}

pub Rows is StandIn {
  fn stand_in(self) -> Map<Node, Row> { copy @by_node }
  fn from_stand_in(take by_node: Map<Node, Row>) -> Rows? { Rows { by_node } }
}

fn Rows.fits(self, plan: Plan) -> Bool {
  @by_node.all((node, own) => node < plan.node_count and own.fits(plan.rounds))
}

// Every change to the rows ends with this.
fn Rows.give_back_room(edit self, size_before: Size) {
  if @peak.should_shrink(size_before, @by_node.size) { @by_node.shrink_to_fit() }
}

pub fn SparseSketch.new() -> SparseSketch {
  claim every slot: Slot { result.sum_at(slot) == 0 }

  SparseSketch { rows: Rows { by_node: Map() }, fingerprint: 0 }
}

pub fn SparseSketch.is_empty(self) -> Bool { @rows.by_node.is_empty() }

// Whether these could be the sums of a stream with this plan.
pub fn SparseSketch.fits(self, plan: Plan) -> Bool { @rows.fits(plan) }

pub fn SparseSketch.apply(edit self, update: Update, plan: Plan) fails UnknownNode {
  claim fails == not sums.has_known_nodes(update, plan)
  claim if fails { identical(self, old self) }
  claim if (old self).fits(plan) { @fits(plan) }
  claim if succeeds {
    every slot: Slot {
      @sum_at(slot) == ((old self).sum_at(slot) + sums.share(update, plan, slot)) % prime
    }
  }

  effect = update.effect(plan) else return
  Edge { low, high } = effect.edge
  placement = effect.edge.placement(plan.seed)
  size_before = @rows.by_node.size
  @add_to_row(low, effect.sums_for(low), placement, plan.rounds)
  @add_to_row(high, effect.sums_for(high), placement, plan.rounds)
  @rows.give_back_room(size_before)
  @fingerprint = field.add(@fingerprint, effect.fingerprint())
}

pub fn SparseSketch.apply_all(edit self, updates: [Update], plan: Plan) fails UnknownNode {
  claim fails == not updates.all(update => sums.has_known_nodes(update, plan))
  claim if fails { identical(self, old self) }
  claim if (old self).fits(plan) { @fits(plan) }
  claim if succeeds {
    every slot: Slot {
      @sum_at(slot) == ((old self).sum_at(slot) + sums.total(updates, plan, slot)) % prime
    }
  }

  size_before = @rows.by_node.size
  Batch(updates, plan).apply_to_sparse(edit @rows.by_node, plan)
  @rows.give_back_room(size_before)
  for update in updates {
    effect = update.effect(plan) else continue
    @fingerprint = field.add(@fingerprint, effect.fingerprint())
  }
}

// On average, this takes time by the size of `other` alone.
pub fn SparseSketch.merge(edit self, other: SparseSketch) {
  claim every slot: Slot {
    @sum_at(slot) == ((old self).sum_at(slot) + other.sum_at(slot)) % prime
  }

  claim @fingerprint == (old @fingerprint + other.fingerprint) % prime
  claim every plan: Plan {
    if (old self).fits(plan) and other.fits(plan) { @fits(plan) }
  }

  size_before = @rows.by_node.size
  for node, theirs in other.rows.by_node {
    invariant every slot: Slot {
      @sum_at(slot)
        == if slot.node < max_nodes and _rest.has(slot.node) {
          (old self).sum_at(slot)
        } else {
          ((old self).sum_at(slot) + other.sum_at(slot)) % prime
        }
    }

    edit own = @rows.by_node.get_or_insert(node, Row.new())
    own.merge(theirs)
    if own.is_empty() { @rows.by_node.swap_remove(node) }
  }

  @rows.give_back_room(size_before)
  @fingerprint = field.add(@fingerprint, other.fingerprint)
}

// Returns the same sums in order of node, so that equal ones are written as the same bytes.
pub fn SparseSketch.sorted(take self) -> SparseSketch {
  claim every slot: Slot { result.sum_at(slot) == (old self).sum_at(slot) }
  claim result.fingerprint == old @fingerprint
  claim every plan: Plan {
    if (old self).fits(plan) { result.fits(plan) }
  }

  var pairs = (take @rows.by_node).into_list()
  pairs.sort_by_int(pair => pair.0)
  SparseSketch { rows: Rows { by_node: Map.of_pairs(pairs) }, fingerprint: @fingerprint }
}

// Adds these sums to the rows of a whole sketch.
pub fn SparseSketch.add_to(self, edit rows: [Row], plan: Plan) {
  proved require @fits(plan) and rows.size == plan.node_count
  claim if sums.fits(plan, old rows) { sums.fits(plan, rows) }
  claim every slot: Slot {
    sums.sum_at(rows, slot.node, slot.index, slot.part)
      == (sums.sum_at(old rows, slot.node, slot.index, slot.part) + @sum_at(slot)) % prime
  }

  for node, own in @rows.by_node {
    invariant every slot: Slot {
      sums.sum_at(rows, slot.node, slot.index, slot.part)
        == if slot.node < max_nodes and _rest.has(slot.node) {
          sums.sum_at(old rows, slot.node, slot.index, slot.part)
        } else {
          (sums.sum_at(old rows, slot.node, slot.index, slot.part) + @sum_at(slot)) % prime
        }
    }

    rows[node].merge(own)
  }
}

fn SparseSketch.add_to_row(edit self, node: Node, change: Cell, placement: u64, rounds: Rounds) {
  claim every slot: Slot {
    @sum_at(slot)
      == if slot.node == node and row.is_chosen(slot.index, placement, rounds) {
        ((old self).sum_at(slot) + slot.part.within(change)) % prime
      } else {
        (old self).sum_at(slot)
      }
  }

  edit own = @rows.by_node.get_or_insert(node, Row.new())
  own.prefetch(placement, rounds)
  own.add(change, placement, rounds)
  if own.is_empty() { @rows.by_node.swap_remove(node) }
}

pub spec fn SparseSketch.sum_at(self, slot: Slot) -> Int { sums.sparse_sum_at(@rows.by_node, slot) }
