// The sums of one site's updates, in room that follows the nodes that they touched.

import bytes { Bytes }
import ./batch { Batch }
import ./cell { Cell }
import ./connectivity { Update }
import ./edge { Edge, Node, UnknownNode, checked_node }
import ./field { Residue }
import ./plan { Plan, Rounds }
import ./row { Row }
import ./sums

// The rows of a sketch, without those that are all zeros. Its owner keeps the plan.
pub type SparseSketch {
  rows: Map<Node, Row>,

  // The sum of the edges' fingerprints, each weighted by its count. It tells one stream's sums from
  // another's without comparing their rows.
  pub readonly fingerprint: Residue,
}
  claim every _, own in @rows { not own.is_empty() }

pub SparseSketch is Equal
pub SparseSketch is Bytes

pub fn SparseSketch.new() -> SparseSketch { SparseSketch { rows: Map(), fingerprint: 0 } }

// Whether these could be the sums of a stream with this plan.
pub fn SparseSketch.fits(self, plan: Plan) -> Bool {
  @rows.all((node, own) => node < plan.node_count and own.fits(plan.rounds))
}

pub fn SparseSketch.apply(edit self, update: Update, plan: Plan) fails UnknownNode {
  (a, b) = update.ends()
  changed = Edge.between(checked_node(a, plan), checked_node(b, plan)) else return
  added = changed.cell(plan.seed)
  change = if update is :add(_, _) { added } else { added.negated() }
  placement = changed.placement(plan.seed)
  @add_to_row(changed.low, change, placement, plan.rounds)
  @add_to_row(changed.high, change.negated(), placement, plan.rounds)
  @fingerprint = field.add(@fingerprint, change.fingerprints)
}

pub fn SparseSketch.apply_all(edit self, updates: [Update], plan: Plan) fails UnknownNode {
  Batch(updates, plan).apply_to_sparse(edit @rows, plan)
  for update in updates {
    @fingerprint = field.add(@fingerprint, fingerprint_of(update, plan))
  }
}

// This takes time by the size of `other` alone.
pub fn SparseSketch.merge(edit self, other: SparseSketch) {
  for node, theirs in other.rows {
    edit own = @rows.get_or_insert(node, Row.new())
    own.merge(theirs)
    if own.is_empty() { @rows.swap_remove(node) }
  }

  @fingerprint = field.add(@fingerprint, other.fingerprint)
}

// Returns the same sums in order of node, so that equal ones are written as the same bytes.
pub fn SparseSketch.sorted(take self) -> SparseSketch {
  var pairs = (take @rows).into_list()
  pairs.sort_by_int(pair => pair.0)
  SparseSketch { rows: Map.of_pairs(pairs), fingerprint: @fingerprint }
}

// Adds these sums to the rows of a whole sketch.
pub fn SparseSketch.add_to(self, edit rows: [Row], plan: Plan) {
  proved require @fits(plan) and rows.size == plan.node_count

  for node, own in @rows { rows[node].merge(own) }
}

fn SparseSketch.add_to_row(edit self, node: Node, change: Cell, placement: u64, rounds: Rounds) {
  edit own = @rows.get_or_insert(node, Row.new())
  own.prefetch(placement, rounds)
  own.add(change, placement, rounds)
  if own.is_empty() { @rows.swap_remove(node) }
}

fn fingerprint_of(update: Update, plan: Plan) -> Residue {
  proved require sums.has_known_nodes(update, plan)

  (a, b) = update.ends()
  changed = Edge.between(a, b) else return 0
  added = changed.cell(plan.seed).fingerprints
  if update is :add(_, _) { added } else { field.negate(added) }
}
