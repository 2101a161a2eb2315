// The sums of one site's updates, in room that follows the nodes whose sums aren't zero.

import bytes { Bytes }
import ./batch { Batch }
import ./edge { UnknownNode }
import ./field { Residue, prime }
import ./plan { Plan }
import ./rows { Rows }
import ./sums { Slot }
import ./update { Update }

// The rows of a sketch, without those that are all zeros. Its owner keeps the plan.
pub type SparseSketch {
  pub readonly rows: Rows,

  // The sum of the edges' fingerprints, each weighted by its count. It tells one stream's sums from
  // another's without comparing their rows.
  pub readonly fingerprint: Residue,
}

pub SparseSketch is Equal
pub SparseSketch is Bytes

pub fn SparseSketch.new() -> SparseSketch {
  claim every slot: Slot { result.sum_at(slot) == 0 }

  SparseSketch { rows: Rows(), fingerprint: 0 }
}

pub fn SparseSketch.is_empty(self) -> Bool { @rows.is_empty() }

// Whether these could be the sums of a stream with this plan.
pub fn SparseSketch.fits(self, plan: Plan) -> Bool { @rows.fits(plan) }

pub fn SparseSketch.apply(edit self, update: Update, plan: Plan) fails UnknownNode {
  claim fails == not sums.has_known_nodes(update, plan)
  claim if fails { identical(self, old self) }
  claim if (old self).fits(plan) { @fits(plan) }
  claim if succeeds {
    every slot: Slot {
      @sum_at(slot) == ((old self).sum_at(slot) + sums.share(update, plan, slot)) % prime
    }
  }

  effect = update.effect(plan) else return
  @rows.apply(effect, plan)
  @fingerprint = field.add(@fingerprint, effect.fingerprint())
}

pub fn SparseSketch.apply_all(edit self, updates: [Update], plan: Plan) fails UnknownNode {
  claim fails == not updates.all(update => sums.has_known_nodes(update, plan))
  claim if fails { identical(self, old self) }
  claim if (old self).fits(plan) { @fits(plan) }
  claim if succeeds {
    every slot: Slot {
      @sum_at(slot) == ((old self).sum_at(slot) + sums.total(updates, plan, slot)) % prime
    }
  }

  @rows.apply_batch(Batch(updates, plan), plan)
  for update in updates {
    effect = update.effect(plan) else continue
    @fingerprint = field.add(@fingerprint, effect.fingerprint())
  }
}

// On average, this takes time by the size of `other` alone.
pub fn SparseSketch.merge(edit self, other: SparseSketch) {
  claim every slot: Slot {
    @sum_at(slot) == ((old self).sum_at(slot) + other.sum_at(slot)) % prime
  }

  claim @fingerprint == (old @fingerprint + other.fingerprint) % prime
  claim every plan: Plan {
    if (old self).fits(plan) and other.fits(plan) { @fits(plan) }
  }

  @rows.merge(other.rows)
  @fingerprint = field.add(@fingerprint, other.fingerprint)
}

// Returns the same sums in order of node, so that equal ones are written as the same bytes.
pub fn SparseSketch.sorted(take self) -> SparseSketch {
  claim every slot: Slot { result.sum_at(slot) == (old self).sum_at(slot) }
  claim result.fingerprint == old @fingerprint
  claim every plan: Plan {
    if (old self).fits(plan) { result.fits(plan) }
  }

  SparseSketch { rows: (take @rows).sorted(), fingerprint: @fingerprint }
}

pub spec fn SparseSketch.sum_at(self, slot: Slot) -> Int { @rows.sum_at(slot) }
