// The terms that claims use to say what sites were really given. None of this is compiled.

import ./field { Residue, prime }
import ./plan { Plan }
import ./report { Position, Report, ReportNumber }
import ./sparse { SparseSketch }
import ./sums { Slot, total }
import ./update { Update }

// The point at which a site cut a report. A site that's restored from an old save may have several
// with one number, and they're told apart by the fingerprints of their updates.
pub data Checkpoint { site: Text, number: Position, fingerprint: Residue }

// All the updates that each site had been given at each of its checkpoints. Any run has a history,
// unless two different sets of sums have the same checkpoint.
pub type History = Map<Checkpoint, List<Update>>

// Whether the history has this checkpoint. Every site starts at number 0, with no updates.
pub spec fn has(history: History, at: Checkpoint) -> Bool { at.number == 0 or history.has(at) }

pub spec fn updates_at(history: History, at: Checkpoint) -> [Update] {
  if at.number > 0 and history.get(at) is some(updates) { updates } else { [] }
}

// Whether `held` is exactly the sums of a stream, with each update counted once.
pub spec fn is_sketch_of(held: SparseSketch, stream: [Update], plan: Plan) -> Bool {
  every slot: Slot { held.sum_at(slot) == total(stream, plan, slot) % prime }
}

// A history, as it bears on one site with one plan.
pub data SitePast { history: History, plan: Plan, site: Text }

// Whether `held` is exactly the sums of the site's updates up to the report with this number.
pub spec fn SitePast.is_up_to(self, number: Position, held: SparseSketch) -> Bool {
  at = Checkpoint { site: @site, number, fingerprint: held.fingerprint }
  has(@history, at) and is_sketch_of(held, updates_at(@history, at), @plan)
}

// Whether `held` is exactly what the site's updates added between the last report and this one.
pub spec fn SitePast.is_change(
  self,
  number: ReportNumber,
  follows: Residue,
  held: SparseSketch,
) -> Bool {
  before = Checkpoint { site: @site, number: number - 1, fingerprint: follows }
  after = Checkpoint { site: @site, number, fingerprint: (follows + held.fingerprint) % prime }
  has(@history, after) and every slot: Slot {
    (total(updates_at(@history, before), @plan, slot) + held.sum_at(slot)) % prime
      == total(updates_at(@history, after), @plan, slot) % prime
  }
}

// Whether a report says what its site was really given.
pub spec fn is_true(history: History, sent: Report) -> Bool {
  past = SitePast { history, plan: sent.plan, site: sent.site }
  match sent.kind {
    :full => past.is_up_to(sent.number, sent.sums)
    :change(follows) => past.is_change(sent.number, follows, sent.sums)
  }
}
