// Takes one site's updates, and cuts numbered reports of them.

import bytes { Bytes }
import ./edge { UnknownNode }
import ./envelope { UnreadableSave }
import ./field { prime }
import ./history as histories { History, SitePast }
import ./plan { Plan }
import ./report { Position, Report, SiteName }
import ./sparse { SparseSketch }
import ./sums { Slot }
import ./update { Update }

pub data EmptySiteName {}

pub EmptySiteName is Shown {
  fn text(self) -> Text { "a site's name can't be empty" }
}

// The next report would need a number above the largest Int.
pub data OutOfNumbers {}

pub OutOfNumbers is Shown {
  fn text(self) -> Text { "the reporter has used all its numbers" }
}

pub type Reporter {
  pub readonly plan: Plan,
  pub readonly site: SiteName,
  pub readonly last_number: Position,
  reported: SparseSketch,
  unreported: SparseSketch,
}
  claim @reported.fits(@plan) and @unreported.fits(@plan)
  claim every method { @plan == old @plan and @site == old @site }

pub Reporter is Equal
Reporter is Bytes

pub fn Reporter.new(plan: Plan, site: Str) -> Reporter fails EmptySiteName {
  claim fails == site.is_empty()
  claim if succeeds {
    result.plan == plan and result.site == site and result.last_number == 0 and result.holds([], [])
  }

  if site.is_empty() { fail EmptySiteName {} }
  Reporter { plan, site, last_number: 0, reported: SparseSketch(), unreported: SparseSketch() }
}

pub fn Reporter.add(edit self, a: Int, b: Int) fails UnknownNode { @apply(:add(a, b)) }

pub fn Reporter.remove(edit self, a: Int, b: Int) fails UnknownNode { @apply(:remove(a, b)) }

pub fn Reporter.apply(edit self, update: Update) fails UnknownNode {
  claim fails == not sums.has_known_nodes(update, @plan)
  claim if fails { identical(self, old self) } else { @has_taken(old self, [update]) }

  @unreported.apply(update, @plan)
}

// Applies all the updates, or none if one has an unknown node. This uses every core.
pub fn Reporter.apply_all(edit self, updates: [Update]) fails UnknownNode {
  claim fails == not updates.all(update => sums.has_known_nodes(update, @plan))
  claim if fails { identical(self, old self) } else { @has_taken(old self, updates) }

  @unreported.apply_all(updates, @plan)
}

// Returns the next report, which covers the updates since the last one of either kind.
pub fn Reporter.cut_change_report(edit self) -> List<u8> fails OutOfNumbers {
  claim fails == (old @last_number == Int.max_value())
  claim if fails {
    identical(self, old self)
  } else {
    @last_number == old @last_number + 1 and @has_cut(old self, Report.from_bytes(result))
  }

  claim if succeeds {
    Report.from_bytes(result).kind == :change(old @reported.fingerprint)
  }

  follows = @reported.fingerprint
  changes = @advance(@last_number)
  Report {
    plan: @plan,
    site: @site,
    number: @last_number,
    kind: :change(follows),
    sums: changes.sorted(),
  }.to_bytes()
}

// Returns the next report, which covers all the updates from the start. Its number is above both
// `past` and the last one. A restored site starts with one that's past any number it could have
// used.
pub fn Reporter.cut_full_report(edit self, past: Int = 0) -> List<u8> fails OutOfNumbers {
  claim fails == (old @last_number == Int.max_value() or past == Int.max_value())
  claim if fails {
    identical(self, old self)
  } else {
    @last_number == max(old @last_number, past) + 1
      and @has_cut(old self, Report.from_bytes(result))
  }

  claim if succeeds { Report.from_bytes(result).kind == :full }

  _ = @advance(max(@last_number, past))
  Report {
    plan: @plan,
    site: @site,
    number: @last_number,
    kind: :full,
    sums: @reported.sorted(),
  }.to_bytes()
}

// Returns bytes to save, which include the updates that haven't been reported yet.
pub fn Reporter.to_bytes(self) -> List<u8> { envelope.reporter.write(self) }

pub fn Reporter.from_bytes(input: [u8]) -> Reporter fails UnreadableSave {
  envelope.reporter.read(input)
}

// Takes the number after `past`, and returns the sums of the updates that are newly reported.
fn Reporter.advance(edit self, past: Position) -> SparseSketch fails OutOfNumbers {
  claim fails == (past == Int.max_value())
  claim if fails {
    identical(self, old self)
  } else {
    identical(result, old @unreported)
      and @last_number == past + 1
      and @reported.fingerprint == (old @reported.fingerprint + result.fingerprint) % prime
      and every slot: Slot {
        @reported.sum_at(slot) == ((old self).reported.sum_at(slot) + result.sum_at(slot)) % prime
          and @unreported.sum_at(slot) == 0
      }
  }

  @last_number = past.checked_add(1) else fail OutOfNumbers {}
  @reported.merge(@unreported)
  replace(edit @unreported, SparseSketch())
}

// Whether it has exactly the sums of `earlier`, as reported, and of `recent`, as not yet reported.
spec fn Reporter.holds(self, earlier: [Update], recent: [Update]) -> Bool {
  histories.is_sketch_of(@reported, earlier, @plan)
    and histories.is_sketch_of(@unreported, recent, @plan)
}

// Whether a history has what's been reported, at the last report's checkpoint.
spec fn Reporter.is_in(self, history: History) -> Bool {
  SitePast { history, plan: @plan, site: @site }.is_up_to(@last_number, @reported)
}

spec fn Reporter.has_taken(self, before: Reporter, updates: [Update]) -> Bool {
  @last_number == before.last_number
    and identical(@reported, before.reported)
    and every earlier: List<Update> {
      every recent: List<Update> {
        if before.holds(earlier, recent) { @holds(earlier, recent + updates) }
      }
    }
}

// Whether all the updates are now reported, and `sent` is a true report with the last number.
spec fn Reporter.has_cut(self, before: Reporter, sent: Report) -> Bool {
  is_last = sent.plan == @plan and sent.site == @site and sent.number == @last_number
  has_reported_all = every earlier: List<Update> {
    every recent: List<Update> {
      if before.holds(earlier, recent) { @holds(earlier + recent, []) }
    }
  }

  is_last and has_reported_all and every history: History {
    if before.is_in(history) and @is_in(history) { histories.is_true(history, sent) }
  }
}
