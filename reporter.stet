// Takes one site's updates, and cuts numbered reports of them.

import bytes { Bytes }
import ./connectivity { Update }
import ./edge { UnknownNode }
import ./envelope { UnreadableSave }
import ./plan { Plan }
import ./report { Position, Report, SiteName }
import ./sparse { SparseSketch }

// The digit has to change whenever a sketch's does.
const format_tag = "CSS1"

pub data EmptySiteName {}

pub EmptySiteName is Shown {
  fn text(self) -> Text { "a site's name can't be empty" }
}

// The last report had the largest Int for its number. Only a forged save can get that far.
pub data OutOfNumbers {}

pub OutOfNumbers is Shown {
  fn text(self) -> Text { "the reporter has used all its numbers" }
}

pub type Reporter {
  pub readonly plan: Plan,
  pub readonly site: SiteName,
  pub readonly last_number: Position,
  reported: SparseSketch,
  unreported: SparseSketch,
}
  claim @reported.fits(@plan) and @unreported.fits(@plan)

pub Reporter is Equal
Reporter is Bytes

pub fn Reporter.new(plan: Plan, site: Str) -> Reporter fails EmptySiteName {
  if site.is_empty() { fail EmptySiteName {} }
  Reporter { plan, site, last_number: 0, reported: SparseSketch(), unreported: SparseSketch() }
}

pub fn Reporter.add(edit self, a: Int, b: Int) fails UnknownNode { @apply(:add(a, b)) }

pub fn Reporter.remove(edit self, a: Int, b: Int) fails UnknownNode { @apply(:remove(a, b)) }

pub fn Reporter.apply(edit self, update: Update) fails UnknownNode {
  @unreported.apply(update, @plan)
}

// Applies all the updates, or none if one has an unknown node. This uses every core.
pub fn Reporter.apply_all(edit self, updates: [Update]) fails UnknownNode {
  @unreported.apply_all(updates, @plan)
}

// Returns the next report, which covers the updates since the last one of either kind.
pub fn Reporter.cut_change_report(edit self) -> List<u8> fails OutOfNumbers {
  follows = @reported.fingerprint
  changes = @advance()
  Report {
    plan: @plan,
    site: @site,
    number: @last_number,
    kind: :change(follows),
    sums: changes.sorted(),
  }.to_bytes()
}

// Returns the next report, which covers all the updates from the start.
pub fn Reporter.cut_full_report(edit self) -> List<u8> fails OutOfNumbers {
  _ = @advance()
  Report {
    plan: @plan,
    site: @site,
    number: @last_number,
    kind: :full,
    sums: @reported.sorted(),
  }.to_bytes()
}

// Returns bytes to save, which include the updates that haven't been reported yet.
pub fn Reporter.to_bytes(self) -> List<u8> {
  var out = copy format_tag.bytes
  bytes.encode_to(self, edit out)
  envelope.seal(edit out)
  out
}

pub fn Reporter.from_bytes(input: [u8]) -> Reporter fails UnreadableSave {
  bytes.try_decode<Reporter>(envelope.open_save(format_tag, input)) else fail :damaged
}

// Takes the next number, and returns the sums of the updates that are newly reported under it.
fn Reporter.advance(edit self) -> SparseSketch fails OutOfNumbers {
  @last_number = @last_number.checked_add(1) else fail OutOfNumbers {}
  @reported.merge(@unreported)
  replace(edit @unreported, SparseSketch())
}
