// What a collector keeps for one site, and the rules for when its reports are counted.

import bytes { Bytes }
import ./answer { Answer }
import ./backlog { Backlog, Change }
import ./history as histories { History, SitePast }
import ./plan { Plan }
import ./report { Position, Report, ReportNumber }
import ./sparse { SparseSketch }

pub type Site {
  pub readonly position: Position,
  pub readonly counted: SparseSketch,
  waiting: Backlog,
}
  claim @position > 0 or @counted.is_empty()

  // No report waits that's already covered, or that could be counted.
  claim every number, change in @waiting.by_number {
    number > @position and not (number - 1 == @position and change.follows == @counted.fingerprint)
  }

pub Site is Equal
pub Site is Bytes

pub fn Site.new() -> Site {
  Site { position: 0, counted: SparseSketch(), waiting: Backlog() }
}

pub fn Site.fits(self, plan: Plan) -> Bool { @counted.fits(plan) and @waiting.fits(plan) }

pub fn Site.waiting_numbers(self) -> List<ReportNumber> {
  claim result.sorted((a, b) => a <= b)
  claim every number: ReportNumber { result.has(number) == @is_waiting(number) }

  @waiting.by_number.keys().sorted()
}

pub fn Site.receive(edit self, take arrived: Report) -> Answer {
  spec sent = old arrived

  claim result == (old self).answer_to(sent)
  claim if result == :repeat { identical(self, old self) }
  claim @has_received(old self, sent)
  claim if (old self).fits(sent.plan) and sent.sums.fits(sent.plan) { @fits(sent.plan) }
  claim every history: History {
    past = SitePast { history, plan: sent.plan, site: sent.site }
    if (old self).is_true(past) and histories.is_true(history, sent) { @is_true(past) }
  }

  match arrived.kind {
    :full => @receive_full(arrived.number, take arrived.sums)
    :change(follows) => @receive_change(arrived.number, Change { follows, sums: take arrived.sums })
  }
}

fn Site.receive_full(edit self, number: ReportNumber, take sums: SparseSketch) -> Answer {
  if number <= @position { return :repeat }
  @counted = sums
  @position = number
  @waiting.discard_up_to(number)
  count_waiting(edit @position, edit @counted, edit @waiting)
  :counted
}

fn Site.receive_change(edit self, number: ReportNumber, take change: Change) -> Answer {
  if number <= @position or @waiting.by_number.has(number) { return :repeat }

  // Every report could go through the backlog. But most come next, and skipping it is faster.
  if count_if_next(edit @position, edit @counted, number, change) {
    count_waiting(edit @position, edit @counted, edit @waiting)
    :counted
  } else {
    @waiting.add(number, change)
    :waiting
  }
}

// Counts a change report if it has the next number and followed the updates that were counted, and
// returns whether it did. This and `count_waiting` take a Site's fields, since its claims don't
// hold again until both have run.
fn count_if_next(
  edit position: Position,
  edit counted: SparseSketch,
  number: ReportNumber,
  change: Change,
) -> Bool {
  if number - 1 != position or change.follows != counted.fingerprint { return false }
  counted.merge(change.sums)
  position = number
  true
}

// Counts waiting reports for as long as one comes next.
fn count_waiting(edit position: Position, edit counted: SparseSketch, edit waiting: Backlog) {
  proved require every number, _ in waiting.by_number { number > position }
  claim position > old position or (position == old position and identical(counted, old counted))
  claim every number: ReportNumber {
    if number <= position {
      not waiting.by_number.has(number)
    } else {
      identical(waiting.by_number.get(number), (old waiting).by_number.get(number))
    }
  }

  claim every number, change in waiting.by_number {
    not (number - 1 == position and change.follows == counted.fingerprint)
  }

  claim every plan: Plan {
    if (old counted).fits(plan) and (old waiting).fits(plan) { counted.fits(plan) }
  }

  claim every past: SitePast {
    if is_true(past, old position, old counted, old waiting) {
      is_true(past, position, counted, waiting)
    }
  }

  while position.checked_add(1) is some(next) and waiting.by_number.get(next) is some(change) {
    invariant every past: SitePast {
      if is_true(past, old position, old counted, old waiting) {
        is_true(past, position, counted, waiting)
      }
    }

    if not count_if_next(edit position, edit counted, next, change) { return }
    waiting.discard_up_to(next)
  }
}

// Adds what another collector has for this site, when one of the two has counted nothing. That
// one's reports arrive now, and if neither has counted any, they're `other`'s.
pub fn Site.merge(edit self, other: Site) {
  proved require @position == 0 or other.position == 0
  claim @is_merge_of(old self, other)
  claim every plan: Plan {
    if (old self).fits(plan) and other.fits(plan) { @fits(plan) }
  }

  claim every past: SitePast {
    if (old self).is_true(past) and other.is_true(past) { @is_true(past) }
  }

  if other.position == 0 {
    @receive_waiting(other)
  } else {
    early = replace(edit self, other)
    @receive_waiting(early)
  }
}

fn Site.receive_waiting(edit self, early: Site) {
  claim @position >= old @position
  claim @position > old @position or identical(@counted, old @counted)
  claim every number: ReportNumber {
    @is_waiting(number)
      == (number > @position and ((old self).is_waiting(number) or early.is_waiting(number)))
  }

  claim every plan: Plan {
    if (old self).fits(plan) and early.fits(plan) { @fits(plan) }
  }

  claim every past: SitePast {
    if (old self).is_true(past) and early.is_true(past) { @is_true(past) }
  }

  for number, change in early.waiting.by_number {
    invariant every other: ReportNumber {
      has_arrived = early.is_waiting(other) and not _rest.has(other)
      @is_waiting(other) == (other > @position and ((old self).is_waiting(other) or has_arrived))
    }

    _ = @receive_change(number, change)
  }
}

pub spec fn Site.is_waiting(self, number: ReportNumber) -> Bool { @waiting.by_number.has(number) }

pub spec fn Site.answer_to(self, sent: Report) -> Answer {
  if sent.number <= @position { return :repeat }
  match sent.kind {
    :full => :counted
    :change(_) if @is_waiting(sent.number) => :repeat
    :change(follows) if sent.number == @position + 1 and follows == @counted.fingerprint => :counted
    :change(_) => :waiting
  }
}

// Only a report that's counted moves the position. No report is forgotten until that passes it.
pub spec fn Site.has_received(self, before: Site, sent: Report) -> Bool {
  has_moved_rightly = if before.answer_to(sent) == :counted {
    @position >= sent.number
  } else {
    @position == before.position and identical(@counted, before.counted)
  }

  has_moved_rightly and every other: ReportNumber {
    @is_waiting(other) == (other > @position and (before.is_waiting(other) or other == sent.number))
  }
}

// It carries on from whichever was further on, and no report is forgotten until it passes that.
pub spec fn Site.is_merge_of(self, ours: Site, theirs: Site) -> Bool {
  ahead = if theirs.position > 0 { theirs } else { ours }
  has_moved_rightly = @position > ahead.position
    or (@position == ahead.position and identical(@counted, ahead.counted))

  has_moved_rightly and every number: ReportNumber {
    @is_waiting(number)
      == (number > @position and (ours.is_waiting(number) or theirs.is_waiting(number)))
  }
}

// Whether what's counted is exactly the site's updates up to its position, and what waits is true.
pub spec fn Site.is_true(self, past: SitePast) -> Bool {
  is_true(past, @position, @counted, @waiting)
}

spec fn is_true(
  past: SitePast,
  position: Position,
  counted: SparseSketch,
  waiting: Backlog,
) -> Bool {
  past.is_up_to(position, counted) and every number, change in waiting.by_number {
    past.is_change(number, change.follows, change.sums)
  }
}
