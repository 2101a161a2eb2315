// What a collector keeps for one site, and the rules for when its reports are counted.

import bytes { Bytes }
import ./backlog { Backlog, Change }
import ./collector { Answer }
import ./history as histories { History }
import ./plan { Plan }
import ./report { Position, Report, ReportNumber, SiteName }
import ./sparse { SparseSketch }

pub type Site {
  pub readonly position: Position,
  pub readonly counted: SparseSketch,
  waiting: Backlog,
}
  claim @position > 0 or @counted.is_empty()

  // No report waits that's already covered, or that could be counted.
  claim every number, change in @waiting.by_number {
    number > @position and not (number - 1 == @position and change.follows == @counted.fingerprint)
  }

pub Site is Equal
pub Site is Bytes

pub fn Site.new() -> Site {
  Site { position: 0, counted: SparseSketch(), waiting: Backlog() }
}

pub fn Site.fits(self, plan: Plan) -> Bool { @counted.fits(plan) and @waiting.fits(plan) }

pub fn Site.waiting_numbers(self) -> List<ReportNumber> {
  claim result.sorted((a, b) => a <= b)
  claim every number: ReportNumber { result.has(number) == @is_waiting(number) }

  @waiting.by_number.keys().sorted()
}

pub fn Site.receive(edit self, take arrived: Report) -> Answer {
  spec sent = old arrived

  claim result == (old self).answer_to(sent)
  claim if result == :repeat { identical(self, old self) }
  claim @has_received(old self, sent)
  claim if (old self).fits(sent.plan) and sent.sums.fits(sent.plan) { @fits(sent.plan) }
  claim every history: History {
    if (old self).is_true(history, sent.plan, sent.site) and histories.is_true(history, sent) {
      @is_true(history, sent.plan, sent.site)
    }
  }

  number = arrived.number
  if number <= @position { return :repeat }

  match arrived.kind {
    :full => {
      @counted = take arrived.sums
      @position = number
      @waiting.discard_up_to(number)
    }
    :change(follows) => {
      if @waiting.by_number.has(number) { return :repeat }
      if number - 1 != @position or follows != @counted.fingerprint {
        @waiting.add(number, Change { follows, sums: take arrived.sums })
        return :waiting
      }

      @counted.merge(arrived.sums)
      @position = number
    }
  }

  while @position.checked_add(1) is some(next)
      and @waiting.by_number.get(next) is some(change)
      and change.follows == @counted.fingerprint {
    invariant every history: History {
      if (old self).is_true(history, sent.plan, sent.site) and histories.is_true(history, sent) {
        @is_true(history, sent.plan, sent.site)
      }
    }

    @counted.merge(change.sums)
    @position = next
    @waiting.discard_up_to(next)
  }

  :counted
}

// Adds what another collector has for this site, when one of the two has counted nothing. That
// one's reports arrive now, and if neither has counted any, they're `other`'s.
pub fn Site.merge(edit self, other: Site, plan: Plan, name: SiteName) {
  proved require @position == 0 or other.position == 0
  claim @is_merge_of(old self, other)
  claim if (old self).fits(plan) and other.fits(plan) { @fits(plan) }
  claim every history: History {
    if (old self).is_true(history, plan, name) and other.is_true(history, plan, name) {
      @is_true(history, plan, name)
    }
  }

  if other.position == 0 {
    @receive_waiting(other, plan, name)
  } else {
    early = replace(edit self, other)
    @receive_waiting(early, plan, name)
  }
}

fn Site.receive_waiting(edit self, early: Site, plan: Plan, name: SiteName) {
  claim @position >= old @position
  claim @position > old @position or identical(@counted, old @counted)
  claim every number: ReportNumber {
    @is_waiting(number)
      == (number > @position and ((old self).is_waiting(number) or early.is_waiting(number)))
  }

  claim if (old self).fits(plan) and early.fits(plan) { @fits(plan) }
  claim every history: History {
    if (old self).is_true(history, plan, name) and early.is_true(history, plan, name) {
      @is_true(history, plan, name)
    }
  }

  for number, change in early.waiting.by_number {
    invariant every other: ReportNumber {
      has_arrived = early.is_waiting(other) and not _rest.has(other)
      @is_waiting(other) == (other > @position and ((old self).is_waiting(other) or has_arrived))
    }

    _ = @receive(Report {
      plan,
      site: name,
      number,
      kind: :change(change.follows),
      sums: change.sums,
    })
  }
}

pub spec fn Site.is_waiting(self, number: ReportNumber) -> Bool { @waiting.by_number.has(number) }

pub spec fn Site.answer_to(self, sent: Report) -> Answer {
  if sent.number <= @position { return :repeat }
  match sent.kind {
    :full => :counted
    :change(_) if @is_waiting(sent.number) => :repeat
    :change(follows) if sent.number == @position + 1 and follows == @counted.fingerprint => :counted
    :change(_) => :waiting
  }
}

// Only a report that's counted moves the position. No report is forgotten until that passes it.
pub spec fn Site.has_received(self, before: Site, sent: Report) -> Bool {
  has_moved_rightly = if before.answer_to(sent) == :counted {
    @position >= sent.number
  } else {
    @position == before.position and identical(@counted, before.counted)
  }

  has_moved_rightly and every other: ReportNumber {
    @is_waiting(other) == (other > @position and (before.is_waiting(other) or other == sent.number))
  }
}

// It carries on from whichever was further on, and no report is forgotten until it passes that.
pub spec fn Site.is_merge_of(self, ours: Site, theirs: Site) -> Bool {
  ahead = if theirs.position > 0 { theirs } else { ours }
  has_moved_rightly = @position > ahead.position
    or (@position == ahead.position and identical(@counted, ahead.counted))

  has_moved_rightly and every number: ReportNumber {
    @is_waiting(number)
      == (number > @position and (ours.is_waiting(number) or theirs.is_waiting(number)))
  }
}

// Whether what's counted is exactly the site's updates up to its position, and what waits is true.
pub spec fn Site.is_true(self, history: History, plan: Plan, name: Text) -> Bool {
  histories.is_up_to(history, plan, name, @position, @counted)
    and every number, change in @waiting.by_number {
      histories.is_change(history, plan, name, number, change.follows, change.sums)
    }
}
