// What a collector keeps for one site, and the rules for when its reports are counted.

import bytes { Bytes }
import ./collector { Answer }
import ./field { Residue }
import ./plan { Plan }
import ./report { Position, Report, ReportNumber }
import ./sparse { SparseSketch }

// A change report, and the fingerprint of the updates that came before it.
data Change { follows: Residue, sums: SparseSketch }

pub type Site {
  pub readonly position: Position,
  pub readonly counted: SparseSketch,
  waiting: Map<ReportNumber, Change>,
}
  // No report waits that's already covered, or that could be counted.
  claim every number, change in @waiting {
    number > @position and not (number - 1 == @position and change.follows == @counted.fingerprint)
  }

pub Site is Equal
pub Site is Bytes

pub fn Site.new() -> Site {
  Site { position: 0, counted: SparseSketch(), waiting: Map() }
}

pub fn Site.fits(self, plan: Plan) -> Bool {
  @counted.fits(plan) and @waiting.all((_, change) => change.sums.fits(plan))
}

pub fn Site.waiting_numbers(self) -> List<ReportNumber> { @waiting.keys().sorted() }

pub fn Site.receive(edit self, take arrived: Report) -> Answer {
  claim if (old self).fits(old arrived.plan) and old arrived.sums.fits(old arrived.plan) {
    @fits(old arrived.plan)
  }

  number = arrived.number
  if number <= @position { return :repeat }

  match arrived.kind {
    :full => {
      @counted = take arrived.sums
      @position = number
      @waiting.retain((other, _) => other > number)
    }
    :change(follows) => {
      if @waiting.has(number) { return :repeat }
      @waiting[number] = Change { follows, sums: take arrived.sums }
    }
  }

  while @position.checked_add(1) is some(next)
      and @waiting.get(next) is some(change)
      and change.follows == @counted.fingerprint {
    @counted.merge(change.sums)
    @position = next
    @waiting.swap_remove(next)
  }

  // A long backlog shouldn't keep its room once it has been counted.
  if @waiting.is_empty() { @waiting.shrink_to_fit() }
  if number <= @position { :counted } else { :waiting }
}
