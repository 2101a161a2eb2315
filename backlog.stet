// The change reports that wait for one site.

import ./field { Residue }
import ./peak { Peak }
import ./plan { Plan }
import ./report { Position, ReportNumber }
import ./sparse { SparseSketch }

// A change report, and the fingerprint of the updates that came before it.
pub data Change { follows: Residue, sums: SparseSketch }

// Only the reports are compared and saved.
pub type Backlog {
  pub readonly by_number: Map<ReportNumber, Change>,

  // This finds the lowest reports without a look at the rest.
  numbers: Heap<ReportNumber>,
  peak: Peak = Peak(),
}
  claim is_heap(@numbers.items(), is_lower)
  claim every number, _ in @by_number { @numbers.items().has(number) }

pub Backlog is Equal {
  fn equals(self, other: Backlog) -> Bool {
    claim result == (@by_number == other.by_number)

    // A collector that's read back is only known to be equal, and it has to fit its plan too.
    claim every plan: Plan {
      if result { @fits(plan) == other.fits(plan) }
    }

    @by_number == other.by_number
  }
}

pub Backlog is StandIn {
  // As with Rows, the writer only reads this copy, so a native release leaves it out.
  fn stand_in(self) -> Map<ReportNumber, Change> { copy @by_number }

  fn from_stand_in(take by_number: Map<ReportNumber, Change>) -> Backlog? {
    numbers = Heap.of(by_number.keys(), is_lower)
    Backlog { by_number, numbers }
  }
}

pub fn Backlog.new() -> Backlog {
  claim result.by_number.is_empty()

  Backlog { by_number: Map(), numbers: Heap() }
}

pub fn Backlog.fits(self, plan: Plan) -> Bool {
  @by_number.all((_, change) => change.sums.fits(plan))
}

pub fn Backlog.add(edit self, number: ReportNumber, take change: Change) {
  proved require not @by_number.has(number)
  claim @by_number.get(number) is some(added) and identical(added, old change)
  claim every other: ReportNumber {
    other == number or identical(@by_number.get(other), (old @by_number).get(other))
  }

  @by_number[number] = change
  @numbers.push(number, is_lower)
}

// Discards the reports that a position covers, in time that follows how many those are.
pub fn Backlog.discard_up_to(edit self, position: Position) {
  claim every number: ReportNumber {
    if number <= position {
      not @by_number.has(number)
    } else {
      identical(@by_number.get(number), (old @by_number).get(number))
    }
  }

  size_before = @by_number.size
  while @numbers.peek() is some(lowest) and lowest <= position {
    invariant every number: ReportNumber {
      number <= position or identical(@by_number.get(number), (old @by_number).get(number))
    }

    @by_number.swap_remove(lowest)
    @numbers.pop(is_lower)
  }

  // Most sites have nothing waiting, and shouldn't keep even a little room for it.
  if @peak.should_shrink(size_before, @by_number.size) or @by_number.is_empty() {
    @by_number.shrink_to_fit()
    @numbers.shrink_to_fit()
  }
}

fn is_lower(a: ReportNumber, b: ReportNumber) -> Bool { a < b }
