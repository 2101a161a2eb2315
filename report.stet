// What a reporter sends to a collector.

import bytes { Bytes }
import ./answer { Refusal }
import ./envelope
import ./field { Residue }
import ./plan { Plan }
import ./sparse { SparseSketch }
import ./sums { Slot }

pub type SiteName = Text where not it.is_empty()
pub type ReportNumber = Int where it >= 1

// The number of a site's last report, which is 0 before its first.
pub type Position = Int where it >= 0

// A change report has the fingerprint of all the updates that came before it.
pub type Kind = full | change(Residue)

pub data Report { plan: Plan, site: SiteName, number: ReportNumber, kind: Kind, sums: SparseSketch }

Report is Bytes

pub fn Report.to_bytes(self) -> List<u8> {
  claim if @sums.fits(@plan) { Report.from_bytes(result) == self }

  // Rows have their own test for `==`, so this spares callers from looking inside it.
  claim if @sums.fits(@plan) {
    every slot: Slot {
      Report.from_bytes(result).sums.sum_at(slot) == @sums.sum_at(slot)
    }
  }

  envelope.report.write(self)
}

pub fn Report.from_bytes(input: [u8]) -> Report fails Refusal {
  claim if succeeds { result.sums.fits(result.plan) }

  arrived: Report = envelope.report.read(input)
  if not arrived.sums.fits(arrived.plan) { fail :damaged }
  arrived
}
