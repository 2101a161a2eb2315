// Forges bytes that have a good checksum. These types are written as the real ones are, but can
// hold what no sketch, reporter or collector would.

import bytes { Bytes }
import connectivity { Plan }
import crc

pub data ForgedCell { count: Int, ids: Int, fingerprints: Int }
pub data ForgedRow { cells: List<ForgedCell> }
pub data ForgedSums { rows: Map<Int, ForgedRow>, fingerprint: Int }
pub type ForgedKind = full | change(Int)
pub data ForgedChange { follows: Int, sums: ForgedSums }
pub data ForgedSite { position: Int, counted: ForgedSums, waiting: Map<Int, ForgedChange> }
pub data ForgedSketch is Bytes { plan: Plan, rows: List<ForgedRow> }

pub data ForgedReport is Bytes {
  plan: Plan,
  site: Text,
  number: Int,
  kind: ForgedKind,
  sums: ForgedSums,
}

pub data ForgedReporter is Bytes {
  plan: Plan,
  site: Text,
  last_number: Int,
  reported: ForgedSums,
  unreported: ForgedSums,
}

pub data ForgedCollector is Bytes { plan: Plan, by_name: Map<Text, ForgedSite>, barred: Set<Text> }

pub fn ForgedSketch.to_bytes(self) -> List<u8> { sealed("CSK1", bytes.encode(self)) }
pub fn ForgedReport.to_bytes(self) -> List<u8> { sealed("CSR1", bytes.encode(self)) }
pub fn ForgedReporter.to_bytes(self) -> List<u8> { sealed("CSS1", bytes.encode(self)) }
pub fn ForgedCollector.to_bytes(self) -> List<u8> { sealed("CSC1", bytes.encode(self)) }

// Reads real bytes as one of the types above.
pub fn unsealed<T: Bytes<bytes.Anywhere>>(input: [u8]) -> T {
  bytes.try_decode<T>(input[4..input.size - 4]) else panic("a forgery has the real fields")
}

// Returns a copy of `input` for each of its bytes, with that one replaced and the checksum mended.
pub fn with_each_byte_as(value: u8, input: [u8]) -> List<List<u8>> {
  List.filled_by(input.size - 8, at => {
    var contents = copy input[4..input.size - 4]
    contents[at] = value
    sealed(input[..4].utf8_lossy(), contents)
  })
}

fn sealed(tag: Str, contents: [u8]) -> List<u8> {
  var out = concat([tag, contents])
  out.put_le32(crc.crc32c(0, out))
  out
}
