// Writes and reads all the bytes that are saved or sent. They start with a tag that says what they
// are, and end with a checksum, since a damaged sum would otherwise spoil every sketch that it was
// merged into.

import bytes { Anywhere, Bytes }
import crc
import ./answer { Refusal }

// Why bytes couldn't be read as a sketch.
pub type Unreadable = unknown_format | damaged

pub Unreadable is Shown {
  fn text(self) -> Text {
    match self {
      :unknown_format => "this isn't a sketch that this version can read"
      :damaged => "the sketch is damaged or cut short"
    }
  }
}

// Why bytes couldn't be read as a saved reporter or collector.
pub type UnreadableSave = unknown_format | damaged

pub UnreadableSave is Shown {
  fn text(self) -> Text {
    match self {
      :unknown_format => "this isn't the right kind of save, or is from another version"
      :damaged => "the save is damaged or cut short"
    }
  }
}

// One kind of bytes: its tag, and what its reader fails with.
pub type Format<Failure: Plain> { tag: Str, wrong_tag: Failure, damaged: Failure }

// Every tag's digit has to change if the hashes or the order of a row's cells ever do.
pub const sketch = Format<Unreadable> { tag: "CSK1", wrong_tag: :unknown_format, damaged: :damaged }
pub const report = Format<Refusal> { tag: "CSR1", wrong_tag: :not_a_report, damaged: :damaged }

pub const reporter = Format<UnreadableSave> {
  tag: "CSS1",
  wrong_tag: :unknown_format,
  damaged: :damaged,
}

pub const collector = Format<UnreadableSave> { ..reporter, tag: "CSC1" }

pub fn Format.write<Failure: Plain, T: Bytes<Anywhere>>(self, value: T) -> List<u8> {
  var out = copy @tag.bytes
  bytes.encode_to(value, edit out)
  out.put_le32(crc.crc32c(0, out))
  out
}

pub fn Format.read<Failure: Plain, T: Bytes<Anywhere>>(self, input: [u8]) -> T fails Failure {
  if not input.starts_with(@tag) { fail @wrong_tag }
  end = input.size - 4
  if end < @tag.size or input.le32(end) != crc.crc32c(0, input[..end]) { fail @damaged }
  bytes.try_decode<T>(input[@tag.size..end]) else fail @damaged
}
