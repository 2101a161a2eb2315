// What goes around all the bytes that are saved or sent: a tag that says what they are, and a
// checksum, since a damaged sum would otherwise spoil every sketch that it was merged into.

import crc
import ./connectivity { Unreadable }

// Why bytes couldn't be read as a saved reporter or collector.
pub type UnreadableSave = unknown_format | damaged

pub UnreadableSave is Shown {
  fn text(self) -> Text {
    match self {
      :unknown_format => "this isn't the right kind of save, or is from another version"
      :damaged => "the save is damaged or cut short"
    }
  }
}

// Ends `out`, which starts with its tag, with a checksum.
pub fn seal(edit out: List<u8>) { out.put_le32(crc.crc32c(0, out)) }

// Returns what's between the tag and the checksum.
pub fn open(tag: [u8], input: [u8]) -> [u8] fails Unreadable {
  if not input.starts_with(tag) { fail :unknown_format }
  end = input.size - 4
  if end < tag.size or input.le32(end) != crc.crc32c(0, input[..end]) { fail :damaged }
  input[tag.size..end]
}

pub fn open_save(tag: [u8], input: [u8]) -> [u8] fails UnreadableSave {
  open(tag, input) catch reason {
    match reason {
      :unknown_format => fail :unknown_format
      :damaged => fail :damaged
    }
  }
}
