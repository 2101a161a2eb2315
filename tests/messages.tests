// Pins the words that each reader refuses bytes with.

import connectivity { Collector, Reporter, Sketch }
import ./sites { report, six_nodes }

type Kind = sketch | report | reporter | collector

fn Kind.sample(self) -> List<u8> {
  var reporter = Reporter(six_nodes(), "a")
  match self {
    :sketch => Sketch(six_nodes()).to_bytes()
    :report => report(edit reporter, [:add(0, 1)])
    :reporter => reporter.to_bytes()
    :collector => Collector(six_nodes()).to_bytes()
  }
}

// Gives the bytes to this kind's reader, and returns its message if it refuses them.
fn Kind.refusal_of(self, input: [u8]) -> Text? {
  var collector = Collector(six_nodes())
  match self {
    :sketch => _ = Sketch.from_bytes(input) catch reason { return "{reason}" }
    :report => if collector.receive(input) is :refused(reason) { return "{reason}" }
    :reporter => _ = Reporter.from_bytes(input) catch reason { return "{reason}" }
    :collector => _ = Collector.from_bytes(input) catch reason { return "{reason}" }
  }

  none
}

test "each reader refuses another kind's bytes in its own words" {
  reader = each(Kind.all)
  message = match reader {
    :sketch => "this isn't a sketch that this version can read"
    :report => "this isn't a report that this version can read"
    :reporter | :collector => "this isn't the right kind of save, or is from another version"
  }

  for kind in Kind.all {
    expect reader.refusal_of(kind.sample()) == if kind == reader { none } else { some(message) }
  }
}

test "each reader refuses damaged bytes in its own words" {
  reader = each(Kind.all)
  message = match reader {
    :sketch => "the sketch is damaged or cut short"
    :report => "the report is damaged or cut short"
    :reporter | :collector => "the save is damaged or cut short"
  }

  var changed = reader.sample()
  changed[5] ^= 1
  expect reader.refusal_of(changed) == message
}
