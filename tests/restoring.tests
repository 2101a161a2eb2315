// Restores a site from an old save, when it has used numbers that the save doesn't know of.

import connectivity { Collector, Reporter }
import ./sites { pieces, report, six_nodes, status }

// The one report that a restored site sends before it carries on.
fn first_report_after_restore(edit restored: Reporter) -> List<u8> { restored.cut_full_report() }

test "a report that was waiting before a restore isn't counted after it" {
  var reporter = Reporter(six_nodes(), "a"), collector = Collector(six_nodes())
  expect collector.receive(report(edit reporter, [:add(0, 1)])) == :counted
  saved = reporter.to_bytes()
  _ = report(edit reporter, [])
  expect collector.receive(report(edit reporter, [:add(2, 3)])) == :waiting

  var restored = Reporter.from_bytes(saved)
  expect collector.receive(first_report_after_restore(edit restored)) == :counted
  _ = collector.receive(report(edit restored, [:add(4, 5)]))
  expect pieces(collector) == [[0, 1], [2], [3], [4, 5]]
}

test "one report is enough for a site that's restored 3,600 reports back" {
  var reporter = Reporter(six_nodes(), "a"), collector = Collector(six_nodes())
  expect collector.receive(report(edit reporter, [:add(0, 1)])) == :counted
  saved = reporter.to_bytes()
  reporter.add(2, 3)
  for _ in 0..3600 {
    expect collector.receive(reporter.cut_change_report()) == :counted
  }

  var restored = Reporter.from_bytes(saved)
  expect collector.receive(first_report_after_restore(edit restored)) == :counted
  expect collector.sites() == [status("a", restored.last_number)]
  expect pieces(collector) == [[0, 1], [2], [3], [4], [5]]
}
