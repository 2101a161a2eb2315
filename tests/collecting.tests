// Counts change reports that arrive in any order, and lists their sites.

import connectivity { Collector, Plan, Reporter, Sketch }
import ./forging { ForgedReport, unsealed }
import ./sites { deliver, first_report, pieces, six_nodes, status, three_reports }

test "reports that are repeated and reordered are each counted once" {
  var reporter = Reporter(six_nodes(), "a"), collector = Collector(six_nodes())
  reports = three_reports(edit reporter)

  expect deliver(edit collector, reports, [3]) == [:waiting]
  expect collector.sites() == [status("a", 0, [3])]
  expect pieces(collector) == [[0], [1], [2], [3], [4], [5]]

  expect deliver(edit collector, reports, [1, 1, 3]) == [:counted, :repeat, :repeat]
  expect collector.sites() == [status("a", 1, [3])]
  expect pieces(collector) == [[0, 1, 2], [3], [4], [5]]

  expect deliver(edit collector, reports, [2]) == [:counted]
  expect collector.sites() == [status("a", 3)]
  expect pieces(collector) == [[0, 1], [2], [3, 4], [5]]

  var plain = Sketch(six_nodes())
  plain.apply_all([:add(0, 1), :add(3, 4)])
  expect collector.sketch().to_bytes() == plain.to_bytes()
}

test "sites are listed in order of name, with their waiting numbers ascending" {
  var collector = Collector(six_nodes())
  for name in ["b", "é", "ab", "B", "a"] {
    var reporter = Reporter(six_nodes(), name)
    reports = List.filled_by(11, _ => reporter.cut_change_report())
    _ = deliver(edit collector, reports, [10, 3, 1, 11, 9])
  }

  expect collector.sites()
    == ["B", "a", "ab", "b", "é"].map(name => status(name, 1, [3, 9, 10, 11]))
}

test "the largest number can wait and be counted" {
  plan = Plan { ..six_nodes(), rounds: 1 }
  var forged = unsealed<ForgedReport>(first_report(plan, "a"))
  var collector = Collector(plan)
  forged.number = Int.max_value()
  forged.kind = :change(forged.sums.fingerprint)
  last = forged.to_bytes()
  expect collector.receive(last) == :waiting

  forged.number -= 1
  forged.kind = :full
  expect collector.receive(forged.to_bytes()) == :counted
  expect collector.sites() == [status("a", Int.max_value())]
  expect collector.receive(last) == :repeat
}
