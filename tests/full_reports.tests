// The numbers that full reports take, and what they do to the reports that wait.

import connectivity { Collector, OutOfNumbers, Reporter }
import ./sites { deliver, pieces, report, six_nodes, status, three_reports }

test "a full report makes up for a lost one" {
  var reporter = Reporter(six_nodes(), "a"), collector = Collector(six_nodes())
  var reports = three_reports(edit reporter)
  reporter.add(4, 5)
  reports.push(reporter.cut_full_report())
  reports.push(report(edit reporter, [:remove(0, 1)]))

  expect deliver(edit collector, reports, [1, 3, 5, 4, 2])
    == [:counted, :waiting, :waiting, :counted, :repeat]
  expect collector.sites() == [status("a", 5)]
  expect pieces(collector) == [[0], [1], [2], [3, 4, 5]]
}

test "a full report discards just the waiting reports that it covers, even after a save" {
  var reporter = Reporter(six_nodes(), "a"), collector = Collector(six_nodes())
  var in_order = copy collector, restored = copy reporter
  reporter.add(0, 1)
  reports = List.filled_by(9, _ => reporter.cut_change_report())
  _ = deliver(edit collector, reports, [7, 9, 2, 5, 8, 3])
  _ = deliver(edit in_order, reports, [2, 3, 5, 7, 8, 9])
  if each(false, true) { collector = Collector.from_bytes(collector.to_bytes()) }
  expect collector == in_order

  past = each(0..10)
  expect collector.receive(restored.cut_full_report(past)) == :counted
  expect collector.sites()
    == [status("a", past + 1, [2, 3, 5, 7, 8, 9].filter(it => it > past + 1))]
}

test "a full report is counted even if its number is waiting" {
  var reporter = Reporter(six_nodes(), "a"), collector = Collector(six_nodes())
  _ = report(edit reporter, [:add(0, 1)])
  var restored = copy reporter
  expect collector.receive(report(edit reporter, [:add(1, 2)])) == :waiting
  expect collector.receive(restored.cut_full_report()) == :counted
  expect collector.sites() == [status("a", 2)]
  expect pieces(collector) == [[0, 1], [2], [3], [4], [5]]
}

test "a full report past a number that's already used is an ordinary one" {
  var reporter = Reporter(six_nodes(), "a")
  for _ in 0..5 { _ = reporter.cut_change_report() }
  reporter.add(0, 1)
  var ordinary = copy reporter
  past = each(5, 3, 0, -1, Int.min_value())
  expect reporter.cut_full_report(past) == ordinary.cut_full_report()
  expect reporter.last_number == 6
  expect reporter == ordinary
}

test "a full report can take the largest number, but can't go past it" {
  var reporter = Reporter(six_nodes(), "a"), collector = Collector(six_nodes())
  for _ in 0..4 { _ = reporter.cut_change_report() }
  expect collector.receive(reporter.cut_change_report()) == :waiting
  reporter.add(0, 1)
  saved = reporter.to_bytes()
  expect reporter.cut_full_report(past: Int.max_value()) fails OutOfNumbers {}
  expect reporter.to_bytes() == saved

  expect collector.receive(reporter.cut_full_report(past: Int.max_value() - 1)) == :counted
  expect collector.sites() == [status("a", Int.max_value())]
  expect pieces(collector) == [[0, 1], [2], [3], [4], [5]]
  expect reporter.cut_change_report() fails OutOfNumbers {}
  expect reporter.cut_full_report() fails OutOfNumbers {}
  expect reporter.cut_full_report(past: 1000) fails OutOfNumbers {}
}
