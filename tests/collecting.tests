import connectivity { Collector, Reporter, Sketch }
import ./sites { deliver, pieces, report, six_nodes, status, three_reports }

test "reports that are repeated and reordered are each counted once" {
  var reporter = Reporter(six_nodes(), "a"), collector = Collector(six_nodes())
  reports = three_reports(edit reporter)

  expect deliver(edit collector, reports, [3]) == [:waiting]
  expect collector.sites() == [status("a", 0, [3])]
  expect pieces(collector) == [[0], [1], [2], [3], [4], [5]]

  expect deliver(edit collector, reports, [1, 1, 3]) == [:counted, :repeat, :repeat]
  expect collector.sites() == [status("a", 1, [3])]
  expect pieces(collector) == [[0, 1, 2], [3], [4], [5]]

  expect deliver(edit collector, reports, [2]) == [:counted]
  expect collector.sites() == [status("a", 3)]
  expect pieces(collector) == [[0, 1], [2], [3, 4], [5]]

  var plain = Sketch(six_nodes())
  plain.apply_all([:add(0, 1), :add(3, 4)])
  expect collector.sketch().to_bytes() == plain.to_bytes()
}

test "a full report makes up for a lost one" {
  var reporter = Reporter(six_nodes(), "a"), collector = Collector(six_nodes())
  var reports = three_reports(edit reporter)
  reporter.add(4, 5)
  reports.push(reporter.cut_full_report())
  reports.push(report(edit reporter, [:remove(0, 1)]))

  expect deliver(edit collector, reports, [1, 3, 5, 4, 2])
    == [:counted, :waiting, :waiting, :counted, :repeat]
  expect collector.sites() == [status("a", 5)]
  expect pieces(collector) == [[0], [1], [2], [3, 4, 5]]
}

test "sites are listed in order of name, with their waiting numbers ascending" {
  var collector = Collector(six_nodes())
  for name in ["b", "é", "ab", "B", "a"] {
    var reporter = Reporter(six_nodes(), name)
    reports = List.filled_by(11, _ => reporter.cut_change_report())
    _ = deliver(edit collector, reports, [10, 3, 1, 11, 9])
  }

  expect collector.sites()
    == ["B", "a", "ab", "b", "é"].map(name => status(name, 1, [3, 9, 10, 11]))
}

test "a report that followed other updates waits, until a full report mends things" {
  var reporter = Reporter(six_nodes(), "a"), collector = Collector(six_nodes())
  expect collector.receive(report(edit reporter, [:add(0, 1)])) == :counted
  saved = reporter.to_bytes()
  expect collector.receive(report(edit reporter, [:add(1, 2)])) == :counted

  var restored = Reporter.from_bytes(saved)
  expect collector.receive(report(edit restored, [:add(2, 3)])) == :repeat
  expect collector.receive(report(edit restored, [:add(3, 4)])) == :waiting
  expect collector.sites() == [status("a", 2, [3])]
  expect pieces(collector) == [[0, 1, 2], [3], [4], [5]]

  expect collector.receive(restored.cut_full_report()) == :counted
  expect collector.sites() == [status("a", 4)]
  expect pieces(collector) == [[0, 1], [2, 3, 4], [5]]
}

test "a waiting report isn't counted behind one that it didn't follow" {
  var reporter = Reporter(six_nodes(), "a"), collector = Collector(six_nodes())
  var restored = copy reporter
  _ = report(edit reporter, [:add(0, 1)])
  expect collector.receive(report(edit reporter, [:add(1, 2)])) == :waiting

  restored.add(2, 3)
  first = if each(true, false) { restored.cut_full_report() } else { restored.cut_change_report() }
  expect collector.receive(first) == :counted
  expect collector.receive(report(edit restored, [:add(3, 4)])) == :repeat
  expect collector.sites() == [status("a", 1, [2])]
  expect pieces(collector) == [[0], [1], [2, 3], [4], [5]]
}

test "a full report is counted even if its number is waiting" {
  var reporter = Reporter(six_nodes(), "a"), collector = Collector(six_nodes())
  _ = report(edit reporter, [:add(0, 1)])
  var restored = copy reporter
  expect collector.receive(report(edit reporter, [:add(1, 2)])) == :waiting
  expect collector.receive(restored.cut_full_report()) == :counted
  expect collector.sites() == [status("a", 2)]
  expect pieces(collector) == [[0, 1], [2], [3], [4], [5]]
}

test "a restored site that repeats its updates in another order carries on" {
  var reporter = Reporter(six_nodes(), "a"), collector = Collector(six_nodes())
  var restored = copy reporter
  expect deliver(edit collector, three_reports(edit reporter), [1, 2, 3]).all(it => it == :counted)
  _ = report(edit restored, [:add(4, 3)])
  _ = restored.cut_full_report()
  _ = report(edit restored, [:add(1, 0)])
  expect collector.receive(report(edit restored, [:add(4, 5)])) == :counted
  expect pieces(collector) == [[0, 1], [2], [3, 4, 5]]
}
