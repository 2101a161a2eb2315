import connectivity { Collector, Edge, Reporter, Sketch }
import ./sites { deliver, pieces, report, six_nodes, status, three_reports }

test "dropping a site takes out its edges, and leaves another's copy of one" {
  var a = Reporter(six_nodes(), "a"), b = Reporter(six_nodes(), "b")
  var collector = Collector(six_nodes())
  expect collector.receive(report(edit b, [:add(0, 1), :add(2, 3)])) == :counted
  first = report(edit a, [:add(0, 1), :add(1, 2)])
  expect collector.receive(first) == :counted
  expect collector.sites() == [status("a", 1), status("b", 1)]
  expect pieces(collector) == [[0, 1, 2, 3], [4], [5]]

  collector.drop_site("a")
  expect collector.sites() == [status("b", 1)]
  expect pieces(collector) == [[0, 1], [2, 3], [4], [5]]
  expect collector.receive(first) == :refused(:dropped_site)

  var restored = Collector.from_bytes(collector.to_bytes())
  expect restored.receive(first) == :refused(:dropped_site)
}

test "dropping the site that added an edge leaves another's removal unmatched" {
  var a = Reporter(six_nodes(), "a"), b = Reporter(six_nodes(), "b")
  var collector = Collector(six_nodes())
  expect collector.receive(report(edit a, [:add(0, 1)])) == :counted
  expect collector.receive(report(edit b, [:remove(0, 1)])) == :counted
  expect pieces(collector) == [[0], [1], [2], [3], [4], [5]]
  expect collector.sketch().recover().is_complete()

  collector.drop_site("a")
  recovery = collector.sketch().recover()
  expect pieces(collector) == [[0], [1], [2], [3], [4], [5]]
  expect recovery.pieces.map(piece => piece.is_resolved) == [false, false, true, true, true, true]
  expect recovery.over_removed == [Edge { low: 0, high: 1 }]
}

test "after a drop, another site's removal cancels a third site's edge, with no warning" {
  var a = Reporter(six_nodes(), "a"), b = Reporter(six_nodes(), "b"), c = Reporter(six_nodes(), "c")
  var collector = Collector(six_nodes())
  expect collector.receive(report(edit a, [:add(0, 1)])) == :counted
  expect collector.receive(report(edit b, [:remove(0, 1)])) == :counted
  expect collector.receive(report(edit c, [:add(0, 1)])) == :counted
  expect pieces(collector) == [[0, 1], [2], [3], [4], [5]]

  collector.drop_site("a")
  recovery = collector.sketch().recover()
  expect pieces(collector) == [[0], [1], [2], [3], [4], [5]]
  expect recovery.is_complete() and recovery.over_removed.is_empty()

  collector.drop_site("b")
  expect pieces(collector) == [[0, 1], [2], [3], [4], [5]]
}

test "a dropped site's waiting reports go too, and no kind of report brings it back" {
  var reporter = Reporter(six_nodes(), "a"), collector = Collector(six_nodes())
  reports = three_reports(edit reporter) + [reporter.cut_full_report()]
  expect deliver(edit collector, reports, [1, 3]) == [:counted, :waiting]
  collector.drop_site("a")
  expect deliver(edit collector, reports, [each(1..=4)]) == [:refused(:dropped_site)]
  expect collector.sites().is_empty()
  expect collector.sketch() == Sketch(six_nodes())
}

test "a name that's unknown or already dropped is just barred" {
  var a = Reporter(six_nodes(), "a"), b = Reporter(six_nodes(), "b")
  var collector = Collector(six_nodes())
  expect collector.receive(report(edit b, [:add(0, 1)])) == :counted
  for name in ["a", "a", "", "B"] { collector.drop_site(name) }
  expect collector.receive(report(edit a, [:add(1, 2)])) == :refused(:dropped_site)
  expect collector.receive(report(edit b, [:add(2, 3)])) == :counted
  expect collector.sites() == [status("b", 2)]
  expect pieces(collector) == [[0, 1], [2, 3], [4], [5]]
}
