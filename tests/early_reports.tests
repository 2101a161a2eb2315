// Merges collectors that both list a site, because its reports were redirected before the merge.

import connectivity { ClashingSites, Collector, Reporter }
import ./sites { deliver, pieces, report, six_nodes, status }

fn harbor_reports() -> List<List<u8>> {
  var reporter = Reporter(six_nodes(), "h")
  first = report(edit reporter, [:add(0, 1)])
  second = report(edit reporter, [:add(1, 2)])
  third = report(edit reporter, [:remove(0, 1)])
  [first, second, third, report(edit reporter, [:add(4, 5)])]
}

fn having_received(numbers: [Int], reports: [List<u8>] = harbor_reports()) -> Collector {
  var collector = Collector(six_nodes())
  _ = deliver(edit collector, reports, numbers)
  collector
}

test "reports that reach the new collector before the merge are counted by it, or go on waiting" {
  var north = having_received([2, 4]), south = having_received([1])
  saved = south.to_bytes()
  north.merge(south)
  expect north.sites() == [status("h", 2, [4])]
  expect pieces(north) == [[0, 1, 2], [3], [4], [5]]
  expect south.to_bytes() == saved

  var reversed = copy south
  reversed.merge(having_received([2, 4]))
  expect reversed.sites() == north.sites()
  expect reversed.sketch() == north.sketch()

  expect deliver(edit north, harbor_reports(), [3]) == [:counted]
  expect north.sites() == [status("h", 4)]
  expect pieces(north) == [[0], [1, 2], [3], [4, 5]]
  expect north.merge(south) fails ClashingSites { names: ["h"] }
}
