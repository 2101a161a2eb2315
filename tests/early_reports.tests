// Merges collectors that both list a site, because its reports were redirected before the merge.

import connectivity { ClashingSites, Collector, Plan, Reporter }
import random
import ./sites { deliver, pieces, report, six_nodes, status }

fn harbor_reports() -> List<List<u8>> {
  var reporter = Reporter(six_nodes(), "h")
  first = report(edit reporter, [:add(0, 1)])
  second = report(edit reporter, [:add(1, 2)])
  third = report(edit reporter, [:remove(0, 1)])
  [first, second, third, report(edit reporter, [:add(4, 5)])]
}

fn having_received(numbers: [Int], reports: [List<u8>] = harbor_reports()) -> Collector {
  var collector = Collector(six_nodes())
  _ = deliver(edit collector, reports, numbers)
  collector
}

test "reports that reach the new collector before the merge are counted by it, or go on waiting" {
  var north = having_received([2, 4]), south = having_received([1])
  saved = south.to_bytes()
  north.merge(south)
  expect north.sites() == [status("h", 2, [4])]
  expect pieces(north) == [[0, 1, 2], [3], [4], [5]]
  expect south.to_bytes() == saved

  var reversed = copy south
  reversed.merge(having_received([2, 4]))
  expect reversed.sites() == north.sites()
  expect reversed.sketch() == north.sketch()

  expect deliver(edit north, harbor_reports(), [3]) == [:counted]
  expect north.sites() == [status("h", 4)]
  expect pieces(north) == [[0], [1, 2], [3], [4, 5]]
  expect north.merge(south) fails ClashingSites { names: ["h"] }
}

test "an early report that's already counted or waiting is a repeat" {
  var north = having_received([2])
  south = having_received([1, 2])
  north.merge(south)
  expect north.sites() == [status("h", 2)]
  expect north.sketch() == south.sketch()

  north = having_received([3, 4])
  north.merge(having_received([2, 3]))
  expect north.sites() == [status("h", 0, [2, 3, 4])]
  expect deliver(edit north, harbor_reports(), [1]) == [:counted]
  expect north.sites() == [status("h", 4)]
}

test "a collector that has counted nothing can be merged in twice, or into itself" {
  var north = having_received([1]), south = having_received([2, 4])
  north.merge(south)
  expect north.sites() == [status("h", 2, [4])]

  north_saved = north.to_bytes()
  north.merge(south)
  expect north.to_bytes() == north_saved

  south_saved = south.to_bytes()
  south.merge(copy south)
  expect south.to_bytes() == south_saved
}

// Returns North, South and a full report that's on its way. South has counted the site's report 1,
// the full report is 1,001, and 1,002 waits at North.
fn before_full_report_arrives() -> (Collector, Collector, List<u8>) {
  var reporter = Reporter(six_nodes(), "h")
  var north = Collector(six_nodes()), south = Collector(six_nodes())
  expect south.receive(report(edit reporter, [:add(0, 1)])) == :counted
  full = reporter.cut_full_report(past: 1000)
  expect north.receive(report(edit reporter, [:add(1, 2)])) == :waiting
  (north, south, full)
}

test "an early report goes on waiting for a full one that arrives after the merge" {
  var (north, south, full) = before_full_report_arrives()
  north.merge(south)
  expect north.sites() == [status("h", 1, [1002])]

  expect north.receive(full) == :counted
  expect north.sites() == [status("h", 1002)]
  expect pieces(north) == [[0, 1, 2], [3], [4], [5]]
}

test "a merge counts an early report behind a full one that the retired collector counted" {
  var (north, south, full) = before_full_report_arrives()
  expect south.receive(full) == :counted
  north.merge(south)
  expect north.sites() == [status("h", 1002)]
  expect pieces(north) == [[0, 1, 2], [3], [4], [5]]
}

test "a full report that the new collector counts too soon stops the merge" {
  var (north, south, full) = before_full_report_arrives()
  expect north.receive(full) == :counted
  expect north.merge(south) fails ClashingSites { names: ["h"] }
}

// Another site that's also named "h" has got its report 2 to this collector.
fn having_namesakes_report() -> Collector {
  var reporter = Reporter(six_nodes(), "h")
  first = report(edit reporter, [:add(2, 3)])
  having_received([2], [first, report(edit reporter, [:add(3, 4)])])
}

test "an early report that followed other updates goes on waiting" {
  var north = having_namesakes_report()
  north.merge(having_received([1]))
  expect north.sites() == [status("h", 1, [2])]
  expect pieces(north) == [[0, 1], [2], [3], [4], [5]]
}

test "if neither has counted a site, the merged-in collector's reports are the ones that arrive" {
  var north = having_namesakes_report(), south = having_received([2])
  north.merge(south)
  south.merge(having_namesakes_report())
  _ = deliver(edit north, harbor_reports(), [1])
  _ = deliver(edit south, harbor_reports(), [1])
  expect north.sites() == [status("h", 1, [2])]
  expect south.sites() == [status("h", 2)]
}

test "a merge that another site stops counts no early report, and only names that site" {
  var north = having_received([2, 4]), south = having_received([1])
  var reporter = Reporter(six_nodes(), "g")
  sent = report(edit reporter, [:add(2, 3)])
  expect north.receive(sent) == :counted and south.receive(sent) == :counted
  saved = north.to_bytes()
  expect north.merge(south) fails ClashingSites { names: ["g"] }
  expect north.to_bytes() == saved
}

test "a site that one collector has barred is refused, even at position 0" {
  var north = having_received([2, 4]), south = having_received([1])
  south.drop_site("h")
  expect north.merge(south) fails ClashingSites { names: ["h"] }
  expect south.merge(north) fails ClashingSites { names: ["h"] }
}

// Returns five reports from each of two sites with one name, as if one were a restored copy.
fn rival_reports(edit rng: random.Rng, plan: Plan) -> List<List<u8>> {
  var reports = List<List<u8>>()
  for _ in 0..2 {
    var reporter = Reporter(plan, "h")
    for _ in 0..5 {
      if rng.chance(0.6) { reporter.add(rng.below(3), rng.below(3)) }
      sent = if rng.chance(0.1) { reporter.cut_full_report() } else { reporter.cut_change_report() }
      reports.push(sent)
    }
  }

  reports
}

// A collector, and the reports that it has been given and didn't take for repeats.
data Recipient { collector: Collector, kept: List<List<u8>> = [] }

fn Recipient.receive(edit self, sent: [u8]) {
  if @collector.receive(sent) != :repeat { @kept.push(sent) }
}

fn Recipient.position(self) -> Int { @collector.sites().first()?.position else 0 }

test "a merge is as if the early reports had arrived just after it, in any order" (seed: u64) {
  plan = Plan { node_count: 3, seed, rounds: 2 }
  var rng = random.new(seed)
  for _ in 0..20 {
    var reports = rival_reports(edit rng, plan)
    rng.shuffle(edit reports)
    var north = Recipient { collector: Collector(plan) }, south = copy north
    for sent in reports {
      if rng.chance(0.4) { north.receive(sent) }
      if rng.chance(0.4) { south.receive(sent) }
    }

    var merged = copy north.collector
    if north.position() > 0 and south.position() > 0 {
      expect merged.merge(south.collector) fails ClashingSites { names: ["h"] }
      expect merged.to_bytes() == north.collector.to_bytes()
      continue
    }

    merged.merge(south.collector)

    // South's reports are the ones that arrive, unless only North's are early.
    if south.position() > 0 { swap(edit north, edit south) }
    rng.shuffle(edit south.kept)
    for sent in south.kept { _ = north.collector.receive(sent) }
    expect merged == north.collector
  }
}
