// Merges one collector into another.

import connectivity { ClashingSites, Collector, Mismatch, Plan, Reporter, SiteName, Sketch, Update }
import ./sites { deliver, first_report, pieces, six_nodes, status, three_reports }

// Returns a collector that has counted one update from each of some sites.
fn having_counted(updates: [(Str, Update)], plan: Plan = six_nodes()) -> Collector {
  var collector = Collector(plan)
  for (name, update) in updates {
    expect collector.receive(first_report(plan, name, update)) == :counted
  }

  collector
}

fn read_back(collector: Collector) -> Collector { Collector.from_bytes(collector.to_bytes()) }

fn sample_north() -> Collector { having_counted([("b", :add(0, 1))]) }
fn sample_south() -> Collector { having_counted([("a", :add(1, 2)), ("c", :add(4, 5))]) }

test "a merge lists both collectors' sites, and has both of their sketches" {
  var north = sample_north(), south = sample_south()
  saved = south.to_bytes()
  north.merge(south)
  expect north.sites() == [status("a", 1), status("b", 1), status("c", 1)]
  expect pieces(north) == [[0, 1, 2], [3], [4, 5]]
  expect south.to_bytes() == saved

  var plain = Sketch(six_nodes())
  plain.apply_all([:add(0, 1), :add(1, 2), :add(4, 5)])
  expect north.sketch().to_bytes() == plain.to_bytes()

  south.merge(sample_north())
  expect south.sites() == north.sites()
  expect south.sketch() == north.sketch()
}

test "a site that's taken over carries on, with its waiting reports" {
  var reporter = Reporter(six_nodes(), "a"), south = Collector(six_nodes())
  var north = having_counted([("b", :add(4, 5))])
  reports = three_reports(edit reporter)
  _ = deliver(edit south, reports, [1, 3])

  is_saved = each(false, true)
  if is_saved { south = read_back(south) }
  north.merge(south)
  if is_saved { north = read_back(north) }
  expect north.sites() == [status("a", 1, [3]), status("b", 1)]
  expect pieces(north) == [[0, 1, 2], [3], [4, 5]]

  expect deliver(edit north, reports, [1, 3, 2]) == [:repeat, :repeat, :counted]
  expect north.sites() == [status("a", 3), status("b", 1)]
  expect pieces(north) == [[0, 1], [2], [3, 4, 5]]
  expect south.sites() == [status("a", 1, [3])]
}

test "a site that's taken over can be dropped" {
  var north = having_counted([("a", :add(0, 1))])
  south = having_counted([("b", :remove(0, 1))])
  north.merge(south)
  expect pieces(north) == [[0], [1], [2], [3], [4], [5]]
  expect north.sketch().recover().is_complete()

  north.drop_site("b")
  expect pieces(north) == [[0, 1], [2], [3], [4], [5]]
  expect south.sites() == [status("b", 1)]
}

test "a name that the other collector barred is barred here too" {
  var north = having_counted([("a", :add(0, 1))]), south = having_counted([("c", :add(2, 3))])
  south.drop_site("c")
  north.merge(south)
  expect north.sites() == [status("a", 1)]
  expect pieces(north) == [[0, 1], [2], [3], [4], [5]]

  if each(false, true) { north = read_back(north) }
  expect north.receive(first_report(six_nodes(), "c", :add(2, 3))) == :refused(:dropped_site)
}

test "a collector with another plan is refused, even if it's empty or its sites clash" {
  plan = six_nodes()
  (other, reason) = each(
    (Plan { ..plan, seed: 8 }, Mismatch.seeds),
    (Plan { ..plan, node_count: 7 }, Mismatch.node_counts),
    (Plan { ..plan, rounds: plan.rounds + 1 }, Mismatch.rounds),
  )

  var north = having_counted([("a", :add(0, 1))]), south = Collector(other)
  if each(false, true) {
    south = having_counted([(each("b", "a"), :add(2, 3))], other)
    south.drop_site("c")
  }

  saved = north.to_bytes()
  expect north.merge(south) fails Mismatch(reason)
  expect north.to_bytes() == saved
}

test "a new collector adds nothing, on either side of a merge" {
  var north = sample_north(), fresh = Collector(six_nodes())
  north.merge(sample_south())
  before = copy north
  north.merge(fresh)
  expect north == before

  fresh.merge(north)
  expect fresh.sites() == north.sites()
  expect fresh.sketch() == north.sketch()
}

fn expect_clash(one: Collector, other: Collector, names: List<SiteName>) {
  var merged = copy one
  expect merged.merge(other) fails ClashingSites { names }
  expect merged.to_bytes() == one.to_bytes()
}

test "a site that both collectors have counted is refused, however far each has got" {
  var reporter = Reporter(six_nodes(), "x"), north = sample_north(), south = sample_south()
  reports = three_reports(edit reporter)
  _ = deliver(edit north, reports, [1, each(1, 2, 3)])
  _ = deliver(edit south, reports, [1, each(1, 2)])
  south.drop_site("gone")
  expect_clash(north, south, ["x"])
  expect_clash(south, north, ["x"])
}

test "a collector isn't counted twice, by merging it again or into itself" {
  var north = sample_north()
  north.merge(sample_south())
  expect_clash(north, sample_south(), ["a", "c"])
  expect north.merge(north) fails ClashingSites { names: ["a", "b", "c"] }
}

test "a site that just one collector has barred is refused, until both have dropped it" {
  var north = sample_north(), south = sample_south()
  north.drop_site("a")
  south.drop_site("b")
  expect_clash(north, south, ["a", "b"])
  expect_clash(south, north, ["a", "b"])

  south.drop_site("a")
  expect_clash(north, south, ["b"])
  expect_clash(south, north, ["b"])

  north.drop_site("b")
  north.merge(south)
  expect north.sites() == [status("c", 1)]
  expect pieces(north) == [[0], [1], [2], [3], [4, 5]]
}

expect "{ClashingSites { names: ["a", "b"] }}"
  == `one collector lists sites that the other also lists or has barred: ["a", "b"]`
