// Checks that reports and merges cost by what they touch, and not by the plan's node count or by
// what else the collector holds.

import connectivity { Collector, Plan, Reporter, Sketch, Update }

fn count(edit collector: Collector, sent: [u8]) {
  if collector.receive(sent) != :counted { panic("a report wasn't counted") }
}

fn check_sizes(plan: Plan) {
  var reporter = Reporter(plan, "a"), collector = Collector(plan)
  empty = reporter.cut_change_report()
  reporter.add(1, 2)
  one_edge = reporter.cut_change_report()
  Console.print("no updates take {empty.size} bytes, and one edge takes {one_edge.size}")
  if empty.size >= 200 or one_edge.size >= 10_000 { panic("a report is too large") }
  count(edit collector, empty)
  count(edit collector, one_edge)
}

fn check_many_sites(plan: Plan) {
  var reports = List<List<u8>>(), whole = Sketch(plan)
  for site in 0..1000 {
    var reporter = Reporter(plan, "site {site}")
    update: Update = :add(site * 1000, site * 1000 + 999)
    reporter.apply(update)
    whole.apply(update)
    reports.push(reporter.cut_change_report())
  }

  start = Clock.monotonic()
  var collector = Collector(plan)
  for sent in reports { count(edit collector, sent) }
  combined = collector.sketch()
  elapsed = Clock.monotonic() - start
  Console.print("1,000 sites take {elapsed.ms()} ms")
  if elapsed >= 1s { panic("a thousand sites took too long") }
  if combined != whole { panic("the sites' sketch is wrong") }
}

// An edge moves along the nodes, so the site only ever has one. Its save shows what's kept for it.
fn check_many_reports(plan: Plan) {
  var reporter = Reporter(plan, "a"), collector = Collector(plan)
  reporter.add(0, 1)
  for node in 1..20_000 {
    reporter.apply_all([:remove(node - 1, node), :add(node, node + 1)])
    count(edit collector, reporter.cut_change_report())
  }

  if collector.to_bytes().size >= 10_000 { panic("counted reports still take room") }
}

// If each report had to look through those that wait, this would take minutes.
fn check_long_backlog(plan: Plan) {
  var reporter = Reporter(plan, "a"), collector = Collector(plan)
  late = reporter.cut_change_report()
  for _ in 0..300_000 {
    if collector.receive(reporter.cut_change_report()) != :waiting { panic("a report didn't wait") }
  }

  count(edit collector, late)
  if collector.sites()[0].position != reporter.last_number { panic("the backlog wasn't counted") }
}

fn region(plan: Plan, prefix: Str, first_node: Int) -> Collector {
  var collector = Collector(plan)
  for site in 1..=500 {
    var reporter = Reporter(plan, "{prefix}{site}")
    reporter.add(first_node + site, first_node + site + 1)
    count(edit collector, reporter.cut_change_report())
  }

  collector
}

fn check_merge(plan: Plan) {
  var north = region(plan, "n", 0)
  south = region(plan, "s", plan.node_count - 1000)
  start = Clock.monotonic()
  north.merge(south)
  elapsed = Clock.monotonic() - start
  Console.print("merging 500 sites into 500 takes {elapsed} on {plan.node_count} nodes")
  if elapsed >= 1s { panic("a merge took too long") }

  listed = north.sites()
  if listed.size != 1000 or listed.any(site => site.position != 1) { panic("the sites are wrong") }
}

fn check_many_merges() {
  plan = Plan(6, 7)
  regions = List.filled_by(40_000, site => {
    var reporter = Reporter(plan, "site {site}"), collector = Collector(plan)
    reporter.add(0, 1)
    count(edit collector, reporter.cut_change_report())
    collector
  })

  start = Clock.monotonic()
  var whole = Collector(plan)
  for other in regions { whole.merge(other) }
  elapsed = Clock.monotonic() - start
  Console.print("merging 40,000 collectors takes {elapsed}")
  if elapsed >= 2s { panic("many merges took too long") }
  if whole.sites().size != 40_000 { panic("a merged site is missing") }
}

fn check_full_reports_behind_backlog() {
  plan = Plan(6, 7)
  var reporter = Reporter(plan, "a"), collector = Collector(plan), full_reports = List<List<u8>>()
  reporter.add(0, 1)
  for _ in 0..80_000 {
    full_reports.push(reporter.cut_full_report())
    _ = reporter.cut_change_report()
    if collector.receive(reporter.cut_change_report()) != :waiting { panic("a report didn't wait") }
  }

  start = Clock.monotonic()
  for sent in full_reports { count(edit collector, sent) }
  elapsed = Clock.monotonic() - start
  Console.print("80,000 full reports behind a backlog take {elapsed}")
  if elapsed >= 2s { panic("the full reports took too long") }

  site = collector.sites()[0]
  if site.position != 239_998 or site.waiting != [240_000] { panic("the backlog is wrong") }
}

fn main() {
  plan = Plan(1_000_000, 5)
  check_sizes(plan)
  check_many_sites(plan)
  check_many_reports(plan)
  check_long_backlog(plan)
  check_merge(plan)

  // A merge that visited every node could still pass on a million, but not on the largest plan.
  check_merge(Plan { ..plan, node_count: 1 << 30 })
  check_many_merges()
  check_full_reports_behind_backlog()
}
