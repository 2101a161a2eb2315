// What the tests of reporters and collectors share.

import connectivity { Answer, Collector, Plan, Reporter, SiteStatus, Update }

pub fn six_nodes() -> Plan { Plan(6, 7) }

// Applies the updates, and cuts a change report.
pub fn report(edit reporter: Reporter, updates: [Update]) -> List<u8> {
  reporter.apply_all(updates)
  reporter.cut_change_report()
}

// Returns report 1 of a new site that has been given one update.
pub fn first_report(plan: Plan, name: Str, update: Update = :add(4, 5)) -> List<u8> {
  var reporter = Reporter(plan, name)
  report(edit reporter, [update])
}

// Returns three change reports, which together leave the edges 0-1 and 3-4.
pub fn three_reports(edit reporter: Reporter) -> List<List<u8>> {
  first = report(edit reporter, [:add(0, 1), :add(1, 2)])
  second = report(edit reporter, [:remove(1, 2)])
  [first, second, report(edit reporter, [:add(3, 4)])]
}

// Delivers some of a site's reports, by their numbers.
pub fn deliver(edit collector: Collector, reports: [List<u8>], numbers: [Int]) -> List<Answer> {
  numbers.map(number => collector.receive(reports[number - 1]))
}

pub fn pieces(collector: Collector) -> List<List<Int>> {
  collector.sketch().recover().pieces.map(piece => piece.nodes.map(node => Int(node)))
}

pub fn status(name: Str, position: Int, waiting: [Int] = []) -> SiteStatus {
  SiteStatus { name, position, waiting: waiting.map(number => number) }
}
