// Gives collectors and reporters bytes that are damaged, forged or meant for another plan.

import connectivity { Collector, Plan, Refusal, Reporter, Sketch }
import ./forging {
  ForgedCell, ForgedChange, ForgedCollector, ForgedReport, ForgedReporter, ForgedRow, ForgedSums,
  unsealed, with_each_byte_as,
}
import ./sites { deliver, first_report, report, six_nodes, status, three_reports }

// Site "a" is at position 1 with 3 waiting, and "gone" was dropped.
fn busy_collector(plan: Plan) -> Collector {
  var reporter = Reporter(plan, "a"), collector = Collector(plan)
  _ = deliver(edit collector, three_reports(edit reporter), [1, 3])
  collector.drop_site("gone")
  collector
}

fn expect_refused(plan: Plan, input: [u8], reason: Refusal) {
  var collector = busy_collector(plan)
  before = collector.to_bytes()
  expect collector.receive(input) == :refused(reason)
  expect collector.to_bytes() == before
  expect collector.sites() == [status("a", 1, [3])]
}

test "a bad report is refused, changes nothing, and doesn't list its site" {
  plan = six_nodes()
  sent = first_report(plan, "new")
  var changed = copy sent
  changed[sent.size / 2] +%= 1
  expect_refused(plan, changed, :damaged)
  expect_refused(plan, sent[..sent.size - 1], :damaged)
  expect_refused(plan, sent + [0], :damaged)
  expect_refused(plan, Sketch(plan).to_bytes(), :not_a_report)
  expect_refused(plan, Reporter(plan, "new").to_bytes(), :not_a_report)
  expect_refused(plan, Collector(plan).to_bytes(), :not_a_report)
}

// A report 1 from "a" would otherwise be a repeat.
test "another plan is refused before any other answer" {
  plan = six_nodes()
  other = each(Plan { ..plan, seed: 8 }, Plan { ..plan, node_count: 7 }, Plan { ..plan, rounds: 3 })
  expect_refused(plan, first_report(other, each("new", "a", "gone")), :other_plan)
}

const one_round = Plan { node_count: 6, seed: 7, rounds: 1 }

test "a report is refused wherever it's damaged or cut short" {
  var sent = first_report(one_round, "new")
  at = each(0..sent.size)
  reason: Refusal = if at < 4 { :not_a_report } else { :damaged }
  expect_refused(one_round, sent[..at], reason)
  sent[at] ^= u8(1) << each(0, 7)
  expect_refused(one_round, sent, reason)
}

fn break_a_rule(edit sums: ForgedSums) {
  stray = ForgedCell { count: 1, ids: 0, fingerprints: 0 }
  match each(0..7) {
    0 => sums.rows[-1] = ForgedRow { cells: [stray] }
    1 => sums.rows[6] = ForgedRow { cells: [stray] }
    2 => sums.rows[0] = ForgedRow { cells: [] }
    3 => sums.rows[0] = ForgedRow { cells: [stray, ForgedCell { ..stray, count: 0 }] }
    4 => sums.rows[0] = ForgedRow { cells: [ForgedCell { ..stray, ids: 1 << 61 }] }
    5 => sums.rows[0] = ForgedRow { cells: List.filled(67, stray) }
    else => sums.fingerprint = 1 << 61
  }
}

test "a good checksum doesn't let in a report that breaks the rules" {
  sent = first_report(one_round, "new")
  var forged = unsealed<ForgedReport>(sent)
  expect forged.to_bytes() == sent
  match each(0..4) {
    0 => forged.site = ""
    1 => forged.number = each(0, Int.min_value())
    2 => forged.kind = :change(-1)
    else => break_a_rule(edit forged.sums)
  }

  expect_refused(one_round, forged.to_bytes(), :damaged)
}

test "a good checksum doesn't let in a reporter that breaks the rules" {
  saved = Reporter(one_round, "a").to_bytes()
  var forged = unsealed<ForgedReporter>(saved)
  expect forged.to_bytes() == saved
  match each(0..4) {
    0 => forged.site = ""
    1 => forged.last_number = -1
    2 => break_a_rule(edit forged.reported)
    else => break_a_rule(edit forged.unreported)
  }

  expect Reporter.from_bytes(forged.to_bytes()) fails :damaged
}

test "a good checksum doesn't let in a collector that breaks the rules" {
  saved = busy_collector(one_round).to_bytes()
  var forged = unsealed<ForgedCollector>(saved)
  expect forged.to_bytes() == saved
  edit site = forged.by_name["a"]
  match each(0..5) {
    0 => site.position = each(-1, 0, 3)
    1 => site.waiting[2] = ForgedChange { ..site.waiting[3], follows: site.counted.fingerprint }
    2 => break_a_rule(edit site.counted)
    3 => break_a_rule(edit site.waiting[3].sums)
    else => forged.barred.add("a")
  }

  expect Collector.from_bytes(forged.to_bytes()) fails :damaged
}

// A whole sketch of this plan would take tens of gigabytes.
test "a few bytes that name the largest plan take no room to read" {
  largest = Plan { node_count: 1 << 30, seed: 7, rounds: 255 }
  var reporter = Reporter.from_bytes(Reporter(largest, "a").to_bytes())
  var collector = Collector.from_bytes(Collector(largest).to_bytes())
  sent = report(edit reporter, [:add(0, (1 << 30) - 1)])
  expect collector.receive(sent) == :counted
  expect_refused(one_round, sent, :other_plan)
}

test "no byte crashes a reader, even under a good checksum" (value: u8) {
  busy = busy_collector(one_round)
  for sent in with_each_byte_as(value, first_report(one_round, "new")) {
    var collector = copy busy
    if collector.receive(sent) is :refused(_) { expect collector == busy }
    _ = collector.sketch().recover()
  }

  for saved in with_each_byte_as(value, busy.to_bytes()) {
    collector = Collector.from_bytes(saved) catch :damaged { continue }
    _ = collector.sketch().recover()
  }

  var reporter = Reporter(one_round, "a")
  reporter.add(2, 3)
  for saved in with_each_byte_as(value, reporter.to_bytes()) {
    var restored = Reporter.from_bytes(saved) catch :damaged { continue }
    _ = restored.cut_full_report()
  }
}
