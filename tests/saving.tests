// Saves reporters and collectors, and reads them back.

import codec
import connectivity { Collector, Plan, Reporter, Sketch, UnreadableSave }
import ./sites { deliver, pieces, report, six_nodes, status, three_reports }

test "a collector that's read back carries on" {
  var reporter = Reporter(six_nodes(), "a"), stopped = Collector(six_nodes())
  reports = three_reports(edit reporter)
  _ = deliver(edit stopped, reports, [3, 1, 1, 3])

  var collector = Collector.from_bytes(stopped.to_bytes())
  expect deliver(edit collector, reports, [1, 2]) == [:repeat, :counted]
  expect collector.sites() == [status("a", 3)]
  expect pieces(collector) == [[0, 1], [2], [3, 4], [5]]

  var plain = Sketch(six_nodes())
  plain.apply_all([:add(0, 1), :add(3, 4)])
  expect collector.sketch().to_bytes() == plain.to_bytes()
}

test "a reporter that's read back cuts the same bytes as one that never stopped" {
  var reporter = Reporter(six_nodes(), "a")
  _ = three_reports(edit reporter)
  reporter.add(5, 2)

  var restored = Reporter.from_bytes(reporter.to_bytes())
  if each(true, false) {
    expect restored.cut_change_report() == reporter.cut_change_report()
  }

  expect restored.cut_full_report() == reporter.cut_full_report()
}

const tiny_plan = Plan { node_count: 3, seed: 7, rounds: 1 }

// This has one update that's been reported, and one that hasn't.
fn sample_reporter() -> Reporter {
  var reporter = Reporter(tiny_plan, "a")
  _ = report(edit reporter, [:add(1, 2)])
  reporter.add(0, 1)
  reporter
}

// This has a counted report, a waiting one and a barred name.
fn sample_collector() -> Collector {
  var reporter = Reporter(tiny_plan, "a"), collector = Collector(tiny_plan)
  _ = collector.receive(report(edit reporter, [:add(1, 2)]))
  _ = report(edit reporter, [])
  _ = collector.receive(report(edit reporter, [:add(0, 1)]))
  collector.drop_site("b")
  collector
}

// Changes the byte at `at`, or else cuts the bytes short there.
fn spoiled(saved: [u8], at: Size) -> List<u8> {
  if each(true, false) { return copy saved[..at] }
  var changed = copy saved
  changed[at] ^= 1
  changed
}

test "a reporter's save is refused if it's damaged or cut short" {
  saved = sample_reporter().to_bytes()
  at = each(0..saved.size)
  reason: UnreadableSave = if at < 4 { :unknown_format } else { :damaged }
  expect Reporter.from_bytes(spoiled(saved, at)) fails reason
}

test "a collector's save is refused if it's damaged or cut short" {
  saved = sample_collector().to_bytes()
  at = each(0..saved.size)
  reason: UnreadableSave = if at < 4 { :unknown_format } else { :damaged }
  expect Collector.from_bytes(spoiled(saved, at)) fails reason
}

test "one kind of bytes isn't taken for another" {
  var reporter = sample_reporter()
  for other in [Sketch(tiny_plan).to_bytes(), reporter.cut_full_report()] {
    expect Reporter.from_bytes(other) fails :unknown_format
    expect Collector.from_bytes(other) fails :unknown_format
  }

  expect Reporter.from_bytes(sample_collector().to_bytes()) fails :unknown_format
  expect Collector.from_bytes(reporter.to_bytes()) fails :unknown_format
}

// These pin the layouts, which later versions have to read.
const reporter_hex = [
  "43535331857f10d9705a72dfd945f10183ed80ffa2e9ec01030782af99f7fe640181f812a103522ba645",
  "45e41f12d2332d8c2da5151b02000040010281f812a103522ba64545e41fed2dccd273d25a0a1ffdffff",
  "bfffffff1f1ffeffffffffffff1f1f12d2332d8c2da515416182af99f7fe640081f812a203522ba64545",
  "e40000001f075ef485bd5ff20b01010181f812a203522ba64545e40000001ff8a10b7a42a00d141ffeff",
  "ffffffffff1f1ffeffffffffffff1f1f075ef485bd5ff20b3bc615fb",
]

const collector_hex = [
  "4353433183d970058304b283ed80ffa2e9ec01030761416262416183c95c45dd72e882af99f7fe640181",
  "f812a103522ba64545e41f12d2332d8c2da5151b02000040010281f812a103522ba64545e41fed2dccd2",
  "73d25a0a1ffdffffbfffffff1f1ffeffffffffffff1f1f12d2332d8c2da51501620382398fe79b1f12d2",
  "332d8c2da51582af99f7fe640081f812a203522ba64545e40000001f075ef485bd5ff20b01010181f812",
  "a203522ba64545e40000001ff8a10b7a42a00d141ffeffffffffffff1f1ffeffffffffffff1f1f075ef4",
  "85bd5ff20b6a6fb279",
]

test "the format of a save doesn't change" {
  expect codec.hex(sample_reporter().to_bytes()) == reporter_hex.join("")
  expect codec.hex(sample_collector().to_bytes()) == collector_hex.join("")
}

test "a save from before collectors could be merged can be on either side of a merge" {
  var earlier = Collector.from_bytes(codec.from_hex(collector_hex.join("")) else panic("bad hex"))
  var reporter = Reporter(tiny_plan, "c"), later = Collector(tiny_plan)
  expect later.receive(report(edit reporter, [:add(0, 2)])) == :counted
  if each(false, true) { swap(edit earlier, edit later) }
  later.merge(earlier)
  expect later.sites() == [status("a", 1, [3]), status("c", 1)]

  var plain = Sketch(tiny_plan), barred = Reporter(tiny_plan, "b")
  plain.apply_all([:add(1, 2), :add(0, 2)])
  expect later.sketch() == plain
  expect later.receive(barred.cut_full_report()) == :refused(:dropped_site)
}
