// Checks that a reporter's or a collector's room follows what it holds now, however it got there.
// Each is compared with itself read back from a save, which has never held anything else.

import connectivity { Collector, Plan, Reporter, Update }
import random
import sim

const most_edges = 2000
const plan = Plan { node_count: 2 * most_edges, seed: 7, rounds: 1 }

// A copy of a Map has a table as large as the original's, so copying shows the spare room.
fn room_of<T: Copy + Owned>(value: T) -> Int {
  var copies = List<T>()
  sim.bytes_allocated(() => copies.push(value))
}

fn expect_little_spare_room(reporter: Reporter, collector: Collector) {
  expect room_of(reporter) <= 2 * room_of(Reporter.from_bytes(reporter.to_bytes())) + 1000
  expect room_of(collector) <= 2 * room_of(Collector.from_bytes(collector.to_bytes())) + 1000
}

// The updates that take a site from one number of separate edges to another.
fn updates_between(before: Int, after: Int) -> List<Update> {
  List<Update>.filled_by((after - before).abs(), at => {
    low = 2 * (min(before, after) + at)
    if after > before { :add(low, low + 1) } else { :remove(low, low + 1) }
  })
}

test "a site's room follows its nodes, as they come and go in any way" (seed: u64) {
  var rng = random.new(seed), reporter = Reporter(plan, "a"), collector = Collector(plan)
  var edge_count = 0
  for target in [most_edges, rng.below(10), rng.below(most_edges), rng.below(10)] {
    if rng.chance(0.3) { reporter = Reporter.from_bytes(reporter.to_bytes()) }
    if rng.chance(0.3) { collector = Collector.from_bytes(collector.to_bytes()) }
    is_batched = rng.chance(0.5)
    is_reporting = rng.chance(0.5)
    for updates in updates_between(edge_count, target).chunks(1 << rng.below(12)) {
      if is_batched {
        reporter.apply_all(updates)
      } else {
        for update in updates { reporter.apply(update) }
      }

      if is_reporting {
        expect collector.receive(reporter.cut_change_report()) == :counted
      }
    }

    edge_count = target
    expect_little_spare_room(reporter, collector)
  }
}

test "a backlog's room follows the reports that still wait" {
  var reporter = Reporter(plan, "a"), collector = Collector(plan)
  var restored = copy reporter
  reports = List.filled_by(2000, _ => reporter.cut_change_report())
  for sent in reports[1..1998] + reports[1999..] { expect collector.receive(sent) == :waiting }
  if each(false, true) { collector = Collector.from_bytes(collector.to_bytes()) }

  match each(0..3) {
    0 => _ = collector.receive(reports[0])
    1 => _ = collector.receive(restored.cut_full_report(past: 1997))
    else => for _ in 0..1998 { _ = collector.receive(restored.cut_full_report()) }
  }

  expect collector.sites()[0].waiting == [2000]
  expect_little_spare_room(reporter, collector)
}
