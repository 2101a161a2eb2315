// Restores a site from an old save, when it has used numbers that the save doesn't know of.

import connectivity { Collector, Plan, Reporter }
import random
import ./senders { Sender, random_step }
import ./sites { deliver, pieces, report, six_nodes, status, three_reports }
import ./streams { node_count, sketch_of }

test "a report that followed other updates waits, until a full report mends things" {
  var reporter = Reporter(six_nodes(), "a"), collector = Collector(six_nodes())
  expect collector.receive(report(edit reporter, [:add(0, 1)])) == :counted
  saved = reporter.to_bytes()
  expect collector.receive(report(edit reporter, [:add(1, 2)])) == :counted

  var restored = Reporter.from_bytes(saved)
  expect collector.receive(report(edit restored, [:add(2, 3)])) == :repeat
  expect collector.receive(report(edit restored, [:add(3, 4)])) == :waiting
  expect collector.sites() == [status("a", 2, [3])]
  expect pieces(collector) == [[0, 1, 2], [3], [4], [5]]

  expect collector.receive(restored.cut_full_report()) == :counted
  expect collector.sites() == [status("a", 4)]
  expect pieces(collector) == [[0, 1], [2, 3, 4], [5]]
}

test "a waiting report isn't counted behind one that it didn't follow" {
  var reporter = Reporter(six_nodes(), "a"), collector = Collector(six_nodes())
  var restored = copy reporter
  _ = report(edit reporter, [:add(0, 1)])
  expect collector.receive(report(edit reporter, [:add(1, 2)])) == :waiting

  restored.add(2, 3)
  first = if each(true, false) { restored.cut_full_report() } else { restored.cut_change_report() }
  expect collector.receive(first) == :counted
  expect collector.receive(report(edit restored, [:add(3, 4)])) == :repeat
  expect collector.sites() == [status("a", 1, [2])]
  expect pieces(collector) == [[0], [1], [2, 3], [4], [5]]
}

test "a restored site that repeats its updates in another order carries on" {
  var reporter = Reporter(six_nodes(), "a"), collector = Collector(six_nodes())
  var restored = copy reporter
  expect deliver(edit collector, three_reports(edit reporter), [1, 2, 3]).all(it => it == :counted)
  _ = report(edit restored, [:add(4, 3)])
  _ = restored.cut_full_report()
  _ = report(edit restored, [:add(1, 0)])
  expect collector.receive(report(edit restored, [:add(4, 5)])) == :counted
  expect pieces(collector) == [[0, 1], [2], [3, 4, 5]]
}

test "a report that was waiting before a restore isn't counted after it" {
  var reporter = Reporter(six_nodes(), "a"), collector = Collector(six_nodes())
  expect collector.receive(report(edit reporter, [:add(0, 1)])) == :counted
  saved = reporter.to_bytes()
  _ = report(edit reporter, [])
  expect collector.receive(report(edit reporter, [:add(2, 3)])) == :waiting

  var restored = Reporter.from_bytes(saved)
  expect collector.receive(restored.cut_full_report(past: reporter.last_number)) == :counted
  _ = collector.receive(report(edit restored, [:add(4, 5)]))
  expect pieces(collector) == [[0, 1], [2], [3], [4, 5]]
}

test "one report is enough for a site that's restored 3,600 reports back" {
  var reporter = Reporter(six_nodes(), "a"), collector = Collector(six_nodes())
  expect collector.receive(report(edit reporter, [:add(0, 1)])) == :counted
  saved = reporter.to_bytes()
  reporter.add(2, 3)
  for _ in 0..3600 {
    expect collector.receive(reporter.cut_change_report()) == :counted
  }

  var restored = Reporter.from_bytes(saved)
  expect collector.receive(restored.cut_full_report(past: reporter.last_number)) == :counted
  expect collector.sites() == [status("a", restored.last_number)]
  expect pieces(collector) == [[0, 1], [2], [3], [4], [5]]
}

// Returns the site's reports 1 to 4, and the site as it was saved after the first.
fn restored_after_four_reports() -> (List<List<u8>>, Reporter) {
  var reporter = Reporter(six_nodes(), "a")
  first = report(edit reporter, [:add(0, 1)])
  saved = reporter.to_bytes()
  second = report(edit reporter, [])
  third = report(edit reporter, [:add(2, 3)])
  ([first, second, third, report(edit reporter, [:add(3, 4)])], Reporter.from_bytes(saved))
}

test "a full report past a site's old numbers makes all its old reports repeats" {
  (reports, from_save) = restored_after_four_reports()
  var restored = copy from_save, collector = Collector(six_nodes())
  expect deliver(edit collector, reports, [1, 3]) == [:counted, :waiting]
  expect collector.receive(restored.cut_full_report(past: 1000)) == :counted
  expect restored.last_number == 1001
  if each(false, true) {
    restored = Reporter.from_bytes(restored.to_bytes())
    collector = Collector.from_bytes(collector.to_bytes())
  }

  expect collector.sites() == [status("a", 1001)]
  expect deliver(edit collector, reports, [2, 3, 4]) == [:repeat, :repeat, :repeat]
  expect collector.receive(report(edit restored, [:add(4, 5)])) == :counted
  expect collector.sites() == [status("a", 1002)]
  expect pieces(collector) == [[0, 1], [2], [3], [4, 5]]
}

test "a restored site's next report waits for the full one" {
  (reports, from_save) = restored_after_four_reports()
  var restored = copy from_save, collector = Collector(six_nodes())
  expect deliver(edit collector, reports, [1, 3]) == [:counted, :waiting]
  full = restored.cut_full_report(past: 1000)
  expect collector.receive(report(edit restored, [:add(4, 5)])) == :waiting
  expect collector.sites() == [status("a", 1, [3, 1002])]

  expect collector.receive(full) == :counted
  expect collector.sites() == [status("a", 1002)]
  expect pieces(collector) == [[0, 1], [2], [3], [4, 5]]
}

// Many reports are empty, so that those from before and after a restore often follow the same
// updates.
fn next_report(edit sender: Sender, edit rng: random.Rng) -> List<u8> {
  if rng.chance(0.5) { sender.apply(random_step(edit rng, removal_chance: 0.3)) }
  sender.cut(is_full: rng.chance(0.2)).0
}

test "a collector ends up with just what a site holds, however often it's restored" (seed: u64) {
  plan = Plan { node_count, seed, rounds: 2 }
  var rng = random.new(seed), collector = Collector(plan)
  var sender = Sender { reporter: Reporter(plan, "a") }, highest_used = 0
  var saves = [copy sender].list(), earlier = List<List<u8>>()
  for _ in 0..5 {
    // Some of the reports that it cuts before it's restored arrive, and the rest are delayed.
    for _ in 0..rng.below(8) {
      sent = next_report(edit sender, edit rng)
      if rng.chance(0.5) { _ = collector.receive(sent) }
      earlier.push(sent)
      if rng.chance(0.2) { saves.push(sender) }
    }

    highest_used = max(highest_used, sender.reporter.last_number)
    sender = saves[rng.below(saves.size)]
    (first, _) = sender.cut(is_full: true, past: highest_used)
    var later = List.filled_by(rng.below(4), _ => next_report(edit sender, edit rng))
    rng.shuffle(edit later)
    expect collector.receive(first) == :counted
    for sent in later {
      before = copy collector
      for stale in earlier { expect collector.receive(stale) == :repeat }
      expect collector == before
      _ = collector.receive(sent)
    }

    expect collector.sites() == [status("a", sender.reporter.last_number)]
    expect collector.sketch() == sketch_of(plan, sender.earlier)
    earlier.push(first)
    earlier.append(later)
  }
}
