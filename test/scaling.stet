// Checks that no call on a collector is slowed by what it leaves alone. Each kind of call is timed
// on an empty collector, and on one that's crowded with sites, barred names and waiting reports.

import connectivity { Answer, ClashingSites, Collector, Plan, Reporter }

const plan = Plan { node_count: 6, seed: 7, rounds: 2 }
const crowd_size = 100_000
const call_count = 3000

type Call =
  | next_change_report
  | waiting_change_report
  | next_full_report
  | jumping_full_report
  | drop
  | merge_new_site
  | merge_barred_name
  | merge_early_report
  | refused_merge

fn receive(edit collector: Collector, sent: [u8], expected: Answer) {
  if collector.receive(sent) != expected { panic("a report got the wrong answer") }
}

fn count_new_site(edit collector: Collector, name: Str) {
  var reporter = Reporter(plan, name)
  receive(edit collector, reporter.cut_change_report(), :counted)
}

// Gives the collector a report that has to wait, since the one before it is lost.
fn receive_after_gap(edit collector: Collector, edit reporter: Reporter) {
  _ = reporter.cut_change_report()
  receive(edit collector, reporter.cut_change_report(), :waiting)
}

// The reports that wait are from the site "a", and have higher numbers than any call reaches.
fn crowded() -> Collector {
  var collector = Collector(plan), reporter = Reporter(plan, "a")
  _ = reporter.cut_full_report(past: 1 << 60)
  for at in 0..crowd_size {
    count_new_site(edit collector, "listed {at}")
    collector.drop_site("barred {at}")
    receive_after_gap(edit collector, edit reporter)
  }

  collector
}

fn Call.make(self, edit collector: Collector, edit reporter: Reporter, name: Str) {
  var other = Collector(plan)
  match self {
    :next_change_report => receive(edit collector, reporter.cut_change_report(), :counted)
    :waiting_change_report => receive_after_gap(edit collector, edit reporter)
    :next_full_report => receive(edit collector, reporter.cut_full_report(), :counted)
    :jumping_full_report => {
      receive_after_gap(edit collector, edit reporter)
      receive(edit collector, reporter.cut_full_report(reporter.last_number + (1 << 40)), :counted)
    }
    :drop => {
      count_new_site(edit collector, name)
      collector.drop_site(name)
    }
    :merge_new_site => {
      count_new_site(edit other, name)
      collector.merge(other)
    }
    :merge_barred_name => {
      other.drop_site(name)
      collector.merge(other)
    }
    :merge_early_report => {
      receive_after_gap(edit other, edit reporter)
      collector.merge(other)
    }
    :refused_merge => {
      count_new_site(edit collector, name)
      other.drop_site(name)
      collector.merge(other) catch ClashingSites(_) { return }
      panic("a merge wasn't refused")
    }
  }
}

fn Call.time_on(self, take collector: Collector) -> Duration {
  var reporter = Reporter(plan, "a")
  start = Clock.monotonic()
  for at in 0..call_count { @make(edit collector, edit reporter, "new {at}") }
  Clock.monotonic() - start
}

fn main() {
  var is_any_slowed = false
  crowd = crowded()
  for call in Call.all {
    alone = call.time_on(Collector(plan))
    in_crowd = call.time_on(copy crowd)
    Console.print("{call} takes {alone} alone, and {in_crowd} in a crowd")

    // This allows for a busy machine. Just looking at each of the crowd would take longer.
    if in_crowd > alone * 10 + 250ms { is_any_slowed = true }
  }

  if is_any_slowed { panic("a call is slowed by what it leaves alone") }
}
