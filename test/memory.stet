// Checks that a burst's memory is given back, by the most that the whole program ever takes.

import connectivity { Collector, Plan, Reporter, Update }
import unix { Process }

const plan = Plan { node_count: 40_000, seed: 7, rounds: 2 }

// Returns a site that has reported 20,000 edges, and then removed all but one, and its two reports.
fn after_burst(name: Str) -> (Reporter, List<List<u8>>) {
  var reporter = Reporter(plan, name)
  reporter.apply_all(List<Update>.filled_by(20_000, at => :add(2 * at, 2 * at + 1)))
  first = reporter.cut_change_report()
  reporter.apply_all(List<Update>.filled_by(19_999, at => :remove(2 * at + 2, 2 * at + 3)))
  second = reporter.cut_change_report()
  (reporter, [first, second])
}

fn check_peak(kept: Str) {
  :ok(_, _, peak) = Process.resource_usage() else panic("the peak memory is unknown")
  Console.print("keeping {kept} peaks at {peak / 1_000_000} MB")
  if peak >= 80_000_000 { panic("the bursts' memory wasn't given back") }
}

fn check_collector() {
  var collector = Collector(plan)
  for site in 0..100 {
    for sent in after_burst("site {site}").1 {
      if collector.receive(sent) != :counted { panic("a report wasn't counted") }
    }
  }

  check_peak("the collector")
}

fn check_reporters() {
  reporters = List.filled_by(100, site => after_burst("site {site}").0)
  check_peak("the reporters")
  if reporters.any(reporter => reporter.last_number != 2) { panic("a reporter is wrong") }
}

fn main() {
  check_collector()
  check_reporters()
}
