// Compares a collector with a plain one that keeps every update, over links that repeat, reorder
// and lose reports, from sites that are sometimes restored from old saves, and as collectors
// are merged.

import connectivity { ClashingSites, Collector, Plan, Reporter }
import random
import ./plain_collector { PlainCollector, PlainReport, expect_agreement }
import ./senders { Sender }
import ./sites { status }
import ./streams { Step, node_count, sketch_of }

test "a collector agrees with a plain one, whatever the links and the sites do" (seed: u64) {
  plan = Plan { node_count, seed, rounds: 2 }
  var rng = random.new(seed), collector = Collector(plan), plain = PlainCollector {}
  var senders = ["c", "a", "b"].map(name => Sender { reporter: Reporter(plan, name) })
  var saves = copy senders, in_flight = List<(List<u8>, PlainReport)>()
  for _ in 0..400 {
    at = rng.below(senders.size)
    match rng.below(200) {
      0..=69 => {
        senders[at].take_updates(edit rng)
        if rng.chance(0.8) { in_flight.push(senders[at].cut(is_full: rng.chance(0.15))) }
      }
      70..=174 => if not in_flight.is_empty() {
        chosen = rng.below(in_flight.size)
        (sent, plain_sent) = in_flight[chosen]
        if rng.chance(0.95) { expect collector.receive(sent) == plain.receive(plain_sent) }
        if rng.chance(0.6) { in_flight.swap_remove(chosen) }
      }
      175..=187 => {
        reporter = Reporter.from_bytes(senders[at].reporter.to_bytes())
        saves[at] = Sender { ..senders[at], reporter }
      }
      188..=193 => {
        senders[at] = saves[at]

        // This may or may not be past all the numbers that the site has used.
        if rng.chance(0.5) {
          in_flight.push(senders[at].cut(is_full: true, past: rng.below(60)))
        }
      }
      194..=198 => collector = Collector.from_bytes(collector.to_bytes())
      else => {
        name = senders[at].reporter.site
        collector.drop_site(name)
        plain.drop_site(name)
      }
    }

    expect_agreement(collector, plain)
  }
}

// A collector, beside the plain one that it should agree with.
data Region { collector: Collector, plain: PlainCollector = PlainCollector {} }

// Returns whether the merge went ahead.
fn Region.take_over(edit self, other: Region) -> Bool {
  before = copy @collector
  names = @plain.clashes_with(other.plain)
  if not names.is_empty() {
    expect @collector.merge(other.collector) fails ClashingSites { names }
    expect @collector.to_bytes() == before.to_bytes()
    return false
  }

  @collector.merge(other.collector)
  has_counted_more = @plain.merge(other.plain)
  var both = before.sketch()
  both.merge(other.collector.sketch())
  if not has_counted_more { expect @collector.sketch() == both }
  true
}

test "collectors agree with plain ones, as regions are handed over with reports in flight" (
  seed: u64,
) {
  plan = Plan { node_count, seed, rounds: 2 }
  names: List<Text> = ["c", "a", "e", "b", "d"]
  var rng = random.new(seed), regions = List.filled(3, Region { collector: Collector(plan) })
  var senders = names.map(name => Sender { reporter: Reporter(plan, name) })
  var homes = Map.of(names, name => (name, rng.below(regions.size)))
  var saves = copy senders, in_flight = List<(List<u8>, PlainReport)>()
  for _ in 0..300 {
    site = rng.below(senders.size)
    var at = rng.below(regions.size)
    match rng.below(200) {
      0..=59 => {
        senders[site].take_updates(edit rng)
        in_flight.push(senders[site].cut(is_full: rng.chance(0.15)))
      }
      60..=159 => if not in_flight.is_empty() {
        chosen = rng.below(in_flight.size)
        (sent, plain_sent) = in_flight[chosen]

        // Now and then a report strays to another region, which may make for a clash.
        if rng.chance(0.99) { at = homes[plain_sent.site] }
        expect regions[at].collector.receive(sent) == regions[at].plain.receive(plain_sent)
        if rng.chance(0.7) { in_flight.swap_remove(chosen) }
      }
      160..=184 => {
        retired = (at + 1 + rng.below(regions.size - 1)) % regions.size
        if regions[at].take_over(regions[retired]) {
          regions[retired] = Region { collector: Collector(plan) }
          for name in names {
            if homes[name] == retired { homes[name] = at }
          }
        }
      }
      185..=188 => saves[site] = senders[site]
      189..=190 => senders[site] = saves[site]
      191..=198 => regions[at].collector = Collector.from_bytes(regions[at].collector.to_bytes())
      else => {
        regions[at].collector.drop_site(names[site])
        regions[at].plain.drop_site(names[site])
      }
    }

    expect_agreement(regions[at].collector, regions[at].plain)
  }
}

// This doesn't use the plain collector, so a mistake in both collectors wouldn't get past it.
test "four sites' reports, shuffled and partly repeated, give the sketch of all their updates" (
  seed: u64,
) {
  plan = Plan { node_count, seed, rounds: 2 }
  var rng = random.new(seed), reports = List<List<u8>>(), everything = List<Step>()
  for name in ["a", "b", "c", "d"] {
    var sender = Sender { reporter: Reporter(plan, name) }
    for _ in 0..25 {
      sender.take_updates(edit rng)
      (sent, _) = sender.cut(is_full: false)
      reports.grow_by(if rng.chance(0.1) { 2 } else { 1 }, sent)
    }

    everything.extend(sender.earlier)
  }

  rng.shuffle(edit reports)
  var collector = Collector(plan)
  for sent in reports { _ = collector.receive(sent) }
  expect collector.sites() == ["a", "b", "c", "d"].map(name => status(name, 25))
  expect collector.sketch() == sketch_of(plan, everything)
}
