// Keeps a running picture of a graph from sites' reports, which may be repeated, reordered or lost.

import bytes { Bytes }
import ./answer { Answer }
import ./connectivity { Mismatch, Sketch, check_same_plan }
import ./envelope { UnreadableSave }
import ./field { prime }
import ./history as histories { Checkpoint, History, SitePast }
import ./plan { Plan }
import ./report { Position, Report, ReportNumber, SiteName }
import ./site { Site }
import ./sums { Slot }
import ./update { Update }

// The number of a site's last counted report, and those that are waiting, in ascending order.
pub data SiteStatus { name: SiteName, position: Position, waiting: List<ReportNumber> }

// The sites that stopped a merge, in order of name. Both collectors have counted reports from
// each, or one lists it and the other has barred it.
pub data ClashingSites { names: List<SiteName> }

pub ClashingSites is Shown {
  fn text(self) -> Text {
    "one collector lists sites that the other also lists or has barred: {@names}"
  }
}

pub type Collector { pub readonly plan: Plan, by_name: Map<SiteName, Site>, barred: Set<Text> }
  claim every name, known in @by_name { known.fits(@plan) and not @barred.has(name) }
  claim every method {
    @plan == old @plan and every name in old @barred { @barred.has(name) }
  }

  // No call takes a site back to an earlier number.
  claim every method {
    every name: SiteName {
      every number: ReportNumber {
        if (old self).ignores(name, number) { @ignores(name, number) }
      }
    }
  }

pub Collector is Equal
Collector is Bytes

pub fn Collector.new(plan: Plan) -> Collector {
  claim result.plan == plan and result.by_name.is_empty() and result.barred.is_empty()
  claim every history: History { result.is_true(history) }

  Collector { plan, by_name: Map(), barred: Set() }
}

// Takes in the bytes of one report.
pub fn Collector.receive(edit self, input: [u8]) -> Answer {
  claim if result is :refused(_) | :repeat { identical(self, old self) }
  claim identical(@barred, old @barred)
  claim if Report.from_bytes(input) returns sent {
    result == (old self).answer_to(sent)
      and (result is :refused(_)
        or (@by_name.get(sent.site) is some(sender)
          and sender.has_received((old self).site_named(sent.site), sent)))
      and every other: SiteName {
        other == sent.site or identical(@by_name.get(other), (old @by_name).get(other))
      }
  } else {
    result is :refused(:damaged | :not_a_report)
  }

  // So once a report is counted, none of its site's with that number or a lower one ever matters.
  claim if Report.from_bytes(input) returns sent {
    (result != :counted or @ignores(sent.site, sent.number))
      and (not (old self).ignores(sent.site, sent.number) or identical(self, old self))
  }

  // This holds of any true report, so it doesn't matter which arrive, how often or in what order.
  claim every history: History {
    if (old self).is_true(history) {
      if Report.from_bytes(input) returns sent {
        result is :refused(_) or not histories.is_true(history, sent) or @is_true(history)
      }
    }
  }

  arrived = Report.from_bytes(input) catch reason { return :refused(reason) }
  if arrived.plan != @plan { return :refused(:other_plan) }
  if @barred.has(arrived.site) { return :refused(:dropped_site) }
  edit sender = @by_name.get_or_insert(arrived.site, Site())
  sender.receive(arrived)
}

// Takes out all that was counted or is waiting for a site, and refuses its reports from now on.
pub fn Collector.drop_site(edit self, name: Str) {
  claim every other: Text {
    @barred.has(other) == (other == name or (old @barred).has(other))
  }

  claim every other: SiteName {
    if other == name {
      not @by_name.has(other)
    } else {
      identical(@by_name.get(other), (old @by_name).get(other))
    }
  }

  claim every history: History {
    if (old self).is_true(history) { @is_true(history) }
  }

  @by_name.swap_remove(name)
  @barred.add(name)
}

// Takes over another collector's sites, with their positions and waiting reports, and its barred
// names. If both list a site, the reports that wait where it's at position 0 arrive after the
// merge. It's refused if it could count a site twice, or would list one that's barred.
pub fn Collector.merge(edit self, other: Collector) fails Mismatch | ClashingSites {
  // It's refused for just these reasons, and then changes nothing.
  claim fails == (@plan != other.plan or any name: SiteName { (old self).is_clash(other, name) })
  claim if fails { identical(self, old self) }

  // Otherwise it has just the barred names and the sites of both. What that means for later reports
  // follows from these, and is `carry_on_after_merge` in proved.stet.
  claim if succeeds {
    every name: Text {
      @barred.has(name) == ((old @barred).has(name) or other.barred.has(name))
    }
  }

  claim if succeeds {
    every name: SiteName { @has_merged(old self, other, name) }
  }

  // The sites' sums add up to those of both, unless a waiting report was counted. `has_merged` only
  // speaks of one site at a time, and `merge_collectors` in proved.stet needs their total.
  claim if succeeds and @keeps_positions_of(old self, other) {
    every slot: Slot {
      @total_at(slot) == (old self).total_at(slot) + other.total_at(slot)
    }
  }

  // No merge makes an update count twice, or loses one. `has_merged` doesn't cover this, since it
  // says nothing of a site's sums once a waiting report has been counted.
  claim every history: History {
    if (old self).is_true(history) and other.is_true(history) { @is_true(history) }
  }

  check_same_plan(@plan, other.plan)
  clashing = @clashes_with(other)
  if not clashing.is_empty() { fail ClashingSites { names: clashing.sorted() } }

  for name, theirs in other.by_name {
    invariant every any_name: SiteName {
      if _rest.has(any_name) {
        identical(@by_name.get(any_name), (old @by_name).get(any_name))
      } else {
        @has_merged(old self, other, any_name)
      }
    }

    invariant if @keeps_positions_of(old self, other) {
      every slot: Slot {
        @total_at(slot) + _rest.entry_list().sum(left => left.value.counted.sum_at(slot))
          == (old self).total_at(slot) + other.total_at(slot)
      }
    }

    spec before = self
    @merge_site(name, theirs)

    // If no waiting report has been counted so far, none had been before this site.
    prove if @keeps_positions_of(old self, other) {
      before.keeps_positions_of(old self, other)
        and @site_named(name).position == max(before.site_named(name).position, theirs.position)
    }
  }

  @barred.add_all(other.barred)
}

fn Collector.merge_site(edit self, name: SiteName, theirs: Site) {
  spec ours = (old self).site_named(name)

  proved require theirs.fits(@plan) and not @barred.has(name)
  proved require @site_named(name).position == 0 or theirs.position == 0
  claim identical(@barred, old @barred)
  claim @by_name.get(name) is some(merged)
    and if (old @by_name).has(name) {
      merged.is_merge_of(ours, theirs)
    } else {
      identical(merged, theirs)
    }

  claim every other: SiteName {
    other == name or identical(@by_name.get(other), (old @by_name).get(other))
  }

  claim if @site_named(name).position == max(ours.position, theirs.position) {
    every slot: Slot {
      @total_at(slot) == (old self).total_at(slot) + theirs.counted.sum_at(slot)
    }
  }

  claim every history: History {
    if (old self).is_true(history)
        and theirs.is_true(SitePast { history, plan: @plan, site: name }) {
      @is_true(history)
    }
  }

  if edit @by_name.get(name) is some(known) { known.merge(theirs) } else { @by_name[name] = theirs }
}

// This only goes through `other`'s names, so the sites that a merge leaves alone cost nothing.
fn Collector.clashes_with(self, other: Collector) -> List<SiteName> {
  claim every name: SiteName { result.has(name) == @is_clash(other, name) }

  var clashing = other.by_name.keys().filter(name => {
    @barred.has(name) or (@position_of(name) > 0 and other.position_of(name) > 0)
  })

  for name in other.barred {
    invariant every any_name: SiteName {
      clashing.has(any_name) == (@is_clash(other, any_name) and not _rest.has(any_name))
    }

    if @by_name.has(name) { clashing.push(name) }
  }

  clashing
}

fn Collector.position_of(self, name: SiteName) -> Position {
  if @by_name.get(name) is some(known) { known.position } else { 0 }
}

// Returns the sketch of all that's been counted. Each call adds up the sites' sums afresh.
pub fn Collector.sketch(self) -> Sketch {
  claim result.plan == @plan
  claim every slot: Slot { result.sum_at(slot) == @total_at(slot) % prime }

  claim every history: History {
    if @is_true(history) {
      every slot: Slot {
        result.sum_at(slot) == sums.total(@counted_updates(history), @plan, slot) % prime
      }
    }
  } by {
    sites_add_up(@by_name.entry_list(), history, @plan)
  }

  var combined = Sketch(@plan)
  for _, known in @by_name { combined.merge_sparse(known.counted) }
  combined
}

// Returns the sites that it has heard from and not dropped, in order of name.
pub fn Collector.sites(self) -> List<SiteStatus> {
  claim result.sorted((a, b) => a.name <= b.name)
  claim every name, _ in @by_name {
    any status in result { status.name == name }
  }

  claim every status in result {
    @by_name.get(status.name) is some(known)
      and status.position == known.position
      and status.waiting.sorted((a, b) => a <= b)
      and every number: ReportNumber { status.waiting.has(number) == known.is_waiting(number) }
  }

  var listed = @by_name.map((name, known) => SiteStatus {
    name,
    position: known.position,
    waiting: known.waiting_numbers(),
  })

  listed.sort_by(status => status.name[..])
  listed
}

// Returns bytes to save, which include the waiting reports and the barred names.
pub fn Collector.to_bytes(self) -> List<u8> { envelope.collector.write(self) }

pub fn Collector.from_bytes(input: [u8]) -> Collector fails UnreadableSave {
  envelope.collector.read(input)
}

spec fn Collector.answer_to(self, sent: Report) -> Answer {
  if sent.plan != @plan { return :refused(:other_plan) }
  if @barred.has(sent.site) { return :refused(:dropped_site) }
  @site_named(sent.site).answer_to(sent)
}

spec fn Collector.site_named(self, name: SiteName) -> Site { @by_name.get(name) else Site() }

// Whether it ignores a site's reports with this number, since it has got that far or barred the
// site.
internal spec fn Collector.ignores(self, name: SiteName, number: ReportNumber) -> Bool {
  @barred.has(name) or (@by_name.get(name) is some(known) and known.position >= number)
}

spec fn Collector.total_at(self, slot: Slot) -> Int {
  @by_name.values().sum(known => known.counted.sum_at(slot))
}

// Whether both collectors have counted reports from a site, or one lists it and the other bars it.
spec fn Collector.is_clash(self, other: Collector, name: SiteName) -> Bool {
  (@site_named(name).position > 0 and other.site_named(name).position > 0)
    or (@by_name.has(name) and other.barred.has(name))
    or (other.by_name.has(name) and @barred.has(name))
}

// Whether it has the merge of a site that both collectors list, or else just what either one has.
spec fn Collector.has_merged(self, one: Collector, other: Collector, name: SiteName) -> Bool {
  ours = one.by_name.get(name) else return identical(@by_name.get(name), other.by_name.get(name))
  theirs = other.by_name.get(name) else return identical(@by_name.get(name), one.by_name.get(name))
  @by_name.get(name) is some(merged) and merged.is_merge_of(ours, theirs)
}

// Whether it answers reports as `source` would, from the sites that only `source` lists.
internal spec fn Collector.answers_as(self, source: Collector, other: Collector) -> Bool {
  every sent: Report {
    if source.by_name.has(sent.site) and not other.by_name.has(sent.site) {
      @answer_to(sent) == source.answer_to(sent)
    }
  }
}

// Whether the merge of two collectors moved no site further on than the further of its two
// positions, which means that it counted no waiting report.
internal spec fn Collector.keeps_positions_of(self, one: Collector, other: Collector) -> Bool {
  every name, known in @by_name {
    known.position <= max(one.site_named(name).position, other.site_named(name).position)
  }
}

// Whether what's counted for each site is exactly its updates up to its position.
internal spec fn Collector.is_true(self, history: History) -> Bool {
  every name, known in @by_name { known.is_true(SitePast { history, plan: @plan, site: name }) }
}

// Each listed site's updates up to its position, one site after another.
internal spec fn Collector.counted_updates(self, history: History) -> [Update] {
  updates_of(@by_name.entry_list(), history)
}

spec fn updates_of(entries: [MapEntry<SiteName, Site>], history: History) -> [Update] {
  entries.flat_map(entry => histories.updates_at(history, Checkpoint {
    site: entry.key,
    number: entry.value.position,
    fingerprint: entry.value.counted.fingerprint,
  }))
}

proof fn sites_add_up(entries: [MapEntry<SiteName, Site>], history: History, plan: Plan) {
  claim if every entry in entries {
    entry.value.is_true(SitePast { history, plan, site: entry.key })
  } {
    every slot: Slot {
      entries.sum(entry => entry.value.counted.sum_at(slot)) % prime
        == sums.total(updates_of(entries, history), plan, slot) % prime
    }
  }

  if not entries.is_empty() { sites_add_up(entries[..entries.size - 1], history, plan) }
}
