// A plain collector that keeps every update, for the real one to be compared with.

import connectivity { Answer, Collector, SiteName, SiteStatus }
import ./model { edge_counts }
import ./sites { status }
import ./streams { Step, sketch_of }

pub data PlainReport {
  site: Text,
  number: Int,
  is_full: Bool,
  earlier: List<Step>,
  recent: List<Step>,
}

pub data PlainSite { position: Int = 0, counted: List<Step> = [], waiting: List<PlainReport> = [] }
pub data PlainCollector { by_name: Map<Text, PlainSite> = Map(), dropped: List<Text> = [] }

fn are_the_same_updates(a: [Step], b: [Step]) -> Bool {
  edge_counts(a).filter((_, count) => count != 0) == edge_counts(b).filter((_, count) => count != 0)
}

fn PlainSite.comes_next(self, sent: PlainReport) -> Bool {
  sent.number == @position + 1 and are_the_same_updates(sent.earlier, @counted)
}

fn PlainSite.count(edit self, sent: PlainReport) {
  @counted = if sent.is_full { sent.earlier + sent.recent } else { @counted + sent.recent }
  @position = sent.number
  @waiting.retain(other => other.number > sent.number)
  if @waiting.first_where(other => @comes_next(other)) is some(next) { @count(next) }
}

pub fn PlainCollector.receive(edit self, sent: PlainReport) -> Answer {
  if @dropped.has(sent.site) { return :refused(:dropped_site) }
  edit site = @by_name.get_or_insert(sent.site, PlainSite {})
  if sent.number <= site.position { return :repeat }
  if not sent.is_full and site.waiting.any(other => other.number == sent.number) { return :repeat }
  if sent.is_full or site.comes_next(sent) {
    site.count(sent)
    return :counted
  }

  site.waiting.push(sent)
  :waiting
}

pub fn PlainCollector.sites(self) -> List<SiteStatus> {
  @by_name.keys().sorted().map(name => {
    site = @by_name[name]
    status(name, site.position, site.waiting.map(sent => sent.number).sorted())
  })
}

pub fn PlainCollector.drop_site(edit self, name: Str) {
  @by_name.swap_remove(name)
  @dropped.push(name)
}

// The names that a merge would count twice, or both list and bar.
pub fn PlainCollector.clashes_with(self, other: PlainCollector) -> List<SiteName> {
  listed = @sites() + other.sites()
  dropped = @dropped + other.dropped
  clashing = listed.filter(
    site => dropped.has(site.name)
      or listed.count(it => it.name == site.name and it.position > 0) > 1
  )
  Set.of(clashing.map(site => copy site.name)).keys().sorted()
}

// Returns whether any report was counted that had only waited before.
pub fn PlainCollector.merge(edit self, other: PlainCollector) -> Bool {
  var early = List<PlainReport>()
  for name, theirs in other.by_name {
    if @by_name.has(name) and theirs.position == 0 {
      early.extend(theirs.waiting)
    } else if @by_name.put(name, theirs) is some(ours) {
      early.extend(ours.waiting)
    }
  }

  @dropped.extend(other.dropped)
  early.map(sent => @receive(sent)).has(:counted)
}

pub fn expect_agreement(collector: Collector, plain: PlainCollector) {
  expect collector.sites() == plain.sites()
  counted = plain.by_name.values().flat_map(site => copy site.counted)
  expect collector.sketch() == sketch_of(collector.plan, counted)
}
