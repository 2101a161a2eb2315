// Keeps a running picture of a graph from sites' reports, which may be repeated, reordered or lost.

import bytes { Bytes }
import ./connectivity { Sketch }
import ./envelope { UnreadableSave }
import ./plan { Plan }
import ./report { Position, Report, ReportNumber, SiteName }
import ./site { Site }

// The digit has to change whenever a sketch's does.
const format_tag = "CSC1"

// What became of a report. One that's a repeat or is refused changes nothing.
pub type Answer = counted | waiting | repeat | refused(Refusal)

pub type Refusal = damaged | not_a_report | other_plan | dropped_site

pub Refusal is Shown {
  fn text(self) -> Text {
    match self {
      :damaged => "the report is damaged or cut short"
      :not_a_report => "this isn't a report that this version can read"
      :other_plan => "the report has another plan"
      :dropped_site => "the report is from a site that was dropped"
    }
  }
}

// The number of a site's last counted report, and those that are waiting, in ascending order.
pub data SiteStatus { name: SiteName, position: Position, waiting: List<ReportNumber> }

pub type Collector { pub readonly plan: Plan, by_name: Map<SiteName, Site>, barred: Set<Text> }
  claim every name, known in @by_name { known.fits(@plan) and not @barred.has(name) }

pub Collector is Equal
Collector is Bytes

pub fn Collector.new(plan: Plan) -> Collector { Collector { plan, by_name: Map(), barred: Set() } }

// Takes in the bytes of one report.
pub fn Collector.receive(edit self, input: [u8]) -> Answer {
  arrived = Report.from_bytes(input) catch reason {
    return :refused(if reason is :unknown_format { :not_a_report } else { :damaged })
  }

  if arrived.plan != @plan { return :refused(:other_plan) }
  if @barred.has(arrived.site) { return :refused(:dropped_site) }
  edit sender = @by_name.get_or_insert(arrived.site, Site())
  sender.receive(arrived)
}

// Takes out all that was counted or is waiting for a site, and refuses its reports from now on.
pub fn Collector.drop_site(edit self, name: Str) {
  @by_name.swap_remove(name)
  @barred.add(name)
}

// Returns the sketch of all that's been counted. Each call adds up the sites' sums afresh.
pub fn Collector.sketch(self) -> Sketch {
  var combined = Sketch(@plan)
  for _, known in @by_name { combined.merge_sparse(known.counted) }
  combined
}

// Returns the sites that it has heard from and not dropped, in order of name.
pub fn Collector.sites(self) -> List<SiteStatus> {
  var listed = @by_name.map((name, known) => SiteStatus {
    name,
    position: known.position,
    waiting: known.waiting_numbers(),
  })

  listed.sort_by(status => status.name[..])
  listed
}

// Returns bytes to save, which include the waiting reports and the barred names.
pub fn Collector.to_bytes(self) -> List<u8> {
  var out = copy format_tag.bytes
  bytes.encode_to(self, edit out)
  envelope.seal(edit out)
  out
}

pub fn Collector.from_bytes(input: [u8]) -> Collector fails UnreadableSave {
  bytes.try_decode<Collector>(envelope.open_save(format_tag, input)) else fail :damaged
}
