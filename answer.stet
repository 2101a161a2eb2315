// What a collector says of each report that it's given.

// What became of a report. One that's a repeat or is refused changes nothing.
pub type Answer = counted | waiting | repeat | refused(Refusal)

pub type Refusal = damaged | not_a_report | other_plan | dropped_site

pub Refusal is Shown {
  fn text(self) -> Text {
    match self {
      :damaged => "the report is damaged or cut short"
      :not_a_report => "this isn't a report that this version can read"
      :other_plan => "the report has another plan"
      :dropped_site => "the report is from a site that was dropped"
    }
  }
}
