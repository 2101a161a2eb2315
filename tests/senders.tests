// Gives a reporter random updates, and keeps a plain record of them.

import connectivity { Reporter }
import random
import ./plain_collector { PlainReport }
import ./streams { Step }

// A reporter, beside its last number and the updates from before and since that report.
pub data Sender {
  reporter: Reporter,
  number: Int = 0,
  earlier: List<Step> = [],
  recent: List<Step> = [],
}

// Drawing from four nodes makes it likely that different streams leave the same counts.
pub fn random_step(edit rng: random.Rng, removal_chance: F64) -> Step {
  Step { a: rng.below(4), b: rng.below(4), is_removal: rng.chance(removal_chance) }
}

pub fn Sender.apply(edit self, step: Step) {
  @reporter.apply(step.update())
  @recent.push(step)
}

// Takes up to two updates, in a batch or one at a time.
pub fn Sender.take_updates(edit self, edit rng: random.Rng) {
  steps = List.filled_by(rng.below(3), _ => random_step(edit rng, removal_chance: 0.4))
  if rng.chance(0.5) {
    @reporter.apply_all(steps.map(step => step.update()))
    @recent.extend(steps)
  } else {
    for step in steps { @apply(step) }
  }
}

// Returns the next report, as bytes and as a plain one.
pub fn Sender.cut(edit self, is_full: Bool, past: Int = 0) -> (List<u8>, PlainReport) {
  sent = if is_full { @reporter.cut_full_report(past) } else { @reporter.cut_change_report() }
  if past > @number { @number = past }
  @number += 1
  plain = PlainReport {
    site: @reporter.site,
    number: @number,
    is_full,
    earlier: @earlier,
    recent: @recent,
  }

  @earlier.append(replace(edit @recent, []))
  (sent, plain)
}
