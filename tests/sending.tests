import codec
import connectivity { Plan, Sketch, Unreadable }
import ./forging { ForgedCell, ForgedRow, ForgedSketch, unsealed }
import ./streams { Step, sketch_of, small_plan }

test "a sketch reads back as it was written" (seed: u64, steps: List<Step>) {
  sketch = sketch_of(small_plan(seed), steps)
  expect Sketch.from_bytes(sketch.to_bytes()) == sketch
}

test "an edge that's added and removed leaves no trace in the bytes" (
  seed: u64,
  steps: List<Step>,
) {
  before = sketch_of(small_plan(seed), steps)
  var sketch = copy before
  sketch.add(2, 5)
  sketch.remove(2, 5)
  expect sketch.to_bytes() == before.to_bytes()
}

fn sample() -> Sketch {
  var sketch = Sketch(Plan { node_count: 3, seed: 7, rounds: 2 })
  sketch.add(1, 2)
  sketch
}

// This pins the hashes and the layout, which sites that run different versions have to share.
const sample_hex = [
  "43534b3182d970af9983ed80ffa2e9ec020307a301f81260a803522ba64545e41f12d2332d8c2da5151b",
  "02000040010000000000000000000000000000000000001f12d2332d8c2da5151b0200004001a803522b",
  "a64545e41fed2dccd273d25a0a1ffdffffbfffffff1f1ffeffffffffffff1f0000000000000000000000",
  "000000000000001fed2dccd273d25a0a1ffdffffbfffffff1f1ffeffffffffffff1f0204cfb5",
]

test "the format doesn't change" { expect codec.hex(sample().to_bytes()) == sample_hex.join("") }

test "a flipped bit is refused" {
  var sent = sample().to_bytes()
  at = each(0..sent.size)
  sent[at] ^= u8(1) << each(0, 7)
  reason: Unreadable = if at < 4 { :unknown_format } else { :damaged }
  expect Sketch.from_bytes(sent) fails reason
}

test "a sketch that's cut short is refused" {
  sent = sample().to_bytes()
  size = each(0..sent.size)
  reason: Unreadable = if size < 4 { :unknown_format } else { :damaged }
  expect Sketch.from_bytes(sent[..size]) fails reason
}

fn forged_sample() -> ForgedSketch { unsealed<ForgedSketch>(sample().to_bytes()) }

test "a good checksum doesn't let in sums that break a sketch's rules" {
  var forged = forged_sample()
  expect Sketch.from_bytes(forged.to_bytes()) == sample()
  match each(0..4) {
    0 => _ = forged.rows.pop()
    1 => forged.rows[0].cells.push(ForgedCell { count: 0, ids: 0, fingerprints: 0 })
    2 => forged.rows[0].cells.push(ForgedCell { count: -1, ids: 0, fingerprints: 0 })
    else => forged.rows[0].cells.push(ForgedCell { count: 1, ids: 1 << 61, fingerprints: 0 })
  }

  expect Sketch.from_bytes(forged.to_bytes()) fails :damaged
}

// A round has 66 levels. Each one more would cost a search of its node's whole group in a recovery.
test "a row can fill all of its plan's levels, and no more" {
  rounds = each(1, 2, 255)
  stray = ForgedCell { count: 1, ids: 0, fingerprints: 0 }
  full = ForgedRow { cells: List.filled(66 * rounds, stray) }
  var forged = ForgedSketch { plan: Plan { node_count: 2, seed: 7, rounds }, rows: [full, full] }
  expect Sketch.from_bytes(forged.to_bytes()).to_bytes() == forged.to_bytes()

  forged.rows[each(0, 1)].cells.push(stray)
  expect Sketch.from_bytes(forged.to_bytes()) fails :damaged
}

test "a forged edge that doesn't leave its group isn't followed" {
  var forged = forged_sample()
  forged.rows.swap(0, 1)
  forged.rows[2].cells.clear()
  recovery = Sketch.from_bytes(forged.to_bytes()).recover()
  expect recovery.forest.is_empty() and not recovery.is_complete()
}

test "any one sum that isn't zero leaves its node unresolved" {
  nothing = ForgedCell { count: 0, ids: 0, fingerprints: 0 }
  stray = match each(0..3) {
    0 => ForgedCell { ..nothing, count: 1 }
    1 => ForgedCell { ..nothing, ids: 1 }
    else => ForgedCell { ..nothing, fingerprints: 1 }
  }

  row = ForgedRow { cells: List.filled(each(0, 1, 20, 65), nothing) + [stray] }
  forged = ForgedSketch { plan: Plan { node_count: 1, seed: 7, rounds: 1 }, rows: [row] }
  sketch = Sketch.from_bytes(forged.to_bytes())
  expect sketch.edge_leaving([0]) == :unresolved
  expect not sketch.recover().is_complete()
}

test "a forged edge to an unknown node isn't followed" {
  var forged = forged_sample()
  _ = forged.rows.pop()
  forged.plan.node_count = 2
  recovery = Sketch.from_bytes(forged.to_bytes()).recover()
  expect recovery.forest.is_empty() and not recovery.is_complete()
}
