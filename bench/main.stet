// Times each operation on a random graph, and checks the answer. Run it with the number of nodes
// and of updates. The nodes are in four classes, and edges between classes come and go.

import connectivity { Plan, Sketch, Update }
import random

const classes = 4
const batch_size = 1_000_000

// Returns `count` updates or a few more. They leave edges only within a class.
fn churn(edit rng: random.Rng, node_count: Int, count: Int) -> List<Update> {
  var updates = List<Update>()
  while updates.size < count {
    (a, b) = (rng.below(node_count), rng.below(node_count))
    updates.push(:add(a, b))
    if a % classes != b % classes { updates.push(:remove(b, a)) }
  }

  rng.shuffle(edit updates)
  updates
}

fn report_rate(name: Str, elapsed: Duration, count: Int) {
  Console.print("{name}: {(elapsed.float_seconds() * 1e9 / F64(count)).to_fixed(0)} ns an update")
}

fn timed<T: Owned, E>(name: Str, work: fn() -> T fails E) -> T fails E {
  start = Clock.monotonic()
  answer = work()
  Console.print("{name}: {(Clock.monotonic() - start).ms()} ms")
  answer
}

fn main() -> u8 {
  [node_count, update_count] = Env.args().map(arg => arg.to_int() else 0) else {
    Log.line("usage: bench NODES UPDATES")
    return 2
  }

  if node_count < 1 or update_count < 1 {
    Log.line("the numbers of nodes and updates must be at least 1")
    return 2
  }

  plan = Plan(node_count, 7)
  Console.print("{node_count} nodes, {plan.rounds} rounds")
  var sketch = Sketch(plan), rng = random.new(1), elapsed = 0s, applied = 0
  while applied < update_count {
    updates = churn(edit rng, node_count, min(batch_size, update_count - applied))
    start = Clock.monotonic()
    sketch.apply_all(updates)
    elapsed += Clock.monotonic() - start
    applied += updates.size
  }

  report_rate("apply_all", elapsed, applied)
  singles = churn(edit rng, node_count, min(batch_size, update_count))
  start = Clock.monotonic()
  for update in singles { sketch.apply(update) }
  report_rate("apply", Clock.monotonic() - start, singles.size)

  sent = timed("to_bytes", () => sketch.to_bytes())
  Console.print("{sent.size / node_count} bytes a node")
  received = timed("from_bytes", () => Sketch.from_bytes(sent))
  timed("merge", () => sketch.merge(received))
  recovery = timed("recover", () => sketch.recover())
  Console.print("{recovery.pieces.size} pieces, {recovery.forest.size} edges in the forest")

  is_right = recovery.forest.all(edge => edge.low % classes == edge.high % classes)
  if is_right and recovery.is_complete() { 0 } else { 1 }
}
