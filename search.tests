import ./connectivity { Sketch }
import ./plan { max_rounds }

const node_count = 3000
const hidden = Edge { low: 0, high: 1 }

fn levels_of(link: Edge, plan: Plan) -> List<Int> {
  placement = link.placement(plan.seed)
  List<Int>.filled_by(plan.rounds, round => edge.level(placement, round))
}

// Returns a sketch in which `hidden` is alone on its level in just one round. In each of the others
// both of its nodes have an over-removed edge on that level, which hides it and joins nothing.
fn hidden_except_in(plan: Plan, clear_round: Size) -> Sketch {
  levels = levels_of(hidden, plan)
  var sketch = Sketch(plan)
  sketch.add(hidden.low, hidden.high)
  for low in [hidden.low, hidden.high] {
    var exposed = List<Int>.filled_by(plan.rounds, round => round)
    exposed.remove(clear_round)
    for high in 2..node_count {
      placement = Edge { low, high }.placement(plan.seed)
      if edge.level(placement, clear_round) == levels[clear_round] { continue }
      if exposed.any(round => edge.level(placement, round) == levels[round]) {
        sketch.remove(low, high)
        exposed.retain(round => edge.level(placement, round) != levels[round])
      }
    }

    expect exposed.is_empty()
  }

  sketch
}

test "an edge that only one round reveals is found, whichever round that is" {
  plan = Plan { node_count, seed: 7, rounds: max_rounds }
  clear_round = each(0, 1, 6, 12, 13, 44, 128, max_rounds - 2, max_rounds - 1)
  sketch = hidden_except_in(plan, clear_round)
  expect sketch.edge_leaving([hidden.low]) == :found(hidden)
  expect sketch.recover().forest == [hidden]
}

test "it's found too after both of its nodes have joined others" {
  plan = Plan { node_count: node_count + 2, seed: 7, rounds: max_rounds }
  var sketch = hidden_except_in(plan, each(1, 44, max_rounds - 1))
  sketch.add(hidden.low, node_count)
  sketch.add(hidden.high, node_count + 1)
  expect sketch.recover().connection(node_count, node_count + 1) == :connected
}

test "an over-removed edge is reported, whichever round reveals it" {
  plan = Plan { node_count, seed: 7, rounds: max_rounds }
  var sketch = hidden_except_in(plan, each(0, 44, max_rounds - 1))
  sketch.apply_all([:remove(hidden.low, hidden.high), :remove(hidden.low, hidden.high)])
  recovery = sketch.recover()
  expect recovery.forest.is_empty() and recovery.over_removed.has(hidden)
}
