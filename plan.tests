import ./edge
import ./field

// Sites that run different versions have to choose the same plan, so these can't change.
test "the rounds grow with the logarithm of the number of nodes" {
  expect [0, 2, 100, 10_000, 1_000_000].map(nodes => Plan(nodes, 7).rounds) == [1, 9, 22, 34, 45]
}

test "a plan has the fewest rounds that meet the chance that was asked for" (nodes: u16) {
  chance = each(0.5, 1e-3, 1e-9)
  plan = Plan(nodes, 7, chance)
  expect plan.node_count == nodes and plan.seed == 7
  expect plan.error_chance() <= chance
  if plan.rounds > 1 {
    expect Plan { ..plan, rounds: plan.rounds - 1 }.error_chance() > chance
  }
}

test "a number of nodes that's out of range is refused" {
  nodes = each(-1, max_nodes + 1)
  expect Plan(nodes, 7) fails :bad_node_count(_)
}

test "a number that isn't a chance is refused" {
  expect Plan(10, 7, each(0.0, 1.0, -0.5, 0.0 / 0.0, F64.infinity())) fails :bad_error_chance(_)
}

test "a chance that the fingerprints can't give is refused, with the least that they can" {
  nodes = each(1, 1000, max_nodes)
  _ = Plan(nodes, 7, 1e-30) catch :error_chance_too_small(least) {
    expect Plan(nodes, 7, least).error_chance() == least
    expect Plan(nodes, 7, least * 0.999) fails :error_chance_too_small(_)
    return
  }

  panic("the plan should have been refused")
}

test "more than the most rounds would gain nothing" {
  plan = Plan { node_count: each(1, 2, 1000, max_nodes), seed: 0, rounds: max_rounds }
  expect plan.unresolved_chance() == Plan { ..plan, rounds: max_rounds / 2 }.unresolved_chance()
}

// If it did, changing the allowance could make two versions choose different plans.
test "the allowance for equal placements never decides a plan" (nodes: NodeCount) {
  plans = List.filled_by(max_rounds, at => Plan { node_count: nodes, seed: 0, rounds: at + 1 })
  safest = plans.min_by(plan => plan.error_chance()) else panic("there's a plan for each count")
  if nodes > 0 {
    expect safest.unresolved_chance() > F64(nodes) * same_placement_allowance
  }
}

test "the chances of a wrong answer are those that README.md gives" {
  expect 1.9e-11 < Plan(10_000, 7).wrong_chance() < 2.1e-11
  expect 2.5e-9 < Plan(1_000_000, 7).wrong_chance() < 3e-9
}

test "the chance of a wrong answer allows for every fingerprint that could be compared" (
  plan: Plan,
) {
  // Every node may stay a group of its own, with something on each of its levels, in every round.
  decodings = plan.node_count * plan.rounds * (edge.level(0, 0) + 1)
  emptiness_tests = plan.node_count * (plan.rounds + 1)

  // A fingerprint is a hash of 64 bits modulo the prime, so a few values come up once more often.
  likeliest = F64(u64.max_value() / u64(field.prime) + 1) / 2.0.powi(64)
  needed = F64(decodings + emptiness_tests) * likeliest
  expect needed <= plan.wrong_chance() <= 2.0 * needed
}

test "the chance of error covers both ways to go wrong" (plan: Plan) {
  expect plan.error_chance() >= min(plan.unresolved_chance() + plan.wrong_chance(), 1.0)
}

// Any group's cut may be two edges, and one hash of 64 bits gives all of an edge's levels.
test "the chance of an unresolved piece allows for cuts whose edges hash alike" (plan: Plan) {
  groups = 2 * (plan.node_count - 1)
  expect plan.unresolved_chance() >= F64(groups) * 0.5.powi(64)
}

// Say that the groups only ever merge in pairs, and that all of them miss in the same rounds. Then
// 2^n nodes need n rounds that don't miss.
test "the chance of an unresolved piece allows for the slowest way to merge" {
  for rounds in 1..=max_rounds {
    hits = binomial_chances(rounds, 19.0 / 24.0)
    for needed in 1..=node_bits {
      plan = Plan { node_count: 1 << needed, seed: 7, rounds }
      expect plan.unresolved_chance() >= min(hits.first_items(needed).sum(), 1.0)
    }
  }
}

// The chance that exactly `taken` of `edges` edges go to a level that takes each with `chance`.
fn binomial_chances(edges: Int, chance: F64) -> List<F64> {
  var chances: List<F64> = [(1.0 - chance).powi(edges)]
  for taken in 0..edges {
    chances.push(chances[taken] * F64(edges - taken) / F64(taken + 1) * chance / (1.0 - chance))
  }

  chances
}

// Each level takes a share of the edges that the levels before it left. The first three get a
// quarter of all the edges each, and each of the others gets half of what's left.
fn share_of_rest(level: Int) -> F64 {
  if level < 2 { 1.0 / F64(4 - level) } else { 0.5 }
}

test "a round misses no more often than is assumed, for up to 200 outgoing edges" {
  // misses[k] is the chance that no level from this one on gets exactly one of k edges.
  var misses = List.filled_by(201, edges => if edges == 1 { 0.0 } else { 1.0 })
  for level in reverse 0..level_count - 1 {
    misses = List.filled_by(misses.size, edges => {
      var total = 0.0
      for taken, chance in binomial_chances(edges, share_of_rest(level)) {
        if taken != 1 { total += chance * misses[edges - taken] }
      }

      total
    })
  }

  expect (misses[2] - 5.0 / 24.0).abs() < 1e-12
  expect misses[1..].all(chance => chance <= miss_chance)
}

// With this many edges, the levels are as good as independent, and each has a Poisson count.
test "a round misses no more often than is assumed, up to the largest cut" {
  var edges = 200.0
  while edges < F64(max_nodes).powi(2) / 4.0 {
    var miss = 1.0, rest = edges
    for level in 0..level_count - 1 {
      mean = rest * share_of_rest(level)
      miss *= 1.0 - mean * (-mean).exp()
      rest -= mean
    }

    miss *= 1.0 - rest * (-rest).exp()  // The last level takes all that's left.
    expect miss < 0.19
    edges *= 1.1
  }
}
