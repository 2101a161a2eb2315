// What all the sites have to agree on, and the chance of error that follows from it.

// An edge's two node numbers have to fit in one sum of 61 bits.
pub const node_bits = 30
pub const max_nodes = 1 << node_bits

// Each round sorts the edges into this many levels, by a hash of 64 bits.
pub const level_count = 66

// Well before this many rounds the chance of an unresolved piece stops falling, for a graph of any
// size, so more would only cost memory.
pub const max_rounds = 255

// A round misses a group's outgoing edges if no level has exactly one of them. That's likeliest
// when there are two, which share a level with a chance of 5 in 24. This is that, rounded up.
const miss_chance = 0.21

// The chance that a sum of fingerprints, of edges that don't cancel, has a given value.
const collision_chance = 1.0 / F64(1 << 60)

// Eight times the chance that either of two groups has a cut of two edges with the same placement.
const same_placement_allowance = 1.0 / F64(1 << 60)

pub type NodeCount = Int where 0 <= it <= max_nodes
pub type Rounds = Int where 1 <= it <= max_rounds

// The graph's nodes are numbered from 0, and each has one small array of sums for each round of
// recovery. Sketches can only be merged if their plans are equal.
pub data Plan { node_count: NodeCount, seed: u64, rounds: Rounds }

pub type PlanError = bad_node_count(Int) | bad_error_chance(F64) | error_chance_too_small(F64)

pub PlanError is Shown {
  fn text(self) -> Text {
    match self {
      :bad_node_count(count) => "the number of nodes must be from 0 to {max_nodes}, not {count}"
      :bad_error_chance(chance) => "the chance of error must be above 0 and below 1, not {chance}"
      :error_chance_too_small(least) => "the least chance of error for this many nodes is {least}"
    }
  }
}

// Returns the plan with the fewest rounds whose chance of error is at most `error_chance`.
pub fn Plan.new(node_count: Int, seed: u64, error_chance: F64 = 1e-6) -> Plan fails PlanError {
  claim if succeeds { result.node_count == node_count and result.seed == seed }
  claim if succeeds { result.error_chance() <= error_chance }

  // No plan that would do is refused, or passed over for one with more rounds.
  claim every other: Plan {
    if other.node_count == node_count
        and other.seed == seed
        and 0.0 < error_chance < 1.0
        and other.error_chance() <= error_chance {
      succeeds and result.rounds <= other.rounds
    }
  }

  nodes = NodeCount.of(node_count) else fail :bad_node_count(node_count)
  if not (0.0 < error_chance < 1.0) { fail :bad_error_chance(error_chance) }

  var least = 1.0
  for rounds in 1..=max_rounds {
    plan = Plan { node_count: nodes, seed, rounds }
    chance = plan.error_chance()
    if chance <= error_chance { return plan }
    least = min(least, chance)
  }

  fail :error_chance_too_small(least)
}

// A limit on the chance, over the choice of seed, that a recovery is incomplete or wrong. It holds
// for any graph, if the hashes behave as random numbers and no edge's count is below zero.
pub fn Plan.error_chance(self) -> F64 { min(@unresolved_chance() + @wrong_chance(), 1.0) }

// A limit on the chance that a recovery marks any piece as unresolved.
//
// Say that X groups have an outgoing edge, and a round misses F of them. The others each merge with
// another group, which leaves at most (X + F) / 2. However the misses are correlated, the expected
// value of X^s then shrinks by a factor of miss_chance + (1 - miss_chance) / 2^s, for any s >= 1.
// X is never 1, so Markov's inequality at X = 2 gives a limit for each s, and this takes the best.
//
// That takes the rounds to be independent, but two edges with the same 64-bit placement hide each
// other in all of them. So the limit never goes below a generous allowance for that, in each of
// the groups that a recovery forms, of which there are fewer than two for each node.
pub fn Plan.unresolved_chance(self) -> F64 {
  var least = 1.0
  for s in 1..=8 {
    shrinkage = miss_chance + (1.0 - miss_chance) / F64(1 << s)
    least = min(least, power(F64(@node_count) / 2.0, s) * power(shrinkage, @rounds))
  }

  max(least, F64(@node_count) * same_placement_allowance)
}

// A limit on the chance that a recovery says something false, by returning an edge that isn't in
// the graph or by marking an incomplete piece as resolved. That takes a collision of fingerprints.
// In each round, each group is tested for having no outgoing edge and each of its levels for having
// one. Each piece is tested once more at the end.
pub fn Plan.wrong_chance(self) -> F64 {
  F64(@node_count * (@rounds * (level_count + 1) + 1)) * collision_chance
}

// Plain multiplication rounds the same way everywhere, so all sites choose the same plan.
fn power(base: F64, exponent: Int) -> F64 {
  var product = 1.0
  for _ in 0..exponent { product *= base }
  product
}
