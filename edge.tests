expect Edge.between(5, 2) == Edge { low: 2, high: 5 }
expect Edge.between(2, 5) == Edge { low: 2, high: 5 }
expect Edge.between(4, 4) is none

test "different edges have different ids" (a: Edge, b: Edge) {
  expect (a.id() == b.id()) == (a == b)
}

test "an edge's sums cancel their negation" (edge: Edge, seed: u64) {
  sums = edge.cell(seed)
  expect sums.plus(sums.negated()) == Cell { count: 0, ids: 0, fingerprints: 0 }
}

test "any number of copies of one edge is decoded" (edge: Edge, seed: u64, count: field.Residue) {
  one = edge.cell(seed)
  sums = Cell {
    count,
    ids: field.multiply(count, one.ids),
    fingerprints: field.multiply(count, one.fingerprints),
  }

  expect sole_edge(sums, seed) == if count == 0 { none } else { some(edge) }
}

test "two edges aren't mistaken for the one between them" (seed: u64) {
  sums = Edge { low: 0, high: 1 }.cell(seed).plus(Edge { low: 0, high: 3 }.cell(seed))
  expect sums.ids == 2 * Edge { low: 0, high: 2 }.id()
  expect sole_edge(sums, seed) is none
}

test "every bit of a fingerprint has to agree" (edge: Edge, seed: u64) {
  sums = edge.cell(seed)
  for bit in 0..61 {
    for offset in [1 << bit, field.negate(1 << bit)] {
      fingerprints = field.add(sums.fingerprints, offset)
      expect sole_edge(Cell { ..sums, fingerprints }, seed) is none
    }
  }
}

test "the deepest level is the last" { expect level(0, 0) == level_count - 1 }

// Only a huge cut needs the deep levels, and no sample of edges would reach them.
test "each level after the third takes one more zero bit than the last" (high_bits: u64) {
  for zeros in 2..64 { expect level_of_bits((high_bits | 1) <<% zeros) == zeros + 1 }
}

// Whether `count` of `trials` is within five standard deviations of what `chance` predicts.
fn is_plausible(count: Int, trials: Int, chance: F64) -> Bool {
  mean = F64(trials) * chance
  (F64(count) - mean).abs() <= 5.0 * (mean * (1.0 - chance)).sqrt()
}

test "each level gets the share of the edges that the plan assumes" {
  round = each(0, 1, 40)
  var counts = [0; level_count]
  for high in 1..=20_000 {
    counts[level(Edge { low: 0, high }.placement(7), round)] += 1
  }

  for at in 0..10 {
    expect is_plausible(counts[at], 20_000, 1.0 / F64(1 << max(at, 2)))
  }
}

test "two edges that share a level in one round are no likelier to in the next" {
  var once = 0, twice = 0
  for seed in 0..20_000 {
    a = Edge { low: 0, high: 1 }.placement(u64(seed))
    b = Edge { low: 0, high: 2 }.placement(u64(seed))
    if level(a, 0) != level(b, 0) { continue }
    once += 1
    if level(a, 1) == level(b, 1) { twice += 1 }
  }

  expect is_plausible(once, 20_000, 5.0 / 24.0)
  expect is_plausible(twice, once, 5.0 / 24.0)
}

test "no two of a plan's rounds sort the edges alike" {
  placements = List.filled_by(200, at => Edge { low: 0, high: at + 1 }.placement(7))
  rounds =
    List.filled_by(plan.max_rounds, round => placements.map(placement => level(placement, round)))
  for round, levels in rounds {
    for earlier in rounds[..round] {
      var agreements = 0
      for at, own in levels {
        if own == earlier[at] { agreements += 1 }
      }

      expect agreements < 80  // That's over six standard deviations above 5 in 24.
    }
  }
}

test "each bit of a fingerprint is set half the time" {
  fingerprints = List.filled_by(2000, at => Edge { low: 0, high: at + 1 }.cell(7).fingerprints)
  for bit in 0..61 {
    expect is_plausible(fingerprints.count(value => ((value >> bit) & 1) == 1), 2000, 0.5)
  }
}

test "both hashes depend on every bit of the seed and of the two nodes" {
  (low, high) = (1, max_nodes - 1)
  var inputs: List<(Edge, u64)> = [(Edge { low, high }, 7)]
  for bit in 0..64 { inputs.push((Edge { low, high }, 7 ^ (u64(1) << bit))) }
  for bit in 0..node_bits {
    inputs.push((Edge { low: low ^ (1 << bit), high }, 7))
    inputs.push((Edge { low, high: high ^ (1 << bit) }, 7))
  }

  // They're all put in one set, since an edge's two hashes mustn't be the same number either.
  var hashes = Set<Int>()
  for (edge, seed) in inputs {
    expect hashes.add(edge.cell(seed).fingerprints)
    expect hashes.add(Int(edge.placement(seed) % u64(prime)))
  }
}
