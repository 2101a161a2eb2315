// Edges, and the hashes that say what an edge adds to a sketch and where.
//
// Every site has to compute these the same way, so a change here makes old sketches unusable.

import siphash
import splitmix
import ./cell { Cell }
import ./field { prime }
import ./plan { Plan, level_count, max_nodes, node_bits }

pub type Node = Int where 0 <= it < max_nodes
pub type Level = Int where 0 <= it < level_count

pub data UnknownNode { node: Int, node_count: Int }

pub UnknownNode is Shown {
  fn text(self) -> Text {
    "there's no node {@node} among the {@node_count} numbered from 0"
  }
}

pub fn checked_node(node: Int, plan: Plan) -> Node fails UnknownNode {
  if not (0 <= node < plan.node_count) { fail UnknownNode { node, node_count: plan.node_count } }
  node
}

// An undirected edge, with its lower-numbered node first.
pub data Edge { low: Node, high: Node } where low < high

// Returns none for a loop from a node to itself, which connects nothing.
pub fn Edge.between(a: Node, b: Node) -> Edge? {
  if a == b { none } else { Edge { low: min(a, b), high: max(a, b) } }
}

fn Edge.id(self) -> field.Residue { (@low << node_bits) + @high }

// The sums of one copy of this edge, as its low node holds them. Its high node holds their
// negation.
internal fn Edge.cell(self, seed: u64) -> Cell {
  fingerprint = Int(@hash(seed, :fingerprint) % u64(prime))
  Cell { count: 1, ids: @id(), fingerprints: fingerprint }
}

// Returns the edge that `sums` holds, if it holds some number of copies of just one. Dividing by
// the count gives that edge's id, and if there are several edges, the fingerprint won't agree.
pub fn sole_edge(sums: Cell, seed: u64) -> Edge? {
  claim every edge: Edge { (result == edge) == is_multiple_of(sums, edge, seed) }

  if sums.count == 0 { return none }
  reciprocal = field.inverse(sums.count)
  id = field.multiply(sums.ids, reciprocal)
  prove every edge: Edge {
    (sums.count * edge.id() % prime == sums.ids) == (edge.id() == id)
  }

  low = id >> node_bits
  high = id & (max_nodes - 1)
  if low >= high { return none }

  found = Edge { low, high }
  expected = field.multiply(sums.count, found.cell(seed).fingerprints)
  if sums.fingerprints == expected { found } else { none }
}

// Whether all three sums are exactly those of one or more copies of `edge`.
pub spec fn is_multiple_of(sums: Cell, edge: Edge, seed: u64) -> Bool {
  one = edge.cell(seed)
  sums.count != 0
    and sums.ids == sums.count * one.ids % prime
    and sums.fingerprints == sums.count * one.fingerprints % prime
}

// Whatever the count and the ids, at most one sum of fingerprints passes for an edge. That's what
// makes a false edge as unlikely as the plan says.
pub proof fn only_one_fingerprint_passes(a: Cell, b: Cell, seed: u64) {
  require a.count == b.count and a.ids == b.ids
  claim if sole_edge(a, seed) returns some(_) and sole_edge(b, seed) returns some(_) { a == b }
}

// The random number that all of this edge's levels are drawn from.
internal fn Edge.placement(self, seed: u64) -> u64 { @hash(seed, :placement) }

// An edge's level in one round. Levels 0 to 2 each get a quarter of the edges, and each later one
// gets half as many as the one before. So however many edges leave a group, some level probably
// has just one. Starting with a half would put two edges together a third of the time.
pub fn level(placement: u64, round: Size) -> Level {
  level_of_bits(splitmix.mix(placement +% splitmix.increment *% u64(round)))
}

fn level_of_bits(bits: u64) -> Level {
  lowest_two = Int(bits & 3)
  if lowest_two != 0 { lowest_two - 1 } else { bits.trailing_zeros() + 1 }
}

// The limits on the chance of error need an edge's levels to be independent of its fingerprint, so
// each is hashed with a key of its own.
type Purpose = placement | fingerprint

fn Edge.hash(self, seed: u64, purpose: Purpose) -> u64 {
  var key = [u8(0); 16]
  key.store_le64(0, seed)
  key[8] = u8(Int(purpose))
  siphash.siphash13(key, u64(@id()), [])
}
