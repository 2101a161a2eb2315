// The terms that claims use to speak of a forest. None of this is compiled.

import ./edge { Edge }

// A path either does without the last edge, or crosses it once, in one direction or the other.
pub spec fn has_path(edges: [Edge], a: Int, b: Int) -> Bool {
  last = edges.last() else return a == b
  rest = edges[..edges.size - 1]
  has_path(rest, a, b)
    or (has_path(rest, a, last.low) and has_path(rest, last.high, b))
    or (has_path(rest, a, last.high) and has_path(rest, last.low, b))
}

// The last edge of a cycle would join two nodes that the edges before it already join.
pub spec fn has_no_cycle(edges: [Edge]) -> Bool {
  last = edges.last() else return true
  rest = edges[..edges.size - 1]
  has_no_cycle(rest) and not has_path(rest, last.low, last.high)
}

// Whether no edge touches a node.
pub spec fn is_alone(edges: [Edge], node: Int) -> Bool {
  every link in edges { link.low != node and link.high != node }
}

pub proof fn alone_reaches_only_itself(edges: [Edge], node: Size) {
  require is_alone(edges, node)
  claim every other: Size { has_path(edges, node, other) == (other == node) }
  claim every other: Size { has_path(edges, other, node) == (other == node) }

  if edges.size > 0 { alone_reaches_only_itself(edges[..edges.size - 1], node) }
}

pub proof fn edges_are_paths(edges: [Edge]) {
  claim every node: Size { has_path(edges, node, node) }
  claim every link in edges { has_path(edges, link.low, link.high) }

  if edges.size > 0 { edges_are_paths(edges[..edges.size - 1]) }
}
