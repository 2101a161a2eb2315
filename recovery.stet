// The forest and the connected pieces that are recovered from a sketch.

import ./cut { Cut }
import ./edge { Edge, Node, UnknownNode, checked_node }
import ./paths { has_no_cycle, has_path }
import ./plan { Plan, max_nodes }
import ./row { Row }
import ./search { Search }
import ./sums

// Nodes that are connected to each other, in ascending order. If it's resolved, no edge leaves it.
// If it isn't, some edge does, but couldn't be decoded, so it may be just part of a larger piece.
pub data Piece { nodes: List<Node>, is_resolved: Bool }

pub type Connection = connected | separate | unknown

// What was recovered from a sketch. All that it says is true, except with a chance of at most
// plan.wrong_chance().
pub type Recovery {
  pub readonly plan: Plan,
  pub readonly forest: List<Edge>,  // A spanning tree of each piece.
  pub readonly pieces: List<Piece>,  // Each node is in one. They're in order of their first nodes.
  pub readonly over_removed: List<Edge>,  // Edges seen to have more removals than additions.
  piece_indexes: List<Size>,
}
  claim has_no_cycle(@forest)
  claim every link in @forest { link.high < @plan.node_count }
  claim @piece_indexes.size == @plan.node_count and is_partition(@pieces, @piece_indexes)
  claim are_in_order(@pieces)
  // Two nodes are in the same piece exactly when the forest has a path between them.
  claim every a, first in @piece_indexes {
    every b, second in @piece_indexes { (first == second) == has_path(@forest, a, b) }
  }

// Each node is in just the piece that its index names.
spec fn is_partition(pieces: [Piece], piece_indexes: [Size]) -> Bool {
  has_all = every node, index in piece_indexes { index < pieces.size and pieces[index].has(node) }
  has_no_others = every index, piece in pieces {
    every node in piece.nodes { piece_indexes.get(node) == index }
  }

  has_all and has_no_others
}

// No piece is empty or has a node twice, and both the pieces and their nodes are in order.
spec fn are_in_order(pieces: [Piece]) -> Bool {
  every index, piece in pieces {
    piece.nodes.size > 0
      and piece.nodes.sorted((a, b) => a <= b)
      and every earlier in pieces[..index] {
        earlier.nodes.first() is some(node) and node < piece.nodes[0]
      }
  }
}

spec fn Piece.has(self, node: Int) -> Bool {
  any member in @nodes { member == node }
}

// Whether every piece is resolved, so that these are exactly the graph's connected pieces.
pub fn Recovery.is_complete(self) -> Bool {
  claim result == every piece in @pieces { piece.is_resolved }

  @pieces.all(piece => piece.is_resolved)
}

// The position in `pieces` of the one that has this node.
pub fn Recovery.piece_index(self, node: Int) -> Size fails UnknownNode {
  claim fails == not (0 <= node < @plan.node_count)
  claim if succeeds {
    result < @pieces.size and every index, piece in @pieces { piece.has(node) == (index == result) }
  }

  @piece_indexes[checked_node(node, @plan)]
}

// Whether there's a path between two nodes. It's unknown if they're in two unresolved pieces.
pub fn Recovery.connection(self, a: Int, b: Int) -> Connection fails UnknownNode {
  claim fails == not (0 <= a < @plan.node_count and 0 <= b < @plan.node_count)
  claim if succeeds { (result == :connected) == has_path(@forest, a, b) }

  // They're separate exactly when some resolved piece has one of them and not the other.
  claim if succeeds {
    (result == :separate)
      == any piece in @pieces { piece.is_resolved and piece.has(a) != piece.has(b) }
  }

  first = @piece_index(a)
  second = @piece_index(b)
  if first == second { return :connected }
  if @pieces[first].is_resolved or @pieces[second].is_resolved { :separate } else { :unknown }
}

pub fn recover(plan: Plan, rows: [Row]) -> Recovery {
  proved require sums.fits(plan, rows)
  claim result.plan == plan
  claim every piece in result.pieces {
    piece.is_resolved == sums.is_empty(plan, rows, piece.nodes, 0)
  }

  claim every link in result.forest { sums.is_ever_revealed(plan, rows, link) }

  // A node is never left by itself while a round that wasn't tried could have joined it.
  claim every piece in result.pieces {
    if piece.nodes.size == 1 { sums.finds_nothing(plan, rows, piece.nodes, plan.rounds) }
  }

  search = Search.run(plan, rows)
  var (pieces, piece_indexes) = unresolved_pieces(search.forest.labels(plan.node_count))

  // Whether a cut is empty doesn't depend on its levels, so any round will do.
  for edit piece in pieces {
    piece.is_resolved = Cut.of(plan, rows, piece.nodes, 0).is_empty()
  }

  proof paths.edges_are_paths(search.forest.edges)
  prove every piece in pieces {
    if piece.nodes.size == 1 {
      paths.is_alone(search.forest.edges, piece.nodes[0]) and piece.nodes == [piece.nodes[0]]
    }
  }

  over_removed = search.over_removed.keys()
  Recovery { plan, forest: search.forest.edges, pieces, over_removed, piece_indexes }
}

// Gathers the nodes that have the same label, and returns the position of each node's piece too.
fn unresolved_pieces(labels: [Size]) -> (List<Piece>, List<Size>) {
  proved require labels.size <= max_nodes
  proved require every node, label in labels { label <= node and labels[label] == label }
  claim result.1.size == labels.size and is_partition(result.0, result.1)
  claim are_in_order(result.0)
  claim every a, first in result.1 {
    every b, second in result.1 { (first == second) == (labels[a] == labels[b]) }
  }

  var pieces = List<Piece>(), piece_indexes = List<Size>()
  for node, label in labels {
    if label == node {
      piece_indexes.push(pieces.size)
      pieces.push(Piece { nodes: [node], is_resolved: false })
    } else {
      index = piece_indexes[label]
      piece_indexes.push(index)
      pieces[index].nodes.push(node)
    }
  }

  (pieces, piece_indexes)
}
