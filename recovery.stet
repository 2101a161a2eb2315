// Recovers the connected pieces by Borůvka's method: in each round, every group of nodes merges
// along the outgoing edges that its sketches reveal.

import graph { UnionFind }
import ./cut { Cut }
import ./edge { Edge, Node, UnknownNode, checked_node }
import ./plan { Plan }
import ./row { Row }

// Nodes that are connected to each other, in ascending order. If it's resolved, no edge leaves it.
// If it isn't, some edge does, but couldn't be decoded, so it may be just part of a larger piece.
pub data Piece { nodes: List<Node>, is_resolved: Bool }

pub type Connection = connected | separate | unknown

// What was recovered from a sketch. All that it says is true, except with a chance of at most
// plan.wrong_chance().
pub type Recovery {
  pub readonly plan: Plan,
  pub readonly forest: List<Edge>,  // A spanning tree of each piece.
  pub readonly pieces: List<Piece>,  // Each node is in one. They're in order of their first nodes.
  pub readonly over_removed: List<Edge>,  // Edges seen to have more removals than additions.
  piece_indexes: List<Size>,
}

// Whether every piece is resolved, so that these are exactly the graph's connected pieces.
pub fn Recovery.is_complete(self) -> Bool { @pieces.all(piece => piece.is_resolved) }

// The position in `pieces` of the one that has this node.
pub fn Recovery.piece_index(self, node: Int) -> Size fails UnknownNode {
  @piece_indexes[checked_node(node, @plan)]
}

// Whether there's a path between two nodes. It's unknown if they're in two unresolved pieces.
pub fn Recovery.connection(self, a: Int, b: Int) -> Connection fails UnknownNode {
  first = @piece_index(a)
  second = @piece_index(b)
  if first == second { return :connected }
  if @pieces[first].is_resolved or @pieces[second].is_resolved { :separate } else { :unknown }
}

pub fn recover(plan: Plan, rows: [Row]) -> Recovery {
  var search = Search { open_nodes: all_nodes(plan) }

  // The groups depend on the levels of the rounds so far, so each round needs cells of its own.
  for round in 0..plan.rounds {
    if search.open_nodes.is_empty() { break }
    search.merge_groups(plan, rows, round)
  }

  labels = search.groups.labels(plan.node_count)
  var pieces = List<Piece>(), piece_indexes = List<Size>.filled(plan.node_count, 0)
  for _, nodes in all_nodes(plan).group_by(node => labels[node]) {
    for node in nodes { piece_indexes[node] = pieces.size }

    // Whether a cut is empty doesn't depend on its levels, so any round will do.
    pieces.push(Piece { nodes, is_resolved: Cut.of(plan, rows, nodes, 0).is_empty() })
  }

  over_removed = search.over_removed.keys()
  Recovery { plan, forest: search.forest, pieces, over_removed, piece_indexes }
}

fn all_nodes(plan: Plan) -> List<Node> { List<Node>.filled_by(plan.node_count, node => node) }

type Search {
  open_nodes: List<Node>,  // Those whose groups may still have an outgoing edge.
  groups: UnionFind = UnionFind.new(),
  forest: List<Edge> = [],
  over_removed: Set<Edge> = Set(),
}

fn Search.merge_groups(edit self, plan: Plan, rows: [Row], round: Size) {
  labels = @groups.labels(plan.node_count)
  open_groups = @open_nodes.group_by(node => labels[node])
  @open_nodes.clear()
  for label, group in open_groups {
    cut = Cut.of(plan, rows, group, round)
    if cut.is_empty() { continue }
    @open_nodes.extend(group)
    for crossing in cut.decode(plan, node => labels.get(node) == label) {
      if crossing.count < 0 {
        _ = @over_removed.add(crossing.edge)
      } else if @groups.union(crossing.edge.low, crossing.edge.high) {
        @forest.push(crossing.edge)
      }
    }
  }
}
