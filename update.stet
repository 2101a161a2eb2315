// The steps of a stream, and what each adds to a sketch.

import ./cell { Cell }
import ./edge { Edge, Node, UnknownNode, checked_node }
import ./field { Residue }
import ./plan { Plan }

// One step of a stream. Edges are undirected, so the two nodes can come in either order.
pub type Update = add(Int, Int) | remove(Int, Int)

internal fn Update.ends(self) -> (Int, Int) {
  match self {
    :add(a, b) | :remove(a, b) => (a, b)
  }
}

internal fn Update.is_addition(self) -> Bool { self is :add(_, _) }

// Returns the edge that it changes, or none for a loop from a node to itself.
internal fn Update.edge(self, plan: Plan) -> Edge? fails UnknownNode {
  (a, b) = @ends()
  Edge.between(checked_node(a, plan), checked_node(b, plan))
}

internal fn Update.effect(self, plan: Plan) -> Effect? fails UnknownNode {
  Effect(try @edge(plan), @is_addition(), plan.seed)
}

// The sums that an update adds to the rows of its edge's two nodes. The edge's placement says at
// which levels, and is left out since it costs a hash that a fingerprint doesn't need.
pub type Effect { pub readonly edge: Edge, one_copy: Cell, is_addition: Bool }

pub fn Effect.new(changed: Edge, is_addition: Bool, seed: u64) -> Effect {
  Effect { edge: changed, one_copy: changed.cell(seed), is_addition }
}

// What it adds for one of its two nodes. Their opposite signs are what cancel the edge in any group
// that has both.
pub fn Effect.sums_for(self, node: Node) -> Cell {
  if @is_addition == (node == @edge.low) { @one_copy } else { @one_copy.negated() }
}

// What it adds to the fingerprint of a whole stream.
pub fn Effect.fingerprint(self) -> Residue { @sums_for(@edge.low).fingerprints }
