// A plain version that keeps every edge, for the sketches to be compared with.

import connectivity { Edge }
import ./streams { Step }

// Each edge's additions minus its removals.
pub fn edge_counts(steps: [Step]) -> Map<Edge, Int> {
  var counts = Map<Edge, Int>()
  for step in steps {
    if step.a == step.b { continue }
    edge = Edge { low: min(step.a, step.b), high: max(step.a, step.b) }
    counts.get_or_insert(edge, 0) += if step.is_removal { -1 } else { 1 }
  }

  counts
}

pub fn edges_where(counts: Map<Edge, Int>, keep: fn(Int) -> Bool) -> List<Edge> {
  counts.filter_map((edge, count) => if keep(count) { some(edge) } else { none })
}

pub fn leaves(edge: Edge, group: [Int]) -> Bool { group.has(edge.low) != group.has(edge.high) }

// Labels each node with the lowest node that it can reach.
pub fn lowest_reachable(node_count: Size, edges: [Edge]) -> List<Int> {
  var labels = List<Int>.filled_by(node_count, node => node)
  while edges.any(edge => labels[edge.low] != labels[edge.high]) {
    for edge in edges {
      lowest = min(labels[edge.low], labels[edge.high])
      labels[edge.low] = lowest
      labels[edge.high] = lowest
    }
  }

  labels
}
