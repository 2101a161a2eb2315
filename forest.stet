// A forest that grows an edge at a time, and knows which tree each node is in.

import graph { UnionFind }
import ./edge { Edge }
import ./paths { has_no_cycle, has_path }

pub type Forest { pub readonly edges: List<Edge> = [], trees: UnionFind = UnionFind.new() }
  claim has_no_cycle(@edges)
  claim every a: Size {
    every b: Size {
      (@trees.smallest_in_set(a) == @trees.smallest_in_set(b)) == has_path(@edges, a, b)
    }
  }

pub fn Forest.new() -> Forest {
  claim result.edges.is_empty()

  Forest {}
}

// Adds an edge, unless it would make a cycle.
pub fn Forest.join(edit self, link: Edge) {
  claim @edges
    == if has_path(old @edges, link.low, link.high) { old @edges } else { old @edges + [link] }

  if @trees.union(link.low, link.high) { @edges.push(link) }
}

// Labels each node with the lowest node in its tree.
pub fn Forest.labels(self, node_count: Size) -> List<Size> {
  claim result.size == node_count
  claim every node, label in result { label <= node and result[label] == label }
  claim every a in 0..node_count {
    every b in 0..node_count { (result[a] == result[b]) == has_path(@edges, a, b) }
  }

  @trees.labels(node_count)
}
