// Grows a forest by Borůvka's method: in each round, every group of nodes merges along the outgoing
// edges that its sketches reveal.

import ./cut { Cut }
import ./edge { Edge, Node }
import ./forest { Forest }
import ./paths { has_path, is_alone }
import ./plan { Plan }
import ./row { Row }
import ./sums { is_empty, reveals }

pub type Search {
  pub readonly plan: Plan,
  rounds_used: Size = 0,
  open_nodes: List<Node>,  // Those whose groups may still have an outgoing edge.
  pub readonly forest: Forest = Forest.new(),  // Its trees are the groups.
  pub readonly over_removed: Set<Edge> = Set(),
}
  claim @open_nodes.all_distinct(node => node)
  claim every node in @open_nodes { node < @plan.node_count }
  claim every link in @forest.edges { link.high < @plan.node_count }

pub fn Search.run(plan: Plan, rows: [Row]) -> Search {
  proved require sums.fits(plan, rows)
  claim result.plan == plan

  // The stated chance of error counts on every round.
  claim result.rounds_used == plan.rounds or result.open_nodes.is_empty()
  claim every link in result.forest.edges { sums.is_ever_revealed(plan, rows, link) }
  claim every node in 0..plan.node_count {
    if is_alone(result.forest.edges, node) { sums.finds_nothing(plan, rows, [node], plan.rounds) }
  }

  // However large its group has grown, a node is never dropped from the search before it closes.
  claim every node in 0..plan.node_count {
    result.open_nodes.has(node) or has_closed(plan, rows, result.forest.edges, node)
  }

  var search = Search { plan, open_nodes: List<Node>.filled_by(plan.node_count, node => node) }
  while search.rounds_used < plan.rounds and not search.open_nodes.is_empty() {
    decreases plan.rounds - search.rounds_used
    invariant every node in 0..plan.node_count {
      if is_alone(search.forest.edges, node) {
        sums.finds_nothing(
          plan,
          rows,
          [node],
          if search.open_nodes.has(node) { search.rounds_used } else { plan.rounds },
        )
      }
    }

    invariant every node in 0..plan.node_count {
      search.open_nodes.has(node) or has_closed(plan, rows, search.forest.edges, node)
    }

    spec before = search
    search.merge_groups(rows)
    prove every node in before.open_nodes { before.group_of(node).all_distinct(other => other) }

    prove every node in before.open_nodes {
      if is_alone(search.forest.edges, node) {
        search.open_nodes.has(node) == not is_empty(plan, rows, [node], before.rounds_used)
          and every link: Edge { not reveals(plan, rows, [node], before.rounds_used, link) }
      }
    } by {
      alone_in_group(before, node)
      nothing_revealed_to_alone(before, search.forest.edges, rows, node)
    }
  }

  search
}

// The groups depend on the levels of the rounds so far, so each round needs cells of its own.
fn Search.merge_groups(edit self, rows: [Row]) {
  require @rounds_used < @plan.rounds
  proved require sums.fits(@plan, rows)
  spec round = old @rounds_used

  claim @plan == old @plan and @rounds_used == round + 1

  // A group stays open until its sums are empty.
  claim every node: Node {
    @open_nodes.has(node)
      == ((old @open_nodes).has(node)
        and not is_empty(@plan, rows, (old self).group_of(node), round))
  }

  // The forest grows along all the edges that the groups reveal, and along no others.
  claim (old @forest.edges).is_prefix_of(@forest.edges)
  claim every a: Size {
    every b: Size {
      if has_path(old @forest.edges, a, b) { has_path(@forest.edges, a, b) }
    }
  }

  claim every link: Edge {
    if (old self).reveals(rows, link) { has_path(@forest.edges, link.low, link.high) }
  }

  claim every link in @forest.edges {
    (old @forest.edges).has(link) or (old self).reveals(rows, link)
  }

  groups = @open_groups()
  var still_open = List<Node>()
  for at, group in groups {
    invariant still_open.all_distinct(node => node)
    invariant every node: Node {
      still_open.has(node)
        == any done in groups[..at] { done.has(node) and not is_empty(@plan, rows, done, round) }
    }

    invariant every done in groups[..at] {
      every link: Edge {
        if reveals(@plan, rows, done, round, link) { has_path(@forest.edges, link.low, link.high) }
      }
    }

    invariant every link in @forest.edges {
      (old @forest.edges).has(link)
        or any done in groups[..at] { reveals(@plan, rows, done, round, link) }
    }

    cut = Cut.of(@plan, rows, group, @rounds_used)
    if cut.is_empty() { continue }
    still_open.extend(group)
    follow(cut.decode(@plan, group), edit @forest, edit @over_removed)
  }

  @open_nodes = still_open
  @rounds_used += 1
}

fn follow(crossings: [cut.Crossing], edit forest: Forest, edit over_removed: Set<Edge>) {
  claim (old forest.edges).is_prefix_of(forest.edges)
  claim every a: Size {
    every b: Size {
      if has_path(old forest.edges, a, b) { has_path(forest.edges, a, b) }
    }
  }

  claim every crossing in crossings {
    crossing.count < 0 or has_path(forest.edges, crossing.edge.low, crossing.edge.high)
  }

  claim every link in forest.edges {
    (old forest.edges).has(link)
      or any crossing in crossings { crossing.edge == link and crossing.count >= 0 }
  }

  for crossing in crossings {
    if crossing.count < 0 {
      _ = over_removed.add(crossing.edge)
    } else {
      forest.join(crossing.edge)
    }
  }
}

fn Search.open_groups(self) -> List<List<Node>> {
  claim every node in @open_nodes {
    any group in result { group.has(node) }
  }

  claim every group in result { group.size > 0 and group.all_distinct(node => node) }
  claim every group in result {
    every node in group { @open_nodes.has(node) and group == @group_of(node) }
  }

  claim every j in 0..result.size {
    every i in 0..j {
      every node in result[i] { not result[j].has(node) }
    }
  }

  labels = @forest.labels(@plan.node_count)
  @open_nodes.group_by(node => labels[node]).values()
}

proof fn alone_in_group(search: Search, node: Node) {
  claim if search.open_nodes.has(node) and is_alone(search.forest.edges, node) {
    search.group_of(node) == [node]
  }

  if search.open_nodes.has(node) and is_alone(search.forest.edges, node) {
    paths.alone_reaches_only_itself(search.forest.edges, node)
  }
}

proof fn nothing_revealed_to_alone(before: Search, edges: [Edge], rows: [Row], node: Node) {
  require before.open_nodes.has(node) and before.group_of(node) == [node] and is_alone(edges, node)
  require every link: Edge {
    if before.reveals(rows, link) { has_path(edges, link.low, link.high) }
  }

  claim every link: Edge {
    not reveals(before.plan, rows, [node], before.rounds_used, link)
  }

  paths.alone_reaches_only_itself(edges, node)
}

// Whether a node is in a group, all within its own tree, whose sums are empty in some round.
spec fn has_closed(plan: Plan, rows: [Row], edges: [Edge], node: Node) -> Bool {
  any round in 0..plan.rounds {
    any group: List<Node> {
      group.has(node)
        and group.all_distinct(other => other)
        and group.all(other => has_path(edges, node, other))
        and is_empty(plan, rows, group, round)
    }
  }
}

// The open nodes that are in the same tree as this one.
spec fn Search.group_of(self, node: Node) -> List<Node> {
  @open_nodes.filter(other => has_path(@forest.edges, node, other))
}

// Whether the next round's sums reveal `link` to one of the open groups.
spec fn Search.reveals(self, rows: [Row], link: Edge) -> Bool {
  any node in @open_nodes { reveals(@plan, rows, @group_of(node), @rounds_used, link) }
}
