// The sum of a group's sketches for one round. The edges inside the group cancel, which leaves its
// cut: the edges that have just one node in it.

import ./cell { Cell, zero }
import ./edge { Edge, Node }
import ./field { prime }
import ./plan { Plan, level_count }
import ./row { Row }
import ./sums { Part }

pub type Cut { levels: List<Cell> }
  // Decoding may search the whole group for each level, so this keeps its time linear.
  claim @levels.size <= level_count

// An edge of a cut. Its count is its additions minus its removals, and is never zero.
pub data Crossing { edge: Edge, count: Int }

// No node may be in `group` twice.
pub fn Cut.of(plan: Plan, rows: [Row], group: [Node], round: Size) -> Cut {
  require round < plan.rounds
  proved require sums.fits(plan, rows) and every node in group { node < plan.node_count }
  claim every level: Size {
    every part: Part {
      part.within(result.at(level))
        == sums.group_total(rows, group, level * plan.rounds + round, part) % prime
    }
  }

  claim every level: Size {
    result.at(level) == sums.group_cell(plan, rows, group, round, level)
  }

  var levels = List<Cell>()
  for at, node in group {
    // Each level holds the sum of the nodes so far.
    invariant every level: Size {
      every part: Part {
        part.within(row.cell_at(levels, level))
          == sums.group_total(rows, group[..at], level * plan.rounds + round, part) % prime
      }
    }

    rows[node].add_round_to(edit levels, round, plan.rounds)
  }

  Cut { levels }
}

pub fn Cut.is_empty(self) -> Bool {
  claim result == every level: Size { @at(level) == zero }

  @levels.all(level => level == zero)
}

// Returns the edges that are alone on their levels. Searching `group` for the few that there are
// costs less than adding it up did.
pub fn Cut.decode(self, plan: Plan, group: [Node]) -> List<Crossing> {
  claim every crossing in result {
    crossing.edge.high < plan.node_count
      and group.has(crossing.edge.low) != group.has(crossing.edge.high)
  }

  claim every crossing in result {
    crossing.count != 0
      and if crossing.count > 0 {
        @shows(crossing.edge, group.has(crossing.edge.low), plan.seed)
      }
  }

  claim every leaving: Edge {
    if leaving.high < plan.node_count
        and group.has(leaving.low) != group.has(leaving.high)
        and @shows(leaving, group.has(leaving.low), plan.seed) {
      any crossing in result { crossing.edge == leaving and crossing.count > 0 }
    }
  }

  @levels.filter_map(level => {
    found = try edge.sole_edge(level, plan.seed)

    // Only a collision of fingerprints or a forged sketch can give an edge that isn't in the cut.
    if found.high >= plan.node_count or group.has(found.low) == group.has(found.high) {
      return none
    }

    count = field.signed(level.count)
    Crossing { edge: found, count: if group.has(found.low) { count } else { -count } }
  })
}

pub spec fn Cut.shows(self, crossing: Edge, has_low_node: Bool, seed: u64) -> Bool {
  any level: Size { sums.shows(@at(level), crossing, has_low_node, seed) }
}

pub spec fn Cut.at(self, level: Size) -> Cell { row.cell_at(@levels, level) }
