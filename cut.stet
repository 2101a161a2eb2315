// The sum of a group's sketches for one round. The edges inside the group cancel, which leaves its
// cut: the edges that have just one node in it.

import ./cell { Cell, zero }
import ./edge { Edge, Node }
import ./field
import ./plan { Plan }
import ./row { Row }

pub type Cut { levels: List<Cell> }

// An edge of a cut. Its count is its additions minus its removals, and is never zero.
pub data Crossing { edge: Edge, count: Int }

// No node may be in `group` twice.
pub fn Cut.of(plan: Plan, rows: [Row], group: [Node], round: Size) -> Cut {
  var levels = List<Cell>()
  for node in group { rows[node].add_round_to(edit levels, round, plan.rounds) }
  Cut { levels }
}

pub fn Cut.is_empty(self) -> Bool { @levels.all(sums => sums == zero) }

// Returns the edges that are alone on their levels.
pub fn Cut.decode(self, plan: Plan, is_member: pure fn(Node) -> Bool) -> List<Crossing> {
  claim every crossing in result {
    crossing.edge.high < plan.node_count
      and is_member(crossing.edge.low) != is_member(crossing.edge.high)
  }

  @levels.filter_map(sums => {
    found = try edge.sole_edge(sums, plan.seed)

    // Only a collision of fingerprints or a forged sketch can give an edge that isn't in the cut.
    if found.high >= plan.node_count or is_member(found.low) == is_member(found.high) {
      return none
    }

    count = field.signed(sums.count)
    Crossing { edge: found, count: if is_member(found.low) { count } else { -count } }
  })
}
