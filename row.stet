// One node's sketch.

import bytes { Bytes }
import ./cell { Cell, zero }
import ./edge
import ./plan { Rounds, level_count }

// There's a cell for each level of each round, with all of level 0 first. Few edges reach the deep
// levels, so the zeros at the end aren't stored, and a node takes room by the logarithm of its
// degree. Since a row never ends in a zero, rows with the same sums are equal.
pub type Row { cells: List<Cell> = [] }
  claim @cells.last() != zero

pub Row is Equal
pub Row is Bytes

pub fn Row.new() -> Row {
  claim every index: Size { result.at(index) == zero }

  Row {}
}

pub fn Row.is_empty(self) -> Bool { @cells.is_empty() }

// Whether the row has no cells beyond the last level.
pub fn Row.fits(self, rounds: Rounds) -> Bool { @cells.size <= level_count * rounds }

// Adds `sums` to one cell in each round, at the levels that `placement` chooses.
pub fn Row.add(edit self, sums: Cell, placement: u64, rounds: Rounds) {
  claim every index: Size {
    @at(index)
      == (old self).at(index).plus(if is_chosen(index, placement, rounds) { sums } else { zero })
  }

  claim if (old self).fits(rounds) { @fits(rounds) }

  for round in 0..rounds {
    invariant every index: Size {
      cell_at(@cells, index) == cell_at(old @cells, index).plus(
        if index % rounds < round and is_chosen(index, placement, rounds) { sums } else { zero }
      )
    }

    level = edge.level(placement, round)
    at = level * rounds + round

    // So no two rounds share a cell.
    prove at % rounds == round and at / rounds == level

    if at >= @cells.size {
      // Rows are nearly all of a sketch's memory and seldom grow, so they don't double.
      @cells.reserve_exact((level + 1) * rounds - @cells.size)
      @cells.grow_to(at + 1, zero)
    }

    @cells[at] = @cells[at].plus(sums)
  }

  trim(edit @cells)
}

// Starts loading the cells that `add` will change, so that their cache misses overlap.
pub fn Row.prefetch(self, placement: u64, rounds: Rounds) {
  for round in 0..rounds {
    @cells.prefetch(edge.level(placement, round) * rounds + round)
  }
}

pub fn Row.merge(edit self, other: Row) {
  claim every index: Size { @at(index) == (old self).at(index).plus(other.at(index)) }

  @cells.reserve_exact(max(other.cells.size - @cells.size, 0))
  @cells.grow_to(other.cells.size, zero)
  for at, sums in other.cells { @cells[at] = @cells[at].plus(sums) }
  trim(edit @cells)
}

// Adds this row's cells for one round to `levels`, which has a cell for each level.
pub fn Row.add_round_to(self, edit levels: List<Cell>, round: Size, rounds: Rounds) {
  require round < rounds
  claim every level: Size {
    cell_at(levels, level) == cell_at(old levels, level).plus(@at(level * rounds + round))
  }

  claim if @fits(rounds) and old levels.size <= level_count { levels.size <= level_count }

  depth = (@cells.size + rounds - 1 - round) / rounds

  // Those are just the levels of this round that are stored.
  prove every level: Size { (level < depth) == (level * rounds + round < @cells.size) }
  levels.grow_to(depth, zero)
  for level in 0..depth {
    levels[level] = levels[level].plus(@cells[level * rounds + round])
  }
}

fn trim(edit cells: List<Cell>) {
  claim cells.last() != zero
  claim every index: Size { cell_at(cells, index) == cell_at(old cells, index) }

  last = cells.find_last_where(sums => sums != zero) else -1
  cells.truncate(last + 1)
}

// The cell at any index, including the zeros that aren't stored.
pub spec fn Row.at(self, index: Int) -> Cell { cell_at(@cells, index) }

pub spec fn cell_at(cells: [Cell], index: Int) -> Cell { cells.get(index) else zero }

pub spec fn is_chosen(index: Size, placement: u64, rounds: Rounds) -> Bool {
  index / rounds == edge.level(placement, index % rounds)
}
