// The signed sums that a sketch is made of.

import ./field { Residue }

// Three sums over a set of edges, in which each edge is weighted by its signed count: of 1, of the
// edges' ids, and of their fingerprints.
pub data Cell { count: Residue, ids: Residue, fingerprints: Residue }

pub const zero = Cell { count: 0, ids: 0, fingerprints: 0 }

pub fn Cell.plus(self, other: Cell) -> Cell {
  Cell {
    count: field.add(@count, other.count),
    ids: field.add(@ids, other.ids),
    fingerprints: field.add(@fingerprints, other.fingerprints),
  }
}

pub fn Cell.negated(self) -> Cell {
  Cell {
    count: field.negate(@count),
    ids: field.negate(@ids),
    fingerprints: field.negate(@fingerprints),
  }
}
