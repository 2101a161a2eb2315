// The rows of a sketch that aren't all zeros, in room that follows how many there are now.

import ./batch { Batch }
import ./cell { Cell }
import ./edge { Edge, Node }
import ./field { prime }
import ./peak { Peak }
import ./plan { Plan, Rounds, max_nodes }
import ./row { Row }
import ./sums { Slot, sparse_sum_at }
import ./update { Effect }

// The peak isn't compared or written.
pub type Rows { by_node: Map<Node, Row>, peak: Peak = Peak() }
  claim every _, own in @by_node { not own.is_empty() }

pub Rows is Equal {
  fn equals(self, other: Rows) -> Bool {
    claim result == (@by_node == other.by_node)

    // Rows that are read back are only known to be equal, and they have to fit their plan too.
    claim every plan: Plan {
      if result { @fits(plan) == other.fits(plan) }
    }

    @by_node == other.by_node
  }
}

pub Rows is StandIn {
  // A stand-in has to own its value, but the writer only reads this copy, so a native release
  // leaves it out (`stet doc 7.8`). Tests do make it, and so would a release if this changed the
  // copy.
  fn stand_in(self) -> Map<Node, Row> { copy @by_node }

  fn from_stand_in(take by_node: Map<Node, Row>) -> Rows? {
    if by_node.any((_, own) => own.is_empty()) { none } else { Rows { by_node } }
  }
}

pub fn Rows.new() -> Rows { Rows { by_node: Map() } }

pub fn Rows.is_empty(self) -> Bool { @by_node.is_empty() }

// Whether these could be the rows of a sketch with this plan.
pub fn Rows.fits(self, plan: Plan) -> Bool {
  @by_node.all((node, own) => node < plan.node_count and own.fits(plan.rounds))
}

pub fn Rows.apply(edit self, effect: Effect, plan: Plan) {
  Edge { low, high } = effect.edge
  placement = effect.edge.placement(plan.seed)
  @change((edit by_node) => {
    add_to_row(edit by_node, low, effect.sums_for(low), placement, plan.rounds)
    add_to_row(edit by_node, high, effect.sums_for(high), placement, plan.rounds)
  })
}

// This takes time by the batch's size alone.
pub fn Rows.apply_batch(edit self, batch: Batch, plan: Plan) {
  claim every slot: Slot {
    @sum_at(slot) == ((old self).sum_at(slot) + batch.total(plan, slot)) % prime
  }

  claim if (old self).fits(plan) and batch.fits(plan) { @fits(plan) }

  nodes = batch.nodes()
  @change((edit by_node) => {
    // The cores can't share the map, so the rows are moved out of it while they change.
    var touched = take_out(edit by_node, nodes)
    batch.apply_to_nodes(edit touched, nodes, plan)
    put_back(edit by_node, nodes, touched)
  })

  // The nodes that were taken out have gained their totals, and the other nodes' totals are zero.
  prove every node in nodes {
    every slot: Slot {
      if slot.node == node {
        @sum_at(slot) == ((old self).sum_at(slot) + batch.total(plan, slot)) % prime
      }
    }
  }
}

// On average, this takes time by the size of `other` alone.
pub fn Rows.merge(edit self, other: Rows) {
  claim every slot: Slot {
    @sum_at(slot) == ((old self).sum_at(slot) + other.sum_at(slot)) % prime
  }

  claim every plan: Plan {
    if (old self).fits(plan) and other.fits(plan) { @fits(plan) }
  }

  @change((edit by_node) => {
    for node, theirs in other.by_node {
      invariant every slot: Slot {
        sparse_sum_at(by_node, slot)
          == if slot.node < max_nodes and _rest.has(slot.node) {
            (old self).sum_at(slot)
          } else {
            ((old self).sum_at(slot) + other.sum_at(slot)) % prime
          }
      }

      edit own = by_node.get_or_insert(node, Row.new())
      own.merge(theirs)
      if own.is_empty() { by_node.swap_remove(node) }
    }
  })
}

// Returns the same rows in order of node, so that equal ones are written as the same bytes.
pub fn Rows.sorted(take self) -> Rows {
  claim every slot: Slot { result.sum_at(slot) == (old self).sum_at(slot) }
  claim every plan: Plan {
    if (old self).fits(plan) { result.fits(plan) }
  }

  var pairs = (take @by_node).into_list()
  pairs.sort_by_int(pair => pair.0)
  Rows { by_node: Map.of_pairs(pairs) }
}

// Adds these to the rows of a whole sketch.
pub fn Rows.add_to(self, edit rows: [Row], plan: Plan) {
  proved require @fits(plan) and rows.size == plan.node_count
  claim if sums.fits(plan, old rows) { sums.fits(plan, rows) }
  claim every slot: Slot {
    sums.sum_at(rows, slot.node, slot.index, slot.part)
      == (sums.sum_at(old rows, slot.node, slot.index, slot.part) + @sum_at(slot)) % prime
  }

  for node, own in @by_node {
    invariant every slot: Slot {
      sums.sum_at(rows, slot.node, slot.index, slot.part)
        == if slot.node < max_nodes and _rest.has(slot.node) {
          sums.sum_at(old rows, slot.node, slot.index, slot.part)
        } else {
          (sums.sum_at(old rows, slot.node, slot.index, slot.part) + @sum_at(slot)) % prime
        }
    }

    rows[node].merge(own)
  }
}

// Every edit of the map goes through this, so that none can forget to give back spare room.
fn Rows.change(edit self, work: fn(edit Map<Node, Row>)) {
  size_before = @by_node.size
  work(edit @by_node)
  if @peak.should_shrink(size_before, @by_node.size) { @by_node.shrink_to_fit() }
}

fn add_to_row(edit rows: Map<Node, Row>, node: Node, change: Cell, placement: u64, rounds: Rounds) {
  claim every slot: Slot {
    sparse_sum_at(rows, slot)
      == if slot.node == node and row.is_chosen(slot.index, placement, rounds) {
        (sparse_sum_at(old rows, slot) + slot.part.within(change)) % prime
      } else {
        sparse_sum_at(old rows, slot)
      }
  }

  edit own = rows.get_or_insert(node, Row.new())
  own.prefetch(placement, rounds)
  own.add(change, placement, rounds)
  if own.is_empty() { rows.swap_remove(node) }
}

fn take_out(edit rows: Map<Node, Row>, nodes: [Node]) -> List<Row> {
  proved require nodes.all_distinct(node => node)
  claim result.size == nodes.size
  claim every at, node in nodes {
    if (old rows).get(node) is some(own) { result[at] == own } else { result[at].is_empty() }
  }

  claim every node: Node {
    if nodes.has(node) { not rows.has(node) } else { rows.get(node) == (old rows).get(node) }
  }

  var taken = List<Row>()
  for done, next in nodes {
    invariant taken.size == done
    invariant every at, node in nodes[..done] {
      if (old rows).get(node) is some(own) { taken[at] == own } else { taken[at].is_empty() }
    }

    invariant every node: Node {
      if nodes[..done].has(node) {
        not rows.has(node)
      } else {
        rows.get(node) == (old rows).get(node)
      }
    }

    taken.push(rows.swap_remove(next) else Row.new())
  }

  taken
}

// Puts each row under its node, unless it's empty.
fn put_back(edit rows: Map<Node, Row>, nodes: [Node], take touched: List<Row>) {
  proved require nodes.all_distinct(node => node) and touched.size == nodes.size
  proved require every node in nodes { not rows.has(node) }
  claim every at, own in old touched {
    if own.is_empty() { not rows.has(nodes[at]) } else { rows.get(nodes[at]) == own }
  }

  claim every node: Node { nodes.has(node) or rows.get(node) == (old rows).get(node) }

  for done, next in take touched {
    invariant every at, own in (old touched)[..done] {
      if own.is_empty() { not rows.has(nodes[at]) } else { rows.get(nodes[at]) == own }
    }

    invariant every node: Node {
      nodes[..done].has(node) or rows.get(node) == (old rows).get(node)
    }

    if not next.is_empty() { rows[nodes[done]] = next }
  }
}

pub spec fn Rows.sum_at(self, slot: Slot) -> Int { sparse_sum_at(@by_node, slot) }
