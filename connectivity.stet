// Recovers a graph's connected pieces from small, mergeable sketches of a stream of edge additions
// and removals, without storing the edges.

pub module

// Sketches come from other sites, and no bytes that they send should crash the one that recovers.
must only panic explicitly

import bytes { Bytes }
import ./answer
import ./batch { Batch }
import ./cell
import ./collector
import ./cut { Cut }
import ./edge { checked_node }
import ./envelope
import ./field { prime }
import ./plan as plans
import ./recovery
import ./report
import ./reporter
import ./row { Row }
import ./sparse { SparseSketch }
import ./sums { Slot }
import ./update as updating

pub type Plan = plans.Plan
pub type PlanError = plans.PlanError
pub type NodeCount = plans.NodeCount
pub type Rounds = plans.Rounds
pub type Node = edge.Node
pub type Edge = edge.Edge
pub type UnknownNode = edge.UnknownNode
pub type Update = updating.Update
pub type Recovery = recovery.Recovery
pub type Piece = recovery.Piece
pub type Connection = recovery.Connection
pub type SiteName = report.SiteName
pub type ReportNumber = report.ReportNumber
pub type Position = report.Position
pub type Reporter = reporter.Reporter
pub type EmptySiteName = reporter.EmptySiteName
pub type OutOfNumbers = reporter.OutOfNumbers
pub type Collector = collector.Collector
pub type Answer = answer.Answer
pub type Refusal = answer.Refusal
pub type SiteStatus = collector.SiteStatus
pub type ClashingSites = collector.ClashingSites
pub type Unreadable = envelope.Unreadable
pub type UnreadableSave = envelope.UnreadableSave

// What differs between the plans of two sketches, or two collectors, that couldn't be merged.
pub type Mismatch = seeds | node_counts | rounds

pub Mismatch is Shown {
  fn text(self) -> Text {
    match self {
      :seeds => "the sketches have different seeds"
      :node_counts => "the sketches have different numbers of nodes"
      :rounds => "the sketches have different numbers of rounds"
    }
  }
}

// What a group's sketches show: an edge that leaves it, that there's none, or neither.
pub type Outgoing = found(Edge) | closed | unresolved

// The sketches of all the nodes, for the part of a stream that one site has seen. Two are equal
// if their streams leave every edge with the same count.
pub type Sketch { pub readonly plan: Plan, rows: List<Row> } where rows.size == plan.node_count
  claim every row in @rows { row.fits(@plan.rounds) }

pub Sketch is Equal
Sketch is Bytes

// Returns the sketch of a graph with no edges.
pub fn Sketch.new(plan: Plan) -> Sketch {
  claim result.plan == plan
  claim every slot: Slot { result.sum_at(slot) == 0 }

  Sketch { plan, rows: List.filled(plan.node_count, Row.new()) }
}

// Adds one copy of an edge. A loop from a node to itself changes nothing.
pub fn Sketch.add(edit self, a: Int, b: Int) fails UnknownNode { @apply(:add(a, b)) }

// Removes one copy of an edge. Its addition may come later, or at another site.
pub fn Sketch.remove(edit self, a: Int, b: Int) fails UnknownNode { @apply(:remove(a, b)) }

pub fn Sketch.apply(edit self, update: Update) fails UnknownNode {
  claim @plan == old @plan
  claim fails == not sums.has_known_nodes(update, @plan)
  claim if fails { identical(self, old self) }
  claim if succeeds {
    every slot: Slot {
      @sum_at(slot) == ((old self).sum_at(slot) + sums.share(update, @plan, slot)) % prime
    }
  }

  effect = update.effect(@plan) else return
  Edge { low, high } = effect.edge
  placement = effect.edge.placement(@plan.seed)
  @rows[low].prefetch(placement, @plan.rounds)
  @rows[high].prefetch(placement, @plan.rounds)
  @rows[low].add(effect.sums_for(low), placement, @plan.rounds)
  @rows[high].add(effect.sums_for(high), placement, @plan.rounds)
}

// Applies all the updates, or none if one has an unknown node. This uses every core, and is fastest
// when each node has many updates. It takes about 50 bytes for each update while it runs.
pub fn Sketch.apply_all(edit self, updates: [Update]) fails UnknownNode {
  claim @plan == old @plan
  claim fails == not updates.all(update => sums.has_known_nodes(update, @plan))
  claim if fails { identical(self, old self) }
  claim if succeeds {
    every slot: Slot {
      @sum_at(slot) == ((old self).sum_at(slot) + sums.total(updates, @plan, slot)) % prime
    }
  }

  Batch(updates, @plan).apply_to(edit @rows, @plan)
}

// Makes this the sketch of both streams together. Merging a sketch twice counts its stream twice.
pub fn Sketch.merge(edit self, other: Sketch) fails Mismatch {
  claim @plan == old @plan
  claim fails == (@plan != other.plan)
  claim if fails { identical(self, old self) }
  claim if succeeds {
    every slot: Slot {
      @sum_at(slot) == ((old self).sum_at(slot) + other.sum_at(slot)) % prime
    }
  }

  check_same_plan(@plan, other.plan)
  for node in 0..@plan.node_count { @rows[node].merge(other.rows[node]) }
}

internal fn check_same_plan(ours: Plan, theirs: Plan) fails Mismatch {
  claim fails == (ours != theirs)

  if ours.seed != theirs.seed { fail :seeds }
  if ours.node_count != theirs.node_count { fail :node_counts }
  if ours.rounds != theirs.rounds { fail :rounds }
}

// Adds up the sketches of a group of nodes, to find an edge that has just one of its nodes there.
// A node that's listed twice counts once. The chance of :unresolved is under 0.21 ^ plan.rounds
// plus 2^-64, if the group doesn't depend on the seed and no edge's count is below zero.
pub fn Sketch.edge_leaving(self, group: [Int]) -> Outgoing fails UnknownNode {
  claim fails == not group.all(node => 0 <= node < @plan.node_count)
  claim if succeeds {
    if distinct_nodes(group, @plan) returns nodes { @is_answer(nodes, result) }
  }

  nodes = distinct_nodes(group, @plan)
  for round in 0..@plan.rounds {
    invariant every earlier in 0..round { sums.is_miss(@plan, @rows, nodes, earlier) }

    cut = @cut(nodes, round)
    if cut.is_empty() { return :closed }
    for crossing in cut.decode(@plan, nodes) {
      if crossing.count > 0 { return :found(crossing.edge) }
    }
  }

  :unresolved
}

fn distinct_nodes(group: [Int], plan: Plan) -> List<Node> fails UnknownNode {
  claim fails == not group.all(node => 0 <= node < plan.node_count)
  claim if succeeds {
    every node: Node { result.has(node) == group.has(node) }
  }

  claim if succeeds { result.all_distinct(node => node) }

  Set.of(group.map(node => checked_node(node, plan))).keys()
}

// Returns a spanning forest and the connected pieces. The sketch can go on taking updates.
pub fn Sketch.recover(self) -> Recovery {
  claim result.plan == @plan
  claim every piece in result.pieces { piece.is_resolved == @is_empty(piece.nodes, 0) }
  claim every link in result.forest { sums.is_ever_revealed(@plan, @rows, link) }

  recovery.recover(@plan, @rows)
}

// Returns bytes to save or to send to another site. They end with a checksum.
pub fn Sketch.to_bytes(self) -> List<u8> { envelope.sketch.write(self) }

pub fn Sketch.from_bytes(input: [u8]) -> Sketch fails Unreadable { envelope.sketch.read(input) }

internal fn Sketch.merge_sparse(edit self, other: SparseSketch) {
  proved require other.fits(@plan)
  claim @plan == old @plan
  claim every slot: Slot {
    @sum_at(slot) == ((old self).sum_at(slot) + other.sum_at(slot)) % prime
  }

  other.rows.add_to(edit @rows, @plan)
}

internal fn Sketch.cut(self, group: [Node], round: Size) -> Cut {
  require round < @plan.rounds
  proved require every node in group { node < @plan.node_count }

  Cut.of(@plan, @rows, group, round)
}

// What each answer says of a group's sums. It's only unresolved if all the plan's rounds miss.
spec fn Sketch.is_answer(self, group: [Node], answer: Outgoing) -> Bool {
  match answer {
    :found(found) => any round in 0..@plan.rounds { @reveals(group, round, found) }
    :closed => any round in 0..@plan.rounds { @is_empty(group, round) }
    :unresolved => every round in 0..@plan.rounds { sums.is_miss(@plan, @rows, group, round) }
  }
}

internal spec fn Sketch.group_total(self, group: [Node], index: Int, part: sums.Part) -> Int {
  sums.group_total(@rows, group, index, part)
}

internal spec fn Sketch.group_cell(self, group: [Node], round: Size, level: Size) -> cell.Cell {
  sums.group_cell(@plan, @rows, group, round, level)
}

internal spec fn Sketch.is_empty(self, group: [Node], round: Size) -> Bool {
  sums.is_empty(@plan, @rows, group, round)
}

internal spec fn Sketch.reveals(self, group: [Node], round: Size, link: Edge) -> Bool {
  sums.reveals(@plan, @rows, group, round, link)
}

internal spec fn Sketch.sum_at(self, slot: Slot) -> Int {
  sums.sum_at(@rows, slot.node, slot.index, slot.part)
}

internal proof fn same_sums_are_equal(a: Sketch, b: Sketch) {
  require a.plan == b.plan, every slot: Slot { a.sum_at(slot) == b.sum_at(slot) }
  claim a == b

  prove every node in 0..a.rows.size { a.rows[node] == b.rows[node] } by {
    prove every index: Size { a.rows[node].at(index) == b.rows[node].at(index) } by {
      prove a.sum_at(Slot { node, index, part: :count })
        == b.sum_at(Slot { node, index, part: :count })
      prove a.sum_at(Slot { node, index, part: :ids }) == b.sum_at(Slot { node, index, part: :ids })
      prove a.sum_at(Slot { node, index, part: :fingerprints })
        == b.sum_at(Slot { node, index, part: :fingerprints })
    }
  }
}
