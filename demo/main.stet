// Three sites each see part of the changes to a network of 600 machines in three clusters. They
// send their sketches to a coordinator, which works out what's connected without seeing any edge.

import connectivity { Plan, Sketch, Update }

const cluster_size = 200

// Links every two machines in a cluster.
fn cluster_links(cluster: Int) -> List<Update> {
  first = cluster * cluster_size
  var links = List<Update>()
  for a in first..first + cluster_size {
    for b in first..a { links.push(:add(a, b)) }
  }

  links
}

// What a site does: it sketches the updates that it sees, and sends the bytes.
fn site_report(plan: Plan, updates: [Update]) -> List<u8> {
  var sketch = Sketch(plan)
  sketch.apply_all(updates)
  sketch.to_bytes()
}

fn print_pieces(sketch: Sketch) {
  recovery = sketch.recover()
  for piece in recovery.pieces {
    status = if piece.is_resolved { "" } else { ", unresolved" }
    Console.print("  {piece.nodes.size} machines, starting with {piece.nodes[0]}{status}")
  }

  bridges = recovery.forest.filter(edge => edge.low / cluster_size != edge.high / cluster_size)
  for bridge in bridges.sorted_by(edge => edge.low) {
    Console.print("  clusters are joined by {bridge.low}-{bridge.high}")
  }

  Console.print("  machines 0 and 599 are {recovery.connection(0, 599)}")
}

fn main() {
  // The coordinator picks the seed at random, and gives every site the same plan.
  plan = Plan(3 * cluster_size, seed: u64(Random.below(Int.max_value())), error_chance: 1e-9)

  var network = Sketch(plan)
  network.merge(Sketch.from_bytes(site_report(plan, cluster_links(0) + [:add(17, 230)])))
  network.merge(Sketch.from_bytes(site_report(plan, cluster_links(1) + [:add(342, 555)])))
  network.merge(Sketch.from_bytes(site_report(plan, cluster_links(2))))
  Console.print("After 59,702 links are added at three sites:")
  print_pieces(network)

  // A site can remove an edge that another one added.
  network.merge(Sketch.from_bytes(site_report(plan, [:remove(555, 342)])))
  Console.print("After the link 342-555 is removed:")
  print_pieces(network)

  stranger = Sketch(Plan { ..plan, seed: plan.seed + 1 })
  network.merge(stranger) catch mismatch { Console.print("A stranger is refused: {mismatch}") }
}
