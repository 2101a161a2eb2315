# Notes

## Rules that must always hold
1. Adding an edge and removing it leaves the sketch exactly as it was.
2. Merging sketches gives exactly the sketch of the combined stream, in any order.
3. A refused call, or a refused or repeated report, changes nothing. Sketches or collectors with
   different seeds or sizes are never mixed, even if they're empty, and no bytes crash the program
   that reads them.
4. The edges inside a group cancel, so an edge that's revealed is in the graph and leaves the group.
   The forest has only edges of the graph, has no cycle, and spans exactly the pieces that are
   returned.
5. A piece that may have an edge leaving it is marked unresolved, and never passed off as complete.
6. Recovery goes wrong no more often than the stated chance.
7. However reports are repeated, reordered or lost, a collector's sketch is exactly that of each
   listed site's updates up to its position, each counted once. A change report is only counted if
   it has the next number, and followed the same updates that were counted for its site.
8. Once a restored site's full report is counted under a number above all that it ever used, no
   report from before the restore changes the collector.
9. Dropping a site takes out exactly what was counted for it, and bars its name for good.
10. A reporter or a collector that's saved and read back carries on as if it had never stopped.
11. Merging collectors gives the sites and barred names of both, and the merge of their sketches,
    apart from waiting reports that it counts. It never counts an update twice, loses a counted one
    or changes the collector that's merged in. Each site carries on as it would have, with no full
    report.
12. Reports hold sums, and never a list of edges, and each cost follows what's touched or held now.
    - A change report's size and the time to take it in follow the nodes that were touched, and not
      the plan's node count.
    - A full report's time doesn't grow with the reports that it leaves waiting, or with how far
      its number jumps.
    - The time to merge collectors follows what's taken over, and not the plan's node count or the
      sites that are left alone.
    - A site's memory, in a collector or a reporter, follows the nodes and the waiting reports that
      it holds now. It doesn't follow the plan's node count, the number of reports counted or the
      most that it has ever held.

## Other rules that a user would notice
- The nodes are numbered from 0, and their number is fixed by the plan. It can be up to 2^30, since an
  edge's two numbers share one sum of 61 bits.
- A loop from a node to itself is accepted, and changes nothing.
- Removing an edge that was never added isn't refused, since another site may have the addition.
- A merge that overflows an edge's count isn't refused. Counts are kept modulo 2^61 - 1, so one of
  2^60 reads as below zero, and one of 2^61 - 1 as no edge at all.
- Pieces are in order of their lowest nodes, and each lists its nodes in ascending order. A node with
  no edges is a piece by itself.
- Equal sketches give the same bytes and the same recovery, so trying again resolves nothing more.
  That takes the stream again, with another seed or more rounds.
- A node that's listed twice in `edge_leaving` counts once, and an empty group is closed.
- Sites' names are compared and ordered by their UTF-8 bytes, so "B" isn't "b", and comes before "a".
- Bytes that don't start with a report's four-byte tag aren't a report, even if damage is the cause.
  A dropped site's report that has another plan is refused for its plan.
- A change report followed "the same updates" if they leave every edge with the same count, since
  that's all that sums show. So a restored site that repeats its updates in another order, or splits
  them differently between its reports, carries on without a full report.
- A report's bytes don't depend on the order of its updates, or on how they were batched.
