# Notes

## Open questions about the spec
- **What does removing an edge that was never added mean?** A site can't refuse it, because another
  site may have the addition. So each edge has a count, additions minus removals, and is in the graph
  while that's above zero. An edge whose count is still below zero at recovery joins nothing. It's
  reported if it's decoded, and the two pieces that it lies between are unresolved.
- **Is an edge that's added twice gone after one removal?** No. Sums can't tell a repeat from a first
  addition, so it takes two removals.
- **What does the stated chance of error cover?** Both a piece that's left unresolved and an answer
  that's wrong, over the choice of seed, for a stream that doesn't depend on the seed and leaves no
  edge's count below zero.
- **Should a merge that would overflow an edge's count be refused?** It isn't. Counts are kept
  modulo 2^61 - 1, so one of 2^60 reads as below zero, and one of 2^61 - 1 as no edge at all. No
  stream is that long, but 60 merges of a sketch into itself are. Sums can't show it. Keeping a
  total of the updates could, but then removing an edge wouldn't restore the sketch exactly.
- **Are the sites trusted?** Yes. Bytes that break a sketch's shape are refused, but a site that
  forges its sums can make a recovery say anything, and the bytes show the seed to whoever reads
  them. The alternative is to sign and encrypt them, which is left to the program that sends them.

## Rules that must always hold
1. Adding an edge and removing it leaves the sketch exactly as it was.
2. Merging sketches gives exactly the sketch of the combined stream, in any order.
3. Sketches with different seeds or sizes are never mixed, and a refused call changes nothing.
4. The edges inside a group cancel, so an edge that's revealed is in the graph and leaves the group.
5. The forest has only edges of the graph, has no cycle, and spans exactly the pieces that are returned.
6. A piece that may have an edge leaving it is marked unresolved, and never passed off as complete.
7. Recovery goes wrong no more often than the stated chance.

## Other rules that a user would notice
- A loop from a node to itself is accepted, and changes nothing.
- The nodes are numbered from 0, and their number is fixed by the plan. It can be up to 2^30, since an
  edge's two numbers share one sum of 61 bits.
- Pieces are in order of their lowest nodes, and each lists its nodes in ascending order. A node with
  no edges is a piece by itself.
- Equal sketches give the same bytes and the same recovery, so trying again resolves nothing more.
  That takes the stream again, with another seed or more rounds.
- A node that's listed twice in `edge_leaving` counts once, and an empty group is closed.
