# Notes

## Open questions about the spec
- **What does removing an edge that was never added mean?** A site can't refuse it, because another
  site may have the addition. So each edge has a count, additions minus removals, and is in the graph
  while that's above zero. An edge whose count is still below zero at recovery joins nothing. It's
  reported if it's decoded, and the two pieces that it lies between are unresolved.
- **Is an edge that's added twice gone after one removal?** No. Sums can't tell a repeat from a first
  addition, so it takes two removals.
- **What does the stated chance of error cover?** Both a piece that's left unresolved and an answer
  that's wrong, over the choice of seed, for a stream that doesn't depend on the seed.

## Rules that must always hold
1. Adding an edge and removing it leaves the sketch exactly as it was.
2. Merging sketches gives exactly the sketch of the combined stream, in any order.
3. Sketches with different seeds or sizes are never mixed, and a refused call changes nothing.
4. The edges inside a group cancel, so an edge that's revealed is in the graph and leaves the group.
5. The forest has only edges of the graph, has no cycle, and spans exactly the pieces that are returned.
6. A piece that may have an edge leaving it is marked unresolved, and never passed off as complete.
7. Recovery goes wrong no more often than the stated chance.
