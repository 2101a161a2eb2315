# Reviews

## 2027-01-09, at 319a398
**No bug found.** Every answer was the one that SPEC.md, README.md and NOTES.md give. But README.md's
advice for a restored site wasn't enough, which is the first point for the owner below.

### What was tried
All of it was from a separate program that imports the package.
- README.md's three examples, which print what it says.
- 91,200 graphs with known pieces (rings, stars, trees, cliques, cubes and random ones, of 2 to 513
  nodes), split among three sites, reported out of order, saved and merged. None came out wrong or
  unresolved.
- Three million altered reports, saves and sketches under good checksums. None caused a panic.
- Plans of 0, 1 and 2^30 nodes, odd site names, and edges with more removals than additions.
- Sizes and times: a sketch of 5.9 GB through its bytes, paths and stars of 400,000 nodes, node
  numbers in strides of 8,192, small reports to a large site, and a million reports in 13 MB.

### For the owner to decide
These follow the rules as written, but could hurt a user. The worst is first, and the plan is
`Plan(6, 7)`.
1. **A restored site can be silently wrong after its full report is counted.** Site "a" adds 0-1 in
   report 1, and is saved. Its empty report 2 is lost, and report 3, which adds 2-3, waits. It's
   restored, and its full report 2 is `:counted`, which is where README.md said to stop. But the old
   report 3 is counted with it. The site adds 4-5 in a new report 3, which is a `:repeat`.
   - The site has 0-1 and 4-5. The collector has 0-1 and 2-3, and its recovery is complete. Nothing
     waits, and the position equals `last_number`, so neither of README.md's checks shows it.
   - It only shows once the site's numbers pass the position. With 1,000 old reports waiting, the
     next 1,000 were repeats. An old full report that arrives late does the same.
   - In 5,000 random restores, that advice left 330 collectors wrong. Going on until a counted full
     report was past all the waiting numbers too left none. Should the collector itself guard
     against this, or is advice enough?
2. **One early report blocks a handover, and both ways out lose something.** South has counted "h"
   adding 0-1, and h's report 2 goes to North, where it waits. The merge is refused. Dropping "h"
   from both loses 0-1, and its full report is then refused for good. Going back to North's earlier
   save also undoes any drop since then: a dropped site's edge came back, and its next report was
   counted. NOTES.md has the open question.
3. **Two sites with one name aren't noticed.** One adds 0-1 and the other 2-3. The second's report 1
   is a repeat, and its report 2 waits. The full report that README.md then asks for is counted, and
   takes out 0-1 with no warning.
4. **Nodes with no edges still cost memory in a sketch and a recovery.** With one edge on 20 million
   nodes, taking a collector's sketch, sending it and recovering it peaked at 3 GB. So a collector on
   2^30 nodes takes reports, but at that rate would need about 160 GB to give an answer.
5. **Two patterns take quadratic time.** Merging one-site collectors into one took 3 s for 20,000,
   and 13 s for 40,000. Taking 80,000 full reports, each behind a waiting change report, took 4 s.
6. **Counts wrap with no warning.** After a sketch of 0-1 is merged into itself 60 times, that edge is
   listed as over-removed. README.md says so.

## 2027-01-09, a second review, at cede163
**No bug found.** This one looked where the first didn't, and mostly at the gaps that README.md and
NOTES.md name. README.md's new advice for a restored site works, but is costly (point 2).

### What was tried
All of it was in native builds of programs that import the package.
- Old versions. The earliest sketches (260f049), and the reports and saves from before
  collectors could merge (bb66507), have the same bytes as today's for the same streams.
- The stated chances, with few rounds, on cuts of 1 to 200 edges and rings of 2 to 1,000 nodes. The
  tightest is a cut of two edges, which a round missed for 20.8% of 4 million seeds, against 21%.
- Batches on several cores at once, in tasks and in a canceled task, reversed and of 64 sizes. The
  reports and sketches had the same bytes as with one update at a time.
- 9,924 reports, saves and sketches that were cut short, zeroed, padded, joined together or given to
  the wrong reader. All were refused.
- Sizes and times: a report and a save with 20 million touched nodes, 100,000 reports in reverse,
  300,000 sites listed and dropped, tiny batches on a million nodes, and 500,000 over-removed edges.

### For the owner to decide
These follow the rules as written, but could hurt a user. The worst is first.
1. **Dropping a site can cancel another site's edge, with no warning.** On `Plan(6, 7)`, "a" adds
   0-1, "b" removes it, and "c" adds it again. Once "a" is dropped, b's removal cancels c's addition.
   0 and 1 are `:separate`, every piece is resolved, and `over_removed` is empty.
   - Removals that are left with nothing to cancel hide real edges instead. A tree of 1,000 nodes
     with 100 of them was unresolved for 33 of 50 seeds, and with 1,000 for all 50.
   - README.md offers a drop as the way past a clash, and doesn't link it to either. Should it?
2. **README.md's advice for a restored site sends a full report for each number that was lost.** A
   site with 100,000 additions on 1,000 nodes reports once a second, and is restored from a save
   that's an hour old. Following the advice took 3,601 full reports, 20.7 GB and 32 s, so a day would
   be about 500 GB. Cutting change reports and throwing them away until `last_number` reached the
   position, and then sending one full report, took 9 ms. It left an equal collector and reporter.
   Should README.md advise that, or a reporter be able to skip to a number?
3. **Anyone who has read one report can make the answers false,** since it shows the seed. README.md
   says to keep that secret, and this is how little it takes.
   - Without forging anything: on `Plan(2048, 7)`, a 13 s search found 16 edges between the odd and
     the even nodes whose sums cancel. With each side a star, and those edges' ends on each side
     linked to each other, the graph is connected. Its recovery is complete, with two pieces, and
     says `:separate` of 34 and 473, which share an edge. With the seed 8 it's right.
   - With the plan and a site's name: an empty full report of 48 bytes, numbered 1,000,001, took out
     that site's edges. The site's own next full report was a `:repeat`.
4. **Removing the forest's edges and recovering again soon stops working.** That's the usual way to
   find several spanning trees that share no edge. On a clique of 500 nodes, all 20 seeds were
   unresolved after 30 to 34 forests, with over 100,000 edges left. The marks do warn of it, and
   README.md says that the limits don't cover such a stream, but not that it fails every time.
5. **A site's burst keeps some of its room after its edges are removed.** Sites that each added 20,000
   edges and removed all but one took 1 MB each in the collector, and 3 KB in its save. After a burst
   of 3 million, merging a collector whose save is 237 bytes took 2 ms.
