# Reviews

## 2027-01-09, at 319a398
**No bug found.** Every answer was the one that SPEC.md, README.md and NOTES.md give. But README.md's
advice for a restored site wasn't enough, which is the first point for the owner below.

### What was tried
All of it was from a separate program that imports the package.
- README.md's three examples, which print what it says.
- 91,200 graphs with known pieces (rings, stars, trees, cliques, cubes and random ones, of 2 to 513
  nodes), split among three sites, reported out of order, saved and merged. None came out wrong or
  unresolved.
- Three million altered reports, saves and sketches under good checksums. None caused a panic.
- Plans of 0, 1 and 2^30 nodes, odd site names, and edges with more removals than additions.
- Sizes and times: a sketch of 5.9 GB through its bytes, paths and stars of 400,000 nodes, node
  numbers in strides of 8,192, small reports to a large site, and a million reports in 13 MB.

### For the owner to decide
These follow the rules as written, but could hurt a user. The worst is first, and the plan is
`Plan(6, 7)`.
1. **A restored site can be silently wrong after its full report is counted.** Site "a" adds 0-1 in
   report 1, and is saved. Its empty report 2 is lost, and report 3, which adds 2-3, waits. It's
   restored, and its full report 2 is `:counted`, which is where README.md said to stop. But the old
   report 3 is counted with it. The site adds 4-5 in a new report 3, which is a `:repeat`.
   - The site has 0-1 and 4-5. The collector has 0-1 and 2-3, and its recovery is complete. Nothing
     waits, and the position equals `last_number`, so neither of README.md's checks shows it.
   - It only shows once the site's numbers pass the position. With 1,000 old reports waiting, the
     next 1,000 were repeats. An old full report that arrives late does the same.
   - In 5,000 random restores, that advice left 330 collectors wrong. Going on until a counted full
     report was past all the waiting numbers too left none. Should the collector itself guard
     against this, or is advice enough?
2. **One early report blocks a handover, and both ways out lose something.** South has counted "h"
   adding 0-1, and h's report 2 goes to North, where it waits. The merge is refused. Dropping "h"
   from both loses 0-1, and its full report is then refused for good. Going back to North's earlier
   save also undoes any drop since then: a dropped site's edge came back, and its next report was
   counted. NOTES.md has the open question.
3. **Two sites with one name aren't noticed.** One adds 0-1 and the other 2-3. The second's report 1
   is a repeat, and its report 2 waits. The full report that README.md then asks for is counted, and
   takes out 0-1 with no warning.
4. **Nodes with no edges still cost memory in a sketch and a recovery.** With one edge on 20 million
   nodes, taking a collector's sketch, sending it and recovering it peaked at 3 GB. So a collector on
   2^30 nodes takes reports, but at that rate would need about 160 GB to give an answer.
5. **Two patterns take quadratic time.** Merging one-site collectors into one took 3 s for 20,000,
   and 13 s for 40,000. Taking 80,000 full reports, each behind a waiting change report, took 4 s.
6. **Counts wrap with no warning.** After a sketch of 0-1 is merged into itself 60 times, that edge is
   listed as over-removed. README.md says so.
