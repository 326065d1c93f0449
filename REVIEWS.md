# Reviews
The owner has decided all eight cases below. Case 2 is fixed, cases 1, 3, 5 and 6 are as intended,
and README.md now warns of cases 4, 7 and 8.

## 2027-01-08, at 82931bf
**No bug found.**

### What I tried
- 240,000 drawn puzzles through the Python release, against a slow model of my own. It checked the
  portions, joins, cuts, gaps and cost under both goals, and found the irreplaceable spans by
  removing each in turn. The puzzles had ties, repeated and empty spans, free spans, steps from 1 to
  2^63 - 1, and positions around 2^31, 2^53 and both ends of 64 bits. All agreed.
- Both calls on the same puzzles from js and wasm, as builds and as releases, and from four
  goroutines at once in Go (salvages and blocked answers). All gave Python's exact answers.
- 300 chains of up to 2,000 free spans, each hidden among dearer ones. All were found.
- A million spans in eight or nine shapes, from Python, js and wasm. The slowest call took about
  5 seconds. With a million picks, Python takes about 3.5, where test/large.stet takes under 0.5.
- Wrong arguments from Python and JavaScript, such as a step in the goal's place, fractions, and
  numbers past 64 bits. They were refused. Thousands of repeated calls and refusals leaked nothing.
- The README's three examples from a new project, the demo, and the C and Rust scripts.
- Not tried: calls from Swift and Kotlin, for want of their compilers. Both packages build.

### For the owner to decide
Each of these is as README.md or NOTES.md says, but could hurt a user. The target is 0..100.
1. **A join can stay off the step with no warning.** With spans 0..47 and 43..100, overlap 2 and
   step 10, the handover is at 45, since they share no multiple. An editor who doesn't check each
   `at` gets a join in the middle of a frame. Should the answer list such joins?
2. **It can stay off the step though a multiple is free.** With spans 0..54, 44..55 and 45..100,
   overlap 10 and step 5, the handovers are at 49 and 50. At 45 and 50, both would be on the step,
   and every portion would still be inside its span. This and the first are open in NOTES.md.
3. **A step can move a handover to the very end of what's shared.** With spans 0..60 and 50..100,
   overlap 10 and step 20, the handover goes from 55 to 60, where span 0 ends. They still share 10,
   but there's no room for a crossfade that's centered on `at`.
4. **Filling just a reported gap doesn't give a cover.** With spans 0..60 and 80..100 and overlap 5,
   the gap is 60..80. Add a span of 60..80, and it's blocked again, by short handovers at 60 and 80.
   It takes 55..85, which only the README's section on proofs explains.

## 2027-01-08, at bbb19a3, where the first review didn't look
**No bug found.**

### What I tried
- A salvage's irreplaceable spans, which aren't proved, through the C release. A slow model of my
  own checked them, the cost, the number of cuts and how much was lost. All 66 million cases agreed:
  - every set of spans in 0..6, at overlaps up to 6
  - every choice of up to five spans in -1..8 for the target 0..7, with repeats, at overlaps up to 7
  - every set of up to eight spans of length 2 to 4 in 0..12, at overlaps up to 3
  - 10,000 drawn crowds, of up to hundreds of spans, most of which needed cuts
- A million spans in orders meant to slow the sort, one of them built by an adversary against it.
  Each took under a second. test/large.stet is within the README's times, and takes 283 MB.
- From Python: generators, dicts, look-alike tuples, pickled answers, a process pool, forks during
  calls, small stacks, Ctrl-C, and limits on time and memory. Each gave the right answer or an
  error, and later calls worked.
- From js and wasm: proxies, getters, holes, -0, another realm's arrays, and edits to an answer.
  From Go and C: no spans, and a goal that doesn't exist. None gave a wrong answer, and valgrind
  found nothing in the valid C calls.
- The README's advice on relying on the proofs, from a new project. It works as written, and
  `stet prove deps` passes there, though `stet add` leaves out proofs/found/.
- Not tried: Swift, Kotlin, TypeScript's checker and numpy, none of which is installed.

### For the owner to decide
These follow the first review's four, and the target is again 0..100.

5. **A cheap span can meet the overlap in name only.** With overlap 10, and spans 0..54, 44..55 and
   45..100 at 1 each, the handovers are at 49 and 50, sharing 44..54 and 45..55. Each has its 10, as
   NOTES.md allows, but the two crossfades would run at once. Adding 40..100 at 5, which would give
   one clean handover, changes nothing. Should a caller be able to keep handovers apart?
6. **A salvage pays any price for one position, or for one cut fewer.** With overlap 5, and spans
   0..54 and 45..99 at 1 and 0..100 at 1,000,000, it pays 1,000,000 to keep 99..100. The README says
   so, but nothing in the answer shows that a cost of 2 would have kept the rest.
7. **JavaScript needs much more memory, and the README only says that it's slower.** Salvaging a
   million spans that all meet in cuts took 9 seconds and 1.3 GB as `js`, and 3 seconds and 0.7 GB
   as `wasm`, counting the caller's own list. With four million, `js` took a minute, and a second
   call ended node for want of memory, while `wasm` managed eight million. Should the README
   recommend `wasm` for large inputs?
8. **Two mistakes by a host cost more than the call.** Both come from Stet's bindings, and say what
   went wrong. In C, a goal that doesn't exist, such as a step of 40 in its place, compiles and then
   aborts the process. In node, once a `vm` timeout has cut a call off, every later call throws
   `Aborted`, in both `js` and `wasm`.
