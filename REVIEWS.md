# Reviews

## 2027-01-08, at 82931bf
**No bug found.**

### What I tried
- 240,000 drawn puzzles through the Python release, against a slow model of my own. It checked the
  portions, joins, cuts, gaps and cost under both goals, and found the irreplaceable spans by
  removing each in turn. The puzzles had ties, repeated and empty spans, free spans, steps from 1 to
  2^63 - 1, and positions around 2^31, 2^53 and both ends of 64 bits. All agreed.
- Both calls on the same puzzles from js and wasm, as builds and as releases, and from four
  goroutines at once in Go (salvages and blocked answers). All gave Python's exact answers.
- 300 chains of up to 2,000 free spans, each hidden among dearer ones. All were found.
- A million spans in eight or nine shapes, from Python, js and wasm. The slowest call took about
  5 seconds. With a million picks, Python takes about 3.5, where test/large.stet takes under 0.5.
- Wrong arguments from Python and JavaScript, such as a step in the goal's place, fractions, and
  numbers past 64 bits. They were refused. Thousands of repeated calls and refusals leaked nothing.
- The README's three examples from a new project, the demo, and the C and Rust scripts.
- Not tried: calls from Swift and Kotlin, for want of their compilers. Both packages build.

### For the owner to decide
Each of these is as README.md or NOTES.md says, but could hurt a user. The target is 0..100.
1. **A join can stay off the step with no warning.** With spans 0..47 and 43..100, overlap 2 and
   step 10, the handover is at 45, since they share no multiple. An editor who doesn't check each
   `at` gets a join in the middle of a frame. Should the answer list such joins?
2. **It can stay off the step though a multiple is free.** With spans 0..54, 44..55 and 45..100,
   overlap 10 and step 5, the handovers are at 49 and 50. At 45 and 50, both would be on the step,
   and every portion would still be inside its span. This and the first are open in NOTES.md.
3. **A step can move a handover to the very end of what's shared.** With spans 0..60 and 50..100,
   overlap 10 and step 20, the handover goes from 55 to 60, where span 0 ends. They still share 10,
   but there's no room for a crossfade that's centered on `at`.
4. **Filling just a reported gap doesn't give a cover.** With spans 0..60 and 80..100 and overlap 5,
   the gap is 60..80. Add a span of 60..80, and it's blocked again, by short handovers at 60 and 80.
   It takes 55..85, which only the README's section on proofs explains.
