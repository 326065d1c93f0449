# spancover
This Stet package picks the cheapest or the fewest spans that cover a target range, with a required
overlap wherever one hands over to the next. Use it to piece an event together from partial
recordings, or to fill a watch from shifts that have to overlap. It also names the spans that every
cover needs. If there's no cover, it says what prevents one, or salvages all that there is.

It's [proved](#whats-proved) that an answer fits together as you asked, and that no other is better
by your goal. A few things are [only tested](#whats-only-tested), such as calls from other
languages.

## A first cover
In an empty folder, create a program and add the package to it. Replace DIR with the path of the
folder that holds this README.

```sh
stet new . tool empty
stet add DIR local/spancover
```

Replace src/main.stet with this program. It has four spans to choose from, and asks for the cheapest
cover of 0..100 in which each overlaps the next by at least 5.

```stet
import local/spancover { Range, Span }

fn main() {
  spans = [
    Span { start: 0, end: 60, cost: 5 },
    Span { start: 50, end: 100, cost: 4 },
    Span { start: 58, end: 100, cost: 1 },  // Cheaper, but it shares only 2 with the first.
    Span { start: 20, end: 100, cost: 9 },
  ]

  overlap = 5
  match spancover.solve(spans, Range { start: 0, end: 100 }, overlap) {
    :covered(cover) => {
      for pick in cover.picks { Console.print("use span {pick.span} for {pick.portion}") }
      Console.print("cost {cover.cost}, irreplaceable {cover.irreplaceable}")
    }
    :blocked(obstacles) => {
      for obstacle in obstacles { Console.print("{obstacle}") }
    }
  }
}
```

Run it with `stet run`, and it prints:

```
use span 0 for 0..55
use span 1 for 55..100
cost 9, irreplaceable [0]
```

Spans 0 and 1 share 50..60, so one hands over to the other in the middle, at 55. Span 0 is
irreplaceable, since no other has the start of the target.

The two examples below are whole programs too, and run in the same way. For a longer one, with named
recordings, a step and a salvage, run `stet run demo/main.stet` in this package's folder.

## Which call to use
- Use `solve` when only a full cover will do, as with a watch that can't be left empty. If there's
  none, it picks nothing, and tells you what's in the way. What you go and find has to
  [reach past that](#mending-an-obstacle), to make the overlap.
- Use `salvage` when you have to make do with what there is, as with an event whose lost moments
  can't be found. It always picks, so look at its `gaps` and `cuts` to see what you're putting up
  with. If there's a full cover, it gives you the same one as `solve`.

## solve
`solve(spans, target, overlap, goal = :cheapest, step = 1)`

- Positions and costs are whole numbers in your own units, such as frames and cents. A range has its
  start and not its end, so 0..50 and 50..100 touch, with an overlap of 0.
- The spans may come in any order and extend past the target. An answer names them by their indexes.
- The goal is `:cheapest` or `:fewest`, and the other measure breaks ties. A span costs the same
  however little of it is used.
- The step moves handovers to whole frames, as [Giving a step](#giving-a-step) shows.
- It fails with `InvalidInput` if a span or the target ends before it starts, if a cost or the
  overlap is negative, or if the step is below 1. A cost of zero is fine.

If there's a cover, it returns `:covered(cover)`, which has these fields:

| Field | What it holds |
|-|-|
| `picks` | The chosen spans from left to right, each with its `portion` of the target |
| `handovers` | For each two neighbors, `from` and `to`: the range they have `shared`, and `at`, where one takes over. That's its middle, unless a step moves it |
| `cost` | The total, as an i128 so that it can't overflow |
| `irreplaceable` | The spans that every cover needs, at any cost, in order of their indexes |

Otherwise it returns `:blocked(obstacles)`, which names no irreplaceable spans. The obstacles go
from left to right, and any one of them prevents a cover:

| Obstacle | What it means |
|-|-|
| `:gap(range)` | No span has any of this part of the target, which runs to a span or the target's edge on both sides. |
| `:short_handover(short)` | The span `to` starts after `from`, meets it and goes on past its end, but what they have `shared` is too short, and no span extends past both ends of it. It lies inside the target, and touches neither edge. |

### Mending an obstacle
**Finding just what was reported isn't enough,** since the new span needs its overlaps too. It has
to reach `overlap` into what's on each side, though it needn't go past the target's edges:

| To mend | Add a span that has at least | With an overlap of 5 |
|-|-|-|
| A gap | From `range.start - overlap` to `range.end + overlap` | The gap 60..80 takes 55..85 |
| A short handover | From `shared.end - overlap` to `shared.start + overlap` | One that shares 28..30 takes 25..33 |

If you add just 60..80, you're blocked again, by short handovers at 60 and 80.

## salvage
`salvage(spans, target, overlap, goal = :cheapest, step = 1)`

It takes and refuses the same input as `solve`, and is never blocked. It keeps every position of the
target that any span has, whatever that costs. Where two picks meet and their spans share less than
the overlap, that's a *cut*: a hard join. It makes as few cuts as it can, and only then does the
goal decide. No overlap is required at a gap's edges, and a gap isn't a cut.

```stet
import local/spancover { Range, Span }

fn main() {
  spans = [
    Span { start: 0, end: 50, cost: 2 },
    Span { start: 48, end: 52, cost: 70 },
    Span { start: 60, end: 63, cost: 1 },
  ]

  salvaged = spancover.salvage(spans, Range { start: 0, end: 100 }, 5)
  for pick in salvaged.picks { Console.print("use span {pick.span} for {pick.portion}") }
  for cut in salvaged.cuts { Console.print("cut at {cut.at}, sharing only {cut.shared}") }
  for gap in salvaged.gaps { Console.print("lost {gap}") }
}
```
```
use span 0 for 0..49
use span 1 for 49..52
use span 2 for 60..63
cut at 49, sharing only 48..50
lost 52..60
lost 63..100
```

It returns a `Salvaged`, which has these fields:

| Field | What it holds |
|-|-|
| `picks` | The chosen spans from left to right, each with its `portion` of the target |
| `handovers` | The joins that have the required overlap, from left to right. There's none at a cut or a gap, so match them to picks by `from` and `to`, and not by their places in the lists |
| `cuts` | The joins that don't, from left to right, with the same fields. `shared` is empty if the two spans only touch |
| `gaps` | The ranges that no span has, each one whole, from left to right |
| `cost` | The total, as an i128 |
| `irreplaceable` | The spans without which a recorded position would be lost, or more cuts would be needed, in order of their indexes |

## Giving a step
Film at 25 frames a second can only be switched every 40 milliseconds. Give either call that as its
`step`, and each join, whether a handover or a cut, moves from the middle of what its spans share to
the nearest multiple of 40. The portions on its two sides follow it.

```stet
import local/spancover { Range, Span }

fn main() {
  spans = [Span { start: 0, end: 6000, cost: 1 }, Span { start: 4040, end: 10_000, cost: 1 }]
  film = Range { start: 0, end: 10_000 }

  for step in [1, 40] {
    salvaged = spancover.salvage(spans, film, 1000, step: step)
    Console.print("step {step}: {salvaged.picks.map(pick => pick.portion)}")
  }
}
```
```
step 1: [0..5020, 5020..10000]
step 40: [0..5000, 5000..10000]
```

These rules settle where each join falls:
1. A join's first choice is the multiple that's nearest to its middle, of those that its spans
   share, or the earlier of two that are equally near. Multiples are counted from position 0, in
   both directions, so a step of 1 leaves every join in its middle. Both ends of `shared` count, so
   a join may land where there's no room for a crossfade on one side.
2. Two joins can't have the same multiple, since the pick between them would have no portion. The
   one whose middle is nearer gets it, or the later of two that are equally near.
3. A join that loses its first choice has a second: the next multiple on the other side of its
   middle. Its spans have to share that, and it has to lie strictly between the joins on each side,
   taken where they fall before any second choices. Rule 2 settles second choices too. With 0..54,
   44..55 and 45..100, an overlap of 10 and a step of 5, the middles are 49 and 50, and the
   handovers are at 45 and 50.
4. A join stays in its middle if it gets neither choice, or if its spans share no multiple, since
   moving would then give one of them positions that it doesn't have.

Here is what you can expect as a result:
- The step plays no part in choosing. The picked spans, the cost, the shared stretches, which joins
  are cuts, the gaps and the irreplaceable spans are the same as with no step. So is whether you're
  blocked, and by what. The target's ends and a gap's edges aren't joins, and stay where they are.
- If all your spans start and end on multiples, every join lands on one. If they don't, **a join may
  stay in the middle.** The answer doesn't list those, so look for any whose `at` isn't a multiple.
- No join is left off the step if moving it alone to a multiple would keep every portion inside its
  own span, and none empty.
- **A join that gets its first choice never moves to make room,** even if that would put more joins
  on the step. With 0..53, 41..60 and 42..100, an overlap of 12 and a step of 10, the handovers are
  at 47 and 50, though 50 and 60 would do.

## Speed and memory
Both calls take O(n log n) time for n spans, however long the target is, however many gaps and cuts
it has, and however many joins crowd together.

**Called from Stet,** in a native build, a million spans took about a second or less in most shapes,
and up to about 300 MB. In the slowest shapes found, `solve` took 2 seconds and `salvage` took 4.5.

**A caller in another language can need several times that memory.** Each row below is one `salvage`
of a million spans, 10i..10i+12 at 3 each, over 0..10,000,000 with an overlap of 3. Every span is
picked and every join is a cut, which took the most memory of the shapes tried. The memory is the
whole process's peak, counting the caller's own list, with a release on x86-64 Linux.

| Caller | `--lib` | Memory | Seconds |
|-|-|-:|-:|
| C, Rust | `c`, `rust` | 300 MB | 0.3 |
| Go | `go` | 460 MB | 0.6 |
| Python 3.11 | `python` | 890 MB | 3.2 |
| JavaScript, in node 22 | `wasm` | 680 MB | 0.9 |
| JavaScript, in node 22 | `js` | 1,020 MB | 1.9 |

**For large inputs in JavaScript, use the `wasm` build,** which has the same calls as `js`.

These are measurements and not limits, so leave room when you size a machine. In another trial, `js`
took 1.3 GB and 9 seconds for a million spans, and a second call with four million ran node out of
memory, where `wasm` managed eight million.

## From other languages
Build it with `stet release spancover.stet --lib python -o DIR`, or another language in place of
`python`. tests/hosts/ has calls to copy.

The step comes after the goal, as in Python's `solve(spans, target, 5, step=40)` or JavaScript's
`solve(spans, target, 5, "cheapest", 40)`. C, Rust and Go have no optional arguments, so pass 1
there if you don't want one.

In JavaScript, a position or a cost arrives as a number if it's within ±(2^53 - 1), and as a bigint
if it isn't, so nothing is ever rounded. You can pass a bigint for any position, cost, overlap
or step, and have to beyond that range.

### Two slips that cost more than the call
- **In C and C++, a goal that doesn't exist ends your whole process.** A number such as 40 compiles
  in the goal's place, so it's enough to swap the goal and the step. Pass `spancover_Goal_cheapest`
  or `spancover_Goal_fewest`, or make the call inside the header's `spancover_TRY`, which gives you
  a status instead. In Python, JavaScript and Go only that call fails, if it compiles at all, and in
  Rust it never compiles.
- **In JavaScript, once a call has been cut off, every later call throws `Aborted`,** however small
  it is, until you load the module afresh. A timeout from node's `vm` does that, in both `js` and
  `wasm`. To limit a call's time, run it in a worker, and end the worker. In Python, calls still
  work after a signal has interrupted one.

Neither has been tried from Swift or Kotlin.

## What's proved
These hold for every input:
- Each call always ends and never panics.
- It refuses just the input that's listed under [solve](#solve). The error names a fault that the
  input really has, and if that's in a span, which one.

These hold when `solve` returns a cover:
- The portions tile the target exactly, and each lies inside its own span.
- The spans of neighboring picks share at least the required overlap, and a handover is listed where
  their portions meet.
- The cost is the picks' total, and no other cover is better by your goal or its tiebreak.
- A span is called irreplaceable exactly if removing it blocks the target, so every possible cover
  picks it. Those spans are listed in order, with no repeats.

These hold when it returns `:blocked`:
- No cover exists, and at least one obstacle is listed. Each is a real gap or short handover, as
  the table of obstacles describes them. A gap is never reported in pieces.
- None is left out. Every position that no span has is in a listed gap, and every short handover is
  listed, by one of the pairs of spans that share that stretch.
- They go from left to right, and no stretch is listed twice.
- If you mend them all, as [Mending an obstacle](#mending-an-obstacle) says, you get a cover.
- You can't ignore any. A gap still blocks you if you add nothing in it. So does a short handover,
  if you add no span that extends past both its ends.

These hold when `salvage` returns:
- Each position of the target is either in exactly one portion, whose span has it, or in one listed
  gap, which no span has any of. Portions are never empty and stay within the target. Gaps are
  whole.
- Wherever two portions meet, and nowhere else, it lists a join. That's a handover if their spans
  share the required overlap, and a cut if they don't.
- The cost is the picks' total. No other salvage has fewer cuts, and none with as few is better by
  your goal or its tiebreak.
- Each list is in order, with no repeats.
- If `solve` gives a cover, the picks, handovers, cost and irreplaceable spans are the very same,
  and there are no cuts and no gaps.

Both calls are also proved to follow the four rules under [Giving a step](#giving-a-step), and to do
all that it tells you to expect.

The claims are on the two calls and in proved.stet. Their terms are defined there, in rules.stet and
in rules/, and share no code with the solver. The proofs are about the Stet source, and assume that
memory doesn't run out. They don't cover [those two slips](#two-slips-that-cost-more-than-the-call).

To rely on them, put a claim such as `claim never panics` or `claim terminates` on your own function
that calls the package. Stet refuses that call under a `must not panic` or `must terminate` line of
yours, since it doesn't use a package's claims for those.

## What's only tested
- It isn't proved which spans are irreplaceable in a salvage that has cuts or gaps. A test removes
  each span in turn, and sees whether a position is lost or more cuts are needed.
- No proof can show that the claims' terms mean what the spec does. So tests/solve_model.tests,
  tests/salvage_model.tests and tests/step_model.tests compare the answers with slow models that use
  none of those terms.
- Examples check the default goal and step, the messages, and which of several faults is named.
- The code that copies values to and from another language isn't proved. The scripts in test/ make
  both calls from Python, C, Rust, Go and JavaScript, built as `js` and as `wasm`. No test calls
  them from Swift or Kotlin.
- The running time is measured by test/large.stet, on a million spans. Memory, and the time from
  other languages, were measured by hand.

To check all this yourself, run `stet prove --thorough` and then `stet test --thorough --scripts` in
this package's folder. That also runs the three examples on this page.
