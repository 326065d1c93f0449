# spancover
Picks the cheapest or the fewest spans that cover a target, with a required overlap wherever one
hands over to the next. It names the spans that every cover needs, and if there's no cover, it says
what prevents one. Use it to piece an event together from partial recordings, or to fill a watch
from shifts that have to overlap.

Add it to your project with `stet add DIR local/spancover`, where DIR is this folder.

```stet
import local/spancover { Range, Span }

fn main() {
  spans = [
    Span { start: 0, end: 60, cost: 5 },
    Span { start: 50, end: 100, cost: 4 },
    Span { start: 58, end: 100, cost: 1 },  // Cheaper, but it shares only 2 with the first.
    Span { start: 20, end: 100, cost: 9 },
  ]

  overlap = 5
  match spancover.solve(spans, Range { start: 0, end: 100 }, overlap) {
    :covered(cover) => {
      for pick in cover.picks { Console.print("use span {pick.span} for {pick.portion}") }
      Console.print("cost {cover.cost}, irreplaceable {cover.irreplaceable}")
    }
    :blocked(obstacles) => {
      for obstacle in obstacles { Console.print("{obstacle}") }
    }
  }
}
```
```
use span 0 for 0..55
use span 1 for 55..100
cost 9, irreplaceable [0]
```
demo/main.stet is a longer example, with named recordings and a target that can't be covered.

## The call
`solve(spans, target, overlap, goal = :cheapest)`

- Positions and costs are whole numbers in your own units, such as frames and cents. A range has its
  start and not its end, so 0..50 and 50..100 touch, with an overlap of 0.
- The spans may come in any order and extend past the target. An answer names them by their indexes.
- The goal is `:cheapest` or `:fewest`, and the other measure breaks ties. A span costs the same
  however little of it is used.
- It fails with `InvalidInput` if a span or the target ends before it starts, or if a cost or the
  overlap is negative.

It returns `:covered(cover)`, which has:

| Field | What it holds |
|-|-|
| `picks` | The chosen spans from left to right, each with its `portion` of the target |
| `handovers` | For each two neighbors, `from` and `to`: the range they have `shared`, and its middle, `at`, where one takes over |
| `cost` | The total, as an i128 so that it can't overflow |
| `irreplaceable` | The spans that every cover needs, at any cost, in order of their indexes |

Or it returns `:blocked(obstacles)`, from left to right. Any one of them prevents a cover:

| Obstacle | What it means |
|-|-|
| `:gap(range)` | No span has any of this part of the target, which runs to a span or the target's edge on both sides. |
| `:short_handover(short)` | The span `to` meets `from` and goes on past its end, but what they have `shared` is too short, and no span extends past both ends of it. |

It takes O(n log n) time for n spans, however long the target is. A million spans took about 0.3
seconds and 180 MB.

## From other languages
Build it with `stet release spancover.stet --lib python -o DIR`, or another language in place of
`python`. tests/hosts/ has calls to copy.

In JavaScript, keep positions below 2^53 in size, since `solve` throws rather than round a larger one.
A total cost of 2^53 or more arrives as a bigint.

## What's proved
For every input:
- The portions tile the target exactly, and each lies inside its own span.
- Neighboring picks share at least the required overlap, and hand over in the middle of it.
- The cost is the picks' total, and no other cover is better by your goal or its tiebreak.
- A span is called irreplaceable exactly if the target is blocked once that span is removed. Every
  possible cover picks such a span.
- The answer is `:blocked` only if no cover exists, and then it has at least one obstacle. Each is
  what the table says and prevents a cover. Every position that no span has is in a reported gap,
  and every stretch where a handover is short is reported.
- If you mend every listed obstacle, by adding a span that has the required overlap with what's on
  each side of it (or reaches the target's edge there), you get a cover. If the spans that you add
  leave one of them alone, you're still blocked.
- The obstacles go from left to right and the irreplaceable spans by index, with no repeats.
- `solve` always ends, never panics, and fails on just the input that's listed above. The error
  names a fault that the input really has, and the span that has it.

The claims are on `solve` and in proved.stet, and rules.stet defines their terms.

## What's only tested
- The default goal and the messages have example tests.
- The proofs stop at the code that copies values to and from another language. The scripts in test/
  call `solve` from Python, JavaScript (both as `js` and as `wasm`) and C.
- The running time is only measured, by test/large.stet.
