# Notes

## Open questions about the spec
None.

## Rules that must always hold
When I ask for a cover:
1. Every moment of my target is assigned to exactly one chosen span, and that span really has it.
2. At every handover, the two spans overlap by at least as much as I asked for.
3. No other cover is cheaper than the one I get, or has fewer spans if I asked for the fewest.
4. A span is called irreplaceable exactly when I couldn't cover the target without it.
5. I'm told that there's no cover only when there is none.
6. Each gap or handover that's reported really prevents a cover, and none goes unreported.
7. Once I've mended all that was reported, I get a cover.

When I ask for a salvage:

8. It loses nothing that was recorded. Every moment of my target is either in exactly one portion,
   whose span really has it, or in a listed gap, which no span has any of.
9. Every join that isn't listed as a cut has the overlap that I asked for. No other salvage has
   fewer cuts, and none with as few is better by my goal.
10. If a full cover exists, I get the very same picks, handovers, cost and irreplaceable spans as
    when I ask for a cover, with no cuts and no gaps.
11. A span is called irreplaceable exactly when, without it, some recorded moment of my target would
    be lost, or more cuts would be needed.

When I give either call a step:

12. A join that the step moves lands on a multiple of the step.
13. The step never changes which spans I order or what I pay, or whether I get a cover. Nor does it
    change the shared stretches, which joins are cuts, the gaps, the irreplaceable spans or a
    blocked answer.
14. With a step of 1, or none given, every join is at its middle.
15. No join is left off the step if moving it alone to a multiple would keep every portion inside
    its own span, and none empty.
16. A join that gets its nearest multiple stays there. It never moves to make room for another.

## Other rules
- A join is a handover or a cut. Its middle is that of the stretch that the two spans share, rounded
  down, which leaves the most room on both sides for a crossfade. The required overlap is the length
  of that whole stretch, and not a margin on each side of the point.
- A join moves from its middle to the nearest multiple of the step in the shared stretch, whose two
  ends count. Of two that are equally near, it takes the earlier. If there's none, it stays.
  Multiples are counted from 0, in both directions. The target's ends and a gap's edges never move.
- If several joins would move to the same multiple, the one whose middle is nearest gets it. Of two
  that are equally near, it's the later join, which then moves earlier.
- A join that loses its nearest multiple has a second choice: the next multiple on the other side of
  its middle. Its spans have to share that, and it has to lie strictly between the joins on each
  side, taken where they fall before any second choice. Two joins that could move to the same second
  choice settle it as they would a first.
- A join that gets neither choice stays in its middle, and the answer has no list of such joins.
- Both calls refuse a step below 1, even for an empty target, and before any other fault.
- Two handovers may use the same stretch. With an overlap of 10, the spans 0..54, 44..55 and 45..100
  are a cover, in which the middle one gets just 49..50. A portion is never empty.
- A blocked answer names no irreplaceable spans.
- Both calls refuse a negative cost. A cost of zero is fine.
- An empty target is covered or salvaged by no spans, at no cost. An empty span is allowed, and
  never picked.
- Overlap is required only between picks that meet, and not at the target's two ends or a gap's. So
  one span can cover a target that's shorter than the overlap. A gap isn't a cut.
- If several pairs of spans share the same short stretch, it's reported once, with one such pair.
- If covers or salvages tie on cuts, cost and count, any of them may be returned, but the same input
  always gives the same one.
