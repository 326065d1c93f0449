# Notes

## Open questions about the spec
None.

## Rules that must always hold
When I get a cover or a salvage:
1. Every moment of my target is in exactly one portion, whose span really has it. Only a salvage may
   leave one out, and then it's in a listed gap, which no span has any of.
2. At every join, the two spans overlap by at least as much as I asked for, unless it's listed as a
   salvage's cut.
3. No other answer has fewer cuts, and none with as few is cheaper, or has fewer spans if I asked
   for the fewest.
4. A span is called irreplaceable exactly when, without it, some recorded moment of my target would
   be lost, or more cuts would be needed. For a cover, that's when there would be no cover.
5. If a cover exists, both calls give me the very same one, and the salvage has no cuts and no gaps.
   I'm told that there's no cover only when there is none.

When I'm told that there's no cover:

6. Each gap or handover that's reported really prevents one, and none goes unreported. Once I've
   mended them all, I get a cover.

When I give either call a step:

7. It only moves joins, each from its middle to a multiple of the step, and the portions beside
   them. It never changes which spans I order, what I pay or anything else in the answer.
8. No join is left off the step if moving it alone to a multiple would keep every portion inside its
   own span, and none empty. But one that gets its nearest multiple never moves to make room.

## Other rules
- A join's middle is rounded down, at negative positions too.
- The required overlap is the length of the whole shared stretch, and not a margin on each side of
  the join.
- Two handovers may use the same stretch. With an overlap of 10, the spans 0..54, 44..55 and 45..100
  are a cover, in which the middle one gets just 49..50.
- No overlap is required at the target's two ends, so one span can cover a target that's shorter
  than the overlap.
- An empty target is covered or salvaged by no spans, at no cost. An empty span is allowed, and
  never picked.
- Bad input is refused even if the target is empty. Of several faults, the refusal names the first:
  the step, the target, the overlap, and then each span in turn, with its ends before its cost.
- If covers or salvages tie on cuts, cost and count, any of them may be returned, but the same input
  always gives the same one.
