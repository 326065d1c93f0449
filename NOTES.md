# Notes

## Open questions about the spec
None.

## Rules that must always hold
When I ask for a cover:
1. Every moment of my target is assigned to exactly one chosen span, and that span really has it.
2. At every handover, the two spans overlap by at least as much as I asked for.
3. No other cover is cheaper than the one I get, or has fewer spans if I asked for the fewest.
4. A span is called irreplaceable exactly when I couldn't cover the target without it.
5. I'm told that there's no cover only when there is none.
6. Each gap or handover that's reported really prevents a cover, and none goes unreported.
7. Once I've mended all that was reported, I get a cover.

When I ask for a salvage:

8. It loses nothing that was recorded. Every moment of my target is either in exactly one portion,
   whose span really has it, or in a listed gap, which no span has any of.
9. Every join that isn't listed as a cut has the overlap that I asked for. No other salvage has
   fewer cuts, and none with as few is better by my goal.
10. If a full cover exists, I get the very same picks, handovers, cost and irreplaceable spans as
    when I ask for a cover, with no cuts and no gaps.
11. A span is called irreplaceable exactly when, without it, some recorded moment of my target would
    be lost, or more cuts would be needed.

## Other rules
- A handover or a cut is at the middle of the stretch that the two spans share, rounded down, which
  leaves the most room on both sides for a crossfade. The required overlap is the length of that
  whole stretch, and not a margin on each side of the point.
- Two handovers may use the same stretch. With an overlap of 10, the spans 0..54, 44..55 and 45..100
  are a cover, in which the middle one gets just 49..50. A portion is never empty.
- A blocked answer names no irreplaceable spans.
- Both calls refuse a negative cost. A cost of zero is fine.
- An empty target is covered or salvaged by no spans, at no cost. An empty span is allowed, and
  never picked.
- Overlap is required only between picks that meet, and not at the target's two ends or a gap's. So
  one span can cover a target that's shorter than the overlap. A gap isn't a cut.
- If several pairs of spans share the same short stretch, it's reported once, with one such pair.
- If covers or salvages tie on cuts, cost and count, any of them may be returned, but the same input
  always gives the same one.
