# Notes

## Open questions about the spec
- **Where does a handover go?** The spec asks only for a point. It's the middle of the stretch that
  the two spans share, rounded down, which leaves the most room on both sides for a crossfade. The
  required overlap is the length of that whole stretch, and not a margin on each side of the point.
- **May two handovers use the same stretch?** They may, since the spec only asks that each has the
  overlap. With an overlap of 10, the spans 0..54, 44..55 and 45..100 are a cover, in which the
  middle one gets just 49..50, so two crossfades would run at once. A portion is never empty. The
  alternative is to keep the shared stretches apart, and then those spans would be blocked.
- **Which spans are irreplaceable when there's no cover?** Read literally, all of them are, which
  tells the caller nothing. So that answer has only the gaps and the short handovers.
- **Can a cost be negative?** It's refused, since the cheapest set would then take in spans that it
  has no use for. A cost of zero is fine.

## Rules that must always hold
1. Every moment of my target is assigned to exactly one chosen span, and that span really has it.
2. At every handover, the two spans overlap by at least as much as I asked for.
3. No other cover is cheaper than the one I get, or has fewer spans if I asked for the fewest.
4. A span is called irreplaceable exactly when I couldn't cover the target without it.
5. I'm told that there's no cover only when there is none.
6. Each gap or handover that's reported really prevents a cover, and none goes unreported.
7. Once I've mended all that was reported, I get a cover.

## Other rules
- An empty target is covered by no spans, at no cost. An empty span is allowed, and never picked.
- Overlap is required only between picks, and not at the target's two ends. So one span can cover a
  target that's shorter than the overlap.
- If several pairs of spans share the same short stretch, it's reported once, with one such pair.
- If covers tie on both cost and count, any of them may be returned, but the same input always gives
  the same one.
