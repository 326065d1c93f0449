// Laws about `solve`, and about the terms in its claims. This file is only here for its proofs.
import ./proofs/bridging { removal_unbridges }
import ./rules { is_short_handover, is_valid_input }
import ./spancover { Goal, Outcome, Range, ShortHandover, Span, solve }

// A span is called irreplaceable exactly if the target is blocked once that span is removed.
pub fn solve_with_and_without(
  index: Size,
  spans: [Span],
  target: Range,
  overlap: Int,
  goal: Goal,
) -> (Outcome, Outcome) {
  require index < spans.size
  claim succeeds == is_valid_input(spans, target, overlap)
  claim if succeeds and result.0 is :covered(cover) {
    cover.irreplaceable.has(index) == (result.1 is :blocked(_))
  }

  var others = copy spans
  _ = others.remove(index)
  proof removal_unbridges(index, spans, target, overlap)
  (solve(spans, target, overlap, goal), solve(others, target, overlap, goal))
}

// A span that ends with another takes nothing over from it. Only the gap 50..60 is to blame here.
pub proof fn gap_is_no_short_handover(short: ShortHandover, spans: [Span]) {
  require spans == [
    Span { start: 0, end: 50, cost: 1 },
    Span { start: 48, end: 50, cost: 1 },
    Span { start: 60, end: 100, cost: 1 },
  ]
  claim not is_short_handover(short, spans, Range { start: 0, end: 100 }, 5)
}
