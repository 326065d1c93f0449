// A law about two calls of `solve`. This file is only here for its proofs.
import ./proofs/bridging { removal_unbridges }
import ./rules { is_valid_input }
import ./spancover { Goal, Outcome, Range, Span, solve }

// A span is called irreplaceable exactly if the target is blocked once that span is removed.
pub fn solve_with_and_without(
  index: Size,
  spans: [Span],
  target: Range,
  overlap: Int,
  goal: Goal,
) -> (Outcome, Outcome) {
  require index < spans.size
  claim succeeds == is_valid_input(spans, target, overlap)
  claim if succeeds and result.0 is :covered(cover) {
    cover.irreplaceable.has(index) == (result.1 is :blocked(_))
  }

  var others = copy spans
  _ = others.remove(index)
  proof removal_unbridges(index, spans, target, overlap)
  (solve(spans, target, overlap, goal), solve(others, target, overlap, goal))
}
