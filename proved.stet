// Laws about `solve` and `salvage`, and about the terms in their claims. This file is only here for
// its proofs.
import ./proofs/bridging { every_cover_picks, obstacle_is_unbridged, removal_unbridges }
import ./proofs/stepping { same_spans_join_alike }
import ./rules {
  are_same_joins, have_same_spans, has_some, is_bridged, is_cover, is_obstacle, is_short_handover,
  is_valid_input, is_valid_problem,
}
import ./spancover {
  Goal, Obstacle, Outcome, Pick, Range, Salvaged, ShortHandover, Span, salvage, solve,
}

// A span is called irreplaceable exactly if the target is blocked once that span is removed.
pub fn solve_with_and_without(
  index: Size,
  spans: [Span],
  target: Range,
  overlap: Int,
  goal: Goal,
) -> (Outcome, Outcome) {
  require index < spans.size
  claim succeeds == is_valid_problem(spans, target, overlap)
  claim if succeeds and result.0 is :covered(cover) {
    cover.irreplaceable.has(index) == (result.1 is :blocked(_))
  }

  // Then any cover at all picks it, however that cover was found.
  claim if succeeds and result.0 is :covered(cover) and cover.irreplaceable.has(index) {
    every picks: List<Pick> {
      if is_cover(picks, spans, target, overlap) {
        any pick in picks { pick.span == index }
      }
    }
  }

  proof every_cover_picks(index, spans, target, overlap)
  var others = copy spans
  _ = others.remove(index)

  // Removing a span blocks the target exactly if it was the only bridge of some position.
  proof removal_unbridges(index, spans, target, overlap)
  (solve(spans, target, overlap, goal), solve(others, target, overlap, goal))
}

// If there's a cover, salvaging gives the very same one, even where several tie.
pub fn solve_and_salvage(
  spans: [Span],
  target: Range,
  overlap: Int,
  goal: Goal,
  step: Int,
) -> (Outcome, Salvaged) {
  claim succeeds == is_valid_input(spans, target, overlap, step)
  claim if succeeds and result.0 is :covered(cover) {
    result.1 == Salvaged {
      picks: cover.picks,
      handovers: cover.handovers,
      cuts: [],
      gaps: [],
      cost: cover.cost,
      irreplaceable: cover.irreplaceable,
    }
  }

  (solve(spans, target, overlap, goal, step), salvage(spans, target, overlap, goal, step))
}

// A step changes nothing in a salvage but where its joins fall.
pub fn salvage_with_and_without_step(
  spans: [Span],
  target: Range,
  overlap: Int,
  goal: Goal,
  step: Int,
) -> (Salvaged, Salvaged) {
  claim succeeds == is_valid_input(spans, target, overlap, step)
  claim if succeeds {
    (stepped, plain) = result
    have_same_spans(stepped.picks, plain.picks)
      and stepped.cost == plain.cost
      and stepped.gaps == plain.gaps
      and stepped.irreplaceable == plain.irreplaceable
      and are_same_joins(stepped.handovers, plain.handovers)
      and are_same_joins(stepped.cuts, plain.cuts)
  }

  with_step = salvage(spans, target, overlap, goal, step)
  without = salvage(spans, target, overlap, goal)
  proof same_spans_join_alike(with_step.picks, without.picks, spans, target, overlap)
  (with_step, without)
}

// Nor does it in a cover, and it changes nothing at all in a blocked answer.
pub fn solve_with_and_without_step(
  spans: [Span],
  target: Range,
  overlap: Int,
  goal: Goal,
  step: Int,
) -> (Outcome, Outcome) {
  claim succeeds == is_valid_input(spans, target, overlap, step)
  claim if succeeds and result.1 is :blocked(_) { result.0 == result.1 }
  claim if succeeds and result.1 is :covered(plain) {
    result.0 is :covered(stepped)
      and have_same_spans(stepped.picks, plain.picks)
      and stepped.cost == plain.cost
      and stepped.irreplaceable == plain.irreplaceable
      and are_same_joins(stepped.handovers, plain.handovers)
  }

  (solve(spans, target, overlap, goal, step), solve(spans, target, overlap, goal))
}

// Someone who's blocked finds more spans, and tries again.
pub fn solve_before_and_after_adding(
  added: [Span],
  spans: [Span],
  target: Range,
  overlap: Int,
  goal: Goal,
) -> (Outcome, Outcome) {
  claim succeeds
    == (is_valid_problem(spans, target, overlap) and is_valid_problem(added, target, overlap))

  // If they've mended all that they were told of, nothing else blocks them.
  claim if succeeds and result.0 is :blocked(found) {
    if (every obstacle in found {
      any span in added { mends(span, obstacle, target, overlap) }
    }) {
      result.1 is :covered(_)
    }
  }

  // They weren't told of anything that they could have ignored.
  claim if succeeds and result.0 is :blocked(found) {
    every obstacle in found {
      if (every span in added { leaves_alone(span, obstacle) }) { result.1 is :blocked(_) }
    }
  }

  before = solve(spans, target, overlap, goal)

  // An obstacle that's left alone is still an obstacle, and any one blocks the target.
  prove every obstacle: Obstacle {
    if is_obstacle(obstacle, spans + added, target, overlap) {
      not is_bridged(spans + added, target, overlap)
    }
  } by {
    obstacle_is_unbridged(obstacle, spans + added, target, overlap)
  }

  (before, solve(spans + added, target, overlap, goal))
}

// The span runs from `overlap` before the end of what's on the obstacle's left to `overlap` after
// the start of what's on its right, or to the target's edge where that's nearer.
spec fn mends(span: Span, obstacle: Obstacle, target: Range, overlap: Int) -> Bool {
  (left_end, right_start) = match obstacle {
    :gap(gap) => (gap.start, gap.end)
    :short_handover(short) => (short.shared.end, short.shared.start)
  }

  span.start <= max(left_end - overlap, target.start)
    and span.end >= min(right_start + overlap, target.end)
}

spec fn leaves_alone(span: Span, obstacle: Obstacle) -> Bool {
  match obstacle {
    :gap(gap) => not has_some(span, gap)
    :short_handover(short) => span.start >= short.shared.start or span.end <= short.shared.end
  }
}

// A span that ends with another takes nothing over from it. Only the gap 50..60 is to blame here.
pub proof fn gap_is_no_short_handover(short: ShortHandover, spans: [Span]) {
  require spans == [
    Span { start: 0, end: 50, cost: 1 },
    Span { start: 48, end: 50, cost: 1 },
    Span { start: 60, end: 100, cost: 1 },
  ]
  claim not is_short_handover(short, spans, Range { start: 0, end: 100 }, 5)
}
