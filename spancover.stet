// Picks the cheapest or the fewest spans that cover a target, with a required overlap wherever one
// hands over to the next. If there's no cover, it can salvage what was recorded.
//
// Positions and costs are whole numbers in the caller's own units. An answer names a span by its
// index in the list that the caller passed.

pub module

must not panic

import ./proofs/bridging { cover_is_bridged, obstacle_is_unbridged }
import ./proofs/salvaging { cover_is_a_salvage, salvage_is_a_cover, salvage_loses_nothing }
import ./rules
import ./solver/cores { find_cores }
import ./solver/input { check_input }
import ./solver/irreplaceable { find_irreplaceable }
import ./solver/layout { Layout, lay_out, total_cost }
import ./solver/obstacles { find_obstacles, gaps_among }
import ./solver/problem { Problem }
import ./solver/search { best_chain }

// A position, a cost, an overlap or a step. It can be any Int, and JavaScript gets it as a bigint
// if it's too large for a number.
//
// The `where` is always true, but Stet crashes on a bare WideInt argument when it builds for
// Python, Rust, Swift or Kotlin.
pub type Whole = WideInt where it >= Int.min_value()

// The positions from `start` up to `end`, and not `end` itself.
pub data Range { start: Whole, end: Whole }

Range is Shown {
  fn text(self) -> Text { "{@start}..{@end}" }
}

// A range that's on offer. Its whole cost is paid however little of it is used.
pub data Span { start: Whole, end: Whole, cost: Whole }

// What to keep as low as possible: the total cost, or the number of spans. The other breaks ties.
pub type Goal = cheapest | fewest

// The best cover, or else what prevents one, from left to right.
pub type Outcome = covered(Cover) | blocked(List<Obstacle>)

pub data Cover {
  // The chosen spans from left to right. Their portions tile the target.
  picks: List<Pick>,
  // `handovers[i]` is between `picks[i]` and `picks[i + 1]`.
  handovers: List<Handover>,
  // The chosen spans' total, in a type wide enough that no costs can overflow it.
  cost: i128,
  // The spans that every cover needs, at any cost, in order of their indexes.
  irreplaceable: List<Size>,
}

// The best way to keep all that was recorded of a target. Each list but the last is in order from
// left to right.
pub data Salvaged {
  // The chosen spans. Their portions and the gaps together tile the target.
  picks: List<Pick>,
  // Where two portions meet, and their spans share at least the required overlap.
  handovers: List<Handover>,
  // Where two portions meet, and their spans share less than that, or only touch.
  cuts: List<Handover>,
  // What no span has, each in one piece. The picks on a gap's two sides have no handover or cut.
  gaps: List<Range>,
  // The chosen spans' total, in a type wide enough that no costs can overflow it.
  cost: i128,
  // The spans without which something would be lost, or more cuts would be needed, in order of
  // their indexes.
  irreplaceable: List<Size>,
}

// A chosen span, and the part of the target that it's used for, which is never empty.
pub data Pick { span: Size, portion: Range }

// The span `to` takes over from the span `from` at `at`. That's the middle, rounded down, of
// `shared`, which is all that the two have in common, unless a step moves it to a multiple.
pub data Handover { from: Size, to: Size, at: Whole, shared: Range }

// Something that's enough by itself to prevent a cover. A span that mends it has to run across it,
// and reach the required overlap into what's on each side, or as far as the target's edge.
pub type Obstacle =
  // No span has any of this part of the target, which runs to a span or the target's edge on both
  // sides.
  | gap(Range)
  | short_handover(ShortHandover)

// The span `to` starts after `from`, meets it and goes on past its end, but they share less than
// the required overlap, and no span extends past both ends of what they share. `shared` lies inside
// the target and touches neither edge. It's empty if the two spans only touch.
pub data ShortHandover { from: Size, to: Size, shared: Range }

Obstacle is Shown {
  fn text(self) -> Text {
    match self {
      :gap(gap) => "no span covers {gap}"
      :short_handover(short) => "spans {short.from} and {short.to} share only {short.shared}"
    }
  }
}

// Input that has no meaning. A case that holds a number names the span at fault.
pub type InvalidInput =
  | backward_target
  | negative_overlap
  | backward_span(Size)
  | negative_cost(Size)
  | non_positive_step

InvalidInput is Shown {
  fn text(self) -> Text {
    match self {
      :backward_target => "the target ends before it starts"
      :negative_overlap => "the required overlap is negative"
      :backward_span(index) => "span {index} ends before it starts"
      :negative_cost(index) => "span {index} has a negative cost"
      :non_positive_step => "the step isn't positive"
    }
  }
}

// Covers `target` with the best choice of `spans` in which each overlaps the next by at least
// `overlap`. The spans may come in any order, and may extend past the target. An empty target is
// covered by no spans. It takes O(n log n) time for n spans, however long the target is.
//
// `step` moves each handover from the middle of what its spans share to the nearest multiple there,
// and plays no part in choosing. A handover that loses that multiple to another tries the next one
// on the other side of its middle. It stays in the middle if it gets neither.
export fn solve(
  spans: [Span],
  target: Range,
  overlap: Whole,
  goal: Goal = :cheapest,
  step: Whole = 1,
) -> Outcome fails InvalidInput {
  claim never panics
  claim terminates
  claim succeeds == rules.is_valid_input(spans, target, overlap, step)
  claim if fails InvalidInput(refusal) { rules.is_fault_of(refusal, spans, target, overlap, step) }
  claim if succeeds {
    (result is :covered(_)) == rules.is_bridged(spans, target, overlap)
  }

  claim if succeeds and result is :covered(cover) {
    rules.is_best_cover(cover, spans, target, overlap, goal)
  }

  claim if succeeds and result is :covered(cover) {
    rules.follows_step(cover.picks, cover.handovers, spans, step)
  }

  claim if succeeds and result is :covered(cover) {
    rules.is_increasing(cover.irreplaceable) and every index: Size {
      cover.irreplaceable.has(index) == rules.is_irreplaceable(index, spans, target, overlap)
    }
  }

  // It's blocked only if no cover exists, and then it says all that's in the way.
  claim if succeeds and result is :blocked(found) {
    not found.is_empty()
      and (every picks: List<Pick> { not rules.is_cover(picks, spans, target, overlap) })
      and rules.are_the_obstacles(found, spans, target, overlap)
  }

  check_input(spans, target, overlap, step)
  problem = Problem(spans, target, overlap)
  obstacles = find_obstacles(problem)
  if not obstacles.is_empty() {
    proof obstacle_is_unbridged(obstacles[0], spans, target, overlap)
    prove every picks: List<Pick> { not rules.is_cover(picks, spans, target, overlap) } by {
      cover_is_bridged(picks, spans, target, overlap)
    }

    return :blocked(obstacles)
  }

  Salvaged { picks, handovers, cost, irreplaceable, .. } =
    best_salvage(problem, obstacles, goal, step)
  proof salvage_is_a_cover(picks, spans, target, overlap)
  spec score = rules.score_of(picks, spans, overlap)
  prove every other: List<Pick> {
    if rules.is_cover(other, spans, target, overlap) {
      rules.is_as_good(score, rules.score_of(other, spans, overlap), goal)
    }
  } by {
    cover_is_a_salvage(other, spans, target, overlap)
  }

  :covered(Cover { picks, handovers, cost, irreplaceable })
}

// Like `solve`, but it's never blocked. It keeps all that `spans` have of `target`, whatever that
// costs, with as few cuts as possible. `goal` decides among the salvages with that many. If there's
// a cover, it picks the one that `solve` does. `step` moves cuts just as it does handovers. It
// takes O(n log n) time for n spans.
export fn salvage(
  spans: [Span],
  target: Range,
  overlap: Whole,
  goal: Goal = :cheapest,
  step: Whole = 1,
) -> Salvaged fails InvalidInput {
  claim never panics
  claim terminates
  claim succeeds == rules.is_valid_input(spans, target, overlap, step)
  claim if fails InvalidInput(refusal) { rules.is_fault_of(refusal, spans, target, overlap, step) }
  claim if succeeds { rules.is_best_salvage(result, spans, target, overlap, goal) }
  claim if succeeds { rules.are_the_gaps(result.gaps, spans, target) }
  claim if succeeds { rules.is_increasing(result.irreplaceable) }
  claim if succeeds {
    rules.follows_step(result.picks, result.handovers + result.cuts, spans, step)
  }

  // Nothing that was recorded is lost, and nothing is assigned twice.
  claim if succeeds {
    rules.no_portions_overlap(result.picks) and every at in target.start..target.end {
      rules.is_in_a_portion(at, result.picks) == rules.is_in_a_span(at, spans)
    }
  }

  check_input(spans, target, overlap, step)
  problem = Problem(spans, target, overlap)
  salvaged = best_salvage(problem, find_obstacles(problem), goal, step)
  proof salvage_loses_nothing(salvaged.picks, spans, target)
  salvaged
}

// A cover is a salvage with no obstacles. Both calls come here, so they break ties the same way.
fn best_salvage(problem: Problem, obstacles: [Obstacle], goal: Goal, step: Int) -> Salvaged {
  spec spans = problem.spans
  spec target = problem.target
  spec overlap = problem.overlap

  proved require rules.are_the_obstacles(obstacles, spans, target, overlap) and step >= 1
  claim result.picks.map(pick => pick.span) == best_chain(problem, goal).map(piece => piece.span)
  claim rules.is_best_salvage(result, spans, target, overlap, goal)
  claim rules.are_the_gaps(result.gaps, spans, target)
  claim rules.is_increasing(result.irreplaceable)
  claim rules.follows_step(result.picks, rules.joins_of(result.picks, spans), spans, step)
  claim if obstacles.is_empty() {
    result.cuts.is_empty() and result.gaps.is_empty() and every index: Size {
      result.irreplaceable.has(index) == rules.is_irreplaceable(index, spans, target, overlap)
    }
  }

  chain = best_chain(problem, goal)
  Layout { picks, handovers, cuts } = lay_out(chain, problem, step)
  gaps = gaps_among(obstacles)
  irreplaceable = find_irreplaceable(problem, find_cores(obstacles, problem.target))
  Salvaged { picks, handovers, cuts, gaps, cost: total_cost(chain), irreplaceable }
}
