// The terms that the package's claims are written in. They share no code with the solver.

pub module

import ./spancover {
  Goal, Handover, InvalidInput, Obstacle, Pick, Range, Salvaged, ShortHandover, Span,
}

pub spec fn is_valid_input(spans: [Span], target: Range, overlap: Int) -> Bool {
  target.start <= target.end
    and overlap >= 0
    and every span in spans { span.start <= span.end and span.cost >= 0 }
}

// The input really has the fault that the refusal names.
pub spec fn is_fault_of(
  refusal: InvalidInput,
  spans: [Span],
  target: Range,
  overlap: Int,
  step: Int,
) -> Bool {
  match refusal {
    :backward_target => target.end < target.start
    :negative_overlap => overlap < 0
    :backward_span(index) => index < spans.size and spans[index].end < spans[index].start
    :negative_cost(index) => index < spans.size and spans[index].cost < 0
    :non_positive_step => step < 1
  }
}

// The portions tile the target, each lies inside its own span, and each span overlaps the next.
pub spec fn is_cover(picks: [Pick], spans: [Span], target: Range, overlap: Int) -> Bool {
  tiles(picks, target)
    and (every pick in picks {
      pick.span < spans.size and has_all(spans[pick.span], pick.portion)
    })
    and every i in 1..picks.size {
      length(shared_by(spans[picks[i - 1].span], spans[picks[i].span])) >= overlap
    }
}

pub spec fn tiles(picks: [Pick], target: Range) -> Bool {
  if picks.size == 0 { return target.start == target.end }
  picks[0].portion.start == target.start
    and picks[picks.size - 1].portion.end == target.end
    and (every pick in picks { length(pick.portion) > 0 })
    and every i in 1..picks.size { picks[i - 1].portion.end == picks[i].portion.start }
}

// Each handover names two neighboring picks and what their spans share, and is where their portions
// meet.
pub spec fn are_handovers_of(handovers: [Handover], picks: [Pick], spans: [Span]) -> Bool {
  handovers.size == max(picks.size - 1, 0) and every i, handover in handovers {
    handover.from == picks[i].span
      and handover.to == picks[i + 1].span
      and handover.at == picks[i].portion.end
      and max(handover.from, handover.to) < spans.size
      and handover.shared == shared_by(spans[handover.from], spans[handover.to])
  }
}

pub spec fn cost_of(picks: [Pick], spans: [Span]) -> Int {
  picks.sum(pick => spans.get(pick.span)?.cost else 0)
}

// A cover with this cost and this number of spans is at least as good as `other`.
pub spec fn is_no_worse(cost: Int, count: Int, other: [Pick], spans: [Span], goal: Goal) -> Bool {
  other_cost = cost_of(other, spans)
  match goal {
    :cheapest => cost < other_cost or (cost == other_cost and count <= other.size)
    :fewest => count < other.size or (count == other.size and cost <= other_cost)
  }
}

pub spec fn length(range: Range) -> Int { range.end - range.start }

pub spec fn has_all(span: Span, range: Range) -> Bool {
  span.start <= range.start and range.end <= span.end
}

pub spec fn has_some(span: Span, range: Range) -> Bool {
  max(span.start, range.start) < min(span.end, range.end)
}

// Its length is negative if the spans don't meet.
pub spec fn shared_by(a: Span, b: Span) -> Range {
  Range { start: max(a.start, b.start), end: min(a.end, b.end) }
}

// The span starts before `at`, and either reaches the target's end or could hand over to a span
// that starts at `at`.
pub spec fn bridges(span: Span, at: Int, target: Range, overlap: Int) -> Bool {
  span.start < at and span.end >= min(at + overlap, target.end)
}

pub spec fn has_bridge(at: Int, spans: [Span], target: Range, overlap: Int) -> Bool {
  any span in spans { bridges(span, at, target, overlap) }
}

// This holds exactly when a cover exists.
pub spec fn is_bridged(spans: [Span], target: Range, overlap: Int) -> Bool {
  every at in target.start + 1..target.end + 1 { has_bridge(at, spans, target, overlap) }
}

pub spec fn is_only_bridge(
  index: Int,
  at: Int,
  spans: [Span],
  target: Range,
  overlap: Int,
) -> Bool {
  0 <= index < spans.size
    and bridges(spans[index], at, target, overlap)
    and every other, span in spans { other == index or not bridges(span, at, target, overlap) }
}

// proved.stet shows that this holds exactly when a cover can't do without the span.
pub spec fn is_irreplaceable(index: Int, spans: [Span], target: Range, overlap: Int) -> Bool {
  any at in target.start + 1..target.end + 1 { is_only_bridge(index, at, spans, target, overlap) }
}

pub spec fn is_increasing(indexes: [Size]) -> Bool {
  every j in 0..indexes.size {
    every i in 0..j { indexes[i] < indexes[j] }
  }
}

pub spec fn is_obstacle(obstacle: Obstacle, spans: [Span], target: Range, overlap: Int) -> Bool {
  match obstacle {
    :gap(gap) => is_gap(gap, spans, target)
    :short_handover(short) => is_short_handover(short, spans, target, overlap)
  }
}

// No span has any of it, and it's whole: each side of it is a span or the target's edge.
pub spec fn is_gap(gap: Range, spans: [Span], target: Range) -> Bool {
  target.start <= gap.start < gap.end <= target.end
    and (gap.start == target.start or is_in_a_span(gap.start - 1, spans))
    and (gap.end == target.end or is_in_a_span(gap.end, spans))
    and every span in spans { not has_some(span, gap) }
}

// `to` starts after `from` and goes on past its end, but they share too little, and no span extends
// past both ends of what they share.
pub spec fn is_short_handover(
  short: ShortHandover,
  spans: [Span],
  target: Range,
  overlap: Int,
) -> Bool {
  shared = short.shared
  target.start < shared.start <= shared.end < target.end
    and length(shared) < overlap
    and short.from < spans.size
    and short.to < spans.size
    and spans[short.from].start < spans[short.to].start
    and spans[short.from].end < spans[short.to].end
    and shared == shared_by(spans[short.from], spans[short.to])
    and every span in spans { span.start >= shared.start or span.end <= shared.end }
}

// Several pairs of spans can share the same short stretch, and it's enough to name one of them.
pub spec fn has_every_short_handover(
  obstacles: [Obstacle],
  spans: [Span],
  target: Range,
  overlap: Int,
) -> Bool {
  every short: ShortHandover {
    if is_short_handover(short, spans, target, overlap) {
      has_short_handover_at(short.shared, obstacles)
    }
  }
}

pub spec fn has_short_handover_at(shared: Range, obstacles: [Obstacle]) -> Bool {
  any obstacle in obstacles {
    obstacle is :short_handover(short) and short.shared == shared
  }
}

// The obstacle accounts for there being no bridge of `at`.
pub spec fn explains(obstacle: Obstacle, at: Int, overlap: Int) -> Bool {
  match obstacle {
    :gap(gap) => gap.start - overlap < at <= gap.end
    :short_handover(short) => short.shared.end - overlap < at <= short.shared.start
  }
}

pub spec fn is_bridged_apart_from(
  obstacles: [Obstacle],
  spans: [Span],
  target: Range,
  overlap: Int,
) -> Bool {
  every at in target.start + 1..target.end + 1 {
    has_bridge(at, spans, target, overlap) or is_explained(at, obstacles, overlap)
  }
}

pub spec fn is_explained(at: Int, obstacles: [Obstacle], overlap: Int) -> Bool {
  any obstacle in obstacles { explains(obstacle, at, overlap) }
}

// Each obstacle starts and ends later than those before it, so no stretch is listed twice.
pub spec fn is_left_to_right(obstacles: [Obstacle]) -> Bool {
  every j in 0..obstacles.size {
    every i in 0..j {
      stretch_of(obstacles[i]).start < stretch_of(obstacles[j]).start
        and stretch_of(obstacles[i]).end < stretch_of(obstacles[j]).end
    }
  }
}

// Each obstacle is real, none is left out, and they're in order.
pub spec fn are_the_obstacles(
  obstacles: [Obstacle],
  spans: [Span],
  target: Range,
  overlap: Int,
) -> Bool {
  (every obstacle in obstacles { is_obstacle(obstacle, spans, target, overlap) })
    and (every at in target.start..target.end {
      is_in_a_span(at, spans) or is_in_a_gap(at, obstacles)
    })
    and has_every_short_handover(obstacles, spans, target, overlap)
    and is_bridged_apart_from(obstacles, spans, target, overlap)
    and is_left_to_right(obstacles)
}

pub spec fn stretch_of(obstacle: Obstacle) -> Range {
  match obstacle {
    :gap(gap) => gap
    :short_handover(short) => short.shared
  }
}

pub spec fn is_in_a_gap(at: Int, obstacles: [Obstacle]) -> Bool {
  any obstacle in obstacles { obstacle is :gap(gap) and gap.start <= at < gap.end }
}

pub spec fn is_in_a_span(at: Int, spans: [Span]) -> Bool {
  any span in spans { span.start <= at < span.end }
}

// No span has any position from `start` up to `end`.
pub spec fn is_unrecorded(start: Int, end: Int, spans: [Span]) -> Bool {
  every span in spans { max(span.start, start) >= min(span.end, end) }
}

// The portions go from left to right within the target, each lies inside its own span, and nothing
// was recorded before, between or after them.
pub spec fn is_salvage(picks: [Pick], spans: [Span], target: Range) -> Bool {
  if picks.size == 0 { return is_unrecorded(target.start, target.end, spans) }
  is_unrecorded(target.start, picks[0].portion.start, spans)
    and is_unrecorded(picks[picks.size - 1].portion.end, target.end, spans)
    and (every pick in picks {
      pick.span < spans.size
        and has_all(spans[pick.span], pick.portion)
        and target.start <= pick.portion.start < pick.portion.end <= target.end
    })
    and every i in 1..picks.size {
      picks[i - 1].portion.end <= picks[i].portion.start
        and is_unrecorded(picks[i - 1].portion.end, picks[i].portion.start, spans)
    }
}

// A handover or a cut for each place where two portions meet, from left to right.
pub spec fn joins_of(picks: [Pick], spans: [Span]) -> [Handover] {
  if picks.size < 2 { return [] }
  joins_of(picks[..picks.size - 1], spans)
    + join_of(picks[picks.size - 2], picks[picks.size - 1], spans)
}

// Holds their join, or is empty if the two portions don't meet.
pub spec fn join_of(from: Pick, to: Pick, spans: [Span]) -> [Handover] {
  if from.portion.end != to.portion.start or max(from.span, to.span) >= spans.size { return [] }
  shared = shared_by(spans[from.span], spans[to.span])
  [Handover { from: from.span, to: to.span, at: to.portion.start, shared }]
}

pub spec fn handovers_of(picks: [Pick], spans: [Span], overlap: Int) -> [Handover] {
  joins_of(picks, spans).filter(join => length(join.shared) >= overlap)
}

pub spec fn cuts_of(picks: [Pick], spans: [Span], overlap: Int) -> [Handover] {
  joins_of(picks, spans).filter(join => length(join.shared) < overlap)
}

pub spec fn middle_of(shared: Range) -> Int { shared.start + length(shared) / 2 }

pub spec fn is_multiple(at: Int, step: Int) -> Bool { step >= 1 and at.floor_mod(step) == 0 }

// A step of 1 moves no join, and any other moves one only to a multiple.
pub spec fn is_midway_or_on_step(join: Handover, step: Int) -> Bool {
  join.at == middle_of(join.shared) or (step > 1 and is_multiple(join.at, step))
}

pub spec fn are_on_step(spans: [Span], step: Int) -> Bool {
  every span in spans {
    is_multiple(span.start, step) and is_multiple(span.end, step)
  }
}

pub spec fn distance_from_middle(at: Int, shared: Range) -> Int {
  max(at - middle_of(shared), middle_of(shared) - at)
}

// Of the multiples in `shared` or at its end, `at` is the nearest to the middle, or the earlier of
// two that are.
pub spec fn is_nearest_multiple(at: Int, shared: Range, step: Int) -> Bool {
  shared.start <= at <= shared.end
    and is_multiple(at, step)
    and every other in shared.start..shared.end + 1 {
      if is_multiple(other, step) {
        distance_from_middle(at, shared) < distance_from_middle(other, shared)
          or (distance_from_middle(at, shared) == distance_from_middle(other, shared)
            and at <= other)
      }
    }
}

// `at` is in `shared` or at its end, and is the next multiple on the other side of the middle from
// the nearest.
pub spec fn is_opposite_multiple(at: Int, shared: Range, step: Int) -> Bool {
  middle = middle_of(shared)
  shared.start <= at <= shared.end
    and is_multiple(at, step)
    and ((at < middle < at + step and is_nearest_multiple(at + step, shared, step))
      or (at - step < middle < at and is_nearest_multiple(at - step, shared, step)))
}

// What the pick at `next` shares with the one before it, if their portions meet.
pub spec fn shared_before(next: Int, picks: [Pick], spans: [Span]) -> Range? {
  if not (0 < next < picks.size) { return none }

  from = picks[next - 1]
  to = picks[next]
  if from.portion.end != to.portion.start or max(from.span, to.span) >= spans.size { return none }
  shared_by(spans[from.span], spans[to.span])
}

// The terms below name a join by the pick that it leads to, which is its place in this list.
pub spec fn stretches_of(picks: [Pick], spans: [Span]) -> [Range?] {
  range_list(0, picks.size).map(next => shared_before(next, picks, spans))
}

pub spec fn shared_at(join: Int, stretches: [Range?]) -> Range? {
  if 0 <= join < stretches.size { stretches[join] } else { none }
}

// The join's middle is nearer to `at` than its rival's, or it's the later of two equally near.
pub spec fn outranks(join: Int, rival: Int, at: Int, stretches: [Range?]) -> Bool {
  own = shared_at(join, stretches) else return false
  other = shared_at(rival, stretches) else return false
  lead = distance_from_middle(at, other) - distance_from_middle(at, own)
  lead > 0 or (lead == 0 and join > rival)
}

pub spec fn is_first_choice(at: Int, join: Int, stretches: [Range?], step: Int) -> Bool {
  shared_at(join, stretches) is some(shared) and is_nearest_multiple(at, shared, step)
}

pub spec fn wins_first_choice(at: Int, join: Int, stretches: [Range?], step: Int) -> Bool {
  is_first_choice(at, join, stretches, step)
    and (if is_first_choice(at, join - 1, stretches, step) {
      outranks(join, join - 1, at, stretches)
    })
    and if is_first_choice(at, join + 1, stretches, step) {
      outranks(join, join + 1, at, stretches)
    }
}

// Before any second choices, a join is at the first choice that it wins, or else in its middle.
pub spec fn is_first_position(at: Int, join: Int, stretches: [Range?], step: Int) -> Bool {
  shared = shared_at(join, stretches) else return false
  wins_first_choice(at, join, stretches, step)
    or (at == middle_of(shared) and wins_no_first_choice(join, stretches, step))
}

pub spec fn wins_no_first_choice(join: Int, stretches: [Range?], step: Int) -> Bool {
  every at: Int { not wins_first_choice(at, join, stretches, step) }
}

// The join lost its nearest multiple, and the opposite one lies strictly between its neighbors.
pub spec fn is_second_choice(at: Int, join: Int, stretches: [Range?], step: Int) -> Bool {
  shared = shared_at(join, stretches) else return false
  wins_no_first_choice(join, stretches, step)
    and is_opposite_multiple(at, shared, step)
    and (every before: Int {
      if is_first_position(before, join - 1, stretches, step) { before < at }
    })
    and every after: Int {
      if is_first_position(after, join + 1, stretches, step) { at < after }
    }
}

pub spec fn wins_second_choice(at: Int, join: Int, stretches: [Range?], step: Int) -> Bool {
  is_second_choice(at, join, stretches, step)
    and (if is_second_choice(at, join - 1, stretches, step) {
      outranks(join, join - 1, at, stretches)
    })
    and if is_second_choice(at, join + 1, stretches, step) {
      outranks(join, join + 1, at, stretches)
    }
}

// A join leaves its first position exactly if it wins a second choice.
pub spec fn is_placed(at: Int, join: Int, stretches: [Range?], step: Int) -> Bool {
  wins_second_choice(at, join, stretches, step)
    or (is_first_position(at, join, stretches, step)
      and every other: Int { not wins_second_choice(other, join, stretches, step) })
}

pub spec fn are_joins_placed(picks: [Pick], spans: [Span], step: Int) -> Bool {
  every next in 1..picks.size {
    if shared_before(next, picks, spans) is not none {
      is_placed(picks[next].portion.start, next, stretches_of(picks, spans), step)
    }
  }
}

// The two picks could meet at `at` instead, and each would still have a portion inside its span.
pub spec fn could_meet_at(at: Int, from: Pick, to: Pick, spans: [Span]) -> Bool {
  max(from.span, to.span) < spans.size
    and from.portion.start < at < to.portion.end
    and spans[to.span].start <= at <= spans[from.span].end
}

// No join that's off the step could be moved to a multiple, with the others left where they are.
pub spec fn has_no_needless_miss(picks: [Pick], spans: [Span], step: Int) -> Bool {
  every next in 1..picks.size {
    from = picks[next - 1]
    to = picks[next]
    if from.portion.end == to.portion.start and not is_multiple(to.portion.start, step) {
      every at: Int {
        not (is_multiple(at, step) and could_meet_at(at, from, to, spans))
      }
    }
  }
}

// What salvages are compared by.
pub spec data Score { cuts: Int, cost: Int, count: Int }

pub spec fn score_of(picks: [Pick], spans: [Span], overlap: Int) -> Score {
  Score {
    cuts: cuts_of(picks, spans, overlap).size,
    cost: cost_of(picks, spans),
    count: picks.size,
  }
}

// The fewest cuts come first, then the goal, and then the other measure.
pub spec fn is_as_good(a: Score, b: Score, goal: Goal) -> Bool {
  if a.cuts != b.cuts { return a.cuts < b.cuts }
  match goal {
    :cheapest => a.cost < b.cost or (a.cost == b.cost and a.count <= b.count)
    :fewest => a.count < b.count or (a.count == b.count and a.cost <= b.cost)
  }
}

// Its picks are a salvage that no other beats, and its joins and its cost are theirs.
pub spec fn is_best_salvage(
  salvaged: Salvaged,
  spans: [Span],
  target: Range,
  overlap: Int,
  goal: Goal,
) -> Bool {
  picks = salvaged.picks
  is_salvage(picks, spans, target)
    and salvaged.handovers == handovers_of(picks, spans, overlap)
    and salvaged.cuts == cuts_of(picks, spans, overlap)
    and salvaged.cost == cost_of(picks, spans)
    and every other: List<Pick> {
      if is_salvage(other, spans, target) {
        is_as_good(score_of(picks, spans, overlap), score_of(other, spans, overlap), goal)
      }
    }
}

pub spec fn is_in_a_portion(at: Int, picks: [Pick]) -> Bool {
  any pick in picks { pick.portion.start <= at < pick.portion.end }
}

pub spec fn no_portions_overlap(picks: [Pick]) -> Bool {
  every j in 0..picks.size {
    every i in 0..j { picks[i].portion.end <= picks[j].portion.start }
  }
}

// These are all the gaps, each one whole, from left to right.
pub spec fn are_the_gaps(gaps: [Range], spans: [Span], target: Range) -> Bool {
  (every gap in gaps { is_gap(gap, spans, target) })
    and (every at in target.start..target.end {
      is_in_a_span(at, spans) or any gap in gaps { gap.start <= at < gap.end }
    })
    and every j in 0..gaps.size {
      every i in 0..j { gaps[i].end < gaps[j].start }
    }
}

pub spec fn have_same_spans(a: [Pick], b: [Pick]) -> Bool {
  a.size == b.size and every i, pick in a { pick.span == b[i].span }
}

// They differ at most in where they fall.
pub spec fn are_same_joins(a: [Handover], b: [Handover]) -> Bool {
  a.size == b.size and every i, join in a { Handover { ..join, at: b[i].at } == b[i] }
}
