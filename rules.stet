// The terms that the package's claims are written in. They share no code with the solver.

pub module

import ./spancover { Goal, Handover, InvalidInput, Obstacle, Pick, Range, ShortHandover, Span }

pub spec fn is_valid_input(spans: [Span], target: Range, overlap: Int) -> Bool {
  target.start <= target.end
    and overlap >= 0
    and every span in spans { span.start <= span.end and span.cost >= 0 }
}

// The input really has the fault that the refusal names.
pub spec fn is_fault_of(refusal: InvalidInput, spans: [Span], target: Range, overlap: Int) -> Bool {
  match refusal {
    :backward_target => target.end < target.start
    :negative_overlap => overlap < 0
    :backward_span(index) => index < spans.size and spans[index].end < spans[index].start
    :negative_cost(index) => index < spans.size and spans[index].cost < 0
  }
}

// The portions tile the target, each lies inside its own span, and each span overlaps the next.
pub spec fn is_cover(picks: [Pick], spans: [Span], target: Range, overlap: Int) -> Bool {
  tiles(picks, target)
    and (every pick in picks {
      pick.span < spans.size and has_all(spans[pick.span], pick.portion)
    })
    and every i in 1..picks.size {
      length(shared_by(spans[picks[i - 1].span], spans[picks[i].span])) >= overlap
    }
}

pub spec fn tiles(picks: [Pick], target: Range) -> Bool {
  if picks.size == 0 { return target.start == target.end }
  picks[0].portion.start == target.start
    and picks[picks.size - 1].portion.end == target.end
    and (every pick in picks { length(pick.portion) > 0 })
    and every i in 1..picks.size { picks[i - 1].portion.end == picks[i].portion.start }
}

// Each handover names two neighboring picks and what their spans share, and is where their portions
// meet.
pub spec fn are_handovers_of(handovers: [Handover], picks: [Pick], spans: [Span]) -> Bool {
  handovers.size == max(picks.size - 1, 0) and every i, handover in handovers {
    handover.from == picks[i].span
      and handover.to == picks[i + 1].span
      and handover.at == picks[i].portion.end
      and max(handover.from, handover.to) < spans.size
      and handover.shared == shared_by(spans[handover.from], spans[handover.to])
      and handover.at == handover.shared.start + length(handover.shared) / 2
  }
}

pub spec fn cost_of(picks: [Pick], spans: [Span]) -> Int {
  picks.sum(pick => spans.get(pick.span)?.cost else 0)
}

// A cover with this cost and this number of spans is at least as good as `other`.
pub spec fn is_no_worse(cost: Int, count: Int, other: [Pick], spans: [Span], goal: Goal) -> Bool {
  other_cost = cost_of(other, spans)
  match goal {
    :cheapest => cost < other_cost or (cost == other_cost and count <= other.size)
    :fewest => count < other.size or (count == other.size and cost <= other_cost)
  }
}

pub spec fn length(range: Range) -> Int { range.end - range.start }

pub spec fn has_all(span: Span, range: Range) -> Bool {
  span.start <= range.start and range.end <= span.end
}

pub spec fn has_some(span: Span, range: Range) -> Bool {
  max(span.start, range.start) < min(span.end, range.end)
}

// Its length is negative if the spans don't meet.
pub spec fn shared_by(a: Span, b: Span) -> Range {
  Range { start: max(a.start, b.start), end: min(a.end, b.end) }
}

// The span starts before `at`, and either reaches the target's end or could hand over to a span
// that starts at `at`.
pub spec fn bridges(span: Span, at: Int, target: Range, overlap: Int) -> Bool {
  span.start < at and span.end >= min(at + overlap, target.end)
}

pub spec fn has_bridge(at: Int, spans: [Span], target: Range, overlap: Int) -> Bool {
  any span in spans { bridges(span, at, target, overlap) }
}

// This holds exactly when a cover exists.
pub spec fn is_bridged(spans: [Span], target: Range, overlap: Int) -> Bool {
  every at in target.start + 1..target.end + 1 { has_bridge(at, spans, target, overlap) }
}

pub spec fn is_only_bridge(
  index: Int,
  at: Int,
  spans: [Span],
  target: Range,
  overlap: Int,
) -> Bool {
  0 <= index < spans.size
    and bridges(spans[index], at, target, overlap)
    and every other, span in spans { other == index or not bridges(span, at, target, overlap) }
}

// proved.stet shows that this holds exactly when a cover can't do without the span.
pub spec fn is_irreplaceable(index: Int, spans: [Span], target: Range, overlap: Int) -> Bool {
  any at in target.start + 1..target.end + 1 { is_only_bridge(index, at, spans, target, overlap) }
}

pub spec fn is_increasing(indexes: [Size]) -> Bool {
  every j in 0..indexes.size {
    every i in 0..j { indexes[i] < indexes[j] }
  }
}

pub spec fn is_obstacle(obstacle: Obstacle, spans: [Span], target: Range, overlap: Int) -> Bool {
  match obstacle {
    :gap(gap) => is_gap(gap, spans, target)
    :short_handover(short) => is_short_handover(short, spans, target, overlap)
  }
}

// No span has any of it, and it's whole: each side of it is a span or the target's edge.
pub spec fn is_gap(gap: Range, spans: [Span], target: Range) -> Bool {
  target.start <= gap.start < gap.end <= target.end
    and (gap.start == target.start or is_in_a_span(gap.start - 1, spans))
    and (gap.end == target.end or is_in_a_span(gap.end, spans))
    and every span in spans { not has_some(span, gap) }
}

// `to` starts after `from` and goes on past its end, but they share too little, and no span extends
// past both ends of what they share.
pub spec fn is_short_handover(
  short: ShortHandover,
  spans: [Span],
  target: Range,
  overlap: Int,
) -> Bool {
  shared = short.shared
  target.start < shared.start <= shared.end < target.end
    and length(shared) < overlap
    and short.from < spans.size
    and short.to < spans.size
    and spans[short.from].start < spans[short.to].start
    and spans[short.from].end < spans[short.to].end
    and shared == shared_by(spans[short.from], spans[short.to])
    and every span in spans { span.start >= shared.start or span.end <= shared.end }
}

// Several pairs of spans can share the same short stretch, and it's enough to name one of them.
pub spec fn has_every_short_handover(
  obstacles: [Obstacle],
  spans: [Span],
  target: Range,
  overlap: Int,
) -> Bool {
  every short: ShortHandover {
    if is_short_handover(short, spans, target, overlap) {
      has_short_handover_at(short.shared, obstacles)
    }
  }
}

pub spec fn has_short_handover_at(shared: Range, obstacles: [Obstacle]) -> Bool {
  any obstacle in obstacles {
    obstacle is :short_handover(short) and short.shared == shared
  }
}

// The obstacle accounts for there being no bridge of `at`.
pub spec fn explains(obstacle: Obstacle, at: Int, overlap: Int) -> Bool {
  match obstacle {
    :gap(gap) => gap.start - overlap < at <= gap.end
    :short_handover(short) => short.shared.end - overlap < at <= short.shared.start
  }
}

pub spec fn is_bridged_apart_from(
  obstacles: [Obstacle],
  spans: [Span],
  target: Range,
  overlap: Int,
) -> Bool {
  every at in target.start + 1..target.end + 1 {
    has_bridge(at, spans, target, overlap) or is_explained(at, obstacles, overlap)
  }
}

pub spec fn is_explained(at: Int, obstacles: [Obstacle], overlap: Int) -> Bool {
  any obstacle in obstacles { explains(obstacle, at, overlap) }
}

// Each obstacle starts and ends later than those before it, so no stretch is listed twice.
pub spec fn is_left_to_right(obstacles: [Obstacle]) -> Bool {
  every j in 0..obstacles.size {
    every i in 0..j {
      stretch_of(obstacles[i]).start < stretch_of(obstacles[j]).start
        and stretch_of(obstacles[i]).end < stretch_of(obstacles[j]).end
    }
  }
}

pub spec fn stretch_of(obstacle: Obstacle) -> Range {
  match obstacle {
    :gap(gap) => gap
    :short_handover(short) => short.shared
  }
}

pub spec fn is_in_a_gap(at: Int, obstacles: [Obstacle]) -> Bool {
  any obstacle in obstacles { obstacle is :gap(gap) and gap.start <= at < gap.end }
}

pub spec fn is_in_a_span(at: Int, spans: [Span]) -> Bool {
  any span in spans { span.start <= at < span.end }
}
