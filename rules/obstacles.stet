// What a blocked answer has to list.
part of rules

// Each obstacle is real, none is left out, and they're in order.
pub spec fn are_the_obstacles(
  obstacles: [Obstacle],
  spans: [Span],
  target: Range,
  overlap: Int,
) -> Bool {
  (every obstacle in obstacles { is_obstacle(obstacle, spans, target, overlap) })
    and (every at in target.start..target.end {
      is_in_a_span(at, spans) or is_in_a_gap(at, obstacles)
    })
    and has_every_short_handover(obstacles, spans, target, overlap)
    and is_bridged_apart_from(obstacles, spans, target, overlap)
    and is_left_to_right(obstacles)
}

pub spec fn is_obstacle(obstacle: Obstacle, spans: [Span], target: Range, overlap: Int) -> Bool {
  match obstacle {
    :gap(gap) => is_gap(gap, spans, target)
    :short_handover(short) => is_short_handover(short, spans, target, overlap)
  }
}

// No span has any of it, and it's whole: each side of it is a span or the target's edge.
pub spec fn is_gap(gap: Range, spans: [Span], target: Range) -> Bool {
  target.start <= gap.start < gap.end <= target.end
    and (gap.start == target.start or is_in_a_span(gap.start - 1, spans))
    and (gap.end == target.end or is_in_a_span(gap.end, spans))
    and every span in spans { not has_some(span, gap) }
}

// `to` starts after `from` and goes on past its end, but they share too little, and no span extends
// past both ends of what they share.
pub spec fn is_short_handover(
  short: ShortHandover,
  spans: [Span],
  target: Range,
  overlap: Int,
) -> Bool {
  shared = short.shared
  target.start < shared.start <= shared.end < target.end
    and length(shared) < overlap
    and short.from < spans.size
    and short.to < spans.size
    and spans[short.from].start < spans[short.to].start
    and spans[short.from].end < spans[short.to].end
    and shared == shared_by(spans[short.from], spans[short.to])
    and every span in spans { span.start >= shared.start or span.end <= shared.end }
}

pub spec fn is_in_a_gap(at: Int, obstacles: [Obstacle]) -> Bool {
  any obstacle in obstacles { obstacle is :gap(gap) and gap.start <= at < gap.end }
}

// Several pairs of spans can share the same short stretch, and it's enough to name one of them.
pub spec fn has_every_short_handover(
  obstacles: [Obstacle],
  spans: [Span],
  target: Range,
  overlap: Int,
) -> Bool {
  every short: ShortHandover {
    if is_short_handover(short, spans, target, overlap) {
      has_short_handover_at(short.shared, obstacles)
    }
  }
}

pub spec fn has_short_handover_at(shared: Range, obstacles: [Obstacle]) -> Bool {
  any obstacle in obstacles {
    obstacle is :short_handover(short) and short.shared == shared
  }
}

// Nothing else stands in the way, so proved.stet can show that mending these is enough.
pub spec fn is_bridged_apart_from(
  obstacles: [Obstacle],
  spans: [Span],
  target: Range,
  overlap: Int,
) -> Bool {
  every at in target.start + 1..target.end + 1 {
    has_bridge(at, spans, target, overlap) or is_explained(at, obstacles, overlap)
  }
}

pub spec fn is_explained(at: Int, obstacles: [Obstacle], overlap: Int) -> Bool {
  any obstacle in obstacles { explains(obstacle, at, overlap) }
}

// The obstacle accounts for there being no bridge of `at`.
pub spec fn explains(obstacle: Obstacle, at: Int, overlap: Int) -> Bool {
  match obstacle {
    :gap(gap) => gap.start - overlap < at <= gap.end
    :short_handover(short) => short.shared.end - overlap < at <= short.shared.start
  }
}

// Each obstacle starts and ends later than those before it, so no stretch is listed twice.
pub spec fn is_left_to_right(obstacles: [Obstacle]) -> Bool {
  every j in 0..obstacles.size {
    every i in 0..j {
      stretch_of(obstacles[i]).start < stretch_of(obstacles[j]).start
        and stretch_of(obstacles[i]).end < stretch_of(obstacles[j]).end
    }
  }
}

pub spec fn stretch_of(obstacle: Obstacle) -> Range {
  match obstacle {
    :gap(gap) => gap
    :short_handover(short) => short.shared
  }
}
