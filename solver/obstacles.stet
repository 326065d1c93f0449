// Finds what prevents a cover.
import ../rules {
  are_the_obstacles, has_bridge, has_short_handover_at, is_explained, is_in_a_gap, is_in_a_span,
  is_left_to_right, is_obstacle, is_short_handover, stretch_of,
}
import ../spancover { Obstacle, Range, ShortHandover }
import ./problem { Problem }

// Returns the obstacles from left to right. A cover exists exactly when there are none.
pub fn find_obstacles(problem: Problem) -> List<Obstacle> {
  spec spans = problem.spans
  spec overlap = problem.overlap

  claim are_the_obstacles(result, spans, problem.target, overlap)

  target = problem.target
  var obstacles = List<Obstacle>()

  // The furthest that any piece so far reaches, and the span that got there first.
  var reached = target.start, leader: Size? = none
  for done, piece in problem.pieces {
    invariant every i in 0..done { problem.pieces[i].end <= reached }
    invariant if leader is some(from) {
      from < spans.size
        and spans[from].start < reached
        and target.start < reached
        and reached == min(spans[from].end, target.end)
        and every i in done..problem.pieces.size {
          problem.pieces[i].end <= reached
            or max(spans[from].start, target.start) < problem.pieces[i].start
        }
    } else {
      reached == target.start
    }

    invariant every at in target.start..reached {
      is_in_a_span(at, spans) or is_in_a_gap(at, obstacles)
    }

    invariant every short: ShortHandover {
      if is_short_handover(short, spans, target, overlap) and short.shared.end < reached {
        has_short_handover_at(short.shared, obstacles)
      }
    }

    invariant every at in target.start + 1..target.end + 1 {
      if min(at + overlap, target.end) <= reached {
        has_bridge(at, spans, target, overlap) or is_explained(at, obstacles, overlap)
      }
    }

    // The next obstacle will start after the leader does, and end no earlier than it.
    invariant is_left_to_right(obstacles)
    invariant every obstacle in obstacles {
      stretch_of(obstacle).end < reached
        and leader is some(from)
        and stretch_of(obstacle).start <= max(spans[from].start, target.start)
    }

    // A piece that lies inside the leader can do nothing that the leader can't.
    if piece.end <= reached { continue }

    if reached < piece.start {
      obstacles.push(:gap(Range { start: reached, end: piece.start }))
    } else if leader is some(from) and reached < problem.reach_needed(piece.start) {
      shared = Range { start: piece.start, end: reached }
      obstacles.push(:short_handover(ShortHandover { from, to: piece.span, shared }))
    }

    reached = piece.end
    leader = piece.span
  }

  if reached < target.end {
    obstacles.push(:gap(Range { start: reached, end: target.end }))
  }

  obstacles
}

pub fn gaps_among(obstacles: [Obstacle]) -> List<Range> {
  claim every gap in result { obstacles.has(:gap(gap)) }
  claim every obstacle in obstacles {
    if obstacle is :gap(gap) { result.has(gap) }
  }

  claim if is_left_to_right(obstacles) {
    every j in 0..result.size {
      every i in 0..j { result[i].start < result[j].start }
    }
  }

  obstacles.filter_map(obstacle => if obstacle is :gap(gap) { gap } else { none })
}
