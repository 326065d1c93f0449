// Finds the stretches of the target in which a salvage with the fewest cuts can't have a break,
// which is a cut or a gap.
//
// Each obstacle needs a break within it, and one cut serves all the short handovers that have its
// position. Putting each break as late as possible takes the fewest, and so does putting each as
// early as possible. A core runs from the latest place for one break to the earliest for the next.
import ../rules { is_left_to_right, stretch_of }
import ../spancover { Obstacle, Range }

// Returns the cores from left to right. Beside a gap at the target's edge, there's an empty one.
pub fn find_cores(obstacles: [Obstacle], target: Range) -> List<Range> {
  proved require is_left_to_right(obstacles)
  proved require every obstacle in obstacles {
    stretch_of(obstacle).start <= stretch_of(obstacle).end
  }

  claim if obstacles.is_empty() { result == [target] }

  stretches = obstacles.map(range_of)
  starts = [target.start] + latest_breaks(stretches)
  ends = earliest_breaks(stretches) + [target.end]

  // Both ways take the fewest breaks, so the two lists are the same size.
  List.filled_by(starts.size, i => Range { start: starts[i], end: ends[i] })
}

fn range_of(obstacle: Obstacle) -> Range {
  match obstacle {
    :gap(gap) => gap
    :short_handover(short) => short.shared
  }
}

fn latest_breaks(stretches: [Range]) -> List<Int> {
  proved require are_in_order(stretches)
  claim serve_all(result, stretches) and result.size <= stretches.size
  claim every other: List<Int> {
    if serve_all(other, stretches) { result.size <= other.size }
  }

  var breaks = List<Int>()
  for done, stretch in stretches {
    // Any other choice has had at least as many breaks by now.
    invariant if breaks.last() is some(at) {
      at <= stretches[done - 1].end and every other: List<Int> {
        if serve_all(other, stretches) { breaks.size <= count_in(other, Int.min_value(), at) }
      }
    }

    is_served = breaks.last() is some(at) and stretch.start <= at
    if not is_served { breaks.push(stretch.end) }
  }

  breaks
}

fn earliest_breaks(stretches: [Range]) -> List<Int> {
  proved require are_in_order(stretches)
  claim serve_all(result, stretches)
  claim every other: List<Int> {
    if serve_all(other, stretches) { result.size <= other.size }
  }

  var breaks = List<Int>()
  for left, stretch in reverse stretches {
    invariant if breaks.last() is some(at) {
      at >= stretches[left].start and every other: List<Int> {
        if serve_all(other, stretches) { breaks.size <= count_in(other, at, Int.max_value()) }
      }
    }

    is_served = breaks.last() is some(at) and at <= stretch.end
    if not is_served { breaks.push(stretch.start) }
  }

  breaks.reversed()
}

spec fn are_in_order(stretches: [Range]) -> Bool {
  every j, stretch in stretches {
    stretch.start <= stretch.end and every i in 0..j {
      stretches[i].start < stretch.start and stretches[i].end < stretch.end
    }
  }
}

spec fn serve_all(breaks: [Int], stretches: [Range]) -> Bool {
  every stretch in stretches {
    any at in breaks { stretch.start <= at <= stretch.end }
  }
}

spec fn count_in(breaks: [Int], low: Int, high: Int) -> Int {
  breaks.count(at => low <= at <= high)
}
