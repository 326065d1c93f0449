// Finds the stretches of the target in which a salvage with the fewest cuts can't have a break,
// which is a cut or a gap.
//
// Each obstacle needs a break within it, and one cut serves all the short handovers that have its
// position. Putting each break as late as possible takes the fewest, and so does putting each as
// early as possible. A core runs from the latest place for one break to the earliest for the next.
import ../spancover { Obstacle, Range }

// Returns the cores from left to right. Beside a gap at the target's edge, there's an empty one.
pub fn find_cores(obstacles: [Obstacle], target: Range) -> List<Range> {
  stretches = obstacles.map(range_of)
  starts = [target.start] + latest_breaks(stretches)
  ends = earliest_breaks(stretches) + [target.end]
  List.filled_by(starts.size, i => Range { start: starts[i], end: ends[i] })
}

fn range_of(obstacle: Obstacle) -> Range {
  match obstacle {
    :gap(gap) => gap
    :short_handover(short) => short.shared
  }
}

fn latest_breaks(stretches: [Range]) -> List<Int> {
  var breaks = List<Int>()
  for stretch in stretches {
    is_served = breaks.last() is some(at) and stretch.start <= at
    if not is_served { breaks.push(stretch.end) }
  }

  breaks
}

fn earliest_breaks(stretches: [Range]) -> List<Int> {
  var breaks = List<Int>()
  for stretch in reverse stretches {
    is_served = breaks.last() is some(at) and at <= stretch.end
    if not is_served { breaks.push(stretch.start) }
  }

  breaks.reversed()
}
