// Finds what prevents a cover.
import ../spancover { Obstacle, Range, ShortHandover }
import ./problem { Problem }

// Returns the obstacles from left to right. A cover exists exactly when there are none.
pub fn find_obstacles(problem: Problem) -> List<Obstacle> {
  target = problem.target
  var obstacles = List<Obstacle>()

  // The furthest that any piece so far reaches, and the span that got there first.
  var reached = target.start, leader: Size? = none
  for piece in problem.pieces {
    // A piece that lies inside the leader can do nothing that the leader can't.
    if piece.end <= reached { continue }

    if reached < piece.start {
      obstacles.push(:gap(Range { start: reached, end: piece.start }))
    } else if leader is some(from) and reached < problem.reach_needed(piece.start) {
      shared = Range { start: piece.start, end: reached }
      obstacles.push(:short_handover(ShortHandover { from, to: piece.span, shared }))
    }

    reached = piece.end
    leader = piece.span
  }

  if reached < target.end {
    obstacles.push(:gap(Range { start: reached, end: target.end }))
  }

  obstacles
}
