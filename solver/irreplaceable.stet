// Finds the spans that every cover needs.
//
// At each position after the target's start, a cover needs a span that starts earlier and reaches
// far enough to hand over there. If only one does, it's irreplaceable. Between two starts, such
// spans only get fewer, so it's enough to look where each piece starts, and at the target's end.
part proofs/leader

import ../rules { is_bridged, is_increasing, is_irreplaceable, is_only_bridge }
import ./pieces { Piece }
import ./problem { Problem }

// The span that reaches furthest of those seen so far, and how far the others reach without it.
type Leader { span: Size, end: Int, others_end: Int }

// Returns the irreplaceable spans in order of their indexes. The target must have no obstacles.
pub fn find_irreplaceable(problem: Problem) -> List<Size> {
  spec spans = problem.spans
  spec overlap = problem.overlap

  proved require is_bridged(spans, problem.target, overlap)
  claim is_increasing(result)
  claim every index: Size {
    result.has(index) == is_irreplaceable(index, spans, problem.target, overlap)
  }

  pieces = problem.pieces
  target = problem.target
  first = pieces.first() else return []

  var is_needed = List.filled(problem.spans.size, false)
  var leader = Leader { span: first.span, end: first.end, others_end: target.start }
  for at in 1..pieces.size {
    // The leader is all that the sweep needs to know about the pieces behind it.
    invariant is_leader(leader, at, problem)
    invariant every index in 0..spans.size {
      if is_needed[index] { is_irreplaceable(index, spans, target, overlap) }
    }

    invariant is_marked_up_to(pieces[at - 1].start, is_needed, problem)

    piece = pieces[at]
    proof only_the_leader_is_needed(leader, at, piece.start, problem)
    needed = problem.reach_needed(piece.start)
    if piece.start > target.start and leader.others_end < needed { is_needed[leader.span] = true }
    leader = leader.after(piece)
  }

  proof only_the_leader_is_needed(leader, pieces.size, target.end, problem)
  if leader.others_end < target.end { is_needed[leader.span] = true }
  marked_indexes(is_needed)
}

fn Leader.after(self, piece: Piece) -> Leader {
  if piece.end > @end {
    return Leader { span: piece.span, end: piece.end, others_end: @end }
  }

  Leader { ..self, others_end: max(@others_end, piece.end) }
}

fn marked_indexes(marks: [Bool]) -> List<Size> {
  claim is_increasing(result)
  claim every index: Size { result.has(index) == (index < marks.size and marks[index]) }

  var indexes = List<Size>()
  for index, is_marked in marks {
    if is_marked { indexes.push(index) }
  }

  indexes
}
