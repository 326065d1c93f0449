// Finds the spans that every cover needs, or every salvage with the fewest cuts.
//
// A salvage needs just the spans that it takes to cover one of its cores, and a target that has no
// obstacles is one core. At each position after a core's start, a cover needs a span that starts
// earlier and reaches far enough to hand over there. If only one does, it's irreplaceable. Between
// two starts, such spans only get fewer, so it's enough to look where each piece starts, and at the
// core's end.
part proofs/leader

import ../rules { is_bridged, is_increasing, is_irreplaceable, is_only_bridge }
import ../spancover { Range }
import ./pieces { Piece }
import ./problem { Problem }

// The span that reaches furthest of those seen so far, and how far the others reach without it.
type Leader { span: Size, end: Int, others_end: Int }

// Returns the irreplaceable spans in order of their indexes.
pub fn find_irreplaceable(problem: Problem, cores: [Range]) -> List<Size> {
  spec spans = problem.spans
  spec target = problem.target
  spec overlap = problem.overlap
  spec has_cover = cores == [target] and is_bridged(spans, target, overlap)

  claim is_increasing(result)
  claim if has_cover {
    every index: Size {
      result.has(index) == is_irreplaceable(index, spans, target, overlap)
    }
  }

  pieces = problem.pieces
  first = pieces.first() else return []

  var is_needed = List.filled(problem.spans.size, false), done = 1
  var leader = Leader { span: first.span, end: first.end, others_end: problem.target.start }
  for at, core in cores {
    invariant if has_cover {
      are_irreplaceable(is_needed, problem)
        and if at == 0 { done == 1 } else { is_marked_up_to(target.end, is_needed, problem) }
    }

    if core.start == core.end { continue }

    while done < pieces.size and pieces[done].start < core.end {
      // The leader is all that the sweep needs to know about the pieces behind it.
      invariant is_leader(leader, done, problem) and is_needed.size == spans.size
      invariant if has_cover {
        are_irreplaceable(is_needed, problem)
          and is_marked_up_to(pieces[done - 1].start, is_needed, problem)
      }

      piece = pieces[done]
      proof if has_cover {
        only_the_leader_is_needed(leader, done, piece.start, problem)
      }

      needed = min(problem.reach_needed(piece.start), core.end)
      if piece.start > core.start and leader.others_end < needed { is_needed[leader.span] = true }
      leader = leader.after(piece)
      done += 1
    }

    proof if has_cover { only_the_leader_is_needed(leader, done, target.end, problem) }
    if leader.others_end < core.end { is_needed[leader.span] = true }
  }

  marked_indexes(is_needed)
}

fn Leader.after(self, piece: Piece) -> Leader {
  if piece.end > @end {
    return Leader { span: piece.span, end: piece.end, others_end: @end }
  }

  Leader { ..self, others_end: max(@others_end, piece.end) }
}

fn marked_indexes(marks: [Bool]) -> List<Size> {
  claim is_increasing(result)
  claim every index: Size { result.has(index) == (index < marks.size and marks[index]) }

  var indexes = List<Size>()
  for index, is_marked in marks {
    if is_marked { indexes.push(index) }
  }

  indexes
}
