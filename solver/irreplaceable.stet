// Finds the spans that every cover needs, or every salvage with the fewest cuts.
//
// A salvage needs just the spans that it takes to cover one of its cores, and a target that has no
// obstacles is one core. At each position after a core's start, a cover needs a span that starts
// earlier and reaches far enough to hand over there. If only one does, it's irreplaceable. Between
// two starts, such spans only get fewer, so it's enough to look where each piece starts, and at the
// core's end.
part proofs/leader

import ../rules { is_bridged, is_increasing, is_irreplaceable, is_only_bridge }
import ../spancover { Range }
import ./pieces { Piece }
import ./problem { Problem }

// The span that reaches furthest of those seen so far, and how far the others reach without it.
type Leader { span: Size, end: Int, others_end: Int }

// Returns the irreplaceable spans in order of their indexes.
pub fn find_irreplaceable(problem: Problem, cores: [Range]) -> List<Size> {
  spec spans = problem.spans
  spec overlap = problem.overlap

  proved require every core in cores { is_bridged(spans, core, overlap) }
  claim is_increasing(result)
  claim every index: Size {
    result.has(index) == any core in cores { is_irreplaceable(index, spans, core, overlap) }
  }

  pieces = problem.pieces
  first = pieces.first() else return []

  var is_needed = List.filled(problem.spans.size, false), done = 1
  var leader = Leader { span: first.span, end: first.end, others_end: problem.target.start }
  for core in cores {
    if core.start == core.end { continue }

    while done < pieces.size and pieces[done].start < core.end {
      piece = pieces[done]
      needed = min(problem.reach_needed(piece.start), core.end)
      if piece.start > core.start and leader.others_end < needed { is_needed[leader.span] = true }
      leader = leader.after(piece)
      done += 1
    }

    if leader.others_end < core.end { is_needed[leader.span] = true }
  }

  marked_indexes(is_needed)
}

fn Leader.after(self, piece: Piece) -> Leader {
  if piece.end > @end {
    return Leader { span: piece.span, end: piece.end, others_end: @end }
  }

  Leader { ..self, others_end: max(@others_end, piece.end) }
}

fn marked_indexes(marks: [Bool]) -> List<Size> {
  claim is_increasing(result)
  claim every index: Size { result.has(index) == (index < marks.size and marks[index]) }

  var indexes = List<Size>()
  for index, is_marked in marks {
    if is_marked { indexes.push(index) }
  }

  indexes
}
