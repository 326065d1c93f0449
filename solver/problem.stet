// The caller's input, checked and ready for the sweeps. The step isn't here, since it plays no part
// in choosing.
import ../rules { is_valid_problem }
import ../spancover { Range, Span }
import ./pieces { Piece, are_pieces_of, is_in_order, pieces_in }

pub type Problem {
  pub readonly spans: [Span],
  pub readonly target: Range,
  pub readonly overlap: Int,
  pub readonly pieces: List<Piece>,
}
  claim is_valid_problem(@spans, @target, @overlap)
  claim are_pieces_of(@pieces, @spans, @target) and is_in_order(@pieces)

pub fn Problem.new(spans: [Span], target: Range, overlap: Int) -> Problem {
  proved require is_valid_problem(spans, target, overlap)
  claim result.spans == spans and result.target == target and result.overlap == overlap

  Problem { spans, target, overlap, pieces: pieces_in(spans, target) }
}

// How far a piece has to reach to hand over to one that starts at `start`. Reaching the target's
// end is always enough, since it then has nothing to hand over.
pub fn Problem.reach_needed(self, start: Int) -> Int {
  claim result == min(start + @overlap, @target.end)

  Int(min(i128(start) + @overlap, i128(@target.end)))
}
