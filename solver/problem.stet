// The caller's input, checked and ready for the sweeps. The step isn't here, since it plays no part
// in choosing.
import ../rules { is_fault_of, is_valid_input }
import ../spancover { InvalidInput, Range, Span }
import ./pieces { Piece, are_pieces_of, is_in_order, pieces_in }

pub type Problem {
  pub readonly spans: [Span],
  pub readonly target: Range,
  pub readonly overlap: Int,
  pub readonly pieces: List<Piece>,
}
  claim is_valid_input(@spans, @target, @overlap)
  claim are_pieces_of(@pieces, @spans, @target) and is_in_order(@pieces)

pub fn Problem.new(spans: [Span], target: Range, overlap: Int) -> Problem fails InvalidInput {
  claim succeeds == is_valid_input(spans, target, overlap)
  claim if fails InvalidInput(refusal) {
    every step: Int { is_fault_of(refusal, spans, target, overlap, step) }
  }

  claim if succeeds {
    result.spans == spans and result.target == target and result.overlap == overlap
  }

  if target.end < target.start { fail :backward_target }
  if overlap < 0 { fail :negative_overlap }
  for index, span in spans {
    if span.end < span.start { fail :backward_span(index) }

    // The cheapest set would take such a span even if it had no use for it.
    if span.cost < 0 { fail :negative_cost(index) }
  }

  Problem { spans, target, overlap, pieces: pieces_in(spans, target) }
}

// How far a piece has to reach to hand over to one that starts at `start`. Reaching the target's
// end is always enough, since it then has nothing to hand over.
pub fn Problem.reach_needed(self, start: Int) -> Int {
  claim result == min(start + @overlap, @target.end)

  Int(min(i128(start) + @overlap, i128(@target.end)))
}
