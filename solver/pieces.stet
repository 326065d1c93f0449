// Puts the caller's spans in the form that each sweep over the target reads.
import ../rules { has_some }
import ../spancover { Range, Span }

// The part of a span that lies in the target. `span` is its index in the caller's list.
pub data Piece { span: Size, start: Int, end: Int, cost: Int }

// Returns a piece for each span that has some of the target. They're in order of their starts, and
// the longest is first among those that start together.
pub fn pieces_in(spans: [Span], target: Range) -> List<Piece> {
  claim are_pieces_of(result, spans, target) and is_in_order(result)

  var pieces = List<Piece>()
  for index, span in spans {
    invariant every piece in pieces { piece.span < index and is_piece_of(piece, spans, target) }

    start = max(span.start, target.start)
    end = min(span.end, target.end)
    if start < end {
      pieces.push(Piece { span: index, start, end, cost: span.cost })
    }
  }

  pieces.sort_with(comes_before)
  pieces
}

fn comes_before(a: Piece, b: Piece) -> Bool {
  a.start < b.start or (a.start == b.start and a.end > b.end)
}

pub spec fn piece_of(span: Span, index: Size, target: Range) -> Piece {
  start = max(span.start, target.start)
  Piece { span: index, start, end: min(span.end, target.end), cost: span.cost }
}

pub spec fn is_piece_of(piece: Piece, spans: [Span], target: Range) -> Bool {
  piece.span < spans.size
    and piece.start < piece.end
    and piece == piece_of(spans[piece.span], piece.span, target)
}

pub spec fn has_no_span_twice(pieces: [Piece]) -> Bool {
  every j in 0..pieces.size {
    every i in 0..j { pieces[i].span != pieces[j].span }
  }
}

// There's exactly one piece for each span that has some of the target, and no others.
pub spec fn are_pieces_of(pieces: [Piece], spans: [Span], target: Range) -> Bool {
  has_no_span_twice(pieces)
    and (every piece in pieces { is_piece_of(piece, spans, target) })
    and every index, span in spans {
      if has_some(span, target) { pieces.has(piece_of(span, index, target)) }
    }
}

pub spec fn is_in_order(pieces: [Piece]) -> Bool {
  every j in 0..pieces.size {
    every i in 0..j { not comes_before(pieces[j], pieces[i]) }
  }
}
