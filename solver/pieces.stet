// Puts the caller's spans in the form that each sweep over the target reads.
import ../spancover { Range, Span }

// The part of a span that lies in the target. `span` is its index in the caller's list.
pub data Piece { span: Size, start: Int, end: Int, cost: Int }

// Returns a piece for each span that has some of the target. They're in order of their starts, and
// the longest is first among those that start together.
pub fn pieces_in(spans: [Span], target: Range) -> List<Piece> {
  var pieces = List<Piece>()
  for index, span in spans {
    start = max(span.start, target.start)
    end = min(span.end, target.end)
    if start < end {
      pieces.push(Piece { span: index, start, end, cost: span.cost })
    }
  }

  pieces.sort_with(comes_before)
  pieces
}

fn comes_before(a: Piece, b: Piece) -> Bool {
  a.start < b.start or (a.start == b.start and a.end > b.end)
}

// How far a piece has to reach to hand over to one that starts at `start`. Reaching the target's
// end is always enough, since it then has nothing to hand over.
pub fn reach_needed(start: Int, target: Range, overlap: Int) -> Int {
  require overlap >= 0

  Int(min(i128(start) + overlap, i128(target.end)))
}
