import ../tests/helpers { range, spans_from }

// Returns the span, start and end of each piece that these spans have in 0..10.
fn pieces_from(bounds: [(Int, Int)]) -> List<(Int, Int, Int)> {
  pieces = pieces_in(spans_from(bounds), range(0, 10))
  pieces.map(piece => (Int(piece.span), piece.start, piece.end))
}

test "spans are trimmed to the target, and sorted with the longest first" {
  expect pieces_from([(4, 20), (-5, 3), (0, 6)]) == [(2, 0, 6), (1, 0, 3), (0, 4, 10)]
}

test "a span that has none of the target is left out" {
  expect pieces_from([(-5, 0), (5, 5), (10, 12)]).is_empty()
}
