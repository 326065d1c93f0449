import ../tests/helpers { range, spans_from }

fn cut(bounds: [(Int, Int)]) -> List<(Int, Int, Int)> {
  pieces = pieces_in(spans_from(bounds), range(0, 10))
  pieces.map(piece => (Int(piece.span), piece.start, piece.end))
}

test "spans are trimmed to the target, and sorted with the longest first" {
  expect cut([(4, 20), (-5, 3), (0, 6)]) == [(2, 0, 6), (1, 0, 3), (0, 4, 10)]
}

test "a span that has none of the target is left out" {
  expect cut([(-5, 0), (5, 5), (10, 12)]).is_empty()
}
