import ../spancover { Range, Span }

// Returns the spans that are chosen to cover 0..100. Each offer is a start, an end and a cost.
fn chosen(offers: [(Int, Int, Int)], overlap: Int, goal: Goal) -> List<Int> {
  target = Range { start: 0, end: 100 }
  spans = offers.map(((start, end, cost)) => Span { start, end, cost })
  best_chain(Problem(spans, target, overlap), goal).map(piece => Int(piece.span))
}

test "the cheapest chain needn't be the shortest" {
  offers = [(60, 100, 2), (0, 100, 7), (0, 40, 2), (30, 70, 2)]
  expect chosen(offers, 10, :cheapest) == [2, 3, 0]
  expect chosen(offers, 10, :fewest) == [1]
}

test "a larger overlap can call for a dearer span" {
  offers = [(0, 55, 1), (50, 100, 1), (40, 100, 9)]
  expect chosen(offers, 5, :cheapest) == [0, 1]
  expect chosen(offers, 6, :cheapest) == [0, 2]
}

test "a free span isn't picked unless it helps" {
  expect chosen([(0, 30, 0), (0, 60, 3), (40, 70, 0), (50, 100, 3)], 5, :cheapest) == [1, 3]
}

test "the cheapest of the shortest chains wins, and not the one that reaches furthest" {
  expect chosen([(0, 90, 8), (0, 60, 3), (50, 100, 3)], 5, :fewest) == [1, 2]
}
