import ../tests/helpers { event, span }

// Returns the spans that are chosen to cover 0..100. Each offer is a start, an end and a cost.
fn chosen(offers: [(Int, Int, Int)], overlap: Int, goal: Goal) -> List<Int> {
  spans = offers.map(((start, end, cost)) => span(start, end, cost))
  best_chain(Problem(spans, event, overlap), goal).map(piece => Int(piece.span))
}

test "the cheapest chain needn't be the shortest" {
  offers = [(60, 100, 2), (0, 100, 7), (0, 40, 2), (30, 70, 2)]
  expect chosen(offers, 10, :cheapest) == [2, 3, 0]
  expect chosen(offers, 10, :fewest) == [1]
}

test "a larger overlap can call for a dearer span" {
  offers = [(0, 55, 1), (50, 100, 1), (40, 100, 9)]
  expect chosen(offers, 5, :cheapest) == [0, 1]
  expect chosen(offers, 6, :cheapest) == [0, 2]
}

test "a free span isn't picked unless it helps" {
  expect chosen([(0, 30, 0), (0, 60, 3), (40, 70, 0), (50, 100, 3)], 5, :cheapest) == [1, 3]
}

test "the cheapest of the shortest chains wins, and not the one that reaches furthest" {
  expect chosen([(0, 90, 8), (0, 60, 3), (50, 100, 3)], 5, :fewest) == [1, 2]
}

test "a chain goes on after a gap, from the best route that gets to its edge" {
  offers = [(0, 30, 3), (20, 45, 2), (0, 44, 1), (60, 90, 4), (60, 90, 3)]
  expect chosen(offers, 5, :cheapest) == [2, 1, 4]
  expect chosen([], 5, :cheapest).is_empty()
}

test "a span that's too short to take over doesn't bring a cut across a gap" {
  expect chosen([(10, 50, 9), (48, 50, 0), (60, 100, 1)], 5, :cheapest) == [0, 2]
}

test "no saving is worth a cut" {
  offers = [(0, 50, 1), (50, 100, 1), (40, 60, 99)]
  expect chosen(offers, 10, each(Goal.all)) == [0, 2, 1]
}

test "a cut can come from a route that was too short for an earlier handover" {
  expect chosen([(0, 48, 1), (0, 50, 9), (40, 50, 9), (47, 100, 1)], 10, :cheapest) == [0, 3]
}

test "a cut can be made late, though an earlier one would allow a handover" {
  expect chosen([(0, 50, 1), (45, 70, 9), (50, 100, 1)], 10, :cheapest) == [0, 2]
}
