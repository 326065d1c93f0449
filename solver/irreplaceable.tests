import ../tests/helpers { event, range, spans_from }

// Returns the spans that these cores of 0..100 need, with an overlap of 10.
fn needed_by(cores: [(Int, Int)], bounds: [(Int, Int)]) -> List<Size> {
  problem = Problem(spans_from(bounds), event, 10)
  find_irreplaceable(problem, cores.map(((start, end)) => range(start, end)))
}

test "a span needs only to reach the end of its core" {
  expect needed_by([(0, 43), (45, 100)], [(0, 45), (0, 43), (43, 100)]) == [2]
  expect needed_by([(0, 43), (45, 100)], [(0, 45), (0, 42), (43, 100)]) == [0, 2]
}

test "a span that starts before its core can stand in" {
  expect needed_by([(0, 43), (45, 100)], [(0, 45), (43, 100), (45, 100)]) == [0]
}

test "an empty core needs no span" {
  expect needed_by([(0, 0), (20, 50), (100, 100)], [(20, 50), (20, 50)]).is_empty()
}
