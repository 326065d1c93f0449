import ../tests/helpers { event, spans_from }

// Describes what keeps these spans from covering 0..100.
fn report(bounds: [(Int, Int)], overlap: Int) -> List<Text> {
  find_obstacles(Problem(spans_from(bounds), event, overlap)).map(obstacle => "{obstacle}")
}

test "gaps are found at the start, in the middle and at the end" {
  expect report([], 0) == ["no span covers 0..100"]
  expect report([(60, 99), (1, 40)], 5)
    == ["no span covers 0..1", "no span covers 40..60", "no span covers 99..100"]
}

test "an empty span doesn't split a gap" {
  expect report([(0, 40), (50, 50), (60, 100)], 0) == ["no span covers 40..60"]
}

test "a span outside the target doesn't widen a gap" {
  expect report([(-20, -10), (40, 60), (110, 120)], 5)
    == ["no span covers 0..40", "no span covers 60..100"]
}

test "exactly the required overlap is enough" {
  expect report([(0, 55), (50, 100)], 5).is_empty()
  expect report([(0, 55), (50, 100)], 6) == ["spans 0 and 1 share only 50..55"]
}

test "spans that only touch can hand over when no overlap is required" {
  expect report([(0, 50), (50, 100)], 0).is_empty()
  expect report([(0, 50), (50, 100)], 1) == ["spans 0 and 1 share only 50..50"]
}

test "a short overlap is no obstacle if another span bridges it" {
  expect report([(0, 51), (49, 100), (40, 60)], 10).is_empty()
}

test "a bridge that's too short leaves a short handover on each side" {
  expect report([(0, 50), (48, 54), (51, 100)], 10)
    == ["spans 0 and 1 share only 48..50", "spans 1 and 2 share only 51..54"]
}

test "a span that ends with the one before it isn't blamed for the gap after them" {
  expect report([(0, 50), (48, 50), (60, 100)], 5) == ["no span covers 50..60"]
}

test "a span that starts with the one after it isn't blamed for the gap before them" {
  expect report([(0, 40), (50, 52), (50, 100)], 5) == ["no span covers 40..50"]
}

test "short spans at the target's edges aren't blamed" {
  expect report([(-20, 2), (0, 100), (98, 120)], 10).is_empty()
}
