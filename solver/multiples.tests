import ../tests/helpers { range }

// Returns the nearest multiple of 10 in a wide stretch that has this middle.
fn nearest_to(middle: Int) -> Int? { nearest_multiple(range(middle - 100, middle + 100), 10) }

test "multiples are counted from 0 in both directions, and a tie goes to the earlier" {
  expect [40, 44, 45, 46].map(nearest_to) == [40, 40, 40, 50]
  expect [-46, -45, -44, -1].map(nearest_to) == [-50, -50, -40, 0]
}

test "either end of the shared stretch will do, but nothing past it" {
  expect nearest_multiple(range(40, 44), 10) == 40
  expect nearest_multiple(range(46, 50), 10) == 50
  expect nearest_multiple(range(41, 49), 10) is none
}

test "a tie goes to the later multiple if the earlier isn't shared" {
  expect nearest_multiple(range(41, 44), 4) == 44
}

test "a multiple that no Int can hold isn't taken" {
  low = Int.min_value()
  high = Int.max_value()
  expect nearest_multiple(range(high - 2, high), 10) is none
  expect nearest_multiple(range(low, low + 2), 10) is none
  expect nearest_multiple(range(low, low + 2), high) == -high
  expect nearest_multiple(range(low, high), high) == 0
}

test "the opposite multiple may be at either end of the shared stretch, but not past it" {
  expect opposite_multiple(range(40, 54), 10) == 40
  expect opposite_multiple(range(41, 54), 10) is none
  expect opposite_multiple(range(-54, -40), 10) == -40
  expect opposite_multiple(range(-54, -41), 10) is none
}

test "there's no opposite multiple without a nearest one to one side of the middle" {
  expect opposite_multiple(range(30, 70), 10) is none
  expect opposite_multiple(range(41, 49), 10) is none
}

test "an opposite multiple that no Int can hold isn't taken" {
  low = Int.min_value()
  high = Int.max_value()
  expect opposite_multiple(range(high - 8, high), 10) is none
  expect opposite_multiple(range(low, low + 8), 10) is none
}
