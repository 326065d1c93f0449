import ../tests/helpers { range }

test "multiples are counted from 0 in both directions, and a tie goes to the earlier" {
  wide = range(-100, 100)
  expect [40, 44, 45, 46].map(middle => nearest_multiple(middle, wide, 10)) == [40, 40, 40, 50]
  expect [-46, -45, -44, -1].map(middle => nearest_multiple(middle, wide, 10)) == [-50, -50, -40, 0]
}

test "either end of the shared stretch will do, but nothing past it" {
  expect nearest_multiple(42, range(40, 44), 10) == 40
  expect nearest_multiple(48, range(46, 50), 10) == 50
  expect nearest_multiple(45, range(41, 49), 10) is none
}

test "a tie goes to the later multiple if the earlier isn't shared" {
  expect nearest_multiple(42, range(41, 44), 4) == 44
}

test "a multiple that no Int can hold isn't taken" {
  low = Int.min_value()
  high = Int.max_value()
  expect nearest_multiple(high - 1, range(high - 2, high), 10) is none
  expect nearest_multiple(low + 1, range(low, low + 2), 10) is none
  expect nearest_multiple(low + 1, range(low, low + 2), high) == -high
  expect nearest_multiple(-1, range(low, high), high) == 0
}

test "the opposite multiple may be at either end of the shared stretch, but not past it" {
  expect opposite_multiple(50, 47, range(40, 54), 10) == 40
  expect opposite_multiple(50, 47, range(41, 54), 10) is none
  expect opposite_multiple(-50, -47, range(-54, -40), 10) == -40
  expect opposite_multiple(-50, -48, range(-54, -41), 10) is none
}

test "an opposite multiple that no Int can hold isn't taken" {
  low = Int.min_value()
  high = Int.max_value()
  expect opposite_multiple(high - 7, high - 4, range(high - 8, high), 10) is none
  expect opposite_multiple(low + 8, low + 4, range(low, low + 8), 10) is none
}
