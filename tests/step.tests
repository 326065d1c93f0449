import spancover { Cover, Salvaged, ShortHandover, Span, salvage, solve }
import ./helpers { agreed_cover, event, join, pick, range, span }

const offers: List<Span> = [span(0, 60, 5), span(50, 100, 4), span(58, 100, 1), span(20, 100, 9)]

test "a handover moves to the nearest multiple, with the portions on both sides" {
  (step, at) = each((4, 56), (9, 54), (1, 55))
  expect agreed_cover(offers, event, 5, step) == Cover {
    picks: [pick(0, 0, at), pick(1, at, 100)],
    handovers: [join(0, 1, at, range(50, 60))],
    cost: 9,
    irreplaceable: [0],
  }
}

test "the step is 1 unless it's given" {
  expect solve(offers, event, 5) == :covered(agreed_cover(offers, event, 5, 1))
  expect salvage(offers, event, 5) == salvage(offers, event, 5, step: 1)
}

test "of two multiples that are equally near, the earlier is taken" {
  cover = agreed_cover([span(0, 61), span(30, 100)], event, 10, 10)
  expect cover.picks == [pick(0, 0, 40), pick(1, 40, 100)]
  expect cover.handovers == [join(0, 1, 40, range(30, 61))]
}

test "the goal still chooses the spans" {
  spans = [
    span(-10, 70, 120),
    span(62, 110, 30),
    span(104, 150, 35),
    span(55, 152, 200),
    span(140, 185, 90),
  ]

  cheapest = agreed_cover(spans, range(0, 180), 5, 5)
  expect cheapest.picks == [pick(0, 0, 65), pick(1, 65, 105), pick(2, 105, 145), pick(4, 145, 180)]
  expect cheapest.cost == 275 and cheapest.irreplaceable == [0, 4]

  fewest = agreed_cover(spans, range(0, 180), 5, 5, :fewest)
  expect fewest.picks == [pick(0, 0, 60), pick(3, 60, 145), pick(4, 145, 180)]
  expect fewest.cost == 410 and fewest.irreplaceable == [0, 4]
}

test "a cut moves too, and a gap's edges don't" {
  spans = [span(3, 40), span(38, 70), span(25, 70, 50), span(64, 93)]
  expect salvage(spans, event, 10, step: 4) == Salvaged {
    picks: [pick(0, 3, 32), pick(2, 32, 68), pick(3, 68, 93)],
    handovers: [join(0, 2, 32, range(25, 40))],
    cuts: [join(2, 3, 68, range(64, 70))],
    gaps: [range(0, 3), range(93, 100)],
    cost: 52,
    irreplaceable: [0, 2, 3],
  }
}

test "a cut may move to the very end of what's shared" {
  expect salvage([span(0, 50), span(38, 52), span(51, 100)], event, 20, step: 4) == Salvaged {
    picks: [pick(0, 0, 44), pick(1, 44, 52), pick(2, 52, 100)],
    handovers: [],
    cuts: [join(0, 1, 44, range(38, 50)), join(1, 2, 52, range(51, 52))],
    gaps: [],
    cost: 3,
    irreplaceable: [0, 1, 2],
  }
}

test "multiples are counted from 0, and not from the target's start" {
  cover = agreed_cover([span(-110, -40, 2), span(-62, 0, 3)], range(-103, -3), 5, 8)
  expect cover.picks == [pick(0, -103, -48), pick(1, -48, -3)]
  expect cover.handovers == [join(0, 1, -48, range(-62, -40))]
}

test "positions can be nanoseconds since 1970" {
  base = 1_700_000_000_000_000_000
  target = range(base, base + 10_000_000_000)
  spans = [span(base, base + 6_000_000_000), span(base + 4_030_000_000, target.end)]
  expect agreed_cover(spans, target, 1_000_000_000, 1).handovers[0].at == base + 5_015_000_000
  expect agreed_cover(spans, target, 1_000_000_000, 40_000_000).handovers[0].at
    == base + 5_000_000_000
}

test "a blocked answer is as it is with no step" {
  spans = [span(0, 45), span(41, 90)]
  expect solve(spans, event, 10, step: 4) == solve(spans, event, 10)
  expect solve(spans, event, 10, step: 4) == :blocked([
    :short_handover(ShortHandover { from: 0, to: 1, shared: range(41, 45) }),
    :gap(range(90, 100)),
  ])
}

test "a step below 1 is refused, even for an empty target" {
  step = each(0, -4, Int.min_value())
  expect solve(offers, event, 5, step: step) fails :non_positive_step
  expect salvage(offers, event, 5, step: step) fails :non_positive_step
  expect solve([], range(7, 7), 5, step: step) fails :non_positive_step
  expect salvage([], range(7, 7), 5, step: step) fails :non_positive_step
}

test "a step below 1 is refused before any other fault" {
  expect solve([span(9, 8)], range(1, 0), -1, step: 0) fails :non_positive_step
  expect salvage([span(9, 8)], range(1, 0), -1, step: 0) fails :non_positive_step
}

test "a step never gives a span a position that it doesn't have" {
  expect agreed_cover([span(0, 47), span(43, 100)], event, 4, 10).picks
    == [pick(0, 0, 45), pick(1, 45, 100)]
}

test "spans that only touch hand over just there, if no overlap is required" {
  expect agreed_cover([span(0, 50), span(50, 100)], event, 0, 7) == Cover {
    picks: [pick(0, 0, 50), pick(1, 50, 100)],
    handovers: [join(0, 1, 50, range(50, 50))],
    cost: 2,
    irreplaceable: [0, 1],
  }
}

test "a step never leaves a pick with no portion" {
  expect agreed_cover([span(0, 54), span(44, 55), span(45, 100)], event, 10, 10).picks
    == [pick(0, 0, 49), pick(1, 49, 50), pick(2, 50, 100)]
}

// Where the handovers fall in a cover of the event that needs all these spans, in this order.
fn handovers_along(spans: [Span], overlap: Int, step: Int) -> List<Int> {
  cover = agreed_cover(spans, event, overlap, step)
  positions = cover.handovers.map(handover => Int(handover.at))
  bounds = [0] + positions + [100]
  expect cover.picks == List.filled_by(spans.size, i => pick(i, bounds[i], bounds[i + 1]))
  expect cover.irreplaceable == cover.picks.map(pick => pick.span)
  positions
}

test "a join that loses its nearest multiple takes the one on its other side" {
  expect agreed_cover([span(0, 54), span(44, 55), span(45, 100)], event, 10, 5) == Cover {
    picks: [pick(0, 0, 45), pick(1, 45, 50), pick(2, 50, 100)],
    handovers: [join(0, 1, 45, range(44, 54)), join(1, 2, 50, range(45, 55))],
    cost: 3,
    irreplaceable: [0, 1, 2],
  }

  expect handovers_along([span(0, 58), span(42, 61), span(45, 100)], 15, 10) == [50, 60]
}

test "two joins can take second choices in opposite directions" {
  spans = [span(0, 60), span(36, 62), span(38, 64), span(40, 100)]
  expect handovers_along(spans, 24, 1) == [48, 50, 52]
  expect handovers_along(spans, 24, 10) == [40, 50, 60]
  expect agreed_cover(spans, event, 24, 10).cost == 4
}

test "a second choice never takes a join past its neighbor" {
  spans = [span(0, 66), span(26, 67), span(27, 68), span(28, 100)]
  expect handovers_along(spans, 40, 10) == [40, 47, 50]
}

test "of two joins with one second choice, the nearer gets it, or the later if they tie" {
  var spans = [span(0, 47), span(33, 50), span(36, 64), span(50, 67), span(53, 100)]
  expect handovers_along(spans, 14, 10) == [40, 43, 50, 60]

  spans[1] = span(33, 52)
  expect handovers_along(spans, 14, 10) == [40, 50, 57, 60]
}

test "a join keeps its nearest multiple, though moving on would make room for another" {
  expect handovers_along([span(0, 53), span(41, 60), span(42, 100)], 12, 10) == [47, 50]
}

test "a join may move to the very end of what's shared" {
  expect agreed_cover([span(0, 60), span(50, 100)], event, 10, 20).handovers
    == [join(0, 1, 60, range(50, 60))]
}

test "a salvage with a cut and gaps gives second choices too, at negative positions" {
  spans = [span(-97, -46), span(-56, -45), span(-55, -21), span(-24, -3)]
  expect salvage(spans, range(-100, 0), 10, step: 5) == Salvaged {
    picks: [pick(0, -97, -55), pick(1, -55, -50), pick(2, -50, -23), pick(3, -23, -3)],
    handovers: [join(0, 1, -55, range(-56, -46)), join(1, 2, -50, range(-55, -45))],
    cuts: [join(2, 3, -23, range(-24, -21))],
    gaps: [range(-100, -97), range(-3, 0)],
    cost: 4,
    irreplaceable: [0, 1, 2, 3],
  }
}

test "the largest positions and steps don't overflow" {
  low = Int.min_value()
  high = Int.max_value()
  spans = [span(low, low + 9), span(low + 1, 9), span(-1, high - 1), span(high - 9, high)]
  expect agreed_cover(spans, range(low, high), 2, high).handovers.map(handover => handover.at)
    == [-high, 0, high - 5]

  wide = [span(low, high - 1), span(low + 1, high)]
  expect agreed_cover(wide, range(low, high), high, high).picks
    == [pick(0, low, 0), pick(1, 0, high)]
}
