import spancover { Goal, Salvaged, ShortHandover, salvage }
import ./helpers { event, join, pick, range, span }

const nothing = Salvaged {
  picks: [],
  handovers: [],
  cuts: [],
  gaps: [],
  cost: 0,
  irreplaceable: [],
}

test "what no span has is listed as gaps, and the goal decides the rest" {
  spans = [span(0, 30, 3), span(20, 45, 2), span(-10, 45, 9), span(60, 90, 4)]
  either = Salvaged { ..nothing, gaps: [range(45, 60), range(90, 100)], irreplaceable: [3] }
  expect salvage(spans, event, 5) == Salvaged {
    ..either,
    picks: [pick(0, 0, 25), pick(1, 25, 45), pick(3, 60, 90)],
    handovers: [join(0, 1, 25, range(20, 30))],
    cost: 9,
  }

  expect salvage(spans, event, 5, :fewest)
    == Salvaged { ..either, picks: [pick(2, 0, 45), pick(3, 60, 90)], cost: 13 }
}

test "between gaps, a cheaper copy wins and a free span that adds nothing is left out" {
  spans = [span(10, 40, 3), span(10, 40, 2), span(60, 90, 4), span(65, 85, 0)]
  expect salvage(spans, event, 5) == Salvaged {
    ..nothing,
    picks: [pick(1, 10, 40), pick(2, 60, 90)],
    gaps: [range(0, 10), range(40, 60), range(90, 100)],
    cost: 6,
    irreplaceable: [2],
  }
}

test "a cut may share nothing" {
  expect salvage([span(0, 50, 5), span(47, 100, 4), span(50, 100, 1)], event, 10) == Salvaged {
    ..nothing,
    picks: [pick(0, 0, 50), pick(2, 50, 100)],
    cuts: [join(0, 2, 50, range(50, 50))],
    cost: 6,
    irreplaceable: [0],
  }
}

test "a span that saves a cut is picked at any cost, and is irreplaceable" {
  spans = [span(0, 40, 1), span(38, 70, 1), span(25, 70, 50), span(68, 100, 1)]
  expect salvage(spans, event, 10) == Salvaged {
    ..nothing,
    picks: [pick(0, 0, 32), pick(2, 32, 69), pick(3, 69, 100)],
    handovers: [join(0, 2, 32, range(25, 40))],
    cuts: [join(2, 3, 69, range(68, 70))],
    cost: 52,
    irreplaceable: [0, 2, 3],
  }
}

test "a span that's just too short to save a cut is left out" {
  spans = [span(0, 30), span(28, 100), span(26, 33)]
  expect spancover.solve(spans, event, 5)
    == :blocked([:short_handover(ShortHandover { from: 0, to: 2, shared: range(26, 30) })])
  expect salvage(spans, event, 5) == Salvaged {
    ..nothing,
    picks: [pick(0, 0, 29), pick(1, 29, 100)],
    cuts: [join(0, 1, 29, range(28, 30))],
    cost: 2,
    irreplaceable: [0, 1],
  }
}

test "one cut can get past two short handovers" {
  spans = [span(0, 45, 1), span(40, 48, 1), span(43, 100, 1)]
  expect spancover.solve(spans, event, 10) is :blocked([:short_handover(a), :short_handover(b)])
    and (a.shared, b.shared) == (range(40, 45), range(43, 48))
  expect salvage(spans, event, 10) == Salvaged {
    ..nothing,
    picks: [pick(0, 0, 44), pick(2, 44, 100)],
    cuts: [join(0, 2, 44, range(43, 45))],
    cost: 2,
    irreplaceable: [0, 2],
  }
}

test "the goal decides where the cut goes" {
  spans = [span(0, 45, 1), span(40, 100, 9), span(30, 49, 2), span(46, 100, 3)]
  expect salvage(spans, event, 10) == Salvaged {
    ..nothing,
    picks: [pick(0, 0, 37), pick(2, 37, 47), pick(3, 47, 100)],
    handovers: [join(0, 2, 37, range(30, 45))],
    cuts: [join(2, 3, 47, range(46, 49))],
    cost: 6,
    irreplaceable: [0],
  }

  expect salvage(spans, event, 10, :fewest) == Salvaged {
    ..nothing,
    picks: [pick(0, 0, 42), pick(1, 42, 100)],
    cuts: [join(0, 1, 42, range(40, 45))],
    cost: 10,
    irreplaceable: [0],
  }
}

test "a scrap is kept whatever it costs" {
  expect salvage([span(0, 50, 2), span(48, 52, 70), span(60, 63, 1)], event, 5) == Salvaged {
    ..nothing,
    picks: [pick(0, 0, 49), pick(1, 49, 52), pick(2, 60, 63)],
    cuts: [join(0, 1, 49, range(48, 50))],
    gaps: [range(52, 60), range(63, 100)],
    cost: 73,
    irreplaceable: [0, 1, 2],
  }
}

test "a full cover wins, though a cut would be cheaper" {
  spans = [span(0, 60, 5), span(50, 100, 4), span(58, 100, 1), span(20, 100, 9)]
  expect salvage(spans, event, 5) == Salvaged {
    ..nothing,
    picks: [pick(0, 0, 55), pick(1, 55, 100)],
    handovers: [join(0, 1, 55, range(50, 60))],
    cost: 9,
    irreplaceable: [0],
  }
}

test "if nothing was recorded, the target is one gap" {
  expect salvage([span(30, 30, 1), span(100, 120, 1)], event, 5)
    == Salvaged { ..nothing, gaps: [event] }
}

test "an empty target gives empty lists" {
  expect salvage([span(0, 100, 1)], range(7, 7), 5, each(Goal.all)) == nothing
}

test "input that has no meaning is refused, even outside the target" {
  expect salvage([span(30, 30, 1), span(100, 120, -1)], event, 5) fails :negative_cost(1)
  expect salvage([span(0, 100, 1), span(300, 200, 1)], event, 0) fails :backward_span(1)
  expect salvage([], range(1, 0), 0) fails :backward_target
  expect salvage([], event, -1) fails :negative_overlap
}

test "the largest positions, costs and overlaps don't overflow" {
  low = Int.min_value()
  high = Int.max_value()
  spans = [span(low + 1, high - 2, high), span(-2, high - 1, high), span(high - 1, high, high)]
  expect salvage(spans, range(low, high), high) == Salvaged {
    picks: [
      pick(0, low + 1, high / 2 - 2),
      pick(1, high / 2 - 2, high - 1),
      pick(2, high - 1, high),
    ],
    handovers: [join(0, 1, high / 2 - 2, range(-2, high - 2))],
    cuts: [join(1, 2, high - 1, range(high - 1, high - 1))],
    gaps: [range(low, low + 1)],
    cost: 3 * i128(high),
    irreplaceable: [0, 1, 2],
  }
}
