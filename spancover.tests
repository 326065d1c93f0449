import ./tests/helpers { agreed_cover, event, join, pick, range, span }

// Returns what `solve` gives with its default goal and step.
fn cover_of(spans: [Span], target: Range, overlap: Int) -> Cover {
  :covered(cover) = solve(spans, target, overlap) else panic("expected a cover")
  cover
}

test "each span hands over in the middle of what it shares with the next" {
  cover = cover_of([span(65, 130, 4), span(-10, 40, 2), span(30, 70, 3)], event, 5)
  expect cover.cost == 9
  expect cover.picks == [
    Pick { span: 1, portion: range(0, 35) },
    Pick { span: 2, portion: range(35, 67) },
    Pick { span: 0, portion: range(67, 100) },
  ]
  expect cover.handovers == [
    Handover { from: 1, to: 2, at: 35, shared: range(30, 40) },
    Handover { from: 2, to: 0, at: 67, shared: range(65, 70) },
  ]
}

test "the goal is the cheapest cover unless another is given" {
  spans = [span(0, 100, 9), span(0, 60), span(50, 100)]
  expect cover_of(spans, event, 5).cost == 2
  expect solve(spans, event, 5, :fewest) is :covered(cover) and cover.cost == 9
}

test "of two covers that cost the same, the one with fewer spans wins" {
  expect agreed_cover([span(0, 60, 2), span(50, 100, 3), span(0, 100, 5)], event, 5)
    == Cover { picks: [pick(2, 0, 100)], handovers: [], cost: 5, irreplaceable: [] }
}

test "a handover rounds down at negative positions too" {
  expect cover_of([span(-10, -3), span(-6, 0)], range(-10, 0), 3).handovers[0].at == -5
}

test "a span that only bridges a handover still gets a portion" {
  cover = cover_of([span(0, 54), span(44, 55), span(45, 100)], event, 10)
  expect cover.picks.map(pick => pick.portion) == [range(0, 49), range(49, 50), range(50, 100)]
}

test "one span needs no overlap, even if the target is shorter than that" {
  cover = cover_of([span(0, 100)], event, 500)
  expect cover.picks == [Pick { span: 0, portion: event }] and cover.handovers.is_empty()
}

test "an empty target is covered by no spans" {
  cover = cover_of([span(0, 100)], range(7, 7), 5)
  expect cover.picks.is_empty() and cover.handovers.is_empty() and cover.cost == 0
  expect cover.irreplaceable.is_empty()
}

test "a chosen span isn't irreplaceable if a dearer one could stand in" {
  cover = cover_of([span(50, 100), span(0, 60), span(0, 55, 99)], event, 5)
  expect cover.picks.map(pick => pick.span) == [1, 0]
  expect cover.irreplaceable == [0]
}

test "a span can be irreplaceable for its overlap alone" {
  spans = [span(0, 51), span(49, 100), span(40, 60)]
  expect cover_of(spans, event, 2).irreplaceable == [0, 1]
  expect cover_of(spans, event, 3).irreplaceable == [0, 1, 2]
}

test "neither of two copies is irreplaceable" {
  expect cover_of([span(0, 100), span(0, 100), span(98, 100)], event, 5).irreplaceable.is_empty()
}

test "several spans can stand in for one" {
  expect cover_of([span(0, 100), span(0, 55), span(50, 100)], event, 5).irreplaceable.is_empty()
}

test "every obstacle is reported, from left to right" {
  expect solve([span(80, 100), span(28, 60), span(0, 30)], event, 5) == :blocked([
    :short_handover(ShortHandover { from: 2, to: 1, shared: range(28, 30) }),
    :gap(range(60, 80)),
  ])
}

test "a span that mends a gap has to reach the overlap past both its ends" {
  spans = [span(0, 60), span(80, 100)]
  expect solve(spans, event, 5) == :blocked([:gap(range(60, 80))])
  expect solve(spans + [span(60, 80)], event, 5) == :blocked([
    :short_handover(ShortHandover { from: 0, to: 2, shared: range(60, 60) }),
    :short_handover(ShortHandover { from: 2, to: 1, shared: range(80, 80) }),
  ])

  mended = spans[..] + [span(55, 85)]
  picks = [
    Pick { span: 0, portion: range(0, 57) },
    Pick { span: 2, portion: range(57, 82) },
    Pick { span: 1, portion: range(82, 100) },
  ]
  expect cover_of(mended, event, 5).picks == picks and salvage(mended, event, 5).picks == picks
}

test "a span can mend a short handover with nothing to spare" {
  expect agreed_cover([span(0, 30), span(28, 100), span(25, 33)], event, 5) == Cover {
    picks: [pick(0, 0, 27), pick(2, 27, 30), pick(1, 30, 100)],
    handovers: [join(0, 2, 27, range(25, 30)), join(2, 1, 30, range(28, 33))],
    cost: 3,
    irreplaceable: [0, 1, 2],
  }
}

test "gaps can be mended beside a span that's shorter than the overlap" {
  spans = [span(0, 40), span(50, 52), span(60, 100)]
  expect solve(spans, event, 5) == :blocked([:gap(range(40, 50)), :gap(range(52, 60))])

  mended = cover_of(spans + [span(35, 55), span(47, 65)], event, 5)
  expect mended.picks.map(pick => pick.span) == [0, 3, 4, 2]
}

test "the largest positions, costs and overlaps don't overflow" {
  low = Int.min_value()
  high = Int.max_value()
  cover = cover_of([span(low, high - 1, high), span(-1, high, high)], range(low, high), high)
  expect cover.cost == 2 * i128(high)
  expect cover.handovers[0].at == high / 2 - 1
  expect solve([span(low, high - 1), span(0, high)], range(low, high), high) is :blocked(_)
}

test "input that has no meaning is refused, even outside the target" {
  expect solve([], Range { start: 1, end: 0 }, 0) fails :backward_target
  expect solve([span(0, 100)], event, -1) fails :negative_overlap
  expect solve([span(0, 100), span(300, 200)], event, 0) fails :backward_span(1)
  expect solve([span(0, 100), span(200, 300, -1)], event, 0) fails :negative_cost(1)
}

test "of several faults, both calls name the first" {
  expect solve([span(9, 8)], range(100, 0), -1) fails :backward_target
  expect salvage([span(9, 8)], range(100, 0), -1) fails :backward_target

  expect solve([span(9, 8)], event, -1) fails :negative_overlap
  expect salvage([span(9, 8)], event, -1) fails :negative_overlap

  expect solve([span(0, 100, -1), span(9, 8)], event, 5) fails :negative_cost(0)
  expect salvage([span(0, 100, -1), span(9, 8)], event, 5) fails :negative_cost(0)

  expect solve([span(0, 100), span(9, 8, -1)], event, 5) fails :backward_span(1)
  expect salvage([span(0, 100), span(9, 8, -1)], event, 5) fails :backward_span(1)
}

test "a refusal says what's wrong" {
  expect "{InvalidInput.backward_target}" == "the target ends before it starts"
  expect "{InvalidInput.negative_overlap}" == "the required overlap is negative"
  expect "{InvalidInput.backward_span(3)}" == "span 3 ends before it starts"
  expect "{InvalidInput.negative_cost(4)}" == "span 4 has a negative cost"
  expect "{InvalidInput.non_positive_step}" == "the step isn't positive"
}
