import ../spancover { Span }

// Lays out all of these spans over 0..100.
fn layout_of(bounds: [(Int, Int)], overlap: Int) -> Layout {
  spans = bounds.map(((start, end)) => Span { start, end, cost: 1 })
  problem = Problem(spans, Range { start: 0, end: 100 }, overlap)
  lay_out(problem.pieces, problem)
}

test "portions end at the joins, and at the edges of the gaps and the target" {
  layout = layout_of([(5, 30), (20, 45), (60, 81), (80, 120)], 5)
  expect layout.picks.map(pick => "{pick.portion}") == ["5..25", "25..45", "60..80", "80..100"]
}

test "a join is a cut if it's short of the overlap, and a gap is no join" {
  layout = layout_of([(0, 25), (20, 44), (40, 60), (60, 70), (71, 100)], 5)
  expect layout.handovers.map(handover => "{handover.shared}") == ["20..25"]
  expect layout.cuts.map(cut => "{cut.shared}") == ["40..44", "60..60"]
}
