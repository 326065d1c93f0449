import ../tests/helpers { event, spans_from }

// Lays out all of these spans over 0..100.
fn layout_of(bounds: [(Int, Int)], overlap: Int, step: Int = 1) -> Layout {
  problem = Problem(spans_from(bounds), event, overlap)
  lay_out(problem.pieces, problem, step)
}

test "portions end at the joins, and at the edges of the gaps and the target" {
  layout = layout_of([(5, 30), (20, 45), (60, 81), (80, 120)], 5)
  expect layout.picks.map(pick => "{pick.portion}") == ["5..25", "25..45", "60..80", "80..100"]
}

test "a join is a cut if it's short of the overlap, and a gap is no join" {
  layout = layout_of([(0, 25), (20, 44), (40, 60), (60, 70), (71, 100)], 5)
  expect layout.handovers.map(handover => "{handover.shared}") == ["20..25"]
  expect layout.cuts.map(cut => "{cut.shared}") == ["40..44", "60..60"]
}

fn portions_of(bounds: [(Int, Int)], step: Int) -> List<Text> {
  layout_of(bounds, 5, step).picks.map(pick => "{pick.portion}")
}

test "a step moves handovers and cuts with their portions, and no edge" {
  bounds = [(5, 30), (20, 45), (61, 84), (80, 120)]
  expect portions_of(bounds, 7) == ["5..28", "28..45", "61..84", "84..100"]

  layout = layout_of(bounds, 5, 7)
  expect layout.handovers.map(handover => handover.at) == [28]
  expect layout.cuts.map(cut => cut.at) == [84]
}

test "a join stays in the middle if its spans share no multiple" {
  expect portions_of([(0, 47), (43, 100)], 10) == ["0..45", "45..100"]
  expect portions_of([(0, 47), (47, 100)], 10) == ["0..47", "47..100"]
}

test "of the joins that would move to one multiple, the nearest gets it" {
  expect portions_of([(0, 54), (44, 55), (45, 100)], 5) == ["0..45", "45..50", "50..100"]
  expect portions_of([(0, 54), (44, 59), (45, 100)], 10) == ["0..50", "50..52", "52..100"]
  expect portions_of([(0, 54), (42, 57), (45, 100)], 10) == ["0..48", "48..50", "50..100"]
  expect portions_of([(0, 52), (40, 53), (41, 54), (42, 100)], 10)
    == ["0..40", "40..47", "47..50", "50..100"]
  expect portions_of([(0, 60), (42, 61), (43, 62), (44, 100)], 10)
    == ["0..50", "50..52", "52..60", "60..100"]
}

test "of two that are equally near, the later gets it" {
  expect portions_of([(0, 54), (44, 57), (45, 100)], 10) == ["0..49", "49..50", "50..100"]
}

test "a nearer join doesn't hold back a multiple that it can't take itself" {
  expect portions_of([(0, 51), (41, 53), (51, 100)], 10) == ["0..50", "50..52", "52..100"]
}
