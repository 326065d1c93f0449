// Short ways to write the inputs and answers of the tests that give examples.
import spancover { Cover, Goal, Handover, Pick, Range, Salvaged, Span, salvage, solve }

pub const event = Range { start: 0, end: 100 }

pub fn span(start: Int, end: Int, cost: Int = 1) -> Span { Span { start, end, cost } }

// Returns a span that costs 1 for each start and end.
pub fn spans_from(bounds: [(Int, Int)]) -> List<Span> {
  bounds.map(((start, end)) => span(start, end))
}

pub fn range(start: Int, end: Int) -> Range { Range { start, end } }

pub fn pick(span: Size, start: Int, end: Int) -> Pick { Pick { span, portion: range(start, end) } }

pub fn join(from: Size, to: Size, at: Int, shared: Range) -> Handover {
  Handover { from, to, at, shared }
}

// Returns the cover, which both calls have to give.
pub fn agreed_cover(
  spans: [Span],
  target: Range,
  overlap: Int,
  step: Int = 1,
  goal: Goal = :cheapest,
) -> Cover {
  :covered(cover) = solve(spans, target, overlap, goal, step) else panic("expected a cover")
  Cover { picks, handovers, cost, irreplaceable } = cover
  expect salvage(spans, target, overlap, goal, step)
    == Salvaged { picks, handovers, cuts: [], gaps: [], cost, irreplaceable }
  cover
}
