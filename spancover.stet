// Picks the cheapest or the fewest spans that cover a target, with a required overlap wherever one
// hands over to the next.
//
// Positions and costs are whole numbers in the caller's own units. An answer names a span by its
// index in the list that the caller passed.

pub module

// The positions from `start` up to `end`, and not `end` itself.
pub data Range { start: Int, end: Int }

Range is Shown {
  fn text(self) -> Text { "{@start}..{@end}" }
}

// A range that's on offer. Its whole cost is paid however little of it is used.
pub data Span { start: Int, end: Int, cost: Int }

// What to keep as low as possible: the total cost, or the number of spans. The other breaks ties.
pub type Goal = cheapest | fewest

// Something that's enough by itself to prevent a cover.
pub type Obstacle =
  // No span has any of this part of the target.
  | gap(Range)
  | short_handover(ShortHandover)

// Two spans that meet, but share less than the required overlap, where no span extends past both
// ends of what they share. `shared` is empty if they only touch.
pub data ShortHandover { from: Size, to: Size, shared: Range }

Obstacle is Shown {
  fn text(self) -> Text {
    match self {
      :gap(gap) => "no span covers {gap}"
      :short_handover(short) => "spans {short.from} and {short.to} share only {short.shared}"
    }
  }
}

// Input that has no meaning. A case that holds a number names the span at fault.
pub type InvalidInput =
  | backward_target
  | negative_overlap
  | backward_span(Size)
  | negative_cost(Size)

InvalidInput is Shown {
  fn text(self) -> Text {
    match self {
      :backward_target => "the target ends before it starts"
      :negative_overlap => "the required overlap is negative"
      :backward_span(index) => "span {index} ends before it starts"
      :negative_cost(index) => "span {index} has a negative cost"
    }
  }
}

fn check_input(spans: [Span], target: Range, overlap: Int) fails InvalidInput {
  if target.end < target.start { fail :backward_target }
  if overlap < 0 { fail :negative_overlap }
  for index, span in spans {
    if span.end < span.start { fail :backward_span(index) }

    // The cheapest set would take such a span even if it had no use for it.
    if span.cost < 0 { fail :negative_cost(index) }
  }
}
