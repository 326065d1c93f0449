// Refuses input that has no meaning.
import ../rules { is_fault_of, is_valid_input }
import ../spancover { InvalidInput, Range, Span }

// Fails with the first fault that it finds.
pub fn check_input(spans: [Span], target: Range, overlap: Int, step: Int) fails InvalidInput {
  claim succeeds == is_valid_input(spans, target, overlap, step)
  claim if fails InvalidInput(refusal) { is_fault_of(refusal, spans, target, overlap, step) }

  if step < 1 { fail :non_positive_step }
  if target.end < target.start { fail :backward_target }
  if overlap < 0 { fail :negative_overlap }
  for index, span in spans {
    if span.end < span.start { fail :backward_span(index) }

    // The cheapest set would take such a span even if it had no use for it.
    if span.cost < 0 { fail :negative_cost(index) }
  }
}
