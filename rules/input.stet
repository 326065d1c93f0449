// Which input the calls accept, and what a refusal means.
part of rules

pub spec fn is_valid_input(spans: [Span], target: Range, overlap: Int, step: Int) -> Bool {
  is_valid_problem(spans, target, overlap) and step >= 1
}

// The input is valid apart from its step, which plays no part in choosing spans.
pub spec fn is_valid_problem(spans: [Span], target: Range, overlap: Int) -> Bool {
  target.start <= target.end
    and overlap >= 0
    and every span in spans { span.start <= span.end and span.cost >= 0 }
}

// The input really has the fault that the refusal names.
pub spec fn is_fault_of(
  refusal: InvalidInput,
  spans: [Span],
  target: Range,
  overlap: Int,
  step: Int,
) -> Bool {
  match refusal {
    :backward_target => target.end < target.start
    :negative_overlap => overlap < 0
    :backward_span(index) => index < spans.size and spans[index].end < spans[index].start
    :negative_cost(index) => index < spans.size and spans[index].cost < 0
    :non_positive_step => step < 1
  }
}
