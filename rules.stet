// The terms that the package's claims are written in. They share no code with the solver.

pub module

import ./spancover { Range, Span }

pub spec fn is_valid_input(spans: [Span], target: Range, overlap: Int) -> Bool {
  target.start <= target.end
    and overlap >= 0
    and every span in spans { span.start <= span.end and span.cost >= 0 }
}

pub spec fn has_some(span: Span, range: Range) -> Bool {
  max(span.start, range.start) < min(span.end, range.end)
}
