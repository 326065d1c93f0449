// The terms that the package's claims are written in. They share no code with the solver.
//
// Each subject has a part in rules/, with its main terms first. This file has the few small terms
// that belong to no one subject.

pub module

part rules/input, rules/covers, rules/obstacles, rules/salvages, rules/scores, rules/step

import ./spancover {
  Cover, Goal, Handover, InvalidInput, Obstacle, Pick, Range, Salvaged, ShortHandover, Span,
}

pub spec fn length(range: Range) -> Int { range.end - range.start }

pub spec fn has_all(span: Span, range: Range) -> Bool {
  span.start <= range.start and range.end <= span.end
}

pub spec fn has_some(span: Span, range: Range) -> Bool {
  max(span.start, range.start) < min(span.end, range.end)
}

// Its length is negative if the spans don't meet.
pub spec fn shared_by(a: Span, b: Span) -> Range {
  Range { start: max(a.start, b.start), end: min(a.end, b.end) }
}

pub spec fn is_in_a_span(at: Int, spans: [Span]) -> Bool {
  any span in spans { span.start <= at < span.end }
}

pub spec fn is_increasing(indexes: [Size]) -> Bool {
  every j in 0..indexes.size {
    every i in 0..j { indexes[i] < indexes[j] }
  }
}
