// Why two salvages that pick the same spans have the same joins, wherever those fall.
import ../rules {
  are_same_joins, cuts_of, handovers_of, have_same_spans, is_salvage, join_of, joins_of,
}
import ../spancover { Pick, Range, Span }

pub proof fn same_spans_join_alike(
  a: [Pick],
  b: [Pick],
  spans: [Span],
  target: Range,
  overlap: Int,
) {
  require is_salvage(a, spans, target), is_salvage(b, spans, target), have_same_spans(a, b)
  claim are_same_joins(handovers_of(a, spans, overlap), handovers_of(b, spans, overlap))
  claim are_same_joins(cuts_of(a, spans, overlap), cuts_of(b, spans, overlap))

  first_picks_join_alike(a.size, a, b, spans, target, overlap)
}

proof fn first_picks_join_alike(
  count: Int,
  a: [Pick],
  b: [Pick],
  spans: [Span],
  target: Range,
  overlap: Int,
) {
  require is_salvage(a, spans, target), is_salvage(b, spans, target), have_same_spans(a, b)
  require 0 <= count <= a.size
  claim are_same_joins(
    handovers_of(a[..count], spans, overlap),
    handovers_of(b[..count], spans, overlap),
  )
  claim are_same_joins(cuts_of(a[..count], spans, overlap), cuts_of(b[..count], spans, overlap))

  decreases count

  if count >= 2 {
    first_picks_join_alike(count - 1, a, b, spans, target, overlap)
    prove (join_of(a[count - 2], a[count - 1], spans) is none)
      == (join_of(b[count - 2], b[count - 1], spans) is none)
  }
}
