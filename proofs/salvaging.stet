// What follows from being a salvage, and why a cover is a salvage with no cuts and no gaps.
import ../rules {
  are_handovers_of, cuts_of, handovers_of, has_bridge, is_bridged, is_cover, is_in_a_portion,
  is_in_a_span, is_salvage, is_unrecorded, join_of, joins_of, no_portions_overlap,
}
import ../spancover { Pick, Range, Span }

pub proof fn salvage_loses_nothing(picks: [Pick], spans: [Span], target: Range) {
  require is_salvage(picks, spans, target)
  claim no_portions_overlap(picks)
  claim every at in target.start..target.end {
    is_in_a_portion(at, picks) == is_in_a_span(at, spans)
  }
}

proof fn portions_are_in_order(picks: [Pick]) {
  require every pick in picks { pick.portion.start < pick.portion.end }
  require every i in 1..picks.size { picks[i - 1].portion.end <= picks[i].portion.start }
  claim no_portions_overlap(picks)

  if picks.size > 0 { portions_are_in_order(picks[..picks.size - 1]) }
}

proof fn joins_without_gaps(picks: [Pick], spans: [Span]) {
  require every pick in picks { pick.span < spans.size }
  require every i in 1..picks.size { picks[i - 1].portion.end == picks[i].portion.start }
  claim joins_of(picks, spans).size == max(picks.size - 1, 0)
  claim every i, join in joins_of(picks, spans) { join == join_of(picks[i], picks[i + 1], spans) }

  if picks.size > 0 { joins_without_gaps(picks[..picks.size - 1], spans) }
}

pub proof fn cover_is_a_salvage(picks: [Pick], spans: [Span], target: Range, overlap: Int) {
  require is_cover(picks, spans, target, overlap)
  claim is_salvage(picks, spans, target) and cuts_of(picks, spans, overlap).size == 0

  portions_are_in_order(picks)
  joins_without_gaps(picks, spans)
}

pub proof fn salvage_is_a_cover(picks: [Pick], spans: [Span], target: Range, overlap: Int) {
  require is_salvage(picks, spans, target) and cuts_of(picks, spans, overlap).size == 0
  require target.start <= target.end, overlap >= 0, is_bridged(spans, target, overlap)
  claim is_cover(picks, spans, target, overlap)
  claim are_handovers_of(handovers_of(picks, spans, overlap), picks, spans)

  prove every end in target.start + 1..target.end + 1 {
    every start in target.start..end { not is_unrecorded(start, end, spans) }
  }

  joins_without_gaps(picks, spans)
}
