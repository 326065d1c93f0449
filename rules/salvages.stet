// What a salvage is, and which joins and gaps it has.
part of rules

// Its picks are a salvage that no other beats, and its joins and its cost are theirs.
pub spec fn is_best_salvage(
  salvaged: Salvaged,
  spans: [Span],
  target: Range,
  overlap: Int,
  goal: Goal,
) -> Bool {
  picks = salvaged.picks
  is_salvage(picks, spans, target)
    and salvaged.handovers == handovers_of(picks, spans, overlap)
    and salvaged.cuts == cuts_of(picks, spans, overlap)
    and salvaged.cost == cost_of(picks, spans)
    and every other: List<Pick> {
      if is_salvage(other, spans, target) {
        is_as_good(score_of(picks, spans, overlap), score_of(other, spans, overlap), goal)
      }
    }
}

// The portions go from left to right within the target, each lies inside its own span, and nothing
// was recorded before, between or after them.
pub spec fn is_salvage(picks: [Pick], spans: [Span], target: Range) -> Bool {
  if picks.size == 0 { return is_unrecorded(target.start, target.end, spans) }
  is_unrecorded(target.start, picks[0].portion.start, spans)
    and is_unrecorded(picks[picks.size - 1].portion.end, target.end, spans)
    and (every pick in picks {
      pick.span < spans.size
        and has_all(spans[pick.span], pick.portion)
        and target.start <= pick.portion.start < pick.portion.end <= target.end
    })
    and every i in 1..picks.size {
      picks[i - 1].portion.end <= picks[i].portion.start
        and is_unrecorded(picks[i - 1].portion.end, picks[i].portion.start, spans)
    }
}

// No span has any position from `start` up to `end`.
pub spec fn is_unrecorded(start: Int, end: Int, spans: [Span]) -> Bool {
  every span in spans { max(span.start, start) >= min(span.end, end) }
}

pub spec fn is_in_a_portion(at: Int, picks: [Pick]) -> Bool {
  any pick in picks { pick.portion.start <= at < pick.portion.end }
}

pub spec fn no_portions_overlap(picks: [Pick]) -> Bool {
  every j in 0..picks.size {
    every i in 0..j { picks[i].portion.end <= picks[j].portion.start }
  }
}

pub spec fn handovers_of(picks: [Pick], spans: [Span], overlap: Int) -> [Handover] {
  joins_of(picks, spans).filter(join => length(join.shared) >= overlap)
}

pub spec fn cuts_of(picks: [Pick], spans: [Span], overlap: Int) -> [Handover] {
  joins_of(picks, spans).filter(join => length(join.shared) < overlap)
}

// A handover or a cut for each place where two portions meet, from left to right.
pub spec fn joins_of(picks: [Pick], spans: [Span]) -> [Handover] {
  if picks.size < 2 { return [] }
  earlier = joins_of(picks[..picks.size - 1], spans)
  last = join_of(picks[picks.size - 2], picks[picks.size - 1], spans) else return earlier
  earlier + [last]
}

// Two picks have a join if their portions meet.
pub spec fn join_of(from: Pick, to: Pick, spans: [Span]) -> Handover? {
  if from.portion.end != to.portion.start or max(from.span, to.span) >= spans.size { return none }
  shared = shared_by(spans[from.span], spans[to.span])
  Handover { from: from.span, to: to.span, at: to.portion.start, shared }
}

// These are all the gaps, each one whole, from left to right.
pub spec fn are_the_gaps(gaps: [Range], spans: [Span], target: Range) -> Bool {
  (every gap in gaps { is_gap(gap, spans, target) })
    and (every at in target.start..target.end {
      is_in_a_span(at, spans) or any gap in gaps { gap.start <= at < gap.end }
    })
    and every j in 0..gaps.size {
      every i in 0..j { gaps[i].end < gaps[j].start }
    }
}
