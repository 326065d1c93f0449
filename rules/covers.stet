// What a cover is, when one exists, and which spans it can't do without.
part of rules

// Its picks are a cover that no other beats, and its handovers and its cost are theirs.
pub spec fn is_best_cover(
  cover: Cover,
  spans: [Span],
  target: Range,
  overlap: Int,
  goal: Goal,
) -> Bool {
  picks = cover.picks
  is_cover(picks, spans, target, overlap)
    and are_handovers_of(cover.handovers, picks, spans)
    and cover.cost == cost_of(picks, spans)
    and every other: List<Pick> {
      if is_cover(other, spans, target, overlap) {
        is_as_good(score_of(picks, spans, overlap), score_of(other, spans, overlap), goal)
      }
    }
}

// The portions tile the target, each lies inside its own span, and each span overlaps the next.
pub spec fn is_cover(picks: [Pick], spans: [Span], target: Range, overlap: Int) -> Bool {
  tiles(picks, target)
    and (every pick in picks {
      pick.span < spans.size and has_all(spans[pick.span], pick.portion)
    })
    and every i in 1..picks.size {
      length(shared_by(spans[picks[i - 1].span], spans[picks[i].span])) >= overlap
    }
}

pub spec fn tiles(picks: [Pick], target: Range) -> Bool {
  if picks.size == 0 { return target.start == target.end }
  picks[0].portion.start == target.start
    and picks[picks.size - 1].portion.end == target.end
    and (every pick in picks { length(pick.portion) > 0 })
    and every i in 1..picks.size { picks[i - 1].portion.end == picks[i].portion.start }
}

// Each handover names two neighboring picks and what their spans share, and is where their portions
// meet.
pub spec fn are_handovers_of(handovers: [Handover], picks: [Pick], spans: [Span]) -> Bool {
  handovers.size == max(picks.size - 1, 0) and every i, handover in handovers {
    handover.from == picks[i].span
      and handover.to == picks[i + 1].span
      and handover.at == picks[i].portion.end
      and max(handover.from, handover.to) < spans.size
      and handover.shared == shared_by(spans[handover.from], spans[handover.to])
  }
}

// This holds exactly when a cover exists.
pub spec fn is_bridged(spans: [Span], target: Range, overlap: Int) -> Bool {
  every at in target.start + 1..target.end + 1 { has_bridge(at, spans, target, overlap) }
}

pub spec fn has_bridge(at: Int, spans: [Span], target: Range, overlap: Int) -> Bool {
  any span in spans { bridges(span, at, target, overlap) }
}

// The span starts before `at`, and either reaches the target's end or could hand over to a span
// that starts at `at`.
pub spec fn bridges(span: Span, at: Int, target: Range, overlap: Int) -> Bool {
  span.start < at and span.end >= min(at + overlap, target.end)
}

// proved.stet shows that this holds exactly when a cover can't do without the span.
pub spec fn is_irreplaceable(index: Int, spans: [Span], target: Range, overlap: Int) -> Bool {
  any at in target.start + 1..target.end + 1 { is_only_bridge(index, at, spans, target, overlap) }
}

pub spec fn is_only_bridge(
  index: Int,
  at: Int,
  spans: [Span],
  target: Range,
  overlap: Int,
) -> Bool {
  0 <= index < spans.size
    and bridges(spans[index], at, target, overlap)
    and every other, span in spans { other == index or not bridges(span, at, target, overlap) }
}
