// Why a cover needs a span that bridges each position, and what leaves one unbridged.
import ../rules { bridges, has_bridge, is_bridged, is_cover, is_irreplaceable, is_obstacle }
import ../spancover { Obstacle, Pick, Range, Span }

// The last pick whose span starts before `at` bridges it.
proof fn some_pick_bridges(at: Int, picks: [Pick], spans: [Span], target: Range, overlap: Int) {
  require is_cover(picks, spans, target, overlap), target.start < at <= target.end
  claim any pick in picks { bridges(spans[pick.span], at, target, overlap) }

  if not picks.any(pick => bridges(spans[pick.span], at, target, overlap)) {
    prove every i in 0..picks.size { spans[picks[i].span].start < at }
  }
}

pub proof fn cover_is_bridged(picks: [Pick], spans: [Span], target: Range, overlap: Int) {
  claim if is_cover(picks, spans, target, overlap) { is_bridged(spans, target, overlap) }

  if is_cover(picks, spans, target, overlap) {
    prove every at in target.start + 1..target.end + 1 {
      has_bridge(at, spans, target, overlap)
    } by {
      some_pick_bridges(at, picks, spans, target, overlap)
    }
  }
}

pub proof fn obstacle_is_unbridged(obstacle: Obstacle, spans: [Span], target: Range, overlap: Int) {
  require is_obstacle(obstacle, spans, target, overlap), overlap >= 0
  claim not is_bridged(spans, target, overlap)

  match obstacle {
    :gap(gap) => { prove not has_bridge(gap.end, spans, target, overlap) }
    :short_handover(short) => {
      prove not has_bridge(short.shared.start, spans, target, overlap)
    }
  }
}

pub proof fn every_cover_picks(index: Int, spans: [Span], target: Range, overlap: Int) {
  claim if is_irreplaceable(index, spans, target, overlap) {
    every picks: List<Pick> {
      if is_cover(picks, spans, target, overlap) {
        any pick in picks { pick.span == index }
      }
    }
  }

  prove every picks: List<Pick> {
    every at in target.start + 1..target.end + 1 {
      if is_cover(picks, spans, target, overlap) {
        any pick in picks { bridges(spans[pick.span], at, target, overlap) }
      }
    }
  } by {
    some_pick_bridges(at, picks, spans, target, overlap)
  }
}

pub proof fn removal_unbridges(index: Int, spans: [Span], target: Range, overlap: Int) {
  require 0 <= index < spans.size
  claim if is_bridged(spans, target, overlap) {
    is_irreplaceable(index, spans, target, overlap)
      != is_bridged(spans.without(index), target, overlap)
  }
}
