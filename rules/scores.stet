// How covers and salvages are ranked.
part of rules

// A cover has no cuts, so covers differ only in their cost and their count.
pub spec data Score { cuts: Int, cost: Int, count: Int }

pub spec fn score_of(picks: [Pick], spans: [Span], overlap: Int) -> Score {
  Score {
    cuts: cuts_of(picks, spans, overlap).size,
    cost: cost_of(picks, spans),
    count: picks.size,
  }
}

pub spec fn cost_of(picks: [Pick], spans: [Span]) -> Int {
  picks.sum(pick => spans.get(pick.span)?.cost else 0)
}

// The fewest cuts come first, then the goal, and then the other measure.
pub spec fn is_as_good(a: Score, b: Score, goal: Goal) -> Bool {
  if a.cuts != b.cuts { return a.cuts < b.cuts }
  match goal {
    :cheapest => a.cost < b.cost or (a.cost == b.cost and a.count <= b.count)
    :fewest => a.count < b.count or (a.count == b.count and a.cost <= b.cost)
  }
}
