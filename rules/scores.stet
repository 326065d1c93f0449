// How covers and salvages are ranked.
part of rules

// What salvages are compared by.
pub spec data Score { cuts: Int, cost: Int, count: Int }

pub spec fn score_of(picks: [Pick], spans: [Span], overlap: Int) -> Score {
  Score {
    cuts: cuts_of(picks, spans, overlap).size,
    cost: cost_of(picks, spans),
    count: picks.size,
  }
}

pub spec fn cost_of(picks: [Pick], spans: [Span]) -> Int {
  picks.sum(pick => spans.get(pick.span)?.cost else 0)
}

// The fewest cuts come first, then the goal, and then the other measure.
pub spec fn is_as_good(a: Score, b: Score, goal: Goal) -> Bool {
  if a.cuts != b.cuts { return a.cuts < b.cuts }
  match goal {
    :cheapest => a.cost < b.cost or (a.cost == b.cost and a.count <= b.count)
    :fewest => a.count < b.count or (a.count == b.count and a.cost <= b.cost)
  }
}

// A cover with this cost and this number of spans is at least as good as `other`.
pub spec fn is_no_worse(cost: Int, count: Int, other: [Pick], spans: [Span], goal: Goal) -> Bool {
  other_cost = cost_of(other, spans)
  match goal {
    :cheapest => cost < other_cost or (cost == other_cost and count <= other.size)
    :fewest => count < other.size or (count == other.size and cost <= other_cost)
  }
}
