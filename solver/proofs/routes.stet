// What the search knows about its routes.
part of search

spec fn Route.score(self) -> Score { Score { cuts: @cuts, cost: @cost, count: @count } }

// The route's score once it has led to a piece that starts at `start`, without that piece.
spec fn Route.score_leading_to(self, start: Int, problem: Problem) -> Score {
  is_cut = start <= @end < min(start + problem.overlap, problem.target.end)
  Score { cuts: @cuts + if is_cut { 1 } else { 0 }, cost: @cost, count: @count }
}

// The route's last piece starts before `start`, and nothing is lost on the way from it to there.
spec fn Route.can_lead_to(self, start: Int, problem: Problem) -> Bool {
  @last < problem.pieces.size
    and problem.pieces[@last].start < start
    and is_unrecorded(@end, start, problem.spans)
}

spec fn is_best_reaching(best: Route, position: Int, routes: [Route], goal: Goal) -> Bool {
  best.end >= position and every other in routes {
    if other.end >= position { is_as_good(best.score(), other.score(), goal) }
  }
}

// Of the first `done` routes, the one at `previous` is the best to lead to `start`, with this
// score.
spec fn is_best_lead(
  previous: Size?,
  score: Score,
  start: Int,
  done: Int,
  routes: [Route],
  problem: Problem,
  goal: Goal,
) -> Bool {
  at = previous
    else return score == Score { cuts: 0, cost: 0, count: 0 }
      and problem.pieces.first()?.start == start

  at < done <= routes.size
    and routes[at].can_lead_to(start, problem)
    and score == routes[at].score_leading_to(start, problem)
    and (if is_bridged(problem.spans, problem.target, problem.overlap) { score.cuts == 0 })
    and every i in 0..done {
      if routes[i].can_lead_to(start, problem) {
        is_as_good(score, routes[i].score_leading_to(start, problem), goal)
      }
    }
}

spec fn leads_best(
  lead: Route?,
  start: Int,
  routes: [Route],
  problem: Problem,
  goal: Goal,
) -> Bool {
  if lead is some(route) and not route.is_in_range() { return false }
  score = if lead is some(route) { route.score() } else { Score { cuts: 0, cost: 0, count: 0 } }
  is_best_lead(lead?.last, score, start, routes.size, routes, problem, goal)
}

spec fn Route.score_before(self, piece: Piece) -> Score {
  Score { cuts: @cuts, cost: @cost - piece.cost, count: @count - 1 }
}

spec fn Route.is_in_range(self) -> Bool {
  1 <= @count <= @last + 1 and 0 <= @cost <= @count * Int.max_value()
}

// The route is its piece added to the best lead.
spec fn is_best_route(route: Route, routes: [Route], problem: Problem, goal: Goal) -> Bool {
  piece = problem.pieces.get(route.last) else return false
  route.end == piece.end
    and 0 <= route.cuts < route.count
    and route.is_in_range()
    and is_best_lead(
      route.previous,
      route.score_before(piece),
      piece.start,
      route.last,
      routes,
      problem,
      goal,
    )
}

spec fn are_best_routes(routes: [Route], problem: Problem, goal: Goal) -> Bool {
  routes.size <= problem.pieces.size and every i, route in routes {
    route.last == i and is_best_route(route, routes, problem, goal)
  }
}

// The heap has only these routes, and still has all that it has seen that reach `position`.
spec fn Shortlist.is_open_from(self, position: Int, routes: [Route], goal: Goal) -> Bool {
  @seen <= routes.size
    and is_heap(@heap.items(), (a, b) => is_better(a, b, goal))
    and (every route in @heap.items() { routes.has(route) })
    and every i in 0..@seen {
      if routes[i].end >= position { @heap.items().has(routes[i]) }
    }
}

// The search has dropped nothing that a piece could need if it starts at `start` or later.
spec fn Search.is_ready_for(self, start: Int, problem: Problem, goal: Goal) -> Bool {
  @for_handovers.is_open_from(min(start + problem.overlap, @reached), @routes, goal)
    and @for_cuts.is_open_from(start, @routes, goal)
}

spec fn is_furthest(reached: Int, routes: [Route]) -> Bool {
  (every route in routes { route.end <= reached }) and any route in routes { route.end == reached }
}

proof fn some_route_reaches(at: Int, routes: [Route], problem: Problem, goal: Goal) {
  require is_bridged(problem.spans, problem.target, problem.overlap)
  require problem.target.start < at <= problem.target.end
  require are_best_routes(routes, problem, goal)
  require every i in routes.size..problem.pieces.size { problem.pieces[i].start >= at }
  claim any route in routes { route.end >= problem.reach_needed(at) }
}

// The pieces of the route at `last`, from left to right.
spec fn chain_to(last: Int, routes: [Route], pieces: [Piece]) -> [Piece] {
  decreases last

  if not (0 <= last < min(routes.size, pieces.size)) { return [] }
  if routes[last].previous is some(previous) and previous < last {
    return chain_to(previous, routes, pieces) + [pieces[last]]
  }

  [pieces[last]]
}

proof fn route_is_a_chain(last: Int, routes: [Route], problem: Problem, goal: Goal) {
  spec chain = chain_to(last, routes, problem.pieces)

  require are_best_routes(routes, problem, goal), 0 <= last < routes.size
  require if routes[last].previous is some(previous) { routes[previous].end < routes[last].end }

  claim chain.size > 0 and chain[chain.size - 1] == problem.pieces[last]
  claim starts_a_chain(chain, problem)
  claim chain_score(chain, problem.overlap) == routes[last].score()

  decreases last

  if routes[last].previous is some(previous) {
    lead_reaches_further(last, previous, routes, problem, goal)
    route_is_a_chain(previous, routes, problem, goal)
  }
}

// A route is worse than its own lead. So if it's chosen to lead, it reaches further than that did.
proof fn lead_reaches_further(
  last: Int,
  lead: Size,
  routes: [Route],
  problem: Problem,
  goal: Goal,
) {
  require are_best_routes(routes, problem, goal), 0 <= last < routes.size
  require routes[last].previous == lead
  claim if routes[lead].previous is some(previous) { routes[previous].end < routes[lead].end }
}

// A piece that could take the place of a salvage's pick at `at` has a lead that's no worse than the
// picks before that one, with any cut that comes after them.
proof fn lead_keeps_up(
  picks: [Pick],
  at: Int,
  last: Int,
  routes: [Route],
  problem: Problem,
  goal: Goal,
) {
  spec spans = problem.spans
  spec pieces = problem.pieces

  require is_salvage(picks, spans, problem.target), 0 <= at < picks.size
  require routes.size == pieces.size and are_best_routes(routes, problem, goal)
  require 0 <= last < pieces.size
  require pieces[last].start <= max(spans[picks[at].span].start, problem.target.start)
  require pieces[last].end >= picks[at].portion.start

  claim is_as_good(
    routes[last].score_before(pieces[last]),
    Score {
      cuts: cuts_of(picks[..at + 1], spans, problem.overlap).size,
      cost: cost_of(picks[..at], spans),
      count: at,
    },
    goal,
  )

  decreases at

  if at > 0 {
    before = position_of(picks[at - 1], problem)
    one_more_pick(picks, at, spans, problem.overlap)
    one_more_pick(picks, at - 1, spans, problem.overlap)
    if pieces[before].start < pieces[last].start {
      lead_keeps_up(picks, at - 1, before, routes, problem, goal)
      prove routes[before].can_lead_to(pieces[last].start, problem)
    } else {
      lead_keeps_up(picks, at - 1, last, routes, problem, goal)
    }
  }
}

proof fn one_more_pick(picks: [Pick], at: Int, spans: [Span], overlap: Int) {
  require 0 <= at < picks.size, every pick in picks { pick.span < spans.size }
  claim cost_of(picks[..at + 1], spans) == cost_of(picks[..at], spans) + spans[picks[at].span].cost
  claim cuts_of(picks[..at + 1], spans, overlap).size
    == cuts_of(picks[..at], spans, overlap).size
      + if at > 0
          and picks[at - 1].portion.end == picks[at].portion.start
          and length(shared_by(spans[picks[at - 1].span], spans[picks[at].span])) < overlap {
            1
          } else {
            0
          }
}

// Where the pick's span is among the pieces.
spec fn position_of(pick: Pick, problem: Problem) -> Int {
  require pick.span < problem.spans.size and has_some(problem.spans[pick.span], problem.target)
  claim 0 <= result < problem.pieces.size
  claim problem.pieces[result] == piece_of(problem.spans[pick.span], pick.span, problem.target)

  problem.pieces.find(piece_of(problem.spans[pick.span], pick.span, problem.target)) else 0
}

proof fn best_keeps_up(best: Route, picks: [Pick], routes: [Route], problem: Problem, goal: Goal) {
  require is_salvage(picks, problem.spans, problem.target)
  require routes.size == problem.pieces.size and are_best_routes(routes, problem, goal)
  require is_furthest(best.end, routes) and is_best_reaching(best, best.end, routes, goal)
  claim is_as_good(best.score(), score_of(picks, problem.spans, problem.overlap), goal)

  last = position_of(picks[picks.size - 1], problem)
  lead_keeps_up(picks, picks.size - 1, last, routes, problem, goal)
  prove routes[last].end == best.end
}
