// Finds the best chain of pieces that has all that was recorded of the target.
//
// It visits the pieces in order of their starts, and adds each to the best earlier route that can
// lead to it, by a handover, by a cut or across a gap. A route that falls short of one piece falls
// short of all the later ones, so it can be dropped for good, and a heap keeps the best of the rest
// on top. A cut needs less reach than a handover, so it has a heap of its own.
part proofs/routes

import ../rules {
  Score, cost_of, cuts_of, has_some, is_as_good, is_bridged, is_salvage, is_unrecorded, length,
  score_of, shared_by,
}
import ../spancover { Goal, Pick, Span }
import ./pieces { Piece, is_piece_of, piece_of }
import ./problem { Problem }

// The best chain that ends with the piece at position `last`, and so reaches `end`. `previous` is
// the position of the piece before that one.
type Route { last: Size, previous: Size?, end: Int, cuts: Int, cost: i128, count: Int }

// Those of the first `seen` routes that haven't been dropped. It takes in the newer ones only when
// it's asked, so a search that needs no cut spends nothing on the heap for cuts.
type Shortlist { heap: Heap<Route> = Heap(), seen: Size = 0 }

// A route for each piece so far, and the furthest that any of them reaches.
type Search {
  routes: List<Route> = [],
  reached: Int,
  for_handovers: Shortlist = Shortlist {},
  for_cuts: Shortlist = Shortlist {},
}

// Returns the chosen pieces from left to right. The fewest cuts come first, and then the goal.
pub fn best_chain(problem: Problem, goal: Goal) -> List<Piece> {
  spec score = chain_score(result, problem.overlap)

  claim is_chain(result, problem)
  claim if is_bridged(problem.spans, problem.target, problem.overlap) { score.cuts == 0 }
  claim every other: List<Pick> {
    if is_salvage(other, problem.spans, problem.target) {
      is_as_good(score, score_of(other, problem.spans, problem.overlap), goal)
    }
  }

  pieces = problem.pieces
  if pieces.is_empty() { return [] }

  var search = Search { reached: problem.target.start }, lead: Route? = none
  for last, piece in pieces {
    invariant search.routes.size == last and are_best_routes(search.routes, problem, goal)
    invariant if last == 0 {
      search.reached == problem.target.start
    } else {
      is_furthest(search.reached, search.routes)
    }

    invariant search.is_ready_for(pieces[max(last - 1, 0)].start, problem, goal)
    invariant leads_best(lead, pieces[max(last - 1, 0)].start, search.routes, problem, goal)

    // Pieces that start together have the same lead, and the first of all have none.
    if last > 0 and piece.start > pieces[last - 1].start {
      lead = search.best_lead(piece.start, problem, goal)
    }

    search.routes.push(extended(lead, last, piece))
    search.reached = max(search.reached, piece.end)
  }

  best = search.for_handovers.best_reaching(search.reached, search.routes, goal)
  proof route_is_a_chain(best.last, search.routes, problem, goal)
  prove every other: List<Pick> {
    if is_salvage(other, problem.spans, problem.target) {
      is_as_good(best.score(), score_of(other, problem.spans, problem.overlap), goal)
    }
  } by {
    best_keeps_up(best, other, search.routes, problem, goal)
  }

  trace_back(best.last, search.routes, pieces)
}

// Returns the best route to put before a piece that starts at `start`. If that takes a cut, it's
// counted in the route's `cuts`.
fn Search.best_lead(edit self, start: Int, problem: Problem, goal: Goal) -> Route {
  proved require are_best_routes(@routes, problem, goal) and is_furthest(@reached, @routes)
  proved require 0 < @routes.size < problem.pieces.size
  proved require start == problem.pieces[@routes.size].start
  proved require start > problem.pieces[@routes.size - 1].start
  proved require @is_ready_for(start, problem, goal)
  claim @routes == old @routes and @reached == old @reached
  claim @is_ready_for(start, problem, goal)
  claim leads_best(result, start, @routes, problem, goal)

  prove every route in @routes {
    route.can_lead_to(start, problem) == (route.end >= min(start, @reached))
  }

  // Where there's a cover, some route can always hand over, and so none has a cut.
  prove if is_bridged(problem.spans, problem.target, problem.overlap) {
    @reached >= problem.reach_needed(start) and every route in @routes { route.cuts == 0 }
  } by {
    some_route_reaches(start, @routes, problem, goal)
  }

  // Before a gap, a route only has to get to its edge.
  if @reached < start { return @for_handovers.best_reaching(@reached, @routes, goal) }

  needed = problem.reach_needed(start)
  if @reached < needed {
    return with_cut(@for_cuts.best_reaching(start, @routes, goal))
  }

  by_handover = @for_handovers.best_reaching(needed, @routes, goal)
  if by_handover.cuts == 0 { return by_handover }

  by_cut = with_cut(@for_cuts.best_reaching(start, @routes, goal))
  if is_better(by_cut, by_handover, goal) { by_cut } else { by_handover }
}

fn with_cut(route: Route) -> Route {
  proved require route.cuts < Int.max_value()

  Route { ..route, cuts: route.cuts + 1 }
}

fn extended(lead: Route?, last: Size, piece: Piece) -> Route {
  proved require if lead is some(before) { before.is_in_range() }

  var route = Route { last, previous: none, end: piece.end, cuts: 0, cost: piece.cost, count: 1 }
  if lead is some(before) {
    route.previous = before.last
    route.cuts = before.cuts
    route.cost += before.cost
    route.count += before.count
  }

  route
}

fn is_better(a: Route, b: Route, goal: Goal) -> Bool {
  match goal {
    :cheapest => (a.cuts, a.cost, a.count) < (b.cuts, b.cost, b.count)
    :fewest => (a.cuts, a.count, a.cost) < (b.cuts, b.count, b.cost)
  }
}

// Returns the best route that reaches `position`, and drops the better ones that fall short.
fn Shortlist.best_reaching(edit self, position: Int, routes: [Route], goal: Goal) -> Route {
  proved require @is_open_from(position, routes, goal)
  proved require any route in routes { route.end >= position }
  claim @is_open_from(position, routes, goal)
  claim routes.has(result) and is_best_reaching(result, position, routes, goal)

  while @seen < routes.size {
    @heap.push(routes[@seen], (a, b) => is_better(a, b, goal))
    @seen += 1
  }

  loop {
    invariant @is_open_from(position, routes, goal)
    decreases @heap.size

    best = @heap.peek() else panic("some route reaches far enough")
    if best.end >= position { return best }
    @heap.pop((a, b) => is_better(a, b, goal))
  }
}

fn trace_back(last: Size, routes: [Route], pieces: [Piece]) -> List<Piece> {
  proved require last < routes.size and routes.size == pieces.size
  proved require every i, route in routes {
    if route.previous is some(previous) { previous < i }
  }

  claim result == chain_to(last, routes, pieces)

  var chain = List<Piece>(), at = last
  loop {
    invariant chain_to(at, routes, pieces) + chain.reversed() == chain_to(last, routes, pieces)
    decreases at

    chain.push(pieces[at])
    at = routes[at].previous else return chain.reversed()
  }
}

// The pieces have all that was recorded of the target, and each leads to the next.
pub spec fn is_chain(chain: [Piece], problem: Problem) -> Bool {
  reached = chain.last()?.end else problem.target.start
  starts_a_chain(chain, problem) and is_unrecorded(reached, problem.target.end, problem.spans)
}

pub spec fn starts_a_chain(chain: [Piece], problem: Problem) -> Bool {
  (if chain.size > 0 {
    is_unrecorded(problem.target.start, chain[0].start, problem.spans)
  })
    and (every piece in chain { is_piece_of(piece, problem.spans, problem.target) })
    and every i in 1..chain.size { leads_to(chain[i - 1], chain[i], problem.spans) }
}

pub spec fn leads_to(from: Piece, to: Piece, spans: [Span]) -> Bool {
  from.start < to.start and from.end < to.end and is_unrecorded(from.end, to.start, spans)
}

pub spec fn chain_score(chain: [Piece], overlap: Int) -> Score {
  Score {
    cuts: cuts_along(chain, overlap),
    cost: chain.sum(piece => piece.cost),
    count: chain.size,
  }
}

pub spec fn cuts_along(chain: [Piece], overlap: Int) -> Int {
  if chain.size < 2 { return 0 }
  is_cut = 0 <= chain[chain.size - 2].end - chain[chain.size - 1].start < overlap
  cuts_along(chain[..chain.size - 1], overlap) + if is_cut { 1 } else { 0 }
}
