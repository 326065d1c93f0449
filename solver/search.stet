// Finds the best chain of pieces that has all that was recorded of the target.
//
// It visits the pieces in order of their starts, and adds each to the best earlier route that can
// lead to it, by a handover, by a cut or across a gap. A route that falls short of one piece falls
// short of all the later ones, so it can be dropped for good, and a heap keeps the best of the rest
// on top. A cut needs less reach than a handover, so it has a heap of its own.
part proofs/routes

import ../rules { cost_of, is_bridged, is_cover, is_no_worse }
import ../spancover { Goal, Pick }
import ./pieces { Piece, is_piece_of }
import ./problem { Problem }

// The best chain that ends with the piece at position `last`, and so reaches `end`. `previous` is
// the position of the piece before that one.
type Route { last: Size, previous: Size?, end: Int, cuts: Int, cost: i128, count: Int }

// Those of the first `seen` routes that haven't been dropped. It takes in the newer ones only when
// it's asked, so a search that needs no cut spends nothing on the heap for cuts.
type Shortlist { heap: Heap<Route> = Heap(), seen: Size = 0 }

// A route for each piece so far, and the furthest that any of them reaches.
type Search {
  routes: List<Route> = [],
  reached: Int,
  for_handovers: Shortlist = Shortlist {},
  for_cuts: Shortlist = Shortlist {},
}

// Returns the chosen pieces from left to right. The fewest cuts come first, and then the goal.
pub fn best_chain(problem: Problem, goal: Goal) -> List<Piece> {
  claim if is_bridged(problem.spans, problem.target, problem.overlap) { is_chain(result, problem) }
  claim every other: List<Pick> {
    if is_cover(other, problem.spans, problem.target, problem.overlap) {
      is_no_worse(result.sum(piece => piece.cost), result.size, other, problem.spans, goal)
    }
  }

  pieces = problem.pieces
  if pieces.is_empty() { return [] }

  var search = Search { reached: problem.target.start }, lead: Route? = none
  for last, piece in pieces {
    // Pieces that start together have the same lead, and the first of all have none.
    if last > 0 and piece.start > pieces[last - 1].start {
      lead = search.best_lead(piece.start, problem, goal)
    }

    search.routes.push(extended(lead, last, piece))
    search.reached = max(search.reached, piece.end)
  }

  best = search.for_handovers.best_reaching(search.reached, search.routes, goal)
  trace_back(problem, search.routes, best.last, proof_only(goal))
}

// Returns the best route to put before a piece that starts at `start`. If that takes a cut, it's
// counted in the route's `cuts`.
fn Search.best_lead(edit self, start: Int, problem: Problem, goal: Goal) -> Route {
  // Before a gap, a route only has to get to its edge.
  if @reached < start { return @for_handovers.best_reaching(@reached, @routes, goal) }

  needed = problem.reach_needed(start)
  if @reached < needed {
    return with_cut(@for_cuts.best_reaching(start, @routes, goal))
  }

  by_handover = @for_handovers.best_reaching(needed, @routes, goal)
  if by_handover.cuts == 0 { return by_handover }

  by_cut = with_cut(@for_cuts.best_reaching(start, @routes, goal))
  if is_better(by_cut, by_handover, goal) { by_cut } else { by_handover }
}

fn with_cut(route: Route) -> Route { Route { ..route, cuts: route.cuts + 1 } }

fn extended(lead: Route?, last: Size, piece: Piece) -> Route {
  var route = Route { last, previous: none, end: piece.end, cuts: 0, cost: piece.cost, count: 1 }
  if lead is some(before) {
    route.previous = before.last
    route.cuts = before.cuts
    route.cost += before.cost
    route.count += before.count
  }

  route
}

fn is_better(a: Route, b: Route, goal: Goal) -> Bool {
  match goal {
    :cheapest => (a.cuts, a.cost, a.count) < (b.cuts, b.cost, b.count)
    :fewest => (a.cuts, a.count, a.cost) < (b.cuts, b.count, b.cost)
  }
}

// Returns the best route that reaches `position`, and drops the better ones that fall short.
fn Shortlist.best_reaching(edit self, position: Int, routes: [Route], goal: Goal) -> Route {
  proved require any route in routes { route.end >= position }
  claim routes.has(result) and is_best_reaching(result, position, routes, goal)

  for route in routes[@seen..] { @heap.push(route, (a, b) => is_better(a, b, goal)) }
  @seen = routes.size

  loop {
    invariant is_open_from(@heap, routes, position, goal)
    decreases @heap.size

    proof heap_root_is_minimum(@heap.items(), (a, b) => is_better(a, b, goal))
    best = @heap.peek() else panic("some route reaches far enough")
    if best.end >= position { return best }
    @heap.pop((a, b) => is_better(a, b, goal))
  }
}

fn trace_back(problem: Problem, routes: [Route], last: Size, goal: ProofOnly<Goal>) -> List<Piece> {
  proved require last < routes.size and routes.size == problem.pieces.size
  proved require are_best_routes(routes, problem, goal)
  proved require is_best_reaching(routes[last], problem.target.end, routes, goal)
  claim is_chain(result, problem)
  claim result.size == routes[last].count and result.sum(piece => piece.cost) == routes[last].cost

  pieces = problem.pieces
  var chain: List<Piece> = [pieces[last]], at = last
  spec var needed = problem.target.end
  while routes[at].previous is some(previous) {
    invariant is_best_reaching(routes[at], needed, routes, goal)
    invariant chain.size > 0 and chain[0] == pieces[last] and chain[chain.size - 1] == pieces[at]
    invariant every piece in chain { is_piece_of(piece, problem.spans, problem.target) }
    invariant every i in 1..chain.size { leads_to(chain[i], chain[i - 1], problem.overlap) }
    invariant chain.size + routes[at].count - 1 == routes[last].count
    invariant chain.sum(piece => piece.cost) + routes[at].cost - pieces[at].cost
      == routes[last].cost
    decreases at

    // The previous route is better than this one, so it would have won if it reached far enough.
    prove routes[previous].end < needed
    spec needed = problem.reach_needed(pieces[at].start)
    chain.push(pieces[previous])
    at = previous
  }

  chain.reversed()
}

// The pieces run from one end of the target to the other, and each leads to the next.
pub spec fn is_chain(chain: [Piece], problem: Problem) -> Bool {
  if chain.size == 0 { return problem.target.start == problem.target.end }
  chain[0].start == problem.target.start
    and chain[chain.size - 1].end == problem.target.end
    and (every piece in chain { is_piece_of(piece, problem.spans, problem.target) })
    and every i in 1..chain.size { leads_to(chain[i - 1], chain[i], problem.overlap) }
}

pub spec fn leads_to(from: Piece, to: Piece, overlap: Int) -> Bool {
  from.start < to.start and to.start + overlap <= from.end < to.end
}
