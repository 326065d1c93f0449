// Finds the best chain of pieces from the target's start to its end.
//
// It visits the pieces in order of their starts, and adds each to the best earlier route that
// reaches far enough to hand over to it. A route that falls short of one piece falls short of all
// the later ones, so it can be dropped for good, and a heap keeps the best of the rest on top.
part proofs/routes

import ../rules { cost_of, is_bridged, is_cover, is_no_worse }
import ../spancover { Goal, Pick }
import ./pieces { Piece, is_piece_of, piece_of }
import ./problem { Problem }

// The best chain that ends with the piece at position `last`, and so reaches `end`. `previous` is
// the position of the piece before that one.
type Route { last: Size, previous: Size?, end: Int, cost: i128, count: Int }

// Returns the chosen pieces from left to right. The target must have no obstacles.
pub fn best_chain(problem: Problem, goal: Goal) -> List<Piece> {
  proved require is_bridged(problem.spans, problem.target, problem.overlap)
  claim is_chain(result, problem)
  claim every other: List<Pick> {
    if is_cover(other, problem.spans, problem.target, problem.overlap) {
      is_no_worse(result.sum(piece => piece.cost), result.size, other, problem.spans, goal)
    }
  }

  target = problem.target
  if target.start == target.end { return [] }

  var routes = List<Route>(), open = Heap<Route>()

  // Only routes that fall short of this have been dropped.
  spec var passed = target.start
  for last, piece in problem.pieces {
    invariant routes.size == last and are_best_routes(routes, problem, goal)
    invariant is_open_from(open, routes, passed, goal)
    invariant every i in last..problem.pieces.size {
      passed <= problem.reach_needed(problem.pieces[i].start)
    }

    invariant passed <= target.end

    var route = Route { last, previous: none, end: piece.end, cost: piece.cost, count: 1 }
    if piece.start > target.start {
      needed = problem.reach_needed(piece.start)
      proof some_route_reaches(piece.start, routes, problem, goal)
      lead = best_reaching(edit open, needed, goal, proof_only(routes))
      spec passed = needed
      route.previous = lead.last
      route.cost += lead.cost
      route.count += lead.count
    }

    proof add_route(routes, route, problem, goal)
    routes.push(route)
    open.push(route, (a, b) => is_better(a, b, goal))
  }

  proof some_route_reaches(target.end, routes, problem, goal)
  best = best_reaching(edit open, target.end, goal, proof_only(routes))
  prove every other: List<Pick> {
    if is_cover(other, problem.spans, target, problem.overlap) {
      is_no_worse(best.cost, best.count, other, problem.spans, goal)
    }
  } by {
    some_route_keeps_up(other, other.size - 1, routes, problem, goal)
  }

  trace_back(problem, routes, best.last, proof_only(goal))
}

fn is_better(a: Route, b: Route, goal: Goal) -> Bool {
  match goal {
    :cheapest => (a.cost, a.count) < (b.cost, b.count)
    :fewest => (a.count, a.cost) < (b.count, b.cost)
  }
}

// Returns the best open route that reaches `position`, and drops the better ones that fall short.
fn best_reaching(
  edit open: Heap<Route>,
  position: Int,
  goal: Goal,
  routes: ProofOnly<List<Route>>,
) -> Route {
  proved require is_open_from(open, routes, position, goal)
  proved require any route in routes { route.end >= position }
  claim is_open_from(open, routes, position, goal)
  claim routes.has(result) and is_best_reaching(result, position, routes, goal)

  loop {
    invariant is_open_from(open, routes, position, goal)
    decreases open.size

    proof heap_root_is_minimum(open.items(), (a, b) => is_better(a, b, goal))
    best = open.peek() else panic("with no obstacles, some route reaches far enough")
    if best.end >= position { return best }
    open.pop((a, b) => is_better(a, b, goal))
  }
}

fn trace_back(problem: Problem, routes: [Route], last: Size, goal: ProofOnly<Goal>) -> List<Piece> {
  proved require last < routes.size and routes.size == problem.pieces.size
  proved require are_best_routes(routes, problem, goal)
  proved require is_best_reaching(routes[last], problem.target.end, routes, goal)
  claim is_chain(result, problem)
  claim result.size == routes[last].count and result.sum(piece => piece.cost) == routes[last].cost

  pieces = problem.pieces
  var chain: List<Piece> = [pieces[last]], at = last
  spec var needed = problem.target.end
  while routes[at].previous is some(previous) {
    invariant is_best_reaching(routes[at], needed, routes, goal)
    invariant chain.size > 0 and chain[0] == pieces[last] and chain[chain.size - 1] == pieces[at]
    invariant every piece in chain { is_piece_of(piece, problem.spans, problem.target) }
    invariant every i in 1..chain.size { leads_to(chain[i], chain[i - 1], problem.overlap) }
    invariant chain.size + routes[at].count - 1 == routes[last].count
    invariant chain.sum(piece => piece.cost) + routes[at].cost - pieces[at].cost
      == routes[last].cost
    decreases at

    // The previous route is better than this one, so it would have won if it reached far enough.
    prove routes[previous].end < needed
    spec needed = problem.reach_needed(pieces[at].start)
    chain.push(pieces[previous])
    at = previous
  }

  chain.reversed()
}

// The pieces run from one end of the target to the other, and each leads to the next.
pub spec fn is_chain(chain: [Piece], problem: Problem) -> Bool {
  if chain.size == 0 { return problem.target.start == problem.target.end }
  chain[0].start == problem.target.start
    and chain[chain.size - 1].end == problem.target.end
    and (every piece in chain { is_piece_of(piece, problem.spans, problem.target) })
    and every i in 1..chain.size { leads_to(chain[i - 1], chain[i], problem.overlap) }
}

pub spec fn leads_to(from: Piece, to: Piece, overlap: Int) -> Bool {
  from.start < to.start and to.start + overlap <= from.end < to.end
}
