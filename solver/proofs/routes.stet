// What the search knows about its routes.
part of search

spec fn is_best_reaching(best: Route, position: Int, routes: [Route], goal: Goal) -> Bool {
  best.end >= position and every other in routes {
    if other.end >= position { not is_better(other, best, goal) }
  }
}

// The route is its piece alone, or its piece added to the best route that can hand over to that.
spec fn is_best_route(route: Route, routes: [Route], problem: Problem, goal: Goal) -> Bool {
  piece = problem.pieces.get(route.last) else return false
  if route.end != piece.end { return false }
  if not (1 <= route.count <= route.last + 1 and 0 <= route.cost <= route.count * Int.max_value()) {
    return false
  }

  previous = route.previous
    else return piece.start == problem.target.start
      and route.cost == piece.cost
      and route.count == 1

  lead = routes.get(previous) else return false
  previous < route.last
    and piece.start > problem.target.start
    and route.cost == lead.cost + piece.cost
    and route.count == lead.count + 1
    and is_best_reaching(lead, min(piece.start + problem.overlap, problem.target.end), routes, goal)
}

spec fn are_best_routes(routes: [Route], problem: Problem, goal: Goal) -> Bool {
  every i, route in routes {
    route.last == i and is_best_route(route, routes, problem, goal)
  }
}

// The heap has only these routes, and still has all that reach `position`.
spec fn is_open_from(open: Heap<Route>, routes: [Route], position: Int, goal: Goal) -> Bool {
  is_heap(open.items(), (a, b) => is_better(a, b, goal))
    and (every route in open.items() { routes.has(route) })
    and every route in routes {
      if route.end >= position { open.items().has(route) }
    }
}

proof fn some_route_reaches(at: Int, routes: [Route], problem: Problem, goal: Goal) {
  require is_bridged(problem.spans, problem.target, problem.overlap)
  require problem.target.start < at <= problem.target.end
  require are_best_routes(routes, problem, goal)
  require every i in routes.size..problem.pieces.size { problem.pieces[i].start >= at }
  claim any route in routes { route.end >= problem.reach_needed(at) }
}

// A new route is no better than the one that it extends, which every earlier piece could have had.
// So the earlier routes are still the best.
proof fn add_route(routes: [Route], route: Route, problem: Problem, goal: Goal) {
  require are_best_routes(routes, problem, goal)
  require route.last == routes.size and is_best_route(route, routes, problem, goal)
  claim are_best_routes(routes + [route], problem, goal)
}

// The route that ends with a cover's pick at `at` is no worse than that cover is up to there.
proof fn some_route_keeps_up(
  picks: [Pick],
  at: Int,
  routes: [Route],
  problem: Problem,
  goal: Goal,
) {
  require is_cover(picks, problem.spans, problem.target, problem.overlap), 0 <= at < picks.size
  require routes.size == problem.pieces.size and are_best_routes(routes, problem, goal)
  claim any i in 0..routes.size {
    problem.pieces[i].span == picks[at].span
      and is_no_worse(routes[i].cost, routes[i].count, picks[..at + 1], problem.spans, goal)
  }

  span = picks[at].span
  prove problem.pieces.has(piece_of(problem.spans[span], span, problem.target))
  if at > 0 { some_route_keeps_up(picks, at - 1, routes, problem, goal) }
}
