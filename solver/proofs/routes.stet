// What the search knows about its routes.
part of search

spec fn is_best_reaching(best: Route, position: Int, routes: [Route], goal: Goal) -> Bool {
  best.end >= position and every other in routes {
    if other.end >= position { not is_better(other, best, goal) }
  }
}

// The route is its piece alone, or its piece added to the best route that can hand over to that.
spec fn is_best_route(route: Route, routes: [Route], problem: Problem, goal: Goal) -> Bool {
  piece = problem.pieces.get(route.last) else return false
  if route.end != piece.end { return false }
  if not (1 <= route.count <= route.last + 1 and 0 <= route.cost <= route.count * Int.max_value()) {
    return false
  }

  previous = route.previous
    else return piece.start == problem.target.start
      and route.cost == piece.cost
      and route.count == 1

  lead = routes.get(previous) else return false
  previous < route.last
    and piece.start > problem.target.start
    and route.cost == lead.cost + piece.cost
    and route.count == lead.count + 1
    and is_best_reaching(lead, min(piece.start + problem.overlap, problem.target.end), routes, goal)
}

spec fn are_best_routes(routes: [Route], problem: Problem, goal: Goal) -> Bool {
  every i, route in routes {
    route.last == i and is_best_route(route, routes, problem, goal)
  }
}

// The heap has only these routes, and still has all that reach `position`.
spec fn is_open_from(open: Heap<Route>, routes: [Route], position: Int, goal: Goal) -> Bool {
  is_heap(open.items(), (a, b) => is_better(a, b, goal))
    and (every route in open.items() { routes.has(route) })
    and every route in routes {
      if route.end >= position { open.items().has(route) }
    }
}
