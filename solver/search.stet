// Finds the best chain of pieces from the target's start to its end.
//
// It visits the pieces in order of their starts, and adds each to the best earlier route that
// reaches far enough to hand over to it. A route that falls short of one piece falls short of all
// the later ones, so it can be dropped for good, and a heap keeps the best of the rest on top.
import ../spancover { Goal }
import ./pieces { Piece }
import ./problem { Problem }

// The best chain that ends with the piece at position `last`, and so reaches `end`. `previous` is
// the position of the piece before that one.
type Route { last: Size, previous: Size?, end: Int, cost: i128, count: Int }

// Returns the chosen pieces from left to right. The target must have no obstacles.
pub fn best_chain(problem: Problem, goal: Goal) -> List<Piece> {
  target = problem.target
  if target.start == target.end { return [] }

  var routes = List<Route>(), open = Heap<Route>()
  for last, piece in problem.pieces {
    var route = Route { last, previous: none, end: piece.end, cost: piece.cost, count: 1 }
    if piece.start > target.start {
      lead = best_reaching(edit open, problem.reach_needed(piece.start), goal)
      route.previous = lead.last
      route.cost += lead.cost
      route.count += lead.count
    }

    routes.push(route)
    open.push(route, (a, b) => is_better(a, b, goal))
  }

  trace_back(problem.pieces, routes, best_reaching(edit open, target.end, goal).last)
}

fn is_better(a: Route, b: Route, goal: Goal) -> Bool {
  match goal {
    :cheapest => (a.cost, a.count) < (b.cost, b.count)
    :fewest => (a.count, a.cost) < (b.count, b.cost)
  }
}

// Returns the best open route that reaches `position`, and drops the better ones that fall short.
fn best_reaching(edit open: Heap<Route>, position: Int, goal: Goal) -> Route {
  loop {
    best = open.peek() else panic("with no obstacles, some route reaches far enough")
    if best.end >= position { return best }
    open.pop((a, b) => is_better(a, b, goal))
  }
}

fn trace_back(pieces: [Piece], routes: [Route], last: Size) -> List<Piece> {
  var chain: List<Piece> = [pieces[last]], at = last
  while routes[at].previous is some(previous) {
    chain.push(pieces[previous])
    at = previous
  }

  chain.reversed()
}
