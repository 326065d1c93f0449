// Divides the target among the pieces of a chain.
import ../rules { are_handovers_of, cost_of, is_cover }
import ../spancover { Handover, Pick, Range }
import ./pieces { Piece }
import ./problem { Problem }
import ./search { is_chain }

pub fn lay_out(chain: [Piece], problem: Problem) -> (List<Pick>, List<Handover>) {
  proved require is_chain(chain, problem)
  claim is_cover(result.0, problem.spans, problem.target, problem.overlap)
  claim are_handovers_of(result.1, result.0, problem.spans)
  claim result.0.size == chain.size
  claim cost_of(result.0, problem.spans) == chain.sum(piece => piece.cost)

  handovers = handovers_along(chain)
  (picks_between(chain, handovers, problem.target), handovers)
}

fn handovers_along(chain: [Piece]) -> List<Handover> {
  claim result.size == max(chain.size - 1, 0)
  claim every i, handover in result { handover == handover_between(chain[i], chain[i + 1]) }

  var handovers = List<Handover>()
  for next in 1..chain.size {
    handovers.push(handover_between(chain[next - 1], chain[next]))
  }

  handovers
}

fn handover_between(from: Piece, to: Piece) -> Handover {
  shared = Range { start: to.start, end: from.end }
  middle = Int((i128(shared.start) + shared.end) >> 1)
  Handover { from: from.span, to: to.span, at: middle, shared }
}

// Gives each piece the stretch between the handovers on its two sides.
fn picks_between(chain: [Piece], handovers: [Handover], target: Range) -> List<Pick> {
  require handovers.size == max(chain.size - 1, 0)
  claim result.size == chain.size
  claim every i, pick in result {
    pick.span == chain[i].span
      and pick.portion.start == (if i == 0 { target.start } else { handovers[i - 1].at })
      and pick.portion.end == (if i == chain.size - 1 { target.end } else { handovers[i].at })
  }

  var picks = List<Pick>()
  for at, piece in chain {
    start = if at == 0 { target.start } else { handovers[at - 1].at }
    end = if at == chain.size - 1 { target.end } else { handovers[at].at }
    picks.push(Pick { span: piece.span, portion: Range { start, end } })
  }

  picks
}

pub fn total_cost(chain: [Piece]) -> i128 {
  claim result == chain.sum(piece => piece.cost)

  var total: i128 = 0
  for piece in chain { total += piece.cost }
  total
}
