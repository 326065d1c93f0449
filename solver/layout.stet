// Divides what was recorded among the pieces of a chain.
import ../rules { are_handovers_of, cost_of, is_cover }
import ../spancover { Handover, Pick, Range }
import ./pieces { Piece }
import ./problem { Problem }
import ./search { is_chain }

pub data Layout { picks: List<Pick>, handovers: List<Handover>, cuts: List<Handover> }

pub fn lay_out(chain: [Piece], problem: Problem) -> Layout {
  claim if is_chain(chain, problem) {
    is_cover(result.picks, problem.spans, problem.target, problem.overlap)
      and are_handovers_of(result.handovers, result.picks, problem.spans)
      and cost_of(result.picks, problem.spans) == chain.sum(piece => piece.cost)
  }

  claim result.picks.size == chain.size

  var handovers = List<Handover>(), cuts = List<Handover>()
  for next in 1..chain.size {
    join = join_between(chain[next - 1], chain[next]) else continue
    is_short = i128(join.shared.end) - join.shared.start < problem.overlap
    if is_short { cuts.push(join) } else { handovers.push(join) }
  }

  Layout { picks: picks_along(chain), handovers, cuts }
}

// Returns none if there's a gap between the two.
fn join_between(from: Piece, to: Piece) -> Handover? {
  if from.end < to.start { return none }

  shared = Range { start: to.start, end: from.end }
  middle = Int((i128(shared.start) + shared.end) >> 1)
  Handover { from: from.span, to: to.span, at: middle, shared }
}

// Gives each piece the stretch between its joins. On a side with no join, it keeps all that it has.
fn picks_along(chain: [Piece]) -> List<Pick> {
  var picks = List<Pick>()
  for at, piece in chain {
    var portion = Range { start: piece.start, end: piece.end }
    if at > 0 and join_between(chain[at - 1], piece) is some(join) { portion.start = join.at }
    if at + 1 < chain.size and join_between(piece, chain[at + 1]) is some(join) {
      portion.end = join.at
    }

    picks.push(Pick { span: piece.span, portion })
  }

  picks
}

pub fn total_cost(chain: [Piece]) -> i128 {
  claim result == chain.sum(piece => piece.cost)

  var total: i128 = 0
  for piece in chain { total += piece.cost }
  total
}
