// Divides what was recorded among the pieces of a chain.
import ../rules { cuts_of, handovers_of, is_midway, is_salvage, join_of, joins_of, score_of }
import ../spancover { Handover, Pick, Range }
import ./pieces { Piece }
import ./problem { Problem }
import ./search { chain_score, cuts_along, is_chain }

pub data Layout { picks: List<Pick>, handovers: List<Handover>, cuts: List<Handover> }

pub fn lay_out(chain: [Piece], problem: Problem) -> Layout {
  spec spans = problem.spans
  spec overlap = problem.overlap

  proved require is_chain(chain, problem)
  claim is_salvage(result.picks, spans, problem.target)
  claim result.handovers == handovers_of(result.picks, spans, overlap)
  claim result.cuts == cuts_of(result.picks, spans, overlap)
  claim every join in joins_of(result.picks, spans) { is_midway(join) }
  claim score_of(result.picks, spans, overlap) == chain_score(chain, overlap)

  picks = picks_along(chain)
  prove is_salvage(picks, spans, problem.target)

  var handovers = List<Handover>(), cuts = List<Handover>()
  for next in 1..chain.size {
    invariant handovers == handovers_of(picks[..min(next, chain.size)], spans, overlap)
    invariant cuts == cuts_of(picks[..min(next, chain.size)], spans, overlap)
    invariant cuts.size == cuts_along(chain[..min(next, chain.size)], overlap)
    invariant every join in joins_of(picks[..min(next, chain.size)], spans) { is_midway(join) }

    prove joins_of(picks[..next + 1], spans)
      == joins_of(picks[..next], spans) + join_of(picks[next - 1], picks[next], spans)
    prove join_of(picks[next - 1], picks[next], spans)
      == if join_between(chain[next - 1], chain[next]) is some(join) { [join] } else { [] }

    join = join_between(chain[next - 1], chain[next]) else continue
    is_short = i128(join.shared.end) - join.shared.start < problem.overlap
    if is_short { cuts.push(join) } else { handovers.push(join) }
  }

  Layout { picks, handovers, cuts }
}

// Returns none if there's a gap between the two.
fn join_between(from: Piece, to: Piece) -> Handover? {
  if from.end < to.start { return none }

  shared = Range { start: to.start, end: from.end }
  middle = Int((i128(shared.start) + shared.end) >> 1)
  Handover { from: from.span, to: to.span, at: middle, shared }
}

// Gives each piece the stretch between its joins. On a side with no join, it keeps all that it has.
fn picks_along(chain: [Piece]) -> List<Pick> {
  claim result.size == chain.size
  claim every i, pick in result {
    before = if i > 0 { join_between(chain[i - 1], chain[i]) } else { none }
    after = if i + 1 < chain.size { join_between(chain[i], chain[i + 1]) } else { none }
    pick.span == chain[i].span
      and pick.portion.start == (before?.at else chain[i].start)
      and pick.portion.end == (after?.at else chain[i].end)
  }

  var picks = List<Pick>()
  for at, piece in chain {
    var portion = Range { start: piece.start, end: piece.end }
    if at > 0 and join_between(chain[at - 1], piece) is some(join) { portion.start = join.at }
    if at + 1 < chain.size and join_between(piece, chain[at + 1]) is some(join) {
      portion.end = join.at
    }

    picks.push(Pick { span: piece.span, portion })
  }

  picks
}

pub fn total_cost(chain: [Piece]) -> i128 {
  claim result == chain.sum(piece => piece.cost)

  var total: i128 = 0
  for piece in chain { total += piece.cost }
  total
}
