// Divides the target among the pieces of a chain.
import ../spancover { Handover, Pick, Range }
import ./pieces { Piece }

pub fn handovers_along(chain: [Piece]) -> List<Handover> {
  var handovers = List<Handover>()
  for next in 1..chain.size {
    handovers.push(handover_between(chain[next - 1], chain[next]))
  }

  handovers
}

fn handover_between(from: Piece, to: Piece) -> Handover {
  shared = Range { start: to.start, end: from.end }
  middle = Int((i128(shared.start) + shared.end) >> 1)
  Handover { from: from.span, to: to.span, at: middle, shared }
}

// Gives each piece the stretch between the handovers on its two sides.
pub fn picks_between(chain: [Piece], handovers: [Handover], target: Range) -> List<Pick> {
  var picks = List<Pick>()
  for at, piece in chain {
    start = if at == 0 { target.start } else { handovers[at - 1].at }
    end = if at == chain.size - 1 { target.end } else { handovers[at].at }
    picks.push(Pick { span: piece.span, portion: Range { start, end } })
  }

  picks
}

pub fn total_cost(chain: [Piece]) -> i128 {
  var total: i128 = 0
  for piece in chain { total += piece.cost }
  total
}
