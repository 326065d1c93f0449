// Divides what was recorded among the pieces of a chain.
part proofs/portions

import ../rules {
  are_joins_placed, are_on_step, cost_of, could_meet_at, cuts_of, follows_step, handovers_of,
  has_no_needless_miss, is_midway_or_on_step, is_multiple, is_salvage, join_of, joins_of, score_of,
  shared_ranges_of,
}
import ../spancover { Handover, Pick, Range }
import ./joins {
  is_bound, is_rising, join_before, joins_stay_in_order, moves_only_to_a_multiple, position_of_join,
  shared_along, shared_ranges_along, stays_in_its_stretch, takes_a_free_multiple,
  whole_steps_need_no_yielding,
}
import ./pieces { Piece }
import ./problem { Problem }
import ./search { chain_score, cuts_along, is_chain }

pub data Layout { picks: List<Pick>, handovers: List<Handover>, cuts: List<Handover> }

pub fn lay_out(chain: [Piece], problem: Problem, step: Int) -> Layout {
  spec spans = problem.spans
  spec overlap = problem.overlap

  proved require is_chain(chain, problem) and step >= 1
  claim result.picks.map(pick => pick.span) == chain.map(piece => piece.span)
  claim is_salvage(result.picks, spans, problem.target)
  claim result.handovers == handovers_of(result.picks, spans, overlap)
  claim result.cuts == cuts_of(result.picks, spans, overlap)
  claim follows_step(result.picks, joins_of(result.picks, spans), spans, step)
  claim score_of(result.picks, spans, overlap) == chain_score(chain, overlap)

  picks = picks_along(chain, step)
  proof picks_are_a_salvage(picks, chain, problem, step)
  proof picks_miss_no_free_multiple(picks, chain, problem, step)

  var handovers = List<Handover>(), cuts = List<Handover>()
  for next in 1..chain.size {
    invariant handovers == handovers_of(picks[..min(next, chain.size)], spans, overlap)
    invariant cuts == cuts_of(picks[..min(next, chain.size)], spans, overlap)
    invariant cuts.size == cuts_along(chain[..min(next, chain.size)], overlap)
    invariant every join in joins_of(picks[..min(next, chain.size)], spans) {
      is_midway_or_on_step(join, step)
    }

    invariant if are_on_step(spans, step) {
      every join in joins_of(picks[..min(next, chain.size)], spans) { is_multiple(join.at, step) }
    }

    midway = join_before(next, chain) else continue
    join = Handover { ..midway, at: picks[next].portion.start }
    prove join_of(picks[next - 1], picks[next], spans) == join
    proof moves_only_to_a_multiple(join, next, chain, step)
    proof if are_on_step(spans, step) {
      whole_steps_need_no_yielding(join.at, next, chain, problem, step)
    }

    is_short = i128(join.shared.end) - join.shared.start < problem.overlap
    if is_short { cuts.push(join) } else { handovers.push(join) }
  }

  Layout { picks, handovers, cuts }
}

// Gives each piece the stretch between its joins. On a side with no join, it keeps all that it has.
fn picks_along(chain: [Piece], step: Int) -> List<Pick> {
  proved require is_rising(chain) and step >= 1
  claim are_picks_along(result, chain, step)

  var picks = List<Pick>(), before: Int? = none
  for index, piece in chain {
    // Each piece so far has its pick.
    invariant picks.size == index and every i, pick in picks { is_pick_along(pick, i, chain, step) }

    after = position_of_join(index + 1, chain, step)
    portion = Range { start: before else piece.start, end: after else piece.end }
    picks.push(Pick { span: piece.span, portion })
    before = after
  }

  picks
}

pub fn total_cost(chain: [Piece]) -> i128 {
  claim result == chain.sum(piece => piece.cost)

  var total: i128 = 0
  for piece in chain { total += piece.cost }
  total
}
