// Divides what was recorded among the pieces of a chain.
part proofs/placing

import ../rules {
  are_joins_placed, are_on_step, cost_of, could_meet_at, cuts_of, handovers_of,
  has_no_needless_miss, is_first_choice, is_first_position, is_midway_or_on_step, is_multiple,
  is_nearest_multiple, is_opposite_multiple, is_placed, is_salvage, is_second_choice, join_of,
  joins_of, middle_of, outranks, score_of, shared_at, shared_before, stretches_of,
  wins_first_choice, wins_no_first_choice, wins_second_choice,
}
import ../spancover { Handover, Pick, Range }
import ./multiples { midpoint, nearest_multiple, opposite_multiple }
import ./pieces { Piece }
import ./problem { Problem }
import ./search { chain_score, cuts_along, is_chain }

pub data Layout { picks: List<Pick>, handovers: List<Handover>, cuts: List<Handover> }

pub fn lay_out(chain: [Piece], problem: Problem, step: Int) -> Layout {
  spec spans = problem.spans
  spec overlap = problem.overlap

  proved require is_chain(chain, problem) and step >= 1
  claim result.picks.map(pick => pick.span) == chain.map(piece => piece.span)
  claim is_salvage(result.picks, spans, problem.target)
  claim result.handovers == handovers_of(result.picks, spans, overlap)
  claim result.cuts == cuts_of(result.picks, spans, overlap)
  claim every join in joins_of(result.picks, spans) { is_midway_or_on_step(join, step) }
  claim are_joins_placed(result.picks, spans, step)
  claim has_no_needless_miss(result.picks, spans, step)
  claim if are_on_step(spans, step) {
    every join in joins_of(result.picks, spans) { is_multiple(join.at, step) }
  }

  claim score_of(result.picks, spans, overlap) == chain_score(chain, overlap)

  picks = picks_along(chain, step)
  proof picks_are_a_salvage(picks, chain, problem, step)
  proof picks_miss_no_free_multiple(picks, chain, problem, step)

  var handovers = List<Handover>(), cuts = List<Handover>()
  for next in 1..chain.size {
    invariant handovers == handovers_of(picks[..min(next, chain.size)], spans, overlap)
    invariant cuts == cuts_of(picks[..min(next, chain.size)], spans, overlap)
    invariant cuts.size == cuts_along(chain[..min(next, chain.size)], overlap)
    invariant every join in joins_of(picks[..min(next, chain.size)], spans) {
      is_midway_or_on_step(join, step)
    }

    invariant if are_on_step(spans, step) {
      every join in joins_of(picks[..min(next, chain.size)], spans) { is_multiple(join.at, step) }
    }

    prove joins_of(picks[..next + 1], spans)
      == joins_of(picks[..next], spans) + join_of(picks[next - 1], picks[next], spans)

    midway = join_before(next, chain) else continue
    join = Handover { ..midway, at: picks[next].portion.start }
    prove join_of(picks[next - 1], picks[next], spans) == [join]
    proof moves_only_to_a_multiple(join, next, chain, step)
    proof if are_on_step(spans, step) {
      whole_steps_need_no_yielding(join.at, next, chain, problem, step)
    }

    is_short = i128(join.shared.end) - join.shared.start < problem.overlap
    if is_short { cuts.push(join) } else { handovers.push(join) }
  }

  Layout { picks, handovers, cuts }
}

// Returns the join that leads to the piece at `next`, as it is with no step. There's none at the
// chain's ends, or across a gap.
fn join_before(next: Int, chain: [Piece]) -> Handover? {
  if not (0 < next < chain.size) { return none }

  from = chain[next - 1]
  to = chain[next]
  if from.end < to.start { return none }

  shared = Range { start: to.start, end: from.end }
  Handover { from: from.span, to: to.span, at: midpoint(shared), shared }
}

// Where that join falls with a step. All the first choices are settled before any second choice.
// Only the three joins on each side have a say, so a crowd takes no longer for each of its joins.
fn position_of_join(next: Size, chain: [Piece], step: Int) -> Int? {
  proved require is_rising(chain) and step >= 1
  claim (result is none) == (shared_along(next, chain) is none)
  claim if result is some(at) { is_placed_along(at, next, chain, step) }

  join = try join_before(next, chain)
  first_choice_won(next, chain, step) else second_choice_won(next, chain, step) else join.at
}

fn first_choice(next: Int, chain: [Piece], step: Int) -> Int? {
  proved require step >= 1
  claim every at: Int {
    (result == at) == is_first_choice(at, next, stretches_along(chain), step)
  }

  join = try join_before(next, chain)
  nearest_multiple(join.shared, step)
}

fn first_choice_won(next: Int, chain: [Piece], step: Int) -> Int? {
  proved require is_rising(chain) and step >= 1
  claim every at: Int {
    (result == at) == wins_first_choice(at, next, stretches_along(chain), step)
  }

  choice_won(next, chain, other => first_choice(other, chain, step))
}

// Where the join is once the first choices are settled.
fn first_position(next: Int, chain: [Piece], step: Int) -> Int? {
  proved require is_rising(chain) and step >= 1
  claim every at: Int {
    (result == at) == is_first_position(at, next, stretches_along(chain), step)
  }

  // This follows, but the proof of `second_choice` needs it said of the result itself.
  claim if result is some(at) { is_first_position(at, next, stretches_along(chain), step) }

  join = try join_before(next, chain)
  first_choice_won(next, chain, step) else join.at
}

// A join that lost its first choice tries the multiple on its other side, unless a neighbor is in
// the way.
fn second_choice(next: Int, chain: [Piece], step: Int) -> Int? {
  proved require is_rising(chain) and step >= 1
  claim every at: Int {
    (result == at) == is_second_choice(at, next, stretches_along(chain), step)
  }

  join = try join_before(next, chain)
  if first_choice_won(next, chain, step) is not none { return none }

  multiple = try opposite_multiple(join.shared, step)
  if first_position(next - 1, chain, step) is some(before) and multiple <= before { return none }
  if first_position(next + 1, chain, step) is some(after) and after <= multiple { return none }
  multiple
}

fn second_choice_won(next: Int, chain: [Piece], step: Int) -> Int? {
  proved require is_rising(chain) and step >= 1
  claim every at: Int {
    (result == at) == wins_second_choice(at, next, stretches_along(chain), step)
  }

  choice_won(next, chain, other => second_choice(other, chain, step))
}

// Returns the join's choice, if it gets it. Only the nearest of those that chose a multiple does,
// since two that went to the same one would leave a piece with no portion.
fn choice_won(next: Int, chain: [Piece], choice_of: fn(Int) -> Int?) -> Int? {
  join = try join_before(next, chain)
  multiple = try choice_of(next)
  if multiple == join.at { return multiple }

  // A join that's nearer lies on the multiple's side, and a tie goes to the later of the two.
  is_forward = join.at < multiple
  beside = if is_forward { next + 1 } else { next - 1 }
  rival = join_before(beside, chain) else return multiple
  if choice_of(beside) != multiple { return multiple }

  is_earlier_nearer = 2 * i128(multiple) < i128(join.at) + rival.at
  if is_earlier_nearer == is_forward { multiple } else { none }
}

// Gives each piece the stretch between its joins. On a side with no join, it keeps all that it has.
fn picks_along(chain: [Piece], step: Int) -> List<Pick> {
  proved require is_rising(chain) and step >= 1
  claim are_picks_along(result, chain, step)

  var picks = List<Pick>(), before: Int? = none
  for at, piece in chain {
    invariant picks.size == at and every i, pick in picks { is_pick_along(pick, i, chain, step) }

    after = position_of_join(at + 1, chain, step)
    portion = Range { start: before else piece.start, end: after else piece.end }
    picks.push(Pick { span: piece.span, portion })
    before = after
  }

  picks
}

pub fn total_cost(chain: [Piece]) -> i128 {
  claim result == chain.sum(piece => piece.cost)

  var total: i128 = 0
  for piece in chain { total += piece.cost }
  total
}
