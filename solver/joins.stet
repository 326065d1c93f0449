// Settles where the step sends each join of a chain. A join is named by `next`, the index of the
// piece that it leads to.
//
// There are two rounds. In the first, each join chooses the multiple that's nearest to its middle.
// In the second, one that lost chooses the multiple on its other side. A join that wins neither
// stays in its middle.
part proofs/placing

import ../rules {
  are_on_step, is_first_choice, is_first_position, is_midway_or_on_step, is_multiple,
  is_nearest_multiple, is_opposite_multiple, is_placed, is_second_choice, middle_of, outranks,
  shared_at, wins_first_choice, wins_no_first_choice, wins_second_choice,
}
import ../spancover { Handover, Range }
import ./multiples { midpoint, nearest_multiple, opposite_multiple }
import ./pieces { Piece }
import ./problem { Problem }
import ./search { is_chain }

// Returns the join that leads to the piece at `next`, as it is with no step. There's none at the
// chain's ends, or across a gap.
pub fn join_before(next: Int, chain: [Piece]) -> Handover? {
  if not (0 < next < chain.size) { return none }

  from = chain[next - 1]
  to = chain[next]
  if from.end < to.start { return none }

  shared = Range { start: to.start, end: from.end }
  Handover { from: from.span, to: to.span, at: midpoint(shared), shared }
}

// Where that join falls with a step. All the first choices are settled before any second choice.
// Only the three joins on each side have a say, so a crowd takes no longer for each of its joins.
pub fn position_of_join(next: Size, chain: [Piece], step: Int) -> Int? {
  proved require is_rising(chain) and step >= 1
  claim (result is none) == (shared_along(next, chain) is none)
  claim if result is some(at) { is_placed_along(at, next, chain, step) }

  join = try join_before(next, chain)
  first_choice_won(next, chain, step) else second_choice_won(next, chain, step) else join.at
}

fn first_choice(next: Int, chain: [Piece], step: Int) -> Int? {
  proved require step >= 1
  claim every at: Int {
    (result == at) == is_first_choice(at, next, shared_ranges_along(chain), step)
  }

  join = try join_before(next, chain)
  nearest_multiple(join.shared, step)
}

fn first_choice_won(next: Int, chain: [Piece], step: Int) -> Int? {
  proved require is_rising(chain) and step >= 1
  claim every at: Int {
    (result == at) == wins_first_choice(at, next, shared_ranges_along(chain), step)
  }

  choice_won(next, chain, other => first_choice(other, chain, step))
}

// Where the join is once the first choices are settled.
fn first_position(next: Int, chain: [Piece], step: Int) -> Int? {
  proved require is_rising(chain) and step >= 1
  claim every at: Int {
    (result == at) == is_first_position(at, next, shared_ranges_along(chain), step)
  }

  // This follows, but the proof of `second_choice` needs it said of the result itself.
  claim if result is some(at) {
    is_first_position(at, next, shared_ranges_along(chain), step)
  }

  join = try join_before(next, chain)
  first_choice_won(next, chain, step) else join.at
}

// A join that lost its first choice tries the multiple on its other side, unless a neighbor is in
// the way.
fn second_choice(next: Int, chain: [Piece], step: Int) -> Int? {
  proved require is_rising(chain) and step >= 1
  claim every at: Int {
    (result == at) == is_second_choice(at, next, shared_ranges_along(chain), step)
  }

  join = try join_before(next, chain)
  multiple = try opposite_multiple(join.shared, step)
  if first_choice_won(next, chain, step) is not none { return none }
  if first_position(next - 1, chain, step) is some(before) and multiple <= before { return none }
  if first_position(next + 1, chain, step) is some(after) and after <= multiple { return none }
  multiple
}

fn second_choice_won(next: Int, chain: [Piece], step: Int) -> Int? {
  proved require is_rising(chain) and step >= 1
  claim every at: Int {
    (result == at) == wins_second_choice(at, next, shared_ranges_along(chain), step)
  }

  choice_won(next, chain, other => second_choice(other, chain, step))
}

// Returns the join's choice, if it gets it. Two joins at one multiple would leave a piece with no
// portion, so the nearer one gets it, or the later if they're equally near.
fn choice_won(next: Int, chain: [Piece], choice_of: fn(Int) -> Int?) -> Int? {
  join = try join_before(next, chain)
  multiple = try choice_of(next)
  if multiple == join.at { return multiple }

  // The middles are in order, so only the neighbor on the multiple's side can be as near to it.
  if join.at < multiple {
    later = join_before(next + 1, chain) else return multiple
    if choice_of(next + 1) == multiple and later_wins(multiple, join, later) { return none }
  } else {
    earlier = join_before(next - 1, chain) else return multiple
    if choice_of(next - 1) == multiple and not later_wins(multiple, earlier, join) { return none }
  }

  multiple
}

// Of two joins that chose a multiple, the later wins unless the earlier is nearer to it.
fn later_wins(multiple: Int, earlier: Handover, later: Handover) -> Bool {
  i128(later.at) - multiple <= i128(multiple) - earlier.at
}

pub spec fn is_rising(chain: [Piece]) -> Bool {
  every i in 1..chain.size {
    chain[i - 1].start < chain[i].start and chain[i - 1].end < chain[i].end
  }
}

// What the piece at `next` shares with the one before it, if they meet.
pub spec fn shared_along(next: Int, chain: [Piece]) -> Range? {
  if not (0 < next < chain.size) or chain[next - 1].end < chain[next].start { return none }
  Range { start: chain[next].start, end: chain[next - 1].end }
}

pub spec fn shared_ranges_along(chain: [Piece]) -> [Range?] {
  claim result.size == chain.size
  claim every next: Int { shared_at(next, result) == shared_along(next, chain) }

  range_list(0, chain.size).map(next => shared_along(next, chain))
}

pub spec fn is_placed_along(at: Int, next: Int, chain: [Piece], step: Int) -> Bool {
  is_placed(at, next, shared_ranges_along(chain), step)
}
