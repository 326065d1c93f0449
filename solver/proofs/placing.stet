// Why the joins stay in order wherever the step moves them, and none misses a free multiple.
part of joins

// Each of a join's choices is the first multiple on its side of the middle.
proof fn passes_no_multiple(multiple: Int, at: Int, next: Int, chain: [Piece], step: Int) {
  require is_placed_along(at, next, chain, step), is_multiple(multiple, step)
  claim shared_along(next, chain) is some(shared)
    and (if middle_of(shared) <= multiple { at <= multiple })
    and if multiple <= middle_of(shared) { multiple <= at }
}

pub proof fn stays_in_its_stretch(at: Int, next: Int, chain: [Piece], step: Int) {
  require is_placed_along(at, next, chain, step)
  claim shared_along(next, chain) is some(shared) and shared.start <= at <= shared.end
}

// A join can only reach its neighbor by way of a multiple that both are nearest to, and just one of
// them wins that.
proof fn first_positions_are_in_order(next: Int, chain: [Piece], step: Int) {
  spec ranges = shared_ranges_along(chain)

  require is_rising(chain)

  claim every first: Int {
    every second: Int {
      if is_first_position(first, next, ranges, step)
          and is_first_position(second, next + 1, ranges, step) {
        first < second
      }
    }
  }
}

// A second choice stops short of a neighbor's first position. If both move, neither passes the
// other's multiple, and just one wins a multiple that both chose.
pub proof fn joins_stay_in_order(first: Int, second: Int, next: Int, chain: [Piece], step: Int) {
  require is_rising(chain)
  require is_placed_along(first, next, chain, step), is_placed_along(second, next + 1, chain, step)
  claim first < second

  ranges = shared_ranges_along(chain)
  first_positions_are_in_order(next, chain, step)
  if wins_second_choice(second, next + 1, ranges, step) {
    later = shared_along(next + 1, chain) else return
    prove is_first_position(middle_of(later), next + 1, ranges, step)
  }
}

// A portion's end is where the join before `next` is placed, or at `edge` if there's no such join.
pub spec fn is_bound(at: Int, next: Int, edge: Int, chain: [Piece], step: Int) -> Bool {
  if shared_along(next, chain) is none {
    at == edge
  } else {
    is_placed_along(at, next, chain, step)
  }
}

// The join's spans share this multiple, and it's strictly inside `room`, which is the two portions
// that meet at the join.
spec fn is_free(multiple: Int, room: Range, next: Int, chain: [Piece], step: Int) -> Bool {
  shared = shared_along(next, chain) else return false
  is_multiple(multiple, step)
    and shared.start <= multiple <= shared.end
    and room.start < multiple < room.end
    and is_bound(room.start, next - 1, chain[next - 1].start, chain, step)
    and is_bound(room.end, next + 1, chain[next].end, chain, step)
}

// If any multiple is free, so is the first on that side of the middle, which is one of the join's
// two choices. A neighbor that outranked the join for it would have won it, and be there now.
pub proof fn takes_a_free_multiple(
  free: Int,
  room: Range,
  at: Int,
  next: Int,
  chain: [Piece],
  step: Int,
) {
  require is_rising(chain), is_placed_along(at, next, chain, step)
  require is_free(free, room, next, chain, step)
  claim is_multiple(at, step)

  if is_multiple(at, step) { return }
  shared = shared_along(next, chain) else return
  ranges = shared_ranges_along(chain)
  prove at == middle_of(shared) and wins_no_first_choice(next, ranges, step)
  choice = choice_toward(free, shared, step)
  if shared_along(next - 1, chain) is some(earlier) {
    joins_stay_in_order(room.start, at, next - 1, chain, step)
    passes_no_multiple(choice, room.start, next - 1, chain, step)
    prove room.start < choice and middle_of(earlier) < choice
    stays_with_what_it_wins(choice, room.start, next - 1, chain, step)
    prove every before: Int {
      if is_first_position(before, next - 1, ranges, step) { before < choice }
    }

    prove if is_first_choice(choice, next - 1, ranges, step) {
      outranks(next, next - 1, choice, ranges)
    }

    prove if is_second_choice(choice, next - 1, ranges, step) {
      outranks(next, next - 1, choice, ranges)
    }
  }

  if shared_along(next + 1, chain) is some(later) {
    joins_stay_in_order(at, room.end, next, chain, step)
    passes_no_multiple(choice, room.end, next + 1, chain, step)
    prove choice < room.end and choice < middle_of(later)
    stays_with_what_it_wins(choice, room.end, next + 1, chain, step)
    prove every after: Int {
      if is_first_position(after, next + 1, ranges, step) { choice < after }
    }

    prove if is_first_choice(choice, next + 1, ranges, step) {
      outranks(next, next + 1, choice, ranges)
    }

    prove if is_second_choice(choice, next + 1, ranges, step) {
      outranks(next, next + 1, choice, ranges)
    }
  }

  // Neither neighbor is in the way, so the join wins its choice, and can't be in the middle.
  prove wins_second_choice(choice, next, ranges, step)
}

// The first multiple on the way from the middle to `multiple`.
spec fn choice_toward(multiple: Int, shared: Range, step: Int) -> Int {
  require is_multiple(multiple, step), not is_multiple(middle_of(shared), step)
  require shared.start <= multiple <= shared.end
  claim is_multiple(result, step)
  claim multiple <= result < middle_of(shared) or middle_of(shared) < result <= multiple
  claim is_nearest_multiple(result, shared, step) or is_opposite_multiple(result, shared, step)

  middle = middle_of(shared)
  below = middle - middle.floor_mod(step)
  if multiple < middle { below } else { below + step }
}

proof fn stays_with_what_it_wins(choice: Int, at: Int, next: Int, chain: [Piece], step: Int) {
  spec ranges = shared_ranges_along(chain)

  require is_placed_along(at, next, chain, step), at != choice

  claim not wins_first_choice(choice, next, ranges, step)
  claim not wins_second_choice(choice, next, ranges, step)
}

pub proof fn moves_only_to_a_multiple(join: Handover, next: Int, chain: [Piece], step: Int) {
  require shared_along(next, chain) == join.shared, is_placed_along(join.at, next, chain, step)
  claim is_midway_or_on_step(join, step)

  prove if step == 1 { is_multiple(middle_of(join.shared), step) }
}

// A stretch that starts and ends on multiples has one within half a step of its middle. Neighboring
// joins are then at least a step apart, so they never want the same one.
pub proof fn whole_steps_need_no_yielding(
  at: Int,
  next: Int,
  chain: [Piece],
  problem: Problem,
  step: Int,
) {
  require is_chain(chain, problem), is_placed_along(at, next, chain, step), step >= 1
  require are_on_step(problem.spans, step)
  claim is_multiple(at, step)

  shared = shared_along(next, chain) else return
  nearest = nearest_between_multiples(shared, step)
  if shared_along(next - 1, chain) is some(before) { a_step_apart(before, shared, step) }
  if shared_along(next + 1, chain) is some(after) { a_step_apart(shared, after, step) }
  prove wins_first_choice(nearest, next, shared_ranges_along(chain), step)
}

spec fn is_bounded_by_multiples(shared: Range, step: Int) -> Bool {
  shared.start <= shared.end and is_multiple(shared.start, step) and is_multiple(shared.end, step)
}

spec fn nearest_between_multiples(shared: Range, step: Int) -> Int {
  require is_bounded_by_multiples(shared, step)
  claim is_nearest_multiple(result, shared, step)
  claim -step <= 2 * (result - middle_of(shared)) < step

  middle = middle_of(shared)
  back = middle.floor_mod(step)
  if 2 * back <= step { middle - back } else { middle - back + step }
}

proof fn a_step_apart(first: Range, second: Range, step: Int) {
  require is_bounded_by_multiples(first, step), is_bounded_by_multiples(second, step)
  require first.start < second.start, first.end < second.end
  claim every at: Int {
    not (is_nearest_multiple(at, first, step) and is_nearest_multiple(at, second, step))
  }

  prove middle_of(second) - middle_of(first) >= step
  prove nearest_between_multiples(first, step) < nearest_between_multiples(second, step)
}
