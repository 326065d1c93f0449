// Why the joins stay in order, wherever the step moves them.
part of layout

spec fn is_rising(chain: [Piece]) -> Bool {
  every i in 1..chain.size {
    chain[i - 1].start < chain[i].start and chain[i - 1].end < chain[i].end
  }
}

// What the piece at `next` shares with the one before it, if they meet.
spec fn shared_along(next: Int, chain: [Piece]) -> Range? {
  if not (0 < next < chain.size) or chain[next - 1].end < chain[next].start { return none }
  Range { start: chain[next].start, end: chain[next - 1].end }
}

spec fn is_placed_along(at: Int, next: Int, chain: [Piece], step: Int) -> Bool {
  shared = shared_along(next, chain) else return false
  is_placed(at, shared, shared_along(next - 1, chain), shared_along(next + 1, chain), step)
}

// A join can only reach its neighbor by way of a multiple that both are nearest to, and just one of
// them has a right to that.
proof fn joins_stay_in_order(first: Int, second: Int, next: Int, chain: [Piece], step: Int) {
  require is_rising(chain)
  require is_placed_along(first, next, chain, step), is_placed_along(second, next + 1, chain, step)
  claim first < second
}

// A portion's end is where the join before `next` is placed, or at `edge` if there's no such join.
spec fn is_bound(at: Int, next: Int, edge: Int, chain: [Piece], step: Int) -> Bool {
  if shared_along(next, chain) is none {
    at == edge
  } else {
    is_placed_along(at, next, chain, step)
  }
}

spec fn is_pick_along(pick: Pick, at: Int, chain: [Piece], step: Int) -> Bool {
  piece = chain.get(at) else return false
  pick.span == piece.span
    and is_bound(pick.portion.start, at, piece.start, chain, step)
    and is_bound(pick.portion.end, at + 1, piece.end, chain, step)
}

spec fn are_picks_along(picks: [Pick], chain: [Piece], step: Int) -> Bool {
  picks.size == chain.size
    and (every i, pick in picks { is_pick_along(pick, i, chain, step) })
    and every i in 1..chain.size {
      if shared_along(i, chain) is not none { picks[i - 1].portion.end == picks[i].portion.start }
    }
}

proof fn picks_are_a_salvage(picks: [Pick], chain: [Piece], problem: Problem, step: Int) {
  spec spans = problem.spans

  require is_chain(chain, problem), are_picks_along(picks, chain, step)

  claim is_salvage(picks, spans, problem.target)
  claim are_joins_placed(picks, spans, step)
  claim cost_of(picks, spans) == chain.sum(piece => piece.cost)

  prove every i, pick in picks { pick.portion.start < pick.portion.end } by {
    if shared_along(i, chain) is not none and shared_along(i + 1, chain) is not none {
      joins_stay_in_order(pick.portion.start, pick.portion.end, i, chain, step)
    }
  }

  prove every next in 0..chain.size + 1 {
    shared_before(next, picks, spans) == shared_along(next, chain)
  }
}

proof fn moves_only_to_a_multiple(join: Handover, next: Int, chain: [Piece], step: Int) {
  require shared_along(next, chain) == join.shared, is_placed_along(join.at, next, chain, step)
  claim is_midway_or_on_step(join, step)

  prove if step == 1 { is_multiple(middle_of(join.shared), step) }
}

// A stretch that starts and ends on multiples has one within half a step of its middle. Neighboring
// joins are then at least a step apart, so they never want the same one.
proof fn whole_steps_need_no_yielding(
  at: Int,
  next: Int,
  chain: [Piece],
  problem: Problem,
  step: Int,
) {
  require is_chain(chain, problem), is_placed_along(at, next, chain, step), step >= 1
  require are_on_step(problem.spans, step)
  claim is_multiple(at, step)

  shared = shared_along(next, chain) else return
  nearest = nearest_when_whole(shared, step)
  if shared_along(next - 1, chain) is some(before) { a_step_apart(before, shared, step) }
  if shared_along(next + 1, chain) is some(after) { a_step_apart(shared, after, step) }
  prove has_right_to(
    nearest,
    shared,
    shared_along(next - 1, chain),
    shared_along(next + 1, chain),
    step,
  )
}

spec fn is_whole(shared: Range, step: Int) -> Bool {
  shared.start <= shared.end and is_multiple(shared.start, step) and is_multiple(shared.end, step)
}

spec fn nearest_when_whole(shared: Range, step: Int) -> Int {
  require is_whole(shared, step)
  claim is_nearest_multiple(result, shared, step)
  claim -step <= 2 * (result - middle_of(shared)) < step

  middle = middle_of(shared)
  back = middle.floor_mod(step)
  if 2 * back <= step { middle - back } else { middle - back + step }
}

proof fn a_step_apart(first: Range, second: Range, step: Int) {
  require is_whole(first, step), is_whole(second, step)
  require first.start < second.start, first.end < second.end
  claim every at: Int {
    not (is_nearest_multiple(at, first, step) and is_nearest_multiple(at, second, step))
  }

  prove middle_of(second) - middle_of(first) >= step
  prove nearest_when_whole(first, step) < nearest_when_whole(second, step)
}
