// Why the portions between the joins are a salvage, and leave no free multiple unused.
part of layout

spec fn is_pick_along(pick: Pick, index: Int, chain: [Piece], step: Int) -> Bool {
  piece = chain.get(index) else return false
  pick.span == piece.span
    and is_bound(pick.portion.start, index, piece.start, chain, step)
    and is_bound(pick.portion.end, index + 1, piece.end, chain, step)
}

spec fn are_picks_along(picks: [Pick], chain: [Piece], step: Int) -> Bool {
  picks.size == chain.size
    and (every i, pick in picks { is_pick_along(pick, i, chain, step) })
    and every i in 1..chain.size {
      if shared_along(i, chain) is not none { picks[i - 1].portion.end == picks[i].portion.start }
    }
}

proof fn picks_are_a_salvage(picks: [Pick], chain: [Piece], problem: Problem, step: Int) {
  spec spans = problem.spans

  require is_chain(chain, problem), are_picks_along(picks, chain, step)

  claim is_salvage(picks, spans, problem.target)
  claim are_joins_placed(picks, spans, step)
  claim cost_of(picks, spans) == chain.sum(piece => piece.cost)

  // Each portion lies in its piece, since the joins at both its ends do.
  prove every i, pick in picks {
    chain[i].start <= pick.portion.start <= chain[i].end
      and chain[i].start <= pick.portion.end <= chain[i].end
  } by {
    if shared_along(i, chain) is not none {
      stays_in_its_stretch(pick.portion.start, i, chain, step)
    }

    if shared_along(i + 1, chain) is not none {
      stays_in_its_stretch(pick.portion.end, i + 1, chain, step)
    }
  }

  prove every i, pick in picks { pick.portion.start < pick.portion.end } by {
    if shared_along(i, chain) is not none and shared_along(i + 1, chain) is not none {
      joins_stay_in_order(pick.portion.start, pick.portion.end, i, chain, step)
    }
  }

  // The picks meet just where their pieces do, and share the same.
  prove every next in 1..chain.size {
    join_of(picks[next - 1], picks[next], spans)?.shared == shared_along(next, chain)
  }

  prove shared_ranges_of(picks, spans) == shared_ranges_along(chain)
}

proof fn picks_miss_no_free_multiple(picks: [Pick], chain: [Piece], problem: Problem, step: Int) {
  require is_chain(chain, problem), are_picks_along(picks, chain, step)
  claim has_no_needless_miss(picks, problem.spans, step)

  prove every next in 1..picks.size {
    every free: Int {
      if is_multiple(free, step)
          and could_meet_at(free, picks[next - 1], picks[next], problem.spans) {
        is_multiple(picks[next].portion.start, step)
      }
    }
  } by {
    room = Range { start: picks[next - 1].portion.start, end: picks[next].portion.end }
    takes_a_free_multiple(free, room, picks[next].portion.start, next, chain, step)
  }
}
