// Where a step puts each join, and what it leaves alone.
part of rules

// All that the step promises of an answer with these picks and joins.
pub spec fn follows_step(picks: [Pick], joins: [Handover], spans: [Span], step: Int) -> Bool {
  are_joins_placed(picks, spans, step)
    and has_no_needless_miss(picks, spans, step)
    and (every join in joins { is_midway_or_on_step(join, step) })
    // Spans that start and end on multiples are joined on multiples.
    and if are_on_step(spans, step) {
      every join in joins { is_multiple(join.at, step) }
    }
}

// A step of 1 moves no join, and any other moves one only to a multiple.
pub spec fn is_midway_or_on_step(join: Handover, step: Int) -> Bool {
  join.at == middle_of(join.shared) or (step > 1 and is_multiple(join.at, step))
}

pub spec fn are_on_step(spans: [Span], step: Int) -> Bool {
  every span in spans {
    is_multiple(span.start, step) and is_multiple(span.end, step)
  }
}

// No join that's off the step could be moved to a multiple, with the others left where they are.
pub spec fn has_no_needless_miss(picks: [Pick], spans: [Span], step: Int) -> Bool {
  every next in 1..picks.size {
    from = picks[next - 1]
    to = picks[next]
    if from.portion.end == to.portion.start and not is_multiple(to.portion.start, step) {
      every at: Int {
        not (is_multiple(at, step) and could_meet_at(at, from, to, spans))
      }
    }
  }
}

// The two picks could meet at `at` instead, and each would still have a portion inside its span.
pub spec fn could_meet_at(at: Int, from: Pick, to: Pick, spans: [Span]) -> Bool {
  max(from.span, to.span) < spans.size
    and from.portion.start < at < to.portion.end
    and spans[to.span].start <= at <= spans[from.span].end
}

pub spec fn are_joins_placed(picks: [Pick], spans: [Span], step: Int) -> Bool {
  every next in 1..picks.size {
    if join_of(picks[next - 1], picks[next], spans) is some(join) {
      is_placed(join.at, next, shared_ranges_of(picks, spans), step)
    }
  }
}

// For each pick, what's shared at the join that leads to it, if there is one. The terms below name
// a join by its place in this list.
pub spec fn shared_ranges_of(picks: [Pick], spans: [Span]) -> [Range?] {
  range_list(0, picks.size).map(next => {
    if next == 0 { none } else { join_of(picks[next - 1], picks[next], spans)?.shared }
  })
}

pub spec fn shared_at(join: Int, ranges: [Range?]) -> Range? {
  if 0 <= join < ranges.size { ranges[join] } else { none }
}

// A join leaves its first position exactly if it wins a second choice.
pub spec fn is_placed(at: Int, join: Int, ranges: [Range?], step: Int) -> Bool {
  wins_second_choice(at, join, ranges, step)
    or (is_first_position(at, join, ranges, step)
      and every other: Int { not wins_second_choice(other, join, ranges, step) })
}

// Before any second choices, a join is at the first choice that it wins, or else in its middle.
pub spec fn is_first_position(at: Int, join: Int, ranges: [Range?], step: Int) -> Bool {
  shared = shared_at(join, ranges) else return false
  wins_first_choice(at, join, ranges, step)
    or (at == middle_of(shared) and wins_no_first_choice(join, ranges, step))
}

pub spec fn wins_first_choice(at: Int, join: Int, ranges: [Range?], step: Int) -> Bool {
  wins(at, join, ranges, chooser => is_first_choice(at, chooser, ranges, step))
}

pub spec fn wins_no_first_choice(join: Int, ranges: [Range?], step: Int) -> Bool {
  every at: Int { not wins_first_choice(at, join, ranges, step) }
}

pub spec fn is_first_choice(at: Int, join: Int, ranges: [Range?], step: Int) -> Bool {
  shared_at(join, ranges) is some(shared) and is_nearest_multiple(at, shared, step)
}

pub spec fn wins_second_choice(at: Int, join: Int, ranges: [Range?], step: Int) -> Bool {
  wins(at, join, ranges, chooser => is_second_choice(at, chooser, ranges, step))
}

// The join lost its nearest multiple, and the opposite one lies strictly between its neighbors.
pub spec fn is_second_choice(at: Int, join: Int, ranges: [Range?], step: Int) -> Bool {
  shared = shared_at(join, ranges) else return false
  wins_no_first_choice(join, ranges, step)
    and is_opposite_multiple(at, shared, step)
    and (every before: Int {
      if is_first_position(before, join - 1, ranges, step) { before < at }
    })
    and every after: Int {
      if is_first_position(after, join + 1, ranges, step) { at < after }
    }
}

// The join has chosen `at`, and outranks each neighbor that has too.
pub spec fn wins(at: Int, join: Int, ranges: [Range?], has_chosen: fn(Int) -> Bool) -> Bool {
  has_chosen(join)
    and (if has_chosen(join - 1) { outranks(join, join - 1, at, ranges) })
    and if has_chosen(join + 1) { outranks(join, join + 1, at, ranges) }
}

// The join's middle is nearer to `at` than its rival's, or it's the later of two equally near.
pub spec fn outranks(join: Int, rival: Int, at: Int, ranges: [Range?]) -> Bool {
  own = shared_at(join, ranges) else return false
  other = shared_at(rival, ranges) else return false
  lead = distance_from_middle(at, other) - distance_from_middle(at, own)
  lead > 0 or (lead == 0 and join > rival)
}

// Of the multiples in `shared` or at its end, `at` is the nearest to the middle, or the earlier of
// two that are.
pub spec fn is_nearest_multiple(at: Int, shared: Range, step: Int) -> Bool {
  shared.start <= at <= shared.end
    and is_multiple(at, step)
    and every other in shared.start..shared.end + 1 {
      if is_multiple(other, step) {
        distance_from_middle(at, shared) < distance_from_middle(other, shared)
          or (distance_from_middle(at, shared) == distance_from_middle(other, shared)
            and at <= other)
      }
    }
}

// `at` is in `shared` or at its end, and is the next multiple on the other side of the middle from
// the nearest.
pub spec fn is_opposite_multiple(at: Int, shared: Range, step: Int) -> Bool {
  middle = middle_of(shared)
  shared.start <= at <= shared.end
    and is_multiple(at, step)
    and ((at < middle < at + step and is_nearest_multiple(at + step, shared, step))
      or (at - step < middle < at and is_nearest_multiple(at - step, shared, step)))
}

pub spec fn distance_from_middle(at: Int, shared: Range) -> Int {
  max(at - middle_of(shared), middle_of(shared) - at)
}

pub spec fn middle_of(shared: Range) -> Int { shared.start + length(shared) / 2 }

pub spec fn is_multiple(at: Int, step: Int) -> Bool { step >= 1 and at.floor_mod(step) == 0 }

pub spec fn have_same_spans(a: [Pick], b: [Pick]) -> Bool {
  a.size == b.size and every i, pick in a { pick.span == b[i].span }
}

// They differ at most in where they fall.
pub spec fn are_same_joins(a: [Handover], b: [Handover]) -> Bool {
  a.size == b.size and every i, join in a { Handover { ..join, at: b[i].at } == b[i] }
}
