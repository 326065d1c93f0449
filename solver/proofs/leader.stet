// What the sweep for irreplaceable spans knows about its leader.
part of irreplaceable

// `leader` is right about the first `done` pieces.
spec fn is_leader(leader: Leader, done: Int, problem: Problem) -> Bool {
  pieces = problem.pieces
  0 < done <= pieces.size
    and leader.others_end <= leader.end
    and (any i in 0..done {
      pieces[i].span == leader.span and pieces[i].end == leader.end
    })
    and (every i in 0..done {
      pieces[i].span == leader.span or pieces[i].end <= leader.others_end
    })
    and (leader.others_end == problem.target.start or any i in 0..done {
      pieces[i].span != leader.span and pieces[i].end == leader.others_end
    })
}

spec fn are_irreplaceable(marks: [Bool], problem: Problem) -> Bool {
  every index in 0..marks.size {
    if marks[index] {
      is_irreplaceable(index, problem.spans, problem.target, problem.overlap)
    }
  }
}

// Each span that's the only bridge of a position up to `position` is marked.
spec fn is_marked_up_to(position: Int, marks: [Bool], problem: Problem) -> Bool {
  every at in problem.target.start + 1..position + 1 {
    every index in 0..marks.size {
      if is_only_bridge(index, at, problem.spans, problem.target, problem.overlap) { marks[index] }
    }
  }
}

// From the last start that's done up to `position`, only the leader can be the only bridge, and it
// is exactly if the others fall short at `position`.
proof fn only_the_leader_is_needed(leader: Leader, done: Int, position: Int, problem: Problem) {
  spec spans = problem.spans
  spec target = problem.target
  spec others_fall_short = leader.others_end < min(position + problem.overlap, target.end)

  require is_bridged(spans, target, problem.overlap), is_leader(leader, done, problem)
  require position <= target.end
  require every i in done..problem.pieces.size { problem.pieces[i].start >= position }

  claim if position > target.start and others_fall_short {
    is_only_bridge(leader.span, position, spans, target, problem.overlap)
  }

  claim every at in problem.pieces[done - 1].start + 1..position + 1 {
    every index in 0..spans.size {
      if is_only_bridge(index, at, spans, target, problem.overlap) {
        index == leader.span and others_fall_short
      }
    }
  }
}
