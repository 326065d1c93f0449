// Compares `salvage` with a slow model that's written from the rules in README.md. The model walks
// the target one position at a time, and tries giving each to every span that has it.
import random
import spancover { Cover, Goal, Handover, Range, Salvaged, Span, salvage, solve }
import ./puzzles { Puzzle, has_position, length, positions, shared_by, small_puzzles }

data Score { cuts: Int, cost: Int, count: Int }

fn Score.rank(self, goal: Goal) -> (Int, Int, Int) {
  match goal {
    :cheapest => (@cuts, @cost, @count)
    :fewest => (@cuts, @count, @cost)
  }
}

// A way to assign the positions so far. The last of them went to `span`, or was in a gap.
data Way { span: Int?, score: Score }

fn Puzzle.recorded(self) -> List<Int> {
  positions(@target).filter(at => @spans.any(span => has_position(span, at)))
}

fn Puzzle.score_after(self, way: Way, next: Int) -> Score {
  if way.span == next { return way.score }

  is_cut = way.span is some(last) and length(shared_by(@spans[last], @spans[next])) < @overlap
  Score {
    cuts: way.score.cuts + if is_cut { 1 } else { 0 },
    cost: way.score.cost + @spans[next].cost,
    count: way.score.count + 1,
  }
}

fn best_of(scores: [Score], goal: Goal) -> Score {
  scores.min_by(score => score.rank(goal)) else panic("there's always a way")
}

fn Puzzle.best_score(self, goal: Goal) -> Score {
  var ways: List<Way> = [Way { span: none, score: Score { cuts: 0, cost: 0, count: 0 } }]
  for at in positions(@target) {
    var next = List<Way>()
    for index, span in @spans {
      if not has_position(span, at) { continue }
      next.push(Way {
        span: index,
        score: best_of(ways.map(way => @score_after(way, index)), goal),
      })
    }

    if next.is_empty() {
      next.push(Way { span: none, score: best_of(ways.map(way => way.score), goal) })
    }

    ways = next
  }

  best_of(ways.map(way => way.score), goal)
}

fn Puzzle.irreplaceable(self) -> List<Size> {
  recorded = @recorded()
  cuts = @best_score(:cheapest).cuts

  var found = List<Size>()
  for index in 0..@spans.size {
    var without = copy self
    _ = without.spans.remove(index)
    if without.recorded() != recorded or without.best_score(:cheapest).cuts > cuts {
      found.push(index)
    }
  }

  found
}

fn Puzzle.check_portions_and_gaps(self, answer: Salvaged) {
  recorded = @recorded()
  expect answer.picks.flat_map(pick => positions(pick.portion)) == recorded
  for pick in answer.picks {
    expect length(pick.portion) > 0
    expect positions(pick.portion).all(at => has_position(@spans[pick.span], at))
  }

  expect answer.gaps.flat_map(positions) == positions(@target).filter(at => not recorded.has(at))
  expect answer.gaps.all(gap => length(gap) > 0)
  for i in 1..answer.gaps.size { expect answer.gaps[i - 1].end < answer.gaps[i].start }
}

fn Puzzle.check_joins(self, answer: Salvaged) {
  var joins = List<Handover>()
  for i in 1..answer.picks.size {
    from = answer.picks[i - 1]
    to = answer.picks[i]
    if from.portion.end != to.portion.start { continue }

    shared = shared_by(@spans[from.span], @spans[to.span])
    expect to.portion.start == shared.start + length(shared) / 2
    joins.push(Handover { from: from.span, to: to.span, at: to.portion.start, shared })
  }

  expect answer.handovers == joins.filter(join => length(join.shared) >= @overlap)
  expect answer.cuts == joins.filter(join => length(join.shared) < @overlap)
}

fn Puzzle.check(self) {
  needed = @irreplaceable()
  for goal in Goal.all {
    answer = salvage(@spans, @target, @overlap, goal)
    @check_portions_and_gaps(answer)
    @check_joins(answer)

    cost = answer.picks.sum(pick => @spans[pick.span].cost)
    expect answer.cost == cost
    expect Score { cuts: answer.cuts.size, cost, count: answer.picks.size } == @best_score(goal)
    expect answer.irreplaceable == needed

    Salvaged { picks, handovers, cuts, gaps, irreplaceable, .. } = answer
    match solve(@spans, @target, @overlap, goal) {
      :covered(cover) => {
        expect cover == Cover { picks, handovers, cost, irreplaceable }
        expect cuts.is_empty() and gaps.is_empty()
      }
      :blocked(_) => { expect cuts.size + gaps.size > 0 }
    }
  }
}

test "it agrees with the model on every three spans in a small world" {
  for puzzle in small_puzzles(each(0..=3)) { puzzle.check() }
}

// Spreads the spans along the target. They're about as long as the overlap, so that short handovers
// crowd together, and a cut has several places to go.
fn random_puzzle(edit rng: random.Rng) -> Puzzle {
  overlap = rng.below(7)
  longest = 3 + rng.below(9)

  var spans = List<Span>()
  for i in 0..rng.below(20) {
    start = 2 * i - 6 - rng.below(4)
    spans.push(Span { start, end: start + rng.below(longest), cost: rng.below(5) })
  }

  rng.shuffle(edit spans)
  Puzzle { spans, target: Range { start: -6, end: 2 * spans.size - 6 }, overlap }
}

test "it agrees with the model on longer chains" (seed: u32) {
  var rng = random.new(seed)
  for _ in 0..10 { random_puzzle(edit rng).check() }
}

test "the random puzzles include mixed joins, shared cuts and spans that only save a cut" {
  var rng = random.new(1), mixed = 0, shared_cuts = 0, cut_savers = 0
  for _ in 0..1000 {
    puzzle = random_puzzle(edit rng)
    answer = salvage(puzzle.spans, puzzle.target, puzzle.overlap)
    :blocked(obstacles) = solve(puzzle.spans, puzzle.target, puzzle.overlap) else continue
    if min(answer.cuts.size, min(answer.gaps.size, answer.handovers.size)) >= 2 { mixed += 1 }
    if obstacles.size > answer.cuts.size + answer.gaps.size { shared_cuts += 1 }
    for index in answer.irreplaceable {
      var without = copy puzzle
      _ = without.spans.remove(index)
      if without.recorded() == puzzle.recorded() { cut_savers += 1 }
    }
  }

  expect mixed >= 20 and shared_cuts >= 20 and cut_savers >= 20
}
