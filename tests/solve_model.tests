// Compares `solve` with a slow model that's written from the spec's words. The model tries
// every sequence of spans, in any order, and looks at the target one position at a time.
import random
import spancover { Cover, Goal, Obstacle, Range, Span, solve }
import ./puzzles { Puzzle, has_position, length, positions, shared_by, small_puzzles }

// Returns every cover that begins with the spans in `chosen`, apart from those that go on after
// they've covered the target.
fn Puzzle.covers(self, chosen: List<Int>) -> List<List<Int>> {
  is_done = positions(@target).all(at => chosen.any(index => has_position(@spans[index], at)))
  if is_done { return [chosen] }

  var found = List<List<Int>>()
  for index, span in @spans {
    if chosen.has(index) { continue }
    if chosen.last() is some(last) and length(shared_by(@spans[last], span)) < @overlap { continue }
    found.append(@covers(chosen + [index]))
  }

  found
}

fn Puzzle.cost_of(self, chosen: [Int]) -> Int { chosen.sum(index => @spans[index].cost) }

fn Puzzle.rank(self, chosen: [Int], goal: Goal) -> (Int, Int) {
  match goal {
    :cheapest => (@cost_of(chosen), chosen.size)
    :fewest => (chosen.size, @cost_of(chosen))
  }
}

fn Puzzle.check_layout(self, cover: Cover) {
  expect cover.picks.flat_map(pick => positions(pick.portion)) == positions(@target)
  for pick in cover.picks {
    expect length(pick.portion) > 0
    expect positions(pick.portion).all(at => has_position(@spans[pick.span], at))
  }

  expect cover.handovers.size == max(cover.picks.size - 1, 0)
  for i, handover in cover.handovers {
    expect handover.from == cover.picks[i].span and handover.to == cover.picks[i + 1].span
    expect handover.at == cover.picks[i].portion.end
    expect handover.shared == shared_by(@spans[handover.from], @spans[handover.to])
    expect length(handover.shared) >= @overlap
    expect handover.at == handover.shared.start + length(handover.shared) / 2
  }
}

// The longest runs of positions that no span has.
fn Puzzle.gaps(self) -> List<Range> {
  var gaps = List<Range>()
  for at in positions(@target) {
    if @spans.any(span => has_position(span, at)) { continue }
    if edit gaps.last() is some(gap) and gap.end == at {
      gap.end += 1
    } else {
      gaps.push(Range { start: at, end: at + 1 })
    }
  }

  gaps
}

// The stretches within the target where one span gives way to another with too little overlap, and
// no span has the positions on both sides.
fn Puzzle.short_overlaps(self) -> List<Range> {
  var found = List<Range>()
  for from in @spans {
    for to in @spans {
      shared = shared_by(from, to)
      gives_way = from.start < to.start and from.end < to.end
      is_within = @target.start < shared.start and shared.end < @target.end
      is_bridged =
        @spans.any(span => has_position(span, shared.start - 1) and has_position(span, shared.end))
      if gives_way and is_within and 0 <= length(shared) < @overlap and not is_bridged {
        found.push_unique(shared)
      }
    }
  }

  found.sorted_by(shared => shared.start)
}

fn Puzzle.check_obstacles(self, obstacles: [Obstacle]) {
  var gaps = List<Range>(), short_overlaps = List<Range>(), starts = List<Int>()
  for obstacle in obstacles {
    match obstacle {
      :gap(gap) => {
        gaps.push(gap)
        starts.push(gap.start)
      }
      :short_handover(short) => {
        expect short.shared == Range { start: @spans[short.to].start, end: @spans[short.from].end }
        expect short.shared == shared_by(@spans[short.from], @spans[short.to])
        short_overlaps.push(short.shared)
        starts.push(short.shared.start)
      }
    }
  }

  expect not obstacles.is_empty() and starts.is_sorted()
  expect gaps == @gaps()
  expect short_overlaps == @short_overlaps()
}

// The shortest span that has the required overlap on both sides of the obstacle.
fn Puzzle.patch_for(self, obstacle: Obstacle) -> Span {
  (left_end, right_start) = match obstacle {
    :gap(gap) => (gap.start, gap.end)
    :short_handover(short) => (@spans[short.from].end, @spans[short.to].start)
  }

  start = max(left_end - @overlap, @target.start)
  Span { start, end: min(right_start + @overlap, @target.end), cost: 1 }
}

fn Puzzle.check_mending(self, obstacles: [Obstacle]) {
  patches = obstacles.map(obstacle => @patch_for(obstacle))
  expect solve(@spans + patches, @target, @overlap) is :covered(_)
}

fn Puzzle.check(self) {
  covers = @covers([])
  indexes = positions(Range { start: 0, end: @spans.size })
  for goal in Goal.all {
    match solve(@spans, @target, @overlap, goal) {
      :covered(cover) => {
        @check_layout(cover)
        chosen = cover.picks.map(pick => Int(pick.span))
        expect cover.cost == @cost_of(chosen)
        expect covers.has(chosen)
        expect covers.all(other => @rank(chosen, goal) <= @rank(other, goal))
        expect cover.irreplaceable.map(index => Int(index))
          == indexes.filter(index => covers.all(other => other.has(index)))
      }
      :blocked(obstacles) => {
        expect covers.is_empty()
        @check_obstacles(obstacles)
        @check_mending(obstacles)
      }
    }
  }
}

test "it agrees with the model on every three spans in a small world" {
  for puzzle in small_puzzles(each(0..=4)) { puzzle.check() }
}

// Spreads the spans along the target, since spans placed anywhere would seldom make a long chain.
fn random_puzzle(edit rng: random.Rng) -> Puzzle {
  var spans = List<Span>()
  for i in 0..rng.below(9) {
    start = 2 * i - 4 - rng.below(4)
    spans.push(Span { start, end: start + 2 + rng.below(8), cost: rng.below(5) })
  }

  rng.shuffle(edit spans)
  Puzzle { spans, target: Range { start: -4, end: 2 * spans.size - 4 }, overlap: rng.below(4) }
}

test "it agrees with the model on longer chains" (seed: u32) {
  var rng = random.new(seed)
  for _ in 0..10 { random_puzzle(edit rng).check() }
}

test "the random puzzles include long chains, and several obstacles at once" {
  var rng = random.new(1), long_chains = 0, badly_blocked = 0
  for _ in 0..1000 {
    puzzle = random_puzzle(edit rng)
    match solve(puzzle.spans, puzzle.target, puzzle.overlap) {
      :covered(cover) => if cover.picks.size >= 4 { long_chains += 1 }
      :blocked(obstacles) => if obstacles.size >= 2 { badly_blocked += 1 }
    }
  }

  expect long_chains >= 20 and badly_blocked >= 20
}
