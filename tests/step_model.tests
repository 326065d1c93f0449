// Compares both calls with a slow model of the step. The model starts from the answer with no step,
// which the other two models check, and moves each join by looking at one position at a time.
import random
import spancover { Cover, Goal, Handover, Range, Salvaged, Span, salvage, solve }
import ./puzzles { Puzzle }

// The multiples from `low` to `high`, nearest to `at` first. Of two that tie, the earlier is first.
fn multiples_near(at: Int, low: Int, high: Int, step: Int) -> List<Int> {
  List
    .filled_by(high - low + 1, i => low + i)
    .filter(position => position % step == 0)
    .sorted_by(position => ((position - at).abs(), position))
}

// Where plain rounding sends a join, whatever its spans have and wherever the others go.
fn rounded(join: Handover, step: Int) -> Int {
  multiples_near(join.at, join.at - step, join.at + step, step)[0]
}

fn wanted_by(join: Handover, step: Int) -> Int? {
  multiples_near(join.at, join.shared.start, join.shared.end, step).first()
}

// The multiple that the join chose, unless another that chose it is nearer, or as near and later.
fn won_by(join: Handover, joins: [Handover], choice_of: fn(Handover) -> Int?) -> Int? {
  multiple = try choice_of(join)
  rivals = joins.filter(other => choice_of(other) == multiple)
  nearest = rivals.min_by(other => ((other.at - multiple).abs(), -other.at))
  if nearest == join { multiple } else { none }
}

// Where it would fall if there were no second choices.
fn first_place(join: Handover, joins: [Handover], step: Int) -> Int {
  won_by(join, joins, other => wanted_by(other, step)) else join.at
}

// Its second choice, if it has one that it could move to.
fn fallback_of(join: Handover, joins: [Handover], step: Int) -> Int? {
  lost = try wanted_by(join, step)
  if first_place(join, joins, step) == lost { return none }

  shared = multiples_near(join.at, join.shared.start, join.shared.end, step)
  multiple = try shared.first_where(at => (at < join.at) != (lost < join.at))
  keeps_its_order = joins.all(other => {
    other == join
      or (first_place(other, joins, step) - multiple).sign() == (other.at - join.at).sign()
  })

  if keeps_its_order { multiple } else { none }
}

// Where README.md sends it, which allows for its spans and for the other joins.
fn settled(join: Handover, joins: [Handover], step: Int) -> Int {
  won_by(join, joins, other => fallback_of(other, joins, step)) else first_place(join, joins, step)
}

fn joins_in(answer: Salvaged) -> List<Handover> { answer.handovers + answer.cuts }

fn with_joins_moved(answer: Salvaged, position_of: fn(Handover) -> Int) -> Salvaged {
  var moved = copy answer
  for edit join in moved.handovers { join.at = position_of(join) }
  for edit join in moved.cuts { join.at = position_of(join) }
  for join in joins_in(moved) {
    for edit pick in moved.picks {
      if pick.span == join.from { pick.portion.end = join.at }
      if pick.span == join.to { pick.portion.start = join.at }
    }
  }

  moved
}

fn Puzzle.has_sound_portions(self, answer: Salvaged) -> Bool {
  answer.picks.all(pick => {
    @spans[pick.span].start <= pick.portion.start < pick.portion.end <= @spans[pick.span].end
  })
}

fn Puzzle.check(self, goal: Goal) {
  plain = salvage(@spans, @target, @overlap, goal)
  answer = salvage(@spans, @target, @overlap, goal, @step)
  expect answer == with_joins_moved(plain, join => settled(join, joins_in(plain), @step))
  expect @has_sound_portions(answer)

  // Plain rounding gives way only where it would spoil a portion.
  by_rounding = with_joins_moved(plain, join => rounded(join, @step))
  if @has_sound_portions(by_rounding) { expect answer == by_rounding }

  Salvaged { picks, handovers, cost, irreplaceable, .. } = answer
  expect solve(@spans, @target, @overlap, goal, @step)
    == match solve(@spans, @target, @overlap, goal) {
      :covered(_) => :covered(Cover { picks, handovers, cost, irreplaceable })
      :blocked(obstacles) => :blocked(obstacles)
    }
}

test "it agrees with the model on every chain of three in a small world" {
  step = each(1..=7)
  for first_end in -5..=5 {
    for start in -6..=first_end {
      for end in first_end + 1..=6 {
        for last_start in start + 1..=end {
          spans = [
            Span { start: -7, end: first_end, cost: 1 },
            Span { start, end, cost: 1 },
            Span { start: last_start, end: 7, cost: 1 },
          ]

          // With this overlap, the middle span is needed for two handovers that may cross.
          overlap = min(first_end - start, end - last_start)
          Puzzle { spans, target: Range { start: -7, end: 7 }, overlap, step }.check(:cheapest)
        }
      }
    }
  }
}

// The spans are a little longer than the overlap, so that the joins crowd together.
fn random_puzzle(edit rng: random.Rng) -> Puzzle {
  overlap = rng.below(9)

  var spans = List<Span>()
  for i in 0..rng.below(20) {
    start = 2 * i - 15 - rng.below(4)
    spans.push(Span { start, end: start + overlap + rng.below(6), cost: rng.below(5) })
  }

  rng.shuffle(edit spans)
  target = Range { start: -15, end: 2 * spans.size - 15 }
  Puzzle { spans, target, overlap, step: 1 + rng.below(12) }
}

test "it agrees with the model on longer chains" (seed: u32, goal: Goal) {
  var rng = random.new(seed)
  for _ in 0..10 { random_puzzle(edit rng).check(goal) }
}

test "the random puzzles include each way in which a join can miss its nearest multiple" {
  var rng = random.new(1), unshared = 0, later_ties = 0, outranked = 0
  for _ in 0..1000 {
    Puzzle { spans, target, overlap, step } = random_puzzle(edit rng)
    joins = joins_in(salvage(spans, target, overlap))
    for join in joins {
      if wanted_by(join, step) is some(multiple) {
        if multiple != rounded(join, step) { later_ties += 1 }
        if multiple != first_place(join, joins, step) { outranked += 1 }
      } else {
        unshared += 1
      }
    }
  }

  expect unshared >= 20 and later_ties >= 20 and outranked >= 20
}

// A chain that needs all its spans, with joins that come in clusters. Each shares at least a step,
// so that two of them can have the same second choice.
fn clustered_puzzle(edit rng: random.Rng) -> Puzzle {
  step = 3 + rng.below(8)
  overlap = step + rng.below(step + 1)

  var spans = List<Span>(), start = -30
  for i in 0..12 {
    next = start + 1 + rng.below(if i % 2 == 0 { 2 * step } else { 2 })
    spans.push(Span { start, end: next + overlap, cost: 1 })
    start = next
  }

  Puzzle { spans, target: Range { start: -30, end: start + overlap }, overlap, step }
}

test "it agrees with the model on clusters of joins" (seed: u32) {
  var rng = random.new(seed)
  for _ in 0..3 { clustered_puzzle(edit rng).check(:cheapest) }
}

test "the clusters include each way in which a second choice can end" {
  var rng = random.new(1), barred = 0, won = 0, lost = 0
  for _ in 0..200 {
    Puzzle { spans, target, overlap, step } = clustered_puzzle(edit rng)
    joins = joins_in(salvage(spans, target, overlap))
    for join in joins.filter(join => first_place(join, joins, step) % step != 0) {
      match fallback_of(join, joins, step) {
        none => barred += 1
        some(multiple) if multiple == settled(join, joins, step) => won += 1
        some(_) => lost += 1
      }
    }
  }

  expect barred >= 20 and won >= 20 and lost >= 20
}

test "no join is left off the step if it alone could be moved onto it" (seed: u32, goal: Goal) {
  var rng = random.new(seed)
  for _ in 0..10 {
    puzzle = random_puzzle(edit rng)
    answer = salvage(puzzle.spans, puzzle.target, puzzle.overlap, goal, puzzle.step)
    for stray in joins_in(answer).filter(join => join.at % puzzle.step != 0) {
      for at in multiples_near(stray.at, puzzle.target.start, puzzle.target.end, puzzle.step) {
        moved = with_joins_moved(answer, join => if join == stray { at } else { join.at })
        expect not puzzle.has_sound_portions(moved)
      }
    }
  }
}

test "recordings on whole frames are joined on whole frames" (seed: u32, goal: Goal) {
  var rng = random.new(seed)
  Puzzle { spans, target, overlap, .. } = random_puzzle(edit rng)
  filmed = spans.map(span => Span { ..span, start: 40 * span.start, end: 40 * span.end })
  event = Range { start: 40 * target.start + rng.below(40), end: 40 * target.end + 40 }
  expect joins_in(salvage(filmed, event, 40 * overlap, goal, 40)).all(join => join.at % 40 == 0)
}
