// Runs a million spans through the package, in the shapes that strain it most.
import random
import spancover { InvalidInput, Outcome, Range, Salvaged, Span, salvage, solve }

const count = 1_000_000
const target = Range { start: 0, end: 10 * count }

data WrongAnswer { shape: Text }

// Shuffles the shape's spans, times a call on them, and fails unless its answer is right.
fn check<Answer>(
  shape: Str,
  span_at: fn(Int) -> Span,
  call: fn([Span]) -> Answer fails InvalidInput,
  is_right: fn(Answer) -> Bool,
) {
  var spans = List.filled_by(count, i => span_at(i)), rng = random.new(1)
  rng.shuffle(edit spans)

  started = Clock.monotonic()
  answer = call(spans)
  Console.print("{shape}: {(Clock.monotonic() - started).ms()} ms")
  if not is_right(answer) { fail WrongAnswer { shape } }
}

fn check_solve(
  shape: Str,
  overlap: Int,
  span_at: fn(Int) -> Span,
  is_right: fn(Outcome) -> Bool,
  step: Int = 1,
) {
  check(shape, span_at, spans => solve(spans, target, overlap, step: step), is_right)
}

data Totals { picks: Int, cuts: Int, gaps: Int, cost: i128, irreplaceable: Int }

fn totals_of(answer: Salvaged) -> Totals {
  Totals {
    picks: answer.picks.size,
    cuts: answer.cuts.size,
    gaps: answer.gaps.size,
    cost: answer.cost,
    irreplaceable: answer.irreplaceable.size,
  }
}

fn check_salvage(
  shape: Str,
  overlap: Int,
  span_at: fn(Int) -> Span,
  expected: Totals,
  step: Int = 1,
) {
  check(
    "salvage, {shape}",
    span_at,
    spans => salvage(spans, target, overlap, step: step),
    answer => {
      totals_of(answer) == expected and answer.cuts.all(cut => cut.at % step == 0)
    },
  )
}

// Each of these shares 2 with the next.
fn link(i: Int) -> Span { Span { start: 10 * i, end: 10 * i + 12, cost: 3 } }

// Each of these has half of the target, so nearly all the routes stay open.
fn half(i: Int) -> Span {
  Span { start: 5 * i, end: 5 * (i + count + 1), cost: count - i }
}

// With an overlap of 20, their joins come in pairs, at a multiple of 10 and just after it.
fn twin(i: Int) -> Span {
  Span { start: twin_start(i), end: twin_start(i + 1) + 20, cost: 1 }
}

fn twin_start(i: Int) -> Int { 20 * (i / 2) + i % 2 }

// These start together, and only the dearest reaches the end, so every other route is dropped while
// many are open. The costs are scattered, to keep the heap's order apart from the pieces'.
fn dead_end(i: Int) -> Span {
  Span { start: 0, end: 10 * (i + 1), cost: if i == count - 1 { count } else { i * 7919 % count } }
}

fn island(i: Int) -> Span { Span { start: 10 * i, end: 10 * i + 9, cost: 3 } }

// Each of these meets the next 1,000, so one cut gets past as many short handovers.
fn shingle(i: Int) -> Span { Span { start: 10 * i, end: 10 * (i + 1000), cost: 3 } }

// Dead ends that come after a cut and before a short span, so both heaps have to drop them all.
fn dead_end_after_cut(i: Int) -> Span {
  if i == 0 { return Span { start: 0, end: 1, cost: 1 } }
  if i == 1 {
    return Span { start: target.end - 5, end: target.end, cost: 1 }
  }

  Span { ..dead_end(i), start: 1, end: dead_end(i).end - 1 }
}

fn main() {
  check_solve("every span is needed", 2, link, outcome => {
    :covered(cover) = outcome else return false
    cover.cost == 3 * count and cover.picks.size == count and cover.irreplaceable.size == count
  })

  check_solve("every handover is short", 3, link, outcome => {
    outcome is :blocked(obstacles) and obstacles.size == count - 1
  })

  check_solve("all the spans overlap", 20, half, outcome => {
    :covered(cover) = outcome else return false
    cover.cost == count + 3 + 1 and cover.picks.size == 3 and cover.irreplaceable.size == 2
  })

  check_solve("all but one span falls short", 2, dead_end, outcome => {
    :covered(cover) = outcome else return false
    cover.cost == count and cover.picks.size == 1 and cover.irreplaceable.size == 1
  })

  check_solve("a step moves every handover", 2, link, outcome => {
    :covered(cover) = outcome else return false
    cover.picks.size == count and cover.handovers.all(handover => handover.at % 4 == 0)
  }, step: 4)

  check_solve("all the handovers crowd around two multiples", 5 * count, half, outcome => {
    :covered(cover) = outcome else return false
    cover.picks.size == count and cover.handovers.count(join => join.at % (4 * count) == 0) == 2
  }, step: 4 * count)

  check_solve("every other handover takes its second choice", 20, twin, outcome => {
    :covered(cover) = outcome else return false
    cover.picks.size == count - 2 and cover.handovers.all(handover => handover.at % 10 == 0)
  }, step: 10)

  all_needed = Totals { picks: count, cuts: 0, gaps: 0, cost: 3 * count, irreplaceable: count }
  check_salvage("every join is a cut", 3, link, Totals { ..all_needed, cuts: count - 1 })
  check_salvage("a step moves every cut", 3, link, Totals { ..all_needed, cuts: count - 1 }, 4)
  check_salvage("a gap follows every span", 3, island, Totals { ..all_needed, gaps: count })

  crowd = Totals { ..all_needed, cost: count * (count + 1) / 2 }
  check_salvage("all the joins crowd around two multiples", 5 * count, half, crowd, 4 * count)

  shingles = Totals { picks: 1000, cuts: 999, gaps: 0, cost: 3000, irreplaceable: 1000 }
  check_salvage("each cut passes many spans", 20_000, shingle, shingles)

  dead_ends = Totals { picks: 3, cuts: 1, gaps: 0, cost: count + 2, irreplaceable: 3 }
  check_salvage("all but one span falls short twice", 2, dead_end_after_cut, dead_ends)
}
