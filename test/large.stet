// Runs a million spans through the package, in the shapes that strain it most.
import random
import spancover { Outcome, Range, Span }

const count = 1_000_000

data WrongAnswer { shape: Text }

fn check(shape: Str, overlap: Int, span_at: fn(Int) -> Span, is_right: fn(Outcome) -> Bool) {
  var spans = List.filled_by(count, i => span_at(i)), rng = random.new(1)
  rng.shuffle(edit spans)

  started = Clock.monotonic()
  outcome = spancover.solve(spans, Range { start: 0, end: 10 * count }, overlap)
  Console.print("{shape}: {(Clock.monotonic() - started).ms()} ms")
  if not is_right(outcome) { fail WrongAnswer { shape } }
}

// Each of these shares 2 with the next.
fn link(i: Int) -> Span { Span { start: 10 * i, end: 10 * i + 12, cost: 3 } }

// Each of these has half of the target, so nearly all the routes stay open.
fn half(i: Int) -> Span {
  Span { start: 5 * i, end: 5 * (i + count + 1), cost: count - i }
}

// These start together, and only the dearest reaches the end, so every other route is dropped while
// many are open. The costs are scattered, to keep the heap's order apart from the pieces'.
fn dead_end(i: Int) -> Span {
  Span { start: 0, end: 10 * (i + 1), cost: if i == count - 1 { count } else { i * 7919 % count } }
}

fn main() {
  check("every span is needed", 2, link, outcome => {
    :covered(cover) = outcome else return false
    cover.cost == 3 * count and cover.picks.size == count and cover.irreplaceable.size == count
  })

  check("every handover is short", 3, link, outcome => {
    outcome is :blocked(obstacles) and obstacles.size == count - 1
  })

  check("all the spans overlap", 20, half, outcome => {
    :covered(cover) = outcome else return false
    cover.cost == count + 3 + 1 and cover.picks.size == 3 and cover.irreplaceable.size == 2
  })

  check("all but one span falls short", 2, dead_end, outcome => {
    :covered(cover) = outcome else return false
    cover.cost == count and cover.picks.size == 1 and cover.irreplaceable.size == 1
  })
}
