// An archivist has partial recordings of a three-hour concert, and pays to restore each one that's
// used. Positions are minutes from the start, and costs are dollars.
import spancover { Goal, Obstacle, Pick, Range, Span }

data Recording { name: Text, span: Span }

const concert = Range { start: 0, end: 180 }

const recordings: List<Recording> = [
  Recording { name: "radio broadcast", span: Span { start: -10, end: 70, cost: 120 } },
  Recording { name: "balcony cassette", span: Span { start: 62, end: 110, cost: 30 } },
  Recording { name: "stalls cassette", span: Span { start: 104, end: 150, cost: 35 } },
  Recording { name: "soundboard reel", span: Span { start: 55, end: 152, cost: 200 } },
  Recording { name: "newsreel", span: Span { start: 140, end: 185, cost: 90 } },
]

fn name_of(span: Size) -> Text { recordings[span].name }

fn print_order(picks: [Pick], cost: i128, irreplaceable: [Size]) {
  for pick in picks { Console.print("  {pick.portion}: {name_of(pick.span)}") }
  Console.print("  cost: ${cost}")
  Console.print("  irreplaceable: {irreplaceable.map(name_of).join(", ")}")
}

fn describe(obstacle: Obstacle) -> Text {
  match obstacle {
    :gap(gap) => "nobody recorded {gap}"
    :short_handover(short) =>
      "{name_of(short.from)} and {name_of(short.to)} share only {short.shared}"
  }
}

fn plan(target: Range, overlap: Int, goal: Goal, step: Int = 1) {
  Console.print("The {goal.name} recordings of {target}, overlapping by {overlap} minutes")
  if step > 1 {
    Console.print("  with handovers moved to multiples of {step} minutes")
  }

  spans = recordings.map(recording => recording.span)
  match spancover.solve(spans, target, overlap, goal, step) {
    :covered(cover) => print_order(cover.picks, cover.cost, cover.irreplaceable)
    :blocked(obstacles) => {
      for obstacle in obstacles { Console.print("  impossible: {describe(obstacle)}") }
    }
  }
}

fn plan_salvage(target: Range, overlap: Int) {
  Console.print("What can be salvaged of {target}, overlapping by {overlap} minutes where possible")
  salvaged = spancover.salvage(recordings.map(recording => recording.span), target, overlap)
  print_order(salvaged.picks, salvaged.cost, salvaged.irreplaceable)
  for cut in salvaged.cuts {
    Console.print("  hard cut at {cut.at}, from {name_of(cut.from)} to {name_of(cut.to)}")
  }

  for gap in salvaged.gaps { Console.print("  lost: {gap}") }
}

fn main() {
  plan(concert, 5, :cheapest)
  plan(concert, 5, :fewest)

  // The same recordings at the same cost, but each takes over at a round number.
  plan(concert, 5, :cheapest, step: 5)

  // Longer crossfades, and the encore too. There's no cover, but most of it can be saved.
  with_encore = Range { ..concert, end: 200 }
  plan(with_encore, 15, :cheapest)
  plan_salvage(with_encore, 15)
}
