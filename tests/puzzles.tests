// What the three slow models share. Like them, it uses nothing from the solver or from rules.stet,
// so that one slip can't change both an answer and what it's compared with.
import spancover { Range, Span }

// The input to a call. Only the step's model gives a step.
pub data Puzzle { spans: List<Span>, target: Range, overlap: Int, step: Int = 1 }

pub fn has_position(span: Span, position: Int) -> Bool { span.start <= position < span.end }

// This runs backward if the two spans don't meet.
pub fn shared_by(a: Span, b: Span) -> Range {
  Range { start: max(a.start, b.start), end: min(a.end, b.end) }
}

pub fn length(range: Range) -> Int { range.end - range.start }

pub fn positions(range: Range) -> List<Int> { List.filled_by(length(range), i => range.start + i) }

// Returns a puzzle for every three spans in and around a target of four positions.
pub fn small_puzzles(overlap: Int) -> List<Puzzle> {
  var all_spans = List<Span>()
  for start in -1..=4 {
    for end in start..=5 {
      all_spans.push(Span { start, end, cost: (end - start).pow(2) / 4 })
    }
  }

  var puzzles = List<Puzzle>()
  for a in all_spans {
    for b in all_spans {
      for c in all_spans {
        puzzles.push(Puzzle { spans: [a, b, c], target: Range { start: 0, end: 4 }, overlap })
      }
    }
  }

  puzzles
}
