import ../tests/helpers { event, spans_from }
import ./obstacles { find_obstacles }
import ./problem { Problem }

// Returns the cores that these spans leave in 0..100, with an overlap of 10.
fn cores_of(bounds: [(Int, Int)]) -> List<Text> {
  find_cores(find_obstacles(Problem(spans_from(bounds), event, 10)), event).map(core => "{core}")
}

test "a target that can be covered is one core" {
  expect cores_of([(0, 60), (50, 100)]) == ["0..100"]
}

test "cores stop at gaps and short handovers" {
  expect cores_of([(5, 30), (28, 60), (70, 90)])
    == ["0..0", "5..28", "30..60", "70..90", "100..100"]
}

test "a cut that serves two short handovers lies in both" {
  expect cores_of([(0, 45), (40, 48), (43, 100)]) == ["0..43", "45..100"]
  expect cores_of([(0, 45), (40, 48), (45, 100)]) == ["0..45", "45..100"]
}

test "a short handover that either of two cuts could serve narrows neither" {
  expect cores_of([(0, 44), (40, 48), (43, 52), (47, 100)]) == ["0..40", "44..47", "52..100"]
}
