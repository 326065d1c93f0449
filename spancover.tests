const event = Range { start: 0, end: 100 }

fn span(start: Int, end: Int, cost: Int = 1) -> Span { Span { start, end, cost } }

test "input that has no meaning is refused, even outside the target" {
  expect check_input([], Range { start: 1, end: 0 }, 0) fails :backward_target
  expect check_input([span(0, 100)], event, -1) fails :negative_overlap
  expect check_input([span(0, 100), span(300, 200)], event, 0) fails :backward_span(1)
  expect check_input([span(0, 100), span(200, 300, -1)], event, 0) fails :negative_cost(1)
}

test "a refusal says what's wrong" {
  expect "{InvalidInput.backward_target}" == "the target ends before it starts"
  expect "{InvalidInput.negative_overlap}" == "the required overlap is negative"
  expect "{InvalidInput.backward_span(3)}" == "span 3 ends before it starts"
  expect "{InvalidInput.negative_cost(4)}" == "span 4 has a negative cost"
}
