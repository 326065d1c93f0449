// Finds the multiple of the step that a join would move to.
import ../spancover { Range }

// Returns the multiple of `step` that's nearest to `middle`, of those in `shared` or at its end. Of
// two that are equally near, it's the earlier.
pub fn nearest_multiple(middle: Int, shared: Range, step: Int) -> Int? {
  proved require shared.start <= middle <= shared.end and step >= 1

  back = middle.floor_mod(step)
  if back == 0 { return middle }

  forward = step - back
  can_go_back = back <= i128(middle) - shared.start
  can_go_forward = forward <= i128(shared.end) - middle
  if can_go_back and (back <= forward or not can_go_forward) { return middle - back }
  if can_go_forward { middle + forward } else { none }
}
