// Finds the multiples of the step that a join could move to.
import ../rules { is_multiple, is_nearest_multiple, is_opposite_multiple, middle_of }
import ../spancover { Range }

// Returns the multiple of `step` that's nearest to `middle`, of those in `shared` or at its end. Of
// two that are equally near, it's the earlier.
pub fn nearest_multiple(middle: Int, shared: Range, step: Int) -> Int? {
  proved require shared.start <= shared.end and middle == middle_of(shared) and step >= 1
  claim if result is some(at) { is_nearest_multiple(at, shared, step) }
  claim if result is none {
    every at in shared.start..shared.end + 1 { not is_multiple(at, step) }
  }

  back = middle.floor_mod(step)
  if back == 0 { return middle }

  forward = step - back
  can_go_back = back <= i128(middle) - shared.start
  can_go_forward = forward <= i128(shared.end) - middle
  if can_go_back and (back <= forward or not can_go_forward) { return middle - back }
  if can_go_forward { middle + forward } else { none }
}

// Returns the next multiple on the other side of `middle` from `nearest`, if that's in `shared` or
// at its end.
pub fn opposite_multiple(nearest: Int, middle: Int, shared: Range, step: Int) -> Int? {
  proved require middle == middle_of(shared) and is_nearest_multiple(nearest, shared, step)
  proved require nearest != middle
  claim every at: Int { (result == at) == is_opposite_multiple(at, shared, step) }

  opposite = if middle < nearest { i128(nearest) - step } else { i128(nearest) + step }
  if shared.start <= opposite <= shared.end { Int(opposite) } else { none }
}
