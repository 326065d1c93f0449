// Finds the places in a shared stretch where a join could fall: its middle, and the multiples of
// the step on each side of that.
import ../rules { is_multiple, is_nearest_multiple, is_opposite_multiple }
import ../spancover { Range }

// Returns the middle of `shared`, rounded down.
pub fn midpoint(shared: Range) -> Int { Int((i128(shared.start) + shared.end) >> 1) }

// Returns the multiple of `step` that's nearest to the middle, of those in `shared` or at its end.
// Of two that are equally near, it's the earlier.
pub fn nearest_multiple(shared: Range, step: Int) -> Int? {
  proved require shared.start <= shared.end and step >= 1
  claim if result is some(at) { is_nearest_multiple(at, shared, step) }
  claim if result is none {
    every at in shared.start..shared.end + 1 { not is_multiple(at, step) }
  }

  middle = midpoint(shared)
  back = middle.floor_mod(step)
  if back == 0 { return middle }

  forward = step - back
  can_go_back = back <= i128(middle) - shared.start
  can_go_forward = forward <= i128(shared.end) - middle
  if can_go_back and (back <= forward or not can_go_forward) { return middle - back }
  if can_go_forward { middle + forward } else { none }
}

// Returns the next multiple on the other side of the middle from the nearest, if that's in `shared`
// or at its end. There's none if the middle is itself a multiple.
pub fn opposite_multiple(shared: Range, step: Int) -> Int? {
  proved require shared.start <= shared.end and step >= 1
  claim every at: Int { (result == at) == is_opposite_multiple(at, shared, step) }

  middle = midpoint(shared)
  nearest = try nearest_multiple(shared, step)
  if nearest == middle { return none }

  opposite = if middle < nearest { i128(nearest) - step } else { i128(nearest) + step }
  if shared.start <= opposite <= shared.end { Int(opposite) } else { none }
}
