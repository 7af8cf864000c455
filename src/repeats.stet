// Finds which copies of a repeat reach the wall, so that the others can be skipped.
import ./geometry { Bounds, Point }
import ./numbers { Positive }
import ./picture { Dot }
import ./wall { Wall }

// Of `count` copies of a rectangle, each a step further on, returns the first that touches the wall
// and the one after the last.
pub fn copies_touching(wall: Wall, bounds: Bounds, step: Point, count: Positive) -> (Int, Int) {
  proved require bounds.is_ordered()
  claim result.0 >= 0, result.1 <= count
  claim every at in 0..count {
    (result.0 <= at < result.1)
      != wall.is_clear_of(bounds.span().shifted(Dot { x: step.x * at, y: step.y * at }))
  }

  (first_x, end_x) = copies_in_band(bounds.low.x, bounds.high.x, step.x, count, wall.size().x)
  (first_y, end_y) = copies_in_band(bounds.low.y, bounds.high.y, step.y, count, wall.size().y)
  (max(first_x, first_y), min(end_x, end_y))
}

// The same along one axis, for copies of low..=high that touch 0..=length.
fn copies_in_band(low: Int, high: Int, stride: Int, count: Positive, length: Int) -> (Int, Int) {
  claim result.0 >= 0, result.1 <= count
  claim every at in 0..count {
    (result.0 <= at < result.1) == (high + stride * at >= 0 and low + stride * at <= length)
  }

  if stride == 0 {
    return if high >= 0 and low <= length { (0, count) } else { (0, 0) }
  }

  // How far a copy has to go to reach the band, and how far it can go before it's past it.
  (near, far) = if stride > 0 { (-high, length - low) } else { (low - length, high) }
  (max(near.ceil_div(stride.abs()), 0), min(far.floor_div(stride.abs()) + 1, count))
}
