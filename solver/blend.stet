// Finds the value that's a fraction of the way from one to another.

import vectors { vec2 }
import ./element { Point }

// Goes in a straight line, at an even pace. It's exact at both ends, and if they're the same.
pub fn point_between(from: Point, to: Point, fraction: F64) -> Point {
  vec2(number_between(from.x, to.x, fraction), number_between(from.y, to.y, fraction))
}

fn number_between(from: F64, to: F64, fraction: F64) -> F64 {
  if fraction == 1.0 { return to }
  if fraction == 0.0 or from == to { return from }
  gap = to - from
  if gap.is_finite() { from + gap * fraction } else { from * (1.0 - fraction) + to * fraction }
}
