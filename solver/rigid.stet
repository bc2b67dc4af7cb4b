// Moves points as a whole, and finds the turn that best fits one set of points to another.

import vectors { vec2 }
import ./element { Point, Rotation, no_rotation, rotation_toward }

// Where a point goes when the plane turns about `from`, and that moves to `to`. Its movement is
// worked out by itself, so that it's exactly 0 if the plane hasn't moved.
pub fn carried(point: Point, from: Point, turn: Rotation, to: Point) -> Point {
  point + ((point - from).rotate(turn - no_rotation) + (to - from))
}

// The rotation that best fits some points to their targets. There's none if all fit equally well,
// to within rounding, as they do for targets that are at one point, or some mirror images.
pub fn overall_turn(sources: [Point], targets: [Point]) -> Rotation? {
  (from, to) = (centroid(sources), centroid(targets))
  var agreement = vec2(0.0, 0.0), error = 0.0
  for at, source in sources {
    (before, after) = (source - from, targets[at] - to)
    agreement += vec2(before.dot(after), before.cross(after))
    error += 1e-12 * before.max_abs_component() * targets[at].max_abs_component()
    error += 1e-12 * after.max_abs_component() * source.max_abs_component()
  }

  if agreement.max_abs_component() > error { rotation_toward(agreement) } else { none }
}

// Measuring from the first point makes this exact if they all coincide. Otherwise its rounding
// error would give them a direction, and so a turn.
pub fn centroid(points: [Point]) -> Point {
  var sum = vec2(0.0, 0.0)
  for point in points { sum += point - points[0] }
  points[0] + sum / F64(points.size)
}
