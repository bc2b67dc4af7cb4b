// Finds the value that's a fraction of the way from one to another.

import math { pi, tau }
import vectors { vec2 }
import ./element { Point, Rotation, rotation_by }
import ./grip { angle_of }

// Goes in a straight line, at an even pace. It's exact at both ends, and if they're the same.
pub fn point_between(from: Point, to: Point, fraction: F64) -> Point {
  vec2(number_between(from.x, to.x, fraction), number_between(from.y, to.y, fraction))
}

fn number_between(from: F64, to: F64, fraction: F64) -> F64 {
  claim is_part_of_way(result, from, to, fraction)

  // Rounding never takes it past either end.
  tested claim if from.is_finite() and to.is_finite() and 0.0 <= fraction <= 1.0 {
    min(from, to) <= result <= max(from, to)
  }

  if fraction == 1.0 { return to }
  if fraction == 0.0 or from == to { return from }
  gap = to - from
  if gap.is_finite() { from + gap * fraction } else { from * (1.0 - fraction) + to * fraction }
}

// Takes the shortest turn, and doesn't wrap the angle. It's exact at both ends, and if they're the
// same.
pub fn angle_between(from: F64, to: F64, fraction: F64) -> F64 {
  claim is_part_of_turn(result, from, to, fraction)

  if fraction == 1.0 { return to }
  if fraction == 0.0 or from == to { return from }
  from + shortest_turn(from, to) * fraction
}

// A half turn goes the positive way.
fn shortest_turn(from: F64, to: F64) -> F64 {
  var gap = to - from

  // Each whole turn that's taken off adds tau's rounding error, and a set angle may be huge.
  if gap.abs() > 1000.0 * tau { gap = direction(to) - direction(from) }
  if -pi < gap <= pi { return gap }
  turn = gap.floor_mod(tau)
  if turn > pi { turn - tau } else { turn }
}

fn direction(angle: F64) -> F64 { angle_of(rotation_of(angle)) }

// A plain `cos` or `sin` is quicker, but loses digits past 2e8, and is NaN for a huge angle.
fn rotation_of(angle: F64) -> Rotation {
  if angle.abs() < 1e8 { return rotation_by(angle) }
  vec2(angle.cos_full_range(), angle.sin_full_range())
}

// How far a point that's 1 along the x axis from a pivot is, as it turns, from where a straight
// line would have it. That's none at the ends, and if it doesn't turn.
//
// For any other point, rotate its offset from the pivot by this. The pivot's own movement is the
// same either way, so it needn't be known.
pub fn bulge(from: F64, to: F64, fraction: F64) -> Point? {
  if fraction == 0.0 or fraction == 1.0 or from == to { return none }
  on_arc = rotation_of(angle_between(from, to, fraction))
  on_arc - point_between(rotation_of(from), rotation_of(to), fraction)
}

pub spec fn is_part_of_way(number: F64, from: F64, to: F64, fraction: F64) -> Bool {
  if fraction == 0.0 { return identical(number, from) }
  if fraction == 1.0 { return identical(number, to) }
  if from == to { return identical(number, from) }
  if (to - from).is_finite() { return identical(number, from + (to - from) * fraction) }
  identical(number, from * (1.0 - fraction) + to * fraction)
}

// This leaves out angles that are over a half turn apart, except at the ends.
pub spec fn is_part_of_turn(angle: F64, from: F64, to: F64, fraction: F64) -> Bool {
  if fraction == 0.0 or fraction == 1.0 or -pi < to - from <= pi {
    is_part_of_way(angle, from, to, fraction)
  } else {
    true
  }
}
