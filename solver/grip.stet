// A grip's geometry: where it puts the vertices that it holds, and where a shape shows it to be.

import math { pi }
import vectors { vec2 }
import ./element { Point, Rotation, no_rotation, rotation_toward }
import ./rigid { carried, centroid, overall_turn }

// The package's callers use these two, and grips.stet describes them.
pub data Grip { pivot: Point, vertices: List<Int> }

pub data GripTarget { pivot: Point, angle: F64? }

// Where a grip's pivot is, and how far the grip has turned from rest.
pub data Placement { pivot: Point, angle: F64, is_free: Bool = false }

pub fn Placement.at(target: GripTarget, free_angle: F64) -> Placement {
  claim result.meets(target)

  Placement {
    pivot: target.pivot,
    angle: target.angle else wrapped(free_angle),
    is_free: target.angle is none,
  }
}

// A grip that's set stays as it is.
pub fn Placement.swiveled(self, turn: F64) -> Placement {
  claim result.is_swivel_of(self)

  if @is_free { Placement { ..self, angle: wrapped(@angle + turn) } } else { self }
}

// The same direction, as an angle from −π to π.
fn wrapped(angle: F64) -> F64 {
  claim not (result.abs() > pi)

  // The prover doesn't know the range of atan2.
  if angle.abs() <= pi { angle } else { angle.sin().atan2(angle.cos()).clamp(-pi, pi) }
}

// A plain `cos` or `sin` is NaN for a huge angle, which a caller may set.
pub fn Placement.turn(self) -> Rotation { vec2(@angle.cos_full_range(), @angle.sin_full_range()) }

// Where a point of the rest mesh goes if it moves with the grip.
pub fn Placement.carry(self, grip: Grip, point: Point) -> Point {
  carried(point, grip.pivot, @turn(), @pivot)
}

// The placement that best fits where a shape has the held vertices. If they fit one whose pivot is
// on `target`, that's the one, so that rounding doesn't seem to have moved a grip that's still.
pub fn Placement.of(grip: Grip, rest: [Point], shape: [Point], target: Point) -> Placement {
  (before, after) = (grip.held_in(rest), grip.held_in(shape))
  var agreement = vec2(0.0, 0.0)
  for at, vertex in before {
    (arm, moved) = (vertex - grip.pivot, after[at] - target)
    agreement += vec2(arm.dot(moved), arm.cross(moved))
  }

  on_target = Placement { pivot: target, angle: angle_of(rotation_toward(agreement)) }
  if on_target.fits(grip, rest, shape) { return on_target }

  // Vertices at one point show no turn of their own, but do show which side of the target they're
  // on.
  turn = overall_turn(before, after)
  Placement {
    pivot: carried(grip.pivot, centroid(before), turn else no_rotation, centroid(after)),
    angle: if turn is some(found) { angle_of(found) } else { on_target.angle },
  }
}

pub fn angle_of(turn: Rotation) -> F64 { turn.y.atan2(turn.x) }

// Whether a shape has the held vertices where this puts them, to within rounding.
pub fn Placement.fits(self, grip: Grip, rest: [Point], shape: [Point]) -> Bool {
  (turn, reach) = (@turn(), @pivot.max_abs_component() + grip.pivot.max_abs_component())
  grip.vertices.all(vertex => {
    error = shape[vertex] - carried(rest[vertex], grip.pivot, turn, @pivot)
    error.max_abs_component() <= 1e-14 * (reach + rest[vertex].max_abs_component())
  })
}

// Whether the held vertices are far enough apart for a shape to show where the pivot is.
pub fn shows_pivot(grip: Grip, rest: [Point]) -> Bool {
  held = grip.held_in(rest)
  overall_turn(held, held) is not none
}

fn Grip.held_in(self, shape: [Point]) -> List<Point> { @vertices.map(vertex => shape[vertex]) }

// A free angle that has overflowed is NaN, which isn't beyond π.
pub spec fn Placement.meets(self, target: GripTarget) -> Bool {
  identical(@pivot, target.pivot)
    and @is_free == (target.angle is none)
    and if target.angle is some(angle) { identical(@angle, angle) } else { not (@angle.abs() > pi) }
}

pub spec fn Placement.is_swivel_of(self, earlier: Placement) -> Bool {
  identical(@pivot, earlier.pivot)
    and @is_free == earlier.is_free
    and (identical(@angle, earlier.angle) or (@is_free and not (@angle.abs() > pi)))
}

// Whether no vertex has two handles.
pub spec fn are_apart(pins: [Int], grips: [Grip]) -> Bool {
  every at, grip in grips {
    every vertex in grip.vertices {
      not pins.has(vertex) and every earlier in 0..at { not grips[earlier].vertices.has(vertex) }
    }
  }
}
