// Triangles that are squashed flat haven't flipped, and those that are past flat have.

import puppet { Point, Pose, Rig, point }
import random
import ../solver/samples { Sample, random_turn }
import ./helpers { rig_of }

test "a corner that's dragged across the opposite edge flips its triangle" {
  mesh = samples.bar(1, 1)
  targets = [point(0.0, 0.0), point(0.9, 0.1), point(1.0, 0.0), point(1.0, 1.0)]
  expect rig_of(mesh, [0, 1, 2, 3]).pose(targets).flipped == [1]
}

// Poses a square sheet from rest, with each vertex of its border moved in the same way.
fn with_border_moved(sheet: Sample, side: Int, move: fn(Point) -> Point) -> Pose {
  pins = List
    .filled_by(sheet.vertices.size, at => at)
    .filter(at => { at / (side + 1) % side == 0 or at % (side + 1) % side == 0 })

  rig_of(sheet, pins).pose(pins.map(pin => move(sheet.vertices[pin])))
}

test "an eye that's closed has no flips, until its border goes past the line" {
  side = each(3, 30)
  (squash, flips) = each((0.0, 0), (-1e-6, 2 * side * side))
  pose = with_border_moved(samples.bar(side, side), side, at => point(at.x, squash * at.y))
  expect pose.flipped.size == flips
}

test "a sheet that turns over in an in-between has no flips until it's past flat" {
  sheet = samples.bar(10, 10)
  rig = rig_of(sheet, List.filled_by(sheet.vertices.size, at => at))
  first = rig.pose(sheet.vertices.map(at => point(at.x + 0.1, at.y)))
  second = rig.pose(sheet.vertices.map(at => point(-at.x, at.y)))
  (fraction, flips) = each((0.5, 0), (0.499999, 0), (0.500001, 200))
  expect rig.in_between(first, second, fraction).flipped.size == flips
}

test "a tiny mirror image has flipped, unless it's lost in the rounding of its place" {
  (size, place, has_flipped) =
    each((1e-12, 0.0, true), (1e-14, 0.0, true), (1e-12, 1.0, true), (1e-14, 1.0, false))
  rest = [point(0.0, 0.0), point(1.0, 0.0), point(0.0, 1.0)]
  targets = rest.map(at => point(place + size * at.x, place - size * at.y))
  expect Rig.new(rest, [[0, 1, 2]], [1.0], [0, 1, 2]).pose(targets).flipped.has(0) == has_flipped
}

test "a flip is reported even if the posed area is too small or too large for an F64" {
  (size, posed_size) = each((1.0, 1e-170), (1e-150, 1e-165), (1e150, 1e155))
  triangle = each([0, 1, 2], [0, 2, 1])
  [a, b, c] = [point(0.0, 0.0), point(2.0, 1.0), point(1.0, 2.0)]
  rig = Rig.new([a, b, c].map(corner => corner * size), [triangle], [1.0 / size], [0, 1, 2])
  expect rig.pose([a, c, b].map(corner => corner * posed_size)).flipped == [0]

  // The same winding, a line and a point aren't flips.
  unflipped = each([a, b, c], [a, b, b * 2.0], [a, b, -b], [a, a, c], [a, a, a])
  expect rig.pose(unflipped.map(corner => corner * posed_size)).flipped.is_empty()
}

test "a sheet that's squashed onto any line has flipped only if it's past flat" (seed: u32) {
  var rng = random.new(seed)
  (side, size) = (2 + rng.below(8), 1e100.pow(2.0 * rng.float() - 1.0))
  var sheet = samples.bar(side, side)
  for edit vertex in sheet.vertices {
    vertex = (vertex + point(rng.float(), rng.float()) * 0.3) * size
  }

  for edit triangle in sheet.triangles { rng.shuffle(edit triangle) }

  // The line passes through the origin, or up to about 100,000 triangles from it.
  turn = random_turn(edit rng)
  place = point(rng.normal(), rng.normal()) * (size * each(0.0, 1e5.pow(rng.float())))
  squash = each(0.0, 1e-6, -1e-6)
  flips = if squash < 0.0 { sheet.triangles.size } else { 0 }
  pose = with_border_moved(sheet, side, at => place + point(at.x, squash * at.y).rotate(turn))
  expect pose.flipped.size == flips

  // An in-between passes through the same shape, on its way to a mirror image.
  rig = rig_of(sheet, List.filled_by(sheet.vertices.size, at => at))
  first = rig.pose(sheet.vertices.map(at => place + at.rotate(turn)))
  second = rig.pose(sheet.vertices.map(at => place + point(at.x, -at.y).rotate(turn)))
  expect rig.in_between(first, second, (1.0 - squash) / 2.0).flipped.size == flips
}
