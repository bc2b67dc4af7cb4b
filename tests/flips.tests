// Triangles that are squashed flat haven't flipped, and those that are past flat have.

import puppet { Point, Pose, point }
import ../solver/samples { Sample }
import ./helpers { rig_of }

// Poses a square sheet from rest, with each vertex of its border moved in the same way.
fn with_border_moved(sheet: Sample, side: Int, move: fn(Point) -> Point) -> Pose {
  pins = List
    .filled_by(sheet.vertices.size, at => at)
    .filter(at => { at / (side + 1) % side == 0 or at % (side + 1) % side == 0 })

  rig_of(sheet, pins).pose(pins.map(pin => move(sheet.vertices[pin])))
}

test "an eye that's closed has no flips, until its border goes past the line" {
  side = each(3, 30)
  (squash, flips) = each((0.0, 0), (-1e-6, 2 * side * side))
  pose = with_border_moved(samples.bar(side, side), side, at => point(at.x, squash * at.y))
  expect pose.flipped.size == flips
}

test "a sheet that turns over in an in-between has no flips until it's past flat" {
  sheet = samples.bar(10, 10)
  rig = rig_of(sheet, List.filled_by(sheet.vertices.size, at => at))
  first = rig.pose(sheet.vertices.map(at => point(at.x + 0.1, at.y)))
  second = rig.pose(sheet.vertices.map(at => point(-at.x, at.y)))
  (fraction, flips) = each((0.5, 0), (0.499999, 0), (0.500001, 200))
  expect rig.in_between(first, second, fraction).flipped.size == flips
}
