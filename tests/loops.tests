// A part that hangs by one vertex has to point as it did when the pins come back to where they
// were.

import puppet { Point, Rig, point }
import ../solver/samples
import ./helpers { rig_of }

// Three squares in a row, with a fourth that hangs from (3, 1). Its far corner is at (4, 2).
fn bar_with_flap() -> Rig {
  var mesh = samples.bar(3, 1)
  mesh.vertices.extend([point(4.0, 1.0), point(4.0, 2.0), point(3.0, 2.0)])
  mesh.triangles.extend([[7, 8, 9], [7, 9, 10]])
  mesh.stiffness.grow_by(2, 1.0)
  rig_of(mesh, [0, 1, 6])
}

const hinge = 7
const far_corner = 9

fn after_laps(rig: Rig, start: [Point], laps: Size) -> List<Point> {
  var posed = copy start
  for _ in 0..laps {
    for place in [point(3.0, 1.0), point(2.0, 1.0), point(2.0, 0.0), point(3.0, 0.0)] {
      posed = rig.pose_from(posed, [point(0.0, 0.0), point(0.0, 1.0), place]).vertices
    }
  }

  posed
}

test "a hanging part is back at rest after a pin has gone round a loop" {
  rig = bar_with_flap()
  expect (after_laps(rig, rig.vertices, each(1, 50))[far_corner] - point(4.0, 2.0)).length() < 1e-6
}

test "a swing that a hanging part was given is kept" {
  rig = bar_with_flap()
  var start = copy rig.vertices
  for at in 8..11 {
    start[at] = start[hinge] + (start[at] - start[hinge]).perpendicular()
  }

  expect (after_laps(rig, start, 1)[far_corner] - point(2.0, 2.0)).length() < 1e-6
}
