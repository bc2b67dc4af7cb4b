// A piece with more stiff zones than are measured one by one.

import puppet { Point, Pose, Rig, point }
import ../solver/samples { Block }
import ./helpers { rig_of }

// A body with 100 studs, and an arm that meets it only at two pins. The arm is the lightest zone.
data Studded { rig: Rig, tip: Int }

fn studded_body(stiffness: F64) -> Studded {
  var mesh = samples.blocks([
    Block { low: (0, 0), high: (100, 100) },
    Block { low: (100, 0), high: (101, 1) },
    Block { low: (101, 0), high: (110, 1), stiffness },
  ])

  for at, corners in mesh.triangles {
    square = mesh.vertices[corners[0]]
    if 3.0 <= square.x % 10.0 <= 6.0 and 3.0 <= square.y % 10.0 <= 6.0 {
      mesh.stiffness[at] = stiffness
    }
  }

  pins = [mesh.vertex_at(100, 0), mesh.vertex_at(0, 100), mesh.vertex_at(100, 1)]
  Studded { rig: rig_of(mesh, pins), tip: mesh.vertex_at(110, 0) }
}

const shoulder = point(100.0, 0.0)

// The body is stretched, and the arm's two pins are turned.
fn Studded.turned(self, start: [Point], turn: Point) -> Pose {
  @rig.pose_from(start, [shoulder, point(-20.0, 120.0), shoulder + turn.perpendicular()])
}

test "beside 100 stiff zones, an arm turns with its shoulder" {
  body = studded_body(each(1e6, 1e9))
  pose = body.turned(body.rig.vertices, point(0.96, 0.28))
  expect pose.is_settled and (pose.vertices[body.tip] - point(109.6, 2.8)).length() < 0.1
}

test "it keeps up with its shoulder in each frame of a drag" {
  set_time_limit(120s)
  body = studded_body(each(1e6, 1e4))
  var posed = copy body.rig.vertices
  for frame in 0..=20 {
    angle = 0.02 * F64(frame)
    turn = point(angle.cos(), angle.sin())
    pose = body.turned(posed, turn)
    expect pose.is_settled and (pose.vertices[body.tip] - (shoulder + turn * 10.0)).length() < 0.1
    posed = pose.vertices
  }
}
