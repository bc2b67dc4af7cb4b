// Hinged parts that can swing with next to no resistance, and are barely strained.

import puppet { Grip, GripPose, GripRig, GripTarget, Point, point }
import ../solver/samples { Block }
import ./helpers { free_at, grip_rig_of, last_energy }

// An upper arm that's pinned at (0, 0), and a forearm whose grip pivots on the elbow, at (6, 1).
fn elbow_rig() -> GripRig {
  mesh = samples.blocks([Block { low: (0, 0), high: (6, 1) }, Block { low: (6, 1), high: (9, 2) }])
  hand = Grip { pivot: point(6.0, 1.0), vertices: [mesh.vertex_at(9, 1), mesh.vertex_at(9, 2)] }
  grip_rig_of(mesh, [mesh.vertex_at(0, 0)], [hand])
}

const shoulder: List<Point> = [point(0.0, 0.0)]

test "a free grip that pivots on a hinge reaches its low point in one call" {
  pose = elbow_rig().pose(shoulder, [free_at(5.999, 1.0)])
  expect pose.is_settled and pose.angles[0].is_near(1.512, 0.12) and last_energy(pose) <= 2.543e-8
}

fn expect_to_stay(rig: GripRig, pose: GripPose, targets: [Point], grip_targets: [GripTarget]) {
  var after = copy pose
  for _ in 0..3 { after = rig.pose_from(after.vertices, targets, grip_targets) }
  expect last_energy(after) >= 0.99 * last_energy(pose) - 1e-12
}

test "it doesn't give way in later frames, whichever way it was moved" {
  (rig, angle) = (elbow_rig(), F64(5 * each(0..72)).to_radians())
  grip_targets = [free_at(6.0 + 0.001 * angle.cos(), 1.0 + 0.001 * angle.sin())]
  pose = rig.pose(shoulder, grip_targets)
  expect pose.is_settled
  expect_to_stay(rig, pose, shoulder, grip_targets)
}
