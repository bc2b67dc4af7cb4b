// A start may be anywhere, and its distance mustn't show in the pose.

import puppet { Grip, GripTarget, Rig, point }
import random
import ../solver/rigid { centroid }
import ../solver/samples { distance }
import ./helpers { expect_not_to_give_way, grip_rig_of }

test "a vertex that starts far off springs back to rest" {
  rest = [point(0.0, 0.0), point(1.0, 0.0), point(0.0, 1.0)]
  rig = Rig.new(rest, [[0, 1, 2]], [each(1.0, 1e9)], [0, 1])
  pose = rig.pose_from([rest[0], rest[1], point(0.0, each(1e15, 1e16, 1e100, 1e300))], rest[..2])
  expect pose.is_settled and (pose.vertices[2] - rest[2]).length() < 1e-6
}

test "a start that's from 1e9 to 1e13 off leaves no rounding error in the pose" {
  rest = [point(0.0, 0.0), point(1.0, 0.0), point(0.3, 0.7)]
  rig = Rig.new(rest, [[0, 1, 2]], [1.0], [0, 1])
  pose = rig.pose_from([rest[0], rest[1], point(0.3, each(1e9, 1e11, 1e13))], rest[..2])
  expect pose.is_settled and (pose.vertices[2] - rest[2]).length() < 1e-9
}

test "a start that's enlarged by any amount springs back to rest" (seed: u32) {
  var rng = random.new(seed)
  var mesh = samples.ragged_bar(edit rng)
  for edit stiffness in mesh.stiffness { stiffness *= 1e3.pow(rng.float()) }
  (pins, drawn) = each((mesh.random_pins(edit rng), List<Grip>()), mesh.random_handles(edit rng))

  // Any other pivot isn't enlarged with its vertices, and so would make the start seem turned.
  grips =
    drawn.map(grip => Grip { ..grip, pivot: centroid(grip.vertices.map(at => mesh.vertices[at])) })
  targets = pins.map(pin => mesh.vertices[pin])
  grip_targets = grips.map(grip => GripTarget { pivot: grip.pivot, angle: 0.0 })
  scale = 10.0.pow(each(20.0, 140.0) * rng.float())
  start = mesh.vertices.map(vertex => vertex * scale)
  pose = grip_rig_of(mesh, pins, grips).pose_from(start, targets, grip_targets)
  expect pose.is_settled and distance(pose.vertices, mesh.vertices) < 1e-6
}

test "a pose that has settled from any start doesn't give way when it's carried on from" (
  seed: u32,
) {
  var rng = random.new(seed)
  mesh = samples.bar(1 + rng.below(3), 1)
  (pins, grips) = each((mesh.random_pins(edit rng), List<Grip>()), mesh.random_handles(edit rng))
  targets = pins.map(pin => mesh.vertices[pin])
  grip_targets = grips.map(grip => {
    GripTarget { pivot: grip.pivot, angle: if rng.chance(0.5) { 0.0 } else { none } }
  })

  // Some of the vertices are thrown off, along an axis or in any direction.
  far = 10.0.pow(each(20.0, 140.0) * rng.float())
  throw = each(point(0.0, 1.0), point(rng.normal(), rng.normal())) * far
  start = mesh.vertices.map(vertex => if rng.chance(0.3) { vertex + throw } else { vertex })
  rig = grip_rig_of(mesh, pins, grips)
  pose = rig.pose_from(start, targets, grip_targets)
  after = rig.pose_from(pose.vertices, targets, grip_targets)
  if pose.is_settled { expect_not_to_give_way(pose.energies, after.energies) }
}
