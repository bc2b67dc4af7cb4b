// Hinged parts that can swing with next to no resistance, and are barely strained.

import math { pi }
import puppet { Grip, GripPose, GripRig, GripTarget, Options, Point, point }
import random { Rng }
import ../solver/samples { Block, Sample, random_turn, turn_by }
import ../solver/textbook
import ./helpers { expect_not_to_give_way, free_at, grip_rig_of, last_energy, set_at }

// An upper arm that's pinned at (0, 0), and a forearm whose grip pivots on the elbow, at (6, 1).
fn elbow_rig() -> GripRig {
  mesh = samples.blocks([Block { low: (0, 0), high: (6, 1) }, Block { low: (6, 1), high: (9, 2) }])
  hand = Grip { pivot: point(6.0, 1.0), vertices: [mesh.vertex_at(9, 1), mesh.vertex_at(9, 2)] }
  grip_rig_of(mesh, [mesh.vertex_at(0, 0)], [hand])
}

const shoulder: List<Point> = [point(0.0, 0.0)]

test "a free grip that pivots on a hinge reaches its low point in one call" {
  pose = elbow_rig().pose(shoulder, [free_at(5.999, 1.0)])
  expect pose.is_settled
    and pose.angles[0].is_near(1.512, 0.12)
    and last_energy(pose.energies) <= 2.543e-8
}

fn expect_to_stay(rig: GripRig, pose: GripPose, targets: [Point], grip_targets: [GripTarget]) {
  var after = copy pose
  for _ in 0..3 { after = rig.pose_from(after.vertices, targets, grip_targets) }
  expect_not_to_give_way(pose.energies, after.energies)
}

test "a free grip on a hinge doesn't give way in later frames, whichever way it was moved" {
  (rig, angle) = (elbow_rig(), F64(5 * each(0..72)).to_radians())
  grip_targets = [GripTarget { pivot: point(6.0, 1.0) + turn_by(angle) * 0.001, angle: none }]
  pose = rig.pose(shoulder, grip_targets)
  expect pose.is_settled
  expect_to_stay(rig, pose, shoulder, grip_targets)
}

fn moved(place: Point, by: F64, edit rng: Rng) -> Point { place + random_turn(edit rng) * by }

test "no chain of hinged parts gives way once it's settled, however little it was moved" (
  seed: u32,
) {
  var rng = random.new(seed), parts = List<Block>(), low = (0, 0)
  stiffest = 1e3.pow(rng.float())
  for _ in 0..2 + rng.below(3) {
    high = (low.0 + 1 + rng.below(6), low.1 + 1 + rng.below(2))
    parts.push(Block { low, high, stiffness: stiffest.pow(rng.float()) })
    low = high
  }

  // Each later part may have a pin, or a grip that pivots on either of its ends.
  mesh = samples.blocks(parts)
  var pins: List<Int> = [0], grips = List<Grip>()
  for part in parts[1..] {
    (hinge, tip) =
      (mesh.vertex_at(part.low.0, part.low.1), mesh.vertex_at(part.high.0, part.high.1))
    if rng.chance(0.6) {
      pivot = mesh.vertices[if rng.chance(0.8) { hinge } else { tip }]
      grips.push(Grip { pivot, vertices: [mesh.vertex_at(part.high.0, part.low.1), tip] })
    } else if rng.chance(0.6) {
      pins.push(tip)
    }
  }

  (rig, by) = (grip_rig_of(mesh, pins, grips), each(1e-2, 1e-3, 1e-4))
  targets = pins.map(pin => moved(mesh.vertices[pin], by, edit rng))
  grip_targets =
    grips.map(grip => GripTarget { pivot: moved(grip.pivot, by, edit rng), angle: none })
  pose = rig.pose(targets, grip_targets)
  if pose.is_settled { expect_to_stay(rig, pose, targets, grip_targets) }
}

// A set grip leaves nothing that can swing, so trying its angles one by one shows the best.
test "a free grip on a hinge is as good as at any set angle, even if it starts at the worst" (
  seed: u32,
) {
  var rng = random.new(seed)

  // The forearm is a mirror image of itself, so a push along the arm leaves it balanced.
  (length, width) = (1.0 + 3.0 * rng.float(), 0.2 + 2.0 * rng.float())
  upper = [point(-3.0, 0.0), point(-1.5, 1.0), point(0.0, 0.0)]
  mesh = Sample {
    vertices: upper + [point(length, width), point(length, -width)],
    triangles: [[0, 1, 2], [2, 3, 4]],
    stiffness: [100.0.pow(rng.float()), 1.0],
  }

  (rig, targets) =
    (grip_rig_of(mesh, [0], [Grip { pivot: upper[2], vertices: [3, 4] }]), [upper[0]])
  by = 1e-5 * 1e3.pow(rng.float())
  pivot = each(point(by, 0.0), point(-by, 0.0), moved(upper[2], by, edit rng))
  pose = rig.pose(targets, [free_at(pivot.x, pivot.y)])
  expect pose.is_settled
  for step in 0..12 {
    angle = pi * F64(step) / 12.0
    start = upper + mesh.vertices[3..].map(at => textbook.fastened(at, upper[2], pivot, angle))
    set = rig.pose_from(start, targets, [set_at(pivot.x, pivot.y, angle)])
    expect_not_to_give_way(pose.energies, set.energies)
  }
}

test "a linkage that has only pins isn't settled while swinging it would gain" (seed: u32) {
  var rng = random.new(seed)

  // Three parallel cranks hold a bar, which can swing on them only because they're all alike.
  var mesh = samples.bar(4, 1), pins = List<Int>()
  for x in [0, 2, 4] {
    pins.push(mesh.vertices.size)
    mesh.triangles.push([mesh.vertex_at(x, 0), mesh.vertices.size, mesh.vertices.size + 1])
    mesh.vertices.extend([point(F64(x), -2.0), point(F64(x) + 1.0, -1.0)])
    mesh.stiffness.push(1.0)
  }

  (rig, by) = (grip_rig_of(mesh, pins, []), 1e-4 * 100.0.pow(rng.float()))
  targets = pins.map(pin => moved(mesh.vertices[pin], by, edit rng))
  pose = rig.pose(targets, [])
  expect pose.is_settled
  finished = rig.pose_from(pose.vertices, targets, [], Options { tolerance: 0.0 })
  expect_not_to_give_way(pose.energies, finished.energies)
}
