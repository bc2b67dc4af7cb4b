// A straight limb that's pushed along its length is balanced, but has to bend all the same.

import puppet { Options, Point, Pose, Rig, point }
import random { Rng }
import ../solver/samples { Sample }
import ../solver/textbook
import ./figures { arm, elbow, hand, hand_at, random_push, shoulder }
import ./helpers {
  closer_look, elbow_down, elbow_up, expect_bent_arm, expect_not_to_give_way, joined, last_energy,
  least_after_settling, nudged, rig_of,
}

fn arm_rig() -> Rig { rig_of(arm(), [shoulder, hand]) }

// Calls `pose_from` until the pose has settled, or has had 10,000 iterations.
fn settle(rig: Rig, start: [Point], targets: [Point], per_frame: Int) -> Pose {
  options = Options { max_iterations: per_frame }
  var pose = rig.pose_from(start, targets, options)
  for _ in 1..10_000 / per_frame {
    if pose.is_settled { break }
    pose = rig.pose_from(pose.vertices, targets, options)
  }

  pose
}

test "a straight arm that's pushed inward bends at its elbow" {
  expect_bent_arm(arm_rig().pose(hand_at(15.0)))
}

test "a pushed arm bends at its elbow with only a few iterations in each frame" {
  expect_bent_arm(settle(arm_rig(), arm().vertices, hand_at(15.0), per_frame: each(2, 3, 10)))
}

// Drags the hand from rest to (15, 1), and returns the last frame.
fn expect_smooth_drag(options: Options) -> Pose {
  rig = arm_rig()
  var pose = rig.pose(hand_at(21.0)), heights = List<F64>()
  for frame in 1..=30 {
    before = pose.vertices[elbow]
    pose = rig.pose_from(pose.vertices, hand_at(21.0 - 0.2 * F64(frame)), options)
    heights.push(pose.vertices[elbow].y - 1.0)
    expect (pose.vertices[elbow] - before).length() <= 1.0
  }

  expect heights.all(height => height > 0.5) or heights.all(height => height < -0.5)
  pose
}

test "in a drag, a pushed arm bends from the first frame, keeps its side and never jumps" {
  expect_bent_arm(expect_smooth_drag(Options {}))
}

test "an arm bends to the side that its start leans to" {
  (lean, place) = each((0.1, elbow_up), (-0.1, elbow_down))
  var start = arm().vertices
  start[elbow].y += lean
  expect (arm_rig().pose_from(start, hand_at(15.0)).vertices[elbow] - place).length() < 0.05
}

test "a bar that's pushed together keeps bowing the way that it started" {
  mesh = samples.bar(12, 1)
  side = each(1.0, -1.0)
  bowed =
    rig_of(mesh, [0, 12, 24]).pose([point(0.0, 0.0), point(5.0, 3.0 * side), point(10.0, 0.0)])
  pose = rig_of(mesh, [0, 24]).pose_from(bowed.vertices, [point(0.0, 0.0), point(8.0, 0.0)])
  expect pose.vertices[12].y * side > 3.0
}

test "an arm stays straight if it's pulled, or pushed too little for bending to gain anything" {
  (reach, along) = each((20.9, 9.966), (22.0, 10.343))
  pose = arm_rig().pose(hand_at(reach))
  expect pose.is_settled and (pose.vertices[elbow] - point(along, 1.0)).length() < 0.01
}

test "two pairs of hinged triangles that are pushed both fold, and aren't strained" {
  vertices = List.filled_by(9, at => point(F64(at), 0.5 * F64(at % 2)))
  triangles = [[0, 2, 1], [2, 4, 3], [4, 6, 5], [6, 8, 7]]
  rig = Rig.new(vertices, triangles, List.filled(4, 1.0), [0, 4, 8])
  pose = rig.pose([point(1.5, 0.0), point(4.0, 0.0), point(7.0, 0.0)])
  expect pose.is_settled and pose.strain.all(strain => strain < 0.001)
  expect (pose.vertices[2].abs() - point(2.75, 1.561)).length() < 0.01
  expect (pose.vertices[6].abs() - point(5.5, 1.323)).length() < 0.01
}

// Each part is also measured by itself, so that a strained one can't hide another. The tolerance is
// a share of the whole piece's strain, so a part may keep a sliver of the whole energy.
fn expect_nudge_to_gain_little(rig: Rig, pose: Pose, parts: [Sample], edit rng: Rng) {
  targets = rig.pins.map(pin => pose.vertices[pin])
  after = rig.pose_from(nudged(pose.vertices, edit rng), targets, closer_look)
  expect_not_to_give_way(pose.energies, after.energies)
  sliver = 1e-3 * last_energy(pose.energies)
  for part in parts {
    before = textbook.energy(part, pose.vertices)
    expect textbook.energy(part, after.vertices) >= least_after_settling(before) - sliver
  }
}

test "no limb of a settled pose gives way to a clearly better one when it's nudged" (seed: u32) {
  var rng = random.new(seed)
  push = random_push(edit rng, stiffest: 1e6, depth: 0.9)
  rig = rig_of(push.mesh, push.pins)
  pose = rig.pose(push.targets)
  expect pose.is_settled
  expect_nudge_to_gain_little(rig, pose, push.limbs, edit rng)
}

test "no limb of a pose that took many frames to settle gives way when it's nudged" (seed: u32) {
  var rng = random.new(seed)
  per_frame = 1 + rng.below(10)

  // Fewer iterations than that barely turn a stiff bone.
  push = random_push(edit rng, stiffest: if per_frame >= 5 { 100.0 } else { 1.0 }, depth: 0.9)
  rig = rig_of(push.mesh, push.pins)
  pose = settle(rig, push.mesh.vertices, push.targets, per_frame)
  if pose.is_settled { expect_nudge_to_gain_little(rig, pose, push.limbs, edit rng) }
}

test "a ragged mesh that's folded over doesn't give way when it's nudged" (seed: u32) {
  var rng = random.new(seed)
  mesh = samples.ragged_bar(edit rng)
  pins = mesh.random_pins(edit rng)
  rig = rig_of(mesh, pins)
  expect_nudge_to_gain_little(rig, rig.pose(mesh.random_targets(pins, edit rng)), [mesh], edit rng)
}

// The farthest that a vertex is from where it would be if the pose had just moved with its targets.
fn error_when_moved(rig: Rig, targets: [Point], shift: Point, per_frame: Int) -> F64 {
  here = settle(rig, rig.vertices, targets, per_frame)
  there = settle(rig, rig.vertices, targets.map(target => target + shift), per_frame)
  samples.distance(there.vertices, here.vertices.map(vertex => vertex + shift))
}

test "an arm bends to the same side wherever its targets are" {
  rig = rig_of(arm(bone: each(1.0, 100.0, 1e6, 1e9)), [shoulder, hand])
  shift = each(point(0.1, 0.07), point(-1000.3, 777.7))
  expect error_when_moved(rig, hand_at(each(20.8, 18.0, 15.0, 12.0)), shift, per_frame: 1000) < 0.05
}

fn expect_same_sides_when_moved(seed: u32) {
  var rng = random.new(seed)
  push = random_push(edit rng, stiffest: 1e6, depth: 0.5)
  shift = point(rng.normal(), rng.normal()) * 1e5.pow(rng.float())
  rig = rig_of(push.mesh, push.pins)
  expect error_when_moved(rig, push.targets, shift, per_frame: each(10, 1000)) < 0.1
}

test "every limb bends to the same side wherever the targets are" (seed: u32) {
  expect_same_sides_when_moved(seed)
}

test "a limb that's slow to bend beside others takes the same side wherever the targets are" {
  expect_same_sides_when_moved(each(380_277_485, 2_652_334_153))
}

test "a slight lean isn't lost while the elbow is crushed" {
  var start = arm().vertices
  start[elbow].y += each(0.001, 0.01, 0.047)
  expect (arm_rig().pose_from(start, hand_at(15.0)).vertices[elbow] - elbow_up).length() < 0.05
}

test "two arms on one shoulder each bend to their own side" {
  // The second arm is the first one's image after a half turn about the shoulder.
  var mesh = joined(arm(), arm())
  for edit vertex in mesh.vertices[66..] { vertex = point(0.0, 2.0) - vertex }
  for edit corners in mesh.triangles {
    for edit corner in corners {
      if corner == 66 + shoulder { corner = shoulder }
    }
  }

  (first, second) = (each(0.1, -0.1), each(0.1, -0.1))
  var start = copy mesh.vertices
  start[elbow].y += first
  start[66 + elbow].y += second
  targets = hand_at(each(15.0, 20.0)) + [point(each(-18.0, -20.5), 1.0)]
  posed = rig_of(mesh, [shoulder, hand, 66 + hand]).pose_from(start, targets).vertices
  expect (posed[elbow].y - 1.0) / first > 5.0 and (posed[66 + elbow].y - 1.0) / second > 5.0
}

fn expect_lean_to_be_kept(seed: u32) {
  var rng = random.new(seed)

  // With several limbs a lean is sometimes lost, which README.md gives as a limit.
  push = random_push(edit rng, stiffest: 1e6, depth: 0.5, most: 1)
  sides = push.limbs.map(_ => if rng.chance(0.5) { 1.0 } else { -1.0 })
  start = push.bowed(sides.map(side => side * 0.1 * 0.01.pow(rng.float())))
  pose = settle(rig_of(push.mesh, push.pins), start, push.targets, per_frame: each(10, 1000))
  for limb, side in sides { expect push.lean_of(limb, pose.vertices) * side > -1e-3 }
}

test "no limb bends away from the side that it leans to" (seed: u32) {
  expect_lean_to_be_kept(seed)
}

test "a limb that's barely pushed enough to bend doesn't bend away from its lean" {
  expect_lean_to_be_kept(each(4_213_800_613, 15_487, 71_763))
}

test "a pushed arm's drag is smooth with 10 iterations in each frame, too few to settle" {
  _ = expect_smooth_drag(Options { max_iterations: 10 })
}

test "with a few iterations in each frame, a dragged limb bends about as soon as with many" (
  seed: u32,
) {
  var rng = random.new(seed)
  push = random_push(edit rng, stiffest: 100.0, depth: 0.2, most: 1)
  rig = rig_of(push.mesh, push.pins)
  options = Options { max_iterations: 5 + rng.below(6) }
  var hurried = copy rig.vertices, patient = copy rig.vertices, bends: List<F64> = [0.0, 0.0]
  for frame in 1..=10 {
    targets = [push.targets[0], rig.vertices[push.pins[1]].mix(push.targets[1], F64(frame) / 10.0)]
    hurried = rig.pose_from(hurried, targets, options).vertices
    patient = rig.pose_from(patient, targets).vertices
    bends.push(push.lean_of(0, patient).abs())

    // It may be two frames behind.
    expect push.lean_of(0, hurried).abs() > bends[frame - 1] / 2.0 - 0.01
  }
}

test "an arm of any size and unit of stiffness bends once it's pushed far enough" {
  (size, unit) = each((1e-150, 1.0), (1e150, 1.0), (1.0, 1e-290), (1.0, 1e290))
  mesh = Sample {
    ..arm(),
    vertices: arm().vertices.map(vertex => vertex * size),
    stiffness: arm().stiffness.map(stiffness => stiffness * unit),
  }

  pose = rig_of(mesh, [shoulder, hand]).pose(hand_at(20.8).map(target => target * size))
  expect pose.is_settled and (pose.vertices[elbow].y / size - 1.0).abs() > 0.5
}

test "a long, thin bar bows when it's pushed by a thousandth of its length" {
  mesh = samples.bar(120, 2)
  pose = rig_of(mesh, [1, 361]).pose(hand_at(119.88))
  expect pose.is_settled and (pose.vertices[181].y - 1.0).abs() > 1.0
}

test "README's lean of a whole limb chooses the side of a fine, irregular arm" {
  var rng = random.new(each(6..10)), mesh = samples.bar(84, 8)
  (side, length) = (each(1.0, -1.0), 21.0)
  for edit vertex in mesh.vertices {
    vertex = (vertex + point(rng.float() - 0.5, rng.float() - 0.5) * 0.4) / 4.0
  }

  mesh.stiffness = List.filled_by(1344, at => if 36 <= at / 16 < 48 { 1.0 } else { 100.0 })
  var start = copy mesh.vertices
  for edit vertex in start {
    along = vertex.x / length
    vertex.y += side * 0.02 * length * 4.0 * along * (1.0 - along)
  }

  // These are the middles of its two ends, and of its elbow.
  pose = rig_of(mesh, [4, 760]).pose_from(start, hand_at(15.0))
  expect (pose.vertices[382].y - 1.0) * side > 5.0
}
