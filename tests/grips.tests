// Grips, as a caller sees them.

import math { pi }
import puppet {
  Grip, GripError, GripPose, GripRig, GripTarget, GripTargetError, Options, Point, PoseError,
  SetupError, point,
}
import ../solver/samples { distance, turn_by }
import ./figures { arm, bar, elbow, left, right }
import ./helpers { expect_held, free_at, grip_between, grip_rig_of, joined, last_energy, set_at }

test "a rig keeps its grips as they were given" {
  rig = grip_rig_of(bar, [16], [right, left])
  expect rig.grips() == [right, left] and rig.pins() == [16]
  expect rig.vertices() == bar.vertices and rig.triangles() == bar.triangles
}

fn beside_left(vertices: [Int], pivot: Point = point(5.0, 1.0)) -> GripRig {
  grip_rig_of(joined(bar, samples.bar(1, 1)), [16], [left, Grip { pivot, vertices }])
}

test "a bad grip is refused, with its number" {
  expect beside_left([30, 31]) succeeds
  expect beside_left(List.filled(each(0, 1), 30)) fails GripError.too_few_vertices(1)
  expect beside_left([30, -1]) fails GripError.unknown_vertex(1, -1)
  expect beside_left([30, 31, 30]) fails GripError.held_twice(1, 30)
  expect beside_left([30, 5]) fails GripError.held_twice(1, 5)
  expect beside_left([30, 16]) fails GripError.held_and_pinned(1, 16)
  expect beside_left([30, 31, 33]) fails GripError.several_pieces(1)

  pivot = each(point(F64.nan(), 0.0), point(0.0, F64.infinity()))
  expect beside_left([30, 31], pivot) fails GripError.pivot_not_finite(1)

  past_the_end = Grip { ..right, vertices: [32, 33] }
  expect grip_rig_of(bar, [], [past_the_end]) fails GripError.unknown_vertex(0, 33)
}

test "each error about a grip names it, and any vertex" {
  of_grip: GripError = each(:pivot_not_finite(7), :too_few_vertices(7), :several_pieces(7))
  of_vertex: GripError = each(:unknown_vertex(7, 3), :held_twice(7, 3), :held_and_pinned(7, 3))
  expect "{of_grip}".contains("grip 7 ") and "{of_vertex}".contains("grip 7 holds vertex 3,")
}

test "a bad mesh is refused with grips too, which count toward making a piece bend" {
  expect grip_rig_of(bar, [16, 16], [left]) fails SetupError.repeated_pin(16)

  var mesh = copy bar
  mesh.stiffness[20] = 1e13
  expect grip_rig_of(mesh, [], [left]) succeeds
  expect grip_rig_of(mesh, [16], [left]) fails SetupError.too_stiff(20)
  expect grip_rig_of(mesh, [], [left, right]) fails SetupError.too_stiff(20)
}

test "bad targets for grips are refused, and so are bad pin targets and starts" {
  rig = grip_rig_of(bar, [], [left, right])
  (good, bad) = (set_at(0.5, 1.0, 0.0), each(F64.nan(), F64.infinity()))
  too_few_or_many = List.filled(each(0, 1, 3), good)
  expect rig.pose([], too_few_or_many) fails GripTargetError.wrong_grip_target_count
  expect rig.pose([], [good, set_at(1.0, bad, 0.0)]) fails GripTargetError.grip_target_not_finite(1)
  expect rig.pose([], [good, set_at(1.0, 1.0, bad)]) fails GripTargetError.angle_not_finite(1)
  expect rig.pose_from(bar.vertices, [], [good]) fails GripTargetError.wrong_grip_target_count
  expect rig.pose([good.pivot], [good, good]) fails PoseError.wrong_target_count
  expect rig.pose_from([], [], [good, good]) fails PoseError.wrong_start_count
  expect "{GripTargetError.grip_target_not_finite(7)}" == "the target of grip 7 isn't finite"
  expect "{GripTargetError.angle_not_finite(7)}" == "the angle of grip 7 isn't finite"
}

test "a call with several faults is refused for its start, then its grips and then its pins" {
  mesh = samples.bar(3, 1)
  rig = grip_rig_of(mesh, [0], [Grip { pivot: point(3.0, 0.5), vertices: [6, 7] }])
  (bad, good) = (set_at(3.0, 0.5, F64.nan()), set_at(3.0, 0.5, 0.0))
  expect rig.pose_from(mesh.vertices[1..], [], [bad]) fails PoseError.wrong_start_count
  expect rig.pose_from(mesh.vertices, [], [bad]) fails GripTargetError.angle_not_finite(0)
  expect rig.pose_from(mesh.vertices, [], [good]) fails PoseError.wrong_target_count
}

// Poses a rig that has no pins, and expects it to settle without flips.
fn settled(rig: GripRig, start: [Point]?, grip_targets: [GripTarget]) -> GripPose {
  pose = if start is some(earlier) {
    rig.pose_from(earlier, [], grip_targets)
  } else {
    rig.pose([], grip_targets)
  }

  expect pose.is_settled and pose.flipped.is_empty()
  expect_held(rig, grip_targets, pose)
  pose
}

fn is_near(found: Point, x: F64, y: F64) -> Bool { (found - point(x, y)).length() < 0.01 }

test "a piece with one grip moves and turns with it as a whole, whatever the start" {
  start: List<Point>? = each(none, bar.vertices.map(vertex => vertex.perpendicular() * 3.0))
  pose = settled(grip_rig_of(bar, [], [right]), start, [set_at(20.0, 5.0, pi / 2.0)])
  expect (pose.vertices[0] - point(21.0, -4.5)).length() < 1e-9
  expect pose.strain.all(strain => strain < 1e-9) and pose.energies == [0.0]
}

// The bar's vertices at (10, 0) and (5, 1).
const corner = 30
const middle = 16

fn lifted_bar(start: [Point]?, angle: F64?) -> GripPose {
  settled(grip_rig_of(bar, [], [left, right]), start, [
    set_at(0.5, 1.0, 0.0),
    GripTarget { pivot: point(7.0, 6.0), angle },
  ])
}

test "a bar bends to meet the angles of its grips" {
  (turned, level) = (lifted_bar(none, pi / 2.0), lifted_bar(none, 0.0))
  expect is_near(turned.vertices[corner], 8.0, 6.5)
    and is_near(turned.vertices[middle], 4.881, 2.178)
  expect is_near(level.vertices[corner], 7.5, 5.0) and is_near(level.vertices[middle], 3.75, 3.5)
  expect (last_energy(turned.energies) - 0.4201).abs() < 0.001
    and (last_energy(level.energies) - 0.815).abs() < 0.001
}

test "a set angle may be any finite number" {
  angle = each(-100.0, 1e16, -F64.max_value())
  grips: List<Grip> = each([right], [right, left])
  pose =
    grip_rig_of(bar, [], grips).pose([], grips.map(grip => GripTarget { pivot: grip.pivot, angle }))
  turn = point(angle.cos_full_range(), angle.sin_full_range())
  expect pose.angles[0] == angle and (pose.vertices[30] - pose.vertices[27] - turn).length() < 1e-9
}

// Curls a strip of 20 squares by an equal share of a half turn in each frame.
fn curled_strip(frames: Int, per_half_turn: F64 = 20.0) -> GripPose {
  strip = samples.bar(20, 1)
  ends = [0.0, 20.0].map(x => grip_between(strip, x, x, pivot: point(x, 0.5)))
  rig = grip_rig_of(strip, [], ends)
  var pose = settled(rig, none, [set_at(0.0, 0.5, 0.0), set_at(20.0, 0.5, 0.0)])
  for frame in 1..=frames {
    angle = F64(frame) / per_half_turn * pi
    tip = set_at(20.0 * angle.sin() / angle, 0.5 + 20.0 * (1.0 - angle.cos()) / angle, angle)
    pose = settled(rig, pose.vertices, [set_at(0.0, 0.5, 0.0), tip])
  }

  pose
}

test "a strip curls up as a grip turns past a half turn" {
  pose = curled_strip(frames: 30)
  expect pose.angles[1] == 1.5 * pi and is_near(pose.vertices[20], 3.355, 8.088)
  expect (last_energy(pose.energies) - 0.4095).abs() < 0.001
}

test "a strip curls on past a whole turn, although the line between its pivots reverses" {
  (frames, per_half_turn) = each((51, 20.4), (18, 7.2))
  pose = curled_strip(frames, per_half_turn)
  radius = 20.0 / (2.5 * pi)
  for x in 0..=20 {
    on_middle_line = pose.vertices[2 * x].mix(pose.vertices[2 * x + 1], 0.5)
    expect ((on_middle_line - point(0.0, 0.5 + radius)).length() - radius).abs() < 0.2
  }
}

test "a free grip that's its piece's only handle has the angle 0, whatever the start" {
  start: List<Point>? = each(none, bar.vertices.map(vertex => vertex.perpendicular()))
  pose = settled(grip_rig_of(bar, [], [right]), start, [free_at(20.0, 5.0)])
  expect pose.angles == [0.0] and pose.vertices[0] == point(10.5, 4.0)
}

test "a free grip swivels to the same low point from any of its angles, and can be set there" {
  start: List<Point>? =
    each(none, lifted_bar(none, pi / 2.0).vertices, lifted_bar(none, 0.0).vertices)
  pose = lifted_bar(start, none)
  expect (pose.angles[1] - 1.055).abs() < 0.01 and is_near(pose.vertices[middle], 4.535, 2.372)
  expect (last_energy(pose.energies) - 0.217).abs() < 0.001
  expect distance(lifted_bar(pose.vertices, pose.angles[1]).vertices, pose.vertices) < 0.01
}

test "a free grip reaches its low point with one iteration in each frame" {
  rig = grip_rig_of(bar, [], [left, right])
  var pose = lifted_bar(none, 0.0)
  targets = [set_at(0.5, 1.0, 0.0), free_at(7.0, 6.0)]
  for _ in 0..500 {
    pose = rig.pose_from(pose.vertices, [], targets, Options { max_iterations: 1 })
  }

  expect (pose.angles[1] - 1.055).abs() < 0.01
}

test "a fine bar that's stretched by free grips has no spike of strain" {
  var mesh = samples.bar(160, 32)
  for edit vertex in mesh.vertices { vertex /= 16.0 }
  ends = [grip_between(mesh, 0.0, 1.0, left.pivot), grip_between(mesh, 9.0, 10.0, right.pivot)]
  pose = settled(grip_rig_of(mesh, [], ends), none, [free_at(0.5, 1.0), free_at(12.5, 1.0)])
  expect pose.angles.all(angle => angle.abs() < 0.01)
    and (last_energy(pose.energies) - 2.25).abs() < 0.001
  expect pose.strain.all(strain => strain <= 0.38)
}

test "an arm that's pushed between free grips bends, in one call or in many" {
  rig = grip_rig_of(arm(), [], [left, grip_between(arm(), 20.0, 21.0, pivot: point(20.5, 1.0))])
  (targets, frame) = ([free_at(0.5, 1.0), free_at(14.5, 1.0)], Options { max_iterations: 10 })
  var pose = each(rig.pose([], targets), rig.pose_from(arm().vertices, [], targets, frame))
  for _ in 0..100 {
    if not pose.is_settled { pose = rig.pose_from(pose.vertices, [], targets, frame) }
  }

  expect_held(rig, targets, pose)
  expect pose.is_settled
    and pose.flipped.is_empty()
    and (last_energy(pose.energies) - 1.0126).abs() < 0.001
  (first, second, place) = if pose.angles[0] > 0.0 {
    (0.832, -0.828, point(7.01, 7.82))
  } else {
    (-0.828, 0.832, point(7.02, -5.81))
  }

  expect (pose.angles[0] - first).abs() < 0.01 and (pose.angles[1] - second).abs() < 0.01
  expect (pose.vertices[elbow] - place).length() < 0.05
}

test "a free grip's angle wraps round as it's dragged in circles" {
  rig = grip_rig_of(bar, [], [left, right])
  var posed = copy bar.vertices
  for frame in 1..=40 {
    angle = 0.3 * F64(frame)
    place = turn_by(angle) * 10.0
    pose = settled(rig, posed, [free_at(0.0, 0.0), free_at(place.x, place.y)])
    expect pose.angles.all(found => (found - angle).cos() > 0.9999)
    posed = pose.vertices
  }
}

test "a free grip that's balanced on the wrong side of its pivot swivels round" {
  // The pivot is nearer to the bar's other end than the patch is, so a pull tips the grip over.
  rig = grip_rig_of(bar, [], [left, Grip { ..right, pivot: point(6.0, 1.0) }])
  pose = rig.pose([], [set_at(0.5, 1.0, 0.0), free_at(12.0, 1.0)])
  balanced = rig.pose([], [set_at(0.5, 1.0, 0.0), set_at(12.0, 1.0, 0.0)])
  expect pose.is_settled and pose.angles[1].abs() > 1.0
  expect last_energy(pose.energies) < last_energy(balanced.energies) / 2.0
}

test "with two low points to choose from, a free grip carries on from its angle in the start" {
  // A push tips this grip over to either side, since its pivot is far beyond the patch.
  rig = grip_rig_of(bar, [], [left, Grip { ..right, pivot: point(15.0, 1.0) }])
  (held, side) = (set_at(0.5, 1.0, 0.0), each(1.0, -1.0))
  start = rig.pose([], [held, set_at(13.0, 1.0, 0.2 * side)])
  expect settled(rig, start.vertices, [held, free_at(13.0, 1.0)]).angles[1] * side > 0.4
}
