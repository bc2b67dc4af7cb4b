// In-betweens of a rig that has grips.

import math { pi }
import puppet { Grip, GripPose, GripRig, InBetweenError, Options, Point, point }
import random
import ../solver/samples { distance }
import ../solver/textbook
import ./figures { bar, left, right }
import ./helpers { expect_true_report, grip_rig_of, joined, set_at, without_angles }

// The bar with both grips, at rest and then with the right one raised.
fn raised(angle: F64 = 0.0) -> (GripRig, GripPose, GripPose) {
  (rig, still) = (grip_rig_of(bar, [], [left, right]), set_at(0.5, 1.0, 0.0))
  (
    rig,
    rig.pose([], [still, set_at(9.5, 1.0, 0.0)]),
    rig.pose([], [still, set_at(7.0, 6.0, angle)]),
  )
}

// The vertices are where they'd be if they were fastened to the grip.
fn expect_carried(rig: GripRig, pose: GripPose, at: Int, target: Point, vertices: [Int]) {
  pivot = rig.grips()[at].pivot
  for vertex in vertices {
    place = textbook.fastened(rig.vertices()[vertex], pivot, target, pose.angles[at])
    expect (pose.vertices[vertex] - place).length() < 1e-12
  }
}

test "between grips that don't turn, every vertex goes straight" {
  (rig, first, second) = raised()
  pose = rig.in_between(first, second, 0.5)
  expect (pose.vertices[30] - point(8.75, 2.5)).length() < 0.001
  expect (pose.vertices[16] - point(4.375, 2.25)).length() < 0.001
  expect pose.angles == [0.0, 0.0] and not pose.is_settled
  expect pose.energies is [only] and only.is_near(0.4337, 0.001)
}

test "a lone grip keeps an angle that's past a whole turn, and slides its piece" {
  rig = grip_rig_of(bar, [], [right])
  (first, second) = (rig.pose([], [set_at(20.0, 5.0, 7.0)]), rig.pose([], [set_at(30.0, 9.0, 7.0)]))
  pose = rig.in_between(first, second, 0.25)
  expect pose.angles == [7.0] and not pose.is_settled
  expect (pose.vertices[0] - point(15.995, -0.995)).length() < 0.001
  expect pose.strain.all(strain => strain < 1e-9)
}

test "what a grip holds stays rigid through a half turn, and the rest goes straight" {
  (rig, first, second) = raised(angle: each(pi, -pi))
  pose = rig.in_between(first, second, 0.5)
  expect pose.angles == [0.0, pi / 2.0]
  expect_carried(rig, pose, 1, point(8.25, 3.5), right.vertices)
  expect pose.vertices[..6] == bar.vertices[..6]
  straight = List.filled_by(27, at => (first.vertices[at] + second.vertices[at]) / 2.0)
  expect distance(pose.vertices[..27], straight) < 1e-12
}

test "a lone grip turns its piece as a whole, the short way round" {
  rig = grip_rig_of(bar, [], [right])
  (first, second) = (rig.pose([], [set_at(0.0, 0.0, 2.0)]), rig.pose([], [set_at(4.0, 8.0, -2.0)]))
  pose = rig.in_between(first, second, 0.75)
  expect pose.angles[0].is_near(2.0 + 0.75 * (2.0 * pi - 4.0), 1e-14)
  expect_carried(rig, pose, 0, point(3.0, 6.0), List.filled_by(33, at => at))
  expect pose.strain.all(strain => strain < 1e-9) and pose.energies == [0.0]
}

test "with any handles, grips carry, all else goes straight, and the ends are exact" (seed: u32) {
  var rng = random.new(seed)
  bent = samples.ragged_bar(edit rng)
  (pins, own_grips) = bent.random_handles(edit rng)

  // A second piece has a lone grip, which is anywhere in the list.
  mesh = joined(bent, samples.ragged_bar(edit rng))
  piece = List.filled_by(mesh.vertices.size - bent.vertices.size, at => bent.vertices.size + at)
  lone = rng.below(own_grips.size + 1)
  var grips = copy own_grips
  grips.insert(lone, Grip { pivot: point(rng.normal(), rng.normal()), vertices: piece[1..3] })

  (rig, options) = (grip_rig_of(mesh, pins, grips), Options { max_iterations: 1 + rng.below(5) })
  from = grips.map(grip => samples.random_grip_target(grip, edit rng))
  to = grips.map(grip => samples.random_grip_target(grip, edit rng))
  first = rig.pose(mesh.random_targets(pins, edit rng), from, options)
  second = rig.pose(mesh.random_targets(pins, edit rng), to, options)

  fraction = rng.float()
  pose = rig.in_between(first, second, fraction)
  for at, grip in grips {
    gap = second.angles[at] - first.angles[at]
    expect pose.angles[at].is_near(first.angles[at] + fraction * gap.sin().atan2(gap.cos()), 1e-12)
    target = from[at].pivot * (1.0 - fraction) + to[at].pivot * fraction
    expect_carried(rig, pose, at, target, if at == lone { piece } else { grip.vertices })
  }

  for at in 0..bent.vertices.size {
    if grips.any(grip => grip.vertices.has(at)) { continue }
    straight = first.vertices[at] * (1.0 - fraction) + second.vertices[at] * fraction
    expect (pose.vertices[at] - straight).length() < 1e-12
  }

  expect pose.energies.size == 1 and not pose.is_settled
  expect_true_report(mesh, without_angles(pose))

  for (end, given) in [(0.0, first), (1.0, second)] {
    own = GripPose { ..given, energies: given.energies.last_items(1), is_settled: false }
    expect rig.in_between(first, second, end) == own
    expect rig.in_between(given, given, fraction) == own
    expect distance(rig.in_between(first, second, (end - 1e-12).abs()).vertices, own.vertices)
      < 1e-9
  }
}

test "a bad fraction or pose is refused with grips too, and so are bad angles" {
  (rig, first, second) = raised()
  expect rig.in_between(first, second, each(-0.01, 1.01, F64.nan())) fails :bad_fraction

  short = GripPose { ..first, vertices: first.vertices[..32] }
  expect rig.in_between(short, second, 0.5) fails :wrong_vertex_count(:first)

  var infinite = copy second
  infinite.vertices[16].x = F64.infinity()
  expect rig.in_between(first, infinite, 0.5) fails :vertex_not_finite(:second, 16)

  unturnable = GripPose { ..first, angles: [0.0, each(F64.nan(), F64.infinity())] }
  expect rig.in_between(unturnable, second, 0.5) fails :angle_not_finite(:first, 1)
  expect rig.in_between(first, unturnable, 0.0) fails :angle_not_finite(:second, 1)

  one_angle = grip_rig_of(bar, [], [right]).pose([], [set_at(30.0, 9.0, 7.0)])
  expect rig.in_between(first, one_angle, 0.5) fails :wrong_angle_count(:second)
  three_angles = GripPose { ..first, angles: [0.0, 0.0, 0.0] }
  expect rig.in_between(three_angles, infinite, 0.5) fails :wrong_angle_count(:first)
}

test "an error about angles says which pose is wrong" {
  expect "{InBetweenError.wrong_angle_count(:second)}".starts_with("the second pose ")
  expect "{InBetweenError.angle_not_finite(:first, 7)}"
    == "the angle of grip 7 in the first pose isn't finite"
}
