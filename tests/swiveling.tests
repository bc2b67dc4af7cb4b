// Free grips on limbs with stiff bones, which have to turn together.

import puppet { Grip, GripPose, GripRig, GripTarget, Options, Point, point }
import random { Rng }
import ./figures { Push, arm, random_push }
import ./helpers {
  closer_look, expect_held, expect_not_to_give_way, free_at, grip_between, grip_rig_of, last_energy,
  nudged, set_at,
}

// The arm, with a grip on each bone. The second grip parts its bone in two.
fn arm_rig(bone: F64) -> GripRig {
  mesh = arm(bone)
  grips = [
    grip_between(mesh, 0.0, 1.0, point(0.5, 1.0)),
    grip_between(mesh, 17.0, 18.0, point(20.5, 1.0)),
  ]
  grip_rig_of(mesh, [], grips)
}

test "a free grip turns with its bone, and settles as soon however stiff that is" {
  targets = [each(free_at(0.5, 1.0), set_at(0.5, 1.0, 0.95)), free_at(14.5, 3.0)]
  pose = arm_rig(each(1e4, 1e6, 1e9)).pose([], targets, Options { max_iterations: 100 })
  expect pose.is_settled and pose.flipped.is_empty()

  // Bones this stiff all hold nearly the same pose, so one that had stopped early would stand out.
  softer = arm_rig(1e3).pose([], targets)
  expect (last_energy(pose.energies) / last_energy(softer.energies) - 1.0).abs() < 0.01
}

// Pushed limbs, each with a free grip in place of the pin at its hand.
data Gripped { push: Push, rig: GripRig, grip_targets: List<GripTarget> }

fn random_gripped(edit rng: Rng, stiffest: F64) -> Gripped {
  push = random_push(edit rng, stiffest, depth: 0.5)
  grips = List.filled_by(push.limbs.size, limb => {
    // It holds the last unit of the limb's length.
    pivot = push.mesh.vertices[push.pins[limb + 1]]
    own = Set.of(push.limbs[limb].triangles.flat_map(corners => copy corners[..])).keys()
    ahead = pivot / pivot.length()
    Grip { pivot, vertices: own.filter(at => (pivot - push.mesh.vertices[at]).dot(ahead) < 1.001) }
  })

  grip_targets = push.targets[1..].map(pivot => GripTarget { pivot, angle: none })
  Gripped { rig: grip_rig_of(push.mesh, [0], grips), push, grip_targets }
}

fn Gripped.pose_from(self, start: [Point], options: Options = Options {}) -> GripPose {
  @rig.pose_from(start, @push.targets[..1], @grip_targets, options)
}

test "no limb with a free grip gives way to a clearly better pose when it's nudged" (seed: u32) {
  var rng = random.new(seed)
  figure = random_gripped(edit rng, stiffest: 1e6)
  pose = figure.pose_from(figure.rig.vertices())
  expect pose.is_settled
  expect_held(figure.rig, figure.grip_targets, pose)
  after = figure.pose_from(nudged(pose.vertices, edit rng), closer_look)
  expect_not_to_give_way(pose.energies, after.energies)
}

// The arm and its grips match after a half turn, so they favor neither side.
fn bend_of_leaning_arm(seed: u32, side: F64) -> F64 {
  var rng = random.new(seed)
  (upper, bone) = (2 + rng.below(6), 1e6.pow(rng.float()))
  mesh = arm(bone, upper, middle: 2)
  (length, inset) = (F64(2 * upper + 2), rng.float())
  grips = [
    grip_between(mesh, 0.0, 1.0, point(inset, 1.0)),
    grip_between(mesh, length - 1.0, length, point(length - inset, 1.0)),
  ]

  start = mesh.vertices.map(vertex => {
    vertex + point(0.0, side * 0.02 * 4.0 * vertex.x * (1.0 - vertex.x / length))
  })

  targets = [free_at(inset, 1.0), free_at(length * (1.0 - 0.4 * rng.float()) - inset, 1.0)]
  grip_rig_of(mesh, [], grips).pose_from(start, [], targets).vertices[3 * upper + 4].y - 1.0
}

test "an arm between free grips bends to the side that it leans to" (seed: u32) {
  side = each(1.0, -1.0)
  expect bend_of_leaning_arm(seed, side) * side > -0.01
}
