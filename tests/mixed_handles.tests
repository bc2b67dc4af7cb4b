// Generated meshes with both pins and grips.

import puppet { Grip, GripPose, GripRig, GripTarget, Options, Point, point }
import random { Rng }
import ../solver/samples { Sample, distance }
import ../solver/textbook
import ./helpers {
  closer_look, expect_held, expect_not_to_give_way, expect_true_report, grip_rig_of, joined,
  last_energy, nudged, rig_of, without_angles,
}

data Scene {
  mesh: Sample,
  pins: List<Int> = [],
  grips: List<Grip> = [],
  targets: List<Point> = [],
  grip_targets: List<GripTarget> = [],
}

fn random_scene(edit rng: Rng) -> Scene {
  mesh = samples.ragged_bar(edit rng)
  (pins, grips) = mesh.random_handles(edit rng)
  targets = mesh.random_targets(pins, edit rng)
  grip_targets = grips.map(grip => samples.random_grip_target(grip, edit rng))
  Scene { mesh, pins, grips, targets, grip_targets }
}

fn Scene.rig(self) -> GripRig { grip_rig_of(@mesh, @pins, @grips) }

fn Scene.pose(self, options: Options = Options {}) -> GripPose {
  @rig().pose(@targets, @grip_targets, options)
}

test "after each iteration the handles hold, the report is true, and energy hasn't risen" (
  seed: u32,
) {
  var rng = random.new(seed), earlier = F64.infinity()
  scene = random_scene(edit rng)
  for limit in 1..=12 {
    pose = scene.pose(Options { max_iterations: limit })
    expect scene.pins.map(pin => pose.vertices[pin]) == scene.targets
    expect_held(scene.rig(), scene.grip_targets, pose)
    expect_true_report(scene.mesh, without_angles(pose))
    energy = textbook.energy(scene.mesh, pose.vertices)
    expect energy <= earlier + textbook.rounding(earlier)
    earlier = energy
  }
}

test "handles that are at rest leave the mesh exactly as it was" (seed: u32) {
  var rng = random.new(seed)
  var scene = random_scene(edit rng)
  scene.grips[0].pivot *= each(1.0, 1e9, 1e300)
  scene.targets = scene.pins.map(pin => scene.mesh.vertices[pin])
  scene.grip_targets = scene.grips.map(grip => {
    GripTarget { pivot: grip.pivot, angle: if rng.chance(0.5) { 0.0 } else { none } }
  })

  pose = scene.pose()
  expect pose.vertices == scene.mesh.vertices and pose.angles.all(angle => angle == 0.0)
  expect pose.energies == [0.0] and pose.is_settled
}

test "each piece is posed as if it were alone, wherever its grips are in the list" (seed: u32) {
  var rng = random.new(seed), grips = List<(Grip, GripTarget, F64)>(), expected = List<Point>()
  var whole = Scene { mesh: Sample { vertices: [], triangles: [], stiffness: [] } }
  options = Options { max_iterations: 20 }
  for _ in 0..4 {
    var piece = random_scene(edit rng)
    if rng.chance(0.3) {
      piece = Scene {
        mesh: piece.mesh,
        grips: [piece.grips[0]],
        grip_targets: [piece.grip_targets[0]],
      }
    }

    // Each piece's grips keep their order, in which sums are rounded.
    (alone, first) = (piece.pose(options), whole.mesh.vertices.size)
    var slot = 0
    for at, grip in piece.grips {
      moved = Grip { ..grip, vertices: grip.vertices.map(vertex => first + vertex) }
      slot += rng.below(grips.size - slot + 1)
      grips.insert(slot, (moved, piece.grip_targets[at], alone.angles[at]))
      slot += 1
    }

    whole.pins.extend(piece.pins.map(pin => first + pin))
    whole.targets.extend(piece.targets)
    whole.mesh = joined(whole.mesh, piece.mesh)
    expected.extend(alone.vertices)
  }

  whole.grips = grips.map(each => each.0)
  whole.grip_targets = grips.map(each => each.1)
  pose = whole.pose(options)
  expect pose.vertices == expected and pose.angles == grips.map(each => each.2)
}

test "a GripRig that has no grips poses as a Rig does" (seed: u32) {
  var rng = random.new(seed)
  mesh = samples.ragged_bar(edit rng)
  pins = mesh.random_pins(edit rng)
  targets = mesh.random_targets(pins, edit rng)
  expect without_angles(Scene { mesh, pins, targets }.pose()) == rig_of(mesh, pins).pose(targets)
}

fn expect_grips_at_low_point(seed: u32) {
  var rng = random.new(seed)
  scene = random_scene(edit rng)
  (rig, pose) = (scene.rig(), scene.pose())
  expect pose.is_settled
  shaken = nudged(pose.vertices, edit rng)
  later = rig.pose_from(shaken, scene.targets, scene.grip_targets, closer_look)
  expect_not_to_give_way(pose.energies, later.energies)

  // Setting a free grip's angle doesn't rely on the torque that the search finds for it. The swivel
  // is small, since a crumpled mesh has real low points that are under 0.001 wide.
  for at, target in scene.grip_targets {
    if target.angle is not none { continue }
    for swivel in [-1e-4, 0.0, 1e-4] {
      var swiveled = copy scene.grip_targets
      swiveled[at].angle = pose.angles[at] + swivel
      after = rig.pose_from(pose.vertices, scene.targets, swiveled)
      expect last_energy(after.energies) >= 0.999999 * last_energy(pose.energies) - 1e-12
      if swivel == 0.0 { expect distance(after.vertices, pose.vertices) < 0.01 }
    }
  }
}

test "a settled pose doesn't give way to a nudge or a swivel, or jump when a free grip is set" (
  seed: u32,
) {
  expect_grips_at_low_point(seed)
}

test "a free grip swivels even if every vertex is held or pinned" { expect_grips_at_low_point(11) }

// There are only so many F64s, so this is why calling `pose_from` until it settles comes to an end.
test "while the handles are still, each frame lowers the energy or is settled" (seed: u32) {
  var rng = random.new(seed)
  var scene = random_scene(edit rng)
  if rng.chance(0.5) {
    // The handles have only been turned and moved, so all that's left to gain is rounding.
    (turn, place) = (point(0.6, 0.8), point(640.0, 480.0))
    scene.targets = scene.pins.map(pin => scene.mesh.vertices[pin].rotate(turn) + place)
    scene.grip_targets =
      scene.grips.map(grip => GripTarget { pivot: grip.pivot.rotate(turn) + place, angle: none })
  }

  (rig, options) =
    (scene.rig(), Options { max_iterations: 1 + rng.below(3), tolerance: each(0.0, 1e-4) })
  var pose = scene.pose(options)
  for _ in 0..10 {
    before = last_energy(pose.energies)
    pose = rig.pose_from(pose.vertices, scene.targets, scene.grip_targets, options)
    expect last_energy(pose.energies) < before or pose.is_settled
    expect last_energy(pose.energies) <= before + 1e-11 * before + 1e-20
  }
}
