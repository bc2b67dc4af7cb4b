// When a search stops, and what it says about that.

import puppet { Iterations, Options, Point, Tolerance, point }
import random
import ../solver/samples { Sample, distance, turn_by }
import ../solver/textbook
import ./helpers { last_energy, rig_of }

// A bar that's held at one end, and has its other end pulled up.
const limb = samples.bar(8, 1)
const limb_pins: List<Int> = [0, 1, 16]
const limb_targets: List<Point> = [point(0.0, 0.0), point(0.0, 1.0), point(6.0, 4.0)]

test "a search that's cut short isn't settled, and has the first energies of the whole one" (
  seed: u32,
) {
  var rng = random.new(seed)
  mesh = samples.ragged_bar(edit rng)
  pins = mesh.random_pins(edit rng)
  targets = mesh.random_targets(pins, edit rng)
  rig = rig_of(mesh, pins)
  whole = rig.pose(targets)
  needed = whole.energies.size
  expect whole.is_settled and rig.pose(targets, Options { max_iterations: needed }) == whole
  for limit in 1..needed {
    short = rig.pose(targets, Options { max_iterations: limit })
    expect not short.is_settled and short.energies == whole.energies[..limit]
  }
}

test "a few iterations in each frame settle in the end, where one long search does" {
  rig = rig_of(limb, limb_pins)
  options = Options { max_iterations: 5 }
  var pose = rig.pose(limb_targets, options), frames = 1
  while not pose.is_settled and frames < 100 {
    pose = rig.pose_from(pose.vertices, limb_targets, options)
    frames += 1
  }

  expect frames > 1 and pose.is_settled
  expect distance(pose.vertices, rig.pose(limb_targets).vertices) < 1e-2
}

test "a smaller tolerance takes more iterations, and ends nearer to the best pose" {
  rig = rig_of(limb, limb_pins)
  poses = [1e-2, 1e-4, 1e-6, 0.0].map(tolerance => {
    options = Options { tolerance }
    each(rig.pose(limb_targets, options), rig.pose_from(limb.vertices, limb_targets, options))
  })

  errors = poses.map(pose => distance(pose.vertices, poses[3].vertices))
  expect poses.all(pose => pose.is_settled)
  for at in 1..poses.size {
    expect poses[at].energies.size > poses[at - 1].energies.size and errors[at] < errors[at - 1]
  }
}

// The largest angle between the triangles' best rotations in two poses, over their mean strain in
// the second. The triangles have to be of one size.
fn turn_per_strain(mesh: Sample, before: [Point], after: [Point]) -> F64 {
  var angle = 0.0, strains = 0.0
  for triangle in mesh.triangles {
    from = textbook.best_turn(mesh, triangle, before)
    to = textbook.best_turn(mesh, triangle, after)
    angle = max(angle, from.cross(to).atan2(from.dot(to)).abs())
    area = textbook.signed_area(triangle, mesh.vertices).abs()
    strains += (textbook.triangle_energy(mesh, triangle, after) / area).sqrt()
  }

  angle / min(strains / F64(mesh.triangles.size), 0.1)
}

test "the tolerance is how far any triangle may still want to turn, as a share of the mean strain" {
  rig = rig_of(limb, limb_pins)
  start = rig.pose(limb_targets, Options { max_iterations: each(3, 10, 20, 30), tolerance: 0.0 })
  next = textbook.iterate(limb, limb_pins, limb_targets, start.vertices)
  wanted = turn_per_strain(limb, start.vertices, next)

  (tolerance, is_enough) = each((0.9 * wanted, false), (1.1 * wanted, true))
  pose = rig.pose_from(start.vertices, limb_targets, Options { max_iterations: 1, tolerance })
  expect pose.is_settled == is_enough
}

test "an infinite tolerance accepts the first iteration, even if a triangle has no strain" {
  rig = rig_of(limb, limb_pins + [3])
  pose = rig.pose(limb_targets + [limb.vertices[3]], Options { tolerance: F64.infinity() })
  expect pose.strain[1] == 0.0 and pose.is_settled and pose.energies.size == 1
}

test "the options have the documented defaults and ranges" {
  expect Options {} == Options { max_iterations: 1000, tolerance: 1e-4 }
  expect Iterations.of(0) is none and Iterations.of(1) == 1
  expect Tolerance.of(-1e-300) is none and Tolerance.of(F64.nan()) is none
  expect Tolerance.of(0.0) == 0.0
}

test "one iteration in each frame settles, if the pins were only turned and moved" {
  place = point(640.0, 480.0)
  angle = F64(each(1..=6))
  targets = limb_pins.map(pin => place + limb.vertices[pin].rotate(turn_by(angle)))
  (rig, options) =
    (rig_of(limb, limb_pins), Options { max_iterations: 1, tolerance: each(1e-4, 0.0) })
  var pose = rig.pose(targets, options)
  for _ in 0..100 {
    if not pose.is_settled { pose = rig.pose_from(pose.vertices, targets, options) }
  }

  expect pose.is_settled
}

// There are only so many F64s, so this is why calling `pose_from` until it settles comes to an end.
test "while the pins are still, each frame lowers the energy, or else keeps it and is settled" (
  seed: u32,
) {
  var rng = random.new(seed)
  mesh = samples.ragged_bar(edit rng)
  pins = mesh.random_pins(edit rng)
  targets = mesh.random_targets(pins, edit rng)
  rig = rig_of(mesh, pins)
  options = Options { max_iterations: 1 + rng.below(3), tolerance: each(0.0, 1e-4) }
  var pose = rig.pose(targets, Options { ..options, max_iterations: each(1, 1000) })
  for _ in 0..10 {
    before = last_energy(pose.energies)
    pose = rig.pose_from(pose.vertices, targets, options)
    expect pose.energies[0] < before or (pose.energies == [before] and pose.is_settled)
  }
}
