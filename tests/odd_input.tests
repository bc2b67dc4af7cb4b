// Meshes and numbers at the edges of what a caller could pass.

import puppet { Grip, GripPose, GripRig, GripTarget, Options, Point, Rig, point }
import random
import ../solver/samples { Sample, distance }
import ../solver/textbook
import ./figures { bar, left, right }
import ./helpers { free_at, grip_between, grip_rig_of, set_at }

test "the unit of length, the place and the unit of stiffness don't change a pose" {
  (scale, shift) = each((1e-50, 0.0), (1e50, 0.0), (1.0, 1e7))
  stiffness = each(1e-50, 1e50)
  mesh = samples.bar(8, 1)
  pins = [0, 1, 16]
  targets = [point(0.0, 0.0), point(0.0, 1.0), point(6.0, 4.0)]
  plain = Rig.new(mesh.vertices, mesh.triangles, mesh.stiffness, pins).pose(targets)

  offset = point(shift, -shift)
  vertices = mesh.vertices.map(vertex => vertex * scale + offset)
  rig = Rig.new(vertices, mesh.triangles, mesh.stiffness.map(_ => stiffness), pins)
  pose = rig.pose(targets.map(target => target * scale + offset))
  expect pose.is_settled
  expect distance(pose.vertices.map(vertex => (vertex - offset) / scale), plain.vertices) < 1e-2
}

test "at any size, unmoved pins leave a mesh as it was, and turned ones turn it at once" {
  size = 10.0.powi(each(-150..=150))
  mesh = samples.bar(3, 1)
  vertices = mesh.vertices.map(vertex => vertex * size)
  rig = Rig.new(vertices, mesh.triangles, mesh.stiffness, [0, 7])
  expect rig.pose([vertices[0], vertices[7]]).vertices == vertices

  turned = vertices.map(vertex => vertex.perpendicular())
  pose = rig.pose([turned[0], turned[7]], Options { max_iterations: 1 })
  expect pose.strain.all(strain => strain < 1e-14)
}

test "the thinnest triangle that's allowed doesn't spoil a pose" {
  var mesh = samples.bar(8, 1)
  pins = [0, 1, 16]
  targets = [point(0.0, 0.0), point(0.0, 1.0), point(6.0, 4.0)]
  plain = Rig.new(mesh.vertices, mesh.triangles, mesh.stiffness, pins).pose(targets)

  mesh.vertices.push(point(4.3, -1.1e-7))
  mesh.triangles.push([8, 10, 18])
  mesh.stiffness.push(1.0)
  pose = Rig.new(mesh.vertices, mesh.triangles, mesh.stiffness, pins).pose(targets)
  expect pose.is_settled and distance(pose.vertices[..18], plain.vertices) < 1e-2
}

test "triangles may overlap, repeat, or share an edge three ways" (seed: u32) {
  var rng = random.new(seed)
  var mesh = samples.Sample { vertices: [], triangles: [], stiffness: List.filled(12, 1.0) }

  // No three points of a parabola are in a line.
  mesh.vertices = List.filled_by(6, at => point(F64(at), F64(at * at) / 4.0))
  for at in 0..12 {
    others = rng.sample([0, 1, 2, 3, 4, 5].filter(vertex => vertex != at % 6 and vertex > 0), 2)
    mesh.triangles.push([at % 6, others[0], others[1]])
  }

  pins = mesh.random_pins(edit rng)
  targets = mesh.random_targets(pins, edit rng)
  rig = Rig.new(mesh.vertices, mesh.triangles, mesh.stiffness, pins)
  pose = rig.pose(targets, Options { tolerance: 1e-6 })
  expect distance(pose.vertices, textbook.iterate(mesh, pins, targets, pose.vertices)) < 1e-3
}

fn wild(edit rng: random.Rng, usual: F64) -> F64 {
  if rng.chance(0.9) { usual } else { usual * 10.0.pow(F64(rng.between(-330, 310))) }
}

fn wild_point(edit rng: random.Rng, usual: Point) -> Point {
  point(wild(edit rng, usual.x), wild(edit rng, usual.y))
}

test "numbers of any size give a finite pose or an error" (seed: u32) {
  var rng = random.new(seed)
  for round in 0..40 {
    mesh = samples.ragged_bar(edit rng)
    scale = wild(edit rng, 1.0)
    vertices = mesh.vertices.map(vertex => vertex * scale)

    // Wildly different stiffnesses are mostly refused, so half the meshes have a wild unit instead.
    (unit, has_wild_ratios) = (wild(edit rng, 1.0), round % 2 == 0)
    stiffness = mesh.stiffness.map(usual => {
      if has_wild_ratios { wild(edit rng, usual) } else { usual * unit * 1e9.pow(rng.float()) }
    })

    pins = copy mesh.random_pins(edit rng).first_items(1 + rng.below(4))
    targets = mesh.random_targets(pins, edit rng).map(usual => wild_point(edit rng, usual))
    start = vertices.map(usual => wild_point(edit rng, usual))
    rig = Rig.new(vertices, mesh.triangles, stiffness, pins) catch _ { continue }
    pose = rig.pose_from(start, targets, Options { max_iterations: 8 }) catch _ { continue }
    expect pins.map(pin => pose.vertices[pin]) == targets
    expect pose.vertices.all(vertex => vertex.is_finite())
    expect (pose.strain + pose.energies).all(number => number >= 0.0 and number.is_finite())
  }
}

test "with grips, numbers of any size give a finite pose or an error" (seed: u32) {
  var rng = random.new(seed)
  for _ in 0..20 {
    var mesh = samples.ragged_bar(edit rng)
    (pins, usual) = mesh.random_handles(edit rng)
    (scale, unit) = (wild(edit rng, 1.0), wild(edit rng, 1.0))
    for edit vertex in mesh.vertices { vertex *= scale }
    for edit stiffness in mesh.stiffness { stiffness *= unit * 1e9.pow(rng.float()) }
    grips = usual.map(grip => Grip { ..grip, pivot: wild_point(edit rng, grip.pivot) })
    grip_targets = usual.map(grip => {
      target = samples.random_grip_target(grip, edit rng)
      GripTarget {
        pivot: wild_point(edit rng, target.pivot),
        angle: target.angle.map(angle => wild(edit rng, angle)),
      }
    })

    targets = mesh.random_targets(pins, edit rng)
    start = mesh.vertices.map(vertex => wild_point(edit rng, vertex))
    rig = grip_rig_of(mesh, pins, grips) catch _ { continue }
    pose = rig.pose_from(start, targets, grip_targets, Options { max_iterations: 8 }) catch _ {
      continue
    }

    expect pins.map(pin => pose.vertices[pin]) == targets
    expect pose.vertices.all(vertex => vertex.is_finite())
    expect (pose.strain + pose.energies + pose.angles).all(number => number.is_finite())
  }
}

test "the units and the place don't change the angle that a free grip swivels to" {
  (scale, shift, unit) = each(
    (1e-150, 0.0, 1.0),
    (1e150, 0.0, 1.0),
    (1.0, 1e7, 1.0),
    (1.0, 0.0, 1e-290),
    (1.0, 0.0, 1e290),
  )
  offset = point(shift, -shift)
  mesh = Sample {
    ..bar,
    vertices: bar.vertices.map(vertex => vertex * scale + offset),
    stiffness: bar.stiffness.map(_ => unit),
  }

  places = [left.pivot, right.pivot, point(7.0, 6.0)].map(place => place * scale + offset)
  grips = [Grip { ..left, pivot: places[0] }, Grip { ..right, pivot: places[1] }]
  targets = [
    GripTarget { pivot: places[0], angle: 0.0 },
    GripTarget { pivot: places[2], angle: none },
  ]
  pose = grip_rig_of(mesh, [], grips).pose([], targets)
  expect pose.is_settled and (pose.angles[1] - 1.055).abs() < 0.01
}

test "a free grip with a distant pivot slides its patch sideways, as on a rail" {
  far = each(1e3, 1e6)
  grips = [left, Grip { ..right, pivot: point(far, 1.0) }]
  pose = grip_rig_of(bar, [], grips).pose([], [set_at(0.5, 4.0, 0.0), free_at(far, 1.0)])
  expect pose.is_settled and (pose.vertices[31] - point(10.0, 4.0)).length() < 0.05
}

test "a free grip that nothing resists, since its pivot is on a hinge, isn't spun around" {
  var mesh = samples.bar(8, 1)
  mesh.vertices.extend([point(9.0, 1.0), point(8.0, 2.0)])
  mesh.triangles.push([17, 18, 19])
  mesh.stiffness.push(1.0)
  grip = Grip { pivot: point(8.0, 1.0 + each(0.0, 1e-15)), vertices: [17, 18, 19] }
  rig = grip_rig_of(mesh, [0, 1], [grip])
  (targets, grip_targets) = (mesh.vertices[..2], [free_at(6.0, 4.0)])
  (first, last) = (
    rig.pose(targets, grip_targets, Options { max_iterations: 1 }),
    rig.pose(targets, grip_targets),
  )
  expect last.is_settled and (last.angles[0] - first.angles[0]).abs() < 1e-6
}

test "in-betweens of numbers of any size are finite and have exact ends, or overflow" (seed: u32) {
  var rng = random.new(seed)
  for _ in 0..20 {
    var mesh = samples.ragged_bar(edit rng)
    (pins, grips) = mesh.random_handles(edit rng)
    unit = wild(edit rng, 1.0)
    for edit stiffness in mesh.stiffness { stiffness *= unit }
    rig = grip_rig_of(mesh, pins, grips) catch _ { continue }
    first = wild_pose(rig, edit rng) catch _ { continue }
    second = wild_pose(rig, edit rng) catch _ { continue }
    for (end, given) in [(0.0, first), (1.0, second)] {
      own = GripPose { ..given, energies: given.energies.last_items(1), is_settled: false }
      expect rig.in_between(first, second, end) == own
    }

    pose = rig.in_between(first, second, rng.float()) catch :overflow { continue }
    expect pose.vertices.all(vertex => vertex.is_finite())
    expect (pose.strain + pose.energies + pose.angles).all(number => number.is_finite())
  }
}

fn wild_pose(rig: GripRig, edit rng: random.Rng) -> GripPose {
  targets = rig.pins().map(pin => wild_point(edit rng, rig.vertices()[pin]))
  grip_targets = rig.grips().map(grip => {
    GripTarget { pivot: wild_point(edit rng, grip.pivot), angle: wild(edit rng, rng.normal()) }
  })

  rig.pose(targets, grip_targets, Options { max_iterations: 2 })
}

test "an in-between's grip is at the angle that's reported, however large its angles are" {
  (from, to) =
    each((0.0, 1e300), (1e16, 1.0), (1e9, 1e9 + 1.0), (-F64.max_value(), F64.max_value()))
  mesh = samples.bar(3, 1)
  rig = grip_rig_of(mesh, [], [grip_between(mesh, 0.0, 0.0, point(0.0, 0.0))])
  (first, second) = (rig.pose([], [set_at(0.0, 0.0, from)]), rig.pose([], [set_at(0.0, 0.0, to)]))
  pose = rig.in_between(first, second, each(0.3, 0.999))
  turn = point(pose.angles[0].cos_full_range(), pose.angles[0].sin_full_range())
  expect distance(pose.vertices, mesh.vertices.map(vertex => vertex.rotate(turn))) < 1e-14
}

test "a pin can cross a gap that's too large for an F64" {
  rig = Rig.new([point(0.0, 0.0)], [], [], [0])
  (first, second) = (rig.pose([point(-1e308, 1e308)]), rig.pose([point(1e308, 1e308)]))
  expect rig.in_between(first, second, 0.5).vertices == [point(0.0, 1e308)]
}

test "an in-between is refused if a grip's arc takes a vertex beyond an F64" {
  (rest, pivot) = (samples.bar(1, 1), point(0.0, 5e307))
  rig = grip_rig_of(rest, [], [grip_between(rest, 0.0, 0.0, pivot)])
  (first, second) =
    (rig.pose([], [set_at(1.4e308, 5e307, 0.0)]), rig.pose([], [set_at(1.4e308, 5e307, 3.0)]))
  expect rig.in_between(first, second, 0.5) fails :overflow
}
