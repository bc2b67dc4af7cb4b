// Meshes and numbers at the edges of what a caller could pass.

import puppet { Options, Point, Rig, point }
import random
import ../solver/samples { distance }
import ../solver/textbook

test "the unit of length, the place and the unit of stiffness don't change a pose" {
  (scale, shift) = each((1e-50, 0.0), (1e50, 0.0), (1.0, 1e7))
  stiffness = each(1e-50, 1e50)
  mesh = samples.bar(8, 1)
  pins = [0, 1, 16]
  targets = [point(0.0, 0.0), point(0.0, 1.0), point(6.0, 4.0)]
  plain = Rig.new(mesh.vertices, mesh.triangles, mesh.stiffness, pins).pose(targets)

  offset = point(shift, -shift)
  vertices = mesh.vertices.map(vertex => vertex * scale + offset)
  rig = Rig.new(vertices, mesh.triangles, mesh.stiffness.map(_ => stiffness), pins)
  pose = rig.pose(targets.map(target => target * scale + offset))
  expect pose.is_settled
  expect distance(pose.vertices.map(vertex => (vertex - offset) / scale), plain.vertices) < 1e-2
}

test "at any size, unmoved pins leave a mesh as it was, and turned ones turn it at once" {
  size = 10.0.powi(each(-150..=150))
  mesh = samples.bar(3, 1)
  vertices = mesh.vertices.map(vertex => vertex * size)
  rig = Rig.new(vertices, mesh.triangles, mesh.stiffness, [0, 7])
  expect rig.pose([vertices[0], vertices[7]]).vertices == vertices

  turned = vertices.map(vertex => vertex.perpendicular())
  pose = rig.pose([turned[0], turned[7]], Options { max_iterations: 1 })
  expect pose.strain.all(strain => strain < 1e-14)
}

test "a flip is reported even if the posed area is too small or too large for an F64" {
  (size, posed_size) = each((1.0, 1e-170), (1e-150, 1e-165), (1e150, 1e155))
  triangle = each([0, 1, 2], [0, 2, 1])
  [a, b, c] = [point(0.0, 0.0), point(2.0, 1.0), point(1.0, 2.0)]
  rig = Rig.new([a, b, c].map(corner => corner * size), [triangle], [1.0 / size], [0, 1, 2])
  expect rig.pose([a, c, b].map(corner => corner * posed_size)).flipped == [0]

  // The same winding, a line and a point aren't flips.
  unflipped = each([a, b, c], [a, b, b * 2.0], [a, b, -b], [a, a, c], [a, a, a])
  expect rig.pose(unflipped.map(corner => corner * posed_size)).flipped.is_empty()
}

test "the thinnest triangle that's allowed doesn't spoil a pose" {
  var mesh = samples.bar(8, 1)
  pins = [0, 1, 16]
  targets = [point(0.0, 0.0), point(0.0, 1.0), point(6.0, 4.0)]
  plain = Rig.new(mesh.vertices, mesh.triangles, mesh.stiffness, pins).pose(targets)

  mesh.vertices.push(point(4.3, -1.1e-7))
  mesh.triangles.push([8, 10, 18])
  mesh.stiffness.push(1.0)
  pose = Rig.new(mesh.vertices, mesh.triangles, mesh.stiffness, pins).pose(targets)
  expect pose.is_settled and distance(pose.vertices[..18], plain.vertices) < 1e-2
}

test "triangles may overlap, repeat, or share an edge three ways" (seed: u32) {
  var rng = random.new(seed)
  var mesh = samples.Sample { vertices: [], triangles: [], stiffness: List.filled(12, 1.0) }

  // No three points of a parabola are in a line.
  mesh.vertices = List.filled_by(6, at => point(F64(at), F64(at * at) / 4.0))
  for at in 0..12 {
    others = rng.sample([0, 1, 2, 3, 4, 5].filter(vertex => vertex != at % 6 and vertex > 0), 2)
    mesh.triangles.push([at % 6, others[0], others[1]])
  }

  pins = mesh.random_pins(edit rng)
  targets = mesh.random_targets(pins, edit rng)
  rig = Rig.new(mesh.vertices, mesh.triangles, mesh.stiffness, pins)
  pose = rig.pose(targets, Options { tolerance: 1e-6 })
  expect distance(pose.vertices, textbook.iterate(mesh, pins, targets, pose.vertices)) < 1e-3
}

fn wild(edit rng: random.Rng, usual: F64) -> F64 {
  if rng.chance(0.9) { usual } else { usual * 10.0.pow(F64(rng.between(-330, 310))) }
}

fn wild_point(edit rng: random.Rng, usual: Point) -> Point {
  point(wild(edit rng, usual.x), wild(edit rng, usual.y))
}

test "numbers of any size give a finite pose or an error" (seed: u32) {
  var rng = random.new(seed)
  for round in 0..40 {
    mesh = samples.ragged_bar(edit rng)
    scale = wild(edit rng, 1.0)
    vertices = mesh.vertices.map(vertex => vertex * scale)

    // Wildly different stiffnesses are mostly refused, so half the meshes have a wild unit instead.
    (unit, has_wild_ratios) = (wild(edit rng, 1.0), round % 2 == 0)
    stiffness = mesh.stiffness.map(usual => {
      if has_wild_ratios { wild(edit rng, usual) } else { usual * unit * 1e9.pow(rng.float()) }
    })

    pins = copy mesh.random_pins(edit rng).first_items(1 + rng.below(4))
    targets = mesh.random_targets(pins, edit rng).map(usual => wild_point(edit rng, usual))
    start = vertices.map(usual => wild_point(edit rng, usual))
    rig = Rig.new(vertices, mesh.triangles, stiffness, pins) catch _ { continue }
    pose = rig.pose_from(start, targets, Options { max_iterations: 8 }) catch _ { continue }
    expect pins.map(pin => pose.vertices[pin]) == targets
    expect pose.vertices.all(vertex => vertex.is_finite())
    expect (pose.strain + pose.energies).all(number => number >= 0.0 and number.is_finite())
  }
}
