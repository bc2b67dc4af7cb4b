// A part that hangs by one vertex is unstrained, and turns with the handles' overall turn. So it
// points as it did when they come back to where they were.

import puppet { Grip, GripRig, GripTarget, Options, Point, Rig, point }
import random { Rng }
import ../solver/samples { Block, Sample, distance, random_turn, turn_by }
import ./figures { arm, hand, hand_at, shoulder }
import ./helpers {
  expect_bent_arm, free_at, grip_between, grip_rig_of, last_energy, rig_of, set_at,
}

test "a stiff part that hangs by one vertex isn't spun around" {
  var mesh = samples.bar(4, 1)
  mesh.vertices.extend([point(5.1, 1.3), point(4.7, 2.2)])
  mesh.triangles.push([9, 10, 11])
  mesh.stiffness.push(1e6)
  pins = [0, 1, 8]
  rig = rig_of(mesh, pins)
  targets = [point(0.0, 0.0), point(0.0, 1.0), point(3.5, 1.5)]
  (first, last) =
    (rig.pose(targets, Options { max_iterations: 1 }).vertices, rig.pose(targets).vertices)
  expect ((last[10] - last[9]) - (first[10] - first[9])).length() < 1e-4
}

// The angle of the turn that best fits the points to their targets, by least squares.
fn overall_turn(points: [Point], targets: [Point]) -> F64 {
  var along = 0.0, across = 0.0
  for a in 0..points.size {
    for b in 0..a {
      along += (points[a] - points[b]).dot(targets[a] - targets[b])
      across += (points[a] - points[b]).cross(targets[a] - targets[b])
    }
  }

  across.atan2(along)
}

fn expect_hanging_part_to_follow(seed: u32) {
  var rng = random.new(seed)
  var mesh = samples.ragged_bar(edit rng)
  pins = mesh.random_pins(edit rng)
  (hinge, tip) = (rng.below(mesh.vertices.size), mesh.vertices.size)
  mesh.vertices.extend([point(1.0, 0.0), point(0.0, 1.0)].map(edge => mesh.vertices[hinge] + edge))
  mesh.triangles.push([hinge, tip, tip + 1])
  mesh.stiffness.push(each(1.0, 1e3, 1e8))
  rig = rig_of(mesh, pins)

  // In each frame of a drag, the turn is measured from the rest mesh.
  var before = copy mesh.vertices
  for frame in 0..3 {
    targets = mesh.random_targets(pins, edit rng)
    pose = if frame == 0 { rig.pose(targets) } else { rig.pose_from(before, targets) }
    after = pose.vertices
    angle = overall_turn(pins.map(pin => mesh.vertices[pin]), targets)
    turned = (mesh.vertices[tip] - mesh.vertices[hinge]).rotate(turn_by(angle))
    expect (after[tip] - after[hinge] - turned).length() < 1e-9
    before = after
  }
}

test "a part that hangs by one vertex turns with the overall turn of the pins" (seed: u32) {
  expect_hanging_part_to_follow(seed)
}

test "a hanging part isn't turned by rounding, or by a stiff zone that it hangs from" {
  expect_hanging_part_to_follow(each(81_452, 1_757_215_902, 2925))
}

test "a hanging limb that was bent springs back at once when its pins are taken away" {
  // The limb hangs from a triangle by its vertex 0.
  var mesh = samples.bar(4, 1)
  mesh.vertices.extend([point(-1.0, 0.0), point(-1.0, 1.0)])
  mesh.triangles.push([0, 10, 11])
  mesh.stiffness.push(1.0)
  held = copy mesh.vertices[10..]
  bent = rig_of(mesh, [10, 11, 1, 8]).pose(held + [point(0.0, 1.0), point(3.0, 2.0)])
  freed = rig_of(mesh, [10, 11]).pose_from(bent.vertices, held, Options { max_iterations: 1 })
  expect bent.strain[..8].any(strain => strain > 0.01)
  expect freed.strain[..8].all(strain => strain < 1e-13)

  // It goes on pointing about where it did.
  expect (freed.vertices[8] - bent.vertices[8]).length() < 1.0
}

test "bones turn as quickly beside a hanging part as without it" {
  var mesh = samples.bar(20, 2)
  mesh.stiffness = List.filled_by(80, at => if at / 4 % 4 == 0 { 1.0 } else { 1e6 })
  targets = [point(0.0, 0.0), point(0.0, 2.0), point(16.0, 8.0)]
  plain = rig_of(mesh, [0, 2, 60]).pose(targets)

  mesh.vertices.extend([point(10.0, 3.0), point(11.0, 3.0)])
  mesh.triangles.insert(0, [32, 63, 64])
  mesh.stiffness.insert(0, 1e6)
  pose = rig_of(mesh, [0, 2, 60]).pose(targets, Options { max_iterations: 100 })
  expect pose.is_settled and distance(pose.vertices[..63], plain.vertices) < 0.01
}

test "a part that hangs from an arm isn't turned when the arm bends" {
  var mesh = arm()
  mesh.vertices.extend([point(6.0, 3.0), point(5.0, 3.0)])
  mesh.triangles.push([17, 66, 67])
  mesh.stiffness.push(1.0)
  pose = rig_of(mesh, [shoulder, hand]).pose(hand_at(15.0))
  expect_bent_arm(pose)
  expect (pose.vertices[66] - pose.vertices[17] - point(1.0, 1.0)).length() < 1e-9
}

// Three squares in a row, with a fourth that hangs from (3, 1). Its far corner is at (4, 2).
fn bar_with_flap() -> Sample {
  var mesh = samples.bar(3, 1)
  mesh.vertices.extend([point(4.0, 1.0), point(4.0, 2.0), point(3.0, 2.0)])
  mesh.triangles.extend([[7, 8, 9], [7, 9, 10]])
  mesh.stiffness.grow_by(2, 1.0)
  mesh
}

const flap_hinge = 7
const far_corner = 9

fn after_laps(rig: Rig, start: [Point], laps: Size) -> List<Point> {
  var posed = copy start
  for _ in 0..laps {
    for place in [point(3.0, 1.0), point(2.0, 1.0), point(2.0, 0.0), point(3.0, 0.0)] {
      posed = rig.pose_from(posed, [point(0.0, 0.0), point(0.0, 1.0), place]).vertices
    }
  }

  posed
}

test "a hanging part is back at rest after a pin has gone round a loop" {
  rig = rig_of(bar_with_flap(), [0, 1, 6])
  expect (after_laps(rig, rig.vertices, each(1, 50))[far_corner] - point(4.0, 2.0)).length() < 1e-6
}

test "a swing that a hanging part was given is kept" {
  rig = rig_of(bar_with_flap(), [0, 1, 6])
  var start = copy rig.vertices
  for at in 8..11 {
    start[at] = start[flap_hinge] + (start[at] - start[flap_hinge]).perpendicular()
  }

  expect (after_laps(rig, start, 1)[far_corner] - point(2.0, 2.0)).length() < 1e-6
}

// Hangs up to three triangles from a mesh or from each other, and returns a start that swings them.
fn hang_flaps(edit mesh: Sample, edit rng: Rng) -> List<Point> {
  var start = copy mesh.vertices
  for _ in 0..1 + rng.below(3) {
    (from, first, swing) = (rng.below(start.size), start.size, random_turn(edit rng))
    for edge in [point(1.0, 0.0), point(0.0, 1.0)] {
      mesh.vertices.push(mesh.vertices[from] + edge)
      start.push(start[from] + edge.rotate(swing))
    }

    mesh.triangles.push([from, first, first + 1])
    mesh.stiffness.push(1e8.pow(rng.float()))
  }

  start
}

// Which way each triangle points, from one on.
fn directions(rig: Rig, first: Size, posed: [Point]) -> List<Point> {
  rig.triangles[first..].map(corners => posed[corners[1]] - posed[corners[0]])
}

test "hanging parts point as they did when the pins come back, whatever path they took" (
  seed: u32,
) {
  var rng = random.new(seed)
  var mesh = samples.ragged_bar(edit rng)
  (pins, first_flap) = (mesh.random_pins(edit rng), mesh.triangles.size)
  start = hang_flaps(edit mesh, edit rng)
  rig = rig_of(mesh, pins)
  home = if rng.chance(0.5) {
    pins.map(pin => start[pin])
  } else {
    mesh.random_targets(pins, edit rng)
  }

  before = rig.pose_from(start, home).vertices

  options = Options { max_iterations: 1 + rng.below(30) }
  var posed = copy before
  for _ in 0..1 + rng.below(8) {
    turn = random_turn(edit rng)
    targets = mesh.random_targets(pins, edit rng).map(target => target.rotate(turn))
    posed = rig.pose_from(posed, targets, options).vertices
  }

  // Rounding in a stiff flap's forces strains a soft one that it hangs from, by up to about 1e-8.
  after = rig.pose_from(posed, home, options).vertices
  expect distance(directions(rig, first_flap, after), directions(rig, first_flap, before)) < 1e-6
}

test "pins that have no overall turn don't spin a hanging part when they're dragged together" {
  var mesh = samples.bar(2, 2), rng = random.new(1)
  start = hang_flaps(edit mesh, edit rng)
  pins = [0, 2, 6, 8]
  rig = rig_of(mesh, pins)

  // They're at one point, or a rounding error apart, or no turn fits them as they're a mirror
  // image.
  places = each(
    List.filled(4, point(0.3, 0.7)),
    [point(0.3, 0.7), point(0.1 + 0.2, 0.7), point(0.3, 0.7), point(0.3, 0.1 * 7.0)],
    pins.map(pin => point(-mesh.vertices[pin].x, mesh.vertices[pin].y).rotate(point(0.6, 0.8))),
  )

  var posed = rig.pose_from(start, places).vertices
  before = directions(rig, 8, posed)
  for frame in 1..20 {
    shift = point(0.1, 0.07) * F64(frame * frame)
    posed = rig.pose_from(posed, places.map(place => place + shift)).vertices
    expect distance(directions(rig, 8, posed), before) < 1e-9
  }
}

test "in a hanging part's turn, a grip counts as a pin at its pivot, whether it's set or free" {
  mesh = bar_with_flap()
  rig = grip_rig_of(mesh, [0, 1], [Grip { pivot: point(2.5, 0.0), vertices: [4, 6] }])
  lap = [set_at(2.5, 1.0, 0.5), free_at(2.0, 1.0), free_at(2.2, 0.3), set_at(2.5, 0.0, 0.0)]
  var posed = copy mesh.vertices
  for call in 0..4 * each(1, 50) {
    posed = rig.pose_from(posed, mesh.vertices[..2], [lap[call % 4]]).vertices
    side = posed[8] - posed[flap_hinge]
    if call == 0 { expect (side.y.atan2(side.x) - 0.3547).abs() < 1e-4 }
  }

  expect (posed[far_corner] - point(4.0, 2.0)).length() < 1e-6
}

test "hanging parts come back with the handles, however grips switched between set and free" (
  seed: u32,
) {
  var rng = random.new(seed)
  var mesh = samples.ragged_bar(edit rng)
  ((pins, grips), first_flap) = (mesh.random_handles(edit rng), mesh.triangles.size)
  start = hang_flaps(edit mesh, edit rng)
  rig = grip_rig_of(mesh, pins, grips)
  home = mesh.random_targets(pins, edit rng)
  grip_home = grips.map(grip => samples.random_grip_target(grip, edit rng))
  before = rig.pose_from(start, home, grip_home).vertices

  options = Options { max_iterations: 1 + rng.below(30) }
  var posed = copy before
  for _ in 0..1 + rng.below(8) {
    grip_targets = grips.map(grip => samples.random_grip_target(grip, edit rng))
    posed =
      rig.pose_from(posed, mesh.random_targets(pins, edit rng), grip_targets, options).vertices
  }

  switched = grip_home.map(target => GripTarget {
    ..target,
    angle: if target.angle is none { 1.0 } else { none },
  })

  after = rig.pose_from(posed, home, each(grip_home, switched), options).vertices
  for [a, b, _] in mesh.triangles[first_flap..] {
    expect ((after[b] - after[a]) - (before[b] - before[a])).length() < 1e-6
  }
}

// The bar with its flap, and a grip on two vertices that are both at (3, 0).
fn bar_with_seam() -> GripRig {
  var mesh = bar_with_flap()
  mesh.vertices.push(point(3.0, 0.0))
  mesh.triangles.push([4, 11, 7])
  mesh.stiffness.push(1.0)
  grip_rig_of(mesh, [0, 1], [Grip { pivot: point(4.0, -1.0), vertices: [6, 11] }])
}

test "a hanging part comes back even if a grip's vertices are too close to show its angle" {
  rig = bar_with_seam()
  var posed = copy rig.vertices()
  for target in [
    set_at(3.0, 1.0, 2.0),
    free_at(2.0, 1.0),
    free_at(4.0, 2.0),
    set_at(4.0, -1.0, 0.0),
  ] {
    posed = rig.pose_from(posed, rig.vertices()[..2], [target]).vertices
  }

  expect (posed[far_corner] - point(4.0, 2.0)).length() < 1e-6
}

test "a grip whose vertices are at one point carries on from the side of its pivot they're on" {
  rig = bar_with_seam()
  start = rig.pose(rig.vertices()[..2], [set_at(3.0, 0.0, each(-0.8, 2.4))]).vertices
  pose = rig.pose_from(start, rig.vertices()[..2], [free_at(3.0, 0.0)])
  expect pose.is_settled and pose.vertices[6].y * start[6].y > 1.0
}

// A bar with a stiff half, and a flap that hangs from (4, 2), which a grip on the other half holds.
// The flap has the last two triangles and the last three vertices.
fn wrist(stiffness: F64) -> (Sample, GripRig) {
  mesh = samples.blocks([
    Block { low: (0, 0), high: (2, 2), stiffness },
    Block { low: (2, 0), high: (4, 2) },
    Block { low: (4, 2), high: (5, 3) },
  ])

  held = [3, 4].flat_map(x => [0, 1, 2].map(y => mesh.vertex_at(x, y)))
  pins = [mesh.vertex_at(0, 0), mesh.vertex_at(0, 2)]
  (mesh, grip_rig_of(mesh, pins, [Grip { pivot: point(3.5, 1.0), vertices: held }]))
}

const wrist_targets: List<Point> = [point(0.0, 0.0), point(0.0, 2.0)]

test "twisting a grip in place doesn't bend a flap that hangs from it" {
  (mesh, rig) = wrist(1e4)
  pose = rig.pose(wrist_targets, [set_at(3.5, 1.0, 0.5)])
  expect pose.is_settled and last_energy(pose.energies).is_near(0.5155, 0.001)
  expect (pose.vertices[mesh.vertex_at(5, 3)] - point(4.459, 3.117)).length() < 0.001
  expect pose.strain.last_items(2).all(strain => strain < 1e-6)
}

test "a flap that hangs from a grip comes back after each twist, and keeps its swing" {
  (mesh, rig) = wrist(each(1e4, 1e12))
  lap: List<F64> = each([0.5, 0.0], [0.1, 0.2, 0.3, 0.4, 0.5, 0.4, 0.3, 0.2, 0.1, 0.0])
  (swing, home) = each((point(1.0, 0.0), point(5.0, 3.0)), (point(0.0, 1.0), point(3.0, 3.0)))
  var posed = copy mesh.vertices
  for edit vertex in posed[posed.size - 3..] {
    vertex = point(4.0, 2.0) + (vertex - point(4.0, 2.0)).rotate(swing)
  }

  for _ in 0..50 {
    for angle in lap {
      posed = rig.pose_from(posed, wrist_targets, [set_at(3.5, 1.0, angle)]).vertices
    }

    expect (posed[mesh.vertex_at(5, 3)] - home).length() < 1e-6
  }
}

// A frame may move any of the handles or none, and may twist, set or free any grip.
test "in every frame hanging parts are unstrained, and point as they did if the handles are back" (
  seed: u32,
) {
  var rng = random.new(seed)
  var mesh = samples.ragged_bar(edit rng)
  (first_flap, bone) = (mesh.triangles.size, 1e6.pow(rng.float()))
  for edit stiffness in mesh.stiffness[..first_flap / 2] { stiffness *= bone }

  // The handles are anywhere, or else pin the stiff end and grip the other.
  far_end =
    grip_between(mesh, mesh.vertices[mesh.vertices.size - 1].x.floor(), 9.0, point(3.0, 1.0))
  ends: (List<Int>, List<Grip>) = ([0, 1], [far_end])
  (pins, grips) = each(ends, mesh.random_handles(edit rng))
  var posed = hang_flaps(edit mesh, edit rng)
  (rig, flaps) = (grip_rig_of(mesh, pins, grips), mesh.triangles[first_flap..])
  (home, grip_home) = (pins.map(pin => mesh.vertices[pin]), grips.map(grip => grip.pivot))
  before = flaps.map(([a, b, _]) => posed[b] - posed[a])
  for _ in 0..12 {
    chance_to_move = if rng.chance(0.7) { 0.0 } else { 0.5 }
    targets = home.map(place => maybe_moved(place, chance_to_move, edit rng))
    pivots = grip_home.map(place => maybe_moved(place, chance_to_move, edit rng))
    grip_targets = pivots.map(pivot => {
      GripTarget { pivot, angle: if rng.chance(0.8) { 0.5 * rng.normal() } else { none } }
    })

    options = Options { max_iterations: 1 + rng.below(30) }
    pose = rig.pose_from(posed, targets, grip_targets, options)
    posed = pose.vertices
    expect pose.strain[first_flap..].all(strain => strain < 1e-6)
    if targets == home and pivots == grip_home {
      expect distance(flaps.map(([a, b, _]) => posed[b] - posed[a]), before) < 1e-6
    }
  }
}

fn maybe_moved(place: Point, chance: F64, edit rng: Rng) -> Point {
  if rng.chance(chance) { place + point(rng.normal(), rng.normal()) } else { place }
}
