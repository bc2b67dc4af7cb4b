// The everyday rules of posing with pins, as a caller sees them.

import puppet { Options, Point, Rig, point }
import random
import ../solver/samples { Sample, distance }
import ../solver/textbook
import ./helpers { expect_true_report, joined, last_energy, rig_of }

fn expect_sound_iterations(seed: u32) {
  var rng = random.new(seed)
  mesh = samples.ragged_bar(edit rng)
  pins = mesh.random_pins(edit rng)
  targets = mesh.random_targets(pins, edit rng)
  rig = rig_of(mesh, pins)
  var earlier = F64.infinity()
  for limit in 1..=12 {
    pose = rig.pose(targets, Options { max_iterations: limit })
    expect pins.map(pin => pose.vertices[pin]) == targets
    expect pose.energies.size == limit or (pose.is_settled and pose.energies.size < limit)
    expect_true_report(mesh, pose)
    energy = textbook.energy(mesh, pose.vertices)
    expect energy <= earlier + textbook.rounding(earlier)
    earlier = energy
  }
}

test "after each iteration the pins are on target, the report is true, and energy hasn't risen" (
  seed: u32,
) {
  expect_sound_iterations(seed)
}

test "each iteration of a nearly rigid pose has a true report, and doesn't raise the energy" {
  expect_sound_iterations(4196)
}

test "pieces stay, follow or bend, each as if it were alone" (seed: u32) {
  var rng = random.new(seed)
  options = Options { max_iterations: 20 }
  var mesh = Sample { vertices: [], triangles: [], stiffness: [] }
  var handles = List<(Int, Point)>(), expected = List<Point>()
  for _ in 0..5 {
    piece = samples.ragged_bar(edit rng)
    pins = copy piece.random_pins(edit rng).first_items(rng.below(4))
    targets = piece.random_targets(pins, edit rng)
    for at, pin in pins { handles.push((mesh.vertices.size + pin, targets[at])) }
    var alone = match pins {
      [] => piece.vertices
      [pin] => piece.vertices.map(vertex => vertex + (targets[0] - piece.vertices[pin]))
      else => rig_of(piece, pins).pose(targets, options).vertices
    }

    for at, pin in pins { alone[pin] = targets[at] }
    expected.append(alone)
    mesh = joined(mesh, piece)
  }

  rig = rig_of(mesh, handles.map(handle => handle.0))
  expect rig.pose(handles.map(handle => handle.1), options).vertices == expected
}

test "pins that haven't moved leave the mesh exactly as it was" (seed: u32) {
  var rng = random.new(seed)
  mesh = samples.ragged_bar(edit rng)
  pins = mesh.random_pins(edit rng)
  pose = rig_of(mesh, pins).pose(pins.map(pin => mesh.vertices[pin]))
  expect pose.vertices == mesh.vertices and pose.strain.all(strain => strain == 0.0)
  expect pose.energies == [0.0] and pose.is_settled
}

test "a half turn of the pins turns the whole shape" {
  mesh = samples.bar(6, 2)
  turned = mesh.vertices.map(vertex => point(1.0, 1.0) - vertex)
  pose = rig_of(mesh, [1, 19]).pose([turned[1], turned[19]])
  expect distance(pose.vertices, turned) < 1e-13 and pose.flipped.is_empty() and pose.is_settled
}

test "a stiff zone leaves the stretching to a soft one" {
  var mesh = samples.bar(2, 1)
  mesh.stiffness = [3.0, 3.0, 1.0, 1.0]
  targets = [point(0.0, 0.0), point(0.0, 1.0), point(2.4, 0.0), point(2.4, 1.0)]
  pose = rig_of(mesh, [0, 1, 4, 5]).pose(targets)
  expect distance(pose.vertices[2..4], [point(1.1, 0.0), point(1.1, 1.0)]) < 1e-14
  expect pose.strain.map(strain => strain.round_to(9)) == [0.1, 0.1, 0.3, 0.3]
}

test "a triangle that's listed three times is three times as stiff" {
  var mesh = samples.bar(2, 1)
  mesh.triangles = mesh.triangles[..2] + mesh.triangles[..2] + mesh.triangles
  mesh.stiffness = List.filled(8, 1.0)
  targets = [point(0.0, 0.0), point(0.0, 1.0), point(2.4, 0.0), point(2.4, 1.0)]
  pose = rig_of(mesh, [0, 1, 4, 5]).pose(targets)
  expect pose.is_settled and (pose.vertices[2] - point(1.1, 0.0)).length() < 1e-9
  expect pose.strain[..6].all(strain => strain.is_near(0.1, 1e-9))
  expect pose.strain[6..].all(strain => strain.is_near(0.3, 1e-9))
  expect last_energy(pose.energies).is_near(0.12, 1e-9)
}

test "a bar bends alike whether y points up or down, and from rest or from the rest mesh" {
  var mesh = samples.bar(8, 1)
  up = each(1.0, -1.0)
  for edit vertex in mesh.vertices { vertex.y *= up }
  (rig, targets) = (rig_of(mesh, [0, 1, 16]), mesh.vertices[..2] + [point(6.0, 4.0 * up)])
  pose = rig.pose(targets)
  expect pose.is_settled and (pose.vertices[8] - point(3.889, 0.711 * up)).length() < 0.001
  expect pose.flipped.is_empty() and last_energy(pose.energies).is_near(0.1242, 1e-4)
  expect rig.pose_from(mesh.vertices, targets) == pose
}

test "pins can all be dragged to one point" {
  mesh = samples.bar(4, 1)
  pose = rig_of(mesh, [0, 4, 9]).pose(List.filled(3, point(2.0, 2.0)))
  expect_true_report(mesh, pose)
}

test "a mesh may be empty, or have vertices that no triangle uses" {
  expect Rig.new([], [], [], []).pose([]).vertices.is_empty()
  loose = Rig.new([point(1.0, 2.0), point(1e9, 4.0)], [], [], [1])
  expect loose.pose([point(0.1, 0.2)]).vertices == [point(1.0, 2.0), point(0.1, 0.2)]
}

test "bad targets are refused" {
  rig = rig_of(samples.bar(2, 1), [0, 5])
  origin = point(0.0, 0.0)
  expect rig.pose(List.filled(each(0, 1, 3), origin)) fails :wrong_target_count
  expect rig.pose([origin, point(each(F64.nan(), F64.infinity()), 0.0)]) fails :target_not_finite(1)
  expect rig.pose([origin, point(each(1e200, F64.max_value()), 0.0)]) fails :overflow
}

test "carrying on from a pose never raises its energy" (seed: u32) {
  var rng = random.new(seed)
  mesh = samples.ragged_bar(edit rng)
  pins = mesh.random_pins(edit rng)
  targets = mesh.random_targets(pins, edit rng)
  rig = rig_of(mesh, pins)
  earlier = rig.pose(targets, Options { max_iterations: 3 }).vertices
  later = rig.pose_from(earlier, targets, Options { max_iterations: 1 }).vertices
  expect pins.map(pin => later[pin]) == targets
  energy = textbook.energy(mesh, earlier)
  expect textbook.energy(mesh, later) <= energy + textbook.rounding(energy)
}

test "a piece with one pin or none ignores the start" {
  mesh = joined(samples.bar(1, 1), samples.bar(1, 1))
  rig = rig_of(mesh, [5])
  start = mesh.vertices.map(vertex => vertex.perpendicular() * 3.0)
  expect rig.pose_from(start, [point(7.0, 7.0)]) == rig.pose([point(7.0, 7.0)])
}

test "if no piece bends, there's one energy of 0, and the pose is settled" {
  pins: List<Int> = each([], [1], [1, 5])
  rig = rig_of(joined(samples.bar(1, 1), samples.bar(1, 1)), pins)
  pose = rig.pose(pins.map(_ => point(0.1, 7.0)))
  expect pose.energies == [0.0] and pose.is_settled
}

test "a bad start is refused" {
  var mesh = samples.bar(1, 1)
  rig = rig_of(mesh, [])
  expect rig.pose_from(mesh.vertices[1..], []) fails :wrong_start_count
  expect rig.pose_from(mesh.vertices + mesh.vertices, []) fails :wrong_start_count
  mesh.vertices[2].y = F64.nan()
  expect rig.pose_from(mesh.vertices, []) fails :start_not_finite(2)
}

test "a long limb settles in a few hundred iterations, where the textbook's method stays" {
  mesh = samples.bar(40, 1)
  pins = [0, 1, 80]
  targets = [point(0.0, 0.0), point(0.0, 1.0), point(30.0, 20.0)]
  pose = rig_of(mesh, pins).pose(targets, Options { max_iterations: 300 })
  expect pose.is_settled and pose.flipped.is_empty()
  expect distance(pose.vertices, textbook.iterate(mesh, pins, targets, pose.vertices)) < 1e-4
}

test "parts that share one vertex swing around it without strain" {
  vertices = [point(0.0, 0.0), point(1.0, 1.0), point(2.0, 0.0), point(3.0, 1.0), point(4.0, 0.0)]
  rig = Rig.new(vertices, [[0, 1, 2], [2, 3, 4]], [1.0, 1.0], [0, 1, 4])
  pose = rig.pose([vertices[0], vertices[1], point(2.0, -2.0)])
  expect pose.is_settled and (pose.vertices[3] - point(3.0, -1.0)).length() < 1e-9
}

test "a limb with several bones bends at its joints, and settles as soon however stiff they are" {
  bone = each(1e2, 1e4, 1e6, 1e9)
  var mesh = samples.bar(20, 2)
  mesh.stiffness = List.filled_by(80, at => if at / 4 % 4 == 0 { 1.0 } else { bone })
  targets = [point(0.0, 0.0), point(0.0, 2.0), point(16.0, 8.0)]
  pose = rig_of(mesh, [0, 2, 60]).pose(targets, Options { max_iterations: 100 })
  expect pose.is_settled and pose.flipped.is_empty()
  for at, strain in pose.strain { expect strain * mesh.stiffness[at] < 2.0 }

  // Bones this stiff all hold nearly the same pose, so one that had stopped early would stand out.
  mesh.stiffness = mesh.stiffness.map(stiffness => min(stiffness, 100.0))
  expect distance(pose.vertices, rig_of(mesh, [0, 2, 60]).pose(targets).vertices) < 0.1
}

test "a soft limb finishes bending, even if a stretched stiff zone holds nearly all the energy" {
  var mesh = samples.bar(30, 1)
  for at in 0..4 { mesh.stiffness[at] = 1e6 }
  rig = rig_of(mesh, [0, 1, 4, 5, 60])
  targets = [point(0.0, 0.0), point(0.0, 1.0), point(3.0, 0.0), point(3.0, 1.0), point(24.0, 12.0)]
  pose = rig.pose(targets)
  finished = rig.pose_from(pose.vertices, targets, Options { tolerance: 0.0 })
  expect pose.is_settled and distance(pose.vertices, finished.vertices) < 0.01
}

test "triangles that are dragged exactly backward aren't mistaken for settled" {
  mesh = samples.bar(12, 1)
  pins = [0, 1, 20, 21, 24, 25]
  targets = [0.0, 10.0, 4.0].flat_map(x => [point(x, 0.0), point(x, 1.0)])
  pose = rig_of(mesh, pins).pose(targets)
  expect pose.is_settled
  expect distance(pose.vertices, textbook.iterate(mesh, pins, targets, pose.vertices)) < 1e-3
}

test "pins that are all at one point carry the shape along, and don't spin it" {
  mesh = samples.bar(8, 2)
  rig = rig_of(mesh, [0, 14, 24])
  start = rig.pose(List.filled(3, point(0.0, 0.0)), Options { tolerance: 0.0 }).vertices
  var pose = copy start
  for frame in 1..10 {
    place = point(0.1, 0.07) * F64(frame)
    pose = rig.pose_from(pose, List.filled(3, place)).vertices
    expect distance(pose, start.map(vertex => vertex + place)) < 1e-3
  }
}

test "moving all the targets by the same amount just moves the pose, even if some coincide" (
  seed: u32,
) {
  var rng = random.new(seed)
  mesh = samples.ragged_bar(edit rng)
  pins = rng.sample(
    List.filled_by(mesh.vertices.size, at => at),
    min(2 + rng.below(9), mesh.vertices.size),
  )
  places = mesh.random_targets(pins, edit rng)
  count = each(1, 1 + rng.below(places.size))
  targets = List.filled_by(pins.size, at => places[at % count])
  (rig, once) = (rig_of(mesh, pins), Options { max_iterations: 1 })
  start = rig.pose(targets).vertices
  shift = point(rng.normal(), rng.normal())
  moved = rig.pose_from(start, targets.map(target => target + shift), once).vertices
  expected = textbook.iterate(mesh, pins, targets, start).map(vertex => vertex + shift)

  // An iteration isn't kept if its gain is lost in rounding, which allows about 1e-7.
  expect distance(moved, expected) < 1e-5
}

test "a stiff part on a joint that nothing resists isn't spun around, and doesn't hold up a limb" {
  // Its two vertices are at one place, so it swings freely though it doesn't hang by one vertex.
  var mesh = samples.bar(20, 1)
  mesh.vertices.extend([point(0.0, 0.0), point(-1.0, 0.3), point(-1.0, -1.0), point(0.2, -1.0)])
  mesh.triangles.extend([[0, 43, 44], [43, 44, 45], [42, 44, 45]])
  mesh.stiffness.grow_by(3, each(1e3, 1e6, 1e9))
  targets = [point(0.0, 0.0), point(0.0, 0.0), point(0.0, 1.0), point(15.0, 10.0)]
  rig = rig_of(mesh, [0, 42, 1, 40])
  first = rig.pose(targets, Options { max_iterations: 1 })
  pose = rig.pose(targets, Options { max_iterations: 200 })

  // Every angle has the same energy, so rounding does turn the stiffest part by about a degree.
  expect pose.is_settled and distance(pose.vertices[42..], first.vertices[42..]) < 0.1
}
