// In-betweens of a rig that has only pins.

import puppet { InBetweenError, Options, Point, Pose, Rig, point }
import random
import ../solver/samples
import ./helpers { expect_true_report, joined, rig_of }

// Its vertices are (0, 0), (0, 1), (1, 0) and (1, 1).
const square = samples.bar(1, 1)

// All four corners are pinned, and the right two move from rest to `x`.
fn stretched_toward(x: F64, fraction: F64) -> Pose {
  rig = rig_of(square, [0, 1, 2, 3])
  second = rig.pose([point(0.0, 0.0), point(0.0, 1.0), point(x, 0.0), point(x, 1.0)])
  rig.in_between(rig.pose(square.vertices), second, fraction)
}

fn expect_report(pose: Pose, strain: F64, energy: F64, flipped: [Int] = []) {
  expect pose.strain.size == 2 and pose.strain.all(each => each.is_near(strain, 0.001))
  expect pose.energies is [only] and only.is_near(energy, 0.001)
  expect pose.flipped == flipped and not pose.is_settled
}

test "a square that's stretched has a share of the strain" {
  pose = stretched_toward(2.0, 0.25)
  expect pose.vertices[3] == point(1.25, 1.0)
  expect_report(pose, strain: 0.25, energy: 0.0625)
}

test "a square that's turned over flips only once it's past flat" {
  expect_report(stretched_toward(-1.0, 0.25), strain: 0.5, energy: 0.25)
  expect_report(stretched_toward(-1.0, 0.5), strain: 1.0, energy: 1.0)
  expect_report(stretched_toward(-1.0, 0.75), strain: 1.5, energy: 2.25, flipped: [0, 1])
}

test "a square that turns cuts the corner, and is strained though neither pose is" {
  rig = rig_of(square, [0, 2])
  first = rig.pose([point(0.0, 0.0), point(1.0, 0.0)])
  second = rig.pose([point(0.0, 0.0), point(0.0, 1.0)])
  expect (first.strain + second.strain).all(strain => strain < 1e-9)

  pose = rig.in_between(first, second, 0.5)
  expect (pose.vertices[3] - point(0.0, 1.0)).length() < 0.001
  expect_report(pose, strain: 0.4142, energy: 0.1716)
}

test "a square with one pin slides, from exactly the first pose to exactly the second" {
  rig = rig_of(square, [0])
  (first, second) = (rig.pose([point(0.1, 0.7)]), rig.pose([point(5.3, -0.3)]))
  expect rig.in_between(first, second, 0.0) == Pose { ..first, is_settled: false }
  expect rig.in_between(first, second, 1.0) == Pose { ..second, is_settled: false }

  pose = rig.in_between(first, second, 0.5)
  expect (pose.vertices[3] - point(3.7, 1.2)).length() < 0.001
  expect pose.energies == [0.0] and not pose.is_settled
}

test "between unsettled poses of several pieces, vertices go straight and the report is true" (
  seed: u32,
) {
  var rng = random.new(seed)
  (one, other) = (samples.ragged_bar(edit rng), samples.ragged_bar(edit rng))
  pins = one.random_pins(edit rng) + other.random_pins(edit rng).map(pin => one.vertices.size + pin)

  // The last piece has no pins.
  mesh = joined(joined(one, other), square)
  (rig, options) = (rig_of(mesh, pins), Options { max_iterations: 1 + rng.below(3) })
  first = rig.pose(mesh.random_targets(pins, edit rng), options)
  second = rig.pose(mesh.random_targets(pins, edit rng), options)

  fraction = rng.float()
  pose = rig.in_between(first, second, fraction)
  for at, vertex in pose.vertices {
    expected = first.vertices[at] * (1.0 - fraction) + second.vertices[at] * fraction
    expect (vertex - expected).length() < 1e-12
  }

  expect pose.vertices.last_items(4) == square.vertices
  expect pose.energies.size == 1 and not pose.is_settled
  expect_true_report(mesh, pose)

  for (end, given) in [(0.0, first), (1.0, second)] {
    own = Pose { ..given, energies: given.energies.last_items(1), is_settled: false }
    expect rig.in_between(first, second, end) == own
  }
}

fn with_vertices(vertices: [Point]) -> Pose {
  Pose { vertices, strain: [], flipped: [], energies: [], is_settled: true }
}

test "an in-between reads only the two poses' vertices" {
  bare = with_vertices(square.vertices)
  expect_report(rig_of(square, [0, 3]).in_between(bare, bare, 0.5), strain: 0.0, energy: 0.0)
}

test "an in-between's fraction has to be from 0 to 1" {
  fraction = each(-0.01, 1.01, -1e-320, 1.0.nextafter(2.0), F64.nan(), F64.infinity())
  expect stretched_toward(2.0, fraction) fails InBetweenError.bad_fraction
  expect stretched_toward(2.0, -0.0).vertices == square.vertices
}

test "a bad pose is refused and named, even at the other's end" {
  (rig, good, fraction) = (rig_of(square, [0]), with_vertices(square.vertices), each(0.0, 0.5, 1.0))
  miscounted = with_vertices(List.filled(each(0, 3, 5), point(0.0, 0.0)))
  expect rig.in_between(miscounted, good, fraction) fails :wrong_vertex_count(:first)
  expect rig.in_between(good, miscounted, fraction) fails :wrong_vertex_count(:second)

  var broken = copy good
  broken.vertices[2] = each(point(F64.nan(), 0.0), point(0.0, -F64.infinity()))
  expect rig.in_between(broken, good, fraction) fails :vertex_not_finite(:first, 2)
  expect rig.in_between(good, broken, fraction) fails :vertex_not_finite(:second, 2)

  // The first fault is the one that's reported.
  expect rig.in_between(broken, miscounted, fraction) fails :vertex_not_finite(:first, 2)
  expect rig.in_between(broken, miscounted, 2.0) fails :bad_fraction
}

test "an in-between's error says which pose is wrong" {
  expect "{InBetweenError.wrong_vertex_count(:first)}".starts_with("the first pose ")
  expect "{InBetweenError.vertex_not_finite(:second, 7)}"
    == "vertex 7 of the second pose isn't finite"
}

test "an in-between whose energy is too large for an F64 is refused, though its ends aren't" {
  // Halfway through a half turn, the square has shrunk to a point.
  rig = Rig.new(square.vertices, square.triangles, [1.5e308, 1.5e308], [0, 1, 2, 3])
  (first, second) = (rig.pose(square.vertices), rig.pose(square.vertices.map(vertex => -vertex)))
  expect rig.in_between(first, second, 0.1) succeeds
  expect rig.in_between(first, second, 0.5) fails InBetweenError.overflow
}
