// Grips, as a caller sees them.

import puppet { Grip, GripError, GripRig, Point, SetupError, point }
import ../solver/samples { Sample }
import ./helpers { grip_rig_of, joined }

// The unit squares from (0, 0) to (10, 2), with a grip on the six vertices at each end.
const bar = samples.bar(10, 2)
const left = Grip { pivot: point(0.5, 1.0), vertices: [0, 1, 2, 3, 4, 5] }
const right = Grip { pivot: point(9.5, 1.0), vertices: [27, 28, 29, 30, 31, 32] }

test "a rig keeps its grips as they were given" {
  rig = grip_rig_of(bar, [16], [right, left])
  expect rig.grips() == [right, left] and rig.pins() == [16]
  expect rig.vertices() == bar.vertices and rig.triangles() == bar.triangles
}

fn beside_left(vertices: [Int], pivot: Point = point(5.0, 1.0)) -> GripRig {
  grip_rig_of(joined(bar, samples.bar(1, 1)), [16], [left, Grip { pivot, vertices }])
}

test "a bad grip is refused, with its number" {
  expect beside_left([30, 31]) succeeds
  expect beside_left(List.filled(each(0, 1), 30)) fails GripError.too_few_vertices(1)
  expect beside_left([30, -1]) fails GripError.unknown_vertex(1, -1)
  expect beside_left([30, 31, 30]) fails GripError.held_twice(1, 30)
  expect beside_left([30, 5]) fails GripError.held_twice(1, 5)
  expect beside_left([30, 16]) fails GripError.held_and_pinned(1, 16)
  expect beside_left([30, 31, 33]) fails GripError.several_pieces(1)

  pivot = each(point(F64.nan(), 0.0), point(0.0, F64.infinity()))
  expect beside_left([30, 31], pivot) fails GripError.pivot_not_finite(1)

  past_the_end = Grip { ..right, vertices: [32, 33] }
  expect grip_rig_of(bar, [], [past_the_end]) fails GripError.unknown_vertex(0, 33)
}

test "each error about a grip names it, and any vertex" {
  of_grip: GripError = each(:pivot_not_finite(7), :too_few_vertices(7), :several_pieces(7))
  of_vertex: GripError = each(:unknown_vertex(7, 3), :held_twice(7, 3), :held_and_pinned(7, 3))
  expect "{of_grip}".contains("grip 7 ") and "{of_vertex}".contains("grip 7 holds vertex 3,")
}

test "a bad mesh is refused with grips too, which count toward making a piece bend" {
  expect grip_rig_of(bar, [16, 16], [left]) fails SetupError.repeated_pin(16)

  var mesh = copy bar
  mesh.stiffness[20] = 1e13
  expect grip_rig_of(mesh, [], [left]) succeeds
  expect grip_rig_of(mesh, [16], [left]) fails SetupError.too_stiff(20)
  expect grip_rig_of(mesh, [], [left, right]) fails SetupError.too_stiff(20)
}
