import math { pi }
import random
import ./samples

test "an angle turns the x axis toward the y axis, about the pivot" {
  grip = Grip { pivot: vec2(1.0, 1.0), vertices: [] }
  placement = Placement { pivot: vec2(10.0, 20.0), angle: pi / 2.0 + each(0.0, -2.0, 6.0) * pi }
  expect (placement.carry(grip, vec2(3.0, 1.0)) - vec2(10.0, 22.0)).length() < 1e-13
}

test "a huge angle is a turn like any other" {
  turn = Placement { pivot: vec2(0.0, 0.0), angle: each(1e16, -1e300, F64.max_value()) }.turn()
  expect turn.length().is_near(1.0, 1e-15)
}

test "a grip is found where it was put, and exactly so at rest" (seed: u32) {
  var rng = random.new(seed)
  rest = samples.ragged_bar(edit rng).vertices
  grip = Grip { pivot: vec2(rng.normal(), rng.normal()) * 5.0, vertices: [3, 0] }
  at_rest = Placement { pivot: grip.pivot, angle: 0.0 }
  expect rest.map(vertex => at_rest.carry(grip, vertex)) == rest
  expect Placement.of(grip, rest, rest, target: each(grip.pivot, vec2(9.0, 9.0))) == at_rest

  put = Placement { pivot: vec2(rng.normal(), rng.normal()), angle: 6.0 * rng.float() - 3.0 }
  shape = rest.map(vertex => put.carry(grip, vertex))
  expect Placement.of(grip, rest, shape, target: put.pivot).pivot == put.pivot
  found = Placement.of(grip, rest, shape, target: each(put.pivot, grip.pivot))
  expect (found.pivot - put.pivot).length() < 1e-12 and (found.angle - put.angle).abs() < 1e-13
}
