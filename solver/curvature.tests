import random

// The function has one of these second derivatives along each axis.
fn search(curvatures: [F64], push: [F64]) -> Outcome {
  follow(
    push,
    negligible: 1e-20,
    max_steps: 100,
    direction => List.filled_by(direction.size, at => curvatures[at] * direction[at]),
    left => copy left,
  )
}

test "a bowl has no way down, and the movement that's found balances the push" {
  :balanced(movement) = search([1.0, 0.1, 1e-6], [1.0, -2.0, 3.0]) else panic("it's a bowl")
  expect movement.map(step => step.round_to(3)) == [1.0, -20.0, 3e6]
}

test "even a faint downward curve is found, and each is followed the way that it's pushed" (
  seed: u32,
) {
  var rng = random.new(seed)
  downward = List.filled_by(1 + rng.below(3), _ => -(1e-6.pow(rng.float())))
  curvatures = downward + List.filled_by(10, _ => 1e-3.pow(rng.float()))
  push = curvatures.map(_ => (if rng.chance(0.5) { 1.0 } else { -1.0 }) * 1e-6.pow(rng.float()))
  :downward(way) = search(curvatures, push) else panic("there's a way down")
  expect math.sum_of_pairs(curvatures, way, (curvature, step) => curvature * step * step) <= 0.0
  for at in 0..downward.size { expect way[at] * push[at] > 0.0 }
}
