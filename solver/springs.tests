import random
import vectors { vec2 }

fn movements(is_fixed: [Bool], springs: [Spring], forces: [Point]) -> List<Point> {
  network = Network.factor(is_fixed, springs) else panic("every node is held")
  var positions = List.filled(forces.size, vec2(0.0, 0.0))
  network.displace(edit positions, forces)
  positions
}

fn chain(strengths: [F64]) -> List<Spring> {
  List.filled_by(strengths.size, at => Spring { from: at, to: at + 1, strength: strengths[at] })
}

test "each spring of a chain stretches by the force over its strength" {
  zero = vec2(0.0, 0.0)
  moved = movements([true, false, false], chain([2.0, 4.0]), [zero, zero, vec2(8.0, -4.0)])
  expect moved[0] == zero
  expect (moved[1] - vec2(4.0, -2.0)).length() < 1e-14
  expect (moved[2] - vec2(6.0, -3.0)).length() < 1e-14
}

test "a weak spring isn't lost beside a very strong one" {
  forces = List.filled(4, vec2(1.0, 0.0))
  moved = movements([true, false, false, false], chain([1.0, 1e30, 1e30]), forces)
  expect moved[1..].all(movement => movement.x.is_near(3.0, 1e-14))
}

test "a network that nothing holds can't be factored" {
  expect Network.factor([false, false, false], chain([1.0, 3.0])) is none
}

test "a network that gives way to some movement can't be factored" {
  expect Network.factor([true, false, false], chain([1.0, -3.0])) is none
}

test "the springs balance the force on each free node, and fixed nodes stay" (seed: u32) {
  var rng = random.new(seed)
  count = 2 + rng.below(40)
  var springs = chain(List.filled(count - 1, 1.0))
  for _ in 0..2 * count {
    (from, to) = (rng.below(count), rng.below(count))
    if from != to {
      springs.push(Spring { from, to, strength: 10.0 * rng.float() })
    }
  }

  is_fixed = List.filled_by(count, node => node == 0 or rng.chance(0.1))
  var forces = List.filled_by(count, _ => vec2(rng.normal(), rng.normal()))
  moved = movements(is_fixed, springs, forces)
  for spring in springs {
    pull = (moved[spring.to] - moved[spring.from]) * spring.strength
    forces[spring.from] += pull
    forces[spring.to] -= pull
  }

  for node in 0..count {
    expect if is_fixed[node] { moved[node].length() == 0.0 } else { forces[node].length() < 1e-11 }
  }
}
