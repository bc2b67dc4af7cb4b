import random

test "a number is exact at both ends, even where adding the gap would round" {
  (from, to) = each((0.7, -0.3), (1e20, 1.0), (-0.0, 1.0), (1.0, -0.0), (-0.0, 0.0))
  expect number_between(from, to, 0.0).bits() == from.bits()
  expect number_between(from, to, 1.0).bits() == to.bits()
}

test "a number that's the same at both ends doesn't waver" {
  (still, fraction) = (each(0.1, -0.0, 1e-320, F64.max_value()), F64(each(0..=10)) / 10.0)
  expect number_between(still, still, fraction).bits() == still.bits()
}

test "a gap that's too large for an F64 is still crossed at an even pace" {
  expect number_between(-1e308, 1e308, 0.5) == 0.0
  expect number_between(-1e308, 1e308, 0.75).is_near(5e307, 1e293)
}

test "an angle takes the shortest turn, and isn't wrapped" {
  (from, to, halfway) =
    each((0.2, 1.0, 0.6), (3.0, -2.9, pi + 0.05), (-3.0, 2.9, -pi - 0.05), (7.0, 1.0, 4.0 + pi))
  expect angle_between(from, to, 0.5).is_near(halfway, 1e-14)
  expect angle_between(from, to, 0.0) == from and angle_between(from, to, 1.0) == to
}

test "whole turns are skipped, and a tiny one keeps its digits" {
  expect angle_between(-pi, each(pi, -3.0 * pi), 0.5) == -pi
  expect angle_between(0.0, -1e-20, 0.5) == -5e-21
}

test "an exact half turn goes the positive way, and any other the shorter way" {
  from = pi * each(0.0, 0.5, -0.5, 1.0, -1.0, 2.0)
  expect angle_between(from, from + pi * each(1.0, -1.0, 3.0, -3.0), 0.5) == from + pi / 2.0

  sign = each(1.0, -1.0)
  expect shortest_turn(0.0, sign * pi.nextafter(0.0)).sign() == sign
  expect shortest_turn(0.0, sign * pi.nextafter(4.0)).sign() == -sign
}

fn any_angle(edit rng: random.Rng) -> F64 {
  (2.0 * rng.float() - 1.0) * [1.0, 10.0, 1e4, 1e9, 1e17, F64.max_value()][rng.below(6)]
}

test "the turn between angles of any size is at most a half, and leads to the second" (seed: u32) {
  var rng = random.new(seed)
  for _ in 0..100 {
    (from, to) = (any_angle(edit rng), any_angle(edit rng))
    turn = shortest_turn(from, to)
    reached = vec2(from.cos_full_range(), from.sin_full_range()).rotate(element.rotation_by(turn))
    expect -pi < turn <= pi
    expect (reached - vec2(to.cos_full_range(), to.sin_full_range())).length() < 1e-11
  }
}
