test "a number is exact at both ends, even where adding the gap would round" {
  (from, to) = each((0.7, -0.3), (1e20, 1.0), (-0.0, 1.0), (1.0, -0.0), (-0.0, 0.0))
  expect number_between(from, to, 0.0).bits() == from.bits()
  expect number_between(from, to, 1.0).bits() == to.bits()
}

test "a number that's the same at both ends doesn't waver" {
  (still, fraction) = (each(0.1, -0.0, 1e-320, F64.max_value()), F64(each(0..=10)) / 10.0)
  expect number_between(still, still, fraction).bits() == still.bits()
}

test "a gap that's too large for an F64 is still crossed at an even pace" {
  expect number_between(-1e308, 1e308, 0.5) == 0.0
  expect number_between(-1e308, 1e308, 0.75).is_near(5e307, 1e293)
}
