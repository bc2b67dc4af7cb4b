fn gradient_at(point: [F64]) -> List<F64> { [point[0] - 3.0, 0.001 * (point[1] + 5.0)] }

test "a history's proposals cross a long, shallow valley in a few steps" {
  var history = History.new(), point: List<F64> = [0.0, 0.0]
  for _ in 0..12 {
    before = gradient_at(point)
    step = history.propose(before, slopes => copy slopes)
    add_multiple(edit point, step, 1.0)
    history.record(step, before, gradient_at(point))
  }

  expect point[0].is_near(3.0, 1e-6) and point[1].is_near(-5.0, 1e-6)
}

test "a step over a hilltop isn't learned from" {
  var history = History.new()
  history.record([1.0], [2.0], [1.0])
  expect history.propose([4.0], slopes => copy slopes) == [-4.0]
}
