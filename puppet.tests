const corners: List<Point> = [point(0.0, 0.0), point(1.0, 0.0), point(0.0, 1.0)]

fn wedge(size: F64 = 1.0, stiffness: F64 = 1.0, pins: [Int] = [0, 1]) -> Rig {
  Rig.new(corners.map(corner => corner * size), [[0, 1, 2]], [stiffness], pins)
}

test "a rig keeps the mesh as it was given" {
  rig = Rig.new(corners, [[2, 1, 0]], [1.0], [2, 0])
  expect rig.vertices == corners and rig.triangles == [[2, 1, 0]] and rig.pins == [2, 0]
}

test "a bad mesh is refused, with the number of what's wrong" {
  expect Rig.new(corners, [[0, 1, 2]], [], []) fails :wrong_stiffness_count
  expect Rig.new(corners + [point(0.0, F64.nan())], [], [], []) fails :vertex_not_finite(3)
  expect Rig.new(corners, [[0, 1, 2], [0, 1, 3]], [1.0, 1.0], []) fails :unknown_corner(1)
  expect Rig.new(corners, [[-1, 1, 2]], [1.0], []) fails :unknown_corner(0)
  expect Rig.new(corners, [[0, 1, 1]], [1.0], []) fails :flat_triangle(0)
  expect Rig.new(corners + [point(0.3, 0.7)], [[1, 3, 2]], [1.0], []) fails :flat_triangle(0)
}

test "a stiffness has to be finite and over 0" {
  expect wedge(stiffness: each(0.0, -1.0, F64.nan(), F64.infinity())) fails :bad_stiffness(0)
}

test "a pin has to be a vertex, and can't be repeated" {
  expect wedge(pins: [0, 3]) fails :unknown_pin(3)
  expect wedge(pins: [-1]) fails :unknown_pin(-1)
  expect wedge(pins: [2, 1, 2]) fails :repeated_pin(2)
}

test "numbers that an F64 can't work with are refused" {
  expect wedge(size: each(1e200, 1e-160)) fails :triangle_out_of_range(0)
  thin = [point(0.0, 0.0), point(1.0, 0.0), point(0.0, 1e-6)]
  expect Rig.new(thin, [[0, 1, 2]], [1e308], [0, 1]) fails :unsolvable_piece(0)
}

expect "{SetupError.repeated_pin(4)}" == "vertex 4 is pinned twice"
