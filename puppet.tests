const corners: List<Point> = [point(0.0, 0.0), point(1.0, 0.0), point(0.0, 1.0)]

fn wedge(size: F64 = 1.0, stiffness: F64 = 1.0, pins: [Int] = [0, 1]) -> Rig {
  Rig.new(corners.map(corner => corner * size), [[0, 1, 2]], [stiffness], pins)
}

test "a rig keeps the mesh as it was given" {
  rig = Rig.new(corners, [[2, 1, 0]], [1.0], [2, 0])
  expect rig.vertices == corners and rig.triangles == [[2, 1, 0]] and rig.pins == [2, 0]
}

test "a bad mesh is refused, with the number of what's wrong" {
  expect Rig.new(
    corners,
    [[0, 1, 2]],
    List.filled(each(0, 2), 1.0),
    [],
  ) fails :wrong_stiffness_count
  expect Rig.new(corners + [point(0.0, F64.nan())], [], [], []) fails :vertex_not_finite(3)
  expect Rig.new(corners, [[0, 1, 2], [0, 1, 3]], [1.0, 1.0], []) fails :unknown_corner(1)
  expect Rig.new(corners, [[-1, 1, 2]], [1.0], []) fails :unknown_corner(0)
  expect Rig.new(corners, [[0, 1, 1]], [1.0], []) fails :flat_triangle(0)
  expect Rig.new(corners + [point(0.3, 0.7)], [[1, 3, 2]], [1.0], []) fails :flat_triangle(0)
}

test "a mesh with several faults is refused for its counts, then vertices, pins and triangles" {
  (broken, flat) = (corners + [point(F64.nan(), 0.0)], [[0, 1, 1]])
  expect Rig.new(broken, flat, [], [9]) fails :wrong_stiffness_count
  expect Rig.new(broken, flat, [0.0], [9]) fails :vertex_not_finite(3)
  expect Rig.new(corners, flat, [0.0], [9]) fails :unknown_pin(9)
  expect Rig.new(corners, flat, [0.0], [0]) fails :bad_stiffness(0)
  expect Rig.new(corners, flat, [1.0], [0]) fails :flat_triangle(0)
}

test "a stiffness has to be finite and over 0" {
  expect wedge(stiffness: each(0.0, -1.0, F64.nan(), F64.infinity())) fails :bad_stiffness(0)
}

test "a pin has to be a vertex, and can't be repeated" {
  expect wedge(pins: [0, 3]) fails :unknown_pin(3)
  expect wedge(pins: [-1]) fails :unknown_pin(-1)
  expect wedge(pins: [2, 1, 2]) fails :repeated_pin(2)
}

test "a triangle is flat if its height is at most 1e-7 of its longest side, whichever that is" {
  size = each(1e-100, 1.0, 1e100)
  triangle = each([0, 1, 2], [1, 2, 0], [2, 0, 1], [2, 1, 0])
  (height, is_flat) = each((0.999e-7, true), (1.001e-7, false))
  sliver = [point(0.0, 0.0), point(1.0, 0.0), point(0.5, height)].map(corner => corner * size)
  if is_flat {
    expect Rig.new(sliver, [triangle], [1.0], [0, 1]) fails :flat_triangle(0)
  } else {
    expect Rig.new(sliver, [triangle], [1.0], [0, 1]) succeeds
  }
}

test "a triangle exactly at the limit is flat" {
  sliver = [point(0.0, 0.0), point(1.0, 0.0), point(0.5, 1e-7)]
  expect Rig.new(sliver, [[0, 1, 2]], [1.0], []) fails :flat_triangle(0)
}

test "area times stiffness may be any normal F64, and nothing else" {
  // At this size the area is 2.
  (least, most) = (F64.smallest_normal() / 2.0, F64.max_value() / 2.0)
  expect wedge(2.0, each(least, most), pins: []) succeeds
  expect wedge(2.0, each(least * 0.999, most * 1.001), pins: []) fails :triangle_out_of_range(0)
}

test "stiffness ratios are limited to 1e12, but only within a piece that bends" {
  vertices = corners + corners + [point(1.0, 1.0)]
  triangles = [[0, 1, 2], [3, 4, 5], [4, 5, 6]]
  expect Rig.new(vertices, triangles, [1e-30, 2e12, 2.0], [0, 1, 3, 4]) succeeds
  expect Rig.new(vertices, triangles, [1.0, 2.001e12, 2.0], [3, 4]) fails :too_stiff(1)
  expect Rig.new(vertices, triangles, [1.0, 1e-30, 1.0], [3, 4]) fails :too_stiff(2)
  expect Rig.new(vertices, triangles, [1.0, 1e-30, 1.0], [0, 1, 3]) succeeds
}

test "an error gives the mesh's own numbers, and not those within a piece" {
  vertices = corners + [point(0.0, 0.0), point(1.0, 0.0), point(0.0, 1e-6)]
  triangles = [[0, 1, 2], [3, 4, 5]]
  expect Rig.new(vertices, triangles, [1.0, 0.0], []) fails :bad_stiffness(1)
  expect Rig.new(vertices, triangles, [1.0, 1e-305], []) fails :triangle_out_of_range(1)
  expect Rig.new(vertices, [[0, 1, 2], [0, 1, 3]], [1.0, 1.0], []) fails :flat_triangle(1)
  expect Rig.new(vertices, triangles, [1.0, 1e308], [3, 4]) fails :unsolvable_piece(3)
}

test "numbers that an F64 can't work with are refused" {
  expect wedge(size: each(1e200, 1e-160)) fails :triangle_out_of_range(0)
  thin = [point(0.0, 0.0), point(1.0, 0.0), point(0.0, 1e-6)]
  expect Rig.new(thin, [[0, 1, 2]], [1e308], [0, 1]) fails :unsolvable_piece(0)
}

expect "{SetupError.repeated_pin(4)}" == "vertex 4 is pinned twice"

test "each error's message names what its number counts" {
  of_vertex: SetupError =
    each(:vertex_not_finite(7), :unknown_pin(7), :repeated_pin(7), :unsolvable_piece(7))
  of_triangle: SetupError = each(
    :unknown_corner(7),
    :bad_stiffness(7),
    :flat_triangle(7),
    :triangle_out_of_range(7),
    :too_stiff(7),
  )
  expect "{of_vertex}".contains("vertex 7 ") and "{of_triangle}".contains("triangle 7 ")
  expect "{PoseError.target_not_finite(7)}".contains("target 7 ")
  expect "{PoseError.start_not_finite(7)}".contains("vertex 7 ")
}

test "a triangle that's too small or large to measure is out of range, whatever its stiffness" {
  (size, stiffness) = each((3e-162, 1e100), (1e-170, 1.0), (1e154, 1e-100))
  expect wedge(size, stiffness, pins: [0, 1, 2]) fails :triangle_out_of_range(0)
}

test "a well-shaped triangle of any size is measured rightly, or else is out of range" {
  power = each(-307..=307)
  (size, stiffness) = (10.0.powi(power), 10.0.powi(-power))
  height = each(1.0, 1e-6)
  rest = [point(0.0, 0.0), point(2.0, 0.0), point(1.0, height)].map(corner => corner * size)
  rig = Rig.new(rest, [[0, 1, 2]], [stiffness], [0, 1, 2]) catch problem {
    expect problem == :triangle_out_of_range(0) and power.abs() > 150
    return
  }

  stretched = rest.map(corner => point(corner.x, corner.y * 1.1))
  expect rig.pose(stretched).strain[0].is_near(0.1, 1e-14)
}
