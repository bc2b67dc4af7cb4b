// The claims in puppet.stet are written in terms of these definitions, which are never compiled.

part of puppet

pub spec fn Rig.keeps_the_rules(self, targets: [Point], pose: Pose) -> Bool {
  @grips.size == 0 and @keeps_the_shared_rules(targets, pose)
}

// These hold with or without grips.
spec fn Rig.keeps_the_shared_rules(self, targets: [Point], pose: Pose) -> Bool {
  targets.size == @pins.size
    and pose.vertices.size == @vertices.size
    and @pins_land(targets, pose.vertices)
    and @pieces_without_handles_stay(pose.vertices)
    and @lone_pins_carry(targets, pose.vertices)
    and @reports_truly(pose)
    and bending.never_rise(pose.energies)
    and (every vertex in pose.vertices { vertex.is_finite() })
    and (every strain in pose.strain { strain.is_finite() })
    and (every energy in pose.energies { energy.is_finite() })
}

spec fn Rig.pins_land(self, targets: [Point], posed: [Point]) -> Bool {
  every at, pin in @pins { identical(posed[pin], targets[at]) }
}

spec fn Rig.pieces_without_handles_stay(self, posed: [Point]) -> Bool {
  every vertex, rest in @vertices {
    if @has_no_pin(vertex) and @has_no_grip(vertex) { identical(posed[vertex], rest) }
  }
}

spec fn Rig.lone_pins_carry(self, targets: [Point], posed: [Point]) -> Bool {
  every vertex, rest in @vertices {
    every at, pin in @pins {
      if vertex != pin and @is_only_pin_for(at, vertex) and @has_no_grip(vertex) {
        identical(posed[vertex], rest + (targets[at] - @vertices[pin]))
      }
    }
  }
}

spec fn Rig.reports_truly(self, pose: Pose) -> Bool {
  pose.strain.size == @triangles.size
    and (every at, each in @elements { identical(pose.strain[at], each.strain(pose.vertices)) })
    and (every at, each in @elements { pose.flipped.has(at) == each.is_flipped(pose.vertices) })
    and (every at in pose.flipped { 0 <= at < @triangles.size })
    and (every slot in 1..pose.flipped.size { pose.flipped[slot - 1] < pose.flipped[slot] })
    and pose.energies.size >= 1
    and identical(pose.energies[pose.energies.size - 1], @energy(@partition.pieces, pose.vertices))
}

// A pose is only left unsettled when it has had all the iterations that it's allowed.
pub spec fn stops_in_time(pose: Pose, options: Options) -> Bool {
  pose.energies.size <= options.max_iterations
    and (pose.is_settled or pose.energies.size == options.max_iterations)
}

// The energy of those of the pieces that bend. It's added up by piece, since each sum is rounded.
spec fn Rig.energy(self, among: [Piece], posed: [Point]) -> F64 {
  last = among.last() else return 0.0
  own = if last.pins.size + last.grips.size >= 2 {
    @energy_of_triangles(last.triangles, posed)
  } else {
    0.0
  }

  @energy(among[..among.size - 1], posed) + own
}

spec fn Rig.energy_of_triangles(self, numbers: [Int], posed: [Point]) -> F64 {
  last = numbers.last() else return 0.0
  own = if 0 <= last < @elements.size { @elements[last].energy(posed) } else { 0.0 }
  @energy_of_triangles(numbers[..numbers.size - 1], posed) + own
}

spec fn Rig.has_no_pin(self, vertex: Int) -> Bool {
  every pin in @pins { not @are_joined(pin, vertex) }
}

spec fn Rig.has_no_grip(self, vertex: Int) -> Bool {
  every each in @grips { not is_on_piece_of(vertex, @triangles, each) }
}

spec fn Rig.is_only_pin_for(self, at: Int, vertex: Int) -> Bool {
  @are_joined(@pins[at], vertex)
    and every other, pin in @pins { other == at or not @are_joined(pin, vertex) }
}

// This goes by the caller's triangles alone, and not by the pieces that were found.
spec fn Rig.are_joined(self, a: Int, b: Int) -> Bool { pieces.are_joined(@triangles, a, b) }

spec fn are_distinct_vertices(pins: [Int], vertex_count: Int) -> Bool {
  every at, pin in pins {
    0 <= pin < vertex_count and every earlier in 0..at { pins[earlier] != pin }
  }
}

pub spec fn Rig.has_stiffness(self, stiffness: [F64]) -> Bool {
  stiffness.size == @elements.size
    and every at, each in @elements { identical(each.stiffness, stiffness[at]) }
}

pub spec fn is_good_mesh(vertices: [Point], triangles: [Triangle], stiffness: [F64]) -> Bool {
  stiffness.size == triangles.size
    and (every vertex in vertices { vertex.is_finite() })
    and (every at, corners in triangles { is_good_triangle(vertices, corners, stiffness[at]) })
}

spec fn is_good_triangle(vertices: [Point], corners: Triangle, stiffness: F64) -> Bool {
  are_vertices(corners, vertices)
    and is_good_stiffness(stiffness)
    and has_usable_size(vertices, corners)
    and not is_nearly_a_line(vertices, corners)
    and has_normal_weight(vertices, corners, stiffness)
}

spec fn are_vertices(corners: Triangle, vertices: [Point]) -> Bool {
  every corner in corners { 0 <= corner < vertices.size }
}

spec fn is_good_stiffness(stiffness: F64) -> Bool { stiffness > 0.0 and stiffness.is_finite() }

// The height over the longest side is twice the area over that side's square. That's only right in
// F64s for a triangle of a usable size.
spec fn is_nearly_a_line(vertices: [Point], corners: Triangle) -> Bool {
  if not are_vertices(corners, vertices) { return false }
  [a, b, c] = corners
  (first, second) = (vertices[b] - vertices[a], vertices[c] - vertices[a])
  has_usable_size(vertices, corners)
    and first.cross(second).abs() <= 1e-7 * longest_squared(first, second)
}

// A point has one, and so does a triangle whose longest side is from about 1e-150 to 1e154.
spec fn has_usable_size(vertices: [Point], corners: Triangle) -> Bool {
  if not are_vertices(corners, vertices) { return false }
  [a, b, c] = corners
  (first, second) = (vertices[b] - vertices[a], vertices[c] - vertices[a])
  (first == point(0.0, 0.0) and second == point(0.0, 0.0))
    or (longest_squared(first, second) >= 1e-300 and longest_squared(first, second).is_finite())
}

spec fn longest_squared(first: Point, second: Point) -> F64 {
  max(max(first.length_squared(), second.length_squared()), (second - first).length_squared())
}

spec fn has_normal_weight(vertices: [Point], corners: Triangle, stiffness: F64) -> Bool {
  if not are_vertices(corners, vertices) { return false }
  [a, b, c] = corners
  weight = stiffness * ((vertices[b] - vertices[a]).cross(vertices[c] - vertices[a]).abs() / 2.0)
  weight.is_finite() and weight >= F64.smallest_normal()
}

pub spec fn SetupError.is_true_of(
  self,
  vertices: [Point],
  triangles: [Triangle],
  stiffness: [F64],
  pins: [Int],
) -> Bool {
  @is_true_with_grips(vertices, triangles, stiffness, pins, [])
}

pub spec fn SetupError.is_true_with_grips(
  self,
  vertices: [Point],
  triangles: [Triangle],
  stiffness: [F64],
  pins: [Int],
  grips: [Grip],
) -> Bool {
  match self {
    :wrong_stiffness_count => stiffness.size != triangles.size
    :vertex_not_finite(at) => 0 <= at < vertices.size and not vertices[at].is_finite()
    :unknown_corner(at) | :bad_stiffness(at) | :flat_triangle(at) | :triangle_out_of_range(at) => 0
        <= at
        < min(triangles.size, stiffness.size)
      and @is_true_of_triangle(at, vertices, triangles[at], stiffness[at])
    :unknown_pin(_) | :repeated_pin(_) => @is_true_of_pins(pins, vertices.size)
    :too_stiff(at) => is_too_stiff_with_grips(at, triangles, stiffness, pins, grips)
    // Just when a piece is beyond an F64 isn't proved, but it has to be one with several handles.
    :unsolvable_piece(vertex) => has_several_handles(vertex, triangles, pins, grips)
  }
}

spec fn has_several_handles(
  vertex: Int,
  triangles: [Triangle],
  pins: [Int],
  grips: [Grip],
) -> Bool {
  has_several_pins(vertex, triangles, pins) or any at, each in grips {
    is_on_piece_of(vertex, triangles, each)
      and ((any pin in pins { pieces.are_joined(triangles, pin, vertex) })
        or any earlier in 0..at { is_on_piece_of(vertex, triangles, grips[earlier]) })
  }
}

spec fn has_several_pins(vertex: Int, triangles: [Triangle], pins: [Int]) -> Bool {
  any a in pins {
    any b in pins {
      a != b and pieces.are_joined(triangles, a, vertex) and pieces.are_joined(triangles, b, vertex)
    }
  }
}

pub spec fn is_too_stiff(at: Int, triangles: [Triangle], stiffness: [F64], pins: [Int]) -> Bool {
  is_too_stiff_with_grips(at, triangles, stiffness, pins, [])
}

pub spec fn is_too_stiff_with_grips(
  at: Int,
  triangles: [Triangle],
  stiffness: [F64],
  pins: [Int],
  grips: [Grip],
) -> Bool {
  0 <= at < triangles.size
    and stiffness.size == triangles.size
    and has_several_handles(triangles[at][0], triangles, pins, grips)
    and any other, corners in triangles {
      pieces.are_joined(triangles, corners[0], triangles[at][0])
        and stiffness[at] > 1e12 * stiffness[other]
    }
}

spec fn SetupError.is_true_of_triangle(
  self,
  number: Int,
  vertices: [Point],
  corners: Triangle,
  stiffness: F64,
) -> Bool {
  match self {
    :unknown_corner(at) => at == number and not are_vertices(corners, vertices)
    :bad_stiffness(at) => at == number and not is_good_stiffness(stiffness)
    :flat_triangle(at) => at == number and is_nearly_a_line(vertices, corners)
    :triangle_out_of_range(at) => at == number
      and not (has_usable_size(vertices, corners)
        and has_normal_weight(vertices, corners, stiffness))
    else => false
  }
}

spec fn SetupError.is_true_of_pins(self, pins: [Int], vertex_count: Int) -> Bool {
  match self {
    :unknown_pin(pin) => pins.has(pin) and not (0 <= pin < vertex_count)
    :repeated_pin(pin) => any at, each in pins { each == pin and pins[..at].has(pin) }
    else => false
  }
}

pub spec fn Rig.is_wrong_with(self, problem: PoseError, start: [Point]?, targets: [Point]) -> Bool {
  match problem {
    :wrong_target_count => targets.size != @pins.size
    :target_not_finite(at) => 0 <= at < targets.size and not targets[at].is_finite()
    :wrong_start_count => start is some(given) and given.size != @vertices.size
    :start_not_finite(at) =>
      start is some(given) and 0 <= at < given.size and not given[at].is_finite()
    // Just when the numbers overflow isn't proved, but bad targets aren't reported as this.
    :overflow => targets.size == @pins.size and every target in targets { target.is_finite() }
  }
}
