// The mechanics of one triangle: how far a pose strains it, which rotation fits it best, and how it
// pulls on its corners.

import vectors { Vec2, vec2 }

pub type Point = Vec2<F64>

// The numbers of a triangle's three vertices, in either winding.
pub type Triangle = [Int; 3]

// A rotation, as its cosine and sine.
pub type Rotation = Vec2<F64>

pub const no_rotation: Rotation = vec2(1.0, 0.0)

pub fn rotation_by(radians: F64) -> Rotation { vec2(radians.cos(), radians.sin()) }

// The rotation that points the x axis along a vector, or no rotation if it has no direction.
pub fn rotation_toward(vector: Point) -> Rotation {
  // Unlike multiplying by a reciprocal, dividing is exact for a vector along an axis.
  length = vector.length()
  if 1e-150 < length < 1e150 { return vector / length }

  // The squares that make up the length may have lost their digits, or overflowed.
  scaled = with_unit_size(vector)
  if scaled.is_finite() { scaled / scaled.length() } else { no_rotation }
}

// Scales a vector so that its larger coordinate is 1 or -1. It's NaN if there's no direction.
fn with_unit_size(vector: Point) -> Point { vector / vector.max_abs_component() }

// A triangle as it is at rest. Its edges run from its first corner to the other two.
pub data Element { corners: Triangle, first_edge: Point, second_edge: Point, stiffness: F64 }

// The linear map from a triangle at rest to its pose, as the images of the two axes.
pub data Deformation { x_axis: Point, y_axis: Point }

pub fn Element.new(rest: [Point], corners: Triangle, stiffness: F64) -> Element {
  (first_edge, second_edge) = edges(rest, corners)
  Element { corners, first_edge, second_edge, stiffness }
}

fn edges(vertices: [Point], corners: Triangle) -> (Point, Point) {
  origin = vertices[corners[0]]
  (vertices[corners[1]] - origin, vertices[corners[2]] - origin)
}

// Twice the area at rest. It's negative if the corners run clockwise.
fn Element.determinant(self) -> F64 { @first_edge.cross(@second_edge) }

pub fn Element.area(self) -> F64 { @determinant().abs() / 2.0 }

// The energy of a unit of strain. It includes the area so that cutting a shape into smaller
// triangles doesn't make it stiffer.
pub fn Element.weight(self) -> F64 { @stiffness * @area() }

// Whether the corners are too near to a line to solve for. A triangle's couplings grow as its
// length over its height, and their differences shrink as the inverse of that, so an F64 has no
// digits left for them once that ratio nears 1e8.
pub fn Element.is_flat(self) -> Bool { @determinant().abs() <= 1e-7 * @longest_side_squared() }

// Whether the products of its sides would overflow, or be too small to keep all their digits. Three
// corners at one point are measured exactly.
pub fn Element.is_beyond_measuring(self) -> Bool {
  is_point = @first_edge == vec2(0.0, 0.0) and @second_edge == vec2(0.0, 0.0)
  not (is_point or 1e-300 <= @longest_side_squared() <= F64.max_value())
}

fn Element.longest_side_squared(self) -> F64 { longest_side_squared(@first_edge, @second_edge) }

fn longest_side_squared(first: Point, second: Point) -> F64 {
  max(max(first.length_squared(), second.length_squared()), (second - first).length_squared())
}

// How the deformation changes as each corner moves: the gradients of the barycentric coordinates.
pub fn Element.gradients(self) -> [Point; 3] {
  scale = 1.0 / @determinant()
  second = @second_edge.perpendicular() * -scale
  third = @first_edge.perpendicular() * scale
  [-(second + third), second, third]
}

pub fn Element.deformation(self, posed: [Point]) -> Deformation {
  (first, second) = edges(posed, @corners)
  @deformation_to(first, second)
}

// The deformation that gives the triangle these two edges.
fn Element.deformation_to(self, first: Point, second: Point) -> Deformation {
  // Dividing last gives a triangle that hasn't moved exactly the identity, and so no strain at all.
  Deformation {
    x_axis: (first * @second_edge.y - second * @first_edge.y) / @determinant(),
    y_axis: (second * @first_edge.x - first * @second_edge.x) / @determinant(),
  }
}

// A posed triangle is flat to within rounding if its height is at most one of these shares of its
// longest side or of its largest coordinate. The first covers the errors of solving a large mesh.
const flat_share_of_side = 1e-10
const flat_share_of_coordinate = 1e-13

// Whether the corners now wind the other way. A triangle that's squashed flat hasn't flipped.
pub fn Element.is_flipped(self, posed: [Point]) -> Bool {
  (first, second) = edges(posed, @corners)
  winding = if @determinant() > 0.0 { 1.0 } else { -1.0 }
  if winding * first.cross(second) > 0.0 { return false }

  // With the largest coordinate as the unit, no product that matters underflows or overflows.
  [a, b, c] = @corners
  unit = largest_coordinate([posed[a], posed[b], posed[c]])
  longest = longest_side_squared(first / unit, second / unit).sqrt()
  height = -winding * (first / unit).cross(second / unit) / longest
  height > flat_share_of_side * longest and height > flat_share_of_coordinate
}

pub fn largest_coordinate(points: [Point]) -> F64 {
  var largest = 0.0
  for point in points { largest = max(largest, point.max_abs_component()) }
  largest
}

pub fn Element.strain(self, posed: [Point]) -> F64 { @deformation(posed).strain_squared().sqrt() }

pub fn Deformation.strain_squared(self) -> F64 { @minus(@best_rotation()).size_squared() }

const batch = 64

// Each element's `strain_squared`, to the last bit, but worked out side by side.
pub simd fn squared_strains(elements: [Element], posed: [Point]) -> List<F64> {
  claim result.size == elements.size
  claim every at, each in elements {
    identical(result[at], each.deformation(posed).strain_squared())
  }

  var squares = List.filled(elements.size, 0.0), usual = [0.0; batch]
  var xx = [0.0; batch], xy = [0.0; batch], yx = [0.0; batch], yy = [0.0; batch]
  for start in 0..elements.size by batch {
    count = min(batch, elements.size - start)
    for at in 0..count {
      Deformation { x_axis, y_axis } = elements[start + at].deformation(posed)
      (xx[at], xy[at], yx[at], yy[at]) = (x_axis.x, x_axis.y, y_axis.x, y_axis.y)
    }

    // This is the usual case of `rotation_toward`, and -1 marks any other.
    for at in 0..batch {
      shape = Deformation { x_axis: vec2(xx[at], xy[at]), y_axis: vec2(yx[at], yy[at]) }
      length = shape.conformal_part().length()
      square = shape.minus(shape.conformal_part() / length).size_squared()
      usual[at] = if 1e-150 < length < 1e150 { square } else { -1.0 }
    }

    for at in 0..count {
      squares[start + at] = if usual[at] >= 0.0 {
        usual[at]
      } else {
        elements[start + at].deformation(posed).strain_squared()
      }
    }
  }

  squares
}

// The nearest rotation, which is never a reflection. For a mirror image or a point all rotations
// are equally near.
pub fn Deformation.best_rotation(self) -> Rotation { rotation_toward(@conformal_part()) }

// The rotation and uniform scaling that's left without the shear, as the image of the x axis.
pub fn Deformation.conformal_part(self) -> Point { (@x_axis - @y_axis.perpendicular()) * 0.5 }

pub fn Deformation.minus(self, rotation: Rotation) -> Deformation {
  Deformation { x_axis: @x_axis - rotation, y_axis: @y_axis - rotation.perpendicular() }
}

pub fn Deformation.plus(self, other: Deformation) -> Deformation {
  Deformation { x_axis: @x_axis + other.x_axis, y_axis: @y_axis + other.y_axis }
}

// The square of the Frobenius norm.
pub fn Deformation.size_squared(self) -> F64 { @x_axis.length_squared() + @y_axis.length_squared() }

pub fn Deformation.apply(self, vector: Point) -> Point { @x_axis * vector.x + @y_axis * vector.y }

// Whether the element has the shape that its corners have in a mesh.
pub spec fn Element.rests_on(self, rest: [Point]) -> Bool {
  [a, b, c] = @corners
  @has_corners_in(rest)
    and identical(@first_edge, rest[b] - rest[a])
    and identical(@second_edge, rest[c] - rest[a])
}

pub spec fn Element.has_corners_in(self, vertices: [Point]) -> Bool {
  [a, b, c] = @corners
  0 <= a < vertices.size and 0 <= b < vertices.size and 0 <= c < vertices.size
}

// Stiffness × rest area × strain².
pub spec fn Element.energy(self, posed: [Point]) -> F64 {
  [a, b, c] = @corners
  if not @has_corners_in(posed) { return 0.0 }
  @stiffness * @area() * @deformation_to(posed[b] - posed[a], posed[c] - posed[a]).strain_squared()
}

// The order of the terms matters, since each sum is rounded.
pub spec fn energy_sum(elements: [Element], posed: [Point]) -> F64 {
  last = elements.last() else return 0.0
  energy_sum(elements[..elements.size - 1], posed) + last.energy(posed)
}
