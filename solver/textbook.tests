// The method as a textbook gives it, with angles, cotangents and a dense matrix. It shares no code
// with the package, and is what the tests compare it with.

import vectors { vec2 }
import ./element { Point, Triangle }
import ./samples { Sample }

data Edge { from: Int, to: Int, weight: F64 }

// Each edge's weight is half the cotangent of the opposite angle.
fn edges(mesh: Sample, triangle: Triangle) -> List<Edge> {
  List.filled_by(3, at => {
    (from, to, opposite) = (triangle[at], triangle[(at + 1) % 3], triangle[(at + 2) % 3])
    (a, b) =
      (mesh.vertices[from] - mesh.vertices[opposite], mesh.vertices[to] - mesh.vertices[opposite])
    Edge { from, to, weight: a.dot(b) / a.cross(b).abs() / 2.0 }
  })
}

fn Edge.of(self, vertices: [Point]) -> Point { vertices[@to] - vertices[@from] }

pub fn best_turn(mesh: Sample, triangle: Triangle, posed: [Point]) -> Point {
  var along = 0.0, across = 0.0
  for edge in edges(mesh, triangle) {
    along += edge.weight * edge.of(mesh.vertices).dot(edge.of(posed))
    across += edge.weight * edge.of(mesh.vertices).cross(edge.of(posed))
  }

  vec2(across.atan2(along).cos(), across.atan2(along).sin())
}

pub fn signed_area(triangle: Triangle, vertices: [Point]) -> F64 {
  [a, b, c] = triangle
  (vertices[a].cross(vertices[b]) + vertices[b].cross(vertices[c]) + vertices[c].cross(vertices[a]))
    / 2.0
}

// One triangle's energy at a stiffness of 1.
pub fn triangle_energy(mesh: Sample, triangle: Triangle, posed: [Point]) -> F64 {
  turn = best_turn(mesh, triangle, posed)
  var total = 0.0
  for edge in edges(mesh, triangle) {
    total += edge.weight * (edge.of(posed) - edge.of(mesh.vertices).rotate(turn)).length_squared()
  }

  total
}

pub fn energy(mesh: Sample, posed: [Point]) -> F64 {
  var total = 0.0
  for at, triangle in mesh.triangles {
    total += mesh.stiffness[at] * triangle_energy(mesh, triangle, posed)
  }

  total
}

// How far rounding can move a sample's energy. Each strain is off by a few ulps of a coordinate,
// however small it is, so the error in its square shrinks only as the energy's square root.
pub fn rounding(energy: F64) -> F64 { 1e-12 * energy + 1e-13 * energy.sqrt() }

// Where a point goes if it's fastened to a pivot that's moved to `target`, and turned by `angle`.
pub fn fastened(point: Point, pivot: Point, target: Point, angle: F64) -> Point {
  (x, y) = (point.x - pivot.x, point.y - pivot.y)
  target + vec2(x * angle.cos() - y * angle.sin(), x * angle.sin() + y * angle.cos())
}

// One iteration, for a mesh whose every piece has a pin.
pub fn iterate(mesh: Sample, pins: [Int], targets: [Point], posed: [Point]) -> List<Point> {
  count = posed.size
  var matrix = List.filled(count, List.filled(count, 0.0))
  var right = List.filled(count, vec2(0.0, 0.0))
  for at, triangle in mesh.triangles {
    turn = best_turn(mesh, triangle, posed)
    for edge in edges(mesh, triangle) {
      weight = mesh.stiffness[at] * edge.weight
      for (row, other, sign) in [(edge.to, edge.from, 1.0), (edge.from, edge.to, -1.0)] {
        matrix[row][row] += weight
        matrix[row][other] -= weight
        right[row] += edge.of(mesh.vertices).rotate(turn) * (sign * weight)
      }
    }
  }

  for at, pin in pins {
    matrix[pin] = List.filled_by(count, column => if column == pin { 1.0 } else { 0.0 })
    right[pin] = targets[at]
  }

  gauss_jordan(matrix, right)
}

fn gauss_jordan(take matrix: List<List<F64>>, take right: List<Point>) -> List<Point> {
  count = right.size
  for pivot in 0..count {
    for row in 0..count {
      if row == pivot { continue }
      factor = matrix[row][pivot] / matrix[pivot][pivot]
      for column in pivot..count { matrix[row][column] -= factor * matrix[pivot][column] }
      right[row] -= right[pivot] * factor
    }
  }

  List.filled_by(count, row => right[row] / matrix[row][row])
}
