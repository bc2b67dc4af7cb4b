// The meshes that several of this folder's files pose. There are no tests here.

import math
import puppet { Grip, Point, Triangle, point }
import random { Rng }
import ../solver/samples { Sample, random_turn, turn_by }

// The unit squares from (0, 0) to (10, 2), with a grip on the six vertices at each end. The vertex
// at (x, y) has the number 3x + y.
pub const bar = samples.bar(10, 2)
pub const left = Grip { pivot: point(0.5, 1.0), vertices: [0, 1, 2, 3, 4, 5] }
pub const right = Grip { pivot: point(9.5, 1.0), vertices: [27, 28, 29, 30, 31, 32] }

// A bar that's two squares high, with a soft elbow between two bones that are `upper` long. By
// default it runs from (0, 0) to (21, 2).
pub fn arm(bone: F64 = 100.0, upper: Size = 9, middle: Size = 3) -> Sample {
  var mesh = samples.bar(2 * upper + middle, 2)
  for at, edit stiffness in mesh.stiffness {
    if not (upper <= at / 4 < upper + middle) { stiffness = bone }
  }

  mesh
}

// The default arm's vertices at (0, 1), (10, 1) and (21, 1).
pub const shoulder = 1
pub const elbow = 31
pub const hand = 64

// The targets that keep that shoulder still, and move the hand along the arm.
pub fn hand_at(x: F64) -> List<Point> { [point(0.0, 1.0), point(x, 1.0)] }

// A limb from its shoulder at (0, 0) to its hand on the x axis. Nothing in it favors a side.
data Straight { mesh: Sample, shoulder: Int, hand: Int }

// An arm whose halves are mirror images, or else match after a half turn.
fn straight_bar(edit rng: Rng, bone: F64) -> Straight {
  (upper, middle) = (1 + rng.below(6), 2 + rng.below(2))
  length = 2 * upper + middle
  var mesh = arm(bone, upper, middle)
  for edit vertex in mesh.vertices { vertex.y -= 1.0 }
  if rng.chance(0.5) {
    for x in 0..length {
      mesh.triangles[4 * x] = [3 * x, 3 * x + 3, 3 * x + 1]
      mesh.triangles[4 * x + 1] = [3 * x + 3, 3 * x + 4, 3 * x + 1]
    }
  }

  Straight { mesh, shoulder: 1, hand: 3 * length + 1 }
}

// Two triangles that are hinged to each other.
fn straight_hinge(edit rng: Rng, bone: F64) -> Straight {
  (upper, lower) = (1.0 + rng.float(), 1.0 + rng.float())
  joints = [point(0.0, 0.0), point(upper, 0.0), point(upper + lower, 0.0)]
  mesh = Sample {
    vertices: joints + [point(upper / 2.0, 0.5), point(upper + lower / 2.0, 0.5)],
    triangles: [[0, 1, 3], [1, 2, 4]],
    stiffness: [1.0, bone],
  }

  Straight { mesh, shoulder: 0, hand: 2 }
}

// A figure whose limbs are straight, and are pushed or pulled exactly along their length. They
// share a shoulder, which is vertex 0 and stays at (0, 0). Each hand has the next pin.
pub data Push {
  mesh: Sample,
  pins: List<Int>,
  targets: List<Point>,
  // Each limb's own triangles, among all the vertices.
  limbs: List<Sample>,
}

// Up to `most` limbs, with bones as stiff as `stiffest`. A hand comes in by up to `depth` of its
// reach.
pub fn random_push(edit rng: Rng, stiffest: F64, depth: F64, most: Size = 3) -> Push {
  origin = point(0.0, 0.0)
  var mesh = Sample { vertices: [origin], triangles: [], stiffness: [] }
  var pins: List<Int> = [0], targets: List<Point> = [origin], limbs = List<Sample>()
  for _ in 0..1 + rng.below(most) {
    bone = stiffest.pow(rng.float())
    limb = if rng.chance(0.7) {
      straight_bar(edit rng, bone)
    } else {
      straight_hinge(edit rng, bone)
    }

    turn = if rng.chance(0.5) { turn_by(0.0) } else { random_turn(edit rng) }
    var numbers = List<Int>()
    for at, vertex in limb.mesh.vertices {
      numbers.push(if at == limb.shoulder { 0 } else { mesh.vertices.size })
      if at != limb.shoulder { mesh.vertices.push(vertex.rotate(turn)) }
    }

    triangles: List<Triangle> =
      limb.mesh.triangles.map(([a, b, c]) => [numbers[a], numbers[b], numbers[c]])
    mesh.triangles.extend(triangles)
    mesh.stiffness.extend(limb.mesh.stiffness)
    limbs.push(Sample { vertices: mesh.vertices, triangles, stiffness: limb.mesh.stiffness })
    reach = if rng.chance(0.1) { 1.1 } else { 1.0 - depth * rng.float().powi(2) }
    pins.push(numbers[limb.hand])
    targets.push(mesh.vertices[numbers[limb.hand]] * reach)
  }

  Push { mesh, pins, targets, limbs }
}

// The vertices of a limb, apart from its shoulder.
fn Push.own_vertices(self, limb: Int) -> List<Int> {
  Set.of(@limbs[limb].triangles.flat_map(corners => corners.filter(corner => corner != 0))).keys()
}

fn Push.reach(self, limb: Int) -> Point { @mesh.vertices[@pins[limb + 1]] }

// The mesh with the middle of each limb moved to its left by a share of its length.
pub fn Push.bowed(self, leans: [F64]) -> List<Point> {
  var vertices = copy @mesh.vertices
  for limb, lean in leans {
    reach = @reach(limb)
    for vertex in @own_vertices(limb) {
      along = vertices[vertex].dot(reach) / reach.length_squared()
      vertices[vertex] += reach.perpendicular() * (lean * 4.0 * along * (1.0 - along))
    }
  }

  vertices
}

// How far a limb has moved to its left on average, as a share of its length.
pub fn Push.lean_of(self, limb: Int, posed: [Point]) -> F64 {
  (reach, own) = (@reach(limb), @own_vertices(limb))
  math.sum_of(own, vertex => reach.cross(posed[vertex] - @mesh.vertices[vertex]))
    / (reach.length_squared() * F64(own.size))
}
