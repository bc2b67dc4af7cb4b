// Bends one piece that has several pins, by as-rigid-as-possible iteration. Each iteration gives
// every triangle a rotation, and solves for the positions that best agree with those. Each half
// minimizes the same energy with the other half held still, so neither can raise it.

import vectors { vec2 }
import ./element { Element, Point, Rotation, no_rotation, rotation_toward }
import ./springs { Network, Spring }

// A connected piece, and all that can be worked out before its targets are known.
pub type Body {
  pub readonly rest: List<Point>,
  elements: List<Element>,
  pins: List<Int>,
  network: Network,
}

// Returns none if the piece can't be solved within an F64's precision.
pub fn Body.new(
  take rest: List<Point>,
  take elements: List<Element>,
  take pins: List<Int>,
) -> Body? {
  var is_pinned = List.filled(rest.size, false)
  for pin in pins { is_pinned[pin] = true }

  // These are the cotangent weights, times each triangle's stiffness.
  var edges = List<Spring>()
  for element in elements {
    gradients = element.gradients()
    for (a, b) in [(0, 1), (1, 2), (2, 0)] {
      strength = -element.weight() * gradients[a].dot(gradients[b])
      edges.push(Spring { from: element.corners[a], to: element.corners[b], strength })
    }
  }

  network = try Network.factor(is_pinned, edges)
  Body { rest, elements, pins, network }
}

// A shape of the piece, turned and moved as a whole to bring its pins nearest to their targets.
pub fn Body.rigid_fit(self, shape: [Point], targets: [Point]) -> List<Point> {
  sources = @pins.map(pin => shape[pin])
  (from, to) = (centroid(sources), centroid(targets))
  var agreement = vec2(0.0, 0.0)
  for at, source in sources {
    (before, after) = (source - from, targets[at] - to)
    agreement += vec2(before.dot(after), before.cross(after))
  }

  // Each point's movement is worked out by itself, so that it's exactly 0 if no pin has moved.
  turn = rotation_toward(agreement)
  shape.map(point => point + ((point - from).rotate(turn - no_rotation) + (to - from)))
}

fn centroid(points: [Point]) -> Point {
  var sum = vec2(0.0, 0.0)
  for point in points { sum += point }
  sum / F64(points.size)
}

// The outcome of one iteration.
type Iterate {
  positions: List<Point>,
  // The rotations that best fit those positions, and the energy that's left with them.
  best_rotations: List<Rotation>,
  energy: F64,
  // The total torque with which the triangles resist the rotations they were given, and their total
  // stress. At a minimum of the energy there's no such torque.
  torque: F64,
  stress: F64,
}

// Solves for the positions that best agree with the rotations, leaving the pins where they are.
//
// It solves for a correction, so rounding errors shrink with the forces and don't build up.
fn Body.iterate(self, take positions: List<Point>, rotations: [Rotation]) -> Iterate {
  var forces = List.filled(positions.size, vec2(0.0, 0.0))
  for at, element in @elements {
    misfit = element.deformation(positions).minus(rotations[at])
    for corner, gradient in element.gradients() {
      forces[element.corners[corner]] -= misfit.apply(gradient) * element.weight()
    }
  }

  @network.displace(edit positions, forces)

  var best_rotations = List<Rotation>(), energy = 0.0, torque = 0.0, stress = 0.0
  for at, element in @elements {
    deformation = element.deformation(positions)
    best = deformation.best_rotation()
    strain_squared = deformation.minus(best).size_squared()
    best_rotations.push(best)
    energy += element.weight() * strain_squared
    torque += element.weight() * (best - rotations[at]).length()
    stress += element.weight() * strain_squared.sqrt()
  }

  Iterate { positions, best_rotations, energy, torque, stress }
}

// A search for a body's pose, which has always had at least one iteration.
pub type Descent { latest: Iterate, tolerance: F64, is_stuck: Bool = false }

// The first rotations are those that fit `start`.
pub fn Descent.new(
  body: Body,
  take start: List<Point>,
  targets: [Point],
  tolerance: F64,
) -> Descent {
  rotations = body.elements.map(element => element.deformation(start).best_rotation())
  for at, pin in body.pins { start[pin] = targets[at] }
  Descent { latest: body.iterate(start, rotations), tolerance }
}

pub fn Descent.positions(self) -> [Point] { @latest.positions }

pub fn Descent.energy(self) -> F64 { @latest.energy }

// Torque is compared with stress, and not one energy or position with the last, since a stiff zone
// can be far from its place and still barely move in one iteration.
pub fn Descent.is_settled(self) -> Bool {
  @is_stuck or @latest.torque <= @tolerance * @latest.stress
}

pub fn Descent.step(edit self, body: Body) {
  next = body.iterate(@latest.positions, @latest.best_rotations)

  // Only rounding can stop this step from lowering the energy, so there's no more to gain.
  if next.energy < @latest.energy { @latest = next } else { @is_stuck = true }
}

// Iterates until every piece has settled, and returns their total energy after each iteration.
// Pieces don't affect each other, and a piece that has settled costs no more.
pub fn descend(bodies: [Body?], edit descents: [Descent?], max_iterations: Int) -> List<F64> {
  var energies: List<F64> = [total_energy(descents)]
  while energies.size < max_iterations and not are_settled(descents) {
    decreases max_iterations - energies.size

    for at, body in bodies {
      if body is some(bent) and edit descents[at] is some(descent) and not descent.is_settled() {
        descent.step(bent)
      }
    }

    energies.push(total_energy(descents))
  }

  energies
}

fn total_energy(descents: [Descent?]) -> F64 {
  var total = 0.0
  for each in descents {
    if each is some(descent) { total += descent.energy() }
  }

  total
}

pub fn are_settled(descents: [Descent?]) -> Bool {
  descents.all(each => each is not some(descent) or descent.is_settled())
}
