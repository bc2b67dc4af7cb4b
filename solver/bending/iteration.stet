// One iteration, which solves for the positions that best agree with some rotations, and measures
// how much each triangle and grip still wants to turn.

part of bending

// The outcome of one iteration.
type Iterate {
  rotations: List<Rotation>,
  placements: List<Placement>,
  positions: List<Point>,
  // The energy of those positions, with each triangle given its best rotation.
  energy: F64 = 0.0,
  mean_strain: F64 = 0.0,
  reactions: List<Point>,
  // For each triangle and grip, half the first and second derivatives of the energy by its angle.
  torques: List<F64> = [],
  resistances: List<F64> = [],
  // A rotation that's opposite to its best one has no torque either, so that's noted separately.
  has_backward_rotation: Bool = false,
}

fn Body.iterate(
  self,
  from: [Point],
  take rotations: List<Rotation>,
  take placements: List<Placement> = [],
) -> Iterate {
  claim @pins_stay(from, result.positions)
  claim identical(result.placements, old placements) and @holds(result.placements, result.positions)
  claim identical(result.energy, energy_sum(@elements, result.positions))

  @turn_held_triangles(edit rotations, placements)
  Fit { positions, misfits, reactions } =
    @best_fit(@with_grips_at(from, placements), rotations, placements)
  var next = Iterate { positions, rotations, placements, reactions }
  for at, element in @elements {
    invariant identical(next.energy, energy_sum(@elements[..at], next.positions))

    deformation = element.deformation(next.positions)
    strain_squared = deformation.strain_squared()
    next.energy += element.weight() * strain_squared
    next.mean_strain += element.area() / @area * strain_squared.sqrt()

    // A crushed triangle turns freely, so without a floor it would be sent spinning.
    conformal = deformation.conformal_part()
    next.torques.push(2.0 * element.weight() * misfits[at].cross(next.rotations[at]))
    next.resistances.push(2.0 * element.weight() * max(conformal.length(), 0.25))
    if conformal.dot(next.rotations[at]) < 0.0 { next.has_backward_rotation = true }
  }

  @hold_idle_triangles(edit next.torques)
  @add_grip_slots(edit next)
  next
}

// A step that doesn't help is tried again at a smaller size. These are the shares of it, in order.
const step_fractions = [1.0, 0.25, 0.0625]

// The iteration that follows from turning each triangle's rotation, and each free grip, by an
// angle.
fn Body.turned(self, state: Iterate, turns: [F64]) -> Iterate {
  claim @handles_carry_on(state, result)
  claim identical(result.energy, energy_sum(@elements, result.positions))

  rotations =
    List.filled_by(@elements.size, at => state.rotations[at].rotate(rotation_by(turns[at])))
  placements =
    List.filled_by(@grips.size, at => state.placements[at].swiveled(turns[@grip_slot(at)]))
  @iterate(state.positions, rotations, placements)
}

// A misfit is the conformal part of a triangle's deformation, less the rotation that it was given.
type Fit { positions: List<Point>, misfits: List<Point>, reactions: List<Point> }

// Finds the positions that best agree with the rotations, leaving pinned and held vertices alone.
//
// It solves for a correction, so rounding errors shrink with the forces and don't build up. The
// misfits follow from that correction too. Measured from the rounded positions, they'd give a stiff
// zone a torque that depends on how far it is from the origin.
fn Body.best_fit(
  self,
  take positions: List<Point>,
  rotations: [Rotation],
  placements: [Placement],
) -> Fit {
  claim @pins_stay(old positions, result.positions)
  claim if @holds(placements, old positions) { @holds(placements, result.positions) }

  still = vec2(0.0, 0.0)
  var forces = List.filled(positions.size, still), misfits = List.filled(@elements.size, still)
  for at, element in @elements {
    misfit = element.deformation(positions).minus(rotations[at])
    misfits[at] = misfit.conformal_part()
    for corner, gradient in element.gradients() {
      forces[element.corners[corner]] -= misfit.apply(gradient) * element.weight()
    }
  }

  var movements = List.filled(positions.size, still)
  @network.displace(edit movements, forces)
  for at, element in @elements {
    misfits[at] += element.deformation(movements).conformal_part()
  }

  reactions = @reactions(positions, movements, rotations, placements)

  // Even adding 0 would change a pin that's at -0.
  for at, movement in movements {
    if movement != still { positions[at] += movement }
  }

  Fit { positions, misfits, reactions }
}

fn Body.best_rotations(self, positions: [Point]) -> List<Rotation> {
  @elements.map(element => element.deformation(positions).best_rotation())
}

fn Body.energy(self, positions: [Point]) -> F64 {
  claim identical(result, energy_sum(@elements, positions))

  var total = 0.0
  for element in @elements {
    total += element.weight() * element.deformation(positions).strain_squared()
  }

  total
}
