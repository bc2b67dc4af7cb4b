// How the torques answer small turns of the triangles and grips, which is the energy's second
// derivative. Setup measures zones with it, and the check for a low point searches by it.

part of bending

// For each triangle and grip, how hard it's compressed beyond a margin of strain in the softest
// material. That's the torque for each radian with which it would go on turning, once it had begun.
fn Body.squeezes(self, state: Iterate, margin: F64) -> List<F64> {
  var squeezes = List.filled_by(@elements.size, at => {
    element = @elements[at]
    size = element.deformation(state.positions).conformal_part().dot(state.rotations[at])
    2.0 * (element.weight() * (1.0 - size - rounding_angle) - margin * @softest * element.area())
  })

  @hold_idle_triangles(edit squeezes)
  for number, mount in @mounts {
    ignored = 2.0 * (mount.weight * rounding_angle + margin * @softest * mount.area)
    squeezes.push(state.reactions[number].x - ignored)
  }

  squeezes
}

// What a small turn of one triangle's rotation does, for each radian: the forces on its second and
// third corners, and the torque against it if they don't move.
type Lever { corners: Triangle, second: Point, third: Point, resistance: F64 }

fn Lever.new(element: Element, rotation: Rotation, squeeze: F64) -> Lever {
  [_, second, third] = element.gradients()
  change = rotation.perpendicular() * element.weight()
  Lever {
    corners: element.corners,
    second: second.rotate(change),
    third: third.rotate(change),
    resistance: 2.0 * element.weight() - squeeze,
  }
}

type Levers { triangles: List<Lever>, grip_squeezes: List<F64> }

fn Body.levers(self, state: Iterate, squeezes: [F64]) -> Levers {
  triangles = List.filled_by(@elements.size, at => {
    Lever.new(@elements[at], state.rotations[at], squeezes[at])
  })

  grip_squeezes = List.filled_by(@grips.size, number => squeezes[@grip_slot(number)])
  Levers { triangles, grip_squeezes }
}

// How the torques change with small turns, if the vertices follow.
fn Body.torques_against(self, state: Iterate, turns: [F64], levers: Levers) -> List<F64> {
  var forces = List.filled(@rest.size, vec2(0.0, 0.0))
  for at, lever in levers.triangles {
    [a, b, c] = lever.corners
    forces[a] -= (lever.second + lever.third) * turns[at]
    forces[b] += lever.second * turns[at]
    forces[c] += lever.third * turns[at]
  }

  var movements = List.filled(@rest.size, vec2(0.0, 0.0))
  @swivel_slightly(state, turns, edit movements, edit forces)
  @network.displace(edit movements, forces)
  var torques = List.filled_by(levers.triangles.size, at => {
    lever = levers.triangles[at]
    [a, b, c] = lever.corners
    lever.resistance * turns[at]
      - lever.second.dot(movements[b] - movements[a])
      - lever.third.dot(movements[c] - movements[a])
  })

  @hold_idle_triangles(edit torques)
  for number, squeeze in levers.grip_squeezes {
    torques.push(@torque_against_grip(state, number, squeeze, turns, movements))
  }

  torques
}

// Moves the vertices by which each free grip meets the piece, as its small turn would, and adds the
// forces which that puts on their neighbors.
fn Body.swivel_slightly(
  self,
  state: Iterate,
  turns: [F64],
  edit movements: [Point],
  edit forces: [Point],
) {
  for number, placement in state.placements {
    if not placement.is_free { continue }
    change = placement.turn().perpendicular() * turns[@grip_slot(number)]
    for contact in @mounts[number].contacts {
      (element, movement) = (@elements[contact.triangle], contact.arm.rotate(change))
      movements[contact.vertex] = movement
      for corner, gradient in element.gradients() {
        forces[element.corners[corner]] -= movement * contact.gradient.dot(gradient)
      }
    }
  }
}

fn Body.torque_against_grip(
  self,
  state: Iterate,
  number: Int,
  squeeze: F64,
  turns: [F64],
  movements: [Point],
) -> F64 {
  placement = state.placements[number]
  if not placement.is_free { return 0.0 }
  reaction = @mounts[number].reaction(placement.turn(), at => {
    @elements[at].deformation(movements).minus(state.rotations[at].perpendicular() * turns[at])
  })

  reaction.y - squeeze * turns[@grip_slot(number)]
}

// The turns of the triangles and grips that some torques lead to.
fn Body.follow(
  self,
  state: Iterate,
  levers: Levers,
  push: [F64],
  negligible: F64,
  steps: Int,
) -> Outcome {
  curvature.follow(
    push,
    negligible,
    steps,
    turns => @torques_against(state, turns, levers),
    torques => @turns_under(torques, state),
  )
}
