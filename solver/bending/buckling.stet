// Tells a low point of the energy from a point of balance, such as a straight arm that's pushed
// along its length, and chooses the side that such a limb bends to.

part of bending

// A pose has to give way even with this share of the mean strain taken off. Otherwise a part that's
// free to swing would be sent after every small error in the pose.
const least_margin = 1e-4

// How many steps a search for a way down may take. Each costs about half an iteration.
const thorough_steps = 1000

// Further from balance than this, the torques don't yet show which side a limb leans to.
const glance_tolerance = 0.03

// A glance has to fit in a frame, but a small piece has time to find a fainter way down.
fn Body.glance_steps(self) -> Int { 8 + 1000 / @elements.size }

// The greatest angle for `tipped_torques`, in radians. A greater one would keep a search from
// reaching the default tolerance.
const greatest_tip = 1e-4

fn Iterate.margin(self, tolerance: F64) -> F64 {
  max(tolerance, least_margin) * min(@mean_strain, max_counted_strain)
}

// Returns a lower pose, if it finds that this one is only balanced.
fn Body.buckle(self, state: Iterate, margin: F64, steps: Int) -> Iterate? {
  claim if result is some(next) { @leads_down(state, next) }

  @lowest_along(state, try @way_down(state, margin, steps))
}

// Finds turns of the triangles and grips along which the energy curves downward.
fn Body.way_down(self, state: Iterate, margin: F64, steps: Int) -> List<F64>? {
  squeezes = @squeezes(state, margin)
  if not squeezes.any(squeeze => squeeze > 0.0) { return none }
  levers = @levers(state, squeezes)

  // Only what's squeezed can give way, so that's all that has to be shaken. Any way down that's
  // steeper than the margin then takes up far more of the shake than the search may leave.
  var rng = random.new(1)
  shake = squeezes.map(squeeze => max(squeeze, 0.0).sqrt() * (rng.float() - 0.5))
  :downward(any_way) =
    @follow(state, levers, shake, negligible: 1e-5 * margin, steps) else return none

  // That way leads to any side. This one takes each limb to the side that it leans to.
  lean = @tipped_torques(state, @least_tip()).map(torque => -torque)
  match take @follow(state, levers, lean, negligible: 0.0, thorough_steps) {
    :downward(leaning_way) => leaning_way
    :balanced(_) => any_way
  }
}

// For each triangle and grip, how hard it's compressed beyond a margin of strain in the softest
// material. That's the torque for each radian with which it would go on turning, once it had begun.
fn Body.squeezes(self, state: Iterate, margin: F64) -> List<F64> {
  var squeezes = List.filled_by(@elements.size, at => {
    element = @elements[at]
    size = element.deformation(state.positions).conformal_part().dot(state.rotations[at])
    2.0 * (element.weight() * (1.0 - size - rounding_angle) - margin * @softest * element.area())
  })

  @hold_idle_triangles(edit squeezes)
  for number, mount in @mounts {
    ignored = 2.0 * (mount.weight * rounding_angle + margin * @softest * mount.area)
    squeezes.push(state.reactions[number].x - ignored)
  }

  squeezes
}

// A tip has to outweigh rounding errors, which grow with the ratio of stiffnesses, but not a lean.
fn Body.least_tip(self) -> F64 { (1e-12 * (@stiffest / @softest)).clamp(1e-7, greatest_tip) }

// A start that isn't bent anywhere has no lean to outweigh.
fn Body.first_tip(self, rotations: [Rotation]) -> F64 {
  is_bent = rotations.any(rotation => (rotation - rotations[0]).max_abs_component() > 1e-8)
  if is_bent { @least_tip() } else { greatest_tip }
}

// The torques as if each squeezed triangle were tipped by up to an angle, always in the same way.
// That chooses a side where nothing favors one, before rounding errors can, which differ from place
// to place.
fn Body.tipped_torques(self, state: Iterate, angle: F64) -> List<F64> {
  squeezes = @squeezes(state, margin: 0.0)
  var rng = random.new(0)
  List.filled_by(squeezes.size, at => {
    state.torques[at] + max(squeezes[at], 0.0) * angle * (2.0 * rng.float() - 1.0)
  })
}

// What a small turn of one triangle's rotation does, for each radian: the forces on its second and
// third corners, and the torque against it if they don't move.
type Lever { corners: Triangle, second: Point, third: Point, resistance: F64 }

fn Lever.new(element: Element, rotation: Rotation, squeeze: F64) -> Lever {
  [_, second, third] = element.gradients()
  change = rotation.perpendicular() * element.weight()
  Lever {
    corners: element.corners,
    second: second.rotate(change),
    third: third.rotate(change),
    resistance: 2.0 * element.weight() - squeeze,
  }
}

type Levers { triangles: List<Lever>, grip_squeezes: List<F64> }

fn Body.levers(self, state: Iterate, squeezes: [F64]) -> Levers {
  triangles = List.filled_by(@elements.size, at => {
    Lever.new(@elements[at], state.rotations[at], squeezes[at])
  })

  grip_squeezes = List.filled_by(@grips.size, number => squeezes[@grip_slot(number)])
  Levers { triangles, grip_squeezes }
}

// The turns of the triangles and grips that some torques lead to.
fn Body.follow(
  self,
  state: Iterate,
  levers: Levers,
  push: [F64],
  negligible: F64,
  steps: Int,
) -> Outcome {
  curvature.follow(
    push,
    negligible,
    steps,
    turns => @torques_against(state, turns, levers),
    torques => @turns_under(torques, state),
  )
}

// How the torques change with small turns, if the vertices follow.
fn Body.torques_against(self, state: Iterate, turns: [F64], levers: Levers) -> List<F64> {
  var forces = List.filled(@rest.size, vec2(0.0, 0.0))
  for at, lever in levers.triangles {
    [a, b, c] = lever.corners
    forces[a] -= (lever.second + lever.third) * turns[at]
    forces[b] += lever.second * turns[at]
    forces[c] += lever.third * turns[at]
  }

  var movements = List.filled(@rest.size, vec2(0.0, 0.0))
  @swivel_slightly(state, turns, edit movements, edit forces)
  @network.displace(edit movements, forces)
  var torques = List.filled_by(levers.triangles.size, at => {
    lever = levers.triangles[at]
    [a, b, c] = lever.corners
    lever.resistance * turns[at]
      - lever.second.dot(movements[b] - movements[a])
      - lever.third.dot(movements[c] - movements[a])
  })

  @hold_idle_triangles(edit torques)
  for number, squeeze in levers.grip_squeezes {
    torques.push(@torque_against_grip(state, number, squeeze, turns, movements))
  }

  torques
}

// Moves the vertices by which each free grip meets the piece, as its small turn would, and adds the
// forces which that puts on their neighbors.
fn Body.swivel_slightly(
  self,
  state: Iterate,
  turns: [F64],
  edit movements: [Point],
  edit forces: [Point],
) {
  for number, placement in state.placements {
    if not placement.is_free { continue }
    change = placement.turn().perpendicular() * turns[@grip_slot(number)]
    for contact in @mounts[number].contacts {
      (element, movement) = (@elements[contact.triangle], contact.arm.rotate(change))
      movements[contact.vertex] = movement
      for corner, gradient in element.gradients() {
        forces[element.corners[corner]] -= movement * contact.gradient.dot(gradient)
      }
    }
  }
}

fn Body.torque_against_grip(
  self,
  state: Iterate,
  number: Int,
  squeeze: F64,
  turns: [F64],
  movements: [Point],
) -> F64 {
  placement = state.placements[number]
  if not placement.is_free { return 0.0 }
  reaction = @mounts[number].reaction(placement.turn(), at => {
    @elements[at].deformation(movements).minus(state.rotations[at].perpendicular() * turns[at])
  })

  reaction.y - squeeze * turns[@grip_slot(number)]
}

// Tries ever smaller steps along a way down, from a radian, for as long as they get better.
fn Body.lowest_along(self, state: Iterate, way: [F64]) -> Iterate? {
  claim if result is some(next) { @leads_down(state, next) }

  largest = try way.map(turn => turn.abs()).max_by(turn => turn)
  var lowest: Iterate? = none
  for halvings in 0..16 {
    scale = 0.5.powi(halvings) / largest
    next = @turned(state, way.map(turn => turn * scale))
    if next.energy < (lowest?.energy else state.energy) {
      lowest = next
    } else if lowest is not none {
      break
    }
  }

  lowest
}
