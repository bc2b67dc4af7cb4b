// How grips hold a piece that bends. Their vertices are fixed in the network, as pins are, and are
// put in place before each solve.

part of bending

// Measuring a grip's resistance adds about one iteration's work to the setup. A piece's grips past
// this count get an estimate, which is too high, and so takes more iterations.
const max_measured_grips = 100

// How a grip meets the piece's triangles.
type Mount {
  // The triangles whose corners it holds all three of. They're never strained, and turn with it.
  inside: List<Int> = [],
  // The other triangles' corners that it holds, with those triangles' total weight and area.
  contacts: List<Contact> = [],
  weight: F64 = 0.0,
  area: F64 = 0.0,
  // The torque for each radian against its turning, while all other rotations are held.
  resistance: F64 = 0.0,
}

// `arm` leads from the pivot to the vertex at rest. `gradient` is its corner's, times the weight.
type Contact { triangle: Int, vertex: Int, arm: Point, gradient: Point }

// For each vertex, the grip that holds it.
fn find_holders(vertex_count: Size, grips: [Grip]) -> List<Int?> {
  var holders: List<Int?> = List.filled(vertex_count, none)
  for number, grip in grips {
    for vertex in grip.vertices { holders[vertex] = number }
  }

  holders
}

fn find_mounts(rest: [Point], elements: [Element], grips: [Grip]) -> List<Mount> {
  if grips.is_empty() { return [] }
  holders = find_holders(rest.size, grips)
  var mounts = List.filled(grips.size, Mount {})
  for at, element in elements {
    [a, b, c] = element.corners
    if holders[a] is some(number) and holders[b] == number and holders[c] == number {
      mounts[number].inside.push(at)
      continue
    }

    for corner, vertex in element.corners {
      number = holders[vertex] else continue
      mounts[number].add_contact(at, element, corner, arm: rest[vertex] - grips[number].pivot)
    }
  }

  mounts
}

// The resistance that this adds is an estimate, in which no other vertex gives way.
fn Mount.add_contact(edit self, triangle: Int, element: Element, corner: Int, arm: Point) {
  (weight, gradient) = (element.weight(), element.gradients()[corner])
  @contacts.push(Contact {
    triangle,
    vertex: element.corners[corner],
    arm,
    gradient: gradient * weight,
  })

  @weight += weight
  @area += element.area()
  @resistance += weight * (gradient * arm.length()).length_squared()
}

fn Body.measure_grip(self, number: Int) -> F64 {
  mount = @mounts[number]
  measured = if number < max_measured_grips {
    @resistance_to([], [number])
  } else {
    mount.resistance
  }

  // Nothing resists a grip whose pivot is on a hinge, so without a floor rounding would spin it.
  max(measured, @softest * mount.area / 1000.0)
}

// How hard the triangles push a grip's vertices toward its pivot, as x, and the torque that they
// put on it, as y. `misfit` gives a triangle's deformation, less its rotation.
fn Mount.reaction(self, turn: Rotation, misfit: fn(Int) -> Deformation) -> Point {
  var sum = vec2(0.0, 0.0)
  for contact in @contacts {
    (arm, force) = (contact.arm.rotate(turn), misfit(contact.triangle).apply(contact.gradient))
    sum += vec2(arm.dot(force), arm.cross(force))
  }

  sum
}

// The reaction on each free grip once the vertices have made their movements, and 0 for the others.
fn Body.reactions(
  self,
  positions: [Point],
  movements: [Point],
  rotations: [Rotation],
  placements: [Placement],
) -> List<Point> {
  List.filled_by(placements.size, number => {
    if not placements[number].is_free { return vec2(0.0, 0.0) }
    @mounts[number].reaction(placements[number].turn(), at => {
      element = @elements[at]
      element.deformation(positions).minus(rotations[at]).plus(element.deformation(movements))
    })
  })
}

// Adds each grip's torque and resistance. Like a triangle, it turns more easily when it's squeezed.
fn Body.add_grip_slots(self, edit state: Iterate) {
  for number, reaction in state.reactions {
    unloaded = @mounts[number].resistance
    loaded = max((unloaded - reaction.x).hypot(reaction.y), 0.25 * unloaded)
    state.torques.push(reaction.y)

    // A set grip's own resistance may have overflowed, and any other keeps it still.
    state.resistances.push(if state.placements[number].is_free { loaded } else { 1.0 })
  }
}

fn Iterate.has_free_grip(self) -> Bool { @placements.any(placement => placement.is_free) }

// Where a shape has each grip.
fn Body.grips_in(self, shape: [Point], grip_targets: [GripTarget]) -> List<Placement> {
  List.filled_by(@grips.size, at => Placement.of(@grips[at], @rest, shape, grip_targets[at].pivot))
}

// Where a shape has each pin, and then each grip's pivot.
fn Body.handles_in(self, shape: [Point], grip_targets: [GripTarget]) -> List<Point> {
  @pins.map(pin => shape[pin]) + @grips_in(shape, grip_targets).map(found => found.pivot)
}

fn Body.handles_at_rest(self) -> List<Point> {
  @pins.map(pin => @rest[pin]) + @grips.map(grip => grip.pivot)
}

// The targets in the same order.
fn handle_targets(targets: [Point], grip_targets: [GripTarget]) -> List<Point> {
  targets + grip_targets.map(target => target.pivot)
}

fn Body.with_grips_at(self, take positions: List<Point>, placements: [Placement]) -> List<Point> {
  require placements.size == @grips.size

  claim @pins_stay(old positions, result) and @holds(placements, result)

  for number, grip in @grips {
    turn = placements[number].turn()
    for at, vertex in grip.vertices {
      invariant every done in 0..number { @holds_grip(done, placements[done], positions) }
      invariant every done in grip.vertices[..at] {
        done < positions.size
          and identical(positions[done], placements[number].carry(grip, @rest[done]))
      }

      positions[vertex] = carried(@rest[vertex], grip.pivot, turn, placements[number].pivot)
    }
  }

  positions
}

fn Body.are_held_in(self, shape: [Point], placements: [Placement]) -> Bool {
  for at, grip in @grips {
    if not placements[at].fits(grip, @rest, shape) { return false }
  }

  true
}

fn Body.turn_held_triangles(self, edit rotations: [Rotation], placements: [Placement]) {
  for number, mount in @mounts {
    turn = placements[number].turn()
    for at in mount.inside { rotations[at] = turn }
  }
}
