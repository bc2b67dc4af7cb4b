// A piece that bends, and its setup.

part of bending

// A connected piece, and all that can be worked out before its targets are known.
pub type Body {
  pub readonly rest: List<Point>,
  pub readonly elements: List<Element>,
  pub readonly pins: List<Int>,
  pub readonly grips: List<Grip>,
  mounts: List<Mount>,
  network: Network,
  area: F64,
  // The least and greatest stiffness of its triangles.
  softest: F64,
  stiffest: F64,
  // The triangles of each part that hangs by one vertex.
  hanging_parts: List<List<Int>>,
  // The triangles whose rotations aren't searched for, since they hang or a grip holds them.
  idle_triangles: List<Int>,
  turning_zones: List<TurningZone> = [],
}
  claim every pin in @pins { 0 <= pin < @rest.size and not @network.moves(pin) }
  claim every grip in @grips {
    every vertex in grip.vertices { 0 <= vertex < @rest.size and not @network.moves(vertex) }
  }
  claim are_apart(@pins, @grips)

// Returns none if the piece can't be solved within an F64's precision.
pub fn Body.new(
  take rest: List<Point>,
  take elements: List<Element>,
  take pins: List<Int>,
  take grips: List<Grip> = [],
) -> Body? {
  proved require are_apart(pins, grips)

  claim if result is some(body) {
    identical(body.rest, old rest)
      and identical(body.elements, old elements)
      and body.pins == old pins
      and identical(body.grips, old grips)
  }

  fixed = fixed_vertices(pins, grips)
  var is_fixed = List.filled(rest.size, false)
  for vertex in fixed { is_fixed[vertex] = true }

  // These are the cotangent weights, times each triangle's stiffness.
  var edges = List<Spring>()
  for element in elements {
    gradients = element.gradients()
    for (a, b) in [(0, 1), (1, 2), (2, 0)] {
      strength = -element.weight() * gradients[a].dot(gradients[b])
      edges.push(Spring { from: element.corners[a], to: element.corners[b], strength })
    }
  }

  var area = 0.0, softest = F64.infinity(), stiffest = 0.0
  for element in elements {
    area += element.area()
    softest = min(softest, element.stiffness)
    stiffest = max(stiffest, element.stiffness)
  }

  network = try Network.factor(is_fixed, edges)
  hanging_parts = hanging.find(rest.size, elements, fixed)
  mounts = find_mounts(rest, elements, grips)
  idle_triangles = hanging_parts.flat_map(part => part) + mounts.flat_map(mount => mount.inside)
  var body = Body {
    rest,
    elements,
    pins,
    grips,
    mounts,
    network,
    area,
    softest,
    stiffest,
    hanging_parts,
    idle_triangles,
  }

  for number in 0..body.mounts.size { body.mounts[number].resistance = body.measure_grip(number) }
  stiff = body.stiff_zones(body.elements, fixed).map(zone => TurningZone.new(zone))
  body.turning_zones = body.measure_zones(stiff) + body.measure_zones(body.gripped_zones())
  body
}

// The vertices that the network doesn't move.
fn fixed_vertices(pins: [Int], grips: [Grip]) -> List<Int> {
  claim every pin in pins { result.has(pin) }
  claim every grip in grips {
    every vertex in grip.vertices { result.has(vertex) }
  }

  pins + grips.flat_map(grip => grip.vertices)
}

// A free grip's angle is searched for together with the triangles' rotations. So each list of
// turns, torques, resistances or squeezes has a slot for each triangle, and then one for each grip.
fn Body.grip_slot(self, number: Int) -> Int { @elements.size + number }

fn Body.hold_idle_triangles(self, edit torques: [F64]) {
  for at in @idle_triangles { torques[at] = 0.0 }
}
