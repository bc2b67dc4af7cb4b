// Measures how hard each stiff zone is to turn as a whole, so that a search can turn it that way.

part of bending

// Measuring a zone's resistance adds about one iteration's work to the setup. Those past this count
// share a few trials, which give each an estimate. None can be left out, since a zone that doesn't
// turn as a whole seems balanced wherever it is.
const max_measured_zones = 100
const shared_trials = 16

// A stiff triangle resists turning by itself with all its stiffness, but a whole zone is only held
// back by what's around it. Without this, a zone that's twice as stiff would turn half as fast.
//
// A grip that touches a zone can only swivel easily if the zone turns too. So such a zone is listed
// again with its grips, for when they're all free.
type TurningZone { triangles: List<Int>, grips: List<Int>, resistance: F64 }

// It starts with the least resistance that it may have. Almost nothing resists a zone with a tiny
// joint, so without a floor rounding would spin it.
fn TurningZone.new(zone: Zone, grips: [Int] = []) -> TurningZone {
  TurningZone { triangles: zone.triangles, grips, resistance: zone.soft_weight / 1000.0 }
}

// Idle triangles are left out, so that they don't turn with a zone that they touch.
fn Body.stiff_zones(self, elements: [Element], fixed: [Int]) -> List<Zone> {
  idle = Set.of(@idle_triangles)
  if idle.is_empty() { return zones.find(@rest.size, elements, fixed) }
  active = List.filled_by(elements.size, at => at).filter(at => not idle.has(at))
  zones.find(@rest.size, active.map(at => elements[at]), fixed)
    .map(zone => Zone { ..zone, triangles: zone.triangles.map(at => active[at]) })
}

// The stiff zones that grips touch, each with those grips.
fn Body.gripped_zones(self) -> List<TurningZone> {
  if @grips.is_empty() { return [] }

  // A grip joins all that it touches, as if its vertices were one.
  holders = find_holders(@rest.size, @grips)
  var joined = copy @elements
  for edit element in joined {
    for edit corner in element.corners {
      if holders[corner] is some(number) { corner = @grips[number].vertices[0] }
    }
  }

  var found = List<TurningZone>()
  for zone in @stiff_zones(joined, @pins) {
    touched =
      zone.triangles.flat_map(at => joined[at].corners.filter_map(corner => holders[corner]))
    if not touched.is_empty() { found.push(TurningZone.new(zone, Set.of(touched).keys())) }
  }

  found
}

fn Body.measure_zones(self, take found: List<TurningZone>) -> List<TurningZone> {
  first = found.first_items(max_measured_zones)
  resistances = first.map(zone => @resistance_to(zone.triangles, zone.grips))
    + @estimate_resistances(found[first.size..])
  for at, edit zone in found { zone.resistance = max(resistances[at], zone.resistance) }
  found
}

// Turns all the zones at once, by random angles, and compares each one's torques with its turns.
// That gives its resistance, or somewhat more if the others push on it.
fn Body.estimate_resistances(self, found: [TurningZone]) -> List<F64> {
  if found.is_empty() { return [] }
  placements = @grips.map(grip => Placement { pivot: grip.pivot, angle: 0.0, is_free: true })
  at_rest = @iterate(@rest, List.filled(@elements.size, no_rotation), placements)
  levers = @levers(at_rest, squeezes: at_rest.torques.map(_ => 0.0))
  slots = found.map(zone => zone.triangles + zone.grips.map(number => @grip_slot(number)))

  // For each zone, these add up over the trials as the root of a sum of squares.
  var all_turns = List.filled(found.size, 0.0), all_torques = List.filled(found.size, 0.0)
  var rng = random.new(0)
  for _ in 0..shared_trials {
    var turns = List.filled(at_rest.torques.size, 0.0)
    for number, own in slots {
      turn = rng.normal()
      all_turns[number] = all_turns[number].hypot(turn)
      for at in own { turns[at] += turn }
    }

    torques = @torques_against(at_rest, turns, levers)
    for number, own in slots {
      all_torques[number] = all_torques[number].hypot(math.sum_of(own, at => torques[at]))
    }
  }

  List.filled_by(found.size, number => all_torques[number] / all_turns[number])
}

// Gives some triangles and grips a quarter turn, while all others are held, and measures how hard
// that is.
fn Body.resistance_to(self, triangles: [Int], grips: [Int]) -> F64 {
  var rotations = List.filled(@elements.size, no_rotation)
  var placements = @grips.map(grip => Placement { pivot: grip.pivot, angle: 0.0 })
  for at in triangles { rotations[at] = no_rotation.perpendicular() }
  for number in grips { placements[number].angle = math.pi / 2.0 }
  @turn_held_triangles(edit rotations, placements)
  positions = @best_fit(@with_grips_at(@rest, placements), rotations, placements).positions
  energy = math.sum_of_pairs(@elements, rotations, (element, rotation) => {
    element.weight() * element.deformation(positions).minus(rotation).size_squared()
  })

  energy / 2.0
}

// Estimates the angles that the torques would turn the triangles and grips by.
fn Body.turns_under(self, torques: [F64], state: Iterate) -> List<F64> {
  var turns = List.filled_by(torques.size, at => torques[at] / state.resistances[at])
  for zone in @turning_zones {
    if not zone.grips.all(number => state.placements[number].is_free) { continue }
    var torque = math.sum_of(zone.triangles, at => torques[at])
    for number in zone.grips { torque += torques[@grip_slot(number)] }
    turn = torque / zone.resistance
    for at in zone.triangles { turns[at] += turn }
    for number in zone.grips { turns[@grip_slot(number)] += turn }
  }

  turns
}
