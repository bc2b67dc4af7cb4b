// Begins a search from a start, which is the rest mesh or any shape that the caller gave.
//
// `rigid_fit` first brings the start near to the targets. `Descent.new` then reads an opening from
// it, solves for the positions that agree with that, and ends the iteration as any other ends.

part of bending

// A start is far off if its coordinates are over this many times those of the pose that it leads
// to.
const far_off = 100.0

// A shape of the piece, turned and moved as a whole to bring its handles nearest to their targets.
pub fn Body.rigid_fit(
  self,
  shape: [Point],
  targets: [Point],
  grip_targets: [GripTarget] = [],
) -> List<Point> {
  claim result.size == shape.size

  (sources, goals) = (@handles_in(shape, grip_targets), handle_targets(targets, grip_targets))
  (from, to) = (centroid(sources), centroid(goals))
  turn = overall_turn(sources, goals) else no_rotation
  shape.map(point => carried(point, from, turn, to))
}

// Runs a search's first iteration.
pub fn Descent.new(
  body: Body,
  take start: List<Point>,
  targets: [Point],
  tolerance: F64,
  grip_targets: [GripTarget] = [],
) -> Descent {
  claim result.knows_energy(body) and result.positions().size == (old start).size
  claim body.holds(result.placements(), result.positions())
    and meet(result.placements(), grip_targets)
  claim if body.pins.size == targets.size and are_distinct(body.pins) {
    every at, pin in body.pins {
      pin < result.positions().size and identical(result.positions()[pin], targets[at])
    }
  }

  Opening { positions, rotations, placements, is_still } =
    body.opening(start, targets, grip_targets)
  tip = body.first_tip(rotations)
  latest = body.first_iterate(positions, rotations, placements, targets, grip_targets)
  is_settled = body.is_balanced(latest, tolerance)
  var descent = Descent { latest, history: History.new(), tolerance, tip, is_settled }
  if is_still { descent.resume(body, positions) } else { descent.move_free_grips(body) }
  if descent.is_settled { descent.check_low_point(body) }
  descent
}

// What a search takes from its start.
type Opening {
  // The start, with its pins put on their targets.
  positions: List<Point>,
  rotations: List<Rotation>,
  placements: List<Placement>,
  // Whether no handle has moved or turned since the start, which is then a pose to fall back on.
  is_still: Bool,
}

fn Body.opening(
  self,
  take start: List<Point>,
  targets: [Point],
  grip_targets: [GripTarget],
) -> Opening {
  claim result.positions.size == (old start).size
  claim result.placements.size == @grips.size and meet(result.placements, grip_targets)
  claim if @pins.size == targets.size and are_distinct(@pins) {
    every at, pin in @pins {
      pin < result.positions.size and identical(result.positions[pin], targets[at])
    }
  }

  (sources, goals) = (@handles_in(start, grip_targets), handle_targets(targets, grip_targets))
  var rotations = @best_rotations(start)
  @aim_hanging_parts(edit rotations, sources, goals)
  extra = @turn_for_set_grips(start, grip_targets, sources, goals)
  if extra is some(turn) { @turn_all_but_idle(edit rotations, turn) }
  placements = @first_placements(start, grip_targets, extra else no_rotation)

  // A grip that's twisted in place has its pivot where it was, but turning it would tear the start.
  is_still = sources == goals and @are_held_in(start, placements)
  for at, pin in @pins { start[pin] = targets[at] }
  Opening { positions: start, rotations, placements, is_still }
}

// How much further a fitted start should turn, to agree with the grips that are set. That's little,
// unless the handles are close together. Then they alone could turn it right round, as when the
// ends of a curling strip pass each other.
fn Body.turn_for_set_grips(
  self,
  start: [Point],
  grip_targets: [GripTarget],
  sources: [Point],
  goals: [Point],
) -> Rotation? {
  if grip_targets.all(target => target.angle is none) { return none }
  (from, to) = (centroid(sources), centroid(goals))

  // A set grip counts as two more pins, on a spoke that's a small share of the piece's size.
  middle = centroid(@rest)
  spoke = math.sum_of(@rest, vertex => (vertex - middle).length()) / F64(@rest.size) / 4.0
  var all_sources = copy sources, all_goals = copy goals
  for at, found in @grips_in(start, grip_targets) {
    angle = grip_targets[at].angle else continue
    wanted = Placement { ..found, angle }

    // Rounding mustn't seem to turn a grip that's still.
    current = if wanted.fits(@grips[at], @rest, start) { wanted } else { found }
    (before, after) = (current.turn() * spoke, wanted.turn() * spoke)
    all_sources.extend([from + before, from - before])
    all_goals.extend([to + after, to - after])
  }

  overall_turn(all_sources, all_goals)
}

fn Body.turn_all_but_idle(self, edit rotations: [Rotation], turn: Rotation) {
  idle = Set.of(@idle_triangles)
  for at, edit rotation in rotations {
    if not idle.has(at) { rotation = rotation.rotate(turn) }
  }
}

// Each grip on its target. A free one has the angle that it has in the start, after an extra turn.
fn Body.first_placements(
  self,
  start: [Point],
  grip_targets: [GripTarget],
  extra: Rotation,
) -> List<Placement> {
  claim result.size == @grips.size and meet(result, grip_targets)

  found = @grips_in(start, grip_targets)
  List.filled_by(
    @grips.size,
    at => Placement.at(grip_targets[at], free_angle: found[at].angle + angle_of(extra)),
  )
}

// An iteration adds a correction to the positions that it's given, and so keeps their rounding
// errors, which no torque shows. If the start is far off, it's made again from the rest mesh.
fn Body.first_iterate(
  self,
  start: [Point],
  take rotations: List<Rotation>,
  take placements: List<Placement>,
  targets: [Point],
  grip_targets: [GripTarget],
) -> Iterate {
  require start.size == @rest.size

  claim @pins_stay(start, result.positions)
  claim identical(result.placements, old placements) and @holds(result.placements, result.positions)
  claim identical(result.energy, energy_sum(@elements, result.positions))

  first = @iterate(start, rotations, placements)
  is_near = largest_coordinate(start) <= far_off * largest_coordinate(first.positions)
  if is_near and first.energy.is_finite() { return first }
  var near = @rigid_fit(@rest, targets, grip_targets)
  for pin in @pins { near[pin] = start[pin] }
  @iterate(near, first.rotations, first.placements)
}

// Fitting the rotations swivels no grip, and a caller may allow just one iteration in each frame.
// So a piece with a free grip takes one more step in its first.
fn Descent.move_free_grips(edit self, body: Body) {
  claim @carries_on(old self, body)

  if @latest.has_free_grip() and not @is_settled { @advance(body) }
}

// With still handles, a first iteration is held to the rule for later ones: it lowers the energy,
// or the search is over. Otherwise a caller who takes a few iterations in each frame could chase
// rounding errors forever.
fn Descent.resume(edit self, body: Body, start: [Point]) {
  claim if body.pins_stay(start, (old self).positions()) { @carries_on(old self, body) }

  @fall_back_on(body, body.with_grips_at(start, @latest.placements))
  @move_free_grips(body)

  // Putting a free grip back in its place can cost a rounding error, and regaining that is no gain.
  if @latest.has_free_grip() and @latest.energy >= body.energy(start) { @is_settled = true }
}

// If the latest positions are no better than the start, this steps from the start instead.
fn Descent.fall_back_on(edit self, body: Body, start: [Point]) {
  claim is_no_higher(@energy(), energy_sum(body.elements, start))
  claim @is_settled or not (@energy() >= energy_sum(body.elements, start))
  claim if body.pins_stay(start, (old self).positions())
      and body.holds((old self).placements(), start) {
    @carries_on(old self, body)
  }

  energy = body.energy(start)
  if @latest.energy >= energy {
    @latest.positions = start
    @latest.energy = energy
    if not @is_settled { @advance(body) }
  }
}
