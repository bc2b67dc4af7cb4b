// A part that hangs by one vertex is given one rotation at the start, and keeps it. Nothing resists
// its turning, so looking ahead would magnify its rounding errors, and spin it.

part of bending

// Gives each hanging part one rotation throughout, which leaves it unstrained. It keeps its swing,
// which is the angle that it has in the start to the handles' overall turn.
fn Body.aim_hanging_parts(self, edit rotations: [Rotation], sources: [Point], goals: [Point]) {
  if @hanging_parts.is_empty() { return }

  // A start that doesn't show where the pivots are shows no overall turn, and so no swing.
  if not @grips.all(grip => shows_pivot(grip, @rest)) {
    turn = overall_turn(@handles_at_rest(), goals) else no_rotation
    for at in @hanging_parts.flat_map(part => part) { rotations[at] = turn }
    return
  }

  change = @turn_since(sources, goals) else no_rotation
  for part in @hanging_parts {
    var sum = vec2(0.0, 0.0)
    for at in part { sum += rotations[at] * @elements[at].weight() }
    for at in part { rotations[at] = rotation_toward(sum.rotate(change)) }
  }
}

// How much the handles' overall turn from the rest mesh has changed. Turns that were measured from
// one pose to the next wouldn't add up to nothing when the handles came back.
fn Body.turn_since(self, sources: [Point], goals: [Point]) -> Rotation? {
  rest = @handles_at_rest()
  before = try overall_turn(rest, sources)
  after = try overall_turn(rest, goals)
  vec2(before.dot(after), before.cross(after))
}

// The best rotations, except that each hanging part keeps the one that it was given.
fn Body.next_rotations(self, state: Iterate) -> List<Rotation> {
  var rotations = @best_rotations(state.positions)
  for part in @hanging_parts {
    for at in part { rotations[at] = state.rotations[at] }
  }

  rotations
}
