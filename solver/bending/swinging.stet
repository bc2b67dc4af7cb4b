// Checks that a balanced pose has no clear gain left in a swing that next to nothing resists, as in
// a forearm whose grip pivots on the elbow.
//
// The tolerance and the margin for buckling are shares of the strain. But all that drives such a
// swing is the energy that's already there, which goes as the strain's square. So in a barely
// strained pose they miss it, and these checks go by a share of the energy instead.

part of bending

// A gain is clear if its share of the energy is this many times the tolerance. By default that's
// 0.25%, which leaves room for rough estimates within the 1% that a settled pose may give way by.
const clear_gain_per_tolerance = 25.0

// Each correction about squares the error that a step has left.
const max_corrections = 8

// Returns a lower pose, if it finds that this one shouldn't be called settled.
fn Body.give_way(self, state: Iterate, tolerance: F64) -> Iterate? {
  claim if result is some(next) { @leads_down(state, next) }

  margin = state.margin(tolerance)

  // With less energy than this, rounding would drive a swing as hard as the strain does.
  if not (@margin_worth(state.energy) > rounding_angle) {
    return @buckle(state, margin, thorough_steps)
  }

  gain = clear_gain_per_tolerance * max(tolerance, least_margin) * state.energy
  @topple(state, margin, gain) else @slide(state, gain)
}

// The margin that costs about this much energy when the whole piece turns by a radian.
fn Body.margin_worth(self, energy: F64) -> F64 { energy / (@softest * @area) }

// Leaves a point of balance, even by a way down that's too faint for the margin, if it has the
// gain.
fn Body.topple(self, state: Iterate, margin: F64, gain: F64) -> Iterate? {
  claim if result is some(next) { @leads_down(state, next) }

  faint = @margin_worth(gain)
  if faint >= margin { return @buckle(state, margin, thorough_steps) }
  way = try @way_down(state, faint, thorough_steps)
  @buckle(state, margin, thorough_steps) else @swing(state, :downward(way), gain)
}

// Follows the torques that are left to where they'd balance, if that has the gain.
fn Body.slide(self, state: Iterate, gain: F64) -> Iterate? {
  claim if result is some(next) { @leads_down(state, next) }

  // Torques this small couldn't gain that much in a radian. The search ends at such ones too.
  if math.sum_of(state.torques, torque => torque.abs()) <= gain { return none }
  faint = @margin_worth(gain)
  way = @follow_torques(state, @squeezes(state, faint), negligible: gain * faint / 2.0)
  if way is :balanced(turns) and -math.dot(turns, state.torques) < gain / 2.0 { return none }
  @swing(state, way, gain)
}

fn Body.follow_torques(self, state: Iterate, squeezes: [F64], negligible: F64) -> Outcome {
  push = state.torques.map(torque => -torque)
  @follow(state, @levers(state, squeezes), push, negligible, thorough_steps)
}

// Tries a few steps along a way, of up to half a radian, for one that has half of the gain.
fn Body.swing(self, state: Iterate, way: Outcome, gain: F64) -> Iterate? {
  claim if result is some(next) { @leads_down(state, next) }

  (turns, longest) = match way {
    :downward(direction) => (direction[..], F64.infinity())
    :balanced(step) => (step[..], 1.0)
  }

  largest = try turns.map(turn => turn.abs()).max_by(turn => turn)
  for fraction in step_fractions {
    scale = fraction * min(0.5 / largest, longest)
    next = @corrected(@turned(state, turns.map(turn => turn * scale)), gain)
    if next.energy < state.energy and state.energy - next.energy > gain / 2.0 { return next }
  }

  none
}

// A linkage's angles follow a curve, so a straight step strains it by far more than the swing can
// gain. This takes that strain out again, by the Gauss-Newton method.
fn Body.corrected(self, take state: Iterate, gain: F64) -> Iterate {
  claim identical(result, old state) or @leads_down(old state, result)

  no_squeezes = List.filled(state.torques.size, 0.0)
  for _ in 0..max_corrections {
    :balanced(turns) =
      @follow_torques(state, no_squeezes, negligible: 1e-10 * state.energy) else break
    next = @turned(state, turns)
    if not (next.energy < state.energy and state.energy - next.energy > gain / 16.0) { break }
    state = next
  }

  state
}
