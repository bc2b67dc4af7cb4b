// Tells a low point of the energy from a pose that's only balanced, by trying to find a lower one.
// There are three ways down, which are tried in this order:
//
// - A steep curve. The energy curves downward by more than a margin, as in a straight arm that's
//   pushed along its length. Any gain counts.
// - A faint curve, which is within that margin. It has to lead to a clear gain.
// - The torques that are left. They have to lead to a clear gain too.
//
// The last two are for a part that next to nothing resists, such as a forearm whose grip pivots on
// the elbow. The tolerance and the margin are shares of the strain, but all that drives such a part
// is the energy, which goes as the strain's square. So a clear gain is a share of the energy.
//
// Each `lower_` function returns a lower pose if it finds one, and each `_step_along` function
// turns a way down into such a pose.

part of bending

// A curve is steep if it's still there with this share of the mean strain taken off. Otherwise a
// part that's free to turn would be sent after every small error in the pose.
const least_margin = 1e-4

// A gain is clear if its share of the energy is this many times the tolerance. By default that's
// 0.25%, which leaves room for rough estimates within the 1% that a settled pose may give way by.
const clear_gain_per_tolerance = 25.0

// One step goes only part of the way down, so it needs just this share of a clear gain.
const least_share_for_step = 1.0 / 2.0

// A correction costs a whole search, and about squares the error that's left. So they stop at one
// that gains under this share of a clear gain, which is small beside what a step needs.
const least_share_for_correction = 1.0 / 16.0
const max_corrections = 8

// How many steps a search for a way down may take. Each costs about half an iteration.
const thorough_steps = 1000

// The check that a balanced pose has to pass before it's called settled.
fn Body.lower_pose(self, state: Iterate, tolerance: F64) -> Iterate? {
  claim if result is some(next) { @leads_down(state, next) }

  margin = state.margin(tolerance)
  gain = @clear_gain(state, tolerance) else return @lower_by_steep_curve(state, margin)
  @lower_by_any_curve(state, margin, gain) else @lower_by_torques(state, gain)
}

// A check that fits in a frame. A small piece has time to look for longer.
fn Body.lower_at_a_glance(self, state: Iterate, tolerance: F64) -> Iterate? {
  claim if result is some(next) { @leads_down(state, next) }

  @lower_by_steep_curve(state, state.margin(tolerance), steps: 8 + 1000 / @elements.size)
}

fn Iterate.margin(self, tolerance: F64) -> F64 {
  max(tolerance, least_margin) * min(@mean_strain, max_counted_strain)
}

// There's none if the energy is so small that rounding would turn a part as hard as it does.
fn Body.clear_gain(self, state: Iterate, tolerance: F64) -> F64? {
  if not (@margin_worth(state.energy) > rounding_angle) { return none }
  clear_gain_per_tolerance * max(tolerance, least_margin) * state.energy
}

// The margin that costs about this much energy when the whole piece turns by a radian.
fn Body.margin_worth(self, energy: F64) -> F64 { energy / (@softest * @area) }

fn Body.lower_by_steep_curve(
  self,
  state: Iterate,
  margin: F64,
  steps: Int = thorough_steps,
) -> Iterate? {
  claim if result is some(next) { @leads_down(state, next) }

  @best_step_along(state, try @downward_curve(state, margin, steps))
}

fn Body.lower_by_any_curve(self, state: Iterate, margin: F64, gain: F64) -> Iterate? {
  claim if result is some(next) { @leads_down(state, next) }

  // In a well strained pose, every curve that could have the gain is a steep one.
  faint = @margin_worth(gain)
  if faint >= margin { return @lower_by_steep_curve(state, margin) }

  // Most poses have no downward curve at all, and this one search shows that for both kinds. But a
  // curve that it finds may be of either. So a second one looks for just a steep curve, which needs
  // no clear gain.
  curve = try @downward_curve(state, faint, thorough_steps)
  @lower_by_steep_curve(state, margin) else @clear_step_along(state, :downward(curve), gain)
}

// Follows the torques to where they'd balance.
fn Body.lower_by_torques(self, state: Iterate, gain: F64) -> Iterate? {
  claim if result is some(next) { @leads_down(state, next) }

  // Torques this small couldn't have the gain in a radian.
  if math.sum_of(state.torques, torque => torque.abs()) <= gain { return none }

  // The search ends at such ones too. It measures them times the angle that they turn the piece by,
  // which is half their margin, since a triangle resists with twice its weight.
  faint = @margin_worth(gain)
  way = @follow_torques(state, @squeezes(state, faint), negligible: gain * faint / 2.0)

  // A step isn't tried if the estimate of its gain already falls short.
  if way is :balanced(turns) and -math.dot(turns, state.torques) < gain * least_share_for_step {
    return none
  }

  @clear_step_along(state, way, gain)
}

// Finds turns of the triangles and grips along which the energy curves downward, beyond a margin.
fn Body.downward_curve(self, state: Iterate, margin: F64, steps: Int) -> List<F64>? {
  squeezes = @squeezes(state, margin)
  if not squeezes.any(squeeze => squeeze > 0.0) { return none }
  levers = @levers(state, squeezes)

  // Only what's squeezed can give way, so that's all that has to be shaken. Any way down that's
  // steeper than the margin then takes up far more of the shake than the search may leave.
  var rng = random.new(1)
  shake = squeezes.map(squeeze => max(squeeze, 0.0).sqrt() * (rng.float() - 0.5))
  :downward(any_way) =
    @follow(state, levers, shake, negligible: 1e-5 * margin, steps) else return none

  // That way leads to any side. This one takes each limb to the side that it leans to.
  lean = @tipped_torques(state, @least_tip()).map(torque => -torque)
  match take @follow(state, levers, lean, negligible: 0.0, thorough_steps) {
    :downward(leaning_way) => leaning_way
    :balanced(_) => any_way
  }
}

fn Body.follow_torques(self, state: Iterate, squeezes: [F64], negligible: F64) -> Outcome {
  push = state.torques.map(torque => -torque)
  @follow(state, @levers(state, squeezes), push, negligible, thorough_steps)
}

// Tries ever smaller steps along a way down, from a radian, for as long as they get better.
fn Body.best_step_along(self, state: Iterate, way: [F64]) -> Iterate? {
  claim if result is some(next) { @leads_down(state, next) }

  largest = try way.map(turn => turn.abs()).max_by(turn => turn)
  var lowest: Iterate? = none
  for halvings in 0..16 {
    scale = 0.5.powi(halvings) / largest
    next = @turned(state, way.map(turn => turn * scale))
    if next.energy < (lowest?.energy else state.energy) {
      lowest = next
    } else if lowest is not none {
      break
    }
  }

  lowest
}

// Tries a few steps along a way down, of up to half a radian, for one that has its share of a clear
// gain.
fn Body.clear_step_along(self, state: Iterate, way: Outcome, gain: F64) -> Iterate? {
  claim if result is some(next) { @leads_down(state, next) }

  (turns, longest) = match way {
    :downward(direction) => (direction[..], F64.infinity())
    :balanced(step) => (step[..], 1.0)
  }

  largest = try turns.map(turn => turn.abs()).max_by(turn => turn)
  for fraction in step_fractions {
    scale = fraction * min(0.5 / largest, longest)
    next = @corrected(@turned(state, turns.map(turn => turn * scale)), gain)
    if next.is_below(state, by: gain * least_share_for_step) { return next }
  }

  none
}

// A linkage's angles follow a curved path, so a straight step strains it by far more than it can
// gain. This takes that strain out again, by the Gauss-Newton method.
fn Body.corrected(self, take state: Iterate, gain: F64) -> Iterate {
  claim identical(result, old state) or @leads_down(old state, result)

  no_squeezes = List.filled(state.torques.size, 0.0)
  for _ in 0..max_corrections {
    :balanced(turns) =
      @follow_torques(state, no_squeezes, negligible: 1e-10 * state.energy) else break
    next = @turned(state, turns)
    if not next.is_below(state, by: gain * least_share_for_correction) { break }
    state = next
  }

  state
}

fn Iterate.is_below(self, other: Iterate, by: F64) -> Bool {
  @energy < other.energy and other.energy - @energy > by
}
