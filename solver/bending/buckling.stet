// Tells a low point of the energy from a point of balance, such as a straight arm that's pushed
// along its length.

part of bending

// A pose has to give way even with this share of the mean strain taken off. Otherwise a part that's
// free to swing would be sent after every small error in the pose.
const least_margin = 1e-4

// How many steps a search for a way down may take. Each costs about half an iteration.
const thorough_steps = 1000

// Further from balance than this, the torques don't yet show which side a limb leans to.
const glance_tolerance = 0.03

// A glance has to fit in a frame, but a small piece has time to find a fainter way down.
fn Body.glance_steps(self) -> Int { 8 + 1000 / @elements.size }

fn Iterate.margin(self, tolerance: F64) -> F64 {
  max(tolerance, least_margin) * min(@mean_strain, max_counted_strain)
}

// Returns a lower pose, if it finds that this one is only balanced.
fn Body.buckle(self, state: Iterate, margin: F64, steps: Int) -> Iterate? {
  claim if result is some(next) { @leads_down(state, next) }

  @lowest_along(state, try @way_down(state, margin, steps))
}

// Finds turns of the triangles and grips along which the energy curves downward.
fn Body.way_down(self, state: Iterate, margin: F64, steps: Int) -> List<F64>? {
  squeezes = @squeezes(state, margin)
  if not squeezes.any(squeeze => squeeze > 0.0) { return none }
  levers = @levers(state, squeezes)

  // Only what's squeezed can give way, so that's all that has to be shaken. Any way down that's
  // steeper than the margin then takes up far more of the shake than the search may leave.
  var rng = random.new(1)
  shake = squeezes.map(squeeze => max(squeeze, 0.0).sqrt() * (rng.float() - 0.5))
  :downward(any_way) =
    @follow(state, levers, shake, negligible: 1e-5 * margin, steps) else return none

  // That way leads to any side. This one takes each limb to the side that it leans to.
  lean = @tipped_torques(state, @least_tip()).map(torque => -torque)
  match take @follow(state, levers, lean, negligible: 0.0, thorough_steps) {
    :downward(leaning_way) => leaning_way
    :balanced(_) => any_way
  }
}

// The turns of the triangles and grips that some torques lead to.
fn Body.follow(
  self,
  state: Iterate,
  levers: Levers,
  push: [F64],
  negligible: F64,
  steps: Int,
) -> Outcome {
  curvature.follow(
    push,
    negligible,
    steps,
    turns => @torques_against(state, turns, levers),
    torques => @turns_under(torques, state),
  )
}

// Tries ever smaller steps along a way down, from a radian, for as long as they get better.
fn Body.lowest_along(self, state: Iterate, way: [F64]) -> Iterate? {
  claim if result is some(next) { @leads_down(state, next) }

  largest = try way.map(turn => turn.abs()).max_by(turn => turn)
  var lowest: Iterate? = none
  for halvings in 0..16 {
    scale = 0.5.powi(halvings) / largest
    next = @turned(state, way.map(turn => turn * scale))
    if next.energy < (lowest?.energy else state.energy) {
      lowest = next
    } else if lowest is not none {
      break
    }
  }

  lowest
}
