// The search for one piece's pose.
//
// Plain iterations would take thousands to bend a long limb. So an iteration first tries rotations
// that look ahead along the trend of the last few, and keeps them if the energy falls. Either kind
// stops at any point of balance, so low_point.stet checks a pose before it's called settled.

part of bending

// About how far rounding turns a triangle. A stiff one's torque then turns a soft one much further.
const rounding_angle = 1e-14

// More strain than this doesn't loosen the tolerance, since it may all be in another limb.
const max_counted_strain = 0.1

// Further from balance than this, the torques don't yet show which side a limb leans to.
const glance_tolerance = 0.03

// A search for a body's pose, which has always had at least one iteration.
pub type Descent {
  latest: Iterate,
  history: History,
  tolerance: F64,
  // The angle that the next trend starts from.
  tip: F64,
  has_glanced: Bool = false,
  pub readonly is_settled: Bool,
}

pub fn Descent.positions(self) -> [Point] { @latest.positions }

pub fn Descent.placements(self) -> [Placement] { @latest.placements }

pub fn Descent.energy(self) -> F64 { @latest.energy }

pub fn Descent.step(edit self, body: Body) {
  claim @energy() < (old self).energy()
    or (@is_settled and identical(@energy(), (old self).energy()))

  claim @carries_on(old self, body)

  @advance(body)
  if @is_settled {
    @check_low_point(body)
  } else if not @has_glanced and body.is_balanced(@latest, glance_tolerance) {
    // A frame may end before it settles, and a limb would then stay straight until it jumped. So
    // the first pose that's roughly balanced gets a quick look.
    @has_glanced = true
    @check_low_point(body)
  }
}

// Starts the search again from a lower pose, if this one is only balanced. That's part of the
// iteration that reached it, since a caller may allow just one.
fn Descent.check_low_point(edit self, body: Body) {
  claim @energy() < (old self).energy() or identical(self, old self)
  claim @carries_on(old self, body)

  lower = if @is_settled {
    body.lower_pose(@latest, @tolerance)
  } else {
    body.lower_at_a_glance(@latest, @tolerance)
  }

  @latest = lower else return
  @history = History.new()
  @is_settled = false
}

// Moves toward the nearest balance, which may not be a low point.
fn Descent.advance(edit self, body: Body) {
  claim @energy() < (old self).energy()
    or (@is_settled and identical(@energy(), (old self).energy()))

  claim @carries_on(old self, body)

  if @look_ahead(body) { return }
  @history = History.new()
  rotations = body.next_rotations(@latest)
  next = body.swivel_grips(body.iterate(@latest.positions, rotations, @latest.placements))

  // Only rounding can stop this step from lowering the energy, so there's no more to gain.
  if next.energy < @latest.energy { @accept(body, next) } else { @is_settled = true }
}

fn Descent.accept(edit self, body: Body, take next: Iterate) {
  @is_settled = body.is_balanced(next, @tolerance)
  @latest = next
}

// Tries turning the triangles toward where they seem to be heading, and says whether that helped.
// It extrapolates angles, since extrapolating positions would stretch whatever is turning.
fn Descent.look_ahead(edit self, body: Body) -> Bool {
  claim if result {
    @energy() < (old self).energy()
  } else {
    identical(@energy(), (old self).energy())
  }

  claim @carries_on(old self, body)

  proposal = @propose(body)
  for fraction in step_fractions {
    // The estimate means little beyond a radian. Each turn is limited by itself, so that one wild
    // triangle doesn't hold back the rest.
    turns = proposal.map(turn => turn.clamp(-1.0, 1.0) * fraction)
    next = body.turned(@latest, turns)
    if next.energy < @latest.energy {
      @history.record(turns, @latest.torques, next.torques)
      @tip = body.least_tip()
      @accept(body, next)
      return true
    }
  }

  false
}

// The turns that follow the trend of the last few iterations. A new trend starts from a tip.
fn Descent.propose(edit self, body: Body) -> List<F64> {
  if not @history.is_empty() {
    turns = @history.propose(@latest.torques, torques => body.turns_under(torques, @latest))

    // A trend that calls for over a radian has gone wrong, and could throw a limb to its other
    // side. But a fine mesh always has a few such triangles, which are crushed beside its pins.
    if turns.count(turn => turn.abs() > 1.0) <= turns.size / 1000 { return turns }
    @history = History.new()
  }

  body.turns_under(body.tipped_torques(@latest, @tip), @latest).map(turn => -turn)
}

// Finishes a plain iteration, by turning each free grip to agree with the triangles' rotations.
// Grips that push on each other may overshoot together, so smaller turns are tried too.
fn Body.swivel_grips(self, take state: Iterate) -> Iterate {
  claim identical(result, old state) or @leads_down(old state, result)

  if not state.has_free_grip() { return state }
  var wanted = List.filled(state.torques.size, 0.0)
  for number in 0..@grips.size {
    slot = @grip_slot(number)
    wanted[slot] = -state.torques[slot] / state.resistances[slot]
  }

  for fraction in step_fractions {
    next = @turned(state, wanted.map(turn => turn.clamp(-1.0, 1.0) * fraction))
    if next.energy < state.energy { return next }
  }

  state
}

// Whether the angles that the triangles still want to turn by are small beside the mean strain.
//
// Comparing one energy or position with the last wouldn't do, since a stiff zone can be far from
// its place and barely move. Nor would the mean angle, in which a large torso hides a thin limb.
fn Body.is_balanced(self, state: Iterate, tolerance: F64) -> Bool {
  // An infinite tolerance times no strain would be NaN, and then nothing would be balanced.
  wanted = min(tolerance, F64.max_value()) * state.mean_strain
  allowed = min(wanted + rounding_angle * (@stiffest / @softest), tolerance * max_counted_strain)

  // Hinged zones can give way together, held by only the softest triangles, when none could alone.
  // So the torques have to be too small to turn even those.
  math.sum_of(state.torques, torque => torque.abs()) / (2.0 * @softest * @area) <= allowed
    and @turns_under(state.torques, state).all(turn => turn.abs() <= allowed)
    and not state.has_backward_rotation
}
