// Bends one piece that has several handles, by as-rigid-as-possible iteration. Each iteration gives
// every triangle a rotation, and solves for the positions that best agree with those. Each half
// minimizes the same energy with the other half held still, so neither can raise it.
//
// By itself that takes thousands of iterations to bend a long limb. So an iteration first tries
// rotations that look ahead along the trend of the last few, and keeps them if the energy falls.
// Either kind stops at any point of balance, so buckling.stet and swinging.stet check that it's a
// low point.

part bending/body, bending/turning_zones, bending/gripping
part bending/buckling, bending/swinging

import math
import random
import vectors { vec2 }
import ./curvature { Outcome }
import ./element {
  Deformation, Element, Point, Rotation, Triangle, energy_sum, largest_coordinate, no_rotation,
  rotation_by, rotation_toward,
}
import ./grip { Grip, GripTarget, Placement, angle_of, are_apart, shows_pivot }
import ./hanging
import ./quasi_newton { History }
import ./rigid { carried, centroid, overall_turn }
import ./springs { Network, Spring }
import ./zones { Zone }

// About how far rounding turns a triangle. A stiff one's torque then turns a soft one much further.
const rounding_angle = 1e-14

// More strain than this doesn't loosen the tolerance, since it may all be in another limb.
const max_counted_strain = 0.1

// A start is far off if its coordinates are over this many times those of the pose that it leads
// to.
const far_off = 100.0

// A shape of the piece, turned and moved as a whole to bring its handles nearest to their targets.
pub fn Body.rigid_fit(
  self,
  shape: [Point],
  targets: [Point],
  grip_targets: [GripTarget] = [],
) -> List<Point> {
  claim result.size == shape.size

  (sources, goals) = (@handles_in(shape, grip_targets), handle_targets(targets, grip_targets))
  (from, to) = (centroid(sources), centroid(goals))
  turn = overall_turn(sources, goals) else no_rotation
  shape.map(point => carried(point, from, turn, to))
}

// A misfit is the conformal part of a triangle's deformation, less the rotation that it was given.
type Fit { positions: List<Point>, misfits: List<Point>, reactions: List<Point> }

// Finds the positions that best agree with the rotations, leaving pinned and held vertices alone.
//
// It solves for a correction, so rounding errors shrink with the forces and don't build up. The
// misfits follow from that correction too. Measured from the rounded positions, they'd give a stiff
// zone a torque that depends on how far it is from the origin.
fn Body.best_fit(
  self,
  take positions: List<Point>,
  rotations: [Rotation],
  placements: [Placement],
) -> Fit {
  claim @pins_stay(old positions, result.positions)
  claim if @holds(placements, old positions) { @holds(placements, result.positions) }

  still = vec2(0.0, 0.0)
  var forces = List.filled(positions.size, still), misfits = List.filled(@elements.size, still)
  for at, element in @elements {
    misfit = element.deformation(positions).minus(rotations[at])
    misfits[at] = misfit.conformal_part()
    for corner, gradient in element.gradients() {
      forces[element.corners[corner]] -= misfit.apply(gradient) * element.weight()
    }
  }

  var movements = List.filled(positions.size, still)
  @network.displace(edit movements, forces)
  for at, element in @elements {
    misfits[at] += element.deformation(movements).conformal_part()
  }

  reactions = @reactions(positions, movements, rotations, placements)

  // Even adding 0 would change a pin that's at -0.
  for at, movement in movements {
    if movement != still { positions[at] += movement }
  }

  Fit { positions, misfits, reactions }
}

fn Body.best_rotations(self, positions: [Point]) -> List<Rotation> {
  @elements.map(element => element.deformation(positions).best_rotation())
}

// The best rotations, except that each hanging part has one throughout, which leaves it unstrained.
fn Body.first_rotations(self, start: [Point], sources: [Point], goals: [Point]) -> List<Rotation> {
  var rotations = @best_rotations(start)
  if @hanging_parts.is_empty() { return rotations }

  // Without its pivots, a start doesn't show what angle a part had to their overall turn.
  if not @grips.all(grip => shows_pivot(grip, @rest)) {
    turn = overall_turn(@handles_at_rest(), goals) else no_rotation
    for at in @hanging_parts.flat_map(part => part) { rotations[at] = turn }
    return rotations
  }

  swing = @turn_since(sources, goals) else no_rotation
  for part in @hanging_parts {
    var sum = vec2(0.0, 0.0)
    for at in part { sum += rotations[at] * @elements[at].weight() }
    for at in part { rotations[at] = rotation_toward(sum.rotate(swing)) }
  }

  rotations
}

// The best rotations, except that each hanging part keeps the one that it was given.
fn Body.next_rotations(self, state: Iterate) -> List<Rotation> {
  var rotations = @best_rotations(state.positions)
  for part in @hanging_parts {
    for at in part { rotations[at] = state.rotations[at] }
  }

  rotations
}

// How much the handles' overall turn from the rest mesh has changed. Turns that were measured from
// one pose to the next wouldn't add up to nothing when the handles came back.
fn Body.turn_since(self, sources: [Point], goals: [Point]) -> Rotation? {
  rest = @handles_at_rest()
  before = try overall_turn(rest, sources)
  after = try overall_turn(rest, goals)
  vec2(before.dot(after), before.cross(after))
}

fn Body.energy(self, positions: [Point]) -> F64 {
  claim identical(result, energy_sum(@elements, positions))

  var total = 0.0
  for element in @elements {
    total += element.weight() * element.deformation(positions).strain_squared()
  }

  total
}

// The outcome of one iteration.
type Iterate {
  rotations: List<Rotation>,
  placements: List<Placement>,
  positions: List<Point>,
  // The energy of those positions, with each triangle given its best rotation.
  energy: F64 = 0.0,
  mean_strain: F64 = 0.0,
  reactions: List<Point>,
  // For each triangle and grip, half the first and second derivatives of the energy by its angle.
  torques: List<F64> = [],
  resistances: List<F64> = [],
  // A rotation that's opposite to its best one has no torque either, so that's noted separately.
  has_backward_rotation: Bool = false,
}

fn Body.iterate(
  self,
  from: [Point],
  take rotations: List<Rotation>,
  take placements: List<Placement> = [],
) -> Iterate {
  claim @pins_stay(from, result.positions)
  claim identical(result.placements, old placements) and @holds(result.placements, result.positions)
  claim identical(result.energy, energy_sum(@elements, result.positions))

  @turn_held_triangles(edit rotations, placements)
  Fit { positions, misfits, reactions } =
    @best_fit(@with_grips_at(from, placements), rotations, placements)
  var next = Iterate { positions, rotations, placements, reactions }
  for at, element in @elements {
    invariant identical(next.energy, energy_sum(@elements[..at], next.positions))

    deformation = element.deformation(next.positions)
    strain_squared = deformation.strain_squared()
    next.energy += element.weight() * strain_squared
    next.mean_strain += element.area() / @area * strain_squared.sqrt()

    // A crushed triangle turns freely, so without a floor it would be sent spinning.
    conformal = deformation.conformal_part()
    next.torques.push(2.0 * element.weight() * misfits[at].cross(next.rotations[at]))
    next.resistances.push(2.0 * element.weight() * max(conformal.length(), 0.25))
    if conformal.dot(next.rotations[at]) < 0.0 { next.has_backward_rotation = true }
  }

  @hold_idle_triangles(edit next.torques)
  @add_grip_slots(edit next)
  next
}

// An iteration adds a correction to the positions that it's given, and so keeps their rounding
// errors, which no torque shows. If the start is far off, it's made again from the rest mesh.
fn Body.first_iterate(
  self,
  start: [Point],
  take rotations: List<Rotation>,
  take placements: List<Placement>,
  targets: [Point],
  grip_targets: [GripTarget],
) -> Iterate {
  require start.size == @rest.size

  claim @pins_stay(start, result.positions)
  claim identical(result.placements, old placements) and @holds(result.placements, result.positions)
  claim identical(result.energy, energy_sum(@elements, result.positions))

  first = @iterate(start, rotations, placements)
  is_near = largest_coordinate(start) <= far_off * largest_coordinate(first.positions)
  if is_near and first.energy.is_finite() { return first }
  var near = @rigid_fit(@rest, targets, grip_targets)
  for pin in @pins { near[pin] = start[pin] }
  @iterate(near, first.rotations, first.placements)
}

// The iteration that follows from turning each triangle's rotation, and each free grip, by an
// angle.
fn Body.turned(self, state: Iterate, turns: [F64]) -> Iterate {
  claim @handles_carry_on(state, result)
  claim identical(result.energy, energy_sum(@elements, result.positions))

  rotations =
    List.filled_by(@elements.size, at => state.rotations[at].rotate(rotation_by(turns[at])))
  placements =
    List.filled_by(@grips.size, at => state.placements[at].swiveled(turns[@elements.size + at]))
  @iterate(state.positions, rotations, placements)
}

// Whether the angles that the triangles still want to turn by are small beside the mean strain.
//
// Comparing one energy or position with the last wouldn't do, since a stiff zone can be far from
// its place and barely move. Nor would the mean angle, in which a large torso hides a thin limb.
fn Body.is_balanced(self, state: Iterate, tolerance: F64) -> Bool {
  // An infinite tolerance times no strain would be NaN, and then nothing would be balanced.
  wanted = min(tolerance, F64.max_value()) * state.mean_strain
  allowed = min(wanted + rounding_angle * (@stiffest / @softest), tolerance * max_counted_strain)

  // Hinged zones can give way together, held by only the softest triangles, when none could alone.
  // So the torques have to be too small to turn even those.
  math.sum_of(state.torques, torque => torque.abs()) / (2.0 * @softest * @area) <= allowed
    and @turns_under(state.torques, state).all(turn => turn.abs() <= allowed)
    and not state.has_backward_rotation
}

// A search for a body's pose, which has always had at least one iteration.
pub type Descent {
  latest: Iterate,
  history: History,
  tolerance: F64,
  // The angle that the next trend starts from.
  tip: F64,
  has_glanced: Bool = false,
  pub readonly is_settled: Bool,
}

// The first rotations are those that fit `start`.
pub fn Descent.new(
  body: Body,
  take start: List<Point>,
  targets: [Point],
  tolerance: F64,
  grip_targets: [GripTarget] = [],
) -> Descent {
  claim result.knows_energy(body) and result.positions().size == (old start).size
  claim body.holds(result.placements(), result.positions())
    and meet(result.placements(), grip_targets)
  claim if body.pins.size == targets.size and are_distinct(body.pins) {
    every at, pin in body.pins {
      pin < result.positions().size and identical(result.positions()[pin], targets[at])
    }
  }

  (sources, goals) = (body.handles_in(start, grip_targets), handle_targets(targets, grip_targets))
  are_handles_still = sources == goals
  var rotations = body.first_rotations(start, sources, goals)
  extra = body.turn_for_set_grips(start, targets, grip_targets)
  if extra is some(turn) { body.turn_all_but_idle(edit rotations, turn) }
  placements = body.first_placements(start, grip_targets, extra else no_rotation)
  tip = body.first_tip(rotations)
  for at, pin in body.pins { start[pin] = targets[at] }
  latest = body.first_iterate(start, rotations, placements, targets, grip_targets)
  is_settled = body.is_balanced(latest, tolerance)
  var descent = Descent { latest, history: History.new(), tolerance, tip, is_settled }
  descent.finish_first(body, start, are_handles_still)
  descent
}

// The rest of a first iteration, once the positions agree with the rotations that fit `start`.
fn Descent.finish_first(edit self, body: Body, start: [Point], are_handles_still: Bool) {
  claim if body.pins_stay(start, (old self).positions()) { @carries_on(old self, body) }

  // A grip that's twisted in place isn't still. Turning it would tear the start, which is then no
  // pose to fall back on.
  is_still = are_handles_still and body.are_held_in(start, @latest.placements)
  if is_still {
    @improve_on(body, body.with_grips_at(start, @latest.placements))
  }

  if @latest.has_free_grip() {
    // Fitting the rotations swivels no grip, and a caller may allow just one iteration in each
    // frame.
    if not @is_settled { @advance(body) }

    // Putting a free grip back in its place can cost a rounding error, and regaining that is no
    // gain.
    if is_still and @latest.energy >= body.energy(start) { @is_settled = true }
  }

  if @is_settled { @leave_balance(body) }
}

// Holds a first iteration to the rule for later ones: it lowers the energy, or the search is over.
// Otherwise a caller who takes a few iterations in each frame could chase rounding errors forever.
fn Descent.improve_on(edit self, body: Body, start: [Point]) {
  claim is_no_higher(@energy(), energy_sum(body.elements, start))
  claim @is_settled or not (@energy() >= energy_sum(body.elements, start))
  claim if body.pins_stay(start, (old self).positions())
      and body.holds((old self).placements(), start) {
    @carries_on(old self, body)
  }

  energy = body.energy(start)
  if @latest.energy >= energy {
    @latest.positions = start
    @latest.energy = energy
    if not @is_settled { @advance(body) }
  }
}

pub fn Descent.positions(self) -> [Point] { @latest.positions }

pub fn Descent.placements(self) -> [Placement] { @latest.placements }

pub fn Descent.energy(self) -> F64 { @latest.energy }

pub fn Descent.step(edit self, body: Body) {
  claim @energy() < (old self).energy()
    or (@is_settled and identical(@energy(), (old self).energy()))

  claim @carries_on(old self, body)

  @advance(body)
  if @is_settled {
    @leave_balance(body)
  } else if not @has_glanced and body.is_balanced(@latest, glance_tolerance) {
    // A frame may end before it settles, and a limb would then stay straight until it jumped. So
    // the first pose that's roughly balanced gets a quick look.
    @has_glanced = true
    @leave_balance(body)
  }
}

// Starts the search again from a lower pose, if this one is only balanced. That's part of the
// iteration that reached it, since a caller may allow just one.
fn Descent.leave_balance(edit self, body: Body) {
  claim @energy() < (old self).energy() or identical(self, old self)
  claim @carries_on(old self, body)

  lower = if @is_settled {
    body.give_way(@latest, @tolerance)
  } else {
    body.buckle(@latest, @latest.margin(@tolerance), body.glance_steps())
  }

  @latest = lower else return
  @history = History.new()
  @is_settled = false
}

// Moves toward the nearest balance, which may not be a low point.
fn Descent.advance(edit self, body: Body) {
  claim @energy() < (old self).energy()
    or (@is_settled and identical(@energy(), (old self).energy()))

  claim @carries_on(old self, body)

  if @look_ahead(body) { return }
  @history = History.new()
  rotations = body.next_rotations(@latest)
  next = body.swivel_grips(body.iterate(@latest.positions, rotations, @latest.placements))

  // Only rounding can stop this step from lowering the energy, so there's no more to gain.
  if next.energy < @latest.energy { @accept(body, next) } else { @is_settled = true }
}

fn Descent.accept(edit self, body: Body, take next: Iterate) {
  @is_settled = body.is_balanced(next, @tolerance)
  @latest = next
}

// The turns that follow the trend of the last few iterations. A new trend starts from a tip.
fn Descent.propose(edit self, body: Body) -> List<F64> {
  if not @history.is_empty() {
    turns = @history.propose(@latest.torques, torques => body.turns_under(torques, @latest))

    // A trend that calls for over a radian has gone wrong, and could swing a limb to its other
    // side. But a fine mesh always has a few such triangles, which are crushed beside its pins.
    if turns.count(turn => turn.abs() > 1.0) <= turns.size / 1000 { return turns }
    @history = History.new()
  }

  body.turns_under(body.tipped_torques(@latest, @tip), @latest).map(turn => -turn)
}

// Tries turning the triangles toward where they seem to be heading, and says whether that helped.
// It extrapolates angles, since extrapolating positions would stretch whatever is turning.
fn Descent.look_ahead(edit self, body: Body) -> Bool {
  claim if result {
    @energy() < (old self).energy()
  } else {
    identical(@energy(), (old self).energy())
  }

  claim @carries_on(old self, body)

  proposal = @propose(body)
  for fraction in [1.0, 0.25, 0.0625] {
    // The estimate means little beyond a radian. Each turn is limited by itself, so that one wild
    // triangle doesn't hold back the rest.
    turns = proposal.map(turn => turn.clamp(-1.0, 1.0) * fraction)
    next = body.turned(@latest, turns)
    if next.energy < @latest.energy {
      @history.record(turns, @latest.torques, next.torques)
      @tip = body.least_tip()
      @accept(body, next)
      return true
    }
  }

  false
}

// Iterates until every piece has settled, and returns their total energy after each iteration.
// Pieces don't affect each other, and a piece that has settled costs no more.
pub fn descend(bodies: [Body?], edit descents: [Descent?], max_iterations: Int) -> List<F64> {
  claim never_rise(result)

  // The list runs from the energy that the pieces began with to the one that they're left with.
  claim result.size >= 1 and identical(result[0], sum_of_energies(old descents))
  claim identical(result[result.size - 1], sum_of_energies(descents))
  claim result.size <= max(max_iterations, 1)
  claim are_settled(descents) or result.size >= max_iterations
  claim all_carry_on(bodies, old descents, descents)

  var energies: List<F64> = [total_energy(descents)]
  while energies.size < max_iterations and not are_settled(descents) {
    decreases max_iterations - energies.size
    invariant identical(energies[energies.size - 1], sum_of_energies(descents))

    spec before = descents
    for at, body in bodies {
      // No piece's energy rises, and so neither does their sum.
      invariant every piece in 0..before.size {
        is_no_higher(energy_of(descents[piece]), energy_of(before[piece]))
      }

      if body is some(bent) and edit descents[at] is some(descent) and not descent.is_settled {
        descent.step(bent)
      }
    }

    proof sums_keep_order(descents, before)
    energies.push(total_energy(descents))
  }

  energies
}

fn total_energy(descents: [Descent?]) -> F64 {
  claim identical(result, sum_of_energies(descents))

  var total = 0.0
  for each in descents { total += energy_of(each) }
  total
}

fn energy_of(each: Descent?) -> F64 {
  if each is some(descent) { descent.energy() } else { 0.0 }
}

pub fn are_settled(descents: [Descent?]) -> Bool {
  descents.all(each => each is not some(descent) or descent.is_settled)
}

spec fn are_distinct(pins: [Int]) -> Bool {
  every at, pin in pins {
    every earlier in 0..at { pins[earlier] != pin }
  }
}

spec fn Body.pins_stay(self, before: [Point], after: [Point]) -> Bool {
  after.size == before.size
    and every pin in @pins { pin >= before.size or identical(after[pin], before[pin]) }
}

// Whether the energy that's kept is that of the positions that are kept.
pub spec fn Descent.knows_energy(self, body: Body) -> Bool {
  identical(@latest.energy, energy_sum(body.elements, @latest.positions))
}

// What a search keeps from one iteration to the next.
pub spec fn Descent.carries_on(self, earlier: Descent, body: Body) -> Bool {
  body.handles_carry_on(earlier.latest, @latest)
    and (@knows_energy(body) or not earlier.knows_energy(body))
}

pub spec fn all_carry_on(bodies: [Body?], before: [Descent?], after: [Descent?]) -> Bool {
  after.size == before.size and every at in 0..min(bodies.size, before.size) {
    if bodies[at] is some(body) and before[at] is some(earlier) {
      after[at] is some(later) and later.carries_on(earlier, body)
    } else {
      identical(after[at], before[at])
    }
  }
}

// An energy that has overflowed may be NaN, which is neither higher nor lower than any other.
spec fn is_no_higher(after: F64, before: F64) -> Bool { not (after > before) }

pub spec fn never_rise(energies: [F64]) -> Bool {
  every at in 1..energies.size { is_no_higher(energies[at], energies[at - 1]) }
}

pub spec fn sum_of_energies(descents: [Descent?]) -> F64 {
  if descents.size == 0 { return 0.0 }
  sum_of_energies(descents[..descents.size - 1]) + energy_of(descents[descents.size - 1])
}

proof fn sums_keep_order(after: [Descent?], before: [Descent?]) {
  require after.size == before.size
  require every at in 0..after.size { is_no_higher(energy_of(after[at]), energy_of(before[at])) }
  claim is_no_higher(sum_of_energies(after), sum_of_energies(before))

  if after.size > 0 {
    last = after.size - 1
    sums_keep_order(after[..last], before[..last])
    addition_keeps_order(
      sum_of_energies(after[..last]),
      energy_of(after[last]),
      sum_of_energies(before[..last]),
      energy_of(before[last]),
    )
  }
}

proof fn addition_keeps_order(a: F64, b: F64, higher_a: F64, higher_b: F64) {
  require is_no_higher(a, higher_a), is_no_higher(b, higher_b)
  claim is_no_higher(a + b, higher_a + higher_b)

  // Rounding keeps order, so raise one term at a time.
  prove is_no_higher(a + b, higher_a + b) and is_no_higher(higher_a + b, higher_a + higher_b)
}
