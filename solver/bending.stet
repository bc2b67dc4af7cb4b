// Bends one piece that has several handles, by as-rigid-as-possible iteration. Each iteration gives
// every triangle a rotation, and solves for the positions that best agree with those. Each half
// minimizes the same energy with the other half held still, so neither can raise it.
//
// By itself that takes thousands of iterations to bend a long limb. So an iteration first tries
// rotations that look ahead along the trend of the last few, and keeps them if the energy falls.
// Either kind stops at any point of balance, so buckling.stet and swinging.stet check that it's a
// low point.

part bending/body, bending/turning_zones, bending/gripping, bending/hanging_parts
part bending/iteration, bending/first_iteration
part bending/buckling, bending/swinging

import math
import random
import vectors { vec2 }
import ./curvature { Outcome }
import ./element {
  Deformation, Element, Point, Rotation, Triangle, energy_sum, largest_coordinate, no_rotation,
  rotation_by, rotation_toward,
}
import ./grip { Grip, GripTarget, Placement, angle_of, are_apart, shows_pivot }
import ./hanging
import ./quasi_newton { History }
import ./rigid { carried, centroid, overall_turn }
import ./springs { Network, Spring }
import ./zones { Zone }

// About how far rounding turns a triangle. A stiff one's torque then turns a soft one much further.
const rounding_angle = 1e-14

// More strain than this doesn't loosen the tolerance, since it may all be in another limb.
const max_counted_strain = 0.1

// Whether the angles that the triangles still want to turn by are small beside the mean strain.
//
// Comparing one energy or position with the last wouldn't do, since a stiff zone can be far from
// its place and barely move. Nor would the mean angle, in which a large torso hides a thin limb.
fn Body.is_balanced(self, state: Iterate, tolerance: F64) -> Bool {
  // An infinite tolerance times no strain would be NaN, and then nothing would be balanced.
  wanted = min(tolerance, F64.max_value()) * state.mean_strain
  allowed = min(wanted + rounding_angle * (@stiffest / @softest), tolerance * max_counted_strain)

  // Hinged zones can give way together, held by only the softest triangles, when none could alone.
  // So the torques have to be too small to turn even those.
  math.sum_of(state.torques, torque => torque.abs()) / (2.0 * @softest * @area) <= allowed
    and @turns_under(state.torques, state).all(turn => turn.abs() <= allowed)
    and not state.has_backward_rotation
}

// A search for a body's pose, which has always had at least one iteration.
pub type Descent {
  latest: Iterate,
  history: History,
  tolerance: F64,
  // The angle that the next trend starts from.
  tip: F64,
  has_glanced: Bool = false,
  pub readonly is_settled: Bool,
}

pub fn Descent.positions(self) -> [Point] { @latest.positions }

pub fn Descent.placements(self) -> [Placement] { @latest.placements }

pub fn Descent.energy(self) -> F64 { @latest.energy }

pub fn Descent.step(edit self, body: Body) {
  claim @energy() < (old self).energy()
    or (@is_settled and identical(@energy(), (old self).energy()))

  claim @carries_on(old self, body)

  @advance(body)
  if @is_settled {
    @leave_balance(body)
  } else if not @has_glanced and body.is_balanced(@latest, glance_tolerance) {
    // A frame may end before it settles, and a limb would then stay straight until it jumped. So
    // the first pose that's roughly balanced gets a quick look.
    @has_glanced = true
    @leave_balance(body)
  }
}

// Starts the search again from a lower pose, if this one is only balanced. That's part of the
// iteration that reached it, since a caller may allow just one.
fn Descent.leave_balance(edit self, body: Body) {
  claim @energy() < (old self).energy() or identical(self, old self)
  claim @carries_on(old self, body)

  lower = if @is_settled {
    body.give_way(@latest, @tolerance)
  } else {
    body.buckle(@latest, @latest.margin(@tolerance), body.glance_steps())
  }

  @latest = lower else return
  @history = History.new()
  @is_settled = false
}

// Moves toward the nearest balance, which may not be a low point.
fn Descent.advance(edit self, body: Body) {
  claim @energy() < (old self).energy()
    or (@is_settled and identical(@energy(), (old self).energy()))

  claim @carries_on(old self, body)

  if @look_ahead(body) { return }
  @history = History.new()
  rotations = body.next_rotations(@latest)
  next = body.swivel_grips(body.iterate(@latest.positions, rotations, @latest.placements))

  // Only rounding can stop this step from lowering the energy, so there's no more to gain.
  if next.energy < @latest.energy { @accept(body, next) } else { @is_settled = true }
}

fn Descent.accept(edit self, body: Body, take next: Iterate) {
  @is_settled = body.is_balanced(next, @tolerance)
  @latest = next
}

// The turns that follow the trend of the last few iterations. A new trend starts from a tip.
fn Descent.propose(edit self, body: Body) -> List<F64> {
  if not @history.is_empty() {
    turns = @history.propose(@latest.torques, torques => body.turns_under(torques, @latest))

    // A trend that calls for over a radian has gone wrong, and could swing a limb to its other
    // side. But a fine mesh always has a few such triangles, which are crushed beside its pins.
    if turns.count(turn => turn.abs() > 1.0) <= turns.size / 1000 { return turns }
    @history = History.new()
  }

  body.turns_under(body.tipped_torques(@latest, @tip), @latest).map(turn => -turn)
}

// Tries turning the triangles toward where they seem to be heading, and says whether that helped.
// It extrapolates angles, since extrapolating positions would stretch whatever is turning.
fn Descent.look_ahead(edit self, body: Body) -> Bool {
  claim if result {
    @energy() < (old self).energy()
  } else {
    identical(@energy(), (old self).energy())
  }

  claim @carries_on(old self, body)

  proposal = @propose(body)
  for fraction in [1.0, 0.25, 0.0625] {
    // The estimate means little beyond a radian. Each turn is limited by itself, so that one wild
    // triangle doesn't hold back the rest.
    turns = proposal.map(turn => turn.clamp(-1.0, 1.0) * fraction)
    next = body.turned(@latest, turns)
    if next.energy < @latest.energy {
      @history.record(turns, @latest.torques, next.torques)
      @tip = body.least_tip()
      @accept(body, next)
      return true
    }
  }

  false
}

// Iterates until every piece has settled, and returns their total energy after each iteration.
// Pieces don't affect each other, and a piece that has settled costs no more.
pub fn descend(bodies: [Body?], edit descents: [Descent?], max_iterations: Int) -> List<F64> {
  claim never_rise(result)

  // The list runs from the energy that the pieces began with to the one that they're left with.
  claim result.size >= 1 and identical(result[0], sum_of_energies(old descents))
  claim identical(result[result.size - 1], sum_of_energies(descents))
  claim result.size <= max(max_iterations, 1)
  claim are_settled(descents) or result.size >= max_iterations
  claim all_carry_on(bodies, old descents, descents)

  var energies: List<F64> = [total_energy(descents)]
  while energies.size < max_iterations and not are_settled(descents) {
    decreases max_iterations - energies.size
    invariant identical(energies[energies.size - 1], sum_of_energies(descents))

    spec before = descents
    for at, body in bodies {
      // No piece's energy rises, and so neither does their sum.
      invariant every piece in 0..before.size {
        is_no_higher(energy_of(descents[piece]), energy_of(before[piece]))
      }

      if body is some(bent) and edit descents[at] is some(descent) and not descent.is_settled {
        descent.step(bent)
      }
    }

    proof sums_keep_order(descents, before)
    energies.push(total_energy(descents))
  }

  energies
}

fn total_energy(descents: [Descent?]) -> F64 {
  claim identical(result, sum_of_energies(descents))

  var total = 0.0
  for each in descents { total += energy_of(each) }
  total
}

fn energy_of(each: Descent?) -> F64 {
  if each is some(descent) { descent.energy() } else { 0.0 }
}

pub fn are_settled(descents: [Descent?]) -> Bool {
  descents.all(each => each is not some(descent) or descent.is_settled)
}

spec fn are_distinct(pins: [Int]) -> Bool {
  every at, pin in pins {
    every earlier in 0..at { pins[earlier] != pin }
  }
}

spec fn Body.pins_stay(self, before: [Point], after: [Point]) -> Bool {
  after.size == before.size
    and every pin in @pins { pin >= before.size or identical(after[pin], before[pin]) }
}

// Whether the energy that's kept is that of the positions that are kept.
pub spec fn Descent.knows_energy(self, body: Body) -> Bool {
  identical(@latest.energy, energy_sum(body.elements, @latest.positions))
}

// What a search keeps from one iteration to the next.
pub spec fn Descent.carries_on(self, earlier: Descent, body: Body) -> Bool {
  body.handles_carry_on(earlier.latest, @latest)
    and (@knows_energy(body) or not earlier.knows_energy(body))
}

pub spec fn all_carry_on(bodies: [Body?], before: [Descent?], after: [Descent?]) -> Bool {
  after.size == before.size and every at in 0..min(bodies.size, before.size) {
    if bodies[at] is some(body) and before[at] is some(earlier) {
      after[at] is some(later) and later.carries_on(earlier, body)
    } else {
      identical(after[at], before[at])
    }
  }
}

// An energy that has overflowed may be NaN, which is neither higher nor lower than any other.
spec fn is_no_higher(after: F64, before: F64) -> Bool { not (after > before) }

pub spec fn never_rise(energies: [F64]) -> Bool {
  every at in 1..energies.size { is_no_higher(energies[at], energies[at - 1]) }
}

pub spec fn sum_of_energies(descents: [Descent?]) -> F64 {
  if descents.size == 0 { return 0.0 }
  sum_of_energies(descents[..descents.size - 1]) + energy_of(descents[descents.size - 1])
}

proof fn sums_keep_order(after: [Descent?], before: [Descent?]) {
  require after.size == before.size
  require every at in 0..after.size { is_no_higher(energy_of(after[at]), energy_of(before[at])) }
  claim is_no_higher(sum_of_energies(after), sum_of_energies(before))

  if after.size > 0 {
    last = after.size - 1
    sums_keep_order(after[..last], before[..last])
    addition_keeps_order(
      sum_of_energies(after[..last]),
      energy_of(after[last]),
      sum_of_energies(before[..last]),
      energy_of(before[last]),
    )
  }
}

proof fn addition_keeps_order(a: F64, b: F64, higher_a: F64, higher_b: F64) {
  require is_no_higher(a, higher_a), is_no_higher(b, higher_b)
  claim is_no_higher(a + b, higher_a + higher_b)

  // Rounding keeps order, so raise one term at a time.
  prove is_no_higher(a + b, higher_a + b) and is_no_higher(higher_a + b, higher_a + higher_b)
}
