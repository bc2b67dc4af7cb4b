// Bends the pieces that have several handles, by as-rigid-as-possible iteration. Each iteration
// gives every triangle a rotation, and solves for the positions that best agree with those. Each
// half minimizes the same energy with the other half held still, so neither can raise it.
//
// A `Body` is a piece with its setup, and a `Descent` is the search for one pose of it. This file
// runs all the pieces' searches side by side.

part bending/body, bending/turning_zones, bending/gripping, bending/hanging_parts
part bending/iteration, bending/first_iteration, bending/descent
part bending/levers, bending/tipping, bending/low_point, bending/rules

import math
import random
import vectors { vec2 }
import ./curvature { Outcome }
import ./element {
  Deformation, Element, Point, Rotation, Triangle, energy_sum, largest_coordinate, no_rotation,
  rotation_by, rotation_toward,
}
import ./grip { Grip, GripTarget, Placement, angle_of, are_apart, shows_pivot }
import ./hanging
import ./quasi_newton { History }
import ./rigid { carried, centroid, overall_turn }
import ./springs { Network, Spring }
import ./zones { Zone }

// Iterates until every piece has settled, and returns their total energy after each iteration.
// Pieces don't affect each other, and a piece that has settled costs no more.
pub fn descend(bodies: [Body?], edit descents: [Descent?], max_iterations: Int) -> List<F64> {
  claim never_rise(result)

  // The list runs from the energy that the pieces began with to the one that they're left with.
  claim result.size >= 1 and identical(result[0], sum_of_energies(old descents))
  claim identical(result[result.size - 1], sum_of_energies(descents))
  claim result.size <= max(max_iterations, 1)
  claim are_settled(descents) or result.size >= max_iterations
  claim all_carry_on(bodies, old descents, descents)

  var energies: List<F64> = [total_energy(descents)]
  while energies.size < max_iterations and not are_settled(descents) {
    decreases max_iterations - energies.size
    invariant identical(energies[energies.size - 1], sum_of_energies(descents))

    spec before = descents
    for at, body in bodies {
      // No piece's energy rises, and so neither does their sum.
      invariant every piece in 0..before.size {
        is_no_higher(energy_of(descents[piece]), energy_of(before[piece]))
      }

      if body is some(bent) and edit descents[at] is some(descent) and not descent.is_settled {
        descent.step(bent)
      }
    }

    proof sums_keep_order(descents, before)
    energies.push(total_energy(descents))
  }

  energies
}

fn total_energy(descents: [Descent?]) -> F64 {
  claim identical(result, sum_of_energies(descents))

  var total = 0.0
  for each in descents { total += energy_of(each) }
  total
}

fn energy_of(each: Descent?) -> F64 {
  if each is some(descent) { descent.energy() } else { 0.0 }
}

pub fn are_settled(descents: [Descent?]) -> Bool {
  descents.all(each => each is not some(descent) or descent.is_settled)
}
