// This module's claims are written in terms of these definitions, which are never compiled.

part of bending

spec fn are_distinct(pins: [Int]) -> Bool {
  every at, pin in pins {
    every earlier in 0..at { pins[earlier] != pin }
  }
}

spec fn Body.pins_stay(self, before: [Point], after: [Point]) -> Bool {
  after.size == before.size
    and every pin in @pins { pin >= before.size or identical(after[pin], before[pin]) }
}

// Whether each held vertex is where its grip's placement puts it.
pub spec fn Body.holds(self, placements: [Placement], positions: [Point]) -> Bool {
  placements.size == @grips.size
    and every number, placement in placements { @holds_grip(number, placement, positions) }
}

spec fn Body.holds_grip(self, number: Int, placement: Placement, positions: [Point]) -> Bool {
  0 <= number < @grips.size and every vertex in @grips[number].vertices {
    vertex < positions.size
      and identical(positions[vertex], placement.carry(@grips[number], @rest[vertex]))
  }
}

pub spec fn meet(placements: [Placement], grip_targets: [GripTarget]) -> Bool {
  every at, placement in placements { at < grip_targets.size and placement.meets(grip_targets[at]) }
}

// Whether the pins have stayed, and the grips have done no more than swivel if they're free.
spec fn Body.handles_carry_on(self, before: Iterate, after: Iterate) -> Bool {
  @pins_stay(before.positions, after.positions)
    and if @holds(before.placements, before.positions) {
      @holds(after.placements, after.positions) and every at, placement in after.placements {
        placement.is_swivel_of(before.placements[at])
      }
    }
}

spec fn Body.leads_down(self, state: Iterate, next: Iterate) -> Bool {
  next.energy < state.energy
    and @handles_carry_on(state, next)
    and identical(next.energy, energy_sum(@elements, next.positions))
}

// Whether the energy that's kept is that of the positions that are kept.
pub spec fn Descent.knows_energy(self, body: Body) -> Bool {
  identical(@latest.energy, energy_sum(body.elements, @latest.positions))
}

// What a search keeps from one iteration to the next.
pub spec fn Descent.carries_on(self, earlier: Descent, body: Body) -> Bool {
  body.handles_carry_on(earlier.latest, @latest)
    and (@knows_energy(body) or not earlier.knows_energy(body))
}

pub spec fn all_carry_on(bodies: [Body?], before: [Descent?], after: [Descent?]) -> Bool {
  after.size == before.size and every at in 0..min(bodies.size, before.size) {
    if bodies[at] is some(body) and before[at] is some(earlier) {
      after[at] is some(later) and later.carries_on(earlier, body)
    } else {
      identical(after[at], before[at])
    }
  }
}

// An energy that has overflowed may be NaN, which is neither higher nor lower than any other.
spec fn is_no_higher(after: F64, before: F64) -> Bool { not (after > before) }

pub spec fn never_rise(energies: [F64]) -> Bool {
  every at in 1..energies.size { is_no_higher(energies[at], energies[at - 1]) }
}

pub spec fn sum_of_energies(descents: [Descent?]) -> F64 {
  if descents.size == 0 { return 0.0 }
  sum_of_energies(descents[..descents.size - 1]) + energy_of(descents[descents.size - 1])
}

proof fn sums_keep_order(after: [Descent?], before: [Descent?]) {
  require after.size == before.size
  require every at in 0..after.size { is_no_higher(energy_of(after[at]), energy_of(before[at])) }
  claim is_no_higher(sum_of_energies(after), sum_of_energies(before))

  if after.size > 0 {
    last = after.size - 1
    sums_keep_order(after[..last], before[..last])
    addition_keeps_order(
      sum_of_energies(after[..last]),
      energy_of(after[last]),
      sum_of_energies(before[..last]),
      energy_of(before[last]),
    )
  }
}

proof fn addition_keeps_order(a: F64, b: F64, higher_a: F64, higher_b: F64) {
  require is_no_higher(a, higher_a), is_no_higher(b, higher_b)
  claim is_no_higher(a + b, higher_a + higher_b)

  // Rounding keeps order, so raise one term at a time.
  prove is_no_higher(a + b, higher_a + b) and is_no_higher(higher_a + b, higher_a + higher_b)
}
