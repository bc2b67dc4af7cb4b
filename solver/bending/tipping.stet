// Chooses the side that a straight limb bends to when it's pushed, if nothing favors one.

part of bending

// The greatest angle for `tipped_torques`, in radians. A greater one would keep a search from
// reaching the default tolerance.
const greatest_tip = 1e-4

// A tip has to outweigh rounding errors, which grow with the ratio of stiffnesses, but not a lean.
fn Body.least_tip(self) -> F64 { (1e-12 * (@stiffest / @softest)).clamp(1e-7, greatest_tip) }

// A start that isn't bent anywhere has no lean to outweigh.
fn Body.first_tip(self, rotations: [Rotation]) -> F64 {
  is_bent = rotations.any(rotation => (rotation - rotations[0]).max_abs_component() > 1e-8)
  if is_bent { @least_tip() } else { greatest_tip }
}

// The torques as if each squeezed triangle were tipped by up to an angle, always in the same way.
// That chooses a side before rounding errors can, which differ from place to place.
fn Body.tipped_torques(self, state: Iterate, angle: F64) -> List<F64> {
  squeezes = @squeezes(state, margin: 0.0)
  var rng = random.new(0)
  List.filled_by(squeezes.size, at => {
    state.torques[at] + max(squeezes[at], 0.0) * angle * (2.0 * rng.float() - 1.0)
  })
}
