# Notes

## Open questions about the spec
- **Should a straight arm that's pushed along its length buckle?** Today it may just shorten, and is
  called settled. With only a shoulder and a hand pinned, every inward drag is such a push: two
  hinged triangles 4 long, with the hand brought to 2.5, are squashed by 37% where a bent elbow has
  no strain. The caller can choose a side with a bent start for `pose_from`, or a pin at the elbow.
  The alternative is to pick a side for them, which takes more iterations and may be the wrong one.
- **Are 100 stiff zones in a piece enough?** Each adds an iteration's work to the setup, so only the
  heaviest 100 turn quickly. A spine of 100 bones settles in 250 iterations, and one of 120 is still
  unsettled after 1,000. The alternative is an option, or no limit and a setup that can be
  quadratic.
- **Should a stiffness ratio over 1e12 mean "rigid"?** In a piece that bends we refuse it, since
  rounding would spoil the pose. The alternative is to lower it silently, which changes `energies`.
- **Where "was" a piece?** We take it to be the mesh that the rig was set up with, so a piece with
  no pins or one pin never depends on earlier poses.
- **What is a piece?** We take it to be triangles that are joined by shared vertices. So two parts
  that share just one vertex are one piece, which swings at that vertex like a paper fastener.
- **What is strain?** The spec gives no formula. We use the distance from a triangle's deformation
  to its nearest rotation. The energy is the sum of stiffness × rest area × strain².
- **May an iteration do more than alternate?** We let it try rotations beyond the best-fitting ones
  first, since with plain alternation a stiff zone barely turns in thousands of iterations.

## Rules that must always hold
1. Every pin lands exactly on its target.
2. My triangle list never changes, and my vertices keep their numbers.
3. Another iteration never raises the strain energy, beyond rounding.
4. A piece with no pins stays where it was.
5. A piece with one pin moves with it, and doesn't turn or stretch.
6. The strains and flips that I'm told about are those of the vertices that I'm given.
7. I get finite numbers or a reason why not. A bad mesh or target never crashes my program.

## Other rules
- A stiffness has to be finite and over 0. To cut a mesh, leave the triangle out.
- A triangle whose height is at most 1e-7 of its longest side is refused as flat. It's refused as
  out of range if that side is under 1e-150 or over about 1e154, or if its area times its stiffness
  doesn't fit a normal F64.
- Pinning a vertex twice is refused.
- Triangles may have either winding, overlap or repeat. A flip is a change from a triangle's own
  winding at rest, and one that's squashed flat, to within rounding, hasn't flipped.
- A vertex that no triangle uses is a piece by itself.
- One piece's pins never affect another piece.
- If no pin has moved, `pose` returns the mesh exactly, with no strain.
- A part that hangs by one vertex, and has no pins, turns with the overall turn of its piece's pins.
  If it's bent in the start that `pose_from` is given, it springs back in the first iteration.
- Pins that are all at one point have no overall turn, so dragging them together doesn't turn a
  shape.
- `max_iterations` has to be at least 1, and `tolerance` at least 0. Their types say so, and another
  value is the caller's bug, which panics.
- If no piece bends, `energies` is `[0]`.
- A pose also counts as settled when rounding hides any further gain. If the pins are still and
  nothing is gained, `pose_from` leaves a piece that bends as it was in the start.
- The longer and thinner a limb is, the further from its best pose it may be when it settles. For
  one that's 30 times as long as it's wide, that's under about 1% of its length by default.
- A chain of very stiff hinged bones that's pinned at both ends may need thousands of iterations,
  and a piece with stiffness ratios over 1e10 may reach its pose without ever being called settled.
