# Notes

## Open questions about the spec
- **May a limb lose its lean when several are pushed in one call?** The rule below says no, and a
  lone limb keeps it. But about 5% of generated figures, with up to three limbs that lean by 0.1%
  to 10% of their length, have one that ends on the other side. Mostly the start is turned as a
  whole to fit the pins, which outweighs a slight lean. The alternative is to fit and step each limb
  by itself, which would change how every pose with three or more pins is found.
- **Does the side have to be the same in absolutely every place?** Where nothing favors a side,
  rounding still chooses it in the rare cases that README.md lists. The alternative is to search in
  coordinates that are rounded to a grid, and then a second time in the caller's.

## Rules that must always hold
1. Every pin lands exactly on its target.
2. My triangle list never changes, and my vertices keep their numbers.
3. Another iteration never raises the strain energy, beyond rounding.
4. A piece with no pins stays where it was.
5. A piece with one pin moves with it, and doesn't turn or stretch.
6. The strains and flips that I'm told about are those of the vertices that I'm given.
7. I get finite numbers or a reason why not. A bad mesh or target never crashes my program.
8. A settled pose doesn't give way to a clearly better one when I nudge it: carrying on with the
   same targets lowers its energy by at most 1%, rounding aside. README.md gives the limits.
9. When the pins come back to where they were, a part that hangs by one vertex points as it did,
   whatever path they took, unless it led through a place where they have no overall turn.

## Other rules
- Where a piece "was" is the rest mesh, so one with no pins or one pin never depends on earlier
  poses.
- One shared vertex joins two parts into a piece, which swings there like a paper fastener.
- Strain is the distance from a triangle's deformation to its nearest rotation, and the energy is
  the sum of stiffness × rest area × strain².
- An iteration may look ahead, by trying rotations beyond the best-fitting ones.
- A stiffness ratio over 1e12 in a piece that bends is refused.
- 100 quickly turning stiff zones in a piece are enough.
- A straight limb that's pushed inward bends, to the side that its start leans to. Where nothing
  favors a side, the same call gives the same one, also if all its targets are moved alike. One
  that's pulled, or pushed too little for bending to gain anything, stays straight.
- A stiffness has to be finite and over 0. To cut a mesh, leave the triangle out.
- A triangle whose height is at most 1e-7 of its longest side is refused as flat. It's refused as
  out of range if that side is under 1e-150 or over about 1e154, or if its area times its stiffness
  doesn't fit a normal F64.
- Pinning a vertex twice is refused.
- Triangles may have either winding, overlap or repeat. A flip is a change from a triangle's own
  winding at rest, and one that's squashed flat, to within rounding, hasn't flipped.
- A vertex that no triangle uses is a piece by itself.
- One piece's pins never affect another piece.
- If no pin has moved, `pose` returns the mesh exactly, with no strain.
- The overall turn of a piece's pins is measured from the rest mesh. A part that hangs by one
  vertex, and has no pins, keeps the angle to that turn which it had in the start. If it's bent in
  the start that `pose_from` is given, it springs back in the first iteration.
- Pins have no overall turn if every turn fits them equally well, to about 1e-12 of their
  coordinates, as at one point. Dragging them together doesn't turn a shape. In a call to or from
  such a place, a hanging part follows the pins' turn since the start, if they have one.
- `max_iterations` has to be at least 1, and `tolerance` at least 0. Their types say so, and another
  value is the caller's bug, which panics.
- If no piece bends, `energies` is `[0]`.
- A pose also counts as settled when rounding hides any further gain. If the pins are still and
  nothing is gained, `pose_from` leaves a piece that bends as it was in the start.
- The longer and thinner a limb is, the further from its best pose it may be when it settles. For
  one that's 30 times as long as it's wide, that's under about 1% of its length by default.
- A chain of very stiff hinged bones that's pinned at both ends may need thousands of iterations,
  and a piece with stiffness ratios over 1e10 may reach its pose without ever being called settled.
