# Notes

## Open questions about the spec
- **Where "was" a piece?** We take it to be the mesh that the rig was set up with, so a piece with
  no pins or one pin never depends on earlier poses.
- **What is a piece?** We take it to be triangles that are joined by shared vertices. So two parts
  that share just one vertex are one piece, which swings at that vertex like a paper fastener.
- **What is strain?** The spec gives no formula. We use the distance from a triangle's deformation
  to its nearest rotation. The energy is the sum of stiffness × rest area × strain².
- **May an iteration do more than alternate?** We let it try rotations beyond the best-fitting ones
  first, since with plain alternation a stiff zone barely turns in thousands of iterations.

## Rules that must always hold
1. Every pin lands exactly on its target.
2. My triangle list never changes, and my vertices keep their numbers.
3. Another iteration never raises the strain energy, beyond rounding.
4. A piece with no pins stays where it was.
5. A piece with one pin moves with it, and doesn't turn or stretch.
6. The strains and flips that I'm told about are those of the vertices that I'm given.
7. I get finite numbers or a reason why not. A bad mesh or target never crashes my program.

## Other rules
- A stiffness has to be finite and over 0. To cut a mesh, leave the triangle out.
- A triangle whose height is at most 1e-7 of its longest side is refused as flat. One whose area
  times stiffness doesn't fit a normal F64 is refused as out of range.
- Pinning a vertex twice is refused.
- Triangles may have either winding, overlap or repeat. A flip is a change from a triangle's own
  winding at rest, and one that's squashed exactly flat hasn't flipped.
- A vertex that no triangle uses is a piece by itself.
- One piece's pins never affect another piece.
- If no pin has moved, `pose` returns the mesh exactly, with no strain.
- A part that hangs by one vertex, and has no pins, turns with the overall turn of its piece's pins.
  If it's bent in the start that `pose_from` is given, it springs back in the first iteration.
- A straight bar that's pushed exactly along its length may stay straight. To choose which way it
  bows, give `pose_from` a start that's bent that way.
- `max_iterations` has to be at least 1, and `tolerance` at least 0. Their types say so, and another
  value is the caller's bug, which panics.
- If no piece bends, `energies` is `[0]`.
- A pose also counts as settled when rounding hides any further gain. With stiffness ratios far over
  a billion, that can happen before it's at its best.
- In a piece with over 100 separate stiff zones, the lightest ones take many more iterations to turn.
