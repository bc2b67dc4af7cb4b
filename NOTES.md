# Notes

## Open questions about the spec
- **Where "was" a piece?** We take it to be the mesh that the rig was set up with, so a piece with
  no pins or one pin never depends on earlier poses.
- **What is a piece?** We take it to be triangles that are joined by shared vertices. So two parts
  that share just one vertex are one piece, which swings at that vertex like a paper fastener.
- **What is strain?** The spec gives no formula. We use the distance from a triangle's deformation
  to its nearest rotation. The energy is the sum of stiffness × rest area × strain².

## Rules that must always hold
1. Every pin lands exactly on its target.
2. My triangle list never changes, and my vertices keep their numbers.
3. Another iteration never raises the strain energy, beyond rounding.
4. A piece with no pins stays where it was.
5. A piece with one pin moves with it, and doesn't turn or stretch.
6. The strains and flips that I'm told about are those of the vertices that I'm given.
7. I get finite numbers or a reason why not. Bad input never crashes my program.
