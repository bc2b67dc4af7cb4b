# Notes

## Rules that must always hold
A *handle* is a pin or a grip.

1. Every pin lands exactly on its target.
2. My triangle list never changes, and my vertices keep their numbers.
3. Another iteration never raises the strain energy, beyond rounding.
4. A piece with no handles stays where it was.
5. A piece whose only handle is a pin moves with it, and doesn't turn or stretch. If that handle is
   a grip, the piece moves and turns with it as a whole.
6. The strains, flips and energy that I'm told about are those of the vertices that I'm given.
7. I get finite numbers or a reason why not. A bad mesh or target never crashes my program.
8. A settled pose doesn't give way to a clearly better one when I carry on with the same targets,
   even if I first nudge it or swivel a free grip. That lowers its energy by at most 1%, however
   small the energy is, rounding aside. README.md gives the limits.
9. When the handles come back to where they were, a part that hangs by one vertex points as it did,
   also if a grip holds that vertex. That's so whatever path they took, and however I twisted grips
   or switched them between set and free, unless that path led through a place where they have no
   overall turn.
10. What a grip holds never bends or stretches, even in a pose that hasn't settled. Its pivot is on
    its target, and it's at the angle that I'm told, which is mine if I set one.
11. An in-between's ends are exactly the poses that I gave, so playback never twitches at a solved
    frame.
12. A triangle that's reported as flipped has really turned over, and one that has clearly turned
    over is reported. One that's flat to within rounding, as README.md defines it, isn't. A mirror
    image that has shrunk to a speck at the origin has flipped, and the owner accepts that rounding
    may show flips in such a speck.

## Other rules
- Where a piece "was" is the rest mesh, so one with no handles or one handle never depends on
  earlier poses. One that's left with one pin has its rest shape and angle, whatever the start.
- One shared vertex joins two parts into a piece, which swings there like a paper fastener.
- Strain is the distance from a triangle's deformation to its nearest rotation, and the energy is
  the sum of stiffness × rest area × strain².
- An iteration may look ahead, by trying rotations beyond the best-fitting ones.
- A stiffness ratio over 1e12 in a piece that bends is refused.
- There's no limit on stiff zones or grips. A piece's zones and free grips past the hundredth may
  take more iterations, or leave a pose unsettled. But a limb that's called settled is about as near
  its place as it would be with fewer.
- A straight limb that's pushed inward bends, to the side that its start leans to. Where nothing
  favors a side, the same call gives the same one, also if all its targets are moved alike. One
  that's pulled, or pushed too little for bending to gain anything, stays straight. The owner
  accepts the limits in README.md: a lean may be lost when several limbs are pushed at once, and
  rounding may choose a side in rare cases.
- A stiffness has to be finite and over 0. To cut a mesh, leave the triangle out.
- A triangle whose height is at most 1e-7 of its longest side is refused as flat. It's refused as
  out of range if that side is under 1e-150 or over about 1e154, or if its area times its stiffness
  doesn't fit a normal F64.
- Pinning a vertex twice is refused, and so is holding one twice, or both holding and pinning it.
- A grip is refused if its pivot isn't finite, or it holds fewer than two vertices, one that isn't
  in the mesh, or vertices of different pieces.
- A set angle may be any finite number, and is reported as it was given. A free grip carries on from
  its angle in the start to a low point, and is reported from −π to π. If it's its piece's only
  handle, its angle is 0.
- Setting a settled free grip to its reported angle, and carrying on, makes nothing jump.
- Programs that use no grips compile unchanged, and get the same answers as fast. So `Pose`,
  `SetupError` and `PoseError` get no new fields or cases, which would break a pattern or a match.
- A grip's errors name it by its position in the list. If two grips share a vertex, that's the later.
- With five grips in place of pins, setup and a pose take at most three times as long.
- Triangles may have either winding, overlap or repeat. A flip is a change from a triangle's own
  winding at rest.
- A vertex that no triangle uses is a piece by itself.
- One piece's handles never affect another piece.
- If no handle has moved, and every set angle is 0, posing from rest returns the mesh exactly, with
  no strain.
- The overall turn of a piece's pins is measured from the rest mesh, and a grip counts in it as one
  pin at its pivot. A part that hangs by one vertex, and has no handles, keeps the angle to that
  turn which it had in the start. If it's bent in the start that `pose_from` is given, it springs
  back in the first iteration.
- Pins have no overall turn if every turn fits them equally well, to about 1e-12 of their
  coordinates, as at one point. Dragging them together doesn't turn a shape. In a call to or from
  such a place, a hanging part follows the pins' turn since the start, if they have one.
- A start shows a grip's pivot and angle only by where its vertices are. If they're all at one point
  at rest, its angle is taken from the side of its target that they're on, and its piece's hanging
  parts keep no swing from the start.
- `max_iterations` has to be at least 1, and `tolerance` at least 0. Their types say so, and another
  value is the caller's bug, which panics.
- A start may be any distance from its pose, which is no less precise for that.
- If no piece bends, `energies` is `[0]`.
- A pose also counts as settled when rounding hides any further gain. If the pins are still and
  nothing is gained, `pose_from` leaves a piece that bends as it was in the start, apart from
  rounding in a free grip's vertices.
- The longer and thinner a limb is, the further from its best pose it may be when it settles. By
  default it's usually within 1% of its length of its place, but may be about 3% off beside a much
  larger, strained part.
- A chain of very stiff hinged bones that's pinned at both ends may need thousands of iterations,
  and a piece with stiffness ratios over 1e10 may reach its pose without ever being called settled.
- In an in-between, pivots and the vertices that no grip carries go in straight lines, at an even
  pace. A vertex that's at one place in both poses stays exactly there, unless its grip turns.
- What a turning grip carries stays rigid in an in-between, and leaves its straight line to turn
  around the pivot. That's the whole piece if the grip is its only handle. The owner accepts the
  seam of strain beside it, which can flip triangles in a large turn of a fine mesh.
- A drag carries on from solved poses, and rule 9 is about those. One that carries on from
  in-betweens may leave a hanging part with a swing, which adds up.
- An in-between's angle is the first one plus that fraction of the shortest turn to the second, and
  isn't wrapped. At 1 it's the second, which may be whole turns from where it was heading.
- An exact half turn goes the positive way. Exact means that the angles' difference, as an F64, is
  an odd multiple of `pi`, of under 1,000 whole turns. One that's a rounding error off may go either
  way.
- An in-between has one energy, its own, and is never settled. It reads only the vertices and angles
  of the two poses, which needn't have settled.
- An in-between is refused if its fraction is under 0, over 1 or NaN, or if a pose has the wrong
  count of vertices or angles, or one that isn't finite. The fraction is checked first, then the
  first pose, and then the second. It's also refused if its own numbers are too large for an F64.
- On a large mesh, an in-between takes no longer than posing with one iteration.
