# Notes
README.md defines the words that are used here, and gives the everyday rules and the limits. The
owner accepts those limits, including the ones on flips in a speck at the origin, on barely moved
chains of hinged parts, on the side that a limb bends to, and on the seam beside a turning grip.

## Rules that must always hold
1. Every pin lands exactly on its target.
2. My triangle list never changes, and my vertices keep their numbers.
3. Another iteration never raises the strain energy, beyond rounding.
4. A piece with no handles stays where it is in the rest mesh.
5. A piece whose only handle is a pin moves with it, and doesn't turn or stretch. If that handle is
   a grip, the piece moves and turns with it as a whole.
6. The strains, flips and energy that I'm told about are those of the vertices that I'm given. A
   triangle that's reported as flipped has really turned over, and one that has clearly turned over
   is reported. One that's flat to within rounding, as README.md defines it, isn't.
7. I get finite numbers or a reason why not. A bad mesh or target never crashes my program.
8. A settled pose doesn't give way to a clearly better one when I carry on with the same targets,
   even if I first nudge it or swivel a free grip. That lowers its energy by at most 1%, however
   small the energy is, rounding aside. README.md gives the limits.
9. When the handles come back to where they were, a hanging part points as it did, also if a grip
   holds the vertex that it hangs by. That's so whatever path they took from one solved pose to the
   next, and however I twisted grips or switched them between set and free, unless that path led
   through a place where they have no overall turn.
10. What a grip holds never bends or stretches, even in a pose that hasn't settled. Its pivot is on
    its target, and it's at the angle that I'm told, which is mine if I set one.
11. An in-between's ends are exactly the poses that I gave, so playback never twitches at a solved
    frame.

## Other rules
- A start may be any distance from its pose, which is no less precise for that.
- A pose also counts as settled when rounding hides any further gain. If the handles are still and
  nothing is gained, `pose_from` leaves a piece that bends as it was in the start, apart from
  rounding in a free grip's vertices.
- Input with several faults is refused for the first that's checked:
  - Setup checks the count of stiffnesses, the vertices, the pins, each triangle's corners,
    stiffness and shape, the grips, and then each piece that bends.
  - Posing checks the start, the grips' targets, and then the pins' targets.
  - An in-between checks the fraction, the first pose, and then the second.
- An error names a grip by its position in the list. If two grips share a vertex, that's the later.
- With five grips in place of pins, setup and a pose take at most three times as long. On a large
  mesh, an in-between takes no longer than posing with one iteration.
- `Pose`, `SetupError` and `PoseError` get no new fields or cases, which would break a caller's
  pattern or match.
