# Reviews

## 2027-01-09: grips and in-betweens
Two bugs were found, both in posing with grips. Below, squares are unit squares, cut from (x, y) to
(x + 1, y + 1), with stiffness 1 unless it says otherwise. A vertex is named by its place at rest,
and the options are the defaults.

### Bugs
**1. Twisting a set grip in place bends a part that hangs from it, and the part then creeps round.**
- Input: the squares from (0, 0) to (4, 2), where those with x < 2 have stiffness 10,000. One more,
  from (4, 2) to (5, 3), hangs by (4, 2). The pins (0, 0) and (0, 2) stay there. A grip has the pivot
  (3.5, 1), holds the bar's six vertices with x ≥ 3, and stays there. A lap is two calls of
  `pose_from`, each from the last pose, that set its angle to 0.5 and then to 0.
- Right: after any number of laps, the vertex (5, 3) is at (5, 3), by rule 9 in NOTES.md. At the
  angle 0.5, the hanging square has no strain, and that vertex is at (4.459, 3.117). Both are so if
  the stiffness is 1,000.
- Seen: that vertex is at (5.004, 2.992) after one lap, and at (5.292, 2.540) after 50, which is a
  turn of 22°. And `pose` at the angle 0.5 is called settled with that vertex at (4.600, 2.936), and
  a strain of 0.083 in the hanging square. Carrying on with the same targets moves it by 0.078, and
  lowers the energy from 0.5223 to 0.5155, which is more than rule 8's 1%.
- It also happens when the twist is spread over five frames, and in other meshes with a stiffness
  ratio of only 100. One drag of 20 frames left a part 83° off. In 12,000 drags where the part hung
  by a vertex that no grip held, it never happened.

**2. A free grip that pivots on a hinge is called settled, and then swings 72° in the next frame.**
- Input: an upper arm is the squares from (0, 0) to (6, 1). A forearm, from (6, 1) to (9, 2), shares
  the vertex (6, 1) with it. The pin (0, 0) stays there. A free grip has the pivot (6, 1), and holds
  (9, 1) and (9, 2). Call `pose` with the grip's target at (5.999, 1), and then `pose_from` from that
  pose, with the same targets.
- Right: if the first pose is settled, the second lowers its energy by at most 1%, by rule 8.
- Seen: the first is settled, at the angle 0.250 and the energy 7.04e-8. The second has 2.52e-8,
  which is 64% less. That's the low point at the angle 1.512, where the hand is 3.7 away.
- The energies are small, but aren't rounding. Nor is it a point of balance, which README.md's limits
  would excuse: setting the angle 0.01 higher lowers the energy by 1.1%, and 0.01 lower raises it.
- A nudge found such a fall for 18 of 72 targets that were 0.001 from the pivot, for one of 72 at
  0.01, and for none further out. It also turned up in larger drags of chains of hinged parts.

### For the owner to decide
NOTES.md names each of these, so they aren't counted as bugs.
- **A turning grip leaves a seam in an in-between.** What it holds goes round an arc, and the next
  vertex goes straight, so the strain there grows as the mesh gets finer. Take the ticket's bar, in
  squares of side 1/16, at rest and then turned as a whole about its left pivot, with both grips set.
  Neither pose has any strain. Halfway through a turn of 0.3, the greatest strain is 0.16, where the
  ticket's straight lines would give 0.016. For a turn of 1, 128 triangles flip, where they'd flip
  none. This is the price of the answer to the first open question in NOTES.md.
- **A half turn that's given in degrees may go the negative way.** From 30° to 210°, each by
  `to_radians`, the in-between at 0.5 is at −60°, and not 120°. That's so for 87 of the 360 whole
  degrees, and for 58 of them if the second angle is written as the first plus `pi`.
- **The swing from carrying a drag on from an in-between adds up.** In the case of the second open
  question, a hanging part is 0.005 radians off after doing that once, and 0.24 after 50 times.

### Also tried, with nothing wrong
- 20,000 rigid motions, whose answer is known, with set and free grips, near and far pivots, sizes
  from 1e-6 to 1e6 and stiffness ratios up to 1e6. Each was then bent, nudged and locked. Two of the
  bent ones didn't settle, and said so.
- Starts that are mirrored, at one point, or up to 1e100 in size or distance, and an empty mesh.
- README.md's limits: a pushed arm with bones of up to 1e12 bends rightly. A pushed limb of 500
  squares and a spine of 120 bones don't settle in 1,000 iterations, and say so.
- In-betweens across a half turn and a whole one, and with huge angles, keep a grip rigid.
- Five grips took under three times as long as five pins, in 40 scenes.
- An in-between is far quicker than a pose of one iteration if anything bends. If nothing does, at a
  million vertices, it took 0.8 to 1.04 times as long on a noisy machine. README.md says about 0.9.

## 2027-01-09: pins, stiff zones and flips
The review above was about grips, so this one is about a plain `Rig`. It found two more bugs. Squares
and vertices are named as above, and the options are the defaults.

### Bugs
**3. Beside 100 stiff zones, an arm ignores its shoulder, and the pose is called settled.**
- Input: a body is the squares from (0, 0) to (100, 100). It has 100 studs, which are the squares
  whose x and y both end in 3, 4, 5 or 6. An arm is the squares from (100, 0) to (110, 1). The studs,
  and all of the arm but its first square, have stiffness 1e6. Call `pose` with the pin (100, 0)
  staying there, the pin (100, 1) at (99.72, 0.96), and the pin (0, 100) at (−20, 120).
- Right: the arm meets the body only at its two pins, so it turns with them, by 16°, with no strain.
  The vertex (110, 0) is at (109.6, 2.8), or else the pose isn't settled. README.md and NOTES.md let
  a 101st zone be slow, but have a settled limb within 1% or 2% of its length of its place.
- Seen: it's settled after 21 iterations, with that vertex at (109.848, 0.101). That's 27% of the
  arm's length away, and the arm's first square has a strain of 0.17. `pose_from` with the same
  targets leaves it there. The answer is right without the stud at (3, 3), or with a `tolerance` of
  1e-5.
- In a drag, the arm freezes and then jumps. Start with the pin (100, 1) at rest, and turn it about
  (100, 0) by 0.02 radians in each call of `pose_from`. The tip should move by 0.2 each time. It moves
  by 0.01 for 14 frames, and then by 2.86, and every frame is settled. With a stiffness of 1e5 it
  jumps about every seventh frame, and with 1e4 every second one.
- With 144 studs in a stretched body of larger triangles, a stiffness of 1,000 was enough for an arm
  to be settled 11% of its length away.

**4. Triangles that are squashed flat, to within rounding, are reported as flipped.**
- Input: the squares from (0, 0) to (3, 3), with all 12 border vertices pinned. Call `pose` with each
  pin (x, y) at (x, 0), as when an eye blinks shut.
- Right: every vertex is on the x axis, and `flipped` is empty. NOTES.md says that a triangle "that's
  squashed flat, to within rounding, hasn't flipped".
- Seen: two triangles have flipped, though no vertex is over 1.2e-16 from the axis. With 30 by 30
  squares, 606 of the 1,800 have, and no vertex is over 1e-14 from it. The demo draws flips in black.
- An in-between does it too, in a larger form of the ticket's case 2. Pin every vertex of the squares
  from (0, 0) to (10, 10), at (x + 0.1, y) in the first pose and (−x, y) in the second. At 0.5, every
  vertex is within 1.1e-15 of x = 0.05, and 40 triangles have flipped. Without the 0.1, none has.

### For the owner to decide
- **Taking away all but one pin throws a piece's pose away.** Pin the squares from (0, 0) to (10, 2)
  at (0, 0) and (10, 0), and pose them with the second at (0, 10). Give that pose to `pose_from` of a
  rig that has only the first pin, and the bar snaps back a quarter turn, to rest. NOTES.md says that
  where a piece "was" is the rest mesh. But someone who lets go of a pin in an editor may expect the
  shape to stay, as SPEC.md's "stays where it was" and "simply moves with it" can also be read.
- **A settled limb can be a little further off than the 1% in NOTES.md and the 2% in README.md.** A
  limb is the squares from (0, 0) to (30, 1), with stiffness 9 from x = 15 on. A torso is one square
  of stiffness 1,000, from (−1000, −1000) to (0, 0), and its far corner is pinned at (−1200, −1200).
  Turn the pins (0, 0) and (0, 1) by −67° about the first, and the tip settles 2.4% of the limb's
  length from its place. That was the only one over 2% of 30,000, and another search's worst was 3.1%.

### Also tried, with nothing wrong
- 290,000 generated figures of bones, hinges and irregular triangles, with two to four pins. Each was
  moved rigidly, whose answer is known, and then bent, and carried on from with a tighter tolerance.
  Four of the bent ones didn't settle, and said so.
- Such figures up to 1e8 from the origin, beside a large torso, and with slivers near the limit of
  flatness at stiffness ratios up to 1e12, each compared with the same figure without that.
- 12,000 looped drags with parts that hang from pins and from each other, at 1 to 1,000 iterations in
  a frame. Every part came back, so bug 1 wasn't seen without a grip.
- 9,000 slow drags, with no large jump that finer steps avoid, and 4,900 poses that were only slid
  along for 60 frames, with no jump.
- Sheets that were mirrored, shrunk to a point or folded through themselves came back to rest. One
  whose whole border is pinned doesn't settle if it's mirrored or shrunk to 40%, and says so.
- Strips, rings, fans, hinged chains, shuffled numbering and random stiffness, at 160,000 to 480,000
  vertices. No setup took over 4.1 s. No frame of a pushed bar took much longer than the others.
- README.md's three programs run in a project that adds the package, and the demo's SVG is well formed.
