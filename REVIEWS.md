# Reviews

## 2027-01-09: grips and in-betweens
Two bugs were found, both in posing with grips. Below, squares are unit squares, cut from (x, y) to
(x + 1, y + 1), with stiffness 1 unless it says otherwise. A vertex is named by its place at rest,
and the options are the defaults.

### Bugs
**1. Twisting a set grip in place bends a part that hangs from it, and the part then creeps round.**
- Input: the squares from (0, 0) to (4, 2), where those with x < 2 have stiffness 10,000. One more,
  from (4, 2) to (5, 3), hangs by (4, 2). The pins (0, 0) and (0, 2) stay there. A grip has the pivot
  (3.5, 1), holds the bar's six vertices with x ≥ 3, and stays there. A lap is two calls of
  `pose_from`, each from the last pose, that set its angle to 0.5 and then to 0.
- Right: after any number of laps, the vertex (5, 3) is at (5, 3), by rule 9 in NOTES.md. At the
  angle 0.5, the hanging square has no strain, and that vertex is at (4.459, 3.117). Both are so if
  the stiffness is 1,000.
- Seen: that vertex is at (5.004, 2.992) after one lap, and at (5.292, 2.540) after 50, which is a
  turn of 22°. And `pose` at the angle 0.5 is called settled with that vertex at (4.600, 2.936), and
  a strain of 0.083 in the hanging square. Carrying on with the same targets moves it by 0.078, and
  lowers the energy from 0.5223 to 0.5155, which is more than rule 8's 1%.
- It also happens when the twist is spread over five frames, and in other meshes with a stiffness
  ratio of only 100. One drag of 20 frames left a part 83° off. In 12,000 drags where the part hung
  by a vertex that no grip held, it never happened.

**2. A free grip that pivots on a hinge is called settled, and then swings 72° in the next frame.**
- Input: an upper arm is the squares from (0, 0) to (6, 1). A forearm, from (6, 1) to (9, 2), shares
  the vertex (6, 1) with it. The pin (0, 0) stays there. A free grip has the pivot (6, 1), and holds
  (9, 1) and (9, 2). Call `pose` with the grip's target at (5.999, 1), and then `pose_from` from that
  pose, with the same targets.
- Right: if the first pose is settled, the second lowers its energy by at most 1%, by rule 8.
- Seen: the first is settled, at the angle 0.250 and the energy 7.04e-8. The second has 2.52e-8,
  which is 64% less. That's the low point at the angle 1.512, where the hand is 3.7 away.
- The energies are small, but aren't rounding. Nor is it a point of balance, which README.md's limits
  would excuse: setting the angle 0.01 higher lowers the energy by 1.1%, and 0.01 lower raises it.
- A nudge found such a fall for 18 of 72 targets that were 0.001 from the pivot, for one of 72 at
  0.01, and for none further out. It also turned up in larger drags of chains of hinged parts.

### For the owner to decide
NOTES.md names each of these, so they aren't counted as bugs.
- **A turning grip leaves a seam in an in-between.** What it holds goes round an arc, and the next
  vertex goes straight, so the strain there grows as the mesh gets finer. Take the ticket's bar, in
  squares of side 1/16, at rest and then turned as a whole about its left pivot, with both grips set.
  Neither pose has any strain. Halfway through a turn of 0.3, the greatest strain is 0.16, where the
  ticket's straight lines would give 0.016. For a turn of 1, 128 triangles flip, where they'd flip
  none. This is the price of the answer to the first open question in NOTES.md.
- **A half turn that's given in degrees may go the negative way.** From 30° to 210°, each by
  `to_radians`, the in-between at 0.5 is at −60°, and not 120°. That's so for 87 of the 360 whole
  degrees, and for 58 of them if the second angle is written as the first plus `pi`.
- **The swing from carrying a drag on from an in-between adds up.** In the case of the second open
  question, a hanging part is 0.005 radians off after doing that once, and 0.24 after 50 times.

### Also tried, with nothing wrong
- 20,000 rigid motions, whose answer is known, with set and free grips, near and far pivots, sizes
  from 1e-6 to 1e6 and stiffness ratios up to 1e6. Each was then bent, nudged and locked. Two of the
  bent ones didn't settle, and said so.
- Starts that are mirrored, at one point, or up to 1e100 in size or distance, and an empty mesh.
- README.md's limits: a pushed arm with bones of up to 1e12 bends rightly. A pushed limb of 500
  squares and a spine of 120 bones don't settle in 1,000 iterations, and say so.
- In-betweens across a half turn and a whole one, and with huge angles, keep a grip rigid.
- Five grips took under three times as long as five pins, in 40 scenes.
- An in-between is far quicker than a pose of one iteration if anything bends. If nothing does, at a
  million vertices, it took 0.8 to 1.04 times as long on a noisy machine. README.md says about 0.9.
