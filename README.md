# puppet
Poses a flat triangle mesh from a few dragged pins and grips, keeping each part as rigid as it can. It's for cutout animation and diagram editing.

Add it to a Stet project with `stet add PATH/TO/THIS/FOLDER local/puppet`.

```stet
import local/puppet { Rig, point }

fn main() {
  // An arm of two squares. The one at its tip is 100 times as stiff.
  vertices = [
    point(0.0, 0.0), point(1.0, 0.0), point(2.0, 0.0),
    point(0.0, 1.0), point(1.0, 1.0), point(2.0, 1.0),
  ]

  triangles = [[0, 1, 4], [0, 4, 3], [1, 2, 5], [1, 5, 4]]
  rig = Rig.new(vertices, triangles, stiffness: [1.0, 1.0, 100.0, 100.0], pins: [0, 3, 5])

  // Hold the shoulder still, and drag the tip upward.
  var pose = rig.pose([vertices[0], vertices[3], vertices[5]])
  for frame in 1..=5 {
    tip = point(2.0 - 0.06 * F64(frame), 1.0 + 0.15 * F64(frame))
    pose = rig.pose_from(pose.vertices, [vertices[0], vertices[3], tip])
  }

  Console.print("strain {pose.strain.map(each => each.round_to(2))}, flipped {pose.flipped}")
}
```

demo/main.stet poses a whole figure, and prints it as an SVG picture. Build it with `stet build demo/main.stet -o tmp/demo`, and run `tmp/demo > tmp/poses.svg`.

| Call | What it does |
|-|-|
| `Rig.new(vertices, triangles, stiffness, pins)` | Checks the mesh, and does the setup that every pose reuses. Make a new rig when the mesh, the stiffness or the choice of pins changes. |
| `rig.pose(targets)` | Poses the mesh from rest. There's one target for each pin, in the same order. |
| `rig.pose_from(start, targets)` | Carries on from an earlier pose's vertices. Use it during a drag, so that a limb keeps bending the same way. |
| `rig.in_between(first, second, fraction)` | Returns the pose that's part of the way from one to another, without solving anything. See [In-betweens](#in-betweens). |

Both ways of posing take an optional last argument, `Options { max_iterations: 1000, tolerance: 1e-4 }`. For a steady frame rate, lower `max_iterations`, and call `pose_from` in each frame until the pose has settled. Allow 10 or so, since each call starts with a plain iteration, which barely turns a stiff zone. Stop calling once it has settled, since the call that settles a pose also checks that it's a low point, which takes as long as 10 to 20 more iterations, or longer for a long, thin limb or a barely strained linkage. A bad mesh fails with a `SetupError`, and bad targets with a `PoseError`.

| A `Pose` has | Which is |
|-|-|
| `vertices` | The posed positions. Draw them with the triangle list that you gave, which is also `rig.triangles`. |
| `strain` | For each triangle, how far it is from rigid: √((s₁ − 1)² + (s₂ − 1)²), where s₁ and s₂ are its principal stretches, and s₂ is negative if it has flipped. A 10% stretch in one direction is 0.1. |
| `flipped` | The numbers of the triangles that have turned over. One that's flat, to within rounding, hasn't. Flips are reported, not prevented. |
| `energies` | The sum of stiffness × rest area × strain² over the pieces that bend, after each iteration. |
| `is_settled` | True at a low point of the energy, and false if the iterations ran out first, or it's an in-between. |

In any pose or in-between, a triangle is *flat to within rounding* if its height over its longest side is at most 1e-10 of that side, or 1e-13 of its corners' largest coordinate. That goes by the returned vertices alone, so a shape that has shrunk to a speck at the origin is judged at the speck's size.

A *piece* is a set of triangles that are joined by shared vertices. One with no pins stays where it is in the mesh, one with a single pin moves with it, and one with more bends. A piece with a single pin has its rest shape and angle whatever the start, so taking away its other pins snaps it back.

A part that hangs by one vertex, and has no pins, turns with the overall turn of its piece's pins, measured from the rest mesh. So it's back where it was when they are. To give it a swing, turn it in the start that you pass to `pose_from`, and it keeps that angle.

## Grips
A pin is one point, and has no angle. A *grip* holds a patch of two or more vertices rigidly, around a pivot, which may be any point. Use one to keep a foot flat, or to pull on a fine mesh without a spike of strain. A `GripRig` takes any number of grips beside its pins.

```stet
import local/puppet { Grip, GripRig, GripTarget, point }

fn main() {
  // A leg of four squares, standing on the x axis.
  vertices = List.filled_by(10, at => point(F64(at % 2), F64(at / 2)))
  triangles = [0, 2, 4, 6].flat_map(at => [[at, at + 1, at + 3], [at, at + 3, at + 2]])
  foot = Grip { pivot: point(0.5, 0.0), vertices: [0, 1, 2, 3] }
  hip = Grip { pivot: point(0.5, 4.0), vertices: [8, 9] }
  rig = GripRig.new(vertices, triangles, List.filled(8, 1.0), pins: [], grips: [foot, hip])

  // The foot stays flat, and the hip swivels as it's dragged.
  flat = GripTarget { pivot: foot.pivot, angle: 0.0 }
  var pose = rig.pose([], [flat, GripTarget { pivot: hip.pivot, angle: none }])
  for frame in 1..=5 {
    place = point(0.5 + 0.3 * F64(frame), 4.0 - 0.1 * F64(frame))
    pose = rig.pose_from(pose.vertices, [], [flat, GripTarget { pivot: place, angle: none }])
  }

  Console.print("the hip has turned by {pose.angles[1].round_to(2)} radians")
}
```

| Call | What it does |
|-|-|
| `GripRig.new(vertices, triangles, stiffness, pins, grips)` | Like `Rig.new`. A bad grip fails with a `GripError`, which names it. `rig.vertices()`, `triangles()`, `pins()` and `grips()` return what it was given. |
| `rig.pose(targets, grip_targets)` | Like a Rig's, with a `GripTarget` for each grip, in the same order. Bad ones fail with a `GripTargetError`. |
| `rig.pose_from(start, targets, grip_targets)` | The same, carrying on from an earlier pose's vertices. |
| `rig.in_between(first, second, fraction)` | Like a Rig's, from two `GripPose`s to another. |

A `GripTarget` says where the pivot goes, and either sets the grip's angle or, with `none`, leaves it free. That can change in each call. An angle is in radians from rest, and turns the x axis toward the y axis. A free grip swivels to a low point of the energy, carrying on from the angle that its vertices have in the start.

Both ways of posing take `Options` last, and return a `GripPose`. That has a Pose's fields, and `angles`: a set one as you gave it, and a free one from −π to π. To lock a free grip where it is, set it to that angle.

A grip counts as one pin, at its pivot, both in whether a piece bends and in the overall turn that a hanging part follows. A piece whose only handle is a grip moves and turns with it as a whole, and if that grip is free, its angle is 0.

The mesh only feels which way a grip points, so to wind one past a half turn, take it there over several frames.

## In-betweens
To draw more often than you pose, or to scrub through poses, use `rig.in_between(first, second, fraction)`. It takes two poses of that rig, which needn't have settled, and a fraction from 0 to 1.

```stet
import local/puppet { Rig, point }

fn main() {
  vertices = [point(0.0, 0.0), point(1.0, 0.0), point(1.0, 1.0), point(0.0, 1.0)]
  rig = Rig.new(vertices, [[0, 1, 2], [0, 2, 3]], stiffness: [1.0, 1.0], pins: [0, 1])

  // Pose twelve times in a second, and draw five frames for each.
  var pose = rig.pose([vertices[0], vertices[1]])
  for step in 1..=12 {
    angle = 0.1 * F64(step)
    next = rig.pose_from(pose.vertices, [vertices[0], point(angle.cos(), angle.sin())])
    for frame in 1..=5 {
      corner = rig.in_between(pose, next, F64(frame) / 5.0).vertices[2]
      Console.print("the corner is at {corner.x.round_to(3)}, {corner.y.round_to(3)}")
    }

    pose = next
  }
}
```

**It's meant for poses that are near each other.** Vertices travel in straight lines, at an even pace, so a limb cuts the corner of its swing. Halfway through a quarter turn, it has shrunk by 29%.

- At 0 and at 1, the vertices and angles are exactly those of the first pose and of the second.
- Its strains, flips and one energy are measured from its own vertices, and it's never settled.
- A grip's angle is the first one plus that fraction of the shortest turn to the second, and isn't wrapped. An exact half turn goes the positive way, but one that's a rounding error off, as from 30° to 210°, may go either way.
- A grip's pivot travels in a straight line, and what it holds turns around that and stays rigid. So does a whole piece whose only handle is a grip. The vertices beside a grip still go straight, which leaves a seam of strain there, and can flip triangles in a large turn of a fine mesh.
- A bad fraction or pose fails with an `InBetweenError`, which says which of the two poses is wrong. Only their counts are checked, and that their vertices and angles are finite, so it's up to you to give poses of the same rig.

Carry a drag on from a solved pose, and not from an in-between. There a hanging part can be a little off its handles' overall turn, and `pose_from` would keep that as a swing, which adds up each time.

## Choosing the side that a limb bends to
A straight limb that's pushed inward bends, and if nothing favors a side, one is picked for you. To choose it yourself, call `pose_from` with a start in which the whole limb leans that way. Moving just the elbow's vertex isn't enough in a fine or irregular mesh. A drag then keeps the side.

```stet
// The arm runs from x = 0 to x = length. This bows it toward +y, by 2% of its length.
var start = copy rig.vertices
for vertex in arm_vertices {
  along = start[vertex].x / length
  start[vertex].y += 0.02 * length * 4.0 * along * (1.0 - along)
}

pose = rig.pose_from(start, targets)
```

A lean of under about a ten-thousandth of the limb's length may not count, and a ragged outline can outweigh one of 0.5%. A larger one may be lost too, when several limbs are pushed at once or the same call moves others a long way. So may one in a limb whose bones are over about 1e7 times as stiff as its joint, or whose two ends are held differently, which favors a side. Then bend the limb clearly first, for example with a second rig that also pins the elbow, or bring the hand in over several frames.

## Limits
A settled pose is a low point, but not always the lowest there is. A point of balance can still be called settled if:
- the limb would only just gain by bending. Its strain has to be past that point by `tolerance` (at least 1e-4) times the piece's mean strain (at most 0.1), so a loose `tolerance` lets more through.
- the piece has stiffness ratios over about 1e10, or rounding in a much greater energy elsewhere in the piece hides the gain.
- the search for a way down misses it. That search starts from a fixed, random-looking shake and stops after 1,000 steps, so it may miss a very faint one, as in a limb that's many hundreds of times as long as it's wide.

A part that can swing almost freely, such as a forearm whose grip pivots on the elbow, goes to its low point however little it's strained, so a tiny move from rest can swing it a long way. It may stay where it is if that would gain under about 0.25% of the energy (25 times a looser `tolerance`), or under about 1e-13 of the piece's total stiffness × area, which counts as rounding. Rarely, a nudge or a tighter `tolerance` still gains a few percent in a chain of hinged parts whose handles are within about a thousandth of a triangle of rest.

An elbow that's pushed inside out in one call can settle crumpled. That's a real low point, but beside bones of 1e9, even a nudge of a thousandth of a triangle holds enough energy to shake it out. A crumpled mesh's low point can also be so narrow that swiveling a grip by a thousandth of a radian leaves it.

The side that's picked for you stays the same when all the targets are moved alike, except where rounding gets to choose it. That can happen if `max_iterations` is 1, or if the stiffness ratio times the distance from the origin, in triangles, is over about 1e12. It also happened in about one in 5,000 generated figures, all of which had several limbs.

By default, a long, thin limb usually settles within 1% of its length of its place, but may be about 3% off beside a much larger, strained part. A smaller `tolerance` brings it nearer.

A piece may have any number of stiff zones. Those past the hundredth may take more iterations, but a limb that's settled is about as near its place as it would be with fewer. A spine of 100 bones settles in a few hundred iterations, and one of 300 may not in 1,000. Nor may a pushed limb that's 200 times as long as it's wide. NOTES.md has the other rules.

## How it works
Each iteration gives every triangle a rotation, and solves for the positions that best agree with those. The system's matrix never changes, so `Rig.new` factors it once. Taking just the best-fitting rotations each time would need thousands of iterations for a long limb or a stiff zone. So an iteration first tries rotations further along their trend (by L-BFGS, with each stiff zone turning as a whole), and falls back on the best-fitting ones unless that lowers the energy. A part that hangs by one vertex has nothing to resist it, so it's given one rotation at the start, and keeps that. A grip's vertices are fixed as pins are, and a free one's angle is searched for along with the rotations.

Iterating stops at any point of balance, such as a straight arm that's being crushed. So before a pose is called settled, a search by conjugate gradients looks for turns along which the energy curves downward, and the pose carries on along any that it finds. Each call also takes one quick look before that, so that a limb bends in a frame that's too short to settle. In a barely strained pose, torques that pass the tolerance can still swing a linkage a long way, so the same search also follows those, and the pose carries on if that clearly gains.

These times are for a square sheet with a stiff band, on one core, from test/large_meshes.stet.

| Vertices | Setup | A pose from rest | A frame of 10 iterations | An in-between |
|-:|-:|-:|-:|-:|
| 1,000 | 3 ms | 7 ms | 2 ms | 0.02 ms |
| 10,000 | 50 ms | 120 ms | 30 ms | 0.25 ms |
| 100,000 | 0.8 s | 4 s | 0.4 s | 2.5 ms |
| 1,000,000 (in 2 GB) | 20 s | 60 s | 4.5 s | 30 ms |

An in-between takes under a quarter as long as a pose of one iteration. If nothing bends, posing is cheap too, and it takes up to about 0.9 times as long.

With five grips in place of five pins, setup takes up to about 1.6 times as long. Setup and a pose together usually take 0.5 to 1.5 times as long, and a little over twice where the grips crumple the mesh.

## What's proved, and what's tested
The claims are in puppet.stet, grips.stet and in_betweens.stet, and their terms are defined in rules.stet, grip_rules.stet and in_between_rules.stet. Below, a *handle* is a pin or a grip.

The proofs leave out these things, which are only tested:
- That a piece bends well. A solver that moved just its handles could meet every claim.
- That no call panics. The claims cover calls that return or fail.
- That rounding errors are small. Where a rule gives a formula, what's proved is that it's followed in F64s.
- That the formulas for a triangle's strain, flip and energy are the right ones, including the rule for a flat one.

Proved, for every rig, and every pose that `pose` or `pose_from` returns, with or without grips:
- Each pin is exactly on its target.
- Each vertex that a grip holds is at the grip's target, plus its rest offset from the pivot turned by the reported angle. A set angle is reported as it was given, and a free one is from −π to π.
- If a piece's only handle is a grip, all its vertices are placed in that same way. If that grip is free, its angle is 0.
- If a piece's only handle is a pin, all its vertices move as that pin does. A piece with no handles stays exactly where it is in the mesh.
- Two vertices are in one piece exactly when a chain of your triangles joins them.
- A rig holds the vertices, triangles, stiffness, pins and grips that it was given, and a pose has one position for each vertex. Posing can't change a rig.
- For a piece that bends, the solver is given that piece's own vertices, triangles, handles and targets. That it's given the right part of `pose_from`'s start is only tested.
- Each triangle's strain and flip are worked out from your mesh and the vertices that are returned, and `flipped` is in rising order.
- `energies` is never empty, and its last number is the energy of the vertices that are returned. That the earlier numbers are those of the earlier iterations is only tested.
- `energies` has at most `max_iterations` numbers, and has that many if `is_settled` is false. That a pose has really settled when it's true is only tested.

Proved, for every in-between that's returned, with or without grips:
- At 0 its vertices and angles are exactly the first pose's, and at 1 exactly the second's.
- Its strains, flips and one energy are worked out from its own vertices, as in any pose. It's never settled.
- Each vertex is that fraction of the way along a straight line, and stays exactly still if it's at one place in both poses. That leaves out what a grip holds, or a whole piece whose only handle is that grip, if its angle differs at all between the poses. Where those vertices go is only tested.
- If a grip's two angles differ by less than π, or the second minus the first is exactly `pi`, its reported angle is that fraction of the way between them. For other angles, the shortest turn is only tested. Rounding can send a half turn the negative way, as it does from 30° to 210°.

Proved about refusals:
- A bad mesh, pin, grip, target, angle or start is always refused, and so is a bad fraction or pose for an in-between. That includes the limits on a triangle's size and flatness and on the ratio of stiffnesses.
- Good input can only be refused with `:overflow` or `:unsolvable_piece`. That those two are kept for extreme numbers is only tested.
- Every other error is true of the input, and any vertex, triangle, grip, target or pose that it names has that fault. `:unsolvable_piece` names a piece that bends.

Checked on every call, with a proof that the check is enough:
- No number in `energies` is higher than the one before it. After a call's first iteration, a step is only kept if it lowers the energy.
- Every position, strain, energy and angle is finite. Otherwise the call fails with `:overflow`. That an in-between's angles are finite is only tested.

Only tested:
- The plain iteration matches a textbook version that shares no code with it, and doesn't raise the energy beyond rounding even without that check. Strains, flips and energies match that version's too.
- A sheet that's squashed onto a line has no flips, posed or in an in-between, and has nothing but flips a millionth past it.
- Each number in `energies` is the last one of a pose that's stopped at that iteration.
- Generated free limbs of up to 36 squares, with any bones and hinges, end within 2% of their length of their exact place, even beside a large, stretched torso. A rare one that the tests don't draw is about 3% off.
- A limb of stiff bones settles about as near its place beside 100 to 149 heavier zones as without them.
- While the pins are still, each call of `pose_from` lowers the energy, or else keeps it and is settled.
- Moving all the targets by the same amount just moves the pose, within the limits above, even if some of them coincide.
- A settled pose is one that the textbook version barely moves, a search that's cut short isn't called settled, and `tolerance` decides when it stops.
- Each piece is posed exactly as if it were alone, however the lists mix it with others.
- A settled pose is a low point: a nudge gains at most 1%, for figures of up to three pushed limbs and for folded meshes, in one call or in many frames.
- A lone limb bends to the side that it leans to, and about as soon in a drag with 5 to 10 iterations in each frame as with many. Limbs bend to the same sides wherever their targets are.
- A part that hangs by one vertex turns with the overall turn of its piece's pins, and points as it did when they come back. Finding those parts is compared with a slow search.
- With grips too, the plain iteration matches the textbook version's, no iteration raises its energy, pieces don't affect each other, and handles at rest return the mesh exactly.
- A settled pose with grips doesn't give way to a nudge, or to a slight swivel of a free grip, and setting that grip's angle moves nothing by over 0.01 of a triangle. An arm between free grips bends to the side that it leans to. While the handles are still, each call lowers the energy or is settled.
- A settled chain of hinged parts gains at most 1% from carrying on, when its handles were moved by as little as 1e-4 of a triangle. A free grip that pivots on a hinge is within 1% of its best set angle.
- Hanging parts are unstrained in every frame, and come back with the handles, however grips were twisted or switched between set and free.
- In an in-between, what a grip carries is rigid, at the reported angle, and around a pivot that goes straight. Rounding never takes a vertex past either end of its straight line.
- A start that's enlarged by up to 1e140 springs back to rest, and a pose that settles from a far-off start doesn't give way.
- Good input is accepted. Small meshes and free limbs settle, with stiffness ratios up to a billion, but not every mesh does in 1,000 iterations. Simple poses are right at sizes from 1e-150 to 1e150.
- No mesh or target causes a panic. Indexes inside the solver are checked at run time.
