# puppet
This package bends a flat shape when you drag a few points on it, and keeps each part as rigid as it can. It's for cutout animation and diagram editing, where pulling a hand should bend the arm at its elbow.

You give it the shape as a mesh of triangles, say how stiff each triangle is, and choose some vertices as *pins*. Then you give each pin a *target*. You get back a *pose*, in which the pins are exactly on their targets and the other vertices have followed.

- **To use it,** read [Posing a mesh](#posing-a-mesh). The sections after that cover [grips](#grips), [in-betweens](#in-betweens), [hanging parts](#hanging-parts) and [the side that a limb bends to](#choosing-the-side-that-a-limb-bends-to).
- **To rely on it,** read [What's refused](#whats-refused), [Limits](#limits), [Speed](#speed) and [What's proved, and what's only tested](#whats-proved-and-whats-only-tested).
- **To change it,** read [How it works](#how-it-works), and the rules in NOTES.md.

## Posing a mesh
Add the package to a Stet project with `stet add PATH/TO/THIS/FOLDER local/puppet`. Set your mesh up once as a `Rig`, and pose that as often as you like.

```stet
import local/puppet { Rig, point }

fn main() {
  // An arm of two squares. The one at its tip is 100 times as stiff.
  vertices = [
    point(0.0, 0.0), point(1.0, 0.0), point(2.0, 0.0),
    point(0.0, 1.0), point(1.0, 1.0), point(2.0, 1.0),
  ]

  triangles = [[0, 1, 4], [0, 4, 3], [1, 2, 5], [1, 5, 4]]
  rig = Rig.new(vertices, triangles, stiffness: [1.0, 1.0, 100.0, 100.0], pins: [0, 3, 5])

  // Hold the shoulder still, and drag the tip upward.
  var pose = rig.pose([vertices[0], vertices[3], vertices[5]])
  for frame in 1..=5 {
    tip = point(2.0 - 0.06 * F64(frame), 1.0 + 0.15 * F64(frame))
    pose = rig.pose_from(pose.vertices, [vertices[0], vertices[3], tip])
  }

  corner = pose.vertices[2]
  Console.print("vertex 2 has followed to {corner.x.to_fixed(2)}, {corner.y.to_fixed(2)}")
  Console.print("strain {pose.strain.map(each => each.round_to(2))}, flipped {pose.flipped}")
}
```

It prints this, which shows that the soft square took the strain:

```text
vertex 2 has followed to 2.07, 0.82
strain [0.23, 0.34, 0, 0], flipped []
```

| Call | What it does |
|-|-|
| `Rig.new(vertices, triangles, stiffness, pins)` | Checks the mesh, and does the setup that every pose reuses. Make a new rig when the mesh, the stiffness or the choice of pins changes. |
| `rig.pose(targets)` | Poses the mesh from *rest*, which is the shape that you gave. There's one target for each pin, in the same order. |
| `rig.pose_from(start, targets)` | Carries on from an earlier pose's vertices. Use it during a drag, so that a limb keeps bending the same way. |

Triangles may have either winding, and may overlap or repeat. The package improves a pose step by step, in *iterations*, until its strain energy is at a low point. The pose has then *settled*.

| A `Pose` has | Which is |
|-|-|
| `vertices` | The posed positions. Draw them with the triangle list that you gave, which is also `rig.triangles`. |
| `strain` | For each triangle, how far it is from rigid. A 10% stretch in one direction is 0.1. In full it's √((s₁ − 1)² + (s₂ − 1)²), where s₁ and s₂ are the principal stretches, and s₂ is negative if the triangle has flipped. |
| `flipped` | The numbers of the triangles that have turned over from their own winding at rest. One that's squashed [flat](#flat-triangles) hasn't. Flips are reported, not prevented. |
| `energies` | The energy after each iteration, which is the sum of stiffness × rest area × strain² over all that bends. If nothing bends, it's `[0]`. |
| `is_settled` | True if the pose has settled, and false if the iterations ran out first. |

For a larger example, demo/main.stet poses a whole figure and prints it as an SVG picture. Build it with `stet build demo/main.stet -o tmp/demo`, and run `tmp/demo > tmp/poses.svg`.

### Pieces
A mesh may hold several shapes. A *piece* is a set of triangles that are joined by shared vertices, and a vertex that no triangle uses is a piece by itself. One shared vertex is enough to join two parts, which swing there as if on a paper fastener.

Pieces never affect each other, and what each does depends on how many pins it has:
- With no pins, it stays where it is at rest.
- With one pin, it moves with that pin. It has its rest shape and angle whatever the start, so taking away its other pins snaps it back.
- With two or more, it bends.

### Keeping a steady frame rate
Both ways of posing take an optional last argument, `Options { max_iterations: 1000, tolerance: 1e-4 }`. A smaller `tolerance` takes more iterations, and ends nearer to the best pose.

To limit the work in a frame, lower `max_iterations`, and call `pose_from` in each frame until the pose has settled. Allow 10 or so, since a call's first iteration barely turns a stiff part. Stop calling once the pose has settled, since the call that settles it also checks that it's a low point, and that [takes longer](#speed).

## Grips
A pin is one point, and has no angle. A *grip* holds a patch of two or more vertices rigidly, around a pivot, which may be any point. Use one to keep a foot flat, or to pull on a fine mesh without a spike of strain. A `GripRig` takes any number of grips beside its pins, and a *handle* is either of the two.

```stet
import local/puppet { Grip, GripRig, GripTarget, point }

fn main() {
  // A leg of four squares, standing on the x axis.
  vertices = List.filled_by(10, at => point(F64(at % 2), F64(at / 2)))
  triangles = [0, 2, 4, 6].flat_map(at => [[at, at + 1, at + 3], [at, at + 3, at + 2]])
  foot = Grip { pivot: point(0.5, 0.0), vertices: [0, 1, 2, 3] }
  hip = Grip { pivot: point(0.5, 4.0), vertices: [8, 9] }
  rig = GripRig.new(vertices, triangles, List.filled(8, 1.0), pins: [], grips: [foot, hip])

  // The foot stays flat, and the hip swivels as it's dragged.
  flat = GripTarget { pivot: foot.pivot, angle: 0.0 }
  var pose = rig.pose([], [flat, GripTarget { pivot: hip.pivot, angle: none }])
  for frame in 1..=5 {
    place = point(0.5 + 0.3 * F64(frame), 4.0 - 0.1 * F64(frame))
    pose = rig.pose_from(pose.vertices, [], [flat, GripTarget { pivot: place, angle: none }])
  }

  Console.print("the hip has turned by {pose.angles[1].round_to(2)} radians")
}
```

It prints:

```text
the hip has turned by -0.67 radians
```

| Call | What it does |
|-|-|
| `GripRig.new(vertices, triangles, stiffness, pins, grips)` | Sets a mesh up as `Rig.new` does. `rig.vertices()`, `triangles()`, `pins()` and `grips()` return what it was given. |
| `rig.pose(targets, grip_targets)` | Poses it from rest, with a `GripTarget` for each grip, in the same order. |
| `rig.pose_from(start, targets, grip_targets)` | Carries on from an earlier pose's vertices. |

A `GripTarget` says where the pivot goes, and either sets the grip's angle or, with `none`, leaves it free. That can change in each call. An angle is any finite number of radians from rest, and turns the x axis toward the y axis. The mesh only feels which way a grip points, so to wind one past a half turn, take it there over several frames. A free grip swivels to a low point of the energy, carrying on from the angle that its vertices have in the start.

Both ways of posing take `Options` last, and return a `GripPose`. That has a Pose's fields, and each grip's angle in `angles`. A set one is as you gave it, and a free one is from −π to π. To lock a settled free grip where it is, set it to that angle, and nothing jumps.

A grip counts as one pin in whether its piece bends. A piece whose only handle is a grip moves and turns with it as a whole, whatever the start. If that grip is free, its angle is 0.

## In-betweens
An *in-between* is a pose that's part of the way from one to another, and nothing is solved for it. Use it to draw more often than you pose, or to scrub through poses. Both kinds of rig have `in_between(first, second, fraction)`, which takes two poses of that rig and a fraction from 0 to 1. It reads only their vertices and angles, so they needn't have settled.

```stet
import local/puppet { Rig, point }

fn main() {
  vertices = [point(0.0, 0.0), point(1.0, 0.0), point(1.0, 1.0), point(0.0, 1.0)]
  rig = Rig.new(vertices, [[0, 1, 2], [0, 2, 3]], stiffness: [1.0, 1.0], pins: [0, 1])

  // Turn a square a little, and draw four frames on the way.
  first = rig.pose([vertices[0], vertices[1]])
  second = rig.pose_from(first.vertices, [vertices[0], point(0.96, 0.28)])
  for frame in 1..=4 {
    corner = rig.in_between(first, second, F64(frame) / 4.0).vertices[2]
    Console.print("the corner is at {corner.x.to_fixed(2)}, {corner.y.to_fixed(2)}")
  }
}
```

It prints:

```text
the corner is at 0.92, 1.06
the corner is at 0.84, 1.12
the corner is at 0.76, 1.18
the corner is at 0.68, 1.24
```

**It's meant for poses that are near each other.** Vertices travel in straight lines, at an even pace, so a turning limb cuts the corner of its arc. Halfway through a quarter turn, it has shrunk by 29%.

- At 0 and at 1, the vertices and angles are exactly those of the first pose and of the second. A vertex that's at one place in both stays exactly there, unless its grip turns.
- An in-between's strains, flips and one energy are measured from its own vertices, and it's never settled.
- A grip's angle is the first one plus that fraction of the shortest turn to the second. It isn't wrapped, so at 1 it may jump by whole turns.
- A grip's pivot travels in a straight line, and what it holds turns around that and stays rigid. So does a whole piece whose only handle is a grip.

Always carry a drag on from a solved pose, and not from an in-between. [The limits](#grips-and-hanging-parts-in-an-in-between) say why.

## Hanging parts
A *hanging part* is joined to its piece by one vertex, and has no handles of its own, like an earring. Nothing strains it, and if it's bent in a start, it springs back in the first iteration.

It turns with the *overall turn* of its piece's handles, which is the turn from rest that fits them best. A grip counts in that as one pin, at its pivot. So a hanging part is back where it was when the handles are. Its angle to their overall turn is its *swing*. To give it one, turn the part in the start that you pass to `pose_from`, and it keeps that swing.

## Choosing the side that a limb bends to
A straight limb stays straight if it's pulled, or pushed too little for bending to gain anything. Pushed further, it bends to the side that its start leans to. If nothing favors a side, one is picked for you, and the same call always gets the same one.

To choose the side yourself, call `pose_from` with a start in which the whole limb leans that way. Moving just the elbow's vertex isn't enough in a fine or irregular mesh. A drag then keeps the side.

```stet
import local/puppet { Rig, point }

fn main() {
  // An arm of 12 by 2 squares along the x axis, which is pinned at the middle of each end.
  vertices = List.filled_by(39, at => point(F64(at / 3), F64(at % 3 - 1)))
  corners = List.filled_by(36, at => at).filter(at => at % 3 < 2)
  triangles = corners.flat_map(at => [[at, at + 3, at + 4], [at, at + 4, at + 1]])
  rig = Rig.new(vertices, triangles, List.filled(48, 1.0), pins: [1, 37])

  // Bow it to each side by 2% of its length, and then push its ends together.
  for side in [1.0, -1.0] {
    start = vertices.map(vertex => {
      along = vertex.x / 12.0
      vertex + point(0.0, side * 0.02 * 12.0 * 4.0 * along * (1.0 - along))
    })

    pose = rig.pose_from(start, [point(0.0, 0.0), point(8.0, 0.0)])
    Console.print("its middle is at y = {pose.vertices[19].y.to_fixed(1)}")
  }
}
```

It prints:

```text
its middle is at y = 3.7
its middle is at y = -3.7
```

## What's refused
Bad input fails with an error, which names any vertex, triangle, grip, target or pose that's at fault.

| Error | When you get it |
|-|-|
| `SetupError` | There isn't one stiffness for each triangle, a vertex isn't finite, a corner or a pin isn't in the mesh, or a vertex is pinned twice. You also get it for the numbers that are listed below. |
| `GripError` | A grip's pivot isn't finite, or it holds fewer than two vertices, one that isn't in the mesh, or vertices of different pieces. Nor may a vertex be held twice, or both held and pinned. |
| `PoseError` | The targets or the start have the wrong count, or a point that isn't finite. `:overflow` means that the pose's own numbers are too large for an F64. |
| `GripTargetError` | The grips' targets have the wrong count, or a pivot or an angle that isn't finite. |
| `InBetweenError` | The fraction is under 0, over 1 or NaN, or a pose has the wrong count of vertices or angles, or one that isn't finite. It has an `:overflow` too. Nothing else is checked, so it's up to you to give poses of the same rig. |

- A stiffness has to be finite and over 0. To cut a mesh, leave the triangle out.
- In a piece that bends, no triangle may be over 1e12 times as stiff as another. A piece whose numbers are too extreme to solve within an F64 is refused too.
- A triangle is refused as flat if its height is at most 1e-7 of its longest side. It's out of range if that side is under 1e-150 or over about 1e154, or if its area times its stiffness doesn't fit a normal F64.

`max_iterations` has to be at least 1, and `tolerance` at least 0. Their types say so, and any other value is the caller's bug, which panics.

## Limits
Most of these are rare. A *zone* is a connected patch that's much stiffer than the rest of its piece, such as a bone.

### How near a limb settles
The longer and thinner a limb is, the further from its best pose it may be when it settles. By default it's usually within 1% of its length of its place, but may be about 3% off beside a much larger, strained part. A smaller `tolerance` brings it nearer. However many zones and grips its piece has, a settled limb is about as near as it would be with fewer.

### Poses that are slow to settle
- A piece may have any number of zones and free grips, but those past the hundredth may take more iterations, or leave a pose unsettled.
- A spine of 100 bones settles in a few hundred iterations, and one of 300 may not in 1,000. Nor may a pushed limb that's 200 times as long as it's wide.
- A chain of very stiff hinged bones that's pinned at both ends may need thousands of iterations.
- A piece with stiffness ratios over 1e10 may reach its pose without ever being called settled.

### Settled poses that could be lower
A settled pose is a low point, but not always the lowest there is. An elbow that's pushed inside out in one call can settle crumpled. That's a real low point, but beside bones of 1e9, even a nudge of a thousandth of a triangle holds enough energy to shake it out. A crumpled mesh's low point can also be so narrow that swiveling a grip by a thousandth of a radian leaves it.

A point of balance, such as a straight limb that's being crushed, can still be called settled in three cases:
- The limb would only just gain by bending. Its strain has to be past that point by `tolerance` (at least 1e-4) times the piece's mean strain (at most 0.1), so a loose `tolerance` lets more through.
- The piece has stiffness ratios over about 1e10, or rounding in a much greater energy elsewhere in the piece hides the gain.
- The search for a way down misses it. That search starts from a fixed, random-looking shake and stops after 1,000 steps, so it may miss a very faint one, as in a limb that's many hundreds of times as long as it's wide.

A part that can swing almost freely, such as a forearm whose grip pivots on the elbow, goes to its low point however little it's strained, so a tiny move from rest can swing it a long way. It may stay where it is if that would gain under about 0.25% of the energy (25 times a looser `tolerance`), or under about 1e-13 of the piece's total stiffness × area, which counts as rounding. Rarely, a nudge or a tighter `tolerance` still gains a few percent in a chain of hinged parts whose handles are within about a thousandth of a triangle of rest.

### The side that a limb bends to
A lean in the start of under about a ten-thousandth of the limb's length may not count, and a ragged outline can outweigh one of 0.5%. A larger one may be lost too, when several limbs are pushed at once or the same call moves others a long way. So may one in a limb whose bones are over about 1e7 times as stiff as its joint, or whose ends are held differently or off its middle line, which favors a side. Then bend the limb clearly first, for example with a second rig that also pins the elbow, or bring the hand in over several frames.

The side that's picked for you stays the same when all the targets are moved alike, except where rounding gets to choose it. That can happen if `max_iterations` is 1, or if the stiffness ratio times the distance from the origin, in triangles, is over about 1e12. It also happened in about one in 5,000 generated figures, all of which had several limbs.

### Flat triangles
In any pose or in-between, a triangle is *flat to within rounding*, and so hasn't flipped, if its height over its longest side is at most 1e-10 of that side, or 1e-13 of its corners' largest coordinate. That goes by the returned vertices alone, so a shape that has shrunk to a speck at the origin is judged at the speck's size. A mirror image there has flipped, and rounding may show flips in any such speck.

### Handles with no overall turn
Handles have no overall turn if every turn fits them equally well, to about 1e-12 of their coordinates, as when they're at one point. Dragging them together then doesn't turn the shape. In a call to or from such a place, a hanging part follows the handles' turn since the start, if they have one, so it may not come back with them.

A start shows a grip's pivot and angle only by where its vertices are. If those are all at one point at rest, its angle is taken from the side of its target that they're on, and its piece's hanging parts keep no swing from the start.

### Grips and hanging parts in an in-between
- The vertices beside a turning grip still go straight. That leaves a seam of strain, which can flip triangles in a large turn of a fine mesh.
- An exact half turn goes the positive way. Exact means that the angles' difference, as an F64, is an odd multiple of `pi`, of under 1,000 whole turns. One that's a rounding error off, as from 30° to 210°, may go either way.
- A hanging part can be a little off its handles' overall turn. If you carried on from there, `pose_from` would keep that as a swing, which adds up each time.

## Speed
These times are for a square sheet with a stiff band, on one core, from test/large_meshes.stet.

| Vertices | Setup | A pose from rest | A frame of 10 iterations | An in-between |
|-:|-:|-:|-:|-:|
| 1,000 | 3 ms | 7 ms | 2 ms | 0.02 ms |
| 10,000 | 50 ms | 120 ms | 30 ms | 0.25 ms |
| 100,000 | 0.8 s | 4 s | 0.4 s | 2.5 ms |
| 1,000,000 (in 2 GB) | 20 s | 60 s | 4.5 s | 30 ms |

An in-between takes under a quarter as long as a pose of one iteration. If nothing bends, posing is cheap too, and it takes up to about 0.9 times as long.

With five grips in place of five pins, setup takes up to about 1.6 times as long. Setup and a pose together usually take 0.5 to 1.5 times as long, and a little over twice where the grips crumple the mesh.

The check that a pose is a low point takes as long as 10 to 20 more iterations, or longer for a long, thin limb or a barely strained linkage.

## What's proved, and what's only tested
The compiler proves where the handles and the pieces that don't bend end up, that a pose's report is worked out from its own vertices, and that bad input is refused. **That a piece bends well is only tested.** A solver that moved just its handles could meet every claim.

The proofs cover calls that return or fail, so it's only tested that no call panics. Where a rule gives a formula, they show that it's followed in F64s. It's only tested that rounding errors are small, and that the formulas for a triangle's strain, flip and energy are the right ones, including the rule for a flat one.

The claims are in puppet.stet, grips.stet and in_betweens.stet, and their terms are defined in rules.stet, grip_rules.stet and in_between_rules.stet.

### Proved
These hold for every rig, and every pose that `pose` or `pose_from` returns, with or without grips:
- Each pin is exactly on its target.
- Each vertex that a grip holds is at the grip's target, plus its rest offset from the pivot turned by the reported angle. A set angle is reported as it was given, and a free one is from −π to π.
- If a piece's only handle is a grip, all its vertices are placed in that same way. If that grip is free, its angle is 0.
- If a piece's only handle is a pin, all its vertices move as that pin does. A piece with no handles stays exactly where it is in the mesh.
- Two vertices are in one piece exactly when a chain of your triangles joins them.
- A rig holds the vertices, triangles, stiffness, pins and grips that it was given, and a pose has one position for each vertex. Posing can't change a rig.
- For a piece that bends, the solver is given that piece's own vertices, triangles, handles and targets. That it's given the right part of `pose_from`'s start is only tested.
- Each triangle's strain and flip are worked out from your mesh and the vertices that are returned, and `flipped` is in rising order.
- `energies` is never empty, and its last number is the energy of the vertices that are returned. That the earlier numbers are those of the earlier iterations is only tested.
- `energies` has at most `max_iterations` numbers, and has that many if `is_settled` is false. That a pose has really settled when it's true is only tested.

These hold for every in-between that's returned, with or without grips:
- At 0 its vertices and angles are exactly the first pose's, and at 1 exactly the second's.
- Its strains, flips and one energy are worked out from its own vertices, as in any pose. It's never settled.
- Each vertex is that fraction of the way along a straight line, and stays exactly still if it's at one place in both poses. That leaves out what a grip holds, or a whole piece whose only handle is that grip, if its angle differs at all between the poses. Where those vertices go is only tested.
- If a grip's two angles differ by less than π, or the second minus the first is exactly `pi`, its reported angle is that fraction of the way between them. For other angles, the shortest turn is only tested. Rounding can send a half turn the negative way, as it does from 30° to 210°.

These hold for refusals:
- A bad mesh, pin, grip, target, angle or start is always refused, and so is a bad fraction or pose for an in-between. That includes the limits on a triangle's size and flatness and on the ratio of stiffnesses.
- Good input can only be refused with `:overflow` or `:unsolvable_piece`. That those two are kept for extreme numbers is only tested.
- Every other error is true of the input, and any vertex, triangle, grip, target or pose that it names has that fault. `:unsolvable_piece` names a piece that bends.

### Checked on every call
The code tests these itself, and it's proved that its tests are enough:
- No number in `energies` is higher than the one before it. After a call's first iteration, a step is only kept if it lowers the energy.
- Every position, strain, energy and angle is finite. Otherwise the call fails with `:overflow`. That an in-between's angles are finite is only tested.

### Only tested
**Iterations**
- A [plain iteration](#how-it-works) matches a textbook version that shares no code with it, with or without grips. It doesn't raise the energy beyond rounding, even without the check above. Strains, flips and energies match that version's too.
- Each number in `energies` is the last one of a pose that's stopped at that iteration.
- While the handles are still, each call of `pose_from` lowers the energy or is settled. With only pins, a call that doesn't lower it keeps it exactly.

**Settling**
- A settled pose is one that the textbook version barely moves, a search that's cut short isn't called settled, and `tolerance` decides when it stops.
- Small meshes and free limbs settle, with stiffness ratios up to a billion, but not every mesh does in 1,000 iterations.
- Generated free limbs of up to 36 squares, with any bones and hinges, end within 2% of their length of their exact place, even beside a large, stretched torso. A rare one that the tests don't draw is about 3% off.
- A limb of stiff bones settles about as near its place beside 100 to 149 heavier zones as without them.

**Low points**
- A nudge to a settled pose gains at most 1%, for figures of up to three pushed limbs and for folded meshes, in one call or in many frames.
- A settled pose with grips doesn't give way to a nudge, or to a slight swivel of a free grip. Setting that grip's angle moves nothing by over 0.01 of a triangle.
- A settled chain of hinged parts gains at most 1% from carrying on, when its handles were moved by as little as 1e-4 of a triangle. A free grip that pivots on a hinge is within 1% of its best set angle.

**The side that a limb bends to**
- A lone limb bends to the side that it leans to, and so does an arm between free grips.
- In a drag, a lone limb bends about as soon with 5 to 10 iterations in each frame as with many.
- Limbs bend to the same sides wherever their targets are.

**Hanging parts**
- A hanging part turns with the overall turn of its piece's handles, and is unstrained in every frame.
- It points as it did when the handles come back, however grips were twisted or switched between set and free.
- The parts that are found are those that a slow search finds.

**Pieces, places and starts**
- Each piece is posed exactly as if it were alone, however the lists mix it with others, and wherever its grips are in theirs.
- If no handle has moved, and every set angle is 0, posing from rest returns the mesh exactly, with no strain.
- Moving all the targets by the same amount just moves the pose, within the limits above, even if some of them coincide.
- A start that's enlarged by up to 1e140 springs back to rest, and a pose that settles from a far-off start doesn't give way.

**Flips and in-betweens**
- A sheet that's squashed onto a line has no flips, posed or in an in-between, and has nothing but flips a millionth past it.
- In an in-between, what a grip carries is rigid, at the reported angle, and around a pivot that goes straight. Rounding never takes a vertex past either end of its straight line.

**Odd input**
- Good input is accepted, and simple poses are right at sizes from 1e-150 to 1e150.
- No mesh or target causes a panic. Indexes inside the solver are checked at run time.

## How it works
The method is known as as-rigid-as-possible deformation. Each iteration gives every triangle a rotation, and solves for the positions that best agree with those. The system's matrix never changes, so `Rig.new` factors it once. A *plain* iteration takes just the best-fitting rotations, and that would need thousands of iterations for a long limb or a stiff zone. So an iteration first tries rotations further along their trend (by L-BFGS, with each stiff zone turning as a whole), and falls back on the best-fitting ones unless that lowers the energy. A hanging part has nothing to resist it, so it's given one rotation at the start, and keeps that. A grip's vertices are fixed as pins are, and a free one's angle is searched for along with the rotations.

Iterating stops at any point of balance, such as a straight arm that's being crushed. So before a pose is called settled, a search by conjugate gradients looks for turns along which the energy curves downward, and the pose carries on along any that it finds. Each call also takes one quick look before that, so that a limb bends in a frame that's too short to settle. In a barely strained pose, torques that pass the tolerance can still swing a linkage a long way, so the same search also follows those, and the pose carries on if that clearly gains.

| Where | What's there |
|-|-|
| puppet.stet, grips.stet and in_betweens.stet | The calls, their checks on input, and their claims. proofs/ has the longer proofs. |
| solver/bending.stet | The loop over the pieces that bend. Its parts are in solver/bending/. |
| solver/bending/ | A piece's setup starts in body.stet. A pose goes through first_iteration.stet, descent.stet and low_point.stet, in that order. |
| The rest of solver/ | Building blocks, such as one triangle's mechanics and the sparse solver, with their tests beside them. |
| tests/ | Tests of the package as a caller sees it, with a file for each subject. They share figures.tests, helpers.tests and solver/samples.tests. |
| test/ | A script that poses large meshes, and times them. |

The spec functions and solver/textbook.tests repeat the code on purpose. Keep them apart from what they check, or one slip would change both.
