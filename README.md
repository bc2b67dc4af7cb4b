# puppet
Poses a flat triangle mesh from a few dragged pins, keeping each part as rigid as it can. It's for cutout animation and diagram editing.

Add it to a Stet project with `stet add PATH/TO/THIS/FOLDER local/puppet`.

```stet
import local/puppet { Rig, point }

fn main() {
  // An arm of two squares. The one at its tip is 100 times as stiff.
  vertices = [
    point(0.0, 0.0), point(1.0, 0.0), point(2.0, 0.0),
    point(0.0, 1.0), point(1.0, 1.0), point(2.0, 1.0),
  ]

  triangles = [[0, 1, 4], [0, 4, 3], [1, 2, 5], [1, 5, 4]]
  rig = Rig.new(vertices, triangles, stiffness: [1.0, 1.0, 100.0, 100.0], pins: [0, 3, 5])

  // Hold the shoulder still, and drag the tip upward.
  var pose = rig.pose([vertices[0], vertices[3], vertices[5]])
  for frame in 1..=5 {
    tip = point(2.0 - 0.06 * F64(frame), 1.0 + 0.15 * F64(frame))
    pose = rig.pose_from(pose.vertices, [vertices[0], vertices[3], tip])
  }

  Console.print("strain {pose.strain.map(each => each.round_to(2))}, flipped {pose.flipped}")
}
```

demo/main.stet poses a whole figure, and prints it as an SVG picture. Build it with `stet build demo/main.stet -o tmp/demo`, and run `tmp/demo > tmp/poses.svg`.

| Call | What it does |
|-|-|
| `Rig.new(vertices, triangles, stiffness, pins)` | Checks the mesh, and does the setup that every pose reuses. Make a new rig when the mesh, the stiffness or the choice of pins changes. |
| `rig.pose(targets)` | Poses the mesh from rest. There's one target for each pin, in the same order. |
| `rig.pose_from(start, targets)` | Carries on from an earlier pose's vertices. Use it during a drag, so that a limb keeps bending the same way. |

Both ways of posing take an optional last argument, `Options { max_iterations: 1000, tolerance: 1e-4 }`. For a steady frame rate, lower `max_iterations`, and call `pose_from` in each frame until the pose has settled. Allow 10 or so, since each call starts with a plain iteration, which barely turns a stiff zone. A bad mesh fails with a `SetupError`, and bad targets with a `PoseError`.

| A `Pose` has | Which is |
|-|-|
| `vertices` | The posed positions. Draw them with the triangle list that you gave, which is also `rig.triangles`. |
| `strain` | For each triangle, how far it is from rigid: √((s₁ − 1)² + (s₂ − 1)²), where s₁ and s₂ are its principal stretches, and s₂ is negative if it has flipped. A 10% stretch in one direction is 0.1. |
| `flipped` | The numbers of the triangles that have turned over. Flips are reported, not prevented. |
| `energies` | The sum of stiffness × rest area × strain² over the pieces that bend, after each iteration. |
| `is_settled` | False if the iterations ran out first. |

A *piece* is a set of triangles that are joined by shared vertices. One with no pins stays where it is in the mesh, one with a single pin moves with it, and one with more bends.

## How it works
Each iteration gives every triangle a rotation, and solves for the positions that best agree with those. The system's matrix never changes, so `Rig.new` factors it once. Taking just the best-fitting rotations each time would need thousands of iterations for a long limb or a stiff zone. So an iteration first tries rotations further along their trend (by L-BFGS, with each stiff zone turning as a whole), and falls back on the best-fitting ones unless that lowers the energy. A part that hangs by one vertex has nothing to resist it, so it's given one rotation at the start, and keeps that. The result is a local minimum or a point of balance, and not always the lowest pose there is. For example, a straight arm that's pushed along its length may shorten where it could have bent. NOTES.md lists that and the other limits.

These times are for a square sheet with a stiff band, on one core, from test/large_meshes.stet.

| Vertices | Setup | A pose from rest | A frame of 10 iterations |
|-:|-:|-:|-:|
| 1,000 | 3 ms | 5 ms | 1.5 ms |
| 10,000 | 50 ms | 90 ms | 30 ms |
| 100,000 | 0.8 s | 3 s | 0.3 s |
| 1,000,000 (in 2 GB) | 20 s | 40 s | 4 s |

## What's proved, and what's tested
The claims are in puppet.stet, and their terms are defined in rules.stet. They cover calls that return or fail, so they don't rule out a panic. Nor do they say that a piece bends well, since a solver that moved just its pins could meet them. That's only tested.

Proved, for every rig and pose that's returned:
- Each pin is exactly on its target.
- A rig holds the vertices, triangles, stiffness and pins that it was given, and a pose has one position for each vertex. Posing can't change a rig.
- A piece with no pins stays exactly where it was, and each other vertex of a piece with one pin has that pin's movement added to it. Two vertices are in one piece exactly when a chain of your triangles joins them.
- A piece that bends is solved with its own vertices, triangles, pins and targets. That it's given its own part of `pose_from`'s start is only tested.
- Each triangle's strain and flip are worked out from your mesh and the vertices that are returned, and `flipped` is in rising order. The formulas for a strain and a flip are only tested.
- `energies` is never empty, and its last number is the energy of the vertices that are returned, by that same formula for strain. What the earlier numbers are the energies of is only tested.
- `energies` has at most `max_iterations` numbers, and has that many if `is_settled` is false. That a pose has really settled when it's true is only tested.

Proved about refusals:
- A bad mesh, pin, target or start is always refused. That includes the limits on a triangle's size and flatness and on the ratio of stiffnesses, as worked out in F64s.
- An error is true of the input, and names a vertex, triangle or target that has that fault. The exceptions are `:unsolvable_piece`, which is only proved to name a piece with several pins, and `:overflow`. So good input can only be refused with those two. That they're kept for extreme numbers is only tested.

Checked on every call, with a proof that the check is enough:
- No number in `energies` is higher than the one before it. A step is only kept if it lowers the energy.
- Every position, strain and energy is finite. Otherwise the call fails with `:overflow`.

Only tested:
- The plain iteration matches a textbook version that shares no code with it, and doesn't raise the energy beyond rounding even without that check. Strains, flips and energies match that version's too.
- Each number in `energies` is the last one of a pose that's stopped at that iteration.
- A free limb of up to 36 squares, with any bones and hinges, ends within 2% of its length of its exact place, even beside a large, stretched torso.
- While the pins are still, each call of `pose_from` lowers the energy, or else keeps it and is settled.
- Moving all the targets by the same amount just moves the pose, even if some of them coincide.
- A settled pose is one that the textbook version barely moves, a search that's cut short isn't called settled, and `tolerance` decides when it stops.
- Each piece is posed exactly as if it were alone, however the lists mix it with others.
- A part that hangs by one vertex turns with the overall turn of its piece's pins. Finding those parts is compared with a slow search.
- Good input is accepted. Small meshes and free limbs settle, with stiffness ratios up to a billion, but not every mesh does in 1,000 iterations. Simple poses are right at sizes from 1e-150 to 1e150.
- No mesh or target causes a panic. Indexes inside the solver are checked at run time.
