// A piece with more stiff zones or grips than are measured one by one.

import puppet { Grip, GripTarget, Options, Point, Pose, Rig, point }
import random { Rng }
import ../solver/samples { Block, Bone, Sample, distance, turn_by }
import ./helpers { expect_held, free_at, grip_between, grip_rig_of, rig_of }

// A pinned square with bones around it, and targets that turn the lightest bone.
fn square_with_bones(count: Size) -> (Rig, List<Point>) {
  var mesh = samples.bar(1, 1)
  for at in 0..count {
    // A soft triangle holds each bone to the square, and the last bone is the lightest.
    first = mesh.vertices.size
    mesh.vertices.extend([point(2.0, 0.0), point(2.0, 1.0), point(3.0, 0.0)])
    mesh.triangles.extend([[2, first, first + 1], [2, first + 1, 3], [first, first + 2, first + 1]])
    mesh.stiffness.extend([1.0, 1.0, 2e9 - F64(at)])
  }

  (rig_of(mesh, [0, 1, 2, 3, mesh.vertices.size - 1]), mesh.vertices[..4] + [point(2.9, 0.5)])
}

test "the hundredth bone, or a later one, turns about as quickly as the first" {
  (rig, targets) = square_with_bones(each(1, 2, 100, 101, 300))
  expect rig.pose(targets, Options { max_iterations: 15 }).is_settled
}

test "bones past the hundredth aren't mistaken for settled" {
  (rig, targets) = square_with_bones(101)
  pose = rig.pose(targets, Options { max_iterations: 50 })
  finished = rig.pose_from(pose.vertices, targets, Options { tolerance: 0.0, max_iterations: 200 })
  expect not pose.is_settled or distance(pose.vertices, finished.vertices) < 0.01
}

test "grips past the hundredth swivel as well as the first" {
  mesh = samples.bar(450, 1)
  grips = List.filled_by(151, at => {
    x = 3.0 * F64(at)
    grip_between(mesh, x, x, point(x, 0.5))
  })

  // The targets are round a circle, so each grip should lie along a radius.
  targets = grips.map(grip => {
    angle = grip.pivot.x / 100.0
    free_at(100.0 * angle.sin(), -100.0 * angle.cos())
  })

  rig = grip_rig_of(mesh, [], grips)
  pose = rig.pose([], targets, Options { max_iterations: 100 })
  expect pose.is_settled
  expect_held(rig, targets, pose)
  for at, angle in pose.angles { expect (angle - 0.03 * F64(at)).cos() > 0.999 }
}

// A body with 100 studs, and an arm that meets it only at two pins. The arm is the lightest zone.
data Studded { rig: Rig, tip: Int }

fn studded_body(stiffness: F64) -> Studded {
  var mesh = samples.blocks([
    Block { low: (0, 0), high: (100, 100) },
    Block { low: (100, 0), high: (101, 1) },
    Block { low: (101, 0), high: (110, 1), stiffness },
  ])

  for at, corners in mesh.triangles {
    square = mesh.vertices[corners[0]]
    if 3.0 <= square.x % 10.0 <= 6.0 and 3.0 <= square.y % 10.0 <= 6.0 {
      mesh.stiffness[at] = stiffness
    }
  }

  pins = [mesh.vertex_at(100, 0), mesh.vertex_at(0, 100), mesh.vertex_at(100, 1)]
  Studded { rig: rig_of(mesh, pins), tip: mesh.vertex_at(110, 0) }
}

const shoulder = point(100.0, 0.0)

// The body is stretched, and the arm's two pins are turned.
fn Studded.turned(self, start: [Point], turn: Point) -> Pose {
  @rig.pose_from(start, [shoulder, point(-20.0, 120.0), shoulder + turn.perpendicular()])
}

test "beside 100 stiff zones, an arm turns with its shoulder" {
  body = studded_body(each(1e6, 1e9))
  pose = body.turned(body.rig.vertices, point(0.96, 0.28))
  expect pose.is_settled and (pose.vertices[body.tip] - point(109.6, 2.8)).length() < 0.1
}

fn expect_arm_to_keep_up(stiffness: F64) {
  body = studded_body(stiffness)
  var posed = copy body.rig.vertices
  for frame in 0..=20 {
    turn = turn_by(0.02 * F64(frame))
    pose = body.turned(posed, turn)
    expect pose.is_settled and (pose.vertices[body.tip] - (shoulder + turn * 10.0)).length() < 0.1
    posed = pose.vertices
  }
}

test "beside 100 zones of stiffness 1e6, an arm keeps up with its shoulder in a drag" {
  set_time_limit(120s)
  expect_arm_to_keep_up(1e6)
}

test "beside 100 zones of stiffness 1e4, an arm keeps up with its shoulder in a drag" {
  set_time_limit(120s)
  expect_arm_to_keep_up(1e4)
}

// Turns a limb's root, beside a large, stretched triangle and some stiff ones that are heavier than
// any of its bones. It meets those only at a pin, so its place is known.
//
// Returns the farthest that a vertex settles from its place, as a share of the limb's length.
fn error_beside(zones: Size, limb: Sample, angle: F64, has_grips: Bool) -> F64 {
  (count, turn) = (limb.vertices.size, turn_by(angle))
  turned = limb.vertices.map(vertex => vertex.rotate(turn))
  var mesh = Sample {
    vertices: limb.vertices + [point(-1000.0, 0.0), point(0.0, -1000.0)],
    triangles: limb.triangles + [[0, count, count + 1]],
    stiffness: limb.stiffness + [1.0],
  }

  var pins: List<Int> = [0, 1, count, count + 1], grips = List<Grip>()
  var targets = turned[..2] + mesh.vertices[count..].map(corner => corner * 1.2)
  for _ in 0..zones {
    first = mesh.vertices.size
    mesh.vertices.extend([point(-10.0, 0.0), point(0.0, -10.0)])
    mesh.triangles.push([0, first, first + 1])
    mesh.stiffness.push(limb.stiffness.max_by(each => each) else 1.0)
    if has_grips {
      grips.push(Grip { pivot: mesh.vertices[first], vertices: [first, first + 1] })
    } else {
      pins.push(first)
      targets.push(mesh.vertices[first])
    }
  }

  var grip_targets = grips.map(grip => GripTarget { pivot: grip.pivot, angle: none })
  if has_grips {
    // One more holds the end of the last bone, and pivots on the root, so it pulls on nothing.
    grips.push(Grip { pivot: point(0.0, 0.0), vertices: [count - 4, count - 3] })
    grip_targets.push(GripTarget { pivot: point(0.0, 0.0), angle: none })
  }

  pose = grip_rig_of(mesh, pins, grips).pose(targets, grip_targets)
  expect pose.is_settled
  distance(pose.vertices[..count], turned) / turned[count - 1].length()
}

fn stiff_limb(edit rng: Rng, has_hinges: Bool) -> Sample {
  stiffness = 100.0 * 1e7.pow(rng.float())
  samples.limb(List.filled_by(1 + rng.below(3), _ => {
    Bone { length: 1 + rng.below(5), stiffness, is_hinged: has_hinges and rng.chance(0.5) }
  }))
}

test "a limb settles about as near its place, however many zones and free grips come before it" (
  seed: u32,
) {
  var rng = random.new(seed)
  (angle, has_grips) = (rng.float() - 0.5, each(false, true))

  // A grip would close hinged bones into a ring, which has other low points than the known place.
  limb = stiff_limb(edit rng, has_hinges: not has_grips)
  alone = error_beside(0, limb, angle, has_grips)
  expect error_beside(100 + rng.below(50), limb, angle, has_grips) < alone + 0.01
}
