// A limb that's held at its root and free at its tip has to turn rigidly with the root. So its best
// pose is known, however long the solver takes to find it.

import puppet { Options, Point, SetupError, point }
import random { Rng }
import ../solver/samples { Bone, Sample, distance, turn_by }
import ./helpers { rig_of }

// A triangle that's pinned at every corner, so that it has no say in where the limb goes.
data Torso { size: F64 = 10.0, stiffness: F64 = 1.0, stretch: F64 = 1.0 }

// The error is the farthest that a vertex is from its place, as a share of the limb's length.
data Landing { is_settled: Bool, error: F64 }

fn turn_root(limb: Sample, angle: F64, torso: Torso, options: Options = Options {}) -> Landing {
  count = limb.vertices.size
  corners: List<Point> = [point(-torso.size, 0.0), point(0.0, -torso.size)]
  mesh = Sample {
    vertices: limb.vertices + corners,
    triangles: limb.triangles + [[0, count, count + 1]],
    stiffness: limb.stiffness + [torso.stiffness],
  }

  turned = limb.vertices.map(vertex => vertex.rotate(turn_by(angle)))
  targets = turned[..2] + corners.map(corner => corner * torso.stretch)
  pose = rig_of(mesh, [0, 1, count, count + 1]).pose(targets, options)
  error = distance(pose.vertices[..count], turned) / turned[count - 1].length()
  Landing { is_settled: pose.is_settled, error }
}

test "bones that are hinged to each other turn into place" {
  bone = Bone { length: 4, stiffness: each(1e3, 1e6, 1e9), is_hinged: true }
  landing = turn_root(samples.limb(List.filled(5, bone)), 1.0, Torso {})
  expect landing.is_settled and landing.error < 1e-3
}

// The stiffness of its bones goes up to 10 to the power of `decades`.
fn random_limb(edit rng: Rng, decades: F64 = 9.0) -> Sample {
  stiffest = decades * rng.float()
  samples.limb(List.filled_by(1 + rng.below(6), _ => Bone {
    length: 1 + rng.below(5),
    stiffness: 10.0.pow(if rng.chance(0.5) { stiffest } else { stiffest * rng.float() }),
    is_hinged: rng.chance(0.5),
  }))
}

test "a limb turns into place, however stiff its bones are and however they're joined" (seed: u32) {
  var rng = random.new(seed)
  options = Options { max_iterations: 500, tolerance: 0.0 }
  expect turn_root(random_limb(edit rng), 2.0 * rng.float() - 1.0, Torso {}, options).error < 1e-3
}

test "a thin limb isn't called settled because a large, stretched torso is" {
  limb = samples.limb([Bone { length: 30, stiffness: 1.0 }])
  landing = turn_root(limb, 1.0, Torso { size: 1000.0, stretch: 1.3 })
  expect landing.is_settled and landing.error < 0.01
}

test "hinged bones that are squeezed into a line aren't called settled before they buckle" {
  limb = samples.limb(List.filled(4, Bone { length: 5, stiffness: 1e6, is_hinged: true }))
  tip = limb.vertices.find(point(20.0, 4.0)) else panic("the last bone ends there")
  pose = rig_of(limb, [0, 1, tip]).pose(limb.vertices[..2] + [point(13.0, 11.0)])
  expect pose.is_settled
  for at, strain in pose.strain { expect strain * limb.stiffness[at] < 2.0 }
}

test "very stiff bones that have reached their place without any strain are settled" {
  bones = List.filled(each(1..5), Bone { length: 4, stiffness: 1e9 })
  landing = turn_root(samples.limb([Bone { length: 20, stiffness: 1.0 }] + bones), 1.0, Torso {})
  expect landing.is_settled and landing.error < 0.01
}

test "a limb ends settled and in its place, whatever the rest of its piece is doing" (seed: u32) {
  var rng = random.new(seed)
  torso = Torso {
    size: 10.0.pow(3.0 * rng.float()),
    stiffness: 10.0.pow(2.0 * rng.float()),
    stretch: each(1.0, 10.0.pow(rng.float() - 0.3)),
  }

  landing = turn_root(random_limb(edit rng), 2.0 * rng.float() - 1.0, torso)
  expect landing.is_settled and landing.error < 0.02
}

test "a bone that's meant to be perfectly rigid is posed rightly up to 1e12, and refused beyond" {
  bones = List.filled(3, Bone { length: 3, stiffness: each(1e12, 1e15, 1e20, 1e50) })
  if bones[0].stiffness <= 1e12 {
    expect turn_root(samples.limb(bones), 1.0, Torso {}).error < 0.02
  } else {
    expect turn_root(samples.limb(bones), 1.0, Torso {}) fails :too_stiff(0)
  }
}

test "a limb of any stiffness ends in its place, unless it's too uneven and is refused" (
  seed: u32,
) {
  var rng = random.new(seed)
  limb = random_limb(edit rng, decades: each(16.0, 100.0))
  landing = turn_root(limb, 2.0 * rng.float() - 1.0, Torso {}) catch SetupError(_) {
    expect limb.stiffness.any(stiffness => stiffness > 1e12)
    return
  }

  expect landing.error < 0.02
}

test "a triangle that's crushed to a point, or nearly, doesn't hold up a limb" {
  limb = samples.limb([Bone { length: 20, stiffness: 1.0 }])
  torso = Torso { stretch: each(0.0, 1e-20, 1e-3) }
  landing = turn_root(limb, 1.0, torso, Options { max_iterations: 200 })
  expect landing.is_settled and landing.error < 0.01
}
