// The calls and checks that this folder's tests share. The meshes are in figures.tests.

import math { pi }
import puppet { Grip, GripPose, GripRig, GripTarget, Options, Point, Pose, Rig, point }
import random { Rng }
import ../solver/samples { Sample }
import ../solver/textbook
import ./figures { elbow }

pub fn rig_of(mesh: Sample, pins: [Int]) -> Rig {
  Rig.new(mesh.vertices, mesh.triangles, mesh.stiffness, pins)
}

pub fn grip_rig_of(mesh: Sample, pins: [Int], grips: [Grip]) -> GripRig {
  GripRig.new(mesh.vertices, mesh.triangles, mesh.stiffness, pins, grips)
}

pub fn joined(first: Sample, second: Sample) -> Sample {
  shift = first.vertices.size
  Sample {
    vertices: first.vertices + second.vertices,
    triangles: first.triangles
      + second.triangles.map(t => [t[0] + shift, t[1] + shift, t[2] + shift]),
    stiffness: first.stiffness + second.stiffness,
  }
}

pub fn expect_true_report(mesh: Sample, pose: Pose) {
  var flipped = List<Int>()
  for at, triangle in mesh.triangles {
    area = textbook.signed_area(triangle, mesh.vertices)
    strain_squared = textbook.triangle_energy(mesh, triangle, pose.vertices) / area.abs()
    expect (pose.strain[at].powi(2) - strain_squared).abs() < 1e-10
    if area * textbook.signed_area(triangle, pose.vertices) < 0.0 { flipped.push(at) }
  }

  expect pose.strain.size == mesh.triangles.size and pose.flipped == flipped
  energy = textbook.energy(mesh, pose.vertices)
  expect (last_energy(pose.energies) - energy).abs() <= textbook.rounding(energy)
}

pub fn set_at(x: F64, y: F64, angle: F64) -> GripTarget { GripTarget { pivot: point(x, y), angle } }

pub fn free_at(x: F64, y: F64) -> GripTarget { GripTarget { pivot: point(x, y), angle: none } }

// A grip on all the vertices that are from `low` to `high` along the x axis.
pub fn grip_between(mesh: Sample, low: F64, high: F64, pivot: Point) -> Grip {
  all = List.filled_by(mesh.vertices.size, at => at)
  Grip { pivot, vertices: all.filter(at => low <= mesh.vertices[at].x <= high) }
}

pub fn without_angles(pose: GripPose) -> Pose {
  GripPose { vertices, strain, flipped, energies, is_settled, angles: _ } = pose
  Pose { vertices, strain, flipped, energies, is_settled }
}

// It takes the list, so that it serves both a Pose and a GripPose.
pub fn last_energy(energies: [F64]) -> F64 { energies[energies.size - 1] }

// The least that a settled pose's energy may fall to, by rule 8 in NOTES.md.
pub fn least_after_settling(energy: F64) -> F64 { 0.99 * energy - 1e-12 }

pub fn expect_not_to_give_way(settled_energies: [F64], later_energies: [F64]) {
  expect last_energy(later_energies) >= least_after_settling(last_energy(settled_energies))
}

pub fn nudged(vertices: [Point], edit rng: Rng) -> List<Point> {
  vertices.map(vertex => vertex + point(rng.normal(), rng.normal()) * 1e-3)
}

// For carrying on from a nudge, far enough to find any gain that the defaults left.
pub const closer_look = Options { max_iterations: 200, tolerance: 1e-6 }

// Each grip is on its target and at its reported angle, which is the one that was set, if any.
pub fn expect_held(rig: GripRig, grip_targets: [GripTarget], pose: GripPose) {
  expect pose.angles.size == grip_targets.size
  for at, grip in rig.grips() {
    (target, angle) = (grip_targets[at], pose.angles[at])
    expect if target.angle is some(given) { angle == given } else { -pi <= angle <= pi }
    for vertex in grip.vertices {
      place = textbook.fastened(rig.vertices()[vertex], grip.pivot, target.pivot, angle)
      expect (pose.vertices[vertex] - place).length() < 1e-9
    }
  }
}

// Where the elbow of the default `figures.arm` can go, with its hand pinned at (15, 1).
pub const elbow_up = point(7.01, 8.03)
pub const elbow_down = point(7.02, -6.02)

pub fn expect_bent_arm(pose: Pose) {
  expect pose.is_settled
    and pose.flipped.is_empty()
    and (last_energy(pose.energies) - 0.9637).abs() < 0.001
  expect [elbow_up, elbow_down].any(place => (pose.vertices[elbow] - place).length() < 0.05)
}
