// What the tests in this folder share.

import puppet { Grip, GripRig, Pose, Rig }
import ../solver/samples { Sample }
import ../solver/textbook

pub fn rig_of(mesh: Sample, pins: [Int]) -> Rig {
  Rig.new(mesh.vertices, mesh.triangles, mesh.stiffness, pins)
}

pub fn grip_rig_of(mesh: Sample, pins: [Int], grips: [Grip]) -> GripRig {
  GripRig.new(mesh.vertices, mesh.triangles, mesh.stiffness, pins, grips)
}

pub fn joined(first: Sample, second: Sample) -> Sample {
  shift = first.vertices.size
  Sample {
    vertices: first.vertices + second.vertices,
    triangles: first.triangles
      + second.triangles.map(t => [t[0] + shift, t[1] + shift, t[2] + shift]),
    stiffness: first.stiffness + second.stiffness,
  }
}

pub fn expect_true_report(mesh: Sample, pose: Pose) {
  var flipped = List<Int>()
  for at, triangle in mesh.triangles {
    area = textbook.signed_area(triangle, mesh.vertices)
    strain_squared = textbook.triangle_energy(mesh, triangle, pose.vertices) / area.abs()
    expect (pose.strain[at].powi(2) - strain_squared).abs() < 1e-10
    if area * textbook.signed_area(triangle, pose.vertices) < 0.0 { flipped.push(at) }
  }

  expect pose.strain.size == mesh.triangles.size and pose.flipped == flipped
  energy = textbook.energy(mesh, pose.vertices)
  expect (pose.energies[pose.energies.size - 1] - energy).abs() <= textbook.rounding(energy)
}
