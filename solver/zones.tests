import ./samples { Bone, Sample }

fn zones_in(mesh: Sample, fixed: [Int] = []) -> List<List<Int>> {
  find(mesh.vertices.size, mesh.elements(), fixed).map(zone => zone.triangles)
}

// Each square of the bar has one stiffness, and two triangles.
fn zones_of(squares: [F64]) -> List<List<Int>> {
  zones_in(Sample {
    ..samples.bar(squares.size, 1),
    stiffness: squares.flat_map(each => [each, each]),
  })
}

expect zones_of([]).is_empty()
expect zones_of([50.0, 400.0, 90.0]).is_empty()
expect zones_of([20.0, 1.0, 30.0, 40.0]) == [[4, 5, 6, 7], [0, 1]]
expect zones_of([1.0, 20.0, 5000.0, 1.0, 200.0]) == [[2, 3, 4, 5], [4, 5], [8, 9]]

test "bones that share just a vertex are a zone each, which come after all the whole patches" {
  mesh = samples.limb([
    Bone { length: 1, stiffness: 30.0 },
    Bone { length: 1, stiffness: 40.0, is_hinged: true },
    Bone { length: 1, stiffness: 20.0 },
  ])

  expect zones_in(mesh) == [[0, 1, 4, 5], [8, 9], [4, 5], [0, 1]]
}

test "bones that share just a fixed vertex aren't one zone, but it doesn't split a bone" {
  mesh = samples.limb([
    Bone { length: 1, stiffness: 30.0 },
    Bone { length: 1, stiffness: 40.0, is_hinged: true },
  ])

  hinge = mesh.triangles[0][2]
  expect zones_in(mesh, fixed: [hinge]) == [[4, 5], [0, 1]]
}
