import ./samples

// Each square of the bar has one stiffness, and two triangles.
fn zones_of(squares: [F64]) -> List<List<Int>> {
  mesh = samples.bar(squares.size, 1)
  elements = List.filled_by(
    mesh.triangles.size,
    at => Element.new(mesh.vertices, mesh.triangles[at], squares[at / 2]),
  )

  find(mesh.vertices.size, elements).map(zone => zone.triangles)
}

expect zones_of([]).is_empty()
expect zones_of([50.0, 400.0, 90.0]).is_empty()
expect zones_of([20.0, 1.0, 30.0, 40.0]) == [[4, 5, 6, 7], [0, 1]]
expect zones_of([1.0, 20.0, 5000.0, 1.0, 200.0]) == [[2, 3, 4, 5], [4, 5], [8, 9]]
