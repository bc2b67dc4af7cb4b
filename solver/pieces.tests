test "one shared vertex joins two triangles, and an unused vertex is its own piece" {
  expect split(9, [[0, 1, 2], [6, 7, 8], [4, 5, 2]], [5, 3, 0]).pieces == [
    Piece { vertices: [0, 1, 2, 4, 5], triangles: [0, 2], pins: [0, 2] },
    Piece { vertices: [3], pins: [1] },
    Piece { vertices: [6, 7, 8], triangles: [1] },
  ]
}

type Vertex = Int where 0 <= it < 12

test "a vertex's piece is all that it can reach" (corners: [(Vertex, Vertex, Vertex)]) {
  triangles = corners.map(((a, b, c)) => [Int(a), Int(b), Int(c)])
  partition = split(12, triangles, [])
  for vertex, place in partition.places {
    var reached = Set.of([vertex])
    for _ in triangles {
      for triangle in triangles {
        if triangle.any(corner => reached.has(corner)) { reached.extend(triangle) }
      }
    }

    expect partition.pieces[place.piece].vertices == reached.keys().sorted()
    expect partition.pieces[place.piece].vertices[place.index] == vertex
  }
}
