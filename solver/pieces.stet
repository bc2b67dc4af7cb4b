// Splits a mesh into pieces. Triangles that share a vertex are in the same piece, and a vertex that
// no triangle uses is a piece by itself.

import graph { UnionFind }
import ./element { Triangle }

// Each list holds positions in the mesh's list of that name, in rising order.
pub data Piece { vertices: List<Int> = [], triangles: List<Int> = [], pins: List<Int> = [] }

// A vertex's piece, and its position in that piece's list of vertices.
pub data Place { piece: Int, index: Int }

pub data Partition { pieces: List<Piece>, places: List<Place> }

pub fn split(vertex_count: Size, triangles: [Triangle], pins: [Int]) -> Partition {
  claim result.covers(vertex_count) and result.lists(pins)

  var joined = UnionFind.new()
  for [a, b, c] in triangles {
    _ = joined.union(a, b)
    _ = joined.union(a, c)
  }

  var pieces = List<Piece>(), places = List<Place>(), piece_of_root = Map<Int, Int>()
  for vertex, root in joined.labels(vertex_count) {
    piece = piece_of_root.get_or_insert(root, pieces.size)
    if piece == pieces.size { pieces.push(Piece {}) }
    places.push(Place { piece, index: pieces[piece].vertices.size })
    pieces[piece].vertices.push(vertex)
  }

  for at, triangle in triangles { pieces[places[triangle[0]].piece].triangles.push(at) }
  for at, pin in pins { pieces[places[pin].piece].pins.push(at) }
  Partition { pieces, places }
}

// Whether each vertex has a piece.
pub spec fn Partition.covers(self, vertex_count: Int) -> Bool {
  @places.size == vertex_count and every place in @places { 0 <= place.piece < @pieces.size }
}

// Whether each piece lists all its own pins, once each, and no others.
pub spec fn Partition.lists(self, pins: [Int]) -> Bool {
  (every at, pin in pins {
    0 <= pin < @places.size and @pieces[@places[pin].piece].pins.has(at)
  })
    and every number, piece in @pieces {
      every slot, at in piece.pins {
        0 <= at < pins.size
          and @places[pins[at]].piece == number
          and (slot == 0 or piece.pins[slot - 1] < at)
      }
    }
}
