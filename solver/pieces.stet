// Splits a mesh into pieces. Triangles that share a vertex are in the same piece, and a vertex that
// no triangle uses is a piece by itself.

import graph { UnionFind }
import ./element { Triangle }
import ./grip { Grip }

// Each list holds positions in the mesh's list of that name, in rising order.
pub data Piece {
  vertices: List<Int> = [],
  triangles: List<Int> = [],
  pins: List<Int> = [],
  grips: List<Int> = [],
}

pub fn Piece.bends(self) -> Bool { @pins.size + @grips.size >= 2 }

// A vertex's piece, and its position in that piece's list of vertices.
pub data Place { piece: Int, index: Int }

pub data Partition { pieces: List<Piece>, places: List<Place> }

// A grip is listed in the piece of its first vertex.
pub fn split(
  vertex_count: Size,
  triangles: [Triangle],
  pins: [Int],
  grips: [Grip] = [],
) -> Partition {
  claim result.covers(vertex_count) and result.lists_pins(pins) and result.lists_grips(grips)
  claim result.follows(triangles)
  claim result.lists_vertices() and result.lists_triangles(triangles)

  roots = find_roots(vertex_count, triangles)
  var pieces = List<Piece>(), places = List<Place>(), piece_of_root = Map<Int, Int>()
  for vertex, root in roots {
    invariant places.size == vertex
    invariant agree(pieces, places)
    invariant every done in 0..vertex { piece_of_root.get(roots[done]) == places[done].piece }
    invariant every _, piece in piece_of_root { 0 <= piece < pieces.size }
    invariant every a, first in piece_of_root {
      every b, second in piece_of_root { (a == b) == (first == second) }
    }

    piece = piece_of_root.get_or_insert(root, pieces.size)
    if piece == pieces.size { pieces.push(Piece {}) }
    places.push(Place { piece, index: pieces[piece].vertices.size })
    pieces[piece].vertices.push(vertex)
  }

  for at, triangle in triangles { pieces[places[triangle[0]].piece].triangles.push(at) }
  for at, pin in pins { pieces[places[pin].piece].pins.push(at) }
  for at, grip in grips { pieces[places[grip.vertices[0]].piece].grips.push(at) }
  Partition { pieces, places }
}

// Gives each vertex a number, which it shares with just the vertices that it's joined to.
fn find_roots(vertex_count: Size, triangles: [Triangle]) -> List<Size> {
  claim result.size == vertex_count
  claim every a in 0..vertex_count {
    every b in 0..vertex_count { (result[a] == result[b]) == are_joined(triangles, a, b) }
  }

  var joined = UnionFind.new()
  for at, [a, b, c] in triangles {
    invariant every from: Int {
      every to: Int {
        (joined.smallest_in_set(from) == joined.smallest_in_set(to))
          == are_joined(triangles[..at], from, to)
      }
    }

    _ = joined.union(a, b)
    _ = joined.union(a, c)
  }

  joined.labels(vertex_count)
}

// Whether a chain of triangles, each sharing a vertex with the next, leads from one vertex to the
// other. Such a chain either does without the last triangle, or leads to it and then on from it.
pub spec fn are_joined(triangles: [Triangle], from: Int, to: Int) -> Bool {
  [a, b, c] = triangles.last() else return from == to
  others = triangles[..triangles.size - 1]
  are_joined(others, from, to)
    or ((are_joined(others, from, a) or are_joined(others, from, b) or are_joined(others, from, c))
      and (are_joined(others, a, to) or are_joined(others, b, to) or are_joined(others, c, to)))
}

// This lemma and the next check that definition, one from each side. Here, a vertex is in its own
// piece, and a piece that has one corner of a triangle has them all.
pub proof fn no_triangle_is_torn(triangles: [Triangle], from: Int) {
  claim are_joined(triangles, from, from)
  claim every corners in triangles {
    are_joined(triangles, from, corners[0]) == are_joined(triangles, from, corners[1])
      and are_joined(triangles, from, corners[0]) == are_joined(triangles, from, corners[2])
  }

  if triangles.last() is some([a, b, c]) {
    others = triangles[..triangles.size - 1]
    no_triangle_is_torn(others, from)
    no_triangle_is_torn(others, a)
    no_triangle_is_torn(others, b)
    no_triangle_is_torn(others, c)
  }
}

// No piece reaches out of a set of vertices that no triangle reaches out of.
pub proof fn no_gap_is_crossed(triangles: [Triangle], inside: [Int], from: Int, to: Int) {
  require every corners in triangles {
    inside.has(corners[0]) == inside.has(corners[1])
      and inside.has(corners[0]) == inside.has(corners[2])
  }

  claim if are_joined(triangles, from, to) { inside.has(from) == inside.has(to) }

  if triangles.last() is some([a, b, c]) {
    others = triangles[..triangles.size - 1]
    no_gap_is_crossed(others, inside, from, to)
    no_gap_is_crossed(others, inside, from, a)
    no_gap_is_crossed(others, inside, from, b)
    no_gap_is_crossed(others, inside, from, c)
    no_gap_is_crossed(others, inside, a, to)
    no_gap_is_crossed(others, inside, b, to)
    no_gap_is_crossed(others, inside, c, to)
  }
}

// Whether two vertices are in the same piece exactly when the triangles join them.
pub spec fn Partition.follows(self, triangles: [Triangle]) -> Bool {
  every a, first in @places {
    every b, second in @places { (first.piece == second.piece) == are_joined(triangles, a, b) }
  }
}

// Whether each vertex has a piece.
pub spec fn Partition.covers(self, vertex_count: Int) -> Bool {
  @places.size == vertex_count and every place in @places { 0 <= place.piece < @pieces.size }
}

// Whether each vertex is listed at its place, and nowhere else.
pub spec fn Partition.lists_vertices(self) -> Bool { agree(@pieces, @places) }

spec fn agree(pieces: [Piece], places: [Place]) -> Bool {
  (every vertex, place in places {
    0 <= place.piece < pieces.size
      and 0 <= place.index < pieces[place.piece].vertices.size
      and pieces[place.piece].vertices[place.index] == vertex
  })
    and every number, piece in pieces {
      every index, vertex in piece.vertices {
        0 <= vertex < places.size
          and places[vertex].piece == number
          and places[vertex].index == index
      }
    }
}

// Whether each piece lists all the triangles whose first corner it has, once each, and no others.
pub spec fn Partition.lists_triangles(self, triangles: [Triangle]) -> Bool {
  (every at, corners in triangles {
    0 <= corners[0] < @places.size and @pieces[@places[corners[0]].piece].triangles.has(at)
  })
    and every number, piece in @pieces {
      every slot, at in piece.triangles {
        0 <= at < triangles.size
          and @places[triangles[at][0]].piece == number
          and (slot == 0 or piece.triangles[slot - 1] < at)
      }
    }
}

// Whether each piece lists all its own pins, once each, and no others.
pub spec fn Partition.lists_pins(self, pins: [Int]) -> Bool {
  (every at, pin in pins {
    0 <= pin < @places.size and @pieces[@places[pin].piece].pins.has(at)
  })
    and every number, piece in @pieces {
      every slot, at in piece.pins {
        0 <= at < pins.size
          and @places[pins[at]].piece == number
          and (slot == 0 or piece.pins[slot - 1] < at)
      }
    }
}

// Whether each piece lists all the grips whose first vertex it has, once each, and no others.
pub spec fn Partition.lists_grips(self, grips: [Grip]) -> Bool {
  (every at, grip in grips {
    grip.vertices.size > 0
      and 0 <= grip.vertices[0] < @places.size
      and @pieces[@places[grip.vertices[0]].piece].grips.has(at)
  })
    and every number, piece in @pieces {
      every slot, at in piece.grips {
        0 <= at < grips.size
          and @places[grips[at].vertices[0]].piece == number
          and every earlier in 0..slot { piece.grips[earlier] < at }
      }
    }
}

// Whether each grip's vertices are all in one piece.
pub spec fn Partition.keeps_whole(self, grips: [Grip]) -> Bool {
  every grip in grips {
    every vertex in grip.vertices {
      0 <= vertex < @places.size
        and 0 <= grip.vertices[0] < @places.size
        and @places[vertex].piece == @places[grip.vertices[0]].piece
    }
  }
}
