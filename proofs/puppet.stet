// How a rig's pieces and their searches relate to the whole mesh, and so why the energy that the
// searches report is that of the vertices which a pose returns.

part of puppet

// Whether a piece that bends has a body, and that has the piece's own vertices, triangles and pins.
spec fn is_body_for(
  found: Body?,
  piece: Piece,
  places: [Place],
  vertices: [Point],
  elements: [Element],
  pins: [Int],
) -> Bool {
  body = found else return piece.pins.size < 2
  piece.pins.size >= 2
    and body.rest.size == piece.vertices.size
    and body.elements.size == piece.triangles.size
    and body.pins.size == piece.pins.size
    and (every index, vertex in piece.vertices {
      0 <= vertex < vertices.size and identical(body.rest[index], vertices[vertex])
    })
    and (every slot, at in piece.triangles {
      0 <= at < elements.size and is_renumbered(body.elements[slot], elements[at], places)
    })
    and (every slot, at in piece.pins {
      0 <= at < pins.size and is_index_of(body.pins[slot], pins[at], places)
    })
}

spec fn is_renumbered(own: Element, whole: Element, places: [Place]) -> Bool {
  identical(Element { ..own, corners: whole.corners }, whole)
    and is_index_of(own.corners[0], whole.corners[0], places)
    and is_index_of(own.corners[1], whole.corners[1], places)
    and is_index_of(own.corners[2], whole.corners[2], places)
}

spec fn is_index_of(index: Int, vertex: Int, places: [Place]) -> Bool {
  0 <= vertex < places.size and places[vertex].index == index
}

// A piece lists several pins just when the triangles join its vertices to several.
proof fn pins_are_counted(partition: Partition, triangles: [Triangle], pins: [Int], number: Int) {
  require partition.covers(partition.places.size), partition.follows(triangles)
  require partition.lists_pins(pins)
  require are_distinct_vertices(pins, partition.places.size), 0 <= number < partition.pieces.size
  claim every vertex, place in partition.places {
    if place.piece == number {
      has_several_pins(vertex, triangles, pins) == (partition.pieces[number].pins.size >= 2)
    }
  }
}

// Whether a piece that bends has a search, with its pins on their own targets and a true energy.
spec fn Rig.is_search_for(self, number: Int, targets: [Point], search: Descent?) -> Bool {
  if not (0 <= number < @bodies.size and targets.size == @pins.size) { return false }
  body = @bodies[number] else return search is none
  descent = search else return false
  descent.knows_energy(body)
    and descent.positions().size == body.rest.size
    and every slot, at in @partition.pieces[number].pins {
      identical(descent.positions()[body.pins[slot]], targets[at])
    }
}

spec fn Rig.are_searches_for(self, targets: [Point], descents: [Descent?]) -> Bool {
  descents.size == @bodies.size
    and every number, search in descents { @is_search_for(number, targets, search) }
}

// Whether each vertex of a piece that bends is where that piece's search put it.
spec fn Rig.takes_positions_from(self, descents: [Descent?], posed: [Point]) -> Bool {
  posed.size == @vertices.size and every vertex, place in @partition.places {
    if descents.get(place.piece) is some(some(descent)) {
      0 <= place.index < descent.positions().size
        and identical(posed[vertex], descent.positions()[place.index])
    }
  }
}

// The first `count` searches have the energy that their pieces have in the whole mesh.
proof fn energies_agree(
  rig: Rig,
  targets: [Point],
  descents: [Descent?],
  posed: [Point],
  count: Int,
) {
  require rig.are_searches_for(targets, descents), rig.takes_positions_from(descents, posed)
  require 0 <= count <= descents.size
  claim identical(
    bending.sum_of_energies(descents[..count]),
    rig.energy(rig.partition.pieces[..count], posed),
  )

  if count > 0 {
    last = count - 1
    energies_agree(rig, targets, descents, posed, last)
    if rig.bodies[last] is some(body) and descents[last] is some(descent) {
      numbers = rig.partition.pieces[last].triangles
      prove every slot, at in numbers {
        identical(body.elements[slot].energy(descent.positions()), rig.elements[at].energy(posed))
      } by {
        corners = rig.triangles[at]
        pieces.no_triangle_is_torn(rig.triangles, corners[0])
      }

      sums_agree(rig, numbers, posed, body.elements, descent.positions())
    }
  }
}

proof fn sums_agree(rig: Rig, numbers: [Int], posed: [Point], own: [Element], positions: [Point]) {
  require own.size == numbers.size
  require every slot, at in numbers {
    0 <= at < rig.elements.size
      and identical(own[slot].energy(positions), rig.elements[at].energy(posed))
  }

  claim identical(element.energy_sum(own, positions), rig.energy_of_triangles(numbers, posed))

  if numbers.size > 0 {
    last = numbers.size - 1
    sums_agree(rig, numbers[..last], posed, own[..last], positions)
  }
}
