// How a rig's pieces and their searches relate to the whole mesh, and so why the energy that the
// searches report is that of the vertices which a pose returns.

part of puppet

// Whether a piece that bends has a body, and that has the piece's own vertices, triangles and
// handles.
spec fn is_body_for(
  found: Body?,
  piece: Piece,
  places: [Place],
  vertices: [Point],
  elements: [Element],
  pins: [Int],
  grips: [Grip],
) -> Bool {
  body = found else return not piece.bends()
  piece.bends()
    and body.grips.size == piece.grips.size
    and body.rest.size == piece.vertices.size
    and body.elements.size == piece.triangles.size
    and body.pins.size == piece.pins.size
    and (every index, vertex in piece.vertices {
      0 <= vertex < vertices.size and identical(body.rest[index], vertices[vertex])
    })
    and (every slot, at in piece.triangles {
      0 <= at < elements.size and is_renumbered(body.elements[slot], elements[at], places)
    })
    and (every slot, at in piece.pins {
      0 <= at < pins.size and is_index_of(body.pins[slot], pins[at], places)
    })
    and (every slot, at in piece.grips {
      0 <= at < grips.size and is_own_grip(body.grips[slot], grips[at], places)
    })
}

spec fn is_own_grip(own: Grip, whole: Grip, places: [Place]) -> Bool {
  identical(own.pivot, whole.pivot)
    and own.vertices.size == whole.vertices.size
    and every slot, vertex in whole.vertices { is_index_of(own.vertices[slot], vertex, places) }
}

spec fn is_renumbered(own: Element, whole: Element, places: [Place]) -> Bool {
  identical(Element { ..own, corners: whole.corners }, whole)
    and is_index_of(own.corners[0], whole.corners[0], places)
    and is_index_of(own.corners[1], whole.corners[1], places)
    and is_index_of(own.corners[2], whole.corners[2], places)
}

spec fn is_index_of(index: Int, vertex: Int, places: [Place]) -> Bool {
  0 <= vertex < places.size and places[vertex].index == index
}

// Whether the handles are good, and the partition is that of a mesh which has them.
spec fn is_split_of(
  partition: Partition,
  vertex_count: Int,
  triangles: [Triangle],
  pins: [Int],
  grips: [Grip],
) -> Bool {
  are_distinct_vertices(pins, vertex_count)
    and are_good_grips(grips, pins, vertex_count)
    and partition.covers(vertex_count)
    and partition.follows(triangles)
    and partition.lists_vertices()
    and partition.lists_triangles(triangles)
    and partition.lists_pins(pins)
    and partition.lists_grips(grips)
    and partition.keeps_whole(grips)
}

// Whether no two of a piece's handles have a vertex at the same place in it.
spec fn has_handles_apart(piece: Piece, places: [Place], pins: [Int], grips: [Grip]) -> Bool {
  (every at in piece.pins { 0 <= at < pins.size and 0 <= pins[at] < places.size })
    and (every at in piece.grips {
      0 <= at < grips.size and every vertex in grips[at].vertices { 0 <= vertex < places.size }
    })
    and every slot, at in piece.grips {
      every vertex in grips[at].vertices {
        (every pin in piece.pins { places[pins[pin]].index != places[vertex].index })
          and every earlier in 0..slot {
            every other in grips[piece.grips[earlier]].vertices {
              places[other].index != places[vertex].index
            }
          }
      }
    }
}

// A piece bends just when the triangles join its vertices to several handles.
proof fn handles_are_counted(
  partition: Partition,
  triangles: [Triangle],
  pins: [Int],
  grips: [Grip],
  number: Int,
) {
  require is_split_of(partition, partition.places.size, triangles, pins, grips)
  require 0 <= number < partition.pieces.size
  claim has_handles_apart(partition.pieces[number], partition.places, pins, grips)
  claim every vertex, place in partition.places {
    if place.piece == number {
      has_several_handles(vertex, triangles, pins, grips) == partition.pieces[number].bends()
    }
  }
}

// Whether a piece that bends has a search, with its pins on their own targets and a true energy.
spec fn Rig.has_true_pins_and_energy(
  self,
  number: Int,
  targets: [Point],
  search: Descent?,
) -> Bool {
  if not (0 <= number < @bodies.size and targets.size == @pins.size) { return false }
  body = @bodies[number] else return search is none
  descent = search else return false
  descent.knows_energy(body)
    and descent.positions().size == body.rest.size
    and every slot, at in @partition.pieces[number].pins {
      identical(descent.positions()[body.pins[slot]], targets[at])
    }
}

spec fn Rig.have_true_pins_and_energies(self, targets: [Point], descents: [Descent?]) -> Bool {
  descents.size == @bodies.size
    and every number, search in descents { @has_true_pins_and_energy(number, targets, search) }
}

// Whether a piece's search, if it has one, has each grip holding its vertices at its own target.
spec fn Rig.has_grips_on(self, number: Int, grip_targets: [GripTarget], search: Descent?) -> Bool {
  if not (0 <= number < @bodies.size and grip_targets.size == @grips.size) { return false }
  body = @bodies[number] else return true
  descent = search else return false
  body.holds(descent.placements(), descent.positions())
    and every slot, at in @partition.pieces[number].grips {
      descent.placements()[slot].meets(grip_targets[at])
    }
}

spec fn Rig.have_grips_on(self, grip_targets: [GripTarget], descents: [Descent?]) -> Bool {
  descents.size == @bodies.size
    and every number, search in descents { @has_grips_on(number, grip_targets, search) }
}

spec fn Rig.piece_of(self, holder: Grip) -> Int {
  first = holder.vertices.first() else return -1
  @partition.places.get(first)?.piece else -1
}

// Whether the grips of the first `count` pieces are where their searches put them, and all others
// are on their targets, at the angle 0 if they're free.
spec fn Rig.takes_placements_from(
  self,
  grip_targets: [GripTarget],
  descents: [Descent?],
  placements: [Placement],
  count: Int,
) -> Bool {
  if not (grip_targets.size == @grips.size and placements.size == @grips.size) { return false }
  descents.size == @bodies.size and every number, piece in @partition.pieces {
    every slot, at in piece.grips {
      if number < count and descents[number] is some(descent) {
        slot < descent.placements().size and identical(placements[at], descent.placements()[slot])
      } else {
        placements[at].meets(grip_targets[at])
          and (grip_targets[at].angle is not none or placements[at].angle == 0.0)
      }
    }
  }
}

// Whether each piece whose only handle is a grip has moved with it.
spec fn Rig.lone_grips_carry(self, placements: [Placement], posed: [Point]) -> Bool {
  posed.size == @vertices.size and every vertex, place in @partition.places {
    piece = @partition.pieces[place.piece]
    if piece.pins.size == 0 and piece.grips.size == 1 {
      at = piece.grips[0]
      at < placements.size
        and identical(posed[vertex], placements[at].carry(@grips[at], @vertices[vertex]))
    }
  }
}

// What the searches and the lone grips did is what the rules for grips ask of the whole mesh.
proof fn grips_hold(
  rig: Rig,
  targets: [Point],
  grip_targets: [GripTarget],
  descents: [Descent?],
  placements: [Placement],
  posed: [Point],
) {
  require rig.have_true_pins_and_energies(targets, descents),
    rig.have_grips_on(grip_targets, descents)
  require rig.takes_placements_from(grip_targets, descents, placements, descents.size)
  require rig.takes_positions_from(descents, posed), rig.lone_grips_carry(placements, posed)
  claim every at, placement in placements { placement.meets(grip_targets[at]) }
  claim every at, each in rig.grips {
    every vertex in each.vertices {
      identical(posed[vertex], placements[at].carry(each, rig.vertices[vertex]))
    }
  }

  claim every at, each in rig.grips {
    every vertex, rest in rig.vertices {
      if rig.is_only_handle_for(at, vertex) {
        identical(posed[vertex], placements[at].carry(each, rest))
          and (grip_targets[at].angle is not none or placements[at].angle == 0.0)
      }
    }
  }

  prove every vertex, place in rig.partition.places {
    every at in 0..rig.grips.size {
      if rig.is_only_handle_for(at, vertex) {
        piece = rig.partition.pieces[place.piece]
        piece.pins.size == 0 and piece.grips.size == 1 and piece.grips[0] == at
      }
    }
  } by {
    handles_are_listed(rig, vertex)
  }
}

// What the triangles say of a vertex's handles is what its piece lists.
proof fn handles_are_listed(rig: Rig, vertex: Int) {
  require 0 <= vertex < rig.vertices.size

  spec piece = rig.partition.pieces[rig.partition.places[vertex].piece]
  claim rig.has_no_pin(vertex) == (piece.pins.size == 0)
  claim rig.has_no_grip(vertex) == (piece.grips.size == 0)
  claim every at in 0..rig.pins.size {
    if rig.is_only_pin_for(at, vertex) { piece.pins.size == 1 and piece.pins[0] == at }
  }

  claim every at in 0..rig.grips.size {
    if rig.is_only_handle_for(at, vertex) { piece.grips.size == 1 and piece.grips[0] == at }
  }
}

// Whether each vertex of a piece that bends is where that piece's search put it.
spec fn Rig.takes_positions_from(self, descents: [Descent?], posed: [Point]) -> Bool {
  posed.size == @vertices.size and every vertex, place in @partition.places {
    if descents.get(place.piece) is some(some(descent)) {
      0 <= place.index < descent.positions().size
        and identical(posed[vertex], descent.positions()[place.index])
    }
  }
}

// The first `count` searches have the energy that their pieces have in the whole mesh.
proof fn energies_agree(
  rig: Rig,
  targets: [Point],
  descents: [Descent?],
  posed: [Point],
  count: Int,
) {
  require rig.have_true_pins_and_energies(targets, descents),
    rig.takes_positions_from(descents, posed)
  require 0 <= count <= descents.size
  claim identical(
    bending.sum_of_energies(descents[..count]),
    rig.energy(rig.partition.pieces[..count], posed),
  )

  if count > 0 {
    last = count - 1
    energies_agree(rig, targets, descents, posed, last)
    if rig.bodies[last] is some(body) and descents[last] is some(descent) {
      numbers = rig.partition.pieces[last].triangles
      prove every slot, at in numbers {
        identical(body.elements[slot].energy(descent.positions()), rig.elements[at].energy(posed))
      } by {
        corners = rig.triangles[at]
        pieces.no_triangle_is_torn(rig.triangles, corners[0])
      }

      sums_agree(rig, numbers, posed, body.elements, descent.positions())
    }
  }
}

proof fn sums_agree(rig: Rig, numbers: [Int], posed: [Point], own: [Element], positions: [Point]) {
  require own.size == numbers.size
  require every slot, at in numbers {
    0 <= at < rig.elements.size
      and identical(own[slot].energy(positions), rig.elements[at].energy(posed))
  }

  claim identical(element.energy_sum(own, positions), rig.energy_of_triangles(numbers, posed))

  if numbers.size > 0 {
    last = numbers.size - 1
    sums_agree(rig, numbers[..last], posed, own[..last], positions)
  }
}
