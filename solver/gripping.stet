// How grips hold a piece that bends. Their vertices are fixed in the network, as pins are, and are
// put in place before each solve.

part of bending

// A grip, and how it meets the piece's triangles.
type Mount {
  // The triangles whose corners it holds all three of. They're never strained, and turn with it.
  inside: List<Int> = [],
}

fn find_mounts(vertex_count: Size, elements: [Element], grips: [Grip]) -> List<Mount> {
  if grips.is_empty() { return [] }
  var holders: List<Int?> = List.filled(vertex_count, none)
  for number, grip in grips {
    for vertex in grip.vertices { holders[vertex] = number }
  }

  var mounts = List.filled(grips.size, Mount {})
  for at, element in elements {
    [a, b, c] = element.corners
    if holders[a] is some(number) and holders[b] == number and holders[c] == number {
      mounts[number].inside.push(at)
    }
  }

  mounts
}

// The vertices that the network doesn't move.
fn fixed_vertices(pins: [Int], grips: [Grip]) -> List<Int> {
  pins + grips.flat_map(grip => grip.vertices)
}

// Where a shape has each pin, and then each grip's pivot.
fn Body.handles_in(self, shape: [Point]) -> List<Point> {
  @pins.map(pin => shape[pin]) + @grips.map(grip => Placement.of(grip, @rest, shape).pivot)
}

// The targets in the same order.
fn handle_targets(targets: [Point], grip_targets: [GripTarget]) -> List<Point> {
  targets + grip_targets.map(target => target.pivot)
}

fn Body.with_grips_at(self, take positions: List<Point>, placements: [Placement]) -> List<Point> {
  for number, grip in @grips {
    turn = placements[number].turn()
    for vertex in grip.vertices {
      positions[vertex] = carried(@rest[vertex], grip.pivot, turn, placements[number].pivot)
    }
  }

  positions
}

fn Body.turn_held_triangles(self, edit rotations: [Rotation], placements: [Placement]) {
  for number, mount in @mounts {
    turn = placements[number].turn()
    for at in mount.inside { rotations[at] = turn }
  }
}
