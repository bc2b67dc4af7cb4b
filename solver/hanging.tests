import random
import vectors { vec2 }

fn parts_of(triangles: [Triangle], fixed: [Int]) -> List<List<Int>> {
  rest = List.filled(1 + (triangles.flat_map(each => copy each[..]).max() else 0), vec2(0.0, 0.0))
  find(rest.size, triangles.map(corners => Element.new(rest, corners, 1.0)), fixed).sorted()
}

test "a chain of hinges hangs from its last fixed vertex, one link at a time" {
  chain = [[0, 1, 2], [2, 3, 4], [3, 4, 5], [5, 6, 7]]
  expect parts_of(chain, [0, 7]).is_empty()
  expect parts_of(chain, [0, 3]) == [[3]]
  expect parts_of(chain, [0, each(1, 2)]) == [[1, 2], [3]]
}

// The vertices that are cut off from every fixed one if this one is taken away.
fn cut_off_by(hinge: Int, triangles: [Triangle], fixed: [Int]) -> Set<Int> {
  var reached = Set.of(fixed.filter(vertex => vertex != hinge))
  for _ in triangles {
    for triangle in triangles {
      if triangle.any(corner => reached.has(corner)) {
        reached.extend(triangle.filter(corner => corner != hinge))
      }
    }
  }

  Set.of(triangles.flat_map(each => each.filter(at => at != hinge and not reached.has(at))))
}

test "a triangle hangs if taking one vertex away cuts it off from every fixed one" (seed: u32) {
  var rng = random.new(seed), triangles: List<Triangle> = [[0, 1, 2]], count = 3
  for _ in 0..rng.below(10) {
    var corners = rng.sample(List.filled_by(count, at => at), 1 + rng.below(3))
    while corners.size < 3 {
      corners.push(count)
      count += 1
    }

    rng.shuffle(edit corners)
    triangles.push([corners[0], corners[1], corners[2]])
  }

  vertices = List.filled_by(count, at => at)
  fixed = rng.sample(vertices, 2 + rng.below(2))
  cut_off = vertices.map(hinge => cut_off_by(hinge, triangles, fixed))
  hinges = triangles.map(triangle => {
    vertices.filter(hinge => triangle.any(corner => cut_off[hinge].has(corner)))
  })

  parts = parts_of(triangles, fixed)
  for at, own in hinges { expect parts.count(part => part.has(at)) == min(own.size, 1) }

  // Two triangles are in one part if no vertex's loss would part them.
  for part in parts {
    for other in parts.flat_map(each => each) {
      (first, second) = (triangles[part[0]], triangles[other])
      are_parted = vertices.any(hinge => {
        second.any(corner => cut_off_by(hinge, triangles, first).has(corner))
      })

      expect part.has(other) == not are_parted
    }
  }
}
