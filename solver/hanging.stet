// Finds the parts of a piece that hang from the rest by one vertex, and have no fixed vertex but
// that one. A vertex is fixed if it's pinned or a grip holds it. Nothing strains such a part, and
// nothing resists its turning.

import graph { Graph }
import ./element { Element, Triangle }
import ./pieces

// Returns each part's triangles. A part that hangs from another hanging one is listed by itself.
pub fn find(vertex_count: Size, elements: [Element], fixed: [Int]) -> List<List<Int>> {
  // One more node leads to every fixed vertex. A vertex hangs if every way to it from there passes
  // through some other vertex, and the last of those is its hinge.
  ground = vertex_count
  var links = List<(Int, Int)>()
  for vertex in fixed { links.push((ground, vertex)) }
  for element in elements {
    [a, b, c] = element.corners
    links.extend([(a, b), (a, c), (b, a), (b, c), (c, a), (c, b)])
  }

  ways = Graph.from_edges(vertex_count + 1, links) else panic("a piece fits in a graph")
  hinges = ways.dominators(ground)

  // Without their hinges, the hanging triangles fall apart into the parts.
  var numbers = List<Int>(), unhinged = List<Triangle>()
  for at, element in elements {
    if element.corners.all(corner => hinges.immediate_dominator(corner) == ground) { continue }
    [a, b, c] = element.corners
    numbers.push(at)
    unhinged.push(
      if hinges.dominates(a, b) {
        [b, c, c]
      } else if hinges.dominates(b, a) {
        [a, c, c]
      } else if hinges.dominates(c, a) {
        [a, b, b]
      } else {
        [a, b, c]
      }
    )
  }

  if numbers.is_empty() { return [] }
  pieces.split(vertex_count, unhinged, []).pieces
    .filter(part => not part.triangles.is_empty())
    .map(part => part.triangles.map(at => numbers[at]))
}
