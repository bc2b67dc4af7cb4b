// Finds a piece's stiff zones, which are connected patches that are much stiffer than its softest
// triangle. There's a level of them for each power of 10, so one zone may lie inside another.
//
// A patch that's joined by vertices may be rigid, as a ring of three triangles is, or may swing at
// each of them. So it's a zone, and so is each part of it that's joined by edges.

import math
import ./element { Element, Triangle }
import ./pieces

pub data Zone {
  triangles: List<Int>,
  // The zone's total weight, and what that would be if it were as soft as the softest triangle.
  weight: F64,
  soft_weight: F64,
}

// Returns the whole patches and then their hinged parts, each heaviest first.
pub fn find(vertex_count: Size, elements: [Element], fixed: [Int] = []) -> List<Zone> {
  // A vertex that's pinned or held passes no force on. If it joined two limbs into a zone, each
  // would turn with the other. So a fixed corner gets a joint that only its own triangle has.
  anchors = Set.of(fixed)
  var joints = elements.map(element => element.corners)
  for at, edit corners in joints {
    for edit corner in corners {
      if anchors.has(corner) { corner = vertex_count + at }
    }
  }

  wholes = joined_by(vertex_count + elements.size, joints, elements)
  if wholes.is_empty() { return [] }

  var edges = Map<(Int, Int), Int>()
  sides: List<Triangle> = elements.map(element => {
    [a, b, c] = element.corners
    [edge_number(edit edges, a, b), edge_number(edit edges, b, c), edge_number(edit edges, c, a)]
  })

  known = Set.of(wholes.map(zone => zone.triangles))
  wholes + joined_by(edges.size, sides, elements).filter(zone => not known.has(zone.triangles))
}

fn edge_number(edit edges: Map<(Int, Int), Int>, a: Int, b: Int) -> Int {
  edges.get_or_insert((min(a, b), max(a, b)), edges.size)
}

// Each element has three joints, and stiff ones that share a joint are in the same zone.
fn joined_by(joint_count: Size, joints: [Triangle], elements: [Element]) -> List<Zone> {
  softest = elements.min_by(element => element.stiffness)?.stiffness else return []
  levels = elements.map(element => (element.stiffness / softest).log10().floor())
  var distinct = levels.filter(level => level >= 1.0).sorted_by(level => level)
  distinct.dedup()

  var zones = List<Zone>()
  for level in distinct {
    stiff = List.filled_by(elements.size, at => at).filter(at => levels[at] >= level)
    for patch in pieces.split(joint_count, stiff.map(at => joints[at]), []).pieces {
      triangles = patch.triangles.map(at => stiff[at])

      // A patch that's stiffer throughout is found at its own level.
      if not triangles.any(at => levels[at] == level) { continue }
      weight = math.sum_of(triangles, at => elements[at].weight())
      soft_weight = softest * math.sum_of(triangles, at => elements[at].area())
      zones.push(Zone { triangles, weight, soft_weight })
    }
  }

  zones.sorted_by(zone => -zone.weight)
}
