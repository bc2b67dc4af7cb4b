// Finds a piece's stiff zones, which are connected patches that are much stiffer than its softest
// triangle. There's a level of them for each power of 10, so one zone may lie inside another.

import math
import ./element { Element }
import ./pieces

pub data Zone {
  triangles: List<Int>,
  // The zone's total weight, and what that would be if it were as soft as the softest triangle.
  weight: F64,
  soft_weight: F64,
}

// Returns the zones, heaviest first.
pub fn find(vertex_count: Size, elements: [Element]) -> List<Zone> {
  softest = elements.min_by(element => element.stiffness)?.stiffness else return []
  levels = elements.map(element => (element.stiffness / softest).log10().floor())
  var distinct = levels.filter(level => level >= 1.0).sorted_by(level => level)
  distinct.dedup()

  var zones = List<Zone>()
  for level in distinct {
    stiff = List.filled_by(elements.size, at => at).filter(at => levels[at] >= level)
    for patch in pieces.split(vertex_count, stiff.map(at => elements[at].corners), []).pieces {
      triangles = patch.triangles.map(at => stiff[at])

      // A patch that's stiffer throughout is found at its own level.
      if not triangles.any(at => levels[at] == level) { continue }
      weight = math.sum_of(triangles, at => elements[at].weight())
      soft_weight = softest * math.sum_of(triangles, at => elements[at].area())
      zones.push(Zone { triangles, weight, soft_weight })
    }
  }

  zones.sorted_by(zone => -zone.weight)
}
