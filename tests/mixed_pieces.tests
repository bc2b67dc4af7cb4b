// Meshes whose pieces have their vertices, triangles and pins mixed together in the lists.

import puppet { Options, Point, Pose, Triangle, point }
import random { Rng }
import ../solver/samples { Sample, distance }
import ../solver/textbook
import ./helpers { expect_true_report, rig_of }

// A mesh in the middle of a drag.
data Drag { mesh: Sample, pins: List<Int>, targets: List<Point>, start: List<Point> }

fn random_drag(edit rng: Rng, pin_count: Size) -> Drag {
  mesh = samples.ragged_bar(edit rng)
  pins = rng.sample(List.filled_by(mesh.vertices.size, at => at), pin_count)
  start = mesh.vertices.map(vertex => vertex + point(rng.normal(), rng.normal()))
  Drag { targets: mesh.random_targets(pins, edit rng), mesh, pins, start }
}

fn Drag.pose(self, is_from_start: Bool, options: Options) -> Pose {
  rig = rig_of(@mesh, @pins)
  if is_from_start { rig.pose_from(@start, @targets, options) } else { rig.pose(@targets, options) }
}

// Shares out the positions of one list at random, among several lists of these sizes.
fn deal(edit rng: Rng, sizes: [Int], keeps_order: Bool) -> List<List<Int>> {
  var deck = List.filled_by(sizes.sum(), at => at)
  rng.shuffle(edit deck)
  sizes.map(size => {
    hand = deck.split_off(deck.size - size)
    if keeps_order { hand.sorted() } else { hand }
  })
}

// Several drags made into one, with the numbers that each one's vertices and triangles got.
data Mixture { whole: Drag, vertices: List<List<Int>>, triangles: List<List<Int>> }

fn mix(edit rng: Rng, parts: [Drag], keeps_order: Bool) -> Mixture {
  vertices = deal(edit rng, parts.map(part => part.start.size), keeps_order)
  triangles = deal(edit rng, parts.map(part => part.mesh.triangles.size), keeps_order)
  pins = deal(edit rng, parts.map(part => part.pins.size), keeps_order)
  corners: List<List<Triangle>> = List.filled_by(parts.size, at => {
    parts[at].mesh.triangles.map(([a, b, c]) => [vertices[at][a], vertices[at][b], vertices[at][c]])
  })

  pinned = List.filled_by(parts.size, at => parts[at].pins.map(pin => vertices[at][pin]))
  whole = Drag {
    mesh: Sample {
      vertices: merge(parts.map(part => part.mesh.vertices), vertices),
      triangles: merge(corners, triangles),
      stiffness: merge(parts.map(part => part.mesh.stiffness), triangles),
    },
    pins: merge(pinned, pins),
    targets: merge(parts.map(part => part.targets), pins),
    start: merge(parts.map(part => part.start), vertices),
  }

  Mixture { whole, vertices, triangles }
}

// Puts each list's items at the positions that it was dealt.
fn merge<T: Copy + Owned>(lists: [List<T>], positions: [List<Int>]) -> List<T> {
  var merged = lists.flat_map(list => list)
  for number, list in lists {
    for at, item in list { merged[positions[number][at]] = item }
  }

  merged
}

// Each piece keeps its own order here, so even its rounding has to be the same.
test "a piece is posed exactly as if it were alone, however the lists mix it with others" (
  seed: u32,
) {
  var rng = random.new(seed)
  is_from_start = each(false, true)
  options = Options { max_iterations: 1 + rng.below(30) }
  var pin_counts: List<Size> = [0, 1, 2, 3, rng.below(5)]
  rng.shuffle(edit pin_counts)
  parts = pin_counts.map(count => random_drag(edit rng, count))
  mixture = mix(edit rng, parts, keeps_order: true)

  together = mixture.whole.pose(is_from_start, options)
  alone = parts.map(part => part.pose(is_from_start, options))
  expect together.vertices == merge(alone.map(pose => pose.vertices), mixture.vertices)
  expect together.strain == merge(alone.map(pose => pose.strain), mixture.triangles)
  expect together.is_settled == alone.all(pose => pose.is_settled)
  expect_true_report(mixture.whole.mesh, together)

  // A piece that has settled goes on counting, with its last energy.
  expect together.energies.size == alone.map(pose => pose.energies.size).max()
  for at, energy in together.energies {
    var total = 0.0
    for pose in alone { total += pose.energies[min(at, pose.energies.size - 1)] }
    expect (energy - total).abs() <= 1e-14 * total
  }
}

test "in any order of the lists, a drag's first iteration is the textbook's" (seed: u32) {
  var rng = random.new(seed)
  parts = List.filled_by(3, _ => random_drag(edit rng, 2 + rng.below(3)))
  var drag = mix(edit rng, parts, keeps_order: false).whole

  // With its pins already on their targets, the start doesn't have to be turned to fit them.
  for at, pin in drag.pins { drag.start[pin] = drag.targets[at] }
  posed = drag.pose(is_from_start: true, Options { max_iterations: 1 }).vertices
  expect distance(posed, textbook.iterate(drag.mesh, drag.pins, drag.targets, drag.start)) < 1e-9
}
