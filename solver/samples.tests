// Meshes and geometry for the tests.

import math { tau }
import random { Rng }
import vectors { vec2 }
import ./element { Element, Point, Triangle }
import ./grip { Grip, GripTarget }

pub data Sample { vertices: List<Point>, triangles: List<Triangle>, stiffness: List<F64> }

// The unit squares between two opposite corners.
pub data Block { low: (Int, Int), high: (Int, Int), stiffness: F64 = 1.0 }

// Blocks that touch share their vertices. A triangle's first corner is its square's lower left one.
// Vertices are numbered as they're met, after those in `numbered_first`.
pub fn blocks(all: [Block], numbered_first: [(Int, Int)] = []) -> Sample {
  var numbers = Map<(Int, Int), Int>(), triangles = List<Triangle>(), stiffness = List<F64>()
  for number, corner in numbered_first { numbers[corner] = number }
  for block in all {
    for x in block.low.0..block.high.0 {
      for y in block.low.1..block.high.1 {
        corners = [(x, y), (x + 1, y), (x + 1, y + 1), (x, y + 1)].map(
          corner => copy numbers.get_or_insert(corner, numbers.size)
        )
        triangles.push([corners[0], corners[1], corners[2]])
        triangles.push([corners[0], corners[2], corners[3]])
        stiffness.grow_by(2, block.stiffness)
      }
    }
  }

  Sample { vertices: numbers.keys().map(((x, y)) => vec2(F64(x), F64(y))), triangles, stiffness }
}

// A bar of unit squares. The vertex at (x, y) has the number x * (height + 1) + y.
pub fn bar(length: Size, height: Size) -> Sample {
  rows = height + 1
  corners = List.filled_by((length + 1) * rows, at => (at / rows, at % rows))
  blocks([Block { low: (0, 0), high: (length, height) }], numbered_first: corners)
}

// A small bar with obtuse triangles, both windings, and stiffnesses from 0.1 to 100.
pub fn ragged_bar(edit rng: Rng) -> Sample {
  var sample = bar(1 + rng.below(5), 1 + rng.below(3))
  for edit vertex in sample.vertices { vertex += vec2(rng.float(), rng.float()) * 0.45 }
  for edit triangle in sample.triangles { rng.shuffle(edit triangle) }
  for edit stiffness in sample.stiffness { stiffness = 10.0.pow(3.0 * rng.float() - 1.0) }
  sample
}

pub data Bone { length: Size, stiffness: F64, is_hinged: Bool = false }

// Bones of unit squares in a row, from the vertices 0 and 1 at (0, 0) and (0, 1). Each ends in a
// square of stiffness 1. A hinged bone lies on top of that square, and meets the last by a corner.
pub fn limb(bones: [Bone]) -> Sample {
  var all = List<Block>(), x = 0, y = 0
  for bone in bones {
    if bone.is_hinged and x > 0 { (x, y) = (x - 1, y + 1) }
    end = x + bone.length
    all.push(Block { low: (x, y), high: (end, y + 1), stiffness: bone.stiffness })
    all.push(Block { low: (end, y), high: (end + 1, y + 1) })
    x = end + 1
  }

  blocks(all, numbered_first: [(0, 0), (0, 1)])
}

pub fn Sample.vertex_at(self, x: Int, y: Int) -> Int {
  @vertices.find(vec2(F64(x), F64(y))) else panic("the sample has that vertex")
}

pub fn Sample.elements(self) -> List<Element> {
  List.filled_by(@triangles.size, at => Element.new(@vertices, @triangles[at], @stiffness[at]))
}

// From two to four different vertices.
pub fn Sample.random_pins(self, edit rng: Rng) -> List<Int> {
  rng.sample(List.filled_by(@vertices.size, at => at), 2 + rng.below(3))
}

// Targets that are far enough from the pins to fold the mesh over.
pub fn Sample.random_targets(self, pins: [Int], edit rng: Rng) -> List<Point> {
  pins.map(pin => @vertices[pin] + vec2(rng.normal(), rng.normal()) * 2.0)
}

// Two or three handles, of which at least one is a grip. A grip holds two or three vertices from
// anywhere, and has its pivot near the first.
pub fn Sample.random_handles(self, edit rng: Rng) -> (List<Int>, List<Grip>) {
  var spare = List.filled_by(@vertices.size, at => at), pins = List<Int>(), grips = List<Grip>()
  rng.shuffle(edit spare)
  for _ in 0..2 + rng.below(2) {
    if grips.is_empty() or (spare.size >= 3 and rng.chance(0.6)) {
      vertices = spare.split_off(spare.size - 2 - rng.below(2))
      grips.push(Grip {
        pivot: @vertices[vertices[0]] + vec2(rng.normal(), rng.normal()),
        vertices,
      })
    } else if spare.pop() is some(pin) {
      pins.push(pin)
    }
  }

  (pins, grips)
}

// It's as likely to be set as free.
pub fn random_grip_target(grip: Grip, edit rng: Rng) -> GripTarget {
  GripTarget {
    pivot: grip.pivot + vec2(rng.normal(), rng.normal()),
    angle: if rng.chance(0.5) { 2.0 * rng.normal() } else { none },
  }
}

// The turn that `rotate` takes. The tests don't use `element.rotation_by`, since they check it.
pub fn turn_by(angle: F64) -> Point { vec2(angle.cos(), angle.sin()) }

pub fn random_turn(edit rng: Rng) -> Point { turn_by(tau * rng.float()) }

// The greatest distance between two matching points.
pub fn distance(a: [Point], b: [Point]) -> F64 {
  require a.size == b.size, a.all(point => point.is_finite()), b.all(point => point.is_finite())

  List.filled_by(a.size, at => (a[at] - b[at]).length()).max_by(length => length) else 0.0
}
