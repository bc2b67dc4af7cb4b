import random
import ./samples { turn_by }

const rest: List<Point> = [vec2(1.0, 1.0), vec2(4.0, 2.0), vec2(0.0, 3.0)]

fn either_winding() -> Element { Element.new(rest, each([0, 1, 2], [0, 2, 1]), 2.0) }

fn scaled(x: F64, y: F64) -> List<Point> { rest.map(point => point.times(vec2(x, y))) }

test "a triangle at rest has no strain at all" {
  element = either_winding()
  expect element.strain(rest) == 0.0 and not element.is_flipped(rest)
  expect element.weight() == 7.0
}

test "turning and moving a triangle doesn't strain it" (degrees: i16) {
  turn = turn_by(F64(degrees).to_radians())
  posed = rest.map(point => point.rotate(turn) + vec2(5.0, -7.0))
  element = either_winding()
  expect (element.deformation(posed).best_rotation() - turn).length() < 1e-14
  expect element.strain(posed) < 1e-14 and not element.is_flipped(posed)
}

test "strain is how far the two stretches are from 1" {
  element = either_winding()
  expect element.strain(scaled(1.1, 1.0)).is_near(0.1, 1e-14)
  expect element.strain(scaled(1.3, 0.6)).is_near(0.5, 1e-14)
  expect element.strain(scaled(0.0, 0.0)).is_near(2.0.sqrt(), 1e-14)
}

test "a triangle that's crushed almost to a point has the strain of a point" {
  size = 10.0.powi(each(-170..-150))
  expect either_winding().strain(scaled(size, size)).is_near(2.0.sqrt(), 1e-14)
}

test "a vector of any size gives its direction's rotation" {
  size = 10.0.powi(each(-300..=300))
  expect (rotation_toward(vec2(-3.0, 4.0) * size) - vec2(-0.6, 0.8)).length() < 1e-15
  expect rotation_toward(vec2(size, 0.0)) == no_rotation
}

test rotation_toward {
  vec2(0.0, 0.0)            => no_rotation
  vec2(1.0, F64.nan())      => no_rotation
  vec2(1.0, F64.infinity()) => no_rotation
}

test "a mirror image is flipped and strained, and a squashed triangle is only strained" {
  element = either_winding()
  expect element.is_flipped(scaled(-1.0, 1.0)) and element.strain(scaled(-1.0, 1.0)) == 2.0
  expect not element.is_flipped(scaled(0.0, 1.0)) and element.strain(scaled(0.0, 1.0)) == 1.0
}

test "the gradients say how moving a corner deforms the triangle" {
  element = either_winding()
  corner = each(0..3)
  var posed = copy rest
  posed[element.corners[corner]].x += 1.0
  change = element.deformation(posed).minus(no_rotation)
  expect (vec2(change.x_axis.x, change.y_axis.x) - element.gradients()[corner]).length() < 1e-14
}

fn is_flat_at(height: F64) -> Bool {
  Element.new([vec2(0.0, 0.0), vec2(1.0, height), vec2(2.0, 0.0)], [0, 1, 2], 1.0).is_flat()
}

test is_flat_at {
  0.0   => true
  1e-16 => true
  1e-6  => false
  -1e-6 => false
}

test "a triangle that's squashed exactly onto a slanted line hasn't flipped" {
  // Three times each of these is exact, but the differences between them aren't.
  line = [0.6243200029477425, 2.0396331735374034, 9.907501188308188].map(x => vec2(x, 3.0 * x))
  expect not either_winding().is_flipped(line)
}

test "corners on any line haven't flipped, and just off it their side decides" (seed: u32) {
  var rng = random.new(seed)

  // These have 50 bits at most, so their products with a direction of 3 bits are exact.
  direction = vec2(F64(1 + rng.below(7)), F64(rng.below(15) - 7)) * 2.0.powi(each(-600, 0, 600))
  steps = List.filled_by(3, _ => F64(rng.below(1 << 50)) * 0.5.powi(45 + rng.below(10)))
  var posed = steps.map(step => direction * step)
  element = Element.new(rest, [0, 1, 2], 1.0)
  expect not element.is_flipped(posed)

  // The corners at rest run counterclockwise. This gives them twice the height that counts as flat,
  // when they're as far apart as they can be.
  side = each(1.0, -1.0)
  posed[2] += direction.perpendicular() * (side * 2e-10 * 32.0 * 32.0 / (steps[1] - steps[0]).abs())
  expect element.is_flipped(posed) == (side * (steps[1] - steps[0]) < 0.0)
}

// A triangle whose longest side runs from x to x + 1, and whose last corner is past that side.
fn is_flipped_by(height: F64, x: F64) -> Bool {
  posed = [vec2(x, 0.0), vec2(x + 1.0, 0.0), vec2(x + 0.5, -height)]
  Element.new(rest, [0, 1, 2], 1.0).is_flipped(posed)
}

test is_flipped_by {
  0.9e-10, 0.0 => false
  1.1e-10, 0.0 => true
  0.9e-4, -1e9 => false
  1.1e-4, -1e9 => true
}

test "strains that are worked out side by side are the same, at any count and size" (seed: u32) {
  var rng = random.new(seed), posed = List<Point>(), elements = List<Element>()
  for at in 0..each(0, 1, batch, 2 * batch + 3) {
    size = [1.0, 1.0, 0.0, 1e-160, 1e152, 1e300][rng.below(6)]
    posed.extend(rest.map(_ => vec2(rng.normal(), rng.normal()) * size))
    elements.push(Element {
      ..Element.new(rest, [0, 1, 2], 1.0),
      corners: [3 * at, 3 * at + 1, 3 * at + 2],
    })
  }

  plain = elements.map(element => element.deformation(posed).strain_squared())
  expect squared_strains(elements, posed) == plain
}
