// Poses a flat triangle mesh from a few dragged pins, keeping each part as rigid as it can.
//
// Set a mesh up once with `Rig.new`, and call `pose` each time that its pins move. For a mesh
// with grips, use a `GripRig` in the same way.

pub module

part grips, in_betweens, rules, grip_rules, in_between_rules, proofs/puppet

import math { pi }
import vectors { vec2 }
import ./solver/bending { Body, Descent }
import ./solver/blend
import ./solver/element { Element }
import ./solver/grip { Placement }
import ./solver/pieces { Partition, Piece, Place }

// A `vectors.Vec2<F64>`, in any unit. The y axis may point up or down.
pub type Point = element.Point

// The numbers of a triangle's three vertices, counting from 0, in either winding.
pub type Triangle = element.Triangle

pub fn point(x: F64, y: F64) -> Point { vec2(x, y) }

// Each number is that of the vertex or triangle which the case's message names.
pub type SetupError =
  | wrong_stiffness_count
  | vertex_not_finite(Int)
  | unknown_corner(Int)
  | bad_stiffness(Int)
  | flat_triangle(Int)
  | triangle_out_of_range(Int)
  | unknown_pin(Int)
  | repeated_pin(Int)
  | too_stiff(Int)
  | unsolvable_piece(Int)

SetupError is Shown {
  fn text(self) -> Text {
    match self {
      :wrong_stiffness_count => "there has to be one stiffness for each triangle"
      :vertex_not_finite(vertex) => "vertex {vertex} isn't finite"
      :unknown_corner(triangle) => "triangle {triangle} uses a vertex that isn't in the mesh"
      :bad_stiffness(triangle) => "the stiffness of triangle {triangle} has to be finite and over 0"
      :flat_triangle(triangle) => "the corners of triangle {triangle} are in a line, or nearly"
      :triangle_out_of_range(triangle) =>
        "triangle {triangle} is too large or small for an F64, by itself or times its stiffness"
      :unknown_pin(vertex) => "vertex {vertex} is pinned, but isn't in the mesh"
      :repeated_pin(vertex) => "vertex {vertex} is pinned twice"
      :too_stiff(triangle) =>
        "triangle {triangle} is over 1e12 times as stiff as another in a piece that bends"
      :unsolvable_piece(vertex) => "the piece with vertex {vertex} can't be solved within an F64"
    }
  }
}

// A mesh with its pins, ready to pose. Posing never changes it.
pub type Rig {
  pub readonly vertices: List<Point>,
  pub readonly triangles: List<Triangle>,
  pub readonly pins: List<Int>,
  // Only the rig inside a GripRig has any.
  grips: List<Grip>,
  elements: List<Element>,
  partition: Partition,
  // By piece. Only a piece with several handles can bend, so only those have one.
  bodies: List<Body?>,
}
  claim are_distinct_vertices(@pins, @vertices.size)
  claim @elements.map(each => each.corners) == @triangles
  claim every each in @elements { each.rests_on(@vertices) }
  claim @partition.covers(@vertices.size) and @partition.follows(@triangles)
  claim @partition.lists_vertices() and @partition.lists_triangles(@triangles)
  claim @partition.lists_pins(@pins)
  claim are_good_grips(@grips, @pins, @vertices.size)
  claim @partition.lists_grips(@grips) and @partition.keeps_whole(@grips)
  claim @bodies.size == @partition.pieces.size
  claim every number, piece in @partition.pieces {
    is_body_for(@bodies[number], piece, @partition.places, @vertices, @elements, @pins, @grips)
  }

// Checks a mesh, and does all the work that doesn't depend on where its pins will go.
//
// `stiffness` has a number over 0 for each triangle, and only their ratios matter. Those can be up
// to 1e12 within a piece that bends. `pins` has the numbers of the vertices that will be given
// targets.
pub fn Rig.new(vertices: [Point], triangles: [Triangle], stiffness: [F64], pins: [Int]) -> Rig
    fails SetupError {
  claim if succeeds { identical(result.vertices[..], vertices) }
  claim if succeeds { result.triangles == triangles and result.pins == pins }
  claim if succeeds { result.has_stiffness(stiffness) }

  // A bad mesh is always refused, and a refusal names something that's really wrong.
  claim if succeeds { is_good_mesh(vertices, triangles, stiffness) }
  claim if succeeds {
    every at in 0..triangles.size { not is_too_stiff(at, triangles, stiffness, pins) }
  }

  claim if fails problem { problem.is_true_of(vertices, triangles, stiffness, pins) }

  elements = checked_elements(vertices, triangles, stiffness, pins)
  partition = pieces.split(vertices.size, triangles, pins)
  bodies = bodies_for(partition, vertices, triangles, elements, stiffness, pins, grips: [])
  Rig { vertices, triangles, pins, grips: [], elements, partition, bodies }
}

fn checked_elements(
  vertices: [Point],
  triangles: [Triangle],
  stiffness: [F64],
  pins: [Int],
) -> List<Element> fails SetupError {
  claim if succeeds { is_good_mesh(vertices, triangles, stiffness) }
  claim if succeeds { are_distinct_vertices(pins, vertices.size) }
  claim if succeeds {
    result.size == triangles.size and every at, each in result {
      each.corners == triangles[at]
        and each.rests_on(vertices)
        and identical(each.stiffness, stiffness[at])
    }
  }

  claim if fails problem {
    problem is not :too_stiff(_) | :unsolvable_piece(_)
      and problem.is_true_of(vertices, triangles, stiffness, pins)
  }

  if stiffness.size != triangles.size { fail :wrong_stiffness_count }
  if first_not_finite(vertices) is some(vertex) { fail :vertex_not_finite(vertex) }
  check_pins(pins, vertices.size)

  var elements = List<Element>()
  for at, corners in triangles {
    elements.push(checked_element(vertices, at, corners, stiffness[at]))
  }

  elements
}

fn bodies_for(
  partition: Partition,
  vertices: [Point],
  triangles: [Triangle],
  elements: [Element],
  stiffness: [F64],
  pins: [Int],
  grips: [Grip],
) -> List<Body?> fails SetupError {
  proved require is_split_of(partition, vertices.size, triangles, pins, grips)
  proved require stiffness.size == triangles.size

  claim if succeeds {
    result.size == partition.pieces.size and every number, piece in partition.pieces {
      is_body_for(result[number], piece, partition.places, vertices, elements, pins, grips)
    }
  }

  claim if succeeds {
    every at in 0..triangles.size {
      not is_too_stiff_with_grips(at, triangles, stiffness, pins, grips)
    }
  }

  claim if fails problem {
    problem.is_true_with_grips(vertices, triangles, stiffness, pins, grips)
  }

  var bodies = List<Body?>()
  for number, piece in partition.pieces {
    proof handles_are_counted(partition, triangles, pins, grips, number)
    if piece.bends() and first_too_stiff(piece.triangles, stiffness) is some(at) {
      fail :too_stiff(at)
    }

    bodies.push(body_for(piece, partition.places, vertices, elements, pins, grips))
  }

  bodies
}

fn first_not_finite(points: [Point]) -> Int? { points.find_where(point => not point.is_finite()) }

fn check_pins(pins: [Int], vertex_count: Size) fails SetupError {
  claim succeeds == are_distinct_vertices(pins, vertex_count)
  claim if fails problem { problem.is_true_of_pins(pins, vertex_count) }

  var is_pinned = List.filled(vertex_count, false)
  for at, pin in pins {
    invariant every vertex in 0..vertex_count { is_pinned[vertex] == pins[..at].has(vertex) }

    if not (0 <= pin < vertex_count) { fail :unknown_pin(pin) }

    // The vertex couldn't land on both of its targets.
    if is_pinned[pin] { fail :repeated_pin(pin) }
    is_pinned[pin] = true
  }
}

fn checked_element(vertices: [Point], number: Int, corners: Triangle, stiffness: F64) -> Element
    fails SetupError {
  claim if succeeds { is_good_triangle(vertices, corners, stiffness) }
  claim if fails problem {
    problem.is_true_of_triangle(number, vertices, corners, stiffness)
  }

  if not corners.all(corner => 0 <= corner < vertices.size) { fail :unknown_corner(number) }

  // Without stiffness or area, a triangle would have no say in where its corners go.
  if not (stiffness > 0.0 and stiffness.is_finite()) { fail :bad_stiffness(number) }
  measured = Element.new(vertices, corners, stiffness)
  if measured.is_beyond_measuring() or not measured.weight().is_finite() {
    fail :triangle_out_of_range(number)
  }

  if measured.is_flat() { fail :flat_triangle(number) }
  if measured.weight() < F64.smallest_normal() { fail :triangle_out_of_range(number) }
  measured
}

// Past this ratio, the rounding errors in a stiff zone start to outweigh the soft triangles around
// it, and its pose would be wrong.
fn first_too_stiff(triangles: [Int], stiffness: [F64]) -> Int? {
  claim if result is some(at) {
    triangles.has(at) and any other in triangles { stiffness[at] > 1e12 * stiffness[other] }
  } else {
    every at in triangles {
      every other in triangles { not (stiffness[at] > 1e12 * stiffness[other]) }
    }
  }

  limit = try triangles.map(at => 1e12 * stiffness[at]).min_by(each => each)
  triangles.first_where(at => stiffness[at] > limit)
}

// A body numbers its vertices by their places in the piece.
fn body_for(
  piece: Piece,
  places: [Place],
  vertices: [Point],
  elements: [Element],
  pins: [Int],
  grips: [Grip],
) -> Body? fails SetupError {
  proved require has_handles_apart(piece, places, pins, grips)

  claim if succeeds {
    is_body_for(result, piece, places, vertices, elements, pins, grips)
  }

  claim if fails problem {
    piece.bends() and problem is :unsolvable_piece(vertex) and piece.vertices.has(vertex)
  }

  if not piece.bends() { return none }
  rest = piece.vertices.map(vertex => vertices[vertex])
  own_elements = piece.triangles.map(at => {
    [a, b, c] = elements[at].corners
    Element { ..elements[at], corners: [places[a].index, places[b].index, places[c].index] }
  })

  own_pins = piece.pins.map(at => places[pins[at]].index)
  own_grips = piece.grips.map(at => {
    Grip { ..grips[at], vertices: grips[at].vertices.map(vertex => places[vertex].index) }
  })

  body =
    Body.new(rest, own_elements, own_pins, own_grips) else fail :unsolvable_piece(piece.vertices[0])
  body
}

pub type Iterations = Int where it >= 1
pub type Tolerance = F64 where it >= 0.0

pub data Options {
  max_iterations: Iterations = 1000,
  // A piece has settled when no triangle still wants to turn by more than this fraction of the
  // piece's mean strain (counting at most 0.1), or when rounding hides any further gain. It also
  // has to be at a low point, and not just balanced.
  tolerance: Tolerance = 1e-4,
}

pub data Pose {
  // These have the same numbers as in the mesh, so its triangle list applies to them.
  vertices: List<Point>,
  // For each triangle, its distance from being rigid. A 10% stretch in one direction gives 0.1.
  strain: List<F64>,
  // The numbers of the triangles that have turned over, in rising order.
  flipped: List<Int>,
  // The sum of stiffness × rest area × strain² over the pieces that bend, after each iteration.
  // An in-between has just its own.
  energies: List<F64>,
  // False if the iterations ran out first, and for an in-between. The pins are on their targets
  // either way.
  is_settled: Bool,
}

// A number is a position in the list that was passed.
pub type PoseError =
  | wrong_target_count
  | target_not_finite(Int)
  | wrong_start_count
  | start_not_finite(Int)
  | overflow

PoseError is Shown {
  fn text(self) -> Text {
    match self {
      :wrong_target_count => "there has to be one target for each pin"
      :target_not_finite(at) => "target {at} isn't finite"
      :wrong_start_count => "the start has to have one position for each vertex"
      :start_not_finite(vertex) => "the start of vertex {vertex} isn't finite"
      :overflow => "the pose has a position, strain or energy that's too large for an F64"
    }
  }
}

// Moves each pin to the target at the same position in its list, and the rest of the mesh with
// them. The same targets always give the same pose.
pub fn Rig.pose(self, targets: [Point], options: Options = Options {}) -> Pose fails PoseError {
  claim if succeeds {
    @keeps_the_rules(targets, result) and stops_in_time(result, options)
  }

  claim if fails problem { @is_wrong_with(problem, none, targets) }

  @solve(none, targets, [], options).0
}

// Like `pose`, but carries on from the vertices of an earlier pose, even one with other pins. Use
// it during a drag, so that a limb keeps bending the same way, and work left over from one frame is
// finished in the next. A straight limb that's pushed inward bends to the side that `start` leans
// to.
pub fn Rig.pose_from(self, start: [Point], targets: [Point], options: Options = Options {}) -> Pose
    fails PoseError {
  claim if succeeds {
    @keeps_the_rules(targets, result) and stops_in_time(result, options)
  }

  claim if succeeds {
    start.size == @vertices.size and every each in start { each.is_finite() }
  }

  claim if fails problem { @is_wrong_with(problem, start, targets) }

  @check_start(start)
  @solve(start, targets, [], options).0
}

fn Rig.check_start(self, start: [Point]) fails PoseError {
  if start.size != @vertices.size { fail :wrong_start_count }
  if first_not_finite(start) is some(vertex) { fail :start_not_finite(vertex) }
}

// Returns the pose, and each grip's angle in it.
fn Rig.solve(
  self,
  start: [Point]?,
  targets: [Point],
  grip_targets: [GripTarget],
  options: Options,
) -> (Pose, List<F64>) fails PoseError {
  require grip_targets.size == @grips.size

  claim if succeeds {
    @keeps_the_shared_rules(targets, result.0) and stops_in_time(result.0, options)
  }

  claim if succeeds {
    @keeps_the_grip_rules(grip_targets, result.1, result.0.vertices)
  }

  claim if fails problem { @is_wrong_with(problem, none, targets) }

  if targets.size != @pins.size { fail :wrong_target_count }
  if first_not_finite(targets) is some(at) { fail :target_not_finite(at) }

  var descents =
    List.filled_by(@bodies.size, piece => @begin(piece, start, targets, grip_targets, options))
  energies = bending.descend(@bodies, edit descents, options.max_iterations)
  prove @have_true_pins_and_energies(targets, descents) and @have_grips_on(grip_targets, descents)
  placements = @place_grips(grip_targets, descents)
  vertices = @place_vertices(targets, placements, descents)
  proof grips_hold(self, targets, grip_targets, descents, placements, vertices)
  proof energies_agree(self, targets, descents, vertices, descents.size)
  strain = @elements.map(each => each.strain(vertices))
  angles = placements.map(placement => placement.angle)
  if first_not_finite(vertices) is not none or not all_finite(angles) { fail :overflow }
  if not all_finite(strain) or not all_finite(energies) { fail :overflow }

  flipped = @flipped_in(vertices)
  pose = Pose { vertices, strain, flipped, energies, is_settled: bending.are_settled(descents) }
  (pose, angles)
}

fn all_finite(numbers: [F64]) -> Bool { numbers.all(number => number.is_finite()) }

// Runs a piece's first iteration, if it's one that bends.
fn Rig.begin(
  self,
  piece: Int,
  start: [Point]?,
  targets: [Point],
  grip_targets: [GripTarget],
  options: Options,
) -> Descent? {
  require 0 <= piece < @bodies.size, targets.size == @pins.size, grip_targets.size == @grips.size

  claim @has_true_pins_and_energy(piece, targets, result)
    and @has_grips_on(piece, grip_targets, result)

  body = try @bodies[piece]
  own_targets = @partition.pieces[piece].pins.map(at => targets[at])
  own_grip_targets = @partition.pieces[piece].grips.map(at => grip_targets[at])
  shape = if start is some(earlier) {
    @partition.pieces[piece].vertices.map(vertex => earlier[vertex])
  } else {
    body.rest
  }

  fitted = body.rigid_fit(shape, own_targets, own_grip_targets)
  Descent.new(body, fitted, own_targets, options.tolerance, own_grip_targets)
}

fn Rig.place_vertices(
  self,
  targets: [Point],
  placements: [Placement],
  descents: [Descent?],
) -> List<Point> {
  require targets.size == @pins.size

  claim result.size == @vertices.size
  claim @pins_land(targets, result)
  claim @pieces_without_handles_stay(result)
  claim @lone_pins_carry(targets, result)
  claim @lone_grips_carry(placements, result)
  claim if @have_true_pins_and_energies(targets, descents) {
    @takes_positions_from(descents, result)
  }

  var placed =
    List.filled_by(@vertices.size, vertex => @place(vertex, targets, placements, descents))

  prove every vertex, rest in @vertices {
    every at, pin in @pins {
      if @is_only_pin_for(at, vertex) and @has_no_grip(vertex) {
        identical(placed[vertex], rest + (targets[at] - @vertices[pin]))
      }
    }
  } by {
    handles_are_listed(self, vertex)
  }

  // Adding a lone pin's movement to its position can round to just beside its target.
  for at, pin in @pins { placed[pin] = targets[at] }
  placed
}

fn Rig.place(
  self,
  vertex: Int,
  targets: [Point],
  placements: [Placement],
  descents: [Descent?],
) -> Point {
  place = @partition.places[vertex]
  piece = @partition.pieces[place.piece]
  match (piece.pins[..], piece.grips[..]) {
    ([], []) => @vertices[vertex]
    ([only], []) => @vertices[vertex] + (targets[only] - @vertices[@pins[only]])
    ([], [only]) => placements[only].carry(@grips[only], @vertices[vertex])
    else => {
      descent = descents[place.piece] else panic("a piece with several handles has a body")
      descent.positions()[place.index]
    }
  }
}

fn Rig.flipped_in(self, vertices: [Point]) -> List<Int> {
  claim every at, each in @elements { result.has(at) == each.is_flipped(vertices) }
  claim every at in result { 0 <= at < @elements.size }
  claim every slot in 1..result.size { result[slot - 1] < result[slot] }

  var flipped = List<Int>()
  for at, each in @elements {
    invariant every done in flipped { 0 <= done < at }

    if each.is_flipped(vertices) { flipped.push(at) }
  }

  flipped
}
