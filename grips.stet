// Grips are handles that hold a patch of vertices, at a set angle or free to swivel.
//
// They have their own rig, pose and errors. A new field in Pose, or a new case in SetupError or
// PoseError, would stop a caller's pattern or match from compiling.

part of puppet

// A pivot, and the two or more vertices of one piece that it holds. The pivot is any point, placed
// as in the rest mesh.
pub type Grip = grip.Grip

// Where a grip's pivot is to go, and its angle, which is in radians from rest and turns the x axis
// toward the y axis. With an angle of none, the grip is free, and swivels to a low point.
pub type GripTarget = grip.GripTarget

// The first number is a grip's position in its list, and any second one is a vertex.
pub type GripError =
  | pivot_not_finite(Int)
  | too_few_vertices(Int)
  | unknown_vertex(Int, Int)
  | held_twice(Int, Int)
  | held_and_pinned(Int, Int)
  | several_pieces(Int)

GripError is Shown {
  fn text(self) -> Text {
    match self {
      :pivot_not_finite(at) => "the pivot of grip {at} isn't finite"
      :too_few_vertices(at) => "grip {at} holds fewer than two vertices"
      :unknown_vertex(at, vertex) => "grip {at} holds vertex {vertex}, which isn't in the mesh"
      :held_twice(at, vertex) => "grip {at} holds vertex {vertex}, which is already held"
      :held_and_pinned(at, vertex) => "grip {at} holds vertex {vertex}, which is pinned"
      :several_pieces(at) => "grip {at} holds vertices of different pieces"
    }
  }
}

// A mesh with its pins and grips, ready to pose. Posing never changes it.
pub type GripRig { rig: Rig }

pub fn GripRig.vertices(self) -> [Point] { @rig.vertices }

pub fn GripRig.triangles(self) -> [Triangle] { @rig.triangles }

pub fn GripRig.pins(self) -> [Int] { @rig.pins }

pub fn GripRig.grips(self) -> [Grip] { @rig.grips }

// Like `Rig.new`, for a mesh with any number of grips beside its pins.
pub fn GripRig.new(
  vertices: [Point],
  triangles: [Triangle],
  stiffness: [F64],
  pins: [Int],
  grips: [Grip],
) -> GripRig fails SetupError | GripError {
  claim if succeeds {
    identical(result.vertices(), vertices) and identical(result.grips(), grips)
  }

  claim if succeeds { result.triangles() == triangles and result.pins() == pins }
  claim if succeeds { result.has_stiffness(stiffness) }

  // A bad mesh or grip is always refused, and a refusal names something that's really wrong.
  claim if succeeds { is_good_mesh(vertices, triangles, stiffness) }
  claim if succeeds { are_good_grips(grips, pins, vertices.size) }
  claim if succeeds {
    every each in grips { is_on_one_piece(each, triangles) }
  }

  claim if succeeds {
    every at in 0..triangles.size {
      not is_too_stiff_with_grips(at, triangles, stiffness, pins, grips)
    }
  }

  claim if fails SetupError(problem) {
    problem.is_true_with_grips(vertices, triangles, stiffness, pins, grips)
  }

  claim if fails GripError(problem) { problem.is_true_of(grips, triangles, pins, vertices.size) }

  elements = checked_elements(vertices, triangles, stiffness, pins)
  check_grips(grips, pins, vertices.size)
  partition = pieces.split(vertices.size, triangles, pins, grips)
  if first_across_pieces(grips, partition.places) is some(at) { fail GripError.several_pieces(at) }
  bodies = bodies_for(partition, vertices, triangles, elements, stiffness, pins, grips)
  GripRig { rig: Rig { vertices, triangles, pins, grips, elements, partition, bodies } }
}

fn check_grips(grips: [Grip], pins: [Int], vertex_count: Size) fails GripError {
  claim if succeeds { are_good_grips(grips, pins, vertex_count) }
  claim if fails problem { problem.is_true_of_lists(grips, pins, vertex_count) }

  pinned = Set.of(pins)
  var is_held = List.filled(vertex_count, false)
  for at, each in grips {
    if not each.pivot.is_finite() { fail :pivot_not_finite(at) }
    if each.vertices.size < 2 { fail :too_few_vertices(at) }
    for slot, vertex in each.vertices {
      invariant are_distinct_vertices(each.vertices[..slot], vertex_count)
      invariant every done in each.vertices[..slot] {
        not pins.has(done) and not is_held_before(at, done, grips)
      }

      invariant every other in 0..vertex_count {
        is_held[other] == (is_held_before(at, other, grips) or each.vertices[..slot].has(other))
      }

      if not (0 <= vertex < vertex_count) { fail :unknown_vertex(at, vertex) }
      if pinned.has(vertex) { fail :held_and_pinned(at, vertex) }
      if is_held[vertex] { fail :held_twice(at, vertex) }
      is_held[vertex] = true
    }
  }
}

fn first_across_pieces(grips: [Grip], places: [Place]) -> Int? {
  grips.find_where(each => {
    each.vertices.any(vertex => places[vertex].piece != places[each.vertices[0]].piece)
  })
}

// The fields of a Pose, and each grip's angle.
pub data GripPose {
  vertices: List<Point>,
  strain: List<F64>,
  flipped: List<Int>,
  energies: List<F64>,
  is_settled: Bool,
  // A set angle is as it was given, and a free one is from −π to π. An in-between's isn't wrapped.
  angles: List<F64>,
}

// A number is a grip's position in its list.
pub type GripTargetError =
  | wrong_grip_target_count
  | grip_target_not_finite(Int)
  | angle_not_finite(Int)

GripTargetError is Shown {
  fn text(self) -> Text {
    match self {
      :wrong_grip_target_count => "there has to be one target for each grip"
      :grip_target_not_finite(at) => "the target of grip {at} isn't finite"
      :angle_not_finite(at) => "the angle of grip {at} isn't finite"
    }
  }
}

// Like `Rig.pose`, with a target for each grip too, in the same order as the grips.
pub fn GripRig.pose(
  self,
  targets: [Point],
  grip_targets: [GripTarget],
  options: Options = Options {},
) -> GripPose fails PoseError | GripTargetError {
  claim if succeeds { @keeps_the_rules(targets, grip_targets, options, result) }
  claim if fails PoseError(problem) { @is_wrong_with(problem, none, targets) }
  claim if fails GripTargetError(problem) { problem.is_true_of(grip_targets, @grips().size) }

  @solve(none, targets, grip_targets, options)
}

// Like `Rig.pose_from`, with a target for each grip too. A free grip carries on from the angle that
// its vertices have in `start`.
pub fn GripRig.pose_from(
  self,
  start: [Point],
  targets: [Point],
  grip_targets: [GripTarget],
  options: Options = Options {},
) -> GripPose fails PoseError | GripTargetError {
  claim if succeeds { @keeps_the_rules(targets, grip_targets, options, result) }
  claim if succeeds {
    start.size == @vertices().size and every each in start { each.is_finite() }
  }

  claim if fails PoseError(problem) { @is_wrong_with(problem, start, targets) }
  claim if fails GripTargetError(problem) { problem.is_true_of(grip_targets, @grips().size) }

  @rig.check_start(start)
  @solve(start, targets, grip_targets, options)
}

fn GripRig.solve(
  self,
  start: [Point]?,
  targets: [Point],
  grip_targets: [GripTarget],
  options: Options,
) -> GripPose fails PoseError | GripTargetError {
  claim if succeeds { @keeps_the_rules(targets, grip_targets, options, result) }
  claim if fails PoseError(problem) { @is_wrong_with(problem, none, targets) }
  claim if fails GripTargetError(problem) { problem.is_true_of(grip_targets, @grips().size) }

  check_grip_targets(grip_targets, @rig.grips.size)
  (pose, angles) = @rig.solve(start, targets, grip_targets, options)
  Pose { vertices, strain, flipped, energies, is_settled } = take pose
  GripPose { vertices, strain, flipped, energies, is_settled, angles }
}

fn check_grip_targets(grip_targets: [GripTarget], grip_count: Size) fails GripTargetError {
  claim if succeeds { are_good_targets(grip_targets, grip_count) }
  claim if fails problem { problem.is_true_of(grip_targets, grip_count) }

  if grip_targets.size != grip_count { fail :wrong_grip_target_count }
  for at, target in grip_targets {
    if not target.pivot.is_finite() { fail :grip_target_not_finite(at) }
    if target.angle is some(angle) and not angle.is_finite() { fail :angle_not_finite(at) }
  }
}

// Where each grip has ended up. One that's its piece's only handle had no search.
fn Rig.place_grips(self, grip_targets: [GripTarget], descents: [Descent?]) -> List<Placement> {
  require grip_targets.size == @grips.size, descents.size == @bodies.size

  claim result.size == @grips.size
  claim @takes_placements_from(grip_targets, descents, result, descents.size)

  var placements = grip_targets.map(target => Placement.at(target, free_angle: 0.0))
  for number, search in descents {
    descent = search else continue
    spec before = placements
    for slot, at in @partition.pieces[number].grips {
      invariant every other, each in @grips {
        @piece_of(each) == number or identical(placements[other], before[other])
      }

      invariant every done in 0..slot {
        done < descent.placements().size
          and identical(
            placements[@partition.pieces[number].grips[done]],
            descent.placements()[done],
          )
      }

      placements[at] = descent.placements()[slot]
    }
  }

  placements
}
