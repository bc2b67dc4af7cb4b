// The claims in grips.stet are written in terms of these definitions, and those in rules.stet.

part of puppet

pub spec fn GripRig.keeps_the_rules(
  self,
  targets: [Point],
  grip_targets: [GripTarget],
  options: Options,
  posed: GripPose,
) -> Bool {
  GripPose { vertices, strain, flipped, energies, is_settled, angles } = posed
  pose = Pose { vertices, strain, flipped, energies, is_settled }
  are_good_targets(grip_targets, @rig.grips.size)
    and @rig.keeps_the_shared_rules(targets, pose)
    and @rig.keeps_the_grip_rules(grip_targets, angles, vertices)
    and stops_in_time(pose, options)
}

spec fn Rig.keeps_the_grip_rules(
  self,
  grip_targets: [GripTarget],
  angles: [F64],
  posed: [Point],
) -> Bool {
  grip_targets.size == @grips.size
    and angles.size == @grips.size
    and posed.size == @vertices.size
    and (every at, target in grip_targets {
      if target.angle is some(given) {
        identical(angles[at], given)
      } else {
        -pi <= angles[at] <= pi
      }
    })
    and (every at, each in @grips {
      every vertex in each.vertices {
        identical(posed[vertex], fastened(@vertices[vertex], each, grip_targets[at], angles[at]))
      }
    })
    and every at, each in @grips {
      every vertex, rest in @vertices {
        if @is_only_handle_for(at, vertex) {
          identical(posed[vertex], fastened(rest, each, grip_targets[at], angles[at]))
            and (grip_targets[at].angle is not none or angles[at] == 0.0)
        }
      }
    }
}

// The target, plus the point's offset from the pivot, turned by the angle. The terms are grouped so
// that a grip which is at rest moves nothing, even by rounding.
spec fn fastened(rest: Point, holder: Grip, target: GripTarget, angle: F64) -> Point {
  turn = point(angle.cos_full_range(), angle.sin_full_range())
  rest + ((rest - holder.pivot).rotate(turn - point(1.0, 0.0)) + (target.pivot - holder.pivot))
}

spec fn Rig.is_only_handle_for(self, at: Int, vertex: Int) -> Bool {
  @has_no_pin(vertex)
    and every other, each in @grips { is_on_piece_of(vertex, @triangles, each) == (other == at) }
}

spec fn is_on_piece_of(vertex: Int, triangles: [Triangle], holder: Grip) -> Bool {
  holder.vertices.size > 0 and pieces.are_joined(triangles, holder.vertices[0], vertex)
}

pub spec fn GripRig.has_stiffness(self, stiffness: [F64]) -> Bool { @rig.has_stiffness(stiffness) }

// This leaves out that each has to be on one piece.
pub spec fn are_good_grips(grips: [Grip], pins: [Int], vertex_count: Int) -> Bool {
  grip.are_apart(pins, grips) and every each in grips {
    each.pivot.is_finite()
      and each.vertices.size >= 2
      and are_distinct_vertices(each.vertices, vertex_count)
  }
}

pub spec fn is_on_one_piece(holder: Grip, triangles: [Triangle]) -> Bool {
  every vertex in holder.vertices { is_on_piece_of(vertex, triangles, holder) }
}

pub spec fn GripError.is_true_of(
  self,
  grips: [Grip],
  triangles: [Triangle],
  pins: [Int],
  vertex_count: Int,
) -> Bool {
  match self {
    :several_pieces(at) => 0 <= at < grips.size and not is_on_one_piece(grips[at], triangles)
    else => @is_true_of_lists(grips, pins, vertex_count)
  }
}

spec fn GripError.is_true_of_lists(self, grips: [Grip], pins: [Int], vertex_count: Int) -> Bool {
  match self {
    :pivot_not_finite(at) => 0 <= at < grips.size and not grips[at].pivot.is_finite()
    :too_few_vertices(at) => 0 <= at < grips.size and grips[at].vertices.size < 2
    :unknown_vertex(at, vertex) =>
      is_held_by(at, vertex, grips) and not (0 <= vertex < vertex_count)
    :held_and_pinned(at, vertex) => is_held_by(at, vertex, grips) and pins.has(vertex)
    :held_twice(at, vertex) => is_held_by(at, vertex, grips)
      and (is_held_before(at, vertex, grips) or any slot, each in grips[at].vertices {
        each == vertex and grips[at].vertices[..slot].has(vertex)
      })
    :several_pieces(_) => false
  }
}

spec fn is_held_by(at: Int, vertex: Int, grips: [Grip]) -> Bool {
  0 <= at < grips.size and grips[at].vertices.has(vertex)
}

spec fn is_held_before(at: Int, vertex: Int, grips: [Grip]) -> Bool {
  any earlier in 0..at { is_held_by(earlier, vertex, grips) }
}

spec fn are_good_targets(grip_targets: [GripTarget], grip_count: Int) -> Bool {
  grip_targets.size == grip_count and every target in grip_targets {
    target.pivot.is_finite() and (target.angle is not some(angle) or angle.is_finite())
  }
}

pub spec fn GripTargetError.is_true_of(self, grip_targets: [GripTarget], grip_count: Int) -> Bool {
  match self {
    :wrong_grip_target_count => grip_targets.size != grip_count
    :grip_target_not_finite(at) =>
      0 <= at < grip_targets.size and not grip_targets[at].pivot.is_finite()
    :angle_not_finite(at) => 0 <= at < grip_targets.size
      and grip_targets[at].angle is some(angle)
      and not angle.is_finite()
  }
}

pub spec fn GripRig.is_wrong_with(
  self,
  problem: PoseError,
  start: [Point]?,
  targets: [Point],
) -> Bool {
  @rig.is_wrong_with(problem, start, targets)
}
