// The claims in in_betweens.stet are written in terms of these definitions, and the other rules'.

part of puppet

pub spec fn Rig.is_in_between(self, first: Pose, second: Pose, fraction: F64, pose: Pose) -> Bool {
  @keeps_the_in_between_rules(first.vertices, second.vertices, fraction, pose)
    and every at, vertex in pose.vertices {
      is_on_line(vertex, first.vertices[at], second.vertices[at], fraction)
    }
}

pub spec fn GripRig.is_in_between(
  self,
  first: GripPose,
  second: GripPose,
  fraction: F64,
  posed: GripPose,
) -> Bool {
  GripPose { vertices, strain, flipped, energies, is_settled, angles } = posed
  pose = Pose { vertices, strain, flipped, energies, is_settled }
  @rig.keeps_the_in_between_rules(first.vertices, second.vertices, fraction, pose)
    and @rig.are_good_angles(first.angles)
    and @rig.are_good_angles(second.angles)
    and angles.size == first.angles.size
    and (fraction != 0.0 or identical(angles, first.angles))
    and (fraction != 1.0 or identical(angles, second.angles))
    and (every at, angle in angles {
      blend.is_part_of_turn(angle, first.angles[at], second.angles[at], fraction)
    })
    and (every vertex, place in vertices {
      @rig.is_carried_while_turning(vertex, first.angles, second.angles)
        or is_on_line(place, first.vertices[vertex], second.vertices[vertex], fraction)
    })
}

// These hold with or without grips.
spec fn Rig.keeps_the_in_between_rules(
  self,
  first: [Point],
  second: [Point],
  fraction: F64,
  pose: Pose,
) -> Bool {
  0.0 <= fraction <= 1.0
    and @is_good_shape(first)
    and @is_good_shape(second)
    and @is_measured(pose)
    and (fraction != 0.0 or identical(pose.vertices[..], first))
    and (fraction != 1.0 or identical(pose.vertices[..], second))
}

spec fn Rig.is_measured(self, pose: Pose) -> Bool {
  @is_good_shape(pose.vertices)
    and @reports_truly(pose)
    and pose.energies.size == 1
    and not pose.is_settled
    and (every strain in pose.strain { strain.is_finite() })
    and pose.energies[0].is_finite()
}

spec fn Rig.is_good_shape(self, shape: [Point]) -> Bool {
  shape.size == @vertices.size and every vertex in shape { vertex.is_finite() }
}

spec fn Rig.are_good_angles(self, angles: [F64]) -> Bool {
  angles.size == @grips.size and every angle in angles { angle.is_finite() }
}

spec fn is_on_line(place: Point, from: Point, to: Point, fraction: F64) -> Bool {
  blend.is_part_of_way(place.x, from.x, to.x, fraction)
    and blend.is_part_of_way(place.y, from.y, to.y, fraction)
}

spec fn Rig.is_carried_while_turning(self, vertex: Int, from: [F64], to: [F64]) -> Bool {
  from.size == @grips.size
    and to.size == @grips.size
    and any at in 0..@grips.size { from[at] != to[at] and @is_carried_by(at, vertex) }
}

spec fn Rig.is_carried_by(self, at: Int, vertex: Int) -> Bool {
  is_held_by(at, vertex, @grips) or @is_only_handle_for(at, vertex)
}

pub spec fn Rig.is_wrong_between(
  self,
  problem: InBetweenError,
  first: Pose,
  second: Pose,
  fraction: F64,
) -> Bool {
  @is_wrong_with_ends(problem, first.vertices, [], second.vertices, [], fraction)
    and problem is not :wrong_angle_count(_) | :angle_not_finite(_, _)
}

pub spec fn GripRig.is_wrong_between(
  self,
  problem: InBetweenError,
  first: GripPose,
  second: GripPose,
  fraction: F64,
) -> Bool {
  @rig.is_wrong_with_ends(
    problem, first.vertices, first.angles, second.vertices, second.angles, fraction,
  )
}

spec fn Rig.is_wrong_with_ends(
  self,
  problem: InBetweenError,
  first: [Point],
  first_angles: [F64],
  second: [Point],
  second_angles: [F64],
  fraction: F64,
) -> Bool {
  match problem {
    :bad_fraction => not (0.0 <= fraction <= 1.0)
    // Just when the numbers overflow isn't proved, but bad input isn't reported as this.
    :overflow => 0.0 <= fraction <= 1.0
      and @is_good_shape(first)
      and @is_good_shape(second)
      and every angle in first_angles + second_angles { angle.is_finite() }
    else => @is_wrong_with_end(problem, :first, first, first_angles)
      or @is_wrong_with_end(problem, :second, second, second_angles)
  }
}

spec fn Rig.is_wrong_with_end(
  self,
  problem: InBetweenError,
  which: WhichPose,
  shape: [Point],
  angles: [F64],
) -> Bool {
  match problem {
    :wrong_vertex_count(named) => named == which and shape.size != @vertices.size
    :vertex_not_finite(named, at) =>
      named == which and 0 <= at < shape.size and not shape[at].is_finite()
    :wrong_angle_count(named) => named == which and angles.size != @grips.size
    :angle_not_finite(named, at) =>
      named == which and 0 <= at < angles.size and not angles[at].is_finite()
    :bad_fraction | :overflow => false
  }
}
