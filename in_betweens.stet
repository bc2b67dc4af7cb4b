// An in-between is a pose that's part of the way from one to another. Nothing is solved for it.

part of puppet

// One of the two poses that an in-between is made from.
pub type WhichPose = first | second

// A number is that of the vertex or grip which the case's message names.
pub type InBetweenError =
  | bad_fraction
  | wrong_vertex_count(WhichPose)
  | vertex_not_finite(WhichPose, Int)
  | wrong_angle_count(WhichPose)
  | angle_not_finite(WhichPose, Int)
  | overflow

InBetweenError is Shown {
  fn text(self) -> Text {
    match self {
      :bad_fraction => "the fraction has to be from 0 to 1"
      :wrong_vertex_count(which) => "the {which.name} pose has to have one position for each vertex"
      :vertex_not_finite(which, vertex) => "vertex {vertex} of the {which.name} pose isn't finite"
      :wrong_angle_count(which) => "the {which.name} pose has to have one angle for each grip"
      :angle_not_finite(which, at) => "the angle of grip {at} in the {which.name} pose isn't finite"
      :overflow => "the in-between has a position, strain or energy that's too large for an F64"
    }
  }
}

// The pose that's `fraction` of the way from `first` to `second`, which are poses of this rig.
// Vertices go in straight lines, so it's meant for poses that are near each other. It has its own
// strains, flips and one energy, and is never settled.
pub fn Rig.in_between(self, first: Pose, second: Pose, fraction: F64) -> Pose fails InBetweenError {
  claim if succeeds { @is_in_between(first, second, fraction, result) }
  claim if fails problem { @is_wrong_between(problem, first, second, fraction) }

  check_fraction(fraction)
  @check_end(:first, first.vertices)
  @check_end(:second, second.vertices)
  @measure(straight_between(first.vertices, second.vertices, fraction))
}

// Like `Rig.in_between`, and each grip takes the shortest turn. Its pivot goes in a straight line,
// and what it carries turns around that, since straight lines would shrink it.
pub fn GripRig.in_between(self, first: GripPose, second: GripPose, fraction: F64) -> GripPose
    fails InBetweenError {
  claim if succeeds { @is_in_between(first, second, fraction, result) }
  claim if fails problem { @is_wrong_between(problem, first, second, fraction) }

  check_fraction(fraction)
  @check_end(:first, first)
  @check_end(:second, second)

  var placed = straight_between(first.vertices, second.vertices, fraction)
  @rig.move_onto_arcs(edit placed, first.angles, second.angles, fraction)
  Pose { vertices, strain, flipped, energies, is_settled } = @rig.measure(placed)
  angles = List.filled_by(
    first.angles.size,
    at => blend.angle_between(first.angles[at], second.angles[at], fraction),
  )
  GripPose { vertices, strain, flipped, energies, is_settled, angles }
}

fn check_fraction(fraction: F64) fails InBetweenError {
  if not (0.0 <= fraction <= 1.0) { fail :bad_fraction }
}

fn Rig.check_end(self, which: WhichPose, vertices: [Point]) fails InBetweenError {
  if vertices.size != @vertices.size { fail :wrong_vertex_count(which) }
  if first_not_finite(vertices) is some(vertex) { fail :vertex_not_finite(which, vertex) }
}

fn GripRig.check_end(self, which: WhichPose, pose: GripPose) fails InBetweenError {
  @rig.check_end(which, pose.vertices)
  if pose.angles.size != @rig.grips.size { fail :wrong_angle_count(which) }
  if pose.angles.find_where(angle => not angle.is_finite()) is some(at) {
    fail :angle_not_finite(which, at)
  }
}

fn straight_between(first: [Point], second: [Point], fraction: F64) -> List<Point> {
  require first.size == second.size

  claim result.size == first.size
  claim every at, place in result { is_on_line(place, first[at], second[at], fraction) }

  List.filled_by(first.size, at => blend.point_between(first[at], second[at], fraction))
}

// Moves what each turning grip carries from its straight lines out to its arcs.
fn Rig.move_onto_arcs(self, edit placed: [Point], from: [F64], to: [F64], fraction: F64) {
  require placed.size == @vertices.size, from.size == @grips.size, to.size == @grips.size

  claim placed.size == @vertices.size
  claim if fraction == 0.0 or fraction == 1.0 { identical(placed, old placed) }
  claim every vertex, place in placed {
    @is_carried_while_turning(vertex, from, to) or identical(place, (old placed)[vertex])
  }

  for at, holder in @grips {
    bulge = blend.bulge(from[at], to[at], fraction) else continue
    for vertex in @carried_by(at) {
      placed[vertex] += (@vertices[vertex] - holder.pivot).rotate(bulge)
    }
  }
}

// The vertices that a grip holds, or all those of its piece if it's the only handle.
fn Rig.carried_by(self, at: Int) -> [Int] {
  require 0 <= at < @grips.size

  claim every vertex in 0..@vertices.size { result.has(vertex) == @is_carried_by(at, vertex) }

  holder = @grips[at]
  piece = @partition.pieces[@partition.places[holder.vertices[0]].piece]
  if piece.bends() { holder.vertices } else { piece.vertices }
}

// The unsettled pose that has these vertices.
fn Rig.measure(self, take vertices: List<Point>) -> Pose fails InBetweenError {
  require vertices.size == @vertices.size

  claim if succeeds {
    identical(result.vertices, old vertices) and @is_measured(result)
  }

  claim if fails problem { problem is :overflow }

  // The energy needs the squares, and their roots are quicker to take in a pass of their own.
  var strain = element.squared_strains(@elements, vertices)
  energy = @bending_energy(strain, proof_only(vertices))
  for edit each in strain { each = each.sqrt() }
  if first_not_finite(vertices) is not none { fail :overflow }
  if not all_finite(strain) or not energy.is_finite() { fail :overflow }

  flipped = @flipped_in(vertices)
  Pose { vertices, strain, flipped, energies: [energy], is_settled: false }
}

// This adds up by piece, as posing does, so a pose's vertices give exactly its last energy.
fn Rig.bending_energy(self, strain_squared: [F64], posed: ProofOnly<List<Point>>) -> F64 {
  proved require posed.size == @vertices.size and strain_squared.size == @elements.size
  proved require every at, each in @elements {
    identical(strain_squared[at], each.deformation(posed).strain_squared())
  }

  claim identical(result, @energy(@partition.pieces, posed))

  var total = 0.0
  for piece in @partition.pieces {
    var own = 0.0
    if piece.bends() {
      for slot, at in piece.triangles {
        invariant identical(own, @energy_of_triangles(piece.triangles[..slot], posed))

        own += @elements[at].weight() * strain_squared[at]
      }
    }

    total += own
  }

  total
}
