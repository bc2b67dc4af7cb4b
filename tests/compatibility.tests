// What a program from before grips may have written, which still has to compile.

import puppet { Options, Pose, PoseError, Rig, SetupError }

test "a pattern can list a pose's fields, and a match the cases of each error" {
  rig = Rig.new([], [], [], []) catch problem {
    match problem {
      :wrong_stiffness_count | :vertex_not_finite(_) | :unknown_corner(_) | :bad_stiffness(_) => {}
      :flat_triangle(_) | :triangle_out_of_range(_) | :unknown_pin(_) | :repeated_pin(_) => {}
      :too_stiff(_) | :unsolvable_piece(_) => {}
    }

    panic("an empty mesh is accepted")
  }

  pose = rig.pose([], Options { max_iterations: 1 }) catch problem {
    match problem {
      :wrong_target_count | :target_not_finite(_) | :wrong_start_count => {}
      :start_not_finite(_) | :overflow => {}
    }

    panic("an empty mesh can be posed")
  }

  Pose { vertices, strain, flipped, energies, is_settled } = pose
  expect Pose { vertices, strain, flipped, energies, is_settled } == pose
}
