// A start may be anywhere, and its distance mustn't show in the pose.

import puppet { Rig, point }

test "a vertex that starts far off springs back to rest" {
  rest = [point(0.0, 0.0), point(1.0, 0.0), point(0.0, 1.0)]
  rig = Rig.new(rest, [[0, 1, 2]], [1.0], [0, 1])
  pose = rig.pose_from([rest[0], rest[1], point(0.0, each(1e15, 1e16, 1e100))], rest[..2])
  expect pose.is_settled and (pose.vertices[2] - rest[2]).length() < 1e-6
}
