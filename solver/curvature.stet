// Looks for a direction in which a function curves downward, by the conjugate gradient method.
//
// That method solves for the movement that balances a push. It can't shrink any part of the push
// that lies along a downward curve. So it either comes upon such a curve, or shows that the push
// has next to nothing along any.

import math { dot }

// A direction in which the function curves downward, or else the movement that balances the push.
pub type Outcome = downward(List<F64>) | balanced(List<F64>)

// `response` multiplies a direction by the function's second derivatives, and `guess` is a rough
// inverse of that. The search ends when what's left of the push, times its guess, is `negligible`.
//
// Along each downward curve, the direction leads to the side that it's pushed to.
pub fn follow(
  take push: List<F64>,
  negligible: F64,
  max_steps: Int,
  response: fn([F64]) -> List<F64>,
  guess: fn([F64]) -> List<F64>,
) -> Outcome {
  var direction = guess(push), total = List.filled(push.size, 0.0)
  var left = dot(push, direction)
  for _ in 0..max_steps {
    if not (left > negligible) { break }
    resistance = response(direction)
    curvature = dot(direction, resistance)
    if curvature <= 0.0 { return :downward(direction) }

    for at, edit each in total { each += direction[at] * (left / curvature) }
    for at, edit each in push { each -= resistance[at] * (left / curvature) }
    movement = guess(push)
    earlier = replace(edit left, dot(push, movement))
    for at, edit each in direction { each = movement[at] + each * (left / earlier) }
  }

  :balanced(total)
}
