// Estimates the step to a function's minimum from how its gradient changed over the last few steps.
// This is the limited-memory BFGS method.

import math { dot }

// How many steps are remembered.
const depth = 8

// A step, how much it changed the gradient, and the dot product of the two.
type Lesson { step: List<F64>, change: List<F64>, curvature: F64 }

pub type History { lessons: Deque<Lesson> = Deque() }

pub fn History.new() -> History { History {} }

pub fn History.is_empty(self) -> Bool { @lessons.is_empty() }

// Learns from a step, and the gradients before and after it.
pub fn History.record(edit self, take step: List<F64>, before: [F64], after: [F64]) {
  change = List.filled_by(step.size, at => after[at] - before[at])
  curvature = dot(step, change)

  // Where the function doesn't curve upward, the estimate would point uphill.
  if not (curvature > 0.0) { return }
  if @lessons.size == depth { _ = @lessons.pop_front() }
  @lessons.push_back(Lesson { step, change, curvature })
}

// `guess` is a rough inverse of the function's second derivatives, which the history refines.
pub fn History.propose(self, gradient: [F64], guess: fn([F64]) -> List<F64>) -> List<F64> {
  var step = gradient.map(slope => -slope), amounts = List.filled(@lessons.size, 0.0)
  for at in reverse 0..@lessons.size {
    lesson = @lessons[at]
    amounts[at] = dot(lesson.step, step) / lesson.curvature
    add_multiple(edit step, lesson.change, -amounts[at])
  }

  step = guess(step)
  for at, lesson in @lessons {
    add_multiple(edit step, lesson.step, amounts[at] - dot(lesson.change, step) / lesson.curvature)
  }

  step
}

simd fn add_multiple(edit sums: [F64], terms: [F64], factor: F64) {
  require sums.size == terms.size

  for at in 0..sums.size { sums[at] += terms[at] * factor }
}
