import random
import ./samples { Sample, distance }
import ./textbook

fn body_of(mesh: Sample, pins: [Int], grips: [Grip] = []) -> Body {
  Body.new(mesh.vertices, mesh.elements(), pins, grips) else panic("the sample can be solved")
}

// This goes around Descent, which would hide a rise by dropping that iteration.
test "plain iterations match the textbook's, and never raise the energy" (seed: u32) {
  var rng = random.new(seed)
  mesh = samples.ragged_bar(edit rng)
  pins = mesh.random_pins(edit rng)
  targets = mesh.random_targets(pins, edit rng)
  body = body_of(mesh, pins)
  var latest = Descent.new(body, mesh.vertices, targets, 0.0).latest
  expect distance(latest.positions, textbook.iterate(mesh, pins, targets, mesh.vertices)) < 1e-9
  for _ in 0..5 {
    next = body.iterate(latest.positions, body.best_rotations(latest.positions))
    expect distance(next.positions, textbook.iterate(mesh, pins, targets, latest.positions)) < 1e-9
    expect (next.energy - textbook.energy(mesh, next.positions)).abs()
      <= textbook.rounding(next.energy)
    expect next.energy <= latest.energy + textbook.rounding(latest.energy)
    latest = next
  }
}

test "plain iterations with set grips match the textbook's with a pin at each held vertex" (
  seed: u32,
) {
  var rng = random.new(seed)
  mesh = samples.ragged_bar(edit rng)
  (pins, grips) = mesh.random_handles(edit rng)
  targets = mesh.random_targets(pins, edit rng)
  grip_targets = grips.map(grip => {
    GripTarget { pivot: grip.pivot + vec2(rng.normal(), rng.normal()), angle: rng.normal() }
  })

  var fixed = copy pins, places = copy targets
  for at, grip in grips {
    (pivot, angle) = (grip_targets[at].pivot, grip_targets[at].angle else panic("it's set"))
    for vertex in grip.vertices {
      fixed.push(vertex)
      places.push(textbook.fastened(mesh.vertices[vertex], grip.pivot, pivot, angle))
    }
  }

  body = body_of(mesh, pins, grips)
  var latest = Descent.new(body, mesh.vertices, targets, 0.0, grip_targets).latest
  for _ in 0..5 {
    next = body.iterate(latest.positions, body.best_rotations(latest.positions), latest.placements)
    expect distance(next.positions, textbook.iterate(mesh, fixed, places, latest.positions)) < 1e-9
    expect next.energy <= latest.energy + textbook.rounding(latest.energy)
    latest = next
  }
}

test "pins that move rigidly are fitted without any iteration" {
  mesh = samples.bar(3, 1)
  turn = each(vec2(-1.0, 0.0), vec2(0.6, 0.8), vec2(0.0, -1.0))
  moved = mesh.vertices.map(point => point.rotate(turn) + vec2(9.0, 2.0))
  expect distance(body_of(mesh, [1, 6]).rigid_fit(mesh.vertices, [moved[1], moved[6]]), moved)
    < 1e-14
}

test "a descent settles where the textbook's method stays" {
  mesh = samples.bar(4, 1)
  pins = [0, 1, 9]
  targets = [vec2(0.0, 0.0), vec2(0.0, 1.0), vec2(3.0, 3.0)]
  body = body_of(mesh, pins)
  var descent = Descent.new(body, body.rigid_fit(mesh.vertices, targets), targets, 1e-6)
  while not descent.is_settled { descent.step(body) }
  posed = descent.positions()
  expect distance(posed, textbook.iterate(mesh, pins, targets, posed)) < 1e-6
}

// A turn changes the torques by its second derivatives, which is what shows a way down.
test "the torques against small turns are those that making the turns would add" (seed: u32) {
  var rng = random.new(seed)
  mesh = samples.ragged_bar(edit rng)
  (pins, grips) = each((mesh.random_pins(edit rng), List<Grip>()), mesh.random_handles(edit rng))
  grip_targets = grips.map(grip => samples.random_grip_target(grip, edit rng))
  body = body_of(mesh, pins, grips)
  targets = mesh.random_targets(pins, edit rng)
  state = Descent.new(body, mesh.vertices, targets, 0.0, grip_targets).latest
  levers = body.levers(state, body.squeezes(state, margin: 0.0))

  var turns = state.torques.map(_ => rng.normal())
  body.hold_idle_triangles(edit turns)
  before = body.turned(state, turns.map(turn => turn * -1e-5))
  after = body.turned(state, turns.map(turn => turn * 1e-5))
  for at, torque in body.torques_against(state, turns, levers) {
    expect ((after.torques[at] - before.torques[at]) / 2e-5 - torque).abs() < 1e-5
  }
}
