// Poses large meshes, checks that they settle, and prints the times. An argument sets their size.

import math { tau }
import puppet { Grip, GripRig, GripTarget, Options, Point, Rig, Triangle, point }

const default_vertex_count = 50_000

data Scene {
  name: Text,
  vertices: List<Point>,
  triangles: List<Triangle> = [],
  stiffness: List<F64> = [],
  pins: List<Int> = [],
}

// A square with a stiff band across its middle.
fn sheet(count: Size) -> Scene {
  side = count.isqrt()
  vertices = List.filled_by(side * side, at => point(F64(at / side), F64(at % side)) / F64(side))
  var scene = Scene { name: "sheet", vertices, pins: [0, side - 1, side * side - 1] }
  for at in 0..side * (side - 1) {
    if at % side == side - 1 { continue }
    stiffness = if at / side * 3 / side == 1 { 1000.0 } else { 1.0 }
    scene.triangles.extend([[at, at + side, at + side + 1], [at, at + side + 1, at + 1]])
    scene.stiffness.extend([stiffness, stiffness])
  }

  scene
}

// Half a disk whose triangles all share one vertex, which is the worst case for ordering them.
fn fan(count: Size) -> Scene {
  var scene = Scene { name: "fan", vertices: [point(0.0, 0.0)], pins: [1, count / 2, count - 1] }
  for at in 1..count {
    angle = tau / 2.0 * F64(at) / F64(count)
    scene.vertices.push(point(angle.cos(), angle.sin()))
    if at > 1 { scene.triangles.push([0, at - 1, at]) }
  }

  scene.stiffness = List.filled(scene.triangles.size, 1.0)
  scene
}

// Separate triangles, with no pins, one or two.
fn confetti(count: Size) -> Scene {
  var scene = Scene { name: "confetti", vertices: [] }
  for piece in 0..count / 3 {
    first = scene.vertices.size
    scene.vertices.extend([point(0.0, 0.0), point(1.0, 0.5), point(0.0, 1.0)])
    scene.triangles.push([first, first + 1, first + 2])
    scene.stiffness.push(1.0)
    for corner in 0..piece % 3 { scene.pins.push(first + corner) }
  }

  scene
}

// Triangles that each hang from the one before by a vertex, from a first one that's pinned.
fn chain(count: Size) -> Scene {
  var scene = Scene { name: "chain", vertices: [point(0.0, 0.0)], pins: [0, 1] }
  for link in 0..count / 2 {
    scene.vertices.extend([point(F64(link), 1.0), point(F64(link + 1), 0.0)])
    scene.triangles.push([2 * link, 2 * link + 1, 2 * link + 2])
    scene.stiffness.push(if link % 2 == 0 { 1.0 } else { 1000.0 })
  }

  scene
}

data WrongPose { scene: Text }

fn sheared(scene: Scene, amount: F64) -> List<Point> {
  scene.pins.map(pin => scene.vertices[pin] + point(scene.vertices[pin].y * amount, 0.0))
}

fn time(scene: Scene) {
  started = Clock.monotonic()
  rig = Rig.new(scene.vertices, scene.triangles, scene.stiffness, scene.pins)
  set_up = Clock.monotonic()
  targets = sheared(scene, 0.3)
  pose = rig.pose(targets)
  posed = Clock.monotonic()
  _ = rig.pose_from(pose.vertices, sheared(scene, 0.31), Options { max_iterations: 10 })
  dragged = Clock.monotonic()

  if not pose.is_settled or scene.pins.map(pin => pose.vertices[pin]) != targets {
    fail WrongPose { scene: scene.name }
  }

  Console.print("{scene.name}: setup in {set_up - started}")
  Console.print("  a pose from rest in {posed - set_up}, with {pose.energies.size} iterations")
  Console.print("  a frame of up to 10 iterations in {dragged - posed}")
}

// Patches of `width` by `width` vertices, centered on these shares of the way across a sheet.
fn patches(scene: Scene, places: [(F64, F64)], width: Int) -> List<Grip> {
  side = scene.vertices.size.isqrt()
  places.map(((x, y)) => {
    (column, row) = (share_of(side - width, x), share_of(side - width, y))
    vertices = List.filled_by(width * width, at => (column + at / width) * side + row + at % width)
    Grip { pivot: scene.vertices[vertices[(width + 1) * (width / 2)]], vertices }
  })
}

fn share_of(count: Int, share: F64) -> Int { (F64(count) * share).to_int_clamped(0, count) }

// Sets a sheet up with these handles, and shears them.
fn time_handles(name: Str, scene: Scene, pins: [Int], grips: [Grip], angle: F64?) {
  started = Clock.monotonic()
  rig = GripRig.new(scene.vertices, scene.triangles, scene.stiffness, pins, grips)
  set_up = Clock.monotonic()
  grip_targets =
    grips.map(grip => GripTarget { pivot: grip.pivot + point(grip.pivot.y * 0.3, 0.0), angle })
  pose = rig.pose(sheared(Scene { ..scene, pins }, 0.3), grip_targets)
  posed = Clock.monotonic()
  if not pose.is_settled { fail WrongPose { scene: name } }
  Console.print("{name}: setup in {set_up - started}")
  Console.print("  a pose from rest in {posed - set_up}, with {pose.energies.size} iterations")
}

fn time_grips(scene: Scene) {
  side = scene.vertices.size.isqrt()
  five =
    patches(scene, [(0.0, 0.0), (0.0, 1.0), (0.5, 0.5), (1.0, 0.0), (1.0, 1.0)], width: side / 10)
  middles = five.map(grip => grip.vertices[(side / 10 + 1) * (side / 20)])
  time_handles("five pins", scene, middles, [], angle: none)
  time_handles("five set grips", scene, [], five, angle: 0.0)
  time_handles("five free grips", scene, [], five, angle: none)

  rows = side / 6
  grid = List.filled_by(rows * rows, at => (F64(at / rows) / F64(rows), F64(at % rows) / F64(rows)))
  time_handles("{grid.size} free grips", scene, [], patches(scene, grid, width: 2), angle: none)
}

data SlowInBetween { scene: Text }

// Compares an in-between with a pose of one iteration, by the best of a few tries at each.
fn time_in_between(name: Str, scene: Scene, pins: [Int], grips: [Grip] = []) {
  rig = GripRig.new(scene.vertices, scene.triangles, scene.stiffness, pins, grips)
  (held, once) = (Scene { ..scene, pins }, Options { max_iterations: 1 })
  (targets, grip_targets) = (sheared(held, 0.3), turned(grips, 0.3))
  first = rig.pose(sheared(held, 0.2), turned(grips, 0.2), once)
  var posing = 24h, blending = 24h
  for _ in 0..5 {
    started = Clock.monotonic()
    second = rig.pose(targets, grip_targets, once)
    posed = Clock.monotonic()
    pose = rig.in_between(first, second, 0.4)
    blending = min(blending, Clock.monotonic() - posed)
    posing = min(posing, posed - started)
    if pose.strain.size != scene.triangles.size { fail WrongPose { scene: name } }
  }

  Console.print("{name}: an in-between in {blending}, and a pose of one iteration in {posing}")

  // Where nothing bends, the two times are too close for a busy machine to judge.
  if first.energies[0] > 0.0 and blending > posing { fail SlowInBetween { scene: name } }
}

fn turned(grips: [Grip], angle: F64) -> List<GripTarget> {
  grips.map(grip => GripTarget { pivot: grip.pivot, angle })
}

// Posing is cheapest where nothing bends, so those are the hardest times to match.
fn time_in_betweens(count: Size) {
  (square, scraps) = (sheet(count), confetti(count))
  for scene in [square, fan(count), scraps, chain(count)] {
    time_in_between(scene.name, scene, scene.pins)
  }

  ends = patches(square, [(0.0, 0.0), (1.0, 1.0)], width: 2)
  time_in_between("two grips", square, [], ends)
  time_in_between("a lone grip", square, [], ends[..1])
  time_in_between("a lone pin", square, [1])
  time_in_between("no handles", square, [])
  time_in_between("confetti with no handles", scraps, [])
  pairs = scraps.triangles.map(([a, b, _]) => Grip { pivot: point(0.0, 0.0), vertices: [a, b] })
  time_in_between("confetti with lone grips", scraps, [], pairs)
}

fn main() -> u8 {
  count = if Env.args() is [word] { word.to_int() else 0 } else { default_vertex_count }
  if count < 400 {
    Log.line("usage: large_meshes [VERTICES], where VERTICES is at least 400")
    return 2
  }

  time(sheet(count))
  time(fan(count))
  time(confetti(count))
  time(chain(count))
  time_grips(sheet(count))
  time_in_betweens(count)
  0
}
