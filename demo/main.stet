// Poses a cutout figure by its waist, hands and feet, and prints the poses as an SVG picture. Stiff
// parts are blue, soft ones are tan, and both turn red with strain. Flipped triangles are black.

import markup
import puppet { Point, Pose, Rig, Triangle, point }

// Each # is a stiff square, and each o is a soft one.
const drawing = """
  ..............####..............
  .............######.............
  .............######.............
  .............######.............
  ..............####..............
  ...............oo...............
  ####ooo###ooo######ooo###ooo####
  ####ooo###ooo######ooo###ooo####
  .............######.............
  .............######.............
  .............oooooo.............
  .............oooooo.............
  .............oooooo.............
  .............######.............
  .............######.............
  .............oo..oo.............
  .............oo..oo.............
  .............##..##.............
  .............##..##.............
  .............##..##.............
  .............oo..oo.............
  .............oo..oo.............
  .............oo..oo.............
  .............##..##.............
  .............##..##.............
  ...........####..####...........
  """

// Where the waist, the two hands and the two feet are in the drawing, and then in each pose.
const handles = [(16, 14), (0, 7), (32, 7), (13, 26), (19, 26)]

const poses = [
  handles,
  [(16, 14), (4, 14), (26, -2), (12, 26), (20, 26)],
  [(16, 12), (4, -3), (28, -3), (5, 20), (27, 20)],
  [(16, 14), (2, 15), (22, -4), (15, 26), (29, 13)],
]

const frames_per_drag = 10

type Figure {
  corners: Map<(Int, Int), Int> = Map(),
  triangles: List<Triangle> = [],
  stiffness: List<F64> = [],
}

fn Figure.traced() -> Figure {
  var figure = Figure {}
  for y, line in drawing.lines() {
    for x, square in line.bytes {
      if square != '.' {
        figure.add_square(x, y, if square == '#' { 1000.0 } else { 1.0 })
      }
    }
  }

  figure
}

fn Figure.add_square(edit self, x: Int, y: Int, stiffness: F64) {
  (a, b) = (@vertex_at((x, y)), @vertex_at((x + 1, y)))
  (d, c) = (@vertex_at((x, y + 1)), @vertex_at((x + 1, y + 1)))
  @triangles.extend([[a, b, c], [a, c, d]])
  @stiffness.extend([stiffness, stiffness])
}

fn Figure.vertex_at(edit self, corner: (Int, Int)) -> Int {
  @corners.get_or_insert(corner, @corners.size)
}

fn points(corners: [(Int, Int)]) -> List<Point> { corners.map(((x, y)) => point(F64(x), F64(y))) }

// Moves the pins a little in each frame, as a user's mouse would.
fn drag(rig: Rig, goals: [Point]) -> Pose {
  origins = rig.pins.map(pin => rig.vertices[pin])
  var pose = rig.pose(origins)
  for frame in 1..=frames_per_drag {
    progress = F64(frame) / F64(frames_per_drag)
    targets = List.filled_by(goals.size, at => origins[at].mix(goals[at], progress))
    pose = rig.pose_from(pose.vertices, targets)
  }

  pose
}

fn color(stiffness: F64, strain: F64) -> Text {
  (red, green, blue) = if stiffness > 1.0 { (110.0, 150.0, 200.0) } else { (240.0, 210.0, 160.0) }
  calm = 1.0 - min(strain, 1.0)
  "rgb({(255.0 - (255.0 - red) * calm).round()} {(green * calm).round()} {(blue * calm).round()})"
}

fn picture(figure: Figure, rig: Rig, pose: Pose) -> List<Html> {
  var shapes = List<Html>()
  for at, triangle in rig.triangles {
    outline = triangle
      .map(corner => pose.vertices[corner])
      .map(vertex => "{vertex.x.to_fixed(2)},{vertex.y.to_fixed(2)}")

    fill: Text = if pose.flipped.has(at) {
      "black"
    } else {
      color(figure.stiffness[at], pose.strain[at])
    }

    shapes.push("<polygon points='{outline.join(" ")}' fill='{fill}'/>")
  }

  for pin in rig.pins {
    shapes.push("<circle cx='{pose.vertices[pin].x}' cy='{pose.vertices[pin].y}' r='0.45'/>")
  }

  shapes
}

fn main() {
  var figure = Figure.traced()
  pins = handles.map(corner => figure.vertex_at(corner))
  rig = Rig.new(points(figure.corners.keys()), figure.triangles, figure.stiffness, pins)

  var panels = List<Html>()
  for at, goals in poses {
    shapes = picture(figure, rig, drag(rig, points(goals)))
    panels.push("<g transform='translate({at * 34} 0)'>{shapes}</g>")
  }

  svg: Html = """
    <svg xmlns="http://www.w3.org/2000/svg" viewBox="-2 -6 138 34" stroke="white" stroke-width="0.04">
    {panels}
    </svg>
    """

  Console.print(svg.text())
}
