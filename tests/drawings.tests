// A plan's drawing, read back from its text.

import jigsaw { Plan, Point, Polygon, Unit, YAxis, point, polygon }
import random
import ../demo/meshes { box, moved, pebbles }
import ./designs { design_of, unchecked_cut }
import ./ruler { length_of }

fn unchecked_plan(take mesh: List<Polygon>) -> Plan { jigsaw.plan(unchecked_cut(design_of(mesh))) }

fn attribute(element: Str, name: Str) -> Str {
  rest = element.cut_text(" {name}=\"").1 else panic("{name} is missing")
  rest.cut('"').0
}

fn number(text: Str) -> F64 { text.to_float() else panic("{text} isn't a number") }

data DrawnPath { color: Text, points: List<Point> }

// The page is in the drawing's unit, and so are the paths.
data Drawn { unit: Text, page: Point, paths: List<DrawnPath> }

// Expects nothing but unfilled paths of straight lines.
fn read_back(svg: Str) -> Drawn {
  lines = svg.lines()
  expect lines[0].starts_with("<svg xmlns=\"http://www.w3.org/2000/svg\" ")
  expect lines.last() == "</svg>" and svg.count("<") == lines.size
  ["0", "0", width, height] = attribute(lines[0], "viewBox").words().list() else panic("viewBox")
  unit = attribute(lines[0], "width").trim_prefix(width)
  expect attribute(lines[0], "height") == "{height}{unit}"

  var paths = List<DrawnPath>()
  for line in lines[1..lines.size - 1] {
    expect line.starts_with("<path ") and line.ends_with("/>") and attribute(line, "fill") == "none"
    var points = List<Point>()
    for command in attribute(line, "d").words().list().chunks(3) {
      expect command[0] == if points.is_empty() { "M" } else { "L" }
      points.push(point(number(command[1]), number(command[2])))
    }

    paths.push(DrawnPath { color: attribute(line, "stroke"), points })
  }

  Drawn { unit, page: point(number(width), number(height)), paths }
}

test "a triangle is drawn the right way up, on a page of its own size" {
  plan = unchecked_plan([polygon([(10, 20), (70, 20), (10, 60)])])
  (unit, symbol) = each((Unit.millimeter, "mm"), (Unit.inch, "in"))
  (y_axis, corners) = each(
    (YAxis.up, [point(0, 40), point(60, 40), point(0, 0)]),
    (YAxis.down, [point(0, 0), point(60, 0), point(0, 40)]),
  )

  drawn = read_back(jigsaw.drawing(plan, unit, y_axis))
  expect drawn.unit == symbol and drawn.page == point(60, 40)
  [path] = drawn.paths else panic("it has one path")
  expect path.color == "red" and path.points.size == 4 and path.points[0] == path.points[3]
  expect corners.all(corner => path.points.has(corner))
}

test "parts that stand apart are both red" {
  svg = jigsaw.drawing(unchecked_plan([box(0, 0, 30, 30), box(40, 0, 70, 30)]), :millimeter, :up)
  expect read_back(svg).paths.map(path => path.color) == ["red", "red"]
}

test "a silhouette that's cut first is black, and comes before the border" {
  design = design_of([box(0, 0, 60, 60)], [box(20, 20, 40, 40)])
  plan = jigsaw.plan(unchecked_cut(design), silhouettes_first: true)
  paths = read_back(jigsaw.drawing(plan, :millimeter, :up)).paths
  expect paths.map(path => path.color) == ["black", "red"]
  expect paths.map(path => length_of(path.points)) == [80.0, 240.0]
}

test "a puzzle with no pieces is a drawing with no paths" {
  drawn = read_back(jigsaw.drawing(unchecked_plan([]), :millimeter, :up))
  expect drawn == Drawn { unit: "mm", page: point(0, 0), paths: [] }
}

test "each stroke is drawn in order, within 0.001 mm, however far from the origin" (
  seed: u32,
  unit: Unit,
  y_axis: YAxis,
) {
  var rng = random.new(seed)
  offset = point(rng.float() - 0.5, rng.float() - 0.5) * F64(1e9).pow(rng.float())
  cells = rng.sample(pebbles(4, 3, 20.0 + 10.0 * rng.float(), edit rng), 10)
  plan = unchecked_plan(cells.map(cell => moved(cell, offset.x, offset.y)))
  drawn = read_back(jigsaw.drawing(plan, unit, y_axis))

  var low = plan.strokes[0].path[0], high = low
  for place in plan.strokes.flat_map(stroke => stroke.path) {
    (low, high) = (low.min(place), high.max(place))
  }

  slack = if unit == :inch { 0.001 / 25.4 } else { 0.001 }
  expect (drawn.page - (high - low)).length() < slack and drawn.paths.size == plan.strokes.size
  for at, path in drawn.paths {
    stroke = plan.strokes[at]
    expect path.color == if stroke.is_outer_border { "red" } else { "black" }
    expect path.points.size == stroke.path.size
    for k, seen in path.points {
      from_low = if y_axis == :up { point(seen.x, drawn.page.y - seen.y) } else { seen }
      expect (from_low - (stroke.path[k] - low)).length() < slack
    }
  }
}
