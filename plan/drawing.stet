// Draws a plan as SVG, at true size.
//
// This is plain text, since users would have to trust a package that put <svg> in an Html. Nothing
// needs escaping, as only numbers and fixed words go into it.

import ../geometry/shapes { Bounds, Point, point }
import ./strokes { Plan }

// What a length of 1 in the design is. With that many decimal places, rounding moves a point by
// well under 0.001 mm. Lines are hairlines, since many lasers engrave a wider one and don't cut it.
pub table Unit | symbol: Str | places: Int | line_width: F64 {
  millimeter   | "mm"        | 4           | 0.025
  inch         | "in"        | 6           | 0.001
}

// Which way the design's y axis points. The page's points down.
pub type YAxis = up | down

pub fn draw(plan: Plan, unit: Unit, y_axis: YAxis) -> Text {
  page = bounds_of(plan)
  paths = plan.strokes.map(stroke => {
    places = stroke.path.map(place => on_page(place, page, y_axis))
    path_element(places, if stroke.is_outer_border { "red" } else { "black" }, unit)
  })

  (width, height) = (unit.write(page.high.x - page.low.x), unit.write(page.high.y - page.low.y))
  """
    <svg xmlns="http://www.w3.org/2000/svg" width="{width}{unit.symbol}" height="{height}{unit.symbol}" viewBox="0 0 {width} {height}">
    {paths.join("")}</svg>
    """
}

fn bounds_of(plan: Plan) -> Bounds {
  first = plan.strokes.first() else return Bounds.at(point(0, 0))
  var bounds = Bounds.around(first.path)
  for stroke in plan.strokes { bounds = bounds.union(Bounds.around(stroke.path)) }
  bounds
}

// Measures a place from the page's upper left corner.
fn on_page(place: Point, page: Bounds, y_axis: YAxis) -> Point {
  below_top = match y_axis {
    :up => page.high.y - place.y
    :down => place.y - page.low.y
  }

  point(place.x - page.low.x, below_top)
}

fn path_element(places: [Point], color: Str, unit: Unit) -> Text {
  lines = places.map(place => "{unit.write(place.x)} {unit.write(place.y)}").join(" L ")
  "<path fill=\"none\" stroke=\"{color}\" stroke-width=\"{unit.line_width}\" d=\"M {lines}\"/>\n"
}

fn Unit.write(self, length: F64) -> Text { length.to_fixed(@places).without_trailing_zeros() }
