import ../design { Design, check_numbers, polygons_of }
import ../geometry/shapes { Point, point }

fn square(x: F64, y: F64, size: F64) -> List<Point> {
  [point(x, y), point(x + size, y), point(x + size, y + size), point(x, y + size)]
}

// Returns each face's area, with the number of cells that cover it.
fn layers(mesh: [Polygon]) -> List<(F64, Int)> {
  asked = Design { mesh: copy mesh, min_neck: 1.0, tolerance: 0.1 }
  check_numbers(asked)
  overlay = Overlay(polygons_of(asked), 0.01)
  List
    .filled_by(
      overlay.covers.size,
      at => (overlay.plane.faces[at].area, Int(overlay.covers[at].size)),
    )
    .sorted()
}

test "two squares that overlap make three faces, whichever way they run" {
  second = if each(true, false) { square(3, 2, 3) } else { square(3, 2, 3).reversed() }
  expect layers([Polygon { outline: square(0, 0, 4) }, Polygon { outline: second }])
    == [(0.0, 0), (2.0, 2), (7.0, 1), (14.0, 1)]
}

test "a hole is covered by nothing" {
  expect layers([Polygon { outline: square(0, 0, 4), holes: [square(1, 1, 1)] }])
    == [(0.0, 0), (1.0, 0), (15.0, 1)]
}

test "a spike with no width is dropped" {
  outline: List<Point> = [point(0, 0), point(4, 0), point(9, 9), point(4, 0), point(0, 4)]
  expect layers([Polygon { outline }]) == [(0.0, 0), (8.0, 1)]
}

test "a polygon has to be a real area" {
  bow: List<Point> = [point(0, 0), point(4, 4), point(4, 0), point(0, 4)]
  expect layers([Polygon { outline: bow }]) fails :crosses_itself(:cell(0))
  expect layers([Polygon { outline: square(0, 0, 4) + square(0, 0, 4) }]) fails :crosses_itself(
    :cell(0)
  )
  expect layers([
    Polygon { outline: square(0, 0, 4), holes: [square(9, 9, 1)] },
  ]) fails :crosses_itself(:cell(0))
  expect layers([Polygon { outline: copy bow[..each(0..3)] }]) fails :no_area(:cell(0))
  expect layers([
    Polygon { outline: square(each(F64.nan(), F64.infinity(), -1e11), 0, 4) },
  ]) fails :bad_point(:cell(0))
}
