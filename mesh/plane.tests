import ../geometry/shapes { point }

test "a square with a diagonal has two faces, and the outside" {
  corners = [point(0, 0), point(2, 0), point(2, 2), point(0, 2)]
  plane = Plane(copy corners[..], [(0, 2), (0, 1), (2, 1), (2, 3), (3, 0)])
  expect plane.faces.map(face => face.area) == [0.0, 2.0, 2.0]
  expect plane.face_of == [1, 2, 2, 0, 0, 2, 1, 0, 1, 0]
}

test "each of three nested triangles is a hole in the next" {
  var points = List<Point>(), links = List<(Int, Int)>()
  for size in [3.0, 1.0, 2.0] {
    at = points.size
    points.extend([point(-size, -size), point(size, -size), point(0, size)])
    links.extend([(at, at + 1), (at + 1, at + 2), (at + 2, at)])
  }

  plane = Plane(points, links)
  expect plane.faces.map(face => face.area) == [0.0, 10.0, 2.0, 6.0]
  expect [0, 6, 12].map(dart => plane.across(dart)) == [outside, 3, 1]
}

expect Plane([], []).faces.size == 1
