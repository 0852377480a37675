import ../geometry/shapes { point }

fn welded(first: [Point], second: [Point]) -> Network {
  var network = Network(0.01)
  network.add(strands_around(first, 0) + strands_around(second, 1))
  network.split_sides()
  network
}

fn Network.corners_of(self, polygon: Int) -> List<Int> {
  @sides.filter(side => side.polygon == polygon).map(side => side.from)
}

const triangle = [point(0, 0), point(8, 0), point(0, 8)]

test "corners that nearly agree become one, and a repeated point is dropped" {
  network = welded(triangle, [point(8.01, 0), point(8, 8), point(-0.01, 8), point(8.01, 0)])
  expect network.corners_of(1) == [1, 3, 2]
}

test "a side is split, in order, at the corners that lie along it" {
  network = welded(triangle, [point(6, 0.005), point(2, -0.005), point(4, -3)])
  expect network.corners_of(0) == [0, 4, 3, 1, 2]
  expect network.corners_of(1) == [3, 4, 5]
}

test "sides that cross get a shared point" {
  network = welded(triangle, [point(2, 2), point(0, -2), point(4, -2)])
  expect network.corners_of(0).map(at => network.points[at])
    == [point(0, 0), point(1, 0), point(3, 0), point(8, 0), point(0, 8)]
  expect network.points.size == 8 and network.corners_of(1).size == 5
}

test "points are merged within two snaps, and no farther" {
  (miss, count) = each((0.0199, 5), (0.0201, 6))
  expect welded(triangle, [point(8.0 + miss, 0), point(12, 0), point(12, 4)]).points.size == count
}

test "a side follows a fine curve that leaves it for just two snaps" {
  curve = List.filled_by(20, at => point(1.0 + 0.1 * F64(at), -0.0039 * F64(at)))
  network = welded(triangle, curve + [point(1, -3)])
  expect network.corners_of(0) == [0, 3, 4, 5, 6, 7, 8, 1, 2]
}

test "a corner goes to its nearest point, even one that's drawn later" {
  second = [point(8.015, 0), point(12, -4), point(12, 4), point(8.021, 0.001)]
  network = welded(triangle, second)
  expect network.points[network.corners_of(1)[0]] == second[3]
}
