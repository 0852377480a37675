import ./shapes { point }

fn ring(corners: [(F64, F64)]) -> List<Point> { corners.map(((x, y)) => point(x, y)) }

fn widths(rings: [List<Point>], limit: F64) -> List<F64> {
  find_necks(rings, limit).map(neck => neck.span.length())
}

test "an hourglass has one neck" {
  hourglass = ring([(0, 0), (9, 0), (5, 5), (9, 9), (0, 9), (4, 5)])
  expect widths([hourglass], 1.1) == [1.0] and widths([hourglass], 1.0) == []
}

test "a hole makes a neck where it nears the outline" {
  outline = ring([(0, 0), (9, 0), (9, 9), (0, 9)])
  expect widths([outline, ring([(4, 0.5), (3, 5), (5, 5)])], 2.0) == [0.5]
}

test "a thin arm has a neck at its root" {
  expect widths([ring([(0, 0), (20, 0), (20, 1), (9, 1), (9, 9), (0, 9)])], 2.0) == [1.0]
}

test "a sharp tip isn't a neck, and nor is a narrow slot" {
  expect widths([ring([(0, 0), (15, 0), (20, 0), (9, 1), (0, 9)])], 2.0) == []
  slotted = ring([(0, 0), (9, 0), (9, 9), (5, 9), (5, 4), (4, 4), (4, 9), (0, 9)])
  expect widths([slotted], 2.0) == []
}
