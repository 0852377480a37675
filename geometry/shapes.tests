fn segment(x0: F64, y0: F64, x1: F64, y1: F64) -> Segment {
  Segment { from: point(x0, y0), to: point(x1, y1) }
}

test "segments cross only if they pass through each other" {
  level = segment(0, 0, 4, 0)
  expect level.crossing(segment(1, -1, 1, 3)) == point(1, 0)
  expect level.crossing(segment(1, 0, 1, 3)) is none
  expect level.crossing(segment(5, -1, 5, 3)) is none
  expect level.crossing(segment(2, 0, 6, 0)) is none
}

test "segments are near at their ends, or where they cross" {
  level = segment(0, 0, 40, 0)
  expect level.is_near(segment(20, -9, 20, 9), 0.1)
  expect level.is_near(segment(43, 4, 50, 9), 5.1)
  expect not level.is_near(segment(43, 4, 50, 9), 5.0)
  expect level.is_near(segment(20, 9, 20, 2), 2.1)
  expect not level.is_near(segment(20, 9, 20, 2), 2.0)
}

test "the parts of a segment that are near others are merged, and in order" {
  others = [
    segment(50, 3, 36, 3),
    segment(10, -9, 10, 9),
    segment(17, 4, 17, 9),
    segment(0, 5, 40, 5),
  ]
  expect segment(0, 0, 40, 0).parts_near(others, 5.0)
    == [Part { start: 5.0, end: 20.0 }, Part { start: 32.0, end: 40.0 }]
  expect segment(11, 0, 11, 0).parts_near(others, 5.0) == [Part { start: 0.0, end: 0.0 }]
  expect segment(25, 0, 25, 0).parts_near(others, 5.0) == []
}

test "a ring's area and inside, whichever way it runs" {
  dart = [point(0, 0), point(4, 2), point(0, 4), point(2, 2)]
  expect signed_area(dart) == 4.0 and signed_area(dart.reversed()) == -4.0
  expect encloses(dart, point(3, 2)) and encloses(dart.reversed(), point(3, 2))
  expect not encloses(dart, point(1, 2)) and not encloses(dart, point(-1, 4))
  expect Polygon { outline: [point(-1, -1), point(9, -1), point(-1, 9)], holes: [dart] }.area()
    == 46.0
}
