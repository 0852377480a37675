import ../demo/meshes { box }
import ../geometry/shapes { point }
import ../tests/designs { design_of }

test "sides and rings are found just within the limit" {
  outlines = Outlines([box(0, 0, 9, 9).outline, box(10, 0, 19, 9).outline])
  expect outlines.sides_near(point(9.4, 4), 0.5) == [Segment { from: point(9, 0), to: point(9, 9) }]
  expect outlines.rings_near(point(9.4, 0), 0.7) == [0, 1]
  expect outlines.rings_near(point(9.4, 0), 0.3).is_empty()
}

test "a corner has its whole turn, even if it was drawn twice" {
  outlines = Outlines([box(0, 0, 9, 9).outline + [point(0, 0)]])
  corners = outlines.corners_near(point(0.1, 0.1), 0.1)
  expect corners.map(corner => (corner.place, corner.turn.to_degrees()))
    == List.filled(2, (point(0, 0), 90.0))
  expect outlines.corners_near(point(4, 0), 0.1).is_empty()
}

test "each face has the outline that it was drawn with, and the outside has none" {
  asked = design_of([box(0, 0, 9, 9), box(9.01, 0, 19, 9)])
  welded = Division(asked)
  var outlines = FaceOutlines()
  for face in welded.plane.face_of {
    own = outlines.of(face, welded, asked)
    xs = own.sides_near(point(9, 4), 1).map(side => side.from.x)
    expect xs == welded.sources_of(face).map(source => if source == :cell(0) { 9.0 } else { 9.01 })
  }
}
