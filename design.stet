// What the user asks for, and the ways in which that can be wrong.

import ./geometry/shapes { Point, Polygon }

// These limits come from F64. Beyond them, products of lengths could overflow or vanish, and
// rounding would no longer be tiny beside `snap`.
const min_length = 1e-30
const max_length = 1e30
const max_snaps_from_origin = 1e12

// All lengths are in the mesh's own unit, which can be any.
pub data Design {
  // Cells that adjoin and don't overlap. Their rings may run either way.
  mesh: List<Polygon>,

  // Special pieces, which are laid over the mesh and carved out of it. They get no tabs or sockets.
  silhouettes: List<Polygon> = [],

  // The thinnest material that a tab may have, or leave beside it.
  min_neck: F64,

  // Tabs match if their outlines differ by no more than this. Allow for the width of the cut.
  tolerance: F64,

  // How far a corner may miss the corner or side that it's meant to meet. If this is left out, it's
  // a hundredth of `min_neck`.
  snap: F64? = none,
}

// One of a design's polygons, by its position in its list.
pub type Source = cell(Int) | silhouette(Int)

pub type Problem =
  | bad_min_neck
  | bad_tolerance
  | bad_snap
  | bad_point(Source)
  | no_area(Source)
  | crosses_itself(Source)
  | overlap(Source, Source)
  | tangled(Point)

pub Source is Shown {
  fn text(self) -> Text {
    match self {
      :cell(number) => "cell {number}"
      :silhouette(number) => "silhouette {number}"
    }
  }
}

pub Problem is Shown {
  fn text(self) -> Text {
    match self {
      :bad_min_neck => "min_neck has to be from {min_length} to {max_length}"
      :bad_tolerance => "tolerance has to be from 0 to {max_length}"
      :bad_snap => "snap has to be from {min_length} to {max_length}"
      :bad_point(source) =>
        "{source} has a point that isn't finite, or is too far out to place within snap"
      :no_area(source) => "{source} has no area, or is no wider than snap"
      :crosses_itself(source) => "{source} crosses itself, or has a hole that isn't inside it"
      :overlap(first, second) => "{first} overlaps {second} by more than snap"
      :tangled(near) => "too many sides cross within snap of ({near.x}, {near.y})"
    }
  }
}

pub fn snap_of(design: Design) -> F64 { design.snap else (design.min_neck / 100.0) }

// Lists the design's polygons. Other modules know a polygon by its position here.
pub fn polygons_of(design: Design) -> List<(Source, Polygon)> {
  List.filled_by(design.silhouettes.size, at => (Source.silhouette(at), design.silhouettes[at]))
    + List.filled_by(design.mesh.size, at => (Source.cell(at), design.mesh[at]))
}

pub fn polygon_of(design: Design, source: Source) -> read Polygon {
  match source {
    :cell(at) => design.mesh[at]
    :silhouette(at) => design.silhouettes[at]
  }
}

pub fn check_numbers(design: Design) fails Problem {
  if not min_length <= design.min_neck <= max_length { fail :bad_min_neck }
  if not 0.0 <= design.tolerance <= max_length { fail :bad_tolerance }
  if design.snap is some(snap) and not min_length <= snap <= max_length { fail :bad_snap }
  reach = snap_of(design) * max_snaps_from_origin
  for (source, polygon) in polygons_of(design) {
    for ring in polygon.rings() {
      if not ring.all(corner => corner.x.abs() <= reach and corner.y.abs() <= reach) {
        fail :bad_point(source)
      }
    }
  }
}
