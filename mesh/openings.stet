// Finds where a ring of material has been opened along a length.
//
// A hole that touches its outline with a flat side, or with a fine curve, is welded to it at
// several points. What's left never passes through a point twice, so only the design shows the
// touch.

import ../geometry/shapes {
  Bounds, Point, Polygon, corners_around, encloses, side_at, turn_between,
}
import ./allowances { max_shift }
import ./outlines { Outlines }

// A curve that touches a side leaves sharp tips. A figure that leaves none just takes a bite.
const sharp_tip = F64(40).to_radians()

// `rings` bound what's left of `drawn`, which has had some figures carved from it. Returns the tips
// that are left wherever a hole, or a figure that's inside, met the outline or another of them.
pub fn find_openings(
  rings: [List<Point>],
  drawn: Polygon,
  carved: [List<Point>],
  snap: F64,
  min_neck: F64,
) -> List<List<Point>> {
  (own, reach) = (drawn.rings().size, max_shift * snap)
  bounds = Bounds.around(drawn.outline).grown(snap)
  figures = carved.filter(figure => figure.all(each => bounds.overlaps(Bounds.at(each))))
  if own + figures.size < 2 { return [] }
  all = Outlines(drawn.rings() + figures)
  var tips_by_pair = Map<(Int, Int), List<Point>>()
  for ring in rings {
    for at, corner in ring {
      arriving = side_at(ring, (at - 1).floor_mod(ring.size)).direction()
      leaving = side_at(ring, at).direction()
      if arriving.cross(leaving) <= 0.0 { continue }
      met = all.rings_near(corner, reach)
      if met.size < 2 { continue }

      // A traced tip ends in a blunt step, so it's looked at from farther off too.
      is_sharp = is_sharp_from(0.0, ring, at) or is_sharp_from(min_neck / 2.0, ring, at)
      near = met.filter(number => number < own or is_sharp)
      for count, second in near {
        for first in near[..count] { tips_by_pair.get_or_insert((first, second), []).push(corner) }
      }
    }
  }

  tips_by_pair.retain(((first, second), _) => {
    [first, second].all(number => number < own or is_inside(figures[number - own], drawn, snap))
  })

  tips_by_pair.values()
}

// Judges a corner by the first ones before and after it that are over some distance away.
fn is_sharp_from(away: F64, ring: [Point], at: Int) -> Bool {
  (before, after) = corners_around(ring, at, away)
  turn_between(before - ring[at], after - ring[at]).abs() < sharp_tip
}

// Says whether a figure is in a polygon, apart from corners that are on its boundary.
fn is_inside(figure: [Point], drawn: Polygon, snap: F64) -> Bool {
  boundary = Outlines(drawn.rings())
  clear = figure.filter(corner => boundary.rings_near(corner, snap).is_empty())
  not clear.is_empty() and clear.all(corner => {
    encloses(drawn.outline, corner) and not drawn.holes.any(hole => encloses(hole, corner))
  })
}
