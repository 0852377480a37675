// Tells the necks that really pinch a polygon from those that are only steps along a taper.

import ./necks { Neck, find_necks }
import ./rungs { Boundary, Walk }
import ./shapes { Point }

// A place is only narrower than a neck if it's by this part of the limit.
const narrowing = 0.02

// An arm keeps its width for over this part of its length. One step of a taper takes half at most,
// even on a curve that levels out.
const even_share = 0.6

// The walks each way from a neck, where the polygon gets narrower along the `inward` one.
data Taper { inward: Walk, outward: Walk }

// Returns the first neck that's wanted, and is a pinch. Each ring has the polygon on its left.
pub fn find_pinch(rings: [List<Point>], limit: F64, is_wanted: fn(Neck) -> Bool) -> Neck? {
  necks = find_necks(rings, limit).filter(neck => is_wanted(neck))
  if necks.is_empty() { return none }
  boundary = Boundary(rings, limit)
  necks.first_where(neck => is_pinch(neck, boundary))
}

// Among steps, a neck only counts if the polygon widens on both sides of it before it gets any
// narrower, or if it's the root of an arm. Any other neck counts, however slight it is.
pub fn is_pinch(neck: Neck, boundary: Boundary) -> Bool {
  match taper_through(neck, boundary) {
    none => true  // It widens on both sides.
    some(taper) => not taper.is_among_steps() or taper.is_root_of_arm(boundary)
  }
}

// Returns none if the polygon gets no narrower on either side of a neck before it widens.
fn taper_through(neck: Neck, boundary: Boundary) -> Taper? {
  var ways = boundary.walks_from(neck, neck.span.length() - narrowing * boundary.limit)

  // They take turns, since the way that widens may be far longer.
  while not ways.any(walk => walk.ending == :narrower) {
    if ways.all(walk => walk.ending is not none) { return none }
    for edit walk in ways { boundary.advance(edit walk) }
  }

  if ways[0].ending != :narrower { ways.reverse() }
  var taper = Taper { inward: ways[0], outward: ways[1] }
  while not taper.is_decided() { boundary.advance(edit taper.outward) }
  taper
}

// The outward walk needn't be finished if there are steps, and it's already too long for an arm.
fn Taper.is_decided(self) -> Bool {
  @outward.ending is not none or (@outward.reach >= @inward.reach and @is_among_steps())
}

fn Taper.is_among_steps(self) -> Bool { @inward.has_steps or @outward.has_steps }

// An arm runs from where the polygon widens to a tip, and keeps the neck's width for most of that.
fn Taper.is_root_of_arm(self, boundary: Boundary) -> Bool {
  if @outward.ending != :wider { return false }
  var to_tip = @inward.restarted(least: 0.0)
  while to_tip.ending is none { boundary.advance(edit to_tip) }
  @inward.reach > even_share * (@outward.reach + to_tip.reach)
}
