// Says whether two tabs match.
//
// Think of laying one tab on the other with their edges in line, and sliding it along. They match
// if somewhere their outlines are all within the tolerance of each other. A gauge tests that as
// calipers would, by how far the head and each shoulder reach in several directions. Outlines that
// are close reach about as far in every direction, so a gauge errs on the side of a match.

import ../geometry/shapes { Point, Segment, point }
import ./profile { steps_to_crown, steps_to_head }

// Measures the points of an outline from `first` to `last`.
data Probe { first: Int, last: Int, direction: Point }

const probe_count = 14

// The level probes come first in their groups, and each probe is followed by its mirror image.
const level_head_probe = 0
const level_shoulder_probe = 8

// Rounding a tab's points changes its measures by less than this part of its largest coordinate.
const rounding = 32.0 * F64.epsilon()

const probes: List<Probe> = probes_from_both_sides()

fn probes_from_both_sides() -> List<Probe> {
  end = 2 * steps_to_crown
  head = [0.0, -20.0, 30.0, 60.0].map(angle => Probe.at(angle, steps_to_head, end - steps_to_head))
  shoulder = [180.0, 160.0, 225.0].map(angle => Probe.at(angle, 0, steps_to_head))
  (head + shoulder).flat_map(right => {
    direction = point(-right.direction.x, right.direction.y)
    [right, Probe { first: end - right.last, last: end - right.first, direction }]
  })
}

fn Probe.at(degrees: F64, first: Int, last: Int) -> Probe {
  Probe { first, last, direction: point(degrees.to_radians().cos(), degrees.to_radians().sin()) }
}

// Each probe is a straight jaw that's brought up to the tab, and its reading is where the jaw
// crosses the edge. So sliding the tab adds the same to every reading.
//
// `blur` is added to the tolerance, or rounding alone could tell two tabs of one shape apart.
pub type Gauge { pub readonly height: F64, readings: [F64; probe_count], blur: F64 }

pub fn Gauge.new(outline: [Point]) -> Gauge {
  across = Segment { from: outline[outline.size - 1], to: outline[0] }.direction()
  upright =
    outline.map(each => point(across.dot(each - outline[0]), across.cross(each - outline[0])))
  var readings = [0.0; probe_count]
  for at, probe in probes {
    var reach = -F64.infinity()
    for each in upright[probe.first..=probe.last] { reach = max(reach, each.dot(probe.direction)) }
    readings[at] = reach / probe.direction.x
  }

  blur =
    rounding * max(outline[0].max_abs_component(), outline[outline.size - 1].max_abs_component())
  Gauge { height: upright[steps_to_crown].y, readings, blur }
}

fn Gauge.least_height(self) -> F64 { @height - @blur }

fn Gauge.most_height(self) -> F64 { @height + @blur }

pub fn Gauge.head_width(self) -> F64 { @width_at(level_head_probe) }

pub fn Gauge.neck_width(self) -> F64 { @width_at(level_shoulder_probe) }

fn Gauge.width_at(self, probe: Int) -> F64 { @readings[probe] - @readings[probe + 1] }

pub fn Gauge.matches(self, other: Gauge, tolerance: F64) -> Bool {
  spec is_as_tall = @height - @blur <= other.height + other.blur + tolerance
    and other.height - other.blur <= @height + @blur + tolerance
  spec allowed = tolerance + (@blur + other.blur)

  // Tabs of about one height match if any slide brings every jaw within the tolerance.
  claim every slide: F64 {
    if is_as_tall and @jaws_agree(other, slide, allowed) { result }
  }

  // They don't if their heights differ, or if two jaws call for different slides.
  claim if result { is_as_tall and @no_jaws_disagree(other, allowed) }

  @least_height() <= other.most_height() + tolerance
    and other.least_height() <= @most_height() + tolerance
    and @can_slide_onto(other, tolerance + (@blur + other.blur))
}

// The least and the most slide that bring one jaw within the tolerance of the other tab's.
spec fn Gauge.slides_for(self, other: Gauge, jaw: Int, tolerance: F64) -> (F64, F64) {
  require 0 <= jaw < probes.size

  (gap, play) = (other.readings[jaw] - @readings[jaw], tolerance / probes[jaw].direction.x.abs())
  (gap - play, gap + play)
}

spec fn Gauge.jaws_agree(self, other: Gauge, slide: F64, tolerance: F64) -> Bool {
  every jaw in 0..probes.size {
    @slides_for(other, jaw, tolerance).0 <= slide <= @slides_for(other, jaw, tolerance).1
  }
}

spec fn Gauge.no_jaws_disagree(self, other: Gauge, tolerance: F64) -> Bool {
  every jaw in 0..probes.size {
    every rival in 0..probes.size {
      not @slides_for(other, jaw, tolerance).0 > @slides_for(other, rival, tolerance).1
    }
  }
}

// Each probe allows a range of slides, and some slide has to be in them all.
fn Gauge.can_slide_onto(self, other: Gauge, tolerance: F64) -> Bool {
  claim every slide: F64 {
    if @jaws_agree(other, slide, tolerance) { result }
  }

  claim if result { @no_jaws_disagree(other, tolerance) }

  var least = -F64.infinity(), most = F64.infinity()
  for at, probe in probes {
    invariant every slide: F64 {
      if @jaws_agree(other, slide, tolerance) { least <= slide <= most }
    }

    invariant least <= most
    invariant every jaw in 0..at {
      not @slides_for(other, jaw, tolerance).0 > least
        and not @slides_for(other, jaw, tolerance).1 < most
    }

    slide = other.readings[at] - @readings[at]
    play = tolerance / probe.direction.x.abs()
    if slide - play > least { least = slide - play }
    if slide + play < most { most = slide + play }
    if least > most { return false }
  }

  true
}

// A tab's gauge, with its position in the cutting list.
pub data Gauged { cut: Int, gauge: Gauge }

// Two cuts whose tabs match, so that each may go into the other's socket. `first` is the earlier.
pub data FalseFit { first: Int, second: Int }

pub spec fn is_listed_if_matching(
  one: Gauged,
  other: Gauged,
  tolerance: F64,
  listed: [FalseFit],
) -> Bool {
  if one.cut < other.cut and one.gauge.matches(other.gauge, tolerance) {
    listed.has(FalseFit { first: one.cut, second: other.cut })
  } else {
    true
  }
}

pub spec fn is_pair(fit: FalseFit, one: Gauged, other: Gauged, tolerance: F64) -> Bool {
  fit.first == one.cut
    and fit.second == other.cut
    and one.cut < other.cut
    and one.gauge.matches(other.gauge, tolerance)
}

spec fn is_pair_either_way(fit: FalseFit, one: Gauged, other: Gauged, tolerance: F64) -> Bool {
  is_pair(fit, one, other, tolerance) or is_pair(fit, other, one, tolerance)
}

// Sorts the tabs by height, and compares each with those that are within the tolerance above it.
pub fn find_false_fits(tabs: [Gauged], tolerance: F64) -> List<FalseFit> {
  proved require tabs.all_distinct(tab => tab.cut)

  claim every one in tabs {
    every other in tabs { is_listed_if_matching(one, other, tolerance, result) }
  }

  claim every fit in result {
    any one in tabs {
      any other in tabs { is_pair(fit, one, other, tolerance) }
    }
  }

  claim result.all_distinct(fit => fit)

  rising = tabs.sorted_by(tab => tab.gauge.least_height())
  var found = List<FalseFit>()
  for at in 0..rising.size {
    invariant every i in 0..rising.size {
      every j in 0..rising.size {
        if i < at or j < at {
          is_listed_if_matching(rising[i], rising[j], tolerance, found)
        }
      }
    }

    invariant every fit in found {
      any i in 0..at {
        any j in i + 1..rising.size { is_pair_either_way(fit, rising[i], rising[j], tolerance) }
      }
    }

    found.extend(fits_above(at, rising, tolerance))
  }

  found
}

fn fits_above(at: Int, rising: [Gauged], tolerance: F64) -> List<FalseFit> {
  proved require 0 <= at < rising.size
  proved require rising.all_distinct(tab => tab.cut)
  proved require every i in 0..rising.size {
    every j in i..rising.size {
      not rising[j].gauge.least_height() < rising[i].gauge.least_height()
    }
  }

  claim every j in at..rising.size {
    is_listed_if_matching(rising[at], rising[j], tolerance, result)
      and is_listed_if_matching(rising[j], rising[at], tolerance, result)
  }

  claim every fit in result {
    any j in at + 1..rising.size { is_pair_either_way(fit, rising[at], rising[j], tolerance) }
  }

  claim result.all_distinct(fit => fit)

  lower = rising[at]
  var found = List<FalseFit>()
  for next in at + 1..rising.size {
    invariant every fit in found {
      any j in at + 1..next { is_pair_either_way(fit, lower, rising[j], tolerance) }
    }

    higher = rising[next]
    if higher.gauge.least_height() > lower.gauge.most_height() + tolerance { break }
    first = if lower.cut < higher.cut { lower } else { higher }
    second = if lower.cut < higher.cut { higher } else { lower }
    if first.gauge.matches(second.gauge, tolerance) {
      found.push(FalseFit { first: first.cut, second: second.cut })
    }
  }

  found
}
