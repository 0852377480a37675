// Chooses a tab for each shared edge, by trying random ones against all that's been cut so far.

import random
import ../design { Design }
import ../geometry/shapes { Bounds, Point, encloses, have_same_ends }
import ../mesh/layout { Edge, Layout, Region }
import ../puzzle { Cut, Joint, Tab }
import ./catalog { Catalog }
import ./gauge { Gauge }
import ./profile { Profile }
import ./seating { Proposal, Seated, Track, crowds }

// These two are in units of `min_neck`. The smallest neck has a little to spare for what a curve
// takes off it, and the shortest edge just holds the smallest tab and its margins.
const smallest_neck = 1.02
const shortest_edge = 4.5

// Where there's room, a neck is about this part of its piece's width.
const usual_neck = 0.12

// However thin the material may be, a tab keeps this part of its neck clear, so as not to look
// crowded.
const usual_clearance = 0.7

const random_tries = 100
const shrink_per_try = 0.95

// When no random tab fits, the smallest is tried at this many places each way from the middle.
const last_resort_places = 16

// Returns a cut for each edge, in the same order.
pub fn grow_tabs(laid_out: Layout, asked: Design, edit rng: random.Rng) -> List<Cut> {
  claim result.size == laid_out.edges.size
  claim every at, cut in result { is_cut_for(cut, laid_out.edges[at], laid_out.regions) }
  claim every cut in result { has_sound_joint(cut, asked.min_neck) }

  tracks = laid_out.edges.map(edge => Track(edge.path))
  var board = Board(laid_out, asked)

  // Short edges go first, since they have the fewest tabs to choose from. Ties are shuffled, or
  // balancing would point a whole row of tabs the same way.
  var order = List.filled_by(tracks.size, at => at)
  rng.shuffle(edit order)
  for at in order.sorted_by(at => tracks[at].length()) {
    edge = laid_out.edges[at]
    right = edge.right else continue
    if joint_without_tab(edge, laid_out.regions, asked.min_neck) is not :plain(:crowded) {
      continue
    }

    site = Site { at, track: tracks[at], left: edge.left, right }
    if board.choose(site, edit rng) is some(chosen) { board.place(site, chosen) }
  }

  board.cuts
}

// An edge that's worth trying counts as crowded until a tab is found for it.
fn joint_without_tab(edge: Edge, regions: [Region], min_neck: F64) -> Joint {
  right = edge.right else return :border
  if regions[edge.left].origin is :silhouette(_) or regions[right].origin is :silhouette(_) {
    :plain(:silhouette)
  } else if Track(edge.path).length() < shortest_edge * min_neck {
    :plain(:too_short)
  } else {
    :plain(:crowded)
  }
}

// Only a shared edge between ordinary pieces may get a tab. A tab doesn't move its edge's ends, and
// any other edge is cut as it was drawn.
pub spec fn is_cut_for(cut: Cut, edge: Edge, regions: [Region]) -> Bool {
  cut.left == edge.left
    and cut.right == edge.right
    and (cut.joint is :border) == (edge.right is none)
    and if cut.joint is :tab(_) {
      edge.right is some(right)
        and is_ordinary(edge.left, regions)
        and is_ordinary(right, regions)
        and have_same_ends(cut.path, edge.path)
    } else {
      identical(cut.path, edge.path)
    }
}

pub spec fn has_sound_joint(cut: Cut, min_neck: F64) -> Bool {
  :tab(tab) = cut.joint else return true
  tab.neck >= min_neck and (tab.owner == cut.left or cut.right == tab.owner)
}

spec fn is_ordinary(piece: Int, regions: [Region]) -> Bool {
  0 <= piece < regions.size and regions[piece].origin is :cells(_)
}

// A shared edge that's looking for a tab.
data Site { at: Int, track: read Track, left: Int, right: Int }

// A tab that's safe to place.
data Candidate { path: List<Point>, tab: Tab }

spec fn suits(found: Candidate?, site: Site, min_neck: F64) -> Bool {
  chosen = found else return true
  chosen.tab.neck >= min_neck
    and (chosen.tab.owner == site.left or chosen.tab.owner == site.right)
    and have_same_ends(chosen.path, site.track.path)
}

type Board {
  laid_out: read Layout,
  min_neck: F64,
  cuts: List<Cut>,
  bounds: List<Bounds>,  // Around each cut.
  surplus: List<Int>,    // Each piece's tabs, less its sockets.
  placed: Catalog,
}

fn Board.new(laid_out: Layout, asked: Design) -> Board {
  cuts = laid_out.edges.map(edge => {
    joint = joint_without_tab(edge, laid_out.regions, asked.min_neck)
    Cut { path: edge.path, left: edge.left, right: edge.right, joint }
  })

  bounds = cuts.map(cut => Bounds.around(cut.path))
  surplus = List.filled(laid_out.regions.size, 0)
  Board {
    laid_out,
    min_neck: asked.min_neck,
    cuts,
    bounds,
    surplus,
    placed: Catalog(asked.tolerance),
  }
}

// Returns the first safe tab that matches no other, or else the safe one that matches fewest.
//
// It starts with a tab of the usual size near the middle, on the piece that has fewer. Later tries
// vary more, and until one is safe they get smaller and change sides.
fn Board.choose(self, site: Site, edit rng: random.Rng) -> Candidate? {
  claim suits(result, site, @min_neck)

  lead = @surplus[site.left] - @surplus[site.right]
  var stands_right = if lead == 0 { rng.chance(0.5) } else { lead < 0 }
  var neck = max(usual_neck * @piece_width(site), smallest_neck * @min_neck)
  var best: Candidate? = none, fewest_matches = Int.max_value()
  for tries in 0..random_tries {
    spread = 0.4 + 0.6 * F64(tries) / F64(random_tries)
    place = 0.5 + spread * (rng.float() - 0.5)
    wanted = neck * (1.0 + spread * (rng.float() - 0.5))
    proposal = @proposal(Profile.random(edit rng), wanted, place, stands_right)
    if @if_safe(site, proposal) is some(found) {
      matches = @placed.count_matches(Gauge(found.tab.outline), fewest_matches)
      if matches == 0 { return found }
      if matches < fewest_matches {
        best = found
        fewest_matches = matches
      }
    } else if best is none {
      neck *= shrink_per_try
      stands_right = not stands_right
    }

    // Once the shapes are used up, every try has many matches, and more tries are slow and futile.
    if best is not none and tries * fewest_matches > 3 * random_tries { break }
  }

  best else @last_resort(site)
}

fn Board.last_resort(self, site: Site) -> Candidate? {
  claim suits(result, site, @min_neck)

  for step in 0..=last_resort_places {
    stray = 0.5 * F64(step) / F64(last_resort_places)
    for place in [0.5 - stray, 0.5 + stray] {
      for stands_right in [true, false] {
        proposal = @proposal(Profile.smallest(), 0.0, place, stands_right)
        if @if_safe(site, proposal) is some(found) { return found }
      }
    }
  }

  none
}

// The length that a tab should be in proportion to: the width of the smaller piece, or less on an
// edge that's short for its pieces.
fn Board.piece_width(self, site: Site) -> F64 {
  area = min(@laid_out.regions[site.left].area, @laid_out.regions[site.right].area)
  min(area.sqrt(), 1.5 * site.track.length())
}

fn Board.proposal(
  self,
  shape: Profile,
  wanted_neck: F64,
  place: F64,
  stands_right: Bool,
) -> Proposal {
  neck = max(wanted_neck, smallest_neck * @min_neck)
  clearance = max(usual_clearance * neck, @min_neck)
  Proposal { profile: shape, neck, clearance, place, stands_right }
}

// Only the two pieces' own cuts need checking, since all others are behind those. A tab that's
// grown on one of them later is checked against this one then.
fn Board.if_safe(self, site: Site, proposal: Proposal) -> Candidate? {
  claim suits(result, site, @min_neck)

  seated = try site.track.seat(proposal)
  if not seated.neck >= @min_neck { return none }
  reach = Bounds.around(seated.footprint).grown(proposal.clearance)
  for piece in [site.left, site.right] {
    for ring in @laid_out.regions[piece].rings {
      for other in ring {
        if other == site.at or not reach.overlaps(@bounds[other]) { continue }
        path = @cuts[other].path
        if crowds(seated.outline, path, proposal.clearance) { return none }

        // A small hole could lie wholly within the tab.
        if encloses(seated.footprint, path[0]) { return none }
      }
    }
  }

  owner = if proposal.stands_right { site.left } else { site.right }
  Candidate { path: seated.path, tab: Tab { owner, outline: seated.outline, neck: seated.neck } }
}

fn Board.place(edit self, site: Site, chosen: Candidate) {
  claim @cuts.size == old @cuts.size
  claim every at, cut in @cuts { at == site.at or identical(cut, (old @cuts)[at]) }
  claim identical(@cuts[site.at], Cut {
    ..(old @cuts)[site.at],
    path: chosen.path,
    joint: :tab(chosen.tab),
  })

  gain = if chosen.tab.owner == site.left { 1 } else { -1 }
  @surplus[site.left] += gain
  @surplus[site.right] -= gain
  @placed.add(Gauge(chosen.tab.outline))
  @bounds[site.at] = Bounds.around(chosen.path)
  @cuts[site.at].path = chosen.path
  @cuts[site.at].joint = :tab(chosen.tab)
}
