// The rules in NOTES.md, checked from a design and the puzzle that came back.

import jigsaw { Design, Point, Polygon, Puzzle, Tab, point }
import random
import ./designs { unchecked_cut }
import ./machine { checked_plan }
import ./ruler {
  Line, cross, distance_to, is_inside, jogs, length_of, lines_along, lines_around, longest_thin_run,
  narrows, upright, way_through,
}

// Cuts a puzzle, and checks every rule. Each silhouette should make `parts` pieces.
pub fn checked_cut(design: Design, seed: Int = 1, parts: Int = 1) -> Puzzle {
  puzzle = unchecked_cut(design, seed)
  expect_each_edge_cut_once(puzzle)
  expect_no_cuts_cross(puzzle)
  expect_shape_filled(design, puzzle)
  expect_no_hairs(design, puzzle)
  expect_pieces_in_order(puzzle)
  expect_safe_tabs(design, puzzle)
  expect_plain_edges_reported(design, puzzle)
  expect unlisted_necks(design, puzzle) == []
  expect_touches_reported(puzzle)
  expect_stretches_reported(design, puzzle)
  expect_thin_necks_are_real(design, puzzle)
  expect_cracks_reported(design, puzzle)
  expect_loose_pieces_reported(puzzle)
  expect_silhouettes_kept(design, puzzle, parts)
  _ = checked_plan(puzzle)
  if not design.silhouettes.is_empty() { _ = checked_plan(puzzle, silhouettes_first: true) }
  puzzle
}

type LineKey = (u64, u64, u64, u64)

fn key(from: Point, to: Point) -> LineKey {
  (from.x.bits(), from.y.bits(), to.x.bits(), to.y.bits())
}

// Every line of every outline is cut once and nothing else is, and neighbors are those that share
// one.
fn expect_each_edge_cut_once(puzzle: Puzzle) {
  var uncut = Map<LineKey, Int>()
  for number, piece in puzzle.pieces {
    for (from, to) in lines_around(piece.shape) {
      expect from != to and not uncut.has(key(from, to))
      uncut[key(from, to)] = number
    }
  }

  for number, piece in puzzle.pieces {
    touching =
      Set.of(lines_around(piece.shape).filter_map(((from, to)) => uncut.get(key(to, from))))
    expect piece.neighbors.sorted() == touching.keys().sorted() and not touching.has(number)
  }

  for cut in puzzle.cuts {
    for (from, to) in lines_along(cut.path) {
      expect uncut.swap_remove(key(from, to)) == cut.left
      expect uncut.swap_remove(key(to, from)) == cut.right
    }
  }

  expect uncut.is_empty()
  expect puzzle.cuts.map(cut => cut.right is none).is_sorted()
}

fn expect_no_cuts_cross(puzzle: Puzzle) {
  lines =
    puzzle.cuts.flat_map(cut => lines_along(cut.path)).sorted_by(line => min(line.0.x, line.1.x))
  for at, line in lines {
    for other in lines[at + 1..] {
      if min(other.0.x, other.1.x) > max(line.0.x, line.1.x) { break }
      expect not cross(line, other)
    }
  }
}

// A spot in the shape is in exactly one piece, and any other is in none. There's also nothing
// beyond a border cut, or a shared edge would have been cut twice as two borders, unless a crack
// was drawn there that's wider than snap.
fn expect_shape_filled(design: Design, puzzle: Puzzle) {
  given = design.mesh + design.silhouettes
  given_lines = given.flat_map(shape => lines_around(shape))
  snap = design.snap else (design.min_neck / 100.0)
  slack = 5.0 * snap
  var rng = random.new(1)
  for piece in puzzle.pieces {
    corners = rng.sample(piece.shape.outline, 2)
    spot = corners[0].mix(corners[1], 2.0 * rng.float() - 0.5)
    if distance_to(spot, given_lines) < slack { continue }
    expect puzzle.pieces.count(each => is_inside(spot, each.shape))
      == Int(given.any(shape => is_inside(spot, shape)))
  }

  for cut in puzzle.cuts {
    step = cut.path[1] - cut.path[0]
    if cut.right is not none or step.length() < design.min_neck { continue }

    // This is off the middle, where another cell often has a corner.
    (place, across) = (cut.path[0] + step * 0.49, point(step.y, -step.x) / step.length())
    is_clear = [slack, 0.1 * snap, 1.2 * snap].map(away => {
      not given.any(shape => is_inside(place + across * away, shape))
    })

    probe = (place - across * (4.0 * snap), place + across * (4.0 * snap))
    expect is_clear[0] or (is_clear[1] and is_clear[2]) or widest_gap(probe, given) > snap
  }
}

// Returns the longest part of a line that's between two polygons.
fn widest_gap(line: Line, given: [Polygon]) -> F64 {
  step = line.1 - line.0
  sides = given.flat_map(shape => lines_around(shape)).filter(side => cross(line, side))
  parts = sides
    .map(((from, to)) => (from - line.0).cross(to - from) / step.cross(to - from))
    .sorted_by(part => part)
  var widest = 0.0
  for at in 1..parts.size {
    if given.any(shape => is_inside(line.0 + step * ((parts[at - 1] + parts[at]) / 2.0), shape)) {
      continue
    }

    widest = max(widest, (parts[at] - parts[at - 1]) * step.length())
  }

  widest
}

// Apart from its tabs, a piece stays within 100 snaps of the polygons that it's made from.
fn expect_no_hairs(design: Design, puzzle: Puzzle) {
  reach = 100.0 * (design.snap else (design.min_neck / 100.0))
  for number, piece in puzzle.pieces {
    drawn = match piece.origin {
      :cells(cells) => cells.map(cell => design.mesh[cell])
      :silhouette(at) => [design.silhouettes[at]]
    }

    sides = drawn.flat_map(shape => lines_around(shape))
    corners = Set.of(sides.map(side => key(side.0, side.0)))
    for cut in puzzle.cuts {
      if cut.left != number and cut.right != number { continue }
      for place in cut.path {
        if corners.has(key(place, place)) { continue }
        if cut.joint is :tab(tab) and tab.outline.has(place) { continue }
        expect distance_to(place, sides) <= reach or drawn.any(shape => is_inside(place, shape))
      }
    }
  }
}

fn expect_pieces_in_order(puzzle: Puzzle) {
  places = puzzle.pieces.map(piece => match piece.origin {
    :cells(cells) => (0, cells[0])
    :silhouette(at) => (1, at)
  })

  expect places.is_sorted()
  for piece in puzzle.pieces {
    if piece.origin is :cells(cells) {
      expect every at in 1..cells.size { cells[at - 1] < cells[at] }
    }
  }
}

fn expect_safe_tabs(design: Design, puzzle: Puzzle) {
  for at, cut in puzzle.cuts {
    :tab(tab) = cut.joint else continue
    owner_lines = lines_around(puzzle.pieces[tab.owner].shape)
    expect lines_along(tab.outline).all(line => owner_lines.has(line) and cut.path.has(line.0))
    expect tab.neck >= design.min_neck
    expect_neck_and_lock(tab)

    // No part of a tab is more than 5 necks from its foot.
    reach = 5.0 * tab.neck + design.min_neck
    for other_at, other in puzzle.cuts {
      lines = lines_along(other.path)
      if other_at == at or distance_to(tab.outline[0], lines) > reach { continue }
      tab_lines = lines_along(tab.outline)
      expect tab.outline.all(each => distance_to(each, lines) >= design.min_neck)
      expect other.path.all(each => distance_to(each, tab_lines) >= design.min_neck)
    }
  }
}

fn expect_neck_and_lock(tab: Tab) {
  outline = upright(tab.outline)
  right = flank(outline)
  left = flank(outline.reversed().map(each => point(-each.x, each.y)))
  left_lines = lines_along(left.map(each => point(-each.x, each.y)))
  expect right.all(each => distance_to(each, left_lines) >= 0.9999 * tab.neck)
  for side in [right, left] {
    expect side.any(each => each.x < side[side.size - 1].x - 0.2 * tab.neck)
  }
}

// Follows a tab from its right foot, in to the neck and out to the widest part of the head.
fn flank(outline: [Point]) -> List<Point> {
  var at = 0
  while outline[at + 1].x < outline[at].x { at += 1 }
  while outline[at + 1].x > outline[at].x { at += 1 }
  copy outline[..=at]
}

fn expect_plain_edges_reported(design: Design, puzzle: Puzzle) {
  for at, cut in puzzle.cuts {
    expect puzzle.plain_edges.count(each => each == at)
      == Int(cut.right is not none and cut.joint is not :tab(_))
    if cut.right is some(right) {
      is_beside_silhouette =
        [cut.left, right].any(piece => puzzle.pieces[piece].origin is :silhouette(_))
      expect (cut.joint == :plain(:silhouette)) == is_beside_silhouette
    }

    length = lines_along(cut.path).sum(((from, to)) => (to - from).length())
    if cut.joint is :plain(:too_short) { expect length < 4.5 * design.min_neck }
    if cut.joint is :plain(:crowded) { expect length >= 4.5 * design.min_neck }
  }
}

// Returns the lines that `thin_necks` has for a piece.
fn entries_of(piece: Int, puzzle: Puzzle) -> List<Line> {
  puzzle.thin_necks.filter(neck => neck.piece == piece).map(neck => (neck.from, neck.to))
}

// Returns the necks that have no entry, and no excuse for that. The package looks for necks before
// it grows tabs, so a neck that a tab made would show here too.
pub fn unlisted_necks(design: Design, puzzle: Puzzle) -> List<Line> {
  slack = design.min_neck / 100.0
  var unlisted = List<Line>()
  for number, piece in puzzle.pieces {
    (entries, sides) = (entries_of(number, puzzle), lines_around(piece.shape))
    all = narrows(piece.shape, 0.9999 * design.min_neck)
    is_stepped = has_steps(number, design, puzzle)
    for (from, to) in all {
      if distance_to(from.mix(to, 0.5), entries) < slack { continue }

      // A narrow may only be left out as a step, or as one of several in a place that's listed.
      // Between parallel sides, rounding decides how many there are.
      is_excused = is_stepped or entries.any(line => {
        excess = length_of([from, to]) - length_of([line.0, line.1])
        excess > -slack and (all.size > 2 or excess < slack)
      })

      // Even then, a place that plainly widens on both sides needs an entry somewhere along it.
      is_plainly_missed = way_through((from, to), sides, design.min_neck / 2.0) is some(way)
        and not entries.any(line => cross(line, way))
      if is_plainly_missed or not is_excused { unlisted.push((from, to)) }
    }
  }

  unlisted
}

// A tab winds one way and then the other, but that isn't a step.
pub fn has_steps(piece: Int, design: Design, puzzle: Puzzle) -> Bool {
  var on_tabs = List<Point>()
  for cut in puzzle.cuts {
    if cut.left != piece and cut.right != piece { continue }
    if cut.joint is :tab(tab) { on_tabs.extend(tab.outline) }
  }

  found = jogs(puzzle.pieces[piece].shape, design.min_neck / 3.0)
  found.any(((from, to)) => not (on_tabs.has(from) or on_tabs.has(to)))
}

fn expect_touches_reported(puzzle: Puzzle) {
  for number, piece in puzzle.pieces {
    for corner in repeated_corners(lines_around(piece.shape)) {
      expect entries_of(number, puzzle).count(line => line == (corner, corner)) == 1
    }
  }
}

// A piece with no entry doesn't stay thin for long beside any straight side.
fn expect_stretches_reported(design: Design, puzzle: Puzzle) {
  limit = 0.99 * design.min_neck
  for number, piece in puzzle.pieces {
    if not entries_of(number, puzzle).is_empty() { continue }
    sides = lines_around(piece.shape)
    expect sides.all(side => longest_thin_run(side, sides, limit) <= 3.5 * design.min_neck)
  }
}

// Each entry is a short line across its piece, or a point where that touches itself or has parted.
fn expect_thin_necks_are_real(design: Design, puzzle: Puzzle) {
  slack = design.min_neck / 100.0
  for neck in puzzle.thin_necks {
    piece = puzzle.pieces[neck.piece]
    sides = lines_around(piece.shape)
    expect (neck.to - neck.from).length() < design.min_neck
    expect distance_to(neck.from, sides) < slack and distance_to(neck.to, sides) < slack
    if neck.from == neck.to {
      falls_apart = piece.origin is :silhouette(_)
        and puzzle.pieces.count(each => each.origin == piece.origin) > 1
      drawn = (design.mesh + design.silhouettes).flat_map(shape => shape.rings())
      meeting = drawn.count(
        outline => distance_to(neck.from, lines_around(Polygon { outline })) < 3.0 * slack
      )
      expect falls_apart
        or repeated_corners(sides).has(neck.from)
        or (meeting > 1 and sides.any(side => side.0 == neck.from))
    } else {
      expect is_inside(neck.from.mix(neck.to, 0.5), piece.shape)
    }
  }
}

fn repeated_corners(sides: [Line]) -> List<Point> {
  var seen = Set<LineKey>(), repeated = List<Point>()
  for (corner, _) in sides {
    if seen.has(key(corner, corner)) { repeated.push(corner) }
    seen.add(key(corner, corner))
  }

  repeated
}

// A crack's line crosses empty space between its pieces' borders. No long one is missed along a
// straight side, unless a third piece could be in the way.
fn expect_cracks_reported(design: Design, puzzle: Puzzle) {
  var borders = List.filled(puzzle.pieces.size, List<Line>())
  for cut in puzzle.cuts {
    if cut.right is none { borders[cut.left].append(lines_along(cut.path.reversed())) }
  }

  slack = design.min_neck / 1000.0
  for crack in puzzle.cracks {
    expect 0.0 < (crack.to - crack.from).length() < design.min_neck
    expect distance_to(crack.from, borders[crack.first]) < slack
    expect distance_to(crack.to, borders[crack.second]) < slack
    expect not puzzle.pieces.any(piece => is_inside(crack.from.mix(crack.to, 0.5), piece.shape))
  }

  limit = 0.99 * design.min_neck
  for piece, sides in borders {
    for side in sides {
      runs = borders.map(others => longest_thin_run(side, others, limit))
      other = runs.find_max_by(run => run) else continue
      if other != piece
          and runs[other] > 3.5 * design.min_neck
          and runs.count(run => run > 0.0) == 1 {
        pair = (min(piece, other), max(piece, other))
        expect puzzle.cracks.any(crack => (crack.first, crack.second) == pair)
      }
    }
  }
}

// What isn't listed is one whole group, and no other group is larger.
fn expect_loose_pieces_reported(puzzle: Puzzle) {
  ordinary = List
    .filled_by(puzzle.pieces.size, at => Int(at))
    .filter(at => puzzle.pieces[at].origin is :cells(_))
  held = ordinary.filter(piece => not puzzle.loose_pieces.has(piece))
  expect (held + puzzle.loose_pieces).sorted() == ordinary
  for piece in ordinary {
    group = lifted_with(piece, puzzle)
    if held.has(piece) { expect group == held } else { expect group.size <= held.size }
  }
}

// Returns a piece and all that tabs would pull up with it.
fn lifted_with(piece: Int, puzzle: Puzzle) -> List<Int> {
  var group: List<Int> = [piece]
  for _ in puzzle.pieces {
    for cut in puzzle.cuts {
      (:tab(_), some(right)) = (cut.joint, cut.right) else continue
      if group.has(cut.left) { group.push_unique(right) }
      if group.has(right) { group.push_unique(cut.left) }
    }
  }

  group.sorted()
}

fn expect_silhouettes_kept(design: Design, puzzle: Puzzle, parts: Int) {
  slack = design.min_neck / 25.0
  for at, drawn in design.silhouettes {
    made = puzzle.pieces.filter(piece => piece.origin == :silhouette(at))
    expect made.size == parts
    (wanted, got) = (lines_around(drawn), made.flat_map(piece => lines_around(piece.shape)))
    expect wanted.all(line => distance_to(line.0, got) < slack)
    expect got.all(line => distance_to(line.0, wanted) < slack)
  }
}
