import ../geometry/shapes { distance, point, signed_area }

const middling = Proposal {
  profile: Profile.smallest(),
  neck: 1.0,
  clearance: 1.0,
  place: 0.5,
  stands_right: false,
}

fn track(points: [(F64, F64)]) -> Track { Track(points.map(((x, y)) => point(x, y))) }

test "a tab stands on either side of its edge, and the edge keeps its direction" {
  stands_right = each(true, false)
  seated =
    track([(0, 0), (10, 0)]).seat(Proposal { ..middling, stands_right }) else panic("it fits")
  expect seated.path.first_items(2) == [point(0, 0), point(4, 0)]
  expect seated.path.last_items(2) == [point(6, 0), point(10, 0)]
  expect seated.path.any(each => each.y < -1.0) == stands_right
  expect signed_area(seated.outline) > 0.0 and seated.neck == 1.0
}

test "a tab needs a margin beside each foot" {
  expect track([(0, 0), (4.41, 0)]).seat(middling) is not none
  expect track([(0, 0), (4.39, 0)]).seat(middling) is none
}

test "a tab bridges a gentle bend, but not a sharp one" {
  seated = track([(0, 0), (5, 1), (10, 0)]).seat(middling) else panic("it fits")
  expect not seated.path.has(point(5, 1)) and seated.footprint.has(point(5, 1))
  expect seated.neck.is_near(0.98, 0.001)
  expect track([(0, 0), (5, 2), (10, 0)]).seat(middling) is none
}

test "nor may the edge bend sharply within a margin" {
  (bend, fits) = each((7.1, false), (7.3, true))
  bent = track([(0, 0), (bend, 0), (bend, bend - 10.0)])
  expect (bent.seat(middling) is not none) == fits
}

test "a tab keeps clear of its own edge, where that doubles back" {
  hairpin = track([(0, 0), (20, 0), (20, 2), (0, 2)])
  place = each(0.2, 0.8)
  expect hairpin.seat(Proposal { ..middling, place }) is none
  expect hairpin.seat(Proposal { ..middling, place, stands_right: true }) is not none
}
