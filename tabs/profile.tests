import ../geometry/shapes { distance, segment_at }

// Draws a profile upright, with a neck of 1.
fn Profile.upright(self) -> List<Point> { @outline(point(@width(), 0), point(0, 0)) }

fn expect_sound(outline: [Point]) {
  expect outline.size == 2 * steps_to_crown + 1
  (right, left) = (outline[..=steps_to_cheek], outline.reversed()[..=steps_to_cheek])
  expect right.all(a => left.all(b => distance(a, b) > 0.999_999))
  expect right[steps_to_cheek].x - right[steps_to_waist].x > 0.2
  expect left[steps_to_waist].x - left[steps_to_cheek].x > 0.2
  for at in 2..outline.size {
    turn = segment_at(outline, at - 2).direction().dot(segment_at(outline, at - 1).direction())
    expect turn > F64(35).to_radians().cos()
  }
}

test "every profile is smooth, keeps its neck, and overhangs on both sides" (seed: u32) {
  var rng = random.new(seed)
  drawn = Profile.random(edit rng)
  expect_sound(drawn.upright())
  expect drawn.width() >= Profile.smallest().width()
}

test "so does the smallest" { expect_sound(Profile.smallest().upright()) }

test "a tab stands on its feet, to their right" {
  outline = Profile.smallest().outline(point(3, 1), point(3, 5))
  expect outline.first() == point(3, 1) and outline.last() == point(3, 5)
  expect distance(outline[steps_to_crown], point(5.51, 3)) < 0.01
}
