import ./orbit { zero }

test "the shorter side spans 3 divided by the zoom, and up is positive" {
  wide = View(Point { re: -1.0, im: 2.0 }, 0.5, 12, 6)
  expect wide.point_at(6.0, 3.0) == Point { re: -1.0, im: 2.0 }
  expect wide.point_at(0.0, 0.0) == Point { re: -7.0, im: 5.0 }
  expect wide.pixel_center(11, 5) == Point { re: 4.5, im: -0.5 }
  expect View(zero, 1.0, 3, 5).pixel_center(0, 0) == Point { re: -1.0, im: 2.0 }
}

test "the fractal turns counterclockwise about the center, at the same scale" {
  center = Point { re: -1.0, im: 2.0 }
  expect View(center, 0.5, 12, 6, 30.0).point_at(6.0, 3.0) == center

  // What was 2 to the left of the center is now above it, and then below it.
  expect View(center, 0.5, 12, 6, -90.0).point_at(6.0, 1.0) == Point { re: -3.0, im: 2.0 }
  expect View(center, 0.5, 12, 6, 90.0).point_at(6.0, 5.0) == Point { re: -3.0, im: 2.0 }

  // What was to its right is now on the rising diagonal.
  diagonal = View(center, 0.5, 12, 6, 45.0).point_at(7.0, 2.0)
  expect diagonal.minus(Point { re: -1.0 + (2.0).sqrt(), im: 2.0 }).length() < 1e-15
}

// The prover can't tell that half a pixel is exact in a float, so this is a test.
test "a multiple of 90 degrees moves each point to where an editor would move its pixel" (
  width: Side,
  height: Side,
  place: [u32; 2],
  depth: u8,
) {
  (center, zoom) = (Point { re: -0.7453, im: 0.1127 }, 1.05.powi(depth))
  (x, y) = (Int(place[0]) % width, Int(place[1]) % height)
  (from_right, from_bottom) = (width - 1 - x, height - 1 - y)
  point = View(center, zoom, width, height).pixel_center(x, y)
  for start in [-360.0, 0.0] {
    expect View(center, zoom, height, width, start + 90.0).pixel_center(y, from_right) == point
    expect View(center, zoom, width, height, start + 180.0).pixel_center(from_right, from_bottom)
      == point
    expect View(center, zoom, height, width, start + 270.0).pixel_center(from_bottom, x) == point
    expect View(center, zoom, width, height, start + 360.0).pixel_center(x, y) == point
  }
}

// A pick writes the sign of a zero in its line.
test "with no turn, a point is the center plus its offset, down to the sign of a zero" {
  (signed_zero, angle) = (each(0.0, -0.0), each(0.0, -0.0))
  view = View(Point { re: signed_zero, im: signed_zero }, 1.0, 3, 3, angle)
  for i in 0..9 {
    point = view.pixel_center(i % 3, i / 3)
    expect point.re.bits() == (signed_zero + F64(i % 3 - 1)).bits()
    expect point.im.bits() == (signed_zero - F64(i / 3 - 1)).bits()
  }
}

test "a refusal names the depth at which refusals begin" (
  re: i8,
  im: i8,
  width: Side,
  height: Side,
) {
  center = Point { re: F64(re) / 31.0, im: F64(im) / 31.0 }
  expect View(center, 1e17, width, height) fails :too_deep(_)
  _ = View(center, 1e17, width, height) catch :too_deep(deepest_zoom) {
    expect View(center, deepest_zoom * 1.0001, width, height) fails :too_deep(_)
    expect View(center, deepest_zoom * 0.9999, width, height) succeeds
  }
}

test "numbers that aren't finite, or that would overflow, are refused" {
  odd = each(F64.nan(), F64.infinity())
  expect View(zero, odd, 8, 8) fails :too_deep(_)
  expect View(Point { re: odd, im: 0.0 }, 1.0, 8, 8) fails :too_deep(_)
  expect View(zero, each(0.0, 1e-308), 8, 8) fails :too_wide
}
