const origin = Point { re: 0.0, im: 0.0 }

test "the shorter side spans 3 divided by the zoom, and up is positive" {
  wide = View(Point { re: -1.0, im: 2.0 }, 0.5, 12, 6)
  expect wide.point_at(6.0, 3.0) == Point { re: -1.0, im: 2.0 }
  expect wide.point_at(0.0, 0.0) == Point { re: -7.0, im: 5.0 }
  expect wide.pixel_center(11, 5) == Point { re: 4.5, im: -0.5 }
  expect View(origin, 1.0, 3, 5).pixel_center(0, 0) == Point { re: -1.0, im: 2.0 }
}

test "the fractal turns counterclockwise about the center, at the same scale" {
  center = Point { re: -1.0, im: 2.0 }
  expect View(center, 0.5, 12, 6, 30.0).point_at(6.0, 3.0) == center

  // What was 2 to the left of the center is now above it, and then below it.
  expect View(center, 0.5, 12, 6, -90.0).point_at(6.0, 1.0) == Point { re: -3.0, im: 2.0 }
  expect View(center, 0.5, 12, 6, 90.0).point_at(6.0, 5.0) == Point { re: -3.0, im: 2.0 }

  // What was to its right is now on the rising diagonal.
  diagonal = View(center, 0.5, 12, 6, 45.0).point_at(7.0, 2.0)
  expect diagonal.minus(Point { re: -1.0 + (2.0).sqrt(), im: 2.0 }).length() < 1e-15
}

test "a refusal names the depth at which refusals begin" (
  re: i8,
  im: i8,
  width: Side,
  height: Side,
) {
  center = Point { re: F64(re) / 31.0, im: F64(im) / 31.0 }
  expect View(center, 1e17, width, height) fails :too_deep(_)
  _ = View(center, 1e17, width, height) catch :too_deep(deepest_zoom) {
    expect View(center, deepest_zoom * 1.0001, width, height) fails :too_deep(_)
    expect View(center, deepest_zoom * 0.9999, width, height) succeeds
  }
}

test "numbers that aren't finite, or that would overflow, are refused" {
  odd = each(F64.nan(), F64.infinity())
  expect View(origin, odd, 8, 8) fails :too_deep(_)
  expect View(Point { re: odd, im: 0.0 }, 1.0, 8, 8) fails :too_deep(_)
  expect View(origin, each(0.0, 1e-308), 8, 8) fails :too_wide
}
