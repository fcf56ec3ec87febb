fn is_merged(c: Point, center: Point, zoom: F64) -> Bool {
  merges_pixels(:julia(c), View(center, zoom, 600, 400), 1000)
}

const zero = Point { re: 0.0, im: 0.0 }
const i = Point { re: 0.0, im: 1.0 }

test "pixels merge at a modest zoom around 0, and around a point that's sent there" {
  center = each(zero, Point { re: (0.5).sqrt(), im: -((0.5).sqrt()) })
  expect not is_merged(i, center, 1e6)

  // The first of these has blocks near its middle, and the last would be all black.
  expect is_merged(i, center, each(1.5e7, 1e8, 1e12))
}

type Stretch = Int where 2 <= it <= 8

// At this zoom, the spot around 0 where orbits merge is about as wide as the shorter side.
test "a spot counts anywhere along a long picture, and not beside it" (
  stretch: Stretch,
  place: u8,
  is_tall: Bool,
) {
  (zoom, long) = (1e7, 400 * stretch)
  (width, height) = if is_tall { (400, long) } else { (long, 400) }
  along = (F64(place) / 255.0 - 0.5) * F64(stretch - 1) * 3.0 / zoom
  for aside in [0.0, -6.0 / zoom, 6.0 / zoom] {
    center = if is_tall { Point { re: aside, im: along } } else { Point { re: along, im: aside } }
    expect merges_pixels(:julia(i), View(center, zoom, width, height), 1000) == (aside == 0.0)
  }
}

test "pixels don't merge where orbits stay away from 0" { expect not is_merged(i, i, 1e13) }

test "a view that's all inside the set hasn't merged" {
  expect not is_merged(Point { re: -1.0, im: 0.0 }, zero, 1e12)
}
