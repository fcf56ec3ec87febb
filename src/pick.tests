type Length = Int where 1 <= it <= 10_000
type Depth = Int where 0 <= it <= 255

// Its zoom is from 1 to about 10⁵, and has all 17 digits.
fn source_of(width: Length, height: Length, depth: Depth, angle: F64 = 0.0) -> Source {
  size = Dimensions { width, height }
  Source { choices: Choices { size, zoom: 1.046.powi(depth), rotate: angle } }
}

// Picks a box of the source, which starts and ends wherever the cuts fall.
fn pick_any_box(source: Source, cuts: [Length; 4], typed: Choices) -> (Area, Settings) {
  size = source.choices.over_defaults().size
  (x, y) = (cuts[0] % size.width, cuts[1] % size.height)
  (width, height) = (1 + cuts[2] % (size.width - x), 1 + cuts[3] % (size.height - y))
  area = Area { x, y, width, height }
  (area, Pick.box(area).settings(source, typed))
}

// This only looks at where the box's corners are in the new picture.
test "a box is in the middle of the new picture, and just fits" (
  sides: [Length; 4],
  cuts: [Length; 4],
  depth: Depth,
) {
  source = source_of(sides[0], sides[1], depth)
  typed = Choices { size: Dimensions { width: sides[2], height: sides[3] } }
  (area, picked) = pick_any_box(source, cuts, typed)

  before = source.choices.over_defaults().view()
  top_left = before.point_at(F64(area.x), F64(area.y)).minus(picked.center)
  bottom_right =
    before.point_at(F64(area.x + area.width), F64(area.y + area.height)).minus(picked.center)
  expect top_left.plus(bottom_right).length() < 1e-5 * before.spacing

  spacing = 3.0 / picked.zoom / F64(min(sides[2], sides[3]))
  across = (bottom_right.re - top_left.re) / (F64(sides[2]) * spacing)
  down = (top_left.im - bottom_right.im) / (F64(sides[3]) * spacing)
  expect max(across, down).is_near(1.0, 1e-5)
}

type Angle = Int where -48 <= it <= 48  // In steps of 7.5 degrees.

test "a box just fits the new picture when either picture is turned" (
  sides: [Length; 4],
  cuts: [Length; 4],
  angles: [Angle; 2],
) {
  (saved_angle, angle) = (7.5 * F64(angles[0]), 7.5 * F64(angles[1]))
  source = source_of(sides[0], sides[1], 99, saved_angle)
  saved = source.choices.over_defaults()
  typed = Choices { size: Dimensions { width: sides[2], height: sides[3] }, rotate: angle }
  (area, picked) = pick_any_box(source, cuts, typed)

  // Each corner is measured from the new picture's center, in its pixels.
  spacing = 3.0 / picked.zoom / F64(min(sides[2], sides[3]))
  rightward = Point {
    re: spacing * angle.to_radians().cos(),
    im: -spacing * angle.to_radians().sin(),
  }

  var reach = 0.0
  for column in [area.x, area.x + area.width] {
    for row in [area.y, area.y + area.height] {
      corner = saved.view().point_at(F64(column), F64(row)).minus(picked.center).over(rightward)
      reach = max(reach, max(corner.re.abs() / F64(sides[2]), corner.im.abs() / F64(sides[3])))
    }
  }

  expect reach.is_near(0.5, 1e-5)
}

test "a box of the whole source keeps its zoom when it's stood on its side" (
  width: Length,
  height: Length,
  depth: Depth,
) {
  source = source_of(width, height, depth)
  typed = Choices { size: Dimensions { width: height, height: width }, rotate: -90.0 }
  expect Pick.box(Area { x: 0, y: 0, width, height }).settings(source, typed).zoom
    == source.choices.zoom
}

test "a box of the whole source changes nothing" (width: Length, height: Length, depth: Depth) {
  source = source_of(width, height, depth)
  expect Pick.box(Area { x: 0, y: 0, width, height }).settings(source, Choices {})
    == source.choices.over_defaults()
}

test "a box of the largest source can be fitted to the largest picture" {
  side = (1 << 31) - 1
  source = Source { choices: Choices { size: Dimensions { width: side, height: side } } }
  area = Area { x: 0, y: 0, width: side, height: each(1, side) }
  expect Pick.box(area).settings(source, Choices {}).zoom == 1.0
}
