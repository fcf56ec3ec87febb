type Length = Int where 1 <= it <= 10_000
type Depth = Int where 0 <= it <= 255

// Its zoom is from 1 to about 10⁵, and has all 17 digits.
fn source_of(width: Length, height: Length, depth: Depth) -> Source {
  size = Dimensions { width, height }
  Source { settings: Settings { ..settings.defaults(:mandelbrot), size, zoom: 1.046.powi(depth) } }
}

// This only looks at where the box's corners are in the new picture.
test "a box is in the middle of the new picture, and just fits" (
  sides: [Length; 4],
  cuts: [Length; 4],
  depth: Depth,
) {
  source = source_of(sides[0], sides[1], depth)
  (x, y) = (cuts[0] % sides[0], cuts[1] % sides[1])
  area = Area { x, y, width: 1 + cuts[2] % (sides[0] - x), height: 1 + cuts[3] % (sides[1] - y) }
  typed = Choices { size: Dimensions { width: sides[2], height: sides[3] } }
  picked = Pick.box(area).settings(source, typed)

  before = source.settings.view()
  top_left = before.point_at(F64(x), F64(y)).minus(picked.center)
  bottom_right = before.point_at(F64(x + area.width), F64(y + area.height)).minus(picked.center)
  expect top_left.plus(bottom_right).length() < 1e-5 * before.spacing

  spacing = 3.0 / picked.zoom / F64(min(sides[2], sides[3]))
  across = (bottom_right.re - top_left.re) / (F64(sides[2]) * spacing)
  down = (top_left.im - bottom_right.im) / (F64(sides[3]) * spacing)
  expect max(across, down).is_near(1.0, 1e-5)
}

test "a box of the whole source changes nothing" (width: Length, height: Length, depth: Depth) {
  source = source_of(width, height, depth)
  expect Pick.box(Area { x: 0, y: 0, width, height }).settings(source, Choices {})
    == source.settings
}

test "a box of the largest source can be fitted to the largest picture" {
  side = (1 << 31) - 1
  saved = Settings {
    ..settings.defaults(:mandelbrot),
    size: Dimensions { width: side, height: side },
  }

  area = Area { x: 0, y: 0, width: side, height: each(1, side) }
  expect Pick.box(area).settings(Source { settings: saved }, Choices {}).zoom == 1.0
}
