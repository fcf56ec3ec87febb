import random
import /test/components { any_component, cardioid_point, largest_bulb_point, polar }
import ./batch { Limit, Rules }
import ./color { Rgb }
import ./decoding { Image, decode_png }
import ./orbit { Fractal, Point }
import ./palette { Palette }
import ./plain { Escape }
import ./trap
import ./turn { Degrees }
import ./view { Side, View }

fn scene_of(fractal: Fractal, width: Side, height: Side) -> Scene {
  stops = palette.parse_stops("ocean") else panic("ocean is a preset")
  Scene {
    rules: Rules { fractal, min_limit: 40, max_limit: 40 },
    view: View(Point { re: -0.4, im: 0.3 }, 1.2, width, height),
    palette: Palette(stops, 1.0, 0.0),
    grid_size: 1,
  }
}

fn Scene.with_limits(self, min_limit: Limit, max_limit: Limit) -> Scene {
  Scene { ..self, rules: Rules { ..@rules, min_limit, max_limit } }
}

fn rendered(scene: Scene, strip_size: Size = tiles_per_strip) -> (Image, Effort) {
  var file = List<u8>()
  effort = write(scene, "", bytes => file.extend(bytes), strip_size, wave_size: 2)
  (decode_png(file), effort)
}

fn plain_color(scene: Scene, x: F64, y: F64) -> Rgb {
  orbit = scene.rules.fractal.start(scene.view.point_at(x, y)).advanced(scene.rules.max_limit)
  if not orbit.has_escaped() { return color.black }
  palette.color_of(scene.palette, Escape { count: orbit.count, norm: orbit.z.norm() })
}

// The model draws a pixel at a time, with no tiles or lanes, and always to the highest limit.
fn plain_image(scene: Scene) -> Image {
  (width, height) = (scene.view.width, scene.view.height)
  pixels = List.filled_by(width * height, i => plain_pixel(scene, F64(i % width), F64(i / width)))
  Image { width, height, pixels }
}

fn plain_pixel(scene: Scene, x: F64, y: F64) -> Rgb {
  middle = plain_color(scene, x + 0.5, y + 0.5)
  n = scene.grid_size
  if n == 1 { return middle }

  around = List.filled_by(9, i => plain_color(scene, x + F64(i % 3) - 0.5, y + F64(i / 3) - 0.5))
  if around.all(neighbor => color.difference(neighbor, middle) <= 8) { return middle }
  color.average(List.filled_by(n * n, i => {
    plain_color(scene, x + (F64(i % n) + 0.5) / F64(n), y + (F64(i / n) + 0.5) / F64(n))
  }))
}

test "the file holds the plain loop's picture, wherever tiles, strips and waves end" {
  (width, height, strip_size) =
    each((1, 1, 1), (64, 3, 1), (65, 66, 1), (130, 9, 2), (7, 129, 2), (3, 129, 1))
  scene = scene_of(each(Fractal.mandelbrot, :julia(Point { re: -0.8, im: 0.156 })), width, height)
  expect rendered(scene, strip_size).0 == plain_image(scene)
}

test "only the tile that has the set in it is resumed" {
  scene = scene_of(:mandelbrot, 192, 16).with_limits(128, 20_000)
  (image, effort) = rendered(scene)
  expect image == plain_image(scene)
  expect (effort.tiles, effort.resumed_tiles, effort.unsettled_tiles) == (3, 1, 0)
  expect effort.highest_limit < 20_000
}

test "edges are smoothed across tiles and batches, and nothing else changes" {
  (width, height, grid_size) = each((1, 1, 3), (70, 67, 2), (30, 20, 3), (10, 9, 16))
  scene = Scene { ..scene_of(:mandelbrot, width, height), grid_size }
  image = rendered(scene).0
  expect image == plain_image(scene)
  expect image != plain_image(Scene { ..scene, grid_size: 1 })
}

// Places whose tiles settle in different ways. A Julia set has a constant, and the rest have none.
table Place    | re: F64      | im: F64 | zoom: F64 | constant: Point? {
  whole_set    | -0.6         | 0.0     | 1.0       | none
  cardioid     | -0.1         | 0.1     | 30.0      | none
  neck         | -0.75        | 0.03    | 40.0      | none
  cusp         | 0.25         | 0.0     | 3000.0    | none
  bulb         | -0.12        | 0.74    | 14.0      | none
  small_copy   | -1.7549      | 0.0     | 70.0      | none
  tiny_copy    | -1.996376138 | 0.0     | 1e5       | none
  seahorses    | -0.7453      | 0.1127  | 400.0     | none
  rabbit       | 0.0          | 0.0     | 1.0       | Point { re: -0.123, im: 0.745 }
  basilica     | 0.0          | 0.0     | 1.0       | Point { re: -1.0, im: 0.0 }
  cauliflower  | 0.0          | 0.0     | 1.0       | Point { re: 0.25, im: 0.0 }
  san_marco    | 0.0          | 0.0     | 1.0       | Point { re: -0.75, im: 0.0 }
  slow_spiral  | 0.0          | 0.0     | 1.0       | Point { re: 0.319, im: 0.047 }
  fat_rabbit   | 0.0          | 0.0     | 1.0       | Point { re: -0.125, im: 0.65 }
  dust         | 0.0          | 0.0     | 1.3       | Point { re: -0.8, im: 0.156 }
  far_constant | 32.0         | 0.0     | 1e4       | Point { re: -992.0, im: 0.0 }
}

fn Place.scene(self, width: Side, height: Side, angle: Degrees = 0.0) -> Scene {
  fractal: Fractal = if @constant is some(c) { :julia(c) } else { :mandelbrot }
  var scene = scene_of(fractal, width, height)
  scene.view = View(Point { re: @re, im: @im }, @zoom, width, height, angle)
  scene.rules.trap = trap.find(fractal, 1_000_000)
  scene
}

// The model parks nothing, so its limits are those of a scene that may not.
fn expect_to_match_model(scene: Scene) {
  model = plain.draw(scene)
  expect rendered(Scene { ..scene, rules: Rules { ..scene.rules, may_park: false } }) == model

  (image, effort) = rendered(scene)
  expect image == model.0 and effort.tiles == model.1.tiles
  expect effort.highest_limit <= model.1.highest_limit
  expect effort.resumed_tiles <= model.1.resumed_tiles
  expect effort.unsettled_tiles <= model.1.unsettled_tiles
}

test "pixels and the summary match the plain model, as the limit rises" {
  set_time_limit(120s)
  place = each(Place.all)
  scene = Scene { ..place.scene(13, 9).with_limits(256, 9000), grid_size: each(1, 3) }
  expect_to_match_model(scene)
}

type Few = Int where 1 <= it <= 7
type LowLimit = Int where 1 <= it <= 1500

test "pixels and the summary match the plain model under any limits" (
  place: Place,
  size: [Few; 3],
  limits: [LowLimit; 2],
) {
  scene = Scene {
    ..place.scene(size[0], size[1]).with_limits(limits[0].ceil_div(4), limits[0] + limits[1] - 1),
    grid_size: size[2].ceil_div(2),
  }

  expect_to_match_model(scene)
}

test "pixels and the summary match the plain model at any angle" (
  place: Place,
  size: [Few; 3],
  turn: u8,
) {
  turned = place.scene(size[0], size[1], F64(turn) / 255.0 * 720.0 - 360.0)
  expect_to_match_model(Scene { ..turned.with_limits(40, 300), grid_size: size[2].ceil_div(2) })
}

test "a turned picture is filled and smoothed across its tiles" {
  scene = Scene { ..Place.whole_set.scene(67, 66, 22.5), grid_size: 3 }
  expect rendered(scene).0 == plain_image(scene)
}

// Turns a picture counterclockwise, as an editor does.
fn quarter_turned(image: Image) -> Image {
  (width, height) = (image.height, image.width)
  pixels = List.filled_by(width * height, i => {
    image.pixels[i % width * image.width + image.width - 1 - i / width]
  })

  Image { width, height, pixels }
}

type Quarters = Int where -4 <= it <= 4

test "a multiple of 90 degrees gives the pixels that an editor would" (
  place: Place,
  size: [Few; 2],
  quarters: Quarters,
) {
  var edited = rendered(place.scene(size[0], size[1]).with_limits(40, 1000)).0
  for _ in 0..quarters.floor_mod(4) { edited = quarter_turned(edited) }
  turned = place.scene(edited.width, edited.height, 90.0 * F64(quarters))
  expect rendered(turned.with_limits(40, 1000)).0 == edited
}

// The middle pixel takes about π / im steps. `plain_image` has no rule for settling.
test "no late escape is lost, whatever the first limit" (size: Few, lateness: Few, first: Few) {
  side = 2 * size + 1
  scene = Scene {
    ..scene_of(:mandelbrot, side, side).with_limits(first * first, 1200),
    view: View(Point { re: -0.75, im: 0.02 / F64(lateness) }, 1.0, side, side),
  }

  expect rendered(scene).0 == plain_image(scene)
}

type Digits = Int where 1 <= it <= 5

test "no limit rises inside the set, however near its rim" (
  turn: u8,
  nines: Digits,
  is_bulb: Bool,
) {
  multiplier = polar(1.0 - 0.1.powi(nines), F64(turn) / 256.0)
  center = if is_bulb { largest_bulb_point(multiplier) } else { cardioid_point(multiplier) }
  scene = Scene {
    ..scene_of(:mandelbrot, 16, 16).with_limits(256, 1024),
    view: View(center, 1e12, 16, 16),
  }

  expect write(scene, "", _ => {}) == Effort { tiles: 1, highest_limit: 256 }
}

// Rounding hides what's inside only nearer the rim than this, and sooner in a smaller component.
test "no tile is left unsettled in any bulb or copy, even at its neck or its cusp" (seed: u32) {
  var rng = random.new(seed)
  component = any_component(24, edit rng)
  depth = min((1e-12 / component.size).sqrt().pow(1.0 - rng.float().powi(3)), 1.0)
  scene = Scene {
    ..scene_of(:mandelbrot, 4, 4).with_limits(256, 16_384),
    view: View(component.point_at_depth(depth, edit rng), 8e14, 4, 4),
  }

  expect write(scene, "", _ => {}).unsettled_tiles == 0
}
