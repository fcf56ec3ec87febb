// The command line, and the scene that it asks for.
import cli
import ./batch { Limit }
import ./blur
import ./orbit { Fractal, Point }
import ./palette { Palette }
import ./samples { GridSize }
import ./tile { Scene }
import ./trap
import ./view { Refusal, Side, View }

// Draws the Mandelbrot set, or a Julia set, as a PNG picture.
pub data Options {
  out: cli.FileOrDash,              // the file to write
  center: Coordinates?,             // the picture's middle, or else -0.6,0 (0,0 with --julia)
  zoom: Positive = 1.0,             // the picture's shorter side spans 3 / ZOOM
  julia: Coordinates?,              // draw the Julia set of this constant
  size: Dimensions = default_size,  // in pixels
  palette: PaletteText = "ocean",   // ocean, ember, aurora, orchid, ink, or a list: navy,#fc0
  density: Positive = 1.0,          // how fast the colors change
  shift: Finite = 0.0,              // where in the palette to start, from 0 to 1
  smooth: GridSize = 3,             // sample pixels on an edge N by N times, where 1 is quickest
  min_limit: Limit?,                // the iteration limit that every tile starts with, or else 256
  max_limit: Limit = 1_000_000,     // the highest limit that a tile is resumed with
} where (min_limit else 1) <= max_limit, "--min-limit is above --max-limit"

pub Options is cli.Cli {
  out as "-o --out FILE",
  center as "-c --center RE,IM",
  zoom as "-z --zoom ZOOM",
  julia as "-j --julia RE,IM",
  size as "-s --size WxH",
  palette as "-p --palette PALETTE"
}

const default_min_limit = 256
const default_size = Dimensions { width: 1200, height: 800 }

type Finite = F64 where it.is_finite(), "has to be finite"
type Positive = F64 where it.is_finite() and it > 0.0, "has to be above 0"

type PaletteText = Text
  where palette.parse_stops(it) is not none,
    "has to be a preset from --help, or two or more opaque colors, as in navy,#fc0"

data Coordinates { point: Point }

Coordinates is Shown {
  fn text(self) -> Text { "{@point.re},{@point.im}" }
}

Coordinates is FromText {
  misfit = "has to be two numbers, as in -0.75,0.1"

  fn read(text: Str) -> Coordinates? {
    (before, some(after)) = text.cut(',') else return none
    re = try before.trim().to_float()
    im = try after.trim().to_float()
    if re.is_finite() and im.is_finite() { Coordinates { point: Point { re, im } } } else { none }
  }
}

data Dimensions { width: Side, height: Side }

Dimensions is Shown {
  fn text(self) -> Text { "{@width}x{@height}" }
}

Dimensions is FromText {
  misfit = "has to be a width and a height from 1 to 2147483647, as in 1200x800"

  fn read(text: Str) -> Dimensions? {
    (before, some(after)) = text.cut('x') else return none
    Dimensions { width: try Side.of(try before.to_int()), height: try Side.of(try after.to_int()) }
  }
}

fn default_center(fractal: Fractal) -> Point {
  match fractal {
    :mandelbrot => Point { re: -0.6, im: 0.0 }
    :julia(_) => Point { re: 0.0, im: 0.0 }
  }
}

pub fn Options.scene(self) -> Scene {
  fractal: Fractal = if @julia is some(constant) { :julia(constant.point) } else { :mandelbrot }
  stops = palette.parse_stops(@palette) else panic("a PaletteText always parses")
  scene = Scene {
    fractal,
    view: View(@center?.point else default_center(fractal), @zoom, @size.width, @size.height),
    palette: Palette(stops, @density, @shift),
    min_limit: @min_limit else min(default_min_limit, @max_limit),
    max_limit: @max_limit,
    grid_size: @smooth,
    trap: trap.find(fractal, @max_limit),
  }

  if blur.merges_pixels(fractal, scene.view, @max_limit) { fail Refusal.orbits_merge }
  scene
}
