// The ten settings that decide a picture, and the line that records them.
import cli
import ./batch { Limit, Rules }
import ./blur
import ./orbit { Fractal, Point, zero }
import ./palette { Palette, Preset }
import ./samples { GridSize }
import ./tile { Scene }
import ./trap
import ./turn { Degrees }
import ./view { Refusal, Side, View }

pub data Settings {
  center: Point,
  zoom: F64,  // `view` refuses one that's out of range.
  rotate: Degrees,
  fractal: Fractal,
  size: Dimensions,
  palette: PaletteText,
  density: Positive,
  shift: Finite,
  smooth: GridSize,
  max_limit: Limit,
}

// The settings that someone has given.
pub data Choices {
  center: Coordinates? = none,   // the picture's middle, or else -0.6,0 (0,0 with --julia)
  zoom: Positive? = none,        // the picture's shorter side spans 3 / ZOOM (1 by default)
  rotate: Degrees? = none,       // turn counterclockwise, by -360 to 360 (0 by default)
  julia: Coordinates? = none,    // draw the Julia set of this constant
  size: Dimensions? = none,      // in pixels (1200x800 by default)
  palette: PaletteText? = none,  // ocean (default), ember, aurora, orchid, ink, or a list: red,#fc0
  density: Positive? = none,     // how fast the colors change (1 by default)
  shift: Finite? = none,         // where in the palette to start, from 0 to 1 (0 by default)
  smooth: GridSize? = none,      // sample pixels on an edge N by N times, or else 3. 1 is quickest
  max_limit: Limit? = none,      // the highest limit that a tile is resumed with, or else 1000000
}

pub Choices is cli.Cli {
  center as "-c --center RE,IM",
  zoom as "-z --zoom ZOOM",
  rotate as "--rotate DEGREES",
  julia as "-j --julia RE,IM",
  size as "-s --size WxH",
  palette as "-p --palette PALETTE"
}

const default_min_limit = 256

pub type Finite = F64 where it.is_finite(), "has to be finite"
pub type Positive = F64 where it.is_finite() and it > 0.0, "has to be above 0"

pub type PaletteText = Text
  where palette.parse_stops(it) is not none,
    "has to be a preset from --help, or two or more opaque colors, as in navy,#fc0"

pub data Coordinates { point: Point }

pub Coordinates is Shown {
  fn text(self) -> Text { point_text(@point) }
}

pub Coordinates is FromText {
  misfit = "has to be two numbers, as in -0.75,0.1"

  fn read(text: Str) -> Coordinates? {
    (before, some(after)) = text.cut(',') else return none
    re = try before.trim().to_float()
    im = try after.trim().to_float()
    if re.is_finite() and im.is_finite() { Coordinates { point: Point { re, im } } } else { none }
  }
}

pub data Dimensions { width: Side, height: Side }

pub Dimensions is Shown {
  fn text(self) -> Text { "{@width}x{@height}" }
}

pub Dimensions is FromText {
  misfit = "has to be a width and a height from 1 to 2147483647, as in 1200x800"

  fn read(text: Str) -> Dimensions? {
    (before, some(after)) = text.cut('x') else return none
    Dimensions { width: try Side.of(try before.to_int()), height: try Side.of(try after.to_int()) }
  }
}

pub fn defaults(fractal: Fractal) -> Settings {
  Settings {
    center: match fractal {
      :mandelbrot => Point { re: -0.6, im: 0.0 }
      :julia(_) => zero
    },
    zoom: 1.0,
    rotate: 0.0,
    fractal,
    size: Dimensions { width: 1200, height: 800 },
    palette: "ocean",
    density: 1.0,
    shift: 0.0,
    smooth: 3,
    max_limit: 1_000_000,
  }
}

// Each choice replaces just its own setting.
pub fn Choices.over(self, base: Settings) -> Settings {
  Settings {
    center: @center?.point else base.center,
    zoom: @zoom else base.zoom,
    rotate: @rotate else base.rotate,
    fractal: @fractal() else base.fractal,
    size: @size else base.size,
    palette: @palette else base.palette,
    density: @density else base.density,
    shift: @shift else base.shift,
    smooth: @smooth else base.smooth,
    max_limit: @max_limit else base.max_limit,
  }
}

pub fn Choices.over_defaults(self) -> Settings { @over(defaults(@fractal() else :mandelbrot)) }

pub fn Choices.fractal(self) -> Fractal? { :julia((try @julia).point) }

// Returns the options that draw this picture, ready to paste into a shell.
pub fn Settings.line(self) -> Text {
  rotate = if @rotate != 0.0 { " --rotate {number_text(@rotate)}" } else { "" }
  julia = if @fractal is :julia(constant) { " --julia {point_text(constant)}" } else { "" }
  "--center {point_text(@center)} --zoom {number_text(@zoom)}{rotate}{julia} --size {@size} "
    + "--palette {@palette_word()} --density {number_text(@density)} "
    + "--shift {number_text(@shift)} --smooth {@smooth} --max-limit {@max_limit}"
}

// A float prints with the fewest digits that read back, except that a zero loses its sign.
fn number_text(number: F64) -> Text {
  if number.bits() == (-0.0).bits() { "-0" } else { "{number}" }
}

fn point_text(point: Point) -> Text { "{number_text(point.re)},{number_text(point.im)}" }

fn Settings.palette_word(self) -> Text {
  if Preset.from_name(@palette) is not none { return @palette }
  "'{@stops().map(stop => "{stop}").join(",")}'"
}

fn Settings.stops(self) -> palette.Stops {
  palette.parse_stops(@palette) else panic("a PaletteText always parses")
}

pub fn Settings.view(self) -> View { View(@center, @zoom, @size.width, @size.height, @rotate) }

// The first limit isn't a setting, since it changes no pixel.
pub fn Settings.scene(self, min_limit: Limit? = none) -> Scene {
  require (min_limit else 1) <= @max_limit
  claim if succeeds {
    identical(result.view, @view()) and identical(result.rules.fractal, @fractal)
  }

  view = @view()
  rules = Rules {
    fractal: @fractal,
    max_limit: @max_limit,
    min_limit: min_limit else min(default_min_limit, @max_limit),
    trap: trap.find(@fractal, @max_limit),
  }

  if blur.merges_pixels(@fractal, view, @max_limit, rules.trap) { fail Refusal.orbits_merge }
  Scene { rules, view, palette: Palette(@stops(), @density, @shift), grid_size: @smooth }
}
