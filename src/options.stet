// The command line, and the settings that it asks for.
import cli
import ./batch { Limit }
import ./orbit { Point }
import ./pick { Area, Pick, Pixel }
import ./settings { Choices, Positive, Settings }
import ./source { Source }

// Draws the Mandelbrot set, or a Julia set, as a PNG picture.
pub data Options {
  out: cli.FileOrDash?,    // the file to write
  show: Bool,              // print the settings as one line, in place of drawing
  from: cli.File?,         // take the other settings from a picture or a text file
  at: Pixel?,              // center on this pixel of the source
  box: Area?,              // fill the picture with this box of the source's pixels
  julia_at: Pixel?,        // draw the Julia set of this pixel of the source
  closer: Positive = 1.0,  // multiply the zoom by N, after all else
  choices: Choices,
  min_limit: Limit?,  // the iteration limit that every tile starts with, or else 256
}
  where show or out is not none, "--out is needed",
    pick_count(at, box, julia_at) <= 1, "only one of --at, --box and --julia-at can be given",
    pick_count(at, box, julia_at) == 0 or from is not none,
    "--at, --box and --julia-at need --from",
    at is none or choices.center is none, "--at can't go with --center",
    box is none or choices.center is none, "--box can't go with --center",
    box is none or choices.zoom is none, "--box can't go with --zoom",
    julia_at is none or choices.julia is none, "--julia-at can't go with --julia"

fn pick_count(at: Pixel?, box: Area?, julia_at: Pixel?) -> Int {
  Int(at is not none) + Int(box is not none) + Int(julia_at is not none)
}

pub Options is cli.Cli {
  out as "-o --out FILE",
  from as "--from FILE",
  at as "--at X,Y",
  box as "--box X,Y,W,H",
  julia_at as "--julia-at X,Y"
}

// --min-limit is above --max-limit, which isn't known until the source has been read.
pub data LimitsCross {}

fn Options.pick(self) -> Pick? {
  if @at is some(pixel) { return :at(pixel) }
  if @box is some(area) { return :box(area) }
  if @julia_at is some(pixel) { return :julia_at(pixel) }
  none
}

// If the file gives no center and --julia is typed, pixels are counted around 0,0.
spec fn Options.picture_picked_from(self, file: Source) -> Settings {
  if file.choices.center is not none or @choices.julia is none { return file.own_settings() }
  Settings { ..file.own_settings(), center: Point { re: 0.0, im: 0.0 } }
}

pub fn Options.settings(self, source: Source?) -> Settings {
  // Nothing else that's typed moves a picked point, apart from the exception above.
  claim if succeeds and source is some(file) and @at is some(pixel) {
    pixel.has_center(result.center, @picture_picked_from(file))
  }

  claim if succeeds and source is some(file) and @julia_at is some(pixel) {
    result.fractal is :julia(constant) and pixel.has_center(constant, file.own_settings())
  }

  chosen = match (source, @pick()) {
    (some(file), some(pick)) => pick.settings(file, @choices)
    (some(file), none) => @choices.over(file.settings_under(@choices))
    (none, _) => @choices.over_defaults()
  }

  if (@min_limit else 1) > chosen.max_limit { fail LimitsCross {} }
  Settings { ..chosen, zoom: chosen.zoom * @closer }
}
