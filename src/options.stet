// The command line, and the settings that it asks for.
import cli
import ./batch { Limit }
import ./settings { Choices, Positive, Settings }
import ./source { Source }

// Draws the Mandelbrot set, or a Julia set, as a PNG picture.
pub data Options {
  out: cli.FileOrDash?,    // the file to write
  show: Bool,              // print the settings as one line, in place of drawing
  from: cli.File?,         // take the other settings from a picture or a text file
  closer: Positive = 1.0,  // multiply the zoom by N, after all else
  choices: Choices,
  min_limit: Limit?,  // the iteration limit that every tile starts with, or else 256
} where show or out is not none, "--out is needed"

pub Options is cli.Cli { out as "-o --out FILE", from as "--from FILE" }

// Options that don't go together.
pub table Conflict | message: LogLine {
  limits_cross     | "--min-limit is above --max-limit"
}

pub fn Options.settings(self, source: Source?) -> Settings {
  chosen = if source is some(file) {
    @choices.over(file.settings)
  } else {
    @choices.over_defaults()
  }

  if (@min_limit else 1) > chosen.max_limit { fail Conflict.limits_cross }
  Settings { ..chosen, zoom: chosen.zoom * @closer }
}
