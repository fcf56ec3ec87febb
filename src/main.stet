// The `fractal` command. It exits with 2 if it refuses, and 1 if it can't read or write.
import cli
import io
import system
import ./blur
import ./options { LimitsCross, Options }
import ./pick { Miss }
import ./picture
import ./settings { Settings }
import ./source { Flaw, Source }
import ./tile { Effort }
import ./view { Refusal, View }

// Rounds a positive number down to two digits, as in 8.3e12.
fn two_digits(number: F64) -> Text {
  exponent = number.log10().floor()
  "{(number / 10.0.pow(exponent - 1.0)).floor() / 10.0}e{exponent}"
}

// The deepest zoom that the coordinates allow is only named if nothing else refuses it.
fn suggestion(settings: Settings, deepest_zoom: F64) -> Text {
  digits = two_digits(deepest_zoom * 0.999)
  zoom = digits.to_float() else panic("two_digits writes a number")
  _ = Settings { ..settings, zoom }.scene() catch _ { return "" }
  ". At this center and size, 64-bit floats reach a zoom of about {digits}"
}

fn explain(refusal: Refusal, settings: Settings) -> Text {
  match refusal {
    :too_deep(deepest_zoom) =>
      "this zoom is too deep to tell neighboring pixels apart{suggestion(settings, deepest_zoom)}"
    :orbits_merge =>
      "this zoom is too deep to tell neighboring pixels apart. In this part of the Julia set, "
        + "rounding merges their orbits"
    :too_wide => "this zoom is too far out to compute"
  }
}

fn summary(effort: Effort) -> Text {
  var text = "drew {effort.tiles.with_noun("tile", "tiles")}, and resumed {effort.resumed_tiles}. "
    + "The highest limit was {effort.highest_limit}"
  if effort.unsettled_tiles > 0 {
    text.add(", which left {effort.unsettled_tiles} unsettled. A higher --max-limit may show more")
  }

  text
}

fn report(exit_code: u8, message: Str) -> u8 {
  io.report(exit_code, "fractal: {system.unquoted_line(message)}")
}

fn main() -> u8 {
  // A zoom that's refused writes and shows nothing. A pick makes a view too, so the last one
  // counts.
  claim before io.save_or_print(_, _) {
    last View.new returned _ and last blur.merges_pixels returned false
  }

  claim before io.write_stdout(_) {
    last View.new returned _ and last blur.merges_pixels returned false
  }

  // The scene that's drawn is the one that was checked.
  claim before picture.write(drawn, _, _, _, _) {
    last View.new returned checked and identical(checked, drawn.view)
  }

  claim before picture.write(drawn, _, _, _, _) {
    last blur.merges_pixels(fractal, checked, limit, _) returned false
      and identical(
        (fractal, checked, limit),
        (drawn.rules.fractal, drawn.view, drawn.rules.max_limit),
      )
  }

  claim never uses files except [io.save_or_print, files.read]

  options = cli.read<Options>("fractal") catch e { return cli.report(e) }
  var opened: Source? = none
  if options.from is some(file) {
    opened = source.open(file.path()) catch e {
      return match e {
        Flaw(flaw) => report(2, "\"{file.text()}\": {flaw.message()}")
        io.Error(reason) => report(1, "{reason}")
      }
    }
  }

  settings = options.settings(opened) catch e {
    return match e {
      Miss(miss) => report(2, miss.message())
      LimitsCross(_) => cli.report(cli.invalid("fractal", "--min-limit is above --max-limit"))
    }
  }

  scene = settings.scene(options.min_limit) catch e { return report(2, explain(e, settings)) }
  line = settings.line()

  if options.show {
    io.write_stdout("{line}\n") catch e { return report(1, "{e}") }
    return 0
  }

  out = options.out else panic("--out is needed without --show")
  var effort = Effort {}
  io.save_or_print(out.path(), add => { effort = picture.write(scene, line, add) }) catch e {
    return report(1, "{e}")
  }

  report(0, summary(effort))
}
