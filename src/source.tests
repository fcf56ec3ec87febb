import colors
import ./batch
import ./orbit { Point }
import ./palette
import ./samples
import ./settings { Dimensions }

// Any finite float is as likely as any other, so most have 16 or 17 digits.
fn finite(bits: u64) -> F64 {
  number = F64.from_bits(bits)
  if number.is_finite() { number } else { -0.0 }
}

fn positive(bits: u64) -> F64 { max(finite(bits).abs(), 5e-324) }

// A negative zero is left out of the line, as 0 is.
fn angle(bits: u64) -> F64 { finite(bits) % 360.0 + 0.0 }

fn numbers_of(settings: Settings) -> List<u64> {
  var numbers: List<F64> = [settings.center.re, settings.center.im, settings.zoom]
  if settings.fractal is :julia(constant) { numbers.extend([constant.re, constant.im]) }
  numbers.extend([settings.rotate, settings.density, settings.shift])
  numbers.map(number => number.bits())
}

test "any settings read back from their line, bit for bit" (
  bits: [u64; 8],
  is_julia: Bool,
  size: Dimensions,
  preset: palette.Preset?,
  stops: [[u8; 3]; 3],
  smooth: samples.GridSize,
  max_limit: batch.Limit,
) {
  constant = Point { re: finite(bits[0]), im: finite(bits[1]) }
  codes = stops.map(stop => "{colors.rgb(stop[0], stop[1], stop[2])}").join(",")
  written = Settings {
    center: Point { re: finite(bits[2]), im: finite(bits[3]) },
    zoom: positive(bits[4]),
    rotate: angle(bits[7]),
    fractal: if is_julia { :julia(constant) } else { :mandelbrot },
    size,
    palette: preset?.name else codes,
    density: positive(bits[5]),
    shift: finite(bits[6]),
    smooth,
    max_limit,
  }

  read = parse_line(written.line()).over_defaults()
  expect read == written and numbers_of(read) == numbers_of(written)
}

test "a line may leave out options, or reorder them" {
  expect parse_line("--smooth 1 --julia 0,1 -z 2").over_defaults().line()
    == "--center 0,0 --zoom 2 --julia 0,1 --size 1200x800 --palette ocean --density 1 --shift 0 "
      + "--smooth 1 --max-limit 1000000"
}

test "an option that isn't a setting is refused by name" {
  name = each("--out", "-o", "--min-limit", "--from", "--show", "--at", "--closer", "--help", "--x")
  for line in ["{name} 1", "--zoom 2 {name} 1", "--zoom 0 {name} 1", "--zoom 2\n{name} 1"] {
    expect parse_line(line) fails :foreign_option(found) and found == name
  }
}

test "a line that's empty, damaged or invalid is refused" {
  expect parse_line(each("", " \n", "--")) fails :no_settings
  expect parse_line("--palette 'red,blue") fails :damaged
  expect parse_line(['-', 0xff]) fails :damaged
  expect parse_line("--zoom 2 --julia 0,1\n--zoom 3\n") fails :several_lines
  for line in ["--zoom 0", "--zoom", "--zoom 2 out.png", "--size 9", "--smooth 17", "-p red"] {
    expect parse_line(line) fails :bad_value(_)
  }
}
