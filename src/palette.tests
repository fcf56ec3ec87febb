import ./orbit { Fractal, Point }
import ./plain { Escape }

// A point that hasn't escaped is black. The slow models color one escape at a time with this, where
// the program uses `shades_of`.
pub fn color_of(palette: Palette, escape: Escape?) -> Rgb {
  found = escape else return color.black
  palette.shade(palette.shade_at(smooth_count(found)))
}

fn smooth_count(escape: Escape) -> F64 { count_before(escape.count, overshoot(escape.norm)) }

test "presets and lists of colors are read" {
  expect parse_stops(each(Preset.all).name) is not none
  expect parse_stops("red, #00f") == [colors.rgb(255, 0, 0), colors.rgb(0, 0, 255)]
}

test "a palette that isn't a preset or two or more opaque colors is refused" {
  expect parse_stops(each("", "red", "red,", "red,bleu", "red,#00f8", "ocean,red")) is none
}

fn red_and_blue(density: F64, shift: F64) -> Palette {
  Palette([colors.rgb(255, 0, 0), colors.rgb(0, 0, 255)], density, shift)
}

fn after(steps: Size) -> Escape { Escape { count: steps + 3, norm: 65_536.5 } }

test "colors cycle through the stops, and the set is black" {
  expect color_of(red_and_blue(1.0, 0.0), none) == [0, 0, 0]
  expect color_of(red_and_blue(1.0, 0.0), after(0)) == [255, 0, 0]
  expect color_of(red_and_blue(1.0, 0.0), after(36)) == [0, 0, 255]
  expect color_of(red_and_blue(1.0, 0.0), after(144)) == [255, 0, 0]
  expect color_of(red_and_blue(2.0, 0.0), after(9)) == [0, 0, 255]
  expect color_of(red_and_blue(1.0, -2.5), after(0)) == [0, 0, 255]
}

test "any escape has a color" (escape: Escape, density: F64, shift: F64) {
  expect color_of(red_and_blue(density, shift), escape) != color.black
}

test "the table of overshoots is close to the logarithms, inside its range and beyond" {
  for i in 0..1000 {
    norm = 65_536.0 * 1.013.powi(i)
    expect overshoot(norm).is_near(exact_overshoot(norm), 0.001)
  }
}

test "the smooth count has no jumps" {
  counts = List.filled_by(1000, i => {
    orbit = Fractal.mandelbrot.start(Point { re: 0.4 + F64(i) / 1000.0, im: 0.0 }).advanced(100)
    smooth_count(Escape { count: orbit.count, norm: orbit.z.norm() })
  })

  expect counts[0] - counts[999] > 4.0
  for i in 1..1000 { expect 0.0 < counts[i - 1] - counts[i] < 0.05 }
}

test "a group of escapes gets the colors that each would alone" (
  escapes: List<Escape>,
  is_usual: Bool,
) {
  palette = red_and_blue(1.7, 0.3)
  var group = Escapes { size: min(escapes.size, lane_count), norm: [70_000.0; lane_count] }
  for k, escape in escapes.first_items(lane_count) {
    group.count[k] = escape.count
    group.norm[k] = if is_usual { 65_537.0 + F64(escape.count % 1_000_000) } else { escape.norm }
  }

  shades = palette.shades_of(group)
  for k in 0..group.size {
    alone = color_of(palette, Escape { count: group.count[k], norm: group.norm[k] })
    expect palette.shade(shades[k]) == alone
  }
}

test "a shade is the same whether or not it's in the table" {
  stops = parse_stops("red,lime,blue") else panic("they're colors")
  (whole, short) = (Palette(stops, 1.0, 0.0), Palette(stops, 1.0, 0.0, each(0, 700)))
  for at in 0..3 * shades_per_stop {
    expect short.shade(at) == whole.shades[at] and short.light(at) == whole.lights[at]
  }
}
