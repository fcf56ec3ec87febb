// Turns escapes into colors.
import colors { Color }
import ./color { Light, Rgb }
import ./lanes { Escapes, lane_count }
import ./orbit { escape_norm }

pub table Preset | stops: Str {
  ocean          | "#000764,#206bcb,#edffff,#ffaa00,#4a1204"
  ember          | "#12030c,#7d0e1c,#ee5a12,#ffd166,#fff8e7,#b0492f"
  aurora         | "#070b2b,#0b6e75,#4ff0a8,#f2ffe0,#c36be0,#3d1a78"
  orchid         | "#1a0633,#71208c,#f0569b,#ffe3c2,#58b7d8,#1f3d8a"
  ink            | "#f7f3e8,#8d939c,#14161c,#8d939c"
}

// Colors that blend each into the next, and the last into the first.
pub type Stops = List<Color> where it.size >= 2

// Reads a preset's name, or opaque CSS colors with commas between them.
pub fn parse_stops(text: Str) -> Stops? {
  list = Preset.from_name(text)?.stops else text
  var stops = List<Color>()
  for part in list.split(',') {
    stop = try colors.parse(part.trim())
    if stop.alpha() != 255 { return none }
    stops.push(stop)
  }

  if stops.size >= 2 { stops } else { none }
}

// This is enough that the steps between shades are too small to see.
const shades_per_stop = 512

// A table takes 10 KB for each stop, so shades past this many are blended when they're needed.
const longest_table = 4096 * shades_per_stop

// Counts soar near the set, so colors follow their square root. At a density of 1, the palette
// repeats each time that grows by this much.
const cycle_length = 12.0

pub type Palette {
  stops: Stops,
  shade_count: Size,
  shades: List<Rgb>,    // The table, which may stop short of that count.
  lights: List<Light>,  // One for each of those.
  density: F64,
  shift: F64,
} where shade_count > 0

// `density` multiplies how fast the colors change, and `shift` is the part of a cycle to start at.
pub fn Palette.new(
  stops: Stops,
  density: F64,
  shift: F64,
  table_size: Size = longest_table,
) -> Palette {
  shade_count = stops.size * shades_per_stop
  shades = List.filled_by(min(shade_count, table_size), at => blended(stops, at))
  Palette {
    stops,
    shade_count,
    lights: shades.map(shade => color.light_of(shade)),
    shades,
    density,
    shift: fraction(shift),
  }
}

pub inline fn Palette.shade(self, at: Size) -> Rgb {
  if at < @shades.size { @shades[at] } else { blended(@stops, at) }
}

pub inline fn Palette.light(self, at: Size) -> Light {
  if at < @lights.size { @lights[at] } else { color.light_of(blended(@stops, at)) }
}

fn blended(stops: Stops, at: Size) -> Rgb {
  (i, k) = (at / shades_per_stop, at % shades_per_stop)
  blend(stops[i], stops[(i + 1) % stops.size], F64(k) / F64(shades_per_stop))
}

// Blends in Oklab, where the steps look even, and eases off near a stop so that it leaves no
// crease.
fn blend(from: Color, to: Color, progress: F64) -> Rgb {
  eased = progress * progress * (3.0 - 2.0 * progress)
  weight = (progress + eased) / 2.0
  (l0, a0, b0) = from.to_oklab()
  (l1, a1, b1) = to.to_oklab()
  mixed = colors.oklab(l0 + (l1 - l0) * weight, a0 + (a1 - a0) * weight, b0 + (b1 - b0) * weight)
  [mixed.red(), mixed.green(), mixed.blue()]
}

inline fn Palette.shade_at(self, smooth_count: F64) -> Int {
  cycles = smooth_count.sqrt() * (@density / cycle_length) + @shift
  (fraction(cycles) * F64(@shade_count)).to_int_clamped(0, @shade_count - 1)
}

// Returns the number of each escape's shade.
pub inline fn Palette.shades_of(self, escapes: Escapes) -> [u32; lane_count] {
  var entries = [u32(0); lane_count], all_bits: u32 = 0
  for k in 0..lane_count {
    // A norm below the table wraps around to an entry far above it.
    entries[k] = u32.wrap(escapes.norm[k].bits() >> dropped_bits) -% u32(first_entry)
  }

  for k in 0..lane_count { all_bits |= entries[k] }

  var past = [0.0; lane_count], shades = [u32(0); lane_count]
  if all_bits < entry_count {
    for k in 0..lane_count { past[k] = overshoots[entries[k] % entry_count] }
  } else {
    for k in 0..escapes.size { past[k] = overshoot(escapes.norm[k]) }
  }

  for k in 0..lane_count {
    shades[k] = u32(@shade_at(count_before(escapes.count[k], past[k])))
  }

  shades
}

inline fn fraction(x: F64) -> F64 { x - x.floor() }

// About this many of an orbit's steps go to crossing from a radius of 2 to the escape circle.
const crossing_steps = 3.0

// Returns a count with a fraction, which has no jump where the whole count changes.
inline fn count_before(count: Int, overshoot: F64) -> F64 {
  (F64(count) - overshoot - crossing_steps).max_ignoring_nan(0.0)
}

// Returns how many steps ago an orbit crossed the circle: 0 on the circle, and 1 at its square.
fn exact_overshoot(norm: F64) -> F64 { (norm.log2() / escape_norm.log2()).log2() }

// Two logarithms cost more than most orbits do, so they're looked up by the norm's exponent and
// the first 8 bits of its fraction. The table covers the 16 doublings that one step can overshoot.
const dropped_bits = 52 - 8
const first_entry = Int(escape_norm.bits() >> dropped_bits)

const entry_count = 16 << 8

const overshoots: List<F64> = List.filled_by(
  entry_count,
  i => exact_overshoot(F64.from_bits(u64(first_entry + i) << dropped_bits)),
)

inline fn overshoot(norm: F64) -> F64 {
  overshoots.get(Int(norm.bits() >> dropped_bits) - first_entry) else exact_overshoot(norm)
}
