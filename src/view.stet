// Which point each pixel stands for, and how deep a zoom can go before 64-bit floats give out.
import ./orbit { Point }
import ./turn { Degrees, Turn }

// At a zoom of 1, the picture's shorter side spans this much, which shows a whole fractal.
const full_span = 3.0

// Two units in the last place of a float near 1. Pixels that are closer would be unevenly spaced.
const resolution = 4.5e-16

// This keeps the coordinates of a picture that's zoomed far out from overflowing.
const widest_spacing = 1e30

// A width or a height in pixels. The upper limit is the PNG format's.
pub type Side = Int where 1 <= it < 1 << 31

// Why a zoom can't be drawn. blur.stet finds out whether orbits merge.
pub type Refusal = too_deep(deepest_zoom: F64) | orbits_merge | too_wide

pub type View {
  pub readonly center: Point,
  pub readonly spacing: F64,  // The distance between neighboring pixels.
  pub readonly width: Side,
  pub readonly height: Side,
  turn: Turn,
}
  claim is_resolved(@center, @spacing) and @spacing <= widest_spacing

// Orbits pass through numbers near 1 wherever they start, so a center near 0 allows no finer step.
fn is_resolved(center: Point, spacing: F64) -> Bool {
  spacing >= resolution
    and spacing >= resolution * center.re.abs()
    and spacing >= resolution * center.im.abs()
}

pub fn View.new(center: Point, zoom: F64, width: Side, height: Side, angle: Degrees = 0.0) -> View {
  claim if center.re.abs() <= 2.0
      and center.im.abs() <= 2.0
      and 0.001 <= zoom <= 1e10
      and min(width, height) <= 100_000 {
    succeeds
  }

  claim if succeeds { identical(result.turn, Turn(angle)) }

  unzoomed_spacing = full_span / F64(min(width, height))
  spacing = unzoomed_spacing / zoom
  if spacing > widest_spacing { fail Refusal.too_wide }
  if not is_resolved(center, spacing) {
    scale = center.re.abs().max_ignoring_nan(center.im.abs()).max_ignoring_nan(1.0)
    fail Refusal.too_deep(unzoomed_spacing / (resolution * scale))
  }

  View { center, spacing, width, height, turn: Turn(angle) }
}

fn offset(position: F64, side: Side, spacing: F64) -> F64 { (position - F64(side) / 2.0) * spacing }

// Returns the point that's `x` pixels to the right of the top left corner, and `y` below it.
// The center is added last, so that a deep zoom rounds as little when it's turned as when it isn't.
pub fn View.point_at(self, x: F64, y: F64) -> Point {
  (right, down) = (offset(x, @width, @spacing), offset(y, @height, @spacing))
  Point {
    re: @center.re + (right * @turn.cos - down * @turn.sin),
    im: @center.im - (down * @turn.cos + right * @turn.sin),
  }
}

pub fn View.pixel_center(self, x: Int, y: Int) -> Point { @point_at(F64(x) + 0.5, F64(y) + 0.5) }

// Whether a coordinate has changed in the direction of `share`, if that's the larger part of a
// step.
spec fn moves_with(share: F64, from: F64, to: F64) -> Bool {
  (if share >= 0.7 { from < to }) and (if share <= -0.7 { from > to })
}

// With no turn, this says that `re` rises along a row, and `im` falls down a column.
pub proof fn neighbors_are_apart(view: View, x: Size, y: Size) {
  require x < view.width, y < view.height

  spec here = view.pixel_center(x, y)
  spec beside = view.pixel_center(x + 1, y)
  spec below = view.pixel_center(x, y + 1)
  claim here != beside and here != below
  claim moves_with(view.turn.cos, here.re, beside.re)
  claim moves_with(view.turn.sin, beside.im, here.im)
  claim moves_with(view.turn.cos, below.im, here.im)
  claim moves_with(view.turn.sin, below.re, here.re)

  prove view.center.re.abs() <= 1e46 and view.center.im.abs() <= 1e46
  spec right = offset(F64(x) + 0.5, view.width, view.spacing)
  spec down = offset(F64(y) + 0.5, view.height, view.spacing)
  (cos, sin) = (view.turn.cos, view.turn.sin)
  a_step_survives(view.center.re, view.spacing, x, view.width, cos, down * sin)
  a_step_survives(view.center.im, view.spacing, x, view.width, sin, down * cos)
  a_step_survives(view.center.im, view.spacing, y, view.height, cos, right * sin)
  a_step_survives(view.center.re, view.spacing, y, view.height, sin, right * cos)
}

// Rounding can't hide the larger part of a step, in any of the four places that it has in
// `point_at`.
proof fn a_step_survives(center: F64, spacing: F64, at: Size, side: Side, share: F64, rest: F64) {
  require resolution <= spacing <= widest_spacing, spacing >= resolution * center.abs()
  require center.abs() <= 1e46, at < side, share.abs() <= 1.0, rest.abs() <= 2e9 * spacing

  spec from = offset(F64(at) + 0.5, side, spacing) * share
  spec to = offset(F64(at + 1) + 0.5, side, spacing) * share
  claim moves_with(share, center + (from - rest), center + (to - rest))
  claim moves_with(share, center - (rest + to), center - (rest + from))
  claim moves_with(share, center - (to + rest), center - (from + rest))
  claim moves_with(share, center + (rest - to), center + (rest - from))
}
