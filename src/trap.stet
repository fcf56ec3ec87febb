// Finds a part of a Julia set that no orbit escapes from, whatever rounding does to it.
//
// An orbit inside the set comes to repeat itself exactly, but that can take millions of steps if
// the constant is near the Mandelbrot set's boundary. It reaches a trap much sooner.
import ./interior { Cycle }
import ./orbit { Fractal, Point, one, step, zero }

// Where a cycle attracts strongly, orbits have repeated within this many trips, at no extra cost.
const trips_before_looking = 1024

// Finding a trap takes at most a few times this many steps, or a few times the highest limit.
const longest_search = 1 << 20

pub type Trap {
  pub readonly c: Point,
  period: Size,  // An orbit that's caught is in the region once in this many steps.
  region: Region,
}

type Region = disk(center: Point, radius: F64) | square | petal

fn Region.has(self, z: Point) -> Bool {
  match self {
    :disk(center, radius) => z.minus(center).norm() < radius * radius
    :square => is_in_square(z)
    :petal => is_in_petal(z)
  }
}

pub fn find(fractal: Fractal, max_limit: Size) -> Trap? {
  :julia(c) = fractal else return none

  // The cycles of 1/4 and -3/4 repel in some directions, so no disk around them is safe.
  if c.im == 0.0 and c.re.abs() <= 0.25 { return Trap { c, period: 1, region: :square } }
  if c.im == 0.0 and c.re == -0.75 { return Trap { c, period: 2, region: :petal } }

  steps = min(max_limit, longest_search)
  cycle = try interior.cycle_of(c, steps / trips_before_looking)
  Trap { c, period: cycle.period, region: try disk_around(cycle, c, 4 * steps) }
}

pub fn Trap.is_worth_checking_at(self, limit: Size) -> Bool {
  limit / trips_before_looking >= @period
}

// If this is true, an orbit that has reached `z` never escapes.
pub fn Trap.catches(self, z: Point) -> Bool {
  var at = z
  for _ in 0..@period {
    if @region.has(at) { return true }
    at = step(at, @c)
  }

  false
}

// For a real c within ±1/4, no step leaves this square: x² - y² + c is within ±1/2, and 2xy is no
// larger than y. Rounding can't cross a bound that's a float.
fn is_in_square(z: Point) -> Bool { z.re.abs() <= 0.5 and z.im.abs() <= 0.5 }

const petal_tip = 1.0 / F64(1 << 20)
const petal_base = 1.0 / 32.0
const thinnest_petal = 1.0 / F64(1 << 28)

// For c = -3/4, an orbit in this petal is back in it after two steps. They take w = z + 1/2, which
// is u + iy, to w - 2w³ + w⁴. That lowers u, and lowers |y| / u² by a share of about 2u² or more.
//
// That outweighs rounding until u is 2⁻¹⁶, where the petal is at its thinnest. From there on, y²
// is rounded away when it's added to c, so u moves as it would on the real line, and y only
// shrinks. Rounding keeps real points in order, and holds the tip still, so u can't pass it.
fn is_in_petal(z: Point) -> Bool {
  u = z.re + 0.5
  petal_tip <= u <= petal_base and z.im.abs() <= max(16.0 * u * u, thinnest_petal)
}

// In one step, rounding moves a point by less than this, if it and c are within 2 of 0.
const absolute_step_error = 1.4e-15

// One trip around a cycle, from a point that's nearly on it. A start that's moved by a small w
// moves the end by λw + bw², where λ is the cycle's multiplier.
type Trip {
  points: List<Point> = [],
  end: Point,
  multiplier: Point = one,
  b: Point = zero,
  error: F64 = 0.0,  // Moving the start this far would outweigh rounding, and the gap to the end.
}

fn Trip.new(start: Point, c: Point, period: Size) -> Trip {
  var trip = Trip { end: start }
  for _ in 0..period {
    (z, slope) = (trip.end, trip.multiplier)
    trip.points.push(z)
    trip.end = step(z, c)
    trip.multiplier = z.doubled().times(slope)
    trip.b = z.doubled().times(trip.b).plus(slope.times(slope))
    trip.error += absolute_step_error / trip.multiplier.length()
  }

  trip.error += trip.end.minus(start).length() / trip.multiplier.length()
  trip
}

// `interior` leaves a cycle rougher than a disk allows.
const newton_steps = 3

fn polished(cycle: Cycle, c: Point) -> Trip {
  var start = cycle.z, trip = Trip(start, c, cycle.period)
  for _ in 0..newton_steps {
    start = start.minus(trip.end.minus(start).over(trip.multiplier.minus(one)))
    trip = Trip(start, c, cycle.period)
  }

  trip
}

// Around one of an attracting cycle's points, the offsets w = R(ζ + aRζ² + …) are a one-to-one
// image of the disk |ζ| < 1, in which a trip just multiplies ζ by λ. The rim of that image passes
// through 0 (Koenigs and Fatou). Three theorems hold for any such map:
// - |w| is at most R|ζ| / (1 - |ζ|)² (Koebe). So the orbit of 0, whose |ζ| is known after each
//   trip, shows how large R is at least.
// - The image has every w for which R|1/w + a| is above 2, and if that's above 2.5, then |ζ| is
//   below 1/2 (Löwner). Those offsets form a disk, which is the trap.
// - Where |ζ| is 1/2, moving w by e moves ζ by less than 7e / R (Koebe). A trip lowers |ζ| by a
//   share δ, so it makes up for an error of δR / 14.
const disk_share = 0.4

// Errors have to be this many times smaller than δR. Then they add less than 3% to R, too.
const margin = 10_000.0

// The orbit of 0 is followed until its |ζ| is this small. It's then so far inside the image that
// the cycle's other points are farther away.
const close_enough = 1.0 / 32.0

fn disk_around(cycle: Cycle, c: Point, most_steps: Size) -> Region? {
  first = polished(cycle, c)
  shrink = first.multiplier.length()
  trips = try (close_enough.ln() / shrink.ln()).ceil().to_int(1, most_steps / cycle.period)
  z = Fractal.mandelbrot.start(c).advanced(trips * cycle.period).z
  middle = try first.points.min_by(point => point.minus(z).norm())
  zeta = shrink.pow(F64(trips))
  least_r = z.minus(middle).length() * (1.0 - zeta) * (1.0 - zeta) / zeta

  trip = Trip(middle, c, cycle.period)
  if not (margin * trip.error < (1.0 - shrink) * least_r) { return none }
  a = trip.b.over(trip.multiplier.times(trip.multiplier.minus(one)))
  reach = disk_share * least_r
  radius = reach / (1.0 - reach * reach * a.norm())
  :disk(middle.plus(Point { re: reach * radius * a.re, im: -reach * radius * a.im }), radius)
}
