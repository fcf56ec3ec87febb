import random
import /test/components { cardioid_point, largest_bulb_point, polar }

fn trap_of(re: F64, im: F64, max_limit: Size = 1_000_000) -> Trap? {
  find(:julia(Point { re, im }), max_limit)
}

test "a constant just inside the set has a trap, and one just outside doesn't" {
  expect trap_of(0.3202, 0.047)?.period == 1 and trap_of(-0.7501, 0.0)?.period == 2
  expect trap_of(-1.2501, 0.0)?.period == 4 and trap_of(-1.7501, 0.0)?.period == 3
  expect trap_of(-0.2986, 0.62331)?.period == 74 and trap_of(0.20312, -0.54113)?.period == 618

  (re, im) = each((0.3203, 0.047), (-0.8, 0.156), (-992.0, 1e300))
  expect trap_of(re, im) is none and find(:mandelbrot, 100_000) is none
}

test "a cycle that's too slow for the highest limit isn't waited for" {
  expect trap_of(0.3202, 0.047, 2000) is none
}

test "there's no trap where rounding could push an orbit out" {
  // This is a copy of the set that's 1e-12 across.
  c = Point { re: -1.9999991175872608, im: 0.0 }
  expect interior.cycle_of(c, 20)?.period == 12 and find(:julia(c), 100_000) is none
}

test "the square and the petal are only for the constants that they hold for" {
  expect trap_of(each(-0.25, 0.25), each(0.0, -0.0))?.region == :square
  expect trap_of(-0.75, each(0.0, -0.0))?.region == :petal
  for (re, toward) in [(0.25, 1.0), (-0.75, 1.0), (-0.75, -1.0)] {
    expect trap_of(re, 5e-324, 4096) is none and trap_of(re.nextafter(toward), 0.0, 4096) is none
  }
}

// Returns the last float that passes a test, on the way from one that does to one that doesn't.
fn last_where(first: F64, last: F64, passes: fn(F64) -> Bool) -> F64 {
  var inside = first, outside = last
  for _ in 0..120 {
    middle = (inside + outside) / 2.0
    if passes(middle) { inside = middle } else { outside = middle }
  }

  inside
}

// The points are on the region's rim, or any distance within it, and crowd toward its left end.
test "a trip never leaves the square or the petal" (seed: u32) {
  var rng = random.new(seed)
  for (re, inside) in [(0.25, 0.0), (-0.25, 0.0), (0.25 * rng.float(), 0.0), (-0.75, -0.49)] {
    found = trap_of(re, 0.0) else panic("each has a trap")
    [left, right] = [-2.0, 2.0].map(end => {
      last_where(inside, end, x => found.region.has(Point { re: x, im: 0.0 }))
    }) else panic("there are two ends")

    for x in [left, right, left + (right - left) * rng.float().ldexp(-rng.below(20))] {
      top = last_where(0.0, 2.0, y => found.region.has(Point { re: x, im: y }))
      for y in [top, -top, top * rng.float(), top.ldexp(-rng.below(1100))] {
        orbit = Fractal.julia(found.c).start(Point { re: x, im: y })
        expect found.region.has(orbit.z) and found.region.has(orbit.advanced(found.period).z)
      }
    }
  }
}

type Closeness = Int where 2 <= it <= 300

test "orbits from a disk's rim end at its cycle" (turn: u8, closeness: Closeness, is_bulb: Bool) {
  multiplier = polar(1.0 - 1.0 / F64(closeness), F64(turn) / 256.0)
  c = if is_bulb { largest_bulb_point(multiplier) } else { cardioid_point(multiplier) }
  cycle = interior.cycle_of(c, 4) else panic("c is well inside")
  :disk(center, radius) = disk_around(cycle, c, 16_384) else panic("c is well inside")
  found = Trap { c, period: cycle.period, region: :disk(center, radius) }

  steps = 32 * closeness
  goal = Fractal.mandelbrot.start(c).advanced(steps).z
  expect found.catches(goal) and found.catches(step(goal, c))
  for k in 0..8 {
    rim = center.plus(polar(radius, F64(k) / 8.0))
    expect Fractal.julia(c).start(rim).advanced(steps).z.minus(goal).length() < 1e-6
  }
}

// For the fixed point, ζ is in proportion to the limit of w / λⁿ, and that of 0 has a length of 1.
test "a disk reaches most of the way to |ζ| = 1/2, and no farther" (
  turn: u8,
  closeness: Closeness,
) {
  fixed = polar(0.5 - 0.5 / F64(closeness), F64(turn) / 256.0)
  c = cardioid_point(fixed.doubled())
  :disk(center, radius) = disk_around(Cycle { period: 1, z: fixed }, c, 4096) else {
    panic("c is well inside")
  }

  of_zero = late_offset(zero, fixed, 12 * closeness)
  for k in 0..8 {
    rim = center.plus(polar(radius, F64(k) / 8.0))
    expect 0.3 < late_offset(rim, fixed, 12 * closeness) / of_zero < 0.5
  }
}

fn late_offset(z: Point, fixed: Point, steps: Size) -> F64 {
  var w = z.minus(fixed)
  for _ in 0..steps { w = w.times(w.plus(fixed.doubled())) }
  w.length()
}
