import math { tau }

fn trap_of(re: F64, im: F64, max_limit: Size = 1_000_000) -> Trap? {
  find(:julia(Point { re, im }), max_limit)
}

fn polar(length: F64, turns: F64) -> Point {
  Point { re: length * (turns * tau).cos(), im: length * (turns * tau).sin() }
}

test "a constant just inside the set has a trap, and one just outside doesn't" {
  expect trap_of(0.3202, 0.047)?.period == 1 and trap_of(-0.7501, 0.0)?.period == 2
  expect trap_of(-1.2501, 0.0)?.period == 4 and trap_of(-1.7501, 0.0)?.period == 3
  expect trap_of(-0.2986, 0.62331)?.period == 74 and trap_of(0.20312, -0.54113)?.period == 618

  (re, im) = each((0.3203, 0.047), (-0.8, 0.156), (-992.0, 1e300))
  expect trap_of(re, im) is none and find(:mandelbrot, 100_000) is none
}

test "a cycle that's too slow for the highest limit isn't waited for" {
  expect trap_of(0.3202, 0.047, 2000) is none
}

test "there's no trap where rounding could push an orbit out" {
  // This is a copy of the set that's 1e-12 across.
  c = Point { re: -1.9999991175872608, im: 0.0 }
  expect interior.cycle_of(c, 20)?.period == 12 and find(:julia(c), 100_000) is none
}

type Closeness = Int where 2 <= it <= 300

// The cardioid's points are λ/2 - λ²/4, and the largest bulb's are λ/4 - 1.
test "orbits from a disk's rim end at its cycle" (turn: u8, closeness: Closeness, is_bulb: Bool) {
  half = polar(0.5 - 0.5 / F64(closeness), F64(turn) / 256.0)
  in_bulb = Point { re: half.re / 2.0 - 1.0, im: half.im / 2.0 }
  c = if is_bulb { in_bulb } else { half.minus(half.times(half)) }
  found = trap_of(c.re, c.im, 4096) else panic("c is well inside")
  :disk(center, radius) = found.region

  steps = 32 * closeness
  goal = Fractal.mandelbrot.start(c).advanced(steps).z
  expect found.catches(goal) and found.catches(step(goal, c))
  for k in 0..8 {
    rim = center.plus(polar(radius, F64(k) / 8.0))
    expect Fractal.julia(c).start(rim).advanced(steps).z.minus(goal).length() < 1e-6
  }
}

// For the fixed point, ζ is in proportion to the limit of w / λⁿ, and that of 0 has a length of 1.
test "a disk reaches most of the way to |ζ| = 1/2, and no farther" (
  turn: u8,
  closeness: Closeness,
) {
  fixed = polar(0.5 - 0.5 / F64(closeness), F64(turn) / 256.0)
  c = fixed.minus(fixed.times(fixed))
  :disk(center, radius) = disk_around(Cycle { period: 1, z: fixed }, c, 4096) else {
    panic("c is well inside")
  }

  of_zero = late_offset(origin, fixed, 12 * closeness)
  for k in 0..8 {
    rim = center.plus(polar(radius, F64(k) / 8.0))
    expect 0.3 < late_offset(rim, fixed, 12 * closeness) / of_zero < 0.5
  }
}

fn late_offset(z: Point, fixed: Point, steps: Size) -> F64 {
  var w = z.minus(fixed)
  for _ in 0..steps { w = w.times(w.plus(fixed.doubled())) }
  w.length()
}
