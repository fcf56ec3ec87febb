import random
import /test/components { cardioid_point, polar }
import ./orbit { Fractal }

fn period_at(re: F64, im: F64) -> Int? { identify([Point { re, im }], 1, 100, [])[0]?.period }

test "bulbs and small copies are found with their periods, and points outside aren't" {
  expect period_at(0.0, 0.0) == 1 and period_at(0.2499, 0.0) == 1 and period_at(-1.1, 0.1) == 2
  expect period_at(-0.12, 0.74) == 3 and period_at(-1.755, 0.0) == 3 and period_at(-1.31, 0.0) == 4
  expect period_at(-1.996376138, 0.0) == 6
  expect period_at(0.2500001, 0.0) is none and period_at(-0.75, 1e-4) is none
  expect period_at(0.0, 1.0) is none and period_at(1e200, F64.nan()) is none
}

test "a point isn't trusted if rounding could push its orbit out" {
  expect period_at(0.25 - 1e-9, 0.0) == 1
  expect period_at(each(0.25 - 1e-16, 0.25), 0.0) is none
}

test "the largest bulb is found right up to its neck" {
  expect period_at(each(-0.775, -0.75001, -0.7500001), 0.0) == 2
  expect period_at(-0.75, 0.0) is none and period_at(-0.75001, 0.003) is none
}

test "a single point is found at the smaller bulbs' necks too, and not outside them" {
  expect cycle_of(Point { re: each(-1.2501, -1.250001), im: 0.0 }, 100)?.period == 4
  expect cycle_of(Point { re: -0.125, im: 0.64953 }, 100)?.period == 3
  expect cycle_of(Point { re: -1.25, im: each(0.0, 1e-6, 0.1) }, 100) is none
}

test "a point's cycle is found even if the first guess is a poor one" {
  // Beside the real line, the guess takes the root of a negative number.
  expect period_at(-1.7500000000002678, each(0.0, -1.6e-14)) == 3

  // Newton's method first ends at the twin of this one's cycle.
  expect period_at(-0.5314575178132981, -0.6683388359936174) == 7

  // The orbit of 0 doesn't head for the closest point of this one's.
  expect period_at(0.271226709901, 0.006547571472) == 21
}

test "no step leaves the spike's bounds" (seed: u32) {
  var rng = random.new(seed)
  gap = rng.float().ldexp(-rng.below(60))
  for re in [-2.0, -2.0 - gap, -2.0 + gap, -gap, gap] {
    c = Point { re, im: 0.0 }
    stays = [0.0, re * rng.float(), re].all(z => step(Point { re: z, im: 0.0 }, c).re.abs() <= -re)
    expect is_on_spike(c) == stays and not is_on_spike(Point { re, im: 5e-324 })
  }
}

test "the cardioid ends where its multiplier reaches 1" {
  turns = each(1..256)
  points = [0.9999, 1.0, 1.0000001].map(length => cardioid_point(polar(length, F64(turns) / 256.0)))
  expect identify(points, 1, 1, []).map(inside => inside is not none) == [true, false, false]
}

test "no point that's taken to be inside escapes" (seed: u32, turns: u8, depth: u8) {
  var rng = random.new(seed)
  (center, reach) = (cardioid_point(polar(1.0, F64(turns) / 256.0)), 0.3 / F64(Int(depth) + 1))
  points = List.filled_by(20, _ => {
    center.plus(Point { re: reach * (rng.float() - 0.5), im: reach * (rng.float() - 0.5) })
  })

  for i, inside in identify(points, 1, 60, []) {
    if inside is not none {
      expect not Fractal.mandelbrot.start(points[i]).advanced(1000).has_escaped()
    }
  }
}

test "disks cover only points that are inside by themselves" {
  points = List.filled_by(30 * 30, i => {
    Point { re: -0.25 + F64(i % 30) / 120.0, im: 0.62 + F64(i / 30) / 120.0 }
  })

  cycle = identify([Point { re: -0.12, im: 0.74 }], 3, 3, [])[0] else panic("it's in a bulb")
  var covered = List.filled(points.size, false)
  cover_with_disks(points, cycle, edit covered)
  expect covered.count(is_covered => is_covered) > probe_count
  expect are_inside(points, cycle) == identify(points, 3, 3, []).map(inside => inside is not none)
}
