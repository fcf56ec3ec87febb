// Finds the Mandelbrot set's bulbs and small copies, and points at any depth in them, for the
// tests. It works from a multiplier to its point, so it shares no method with src/interior.stet.
import math { tau }
import random { Rng }
import /src/orbit { Point, one, step, zero }

// A bulb or a cardioid, whose points all have an attracting cycle of this period.
pub data Component { center: Point, period: Size, size: F64 }

pub const cardioid = Component { center: zero, period: 1, size: 1.0 }

pub fn polar(length: F64, turns: F64) -> Point {
  Point { re: length * (turns * tau).cos(), im: length * (turns * tau).sin() }
}

// The cardioid's points are λ/2 - λ²/4, where λ is the multiplier.
pub fn cardioid_point(multiplier: Point) -> Point {
  half = Point { re: multiplier.re / 2.0, im: multiplier.im / 2.0 }
  half.minus(half.times(half))
}

// The largest bulb's points are λ/4 - 1.
pub fn largest_bulb_point(multiplier: Point) -> Point {
  Point { re: multiplier.re / 4.0 - 1.0, im: multiplier.im / 4.0 }
}

pub fn scattered(center: Point, reach: F64, edit rng: Rng) -> Point {
  center.plus(Point {
    re: reach * (2.0 * rng.float() - 1.0),
    im: reach * (2.0 * rng.float() - 1.0),
  })
}

// Newton's method looks for a c whose orbit is back at 0 after the period.
pub fn component_near(guess: Point, period: Size) -> Component? {
  var c = guess
  for _ in 0..200 {
    var z = zero, by_c = zero
    for _ in 0..period { (z, by_c) = (step(z, c), z.doubled().times(by_c).plus(one)) }
    c = c.minus(z.over(by_c))
  }

  var z = c, stretch = one, sum = one
  for _ in 1..period {
    stretch = stretch.times(z.doubled())
    (z, sum) = (step(z, c), sum.plus(one.over(stretch)))
  }

  size = 1.0 / (sum.length() * stretch.norm())
  if 1e-16 < size <= 1.0 and z.length() < 1e-3 {
    Component { center: c, period, size }
  } else {
    none
  }
}

// The multiplier is 0 at the center, has a length of 1 on the rim, and is 1 at the neck or the
// cusp. Newton's method follows the point and its cycle out from the center, in ever smaller hops.
pub fn Component.point_with(self, multiplier: Point) -> Point {
  var z = zero, c = @center
  for hop in 1..=60 {
    goal = multiplier.times(Point { re: 1.0 - 0.5.powi(hop), im: 0.0 })
    for _ in 0..4 {
      var w = z, dz = one, dc = zero, dz_dz = zero, dz_dc = zero
      for _ in 0..@period {
        dz_dz = dz.times(dz).plus(w.times(dz_dz)).doubled()
        dz_dc = dz.times(dc).plus(w.times(dz_dc)).doubled()
        (w, dz, dc) = (step(w, c), w.doubled().times(dz), w.doubled().times(dc).plus(one))
      }

      (gap, miss, slope) = (w.minus(z), dz.minus(goal), dz.minus(one))
      determinant = slope.times(dz_dc).minus(dc.times(dz_dz))
      z = z.minus(gap.times(dz_dc).minus(dc.times(miss)).over(determinant))
      c = c.minus(slope.times(miss).minus(gap.times(dz_dz)).over(determinant))
    }
  }

  c
}

// Returns any of the bulbs on this one's rim whose period is `factor` times its own.
pub fn Component.bulb(self, factor: Size, edit rng: Rng) -> Component? {
  require factor >= 2

  places = List.filled_by(factor, place => place).filter(place => place.gcd(factor) == 1)
  turns = F64(places[rng.below(places.size)]) / F64(factor)
  neck = @point_with(polar(1.0, turns))
  outward = neck.minus(@point_with(polar(1.0 - 1.0 / F64(factor * factor), turns)))
  component_near(neck.plus(outward), @period * factor)
}

// Returns the cardioid, a copy or a bulb, or a bulb on one of those, and so on.
pub fn any_component(longest_period: Size, edit rng: Rng) -> Component {
  guess = scattered(Point { re: -0.75, im: 0.0 }, 1.25, edit rng)
  var found = component_near(guess, rng.between(1, min(longest_period, 8))) else cardioid
  while 2 * found.period <= longest_period and rng.below(3) > 0 {
    factor = rng.between(2, rng.between(2, longest_period / found.period))
    found = found.bulb(factor, edit rng) else break
  }

  found
}

// Returns a point whose multiplier is this much shorter than 1. It's in line with the neck or the
// cusp, or to one side of that, by any amount up to half a turn.
pub fn Component.point_at_depth(self, depth: F64, edit rng: Rng) -> Point {
  @point_with(polar(1.0 - depth, (rng.float() - 0.5) * depth.pow(1.2 * rng.float())))
}
