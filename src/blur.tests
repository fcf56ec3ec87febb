import math { tau }
import random { Rng }
import /test/components { any_component, polar }
import ./orbit { zero }
import ./trap

fn is_merged(c: Point, center: Point, zoom: F64) -> Bool {
  merges_pixels(:julia(c), View(center, zoom, 600, 400), 1000, none)
}

const i = Point { re: 0.0, im: 1.0 }

test "pixels merge at a modest zoom around 0, and around a point that's sent there" {
  center = each(zero, Point { re: (0.5).sqrt(), im: -((0.5).sqrt()) })
  expect not is_merged(i, center, 1e6)

  // The first of these has blocks near its middle, and the last would be all black.
  expect is_merged(i, center, each(1.5e7, 1e8, 1e12))
}

type Stretch = Int where 2 <= it <= 8

// At this zoom, the spot around 0 where orbits merge is about as wide as the shorter side.
test "a merged spot counts anywhere along a long picture, and not beside it" (
  stretch: Stretch,
  place: u8,
  is_tall: Bool,
) {
  (zoom, long) = (1e7, 400 * stretch)
  (width, height) = if is_tall { (400, long) } else { (long, 400) }
  along = (F64(place) / 255.0 - 0.5) * F64(stretch - 1) * 3.0 / zoom
  for aside in [0.0, -6.0 / zoom, 6.0 / zoom] {
    center = if is_tall { Point { re: aside, im: along } } else { Point { re: along, im: aside } }
    expect merges_pixels(:julia(i), View(center, zoom, width, height), 1000, none) == (aside == 0.0)
  }
}

test "pixels don't merge where orbits stay away from 0" { expect not is_merged(i, i, 1e13) }

test "a view that's all inside the set hasn't merged" {
  expect not is_merged(Point { re: -1.0, im: 0.0 }, zero, 1e12)
}

// Returns a start whose orbit comes this near a fixed point on the Julia set, by any route.
fn start_toward_rim(c: Point, nearness: F64, edit rng: Rng) -> Point {
  quarter = Point { re: 0.25, im: 0.0 }
  var z = root_of(quarter.minus(c)).plus(quarter.doubled()).plus(polar(nearness, rng.float()))
  for _ in 0..rng.below(40) {
    z = root_of(z.minus(c))
    if rng.below(2) == 0 { z = zero.minus(z) }
  }

  z
}

fn root_of(z: Point) -> Point { polar(z.length().sqrt(), z.im.atan2(z.re) / (2.0 * tau)) }

fn any_gap(edit rng: Rng) -> F64 { 4.5e-16 * 1e9.pow(rng.float().powi(4)) }

test "no orbit merges for the constants that aren't checked" (seed: u32) {
  var rng = random.new(seed)
  for re in [-0.75, 0.25, rng.float() - 0.75] {
    c = Point { re, im: 0.0 }
    start = start_toward_rim(c, 1e-15.pow(rng.float()), edit rng)
    expect shrinks_gaps_only_inside(c)
    expect not merges_with_neighbor(start, c, any_gap(edit rng), 3000, none)

    z = polar(0.5, rng.float())
    expect step(step(z, c), c).length() < 0.5 + 1e-15
  }
}

test "merging is checked just past -0.75 and 0.25, and off the real line" {
  (re, im) = each((0.2500001, 0.0), (-0.7500001, 0.0), (0.25, 5e-324), (-2.0, 0.0))
  expect not shrinks_gaps_only_inside(Point { re, im })
  expect is_merged(Point { re: -2.0, im: 0.0 }, zero, 1e8)
}

test "a trap changes no verdict on merging" (seed: u32) {
  var rng = random.new(seed)
  c = any_component(5, edit rng).point_with(polar(1.0 - 0.01 * rng.float(), rng.float()))
  found = trap.find(:julia(c), 8192)
  for _ in 0..4 {
    (start, gap) = (start_toward_rim(c, 1e-15.pow(rng.float()), edit rng), any_gap(edit rng))
    expect merges_with_neighbor(start, c, gap, 8192, found)
      == merges_with_neighbor(start, c, gap, 8192, none)
  }
}
