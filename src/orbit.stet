// The arithmetic of the fractals, and the plain loop that defines a point's escape count.

// A point has escaped once it's farther than this from 0. A radius of 2 would give the same set,
// but a large one lets the colors blend smoothly from one count to the next.
const escape_radius = 256.0
pub const escape_norm = escape_radius * escape_radius

// No limit on an orbit's steps is higher. It's the largest Size, which no run could reach.
pub const largest_limit = 1 << 56

// A complex number.
pub data Point { re: F64, im: F64 }

pub const zero = Point { re: 0.0, im: 0.0 }
pub const one = Point { re: 1.0, im: 0.0 }

// Returns the square of the distance from 0.
pub inline fn Point.norm(self) -> F64 { @re.mul_add(@re, @im * @im) }

pub inline fn Point.plus(self, other: Point) -> Point {
  Point { re: @re + other.re, im: @im + other.im }
}

pub inline fn Point.minus(self, other: Point) -> Point {
  Point { re: @re - other.re, im: @im - other.im }
}

pub inline fn Point.doubled(self) -> Point { @plus(self) }

pub inline fn Point.times(self, other: Point) -> Point {
  Point { re: @re.mul_add(other.re, -@im * other.im), im: @re.mul_add(other.im, @im * other.re) }
}

pub inline fn Point.over(self, other: Point) -> Point {
  scale = 1.0 / other.norm()
  @times(Point { re: other.re * scale, im: -other.im * scale })
}

pub inline fn Point.length(self) -> F64 { @norm().sqrt() }

// This is false for a point that has overflowed to infinity or NaN.
pub inline fn Point.is_in_circle(self) -> Bool { @norm() <= escape_norm }

// One round of squaring and adding. Every loop calls this, so that they all round alike.
pub inline fn step(z: Point, c: Point) -> Point {
  Point {
    re: z.re.mul_add(z.re, (-z.im).mul_add(z.im, c.re)),
    im: (z.re + z.re).mul_add(z.im, c.im),
  }
}

// A point that has reached `z` after `count` steps, each of which added `c`.
pub data Orbit { z: Point, c: Point, count: Size = 0 }

pub fn Orbit.has_escaped(self) -> Bool { not @z.is_in_circle() }

pub type Fractal = mandelbrot | julia(Point)

pub fn Fractal.start(self, point: Point) -> Orbit {
  match self {
    :mandelbrot => Orbit { z: zero, c: point }
    :julia(c) => Orbit { z: point, c }
  }
}

pub spec fn orbit_at_limit(orbit: Orbit, limit: Size) -> Orbit {
  decreases limit - orbit.count

  if orbit.count >= limit or orbit.has_escaped() { return orbit }
  orbit_at_limit(Orbit { z: step(orbit.z, orbit.c), c: orbit.c, count: orbit.count + 1 }, limit)
}

// The plain loop. It takes steps until the orbit escapes or its count reaches the limit.
pub fn Orbit.advanced(self, limit: Size) -> Orbit {
  claim identical(result, orbit_at_limit(self, limit))
  claim result.has_escaped() or result.count >= limit
  claim @count <= result.count <= max(@count, limit)

  var orbit = self
  while orbit.count < limit and not orbit.has_escaped() {
    orbit.z = step(orbit.z, orbit.c)
    orbit.count += 1
  }

  orbit
}

pub proof fn resuming_equals_starting_over(orbit: Orbit, low: Size, high: Size) {
  require low <= high
  claim identical(orbit.advanced(low).advanced(high), orbit.advanced(high))

  limits_compose(orbit, low, high)
}

proof fn limits_compose(orbit: Orbit, low: Size, high: Size) {
  require low <= high
  claim identical(orbit_at_limit(orbit_at_limit(orbit, low), high), orbit_at_limit(orbit, high))
  decreases low - orbit.count

  if orbit.count < low and not orbit.has_escaped() {
    limits_compose(
      Orbit { z: step(orbit.z, orbit.c), c: orbit.c, count: orbit.count + 1 },
      low,
      high,
    )
  }
}
