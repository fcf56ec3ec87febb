// What the plain loop does with an orbit in the end, for claims to refer to. A fate doesn't depend
// on the limit, so it stays the same however often an orbit is stopped, moved and resumed.
import ./orbit { Orbit, Point, orbit_at_limit, step }

// This is far beyond any limit.
pub const horizon = 1 << 60

// The norm is the square of how far out the orbit lands.
pub spec type Fate = escapes(count: Int, norm: F64) | stays

// The fate of an orbit that has reached `z` after `count` steps.
pub spec fn fate_of(z: Point, c: Point, count: Int) -> Fate {
  opaque

  decreases horizon - count
  claim if result is :escapes(at, _) { count + Int(z.is_in_circle()) <= at <= max(count, horizon) }

  if not z.is_in_circle() { return :escapes(count, z.norm()) }
  if count >= horizon { :stays } else { fate_of(step(z, c), c, count + 1) }
}

pub spec fn Fate.escapes_by(self, limit: Int) -> Bool {
  self is :escapes(count, _) and count <= limit
}

// A fate says what the plain loop gives under every limit.
pub proof fn fate_is_the_plain_loops(orbit: Orbit, limit: Size) {
  require orbit.count <= limit

  spec plain = orbit.advanced(limit)
  spec fate = fate_of(orbit.z, orbit.c, orbit.count)
  claim fate.escapes_by(limit) == plain.has_escaped()
  claim if plain.has_escaped() { identical(fate, :escapes(plain.count, plain.z.norm())) }

  limits_keep_fates(orbit, limit)
}

proof fn limits_keep_fates(orbit: Orbit, limit: Size) {
  spec plain = orbit_at_limit(orbit, limit)
  claim identical(fate_of(plain.z, plain.c, plain.count), fate_of(orbit.z, orbit.c, orbit.count))

  decreases limit - orbit.count

  if orbit.count < limit and not orbit.has_escaped() {
    limits_keep_fates(
      Orbit { z: step(orbit.z, orbit.c), c: orbit.c, count: orbit.count + 1 },
      limit,
    )
  }
}

// Where some steps take a point, even if it escapes on the way.
pub spec fn iterate(z: Point, c: Point, steps: Int) -> Point {
  if steps <= 0 { z } else { step(iterate(z, c, steps - 1), c) }
}

pub spec fn stays_in_circle(z: Point, c: Point, steps: Int) -> Bool {
  claim result == every k in 0..=steps { iterate(z, c, k).is_in_circle() }

  steps < 0 or (stays_in_circle(z, c, steps - 1) and iterate(z, c, steps).is_in_circle())
}

pub spec fn visits(goal: Point, z: Point, c: Point, most_steps: Int) -> Bool {
  any steps in 1..=most_steps { iterate(z, c, steps) == goal }
}

pub proof fn steps_add_up(z: Point, c: Point, first: Int, more: Int) {
  require first >= 0, more >= 0

  spec middle = iterate(z, c, first)
  claim identical(iterate(middle, c, more), iterate(z, c, first + more))
  claim stays_in_circle(z, c, first + more)
    == (stays_in_circle(z, c, first) and stays_in_circle(middle, c, more))

  decreases more

  if more > 0 { steps_add_up(z, c, first, more - 1) }
}

pub proof fn steps_keep_fates(z: Point, c: Point, count: Int, steps: Int) {
  require steps >= 0, count + steps <= horizon
  claim stays_in_circle(z, c, steps) == not fate_of(z, c, count).escapes_by(count + steps)
  claim if stays_in_circle(z, c, steps - 1) {
    identical(fate_of(iterate(z, c, steps), c, count + steps), fate_of(z, c, count))
  }

  decreases steps

  if steps > 0 { steps_keep_fates(z, c, count, steps - 1) }
}

// The orbit of `first` gets to `z` without escaping before that.
pub spec fn leads_to(first: Point, z: Point, c: Point, most_steps: Int) -> Bool {
  opaque

  claim if most_steps >= 0 and identical(first, z) { result }

  any steps in 0..=most_steps {
    stays_in_circle(first, c, steps - 1) and identical(iterate(first, c, steps), z)
  }
}

pub proof fn paths_grow(first: Point, z: Point, c: Point, most_steps: Int, more: Int) {
  require leads_to(first, z, c, most_steps), more >= 0, stays_in_circle(z, c, more)
  claim leads_to(first, iterate(z, c, more), c, most_steps + more)

  prove every steps in 0..=most_steps {
    if stays_in_circle(first, c, steps - 1) and identical(iterate(first, c, steps), z) {
      leads_to(first, iterate(z, c, more), c, most_steps + more)
    }
  } by {
    steps_add_up(first, c, steps, more)
  }
}
