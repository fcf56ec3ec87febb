// The shortcuts that the lanes take with one orbit, and why they give the plain loop's answers.
//
// The prover can't follow exact roundings, overflows or the sign of zero. So what the shortcuts
// need of floats is gathered in `arithmetic_holds_at`, which is only tested. Every claim that rests
// on it has `arithmetic_holds()` as a condition.
import ./fate {
  fate_of, horizon, iterate, leads_to, stays_in_circle, steps_add_up, steps_keep_fates, visits,
}
import ./orbit { Point, step, zero }

// Two steps in seven operations, where `step` would take eight. The first finds half of the
// imaginary part, which needs no doubling. Scaling by 2 is exact, so this rounds just as `step`
// does, provided that `can_halve`.
pub inline fn two_steps(z: Point, c: Point) -> Point {
  re = z.re.mul_add(z.re, (-z.im).mul_add(z.im, c.re))
  half_im = z.re.mul_add(z.im, 0.5 * c.im)
  twice_im = 4.0 * half_im
  Point { re: re.mul_add(re, (-half_im).mul_add(twice_im, c.re)), im: re.mul_add(twice_im, c.im) }
}

// Halving loses a bit if the imaginary part is subnormal. It can't get that small, other than 0,
// while each step adds a c.im of ordinary size.
pub inline fn can_halve(z: Point, c: Point) -> Bool {
  (c.im.abs() >= 1e-200) | ((c.im == 0.0) & (z.im == 0.0))
}

// An orbit that's outside the circle for good. If c is inside it or is no larger than z, then
// squaring gains far more than adding c can take back, and an overflow stays infinite or NaN.
fn is_gone(z: Point, c: Point) -> Bool {
  is_smaller = max(z.re.abs(), z.im.abs()) < max(c.re.abs(), c.im.abs())
  not z.is_in_circle() and (c.is_in_circle() or not is_smaller)
}

// Once this orbit has escaped, it's gone.
pub spec fn cannot_return(z: Point, c: Point) -> Bool { c.is_in_circle() or z == zero }

fn bits_of(point: Point) -> (u64, u64) { (point.re.bits(), point.im.bits()) }

// All that the proofs assume of floats. It's meant to be true of any three points.
pub fn arithmetic_holds_at(z: Point, twin: Point, c: Point) -> Bool {
  next = step(z, c)

  // Halving changes no bit inside the circle.
  halving_is_exact = not (can_halve(z, c) and z.is_in_circle() and next.is_in_circle())
    or (bits_of(two_steps(z, c)) == bits_of(step(next, c)) and can_halve(next, c))

  // An orbit that's gone stays gone, and so is one that starts at 0 and escapes at once.
  gone_stays_gone = (is_gone(next, c)
      or not (is_gone(z, c) or (z == zero and not c.is_in_circle())))
    and (is_gone(two_steps(z, c), c) or not is_gone(next, c))

  // Equal points can differ in the sign of a zero, but that changes nothing else.
  twins_agree = z != twin
    or (z.is_in_circle() == twin.is_in_circle()
      and (next == step(twin, c) or not next.is_in_circle()))

  halving_is_exact and gone_stays_gone and twins_agree
}

pub spec fn arithmetic_holds() -> Bool {
  opaque

  every z: Point {
    every twin: Point {
      every c: Point { arithmetic_holds_at(z, twin, c) }
    }
  }
}

proof fn use_arithmetic(z: Point, twin: Point, c: Point) {
  require arithmetic_holds()
  claim arithmetic_holds_at(z, twin, c)
}

pub inline fn pair_of_steps(z: Point, c: Point, halves: Bool) -> Point {
  if halves { two_steps(z, c) } else { step(step(z, c), c) }
}

// Where a lane is after some pairs of steps, with no test for an escape between them.
pub spec fn after_pairs(z: Point, c: Point, pairs: Int, halves: Bool) -> Point {
  if pairs <= 0 {
    z
  } else {
    pair_of_steps(after_pairs(z, c, pairs - 1, halves), c, halves)
  }
}

pub spec fn after_stride(z: Point, c: Point, steps: Int, halves: Bool) -> Point {
  even = after_pairs(z, c, steps / 2, halves)
  if steps % 2 == 0 { even } else { step(even, c) }
}

pub spec fn comes_to(goal: Point, z: Point, c: Point, most_pairs: Int, halves: Bool) -> Bool {
  any pairs in 1..=most_pairs { after_pairs(z, c, pairs, halves) == goal }
}

pub proof fn pairs_add_up(z: Point, c: Point, first: Int, more: Int, halves: Bool) {
  require first >= 0, more >= 0
  claim identical(
    after_pairs(after_pairs(z, c, first, halves), c, more, halves),
    after_pairs(z, c, first + more, halves),
  )
}

// Whether an orbit can take this many steps before it's tested for an escape.
pub spec fn can_stride(z: Point, c: Point, steps: Int, halves: Bool) -> Bool {
  (can_halve(z, c) or not halves) and (cannot_return(z, c) or steps <= Int(z.is_in_circle()))
}

// A stride ends inside the circle only if the plain loop stays there, and then at the same point.
pub proof fn strides_are_exact(z: Point, c: Point, steps: Int, halves: Bool) {
  require arithmetic_holds(), steps >= 0, can_stride(z, c, steps, halves)

  spec lane = after_stride(z, c, steps, halves)
  claim lane.is_in_circle() == stays_in_circle(z, c, steps)
  claim if lane.is_in_circle() { identical(lane, iterate(z, c, steps)) }
  claim if lane.is_in_circle() and halves { can_halve(lane, c) }
  claim if lane.is_in_circle() and cannot_return(z, c) { cannot_return(lane, c) }

  use_arithmetic(z, z, c)
  if cannot_return(z, c) {
    pairs_keep_up(z, c, steps / 2, halves)
    a_step_keeps_up(after_pairs(z, c, steps / 2, halves), z, c, steps / 2 * 2, halves)
  }
}

pub proof fn visits_are_real(goal: Point, z: Point, c: Point, steps: Int, halves: Bool) {
  require arithmetic_holds(), steps >= 0, can_stride(z, c, steps, halves)
  require stays_in_circle(z, c, steps), comes_to(goal, z, c, steps / 2, halves)
  claim visits(goal, z, c, steps)

  prove every pairs in 1..=steps / 2 {
    identical(after_pairs(z, c, pairs, halves), iterate(z, c, 2 * pairs))
  } by {
    pairs_keep_up(z, c, pairs, halves)
  }
}

// An orbit that gets back to an equal point, without escaping on the way, never escapes.
pub proof fn repeating_orbits_stay(first: Point, z: Point, c: Point, count: Int, stride: Int) {
  require arithmetic_holds(), count <= horizon, leads_to(first, z, c, count)
  require stays_in_circle(z, c, stride), visits(first, z, c, stride)
  claim fate_of(z, c, count) is :stays

  prove every before in 0..=count {
    if stays_in_circle(first, c, before - 1) and identical(iterate(first, c, before), z) {
      stays_in_circle(z, c, horizon - count)
    }
  } by {
    prove every after in 1..=stride {
      if iterate(z, c, after) == first { stays_in_circle(z, c, horizon - count) }
    } by {
      loops_stay_in_circle(first, c, before, after, horizon - count)
    }
  }

  steps_keep_fates(z, c, count, horizon - count)
}

proof fn loops_stay_in_circle(first: Point, c: Point, before: Int, after: Int, steps: Int) {
  spec z = iterate(first, c, before)

  require arithmetic_holds(), before >= 0, after > 0, steps >= 0
  require stays_in_circle(first, c, before - 1),
    stays_in_circle(z, c, after),
    iterate(z, c, after) == first

  claim stays_in_circle(z, c, steps)

  steps_add_up(first, c, before, after)
  cycles_stay_in_circle(first, c, before + after, before + steps)
  steps_add_up(first, c, before, steps)
}

proof fn cycles_stay_in_circle(z: Point, c: Point, period: Int, steps: Int) {
  require arithmetic_holds(), period > 0, stays_in_circle(z, c, period), iterate(z, c, period) == z
  claim stays_in_circle(z, c, steps)
  decreases steps

  if steps > period {
    cycles_stay_in_circle(z, c, period, steps - period)
    twins_stay_equal(z, iterate(z, c, period), c, steps - period)
    steps_add_up(z, c, period, steps - period)
  }
}

proof fn twins_stay_equal(z: Point, twin: Point, c: Point, steps: Int) {
  require arithmetic_holds(), steps >= 0, z == twin, stays_in_circle(z, c, steps)
  claim iterate(z, c, steps) == iterate(twin, c, steps) and stays_in_circle(twin, c, steps)
  decreases steps

  if steps > 0 {
    twins_stay_equal(z, twin, c, steps - 1)
    use_arithmetic(iterate(z, c, steps - 1), iterate(twin, c, steps - 1), c)
  }

  use_arithmetic(iterate(z, c, steps), iterate(twin, c, steps), c)
}

// The lane is where the plain loop would be, or else the orbit has escaped and the lane shows it.
spec fn keeps_up(lane: Point, z: Point, c: Point, steps: Int, halves: Bool) -> Bool {
  if stays_in_circle(z, c, steps) {
    identical(lane, iterate(z, c, steps))
      and cannot_return(lane, c)
      and (can_halve(lane, c) or not halves)
  } else {
    is_gone(lane, c)
  }
}

proof fn a_step_keeps_up(lane: Point, z: Point, c: Point, steps: Int, halves: Bool) {
  require arithmetic_holds(), steps >= 0, keeps_up(lane, z, c, steps, halves)
  claim keeps_up(step(lane, c), z, c, steps + 1, halves)

  use_arithmetic(lane, lane, c)
}

proof fn pairs_keep_up(z: Point, c: Point, pairs: Int, halves: Bool) {
  require arithmetic_holds(), pairs >= 0, keeps_up(z, z, c, 0, halves)
  claim keeps_up(after_pairs(z, c, pairs, halves), z, c, 2 * pairs, halves)
  decreases pairs

  if pairs > 0 {
    lane = after_pairs(z, c, pairs - 1, halves)
    pairs_keep_up(z, c, pairs - 1, halves)
    a_step_keeps_up(lane, z, c, 2 * pairs - 2, halves)
    a_step_keeps_up(step(lane, c), z, c, 2 * pairs - 1, halves)
    use_arithmetic(lane, lane, c)
  }
}
