// Recognizes points that are inside the Mandelbrot set, without following their orbits to the end.
//
// If z² + c has an attracting cycle, that cycle draws in the orbit of 0 (Fatou). Newton's method
// finds a cycle in a few trips around it, where the orbit itself may need thousands.
//
// The theorem is about exact arithmetic, so rounding has to be ruled out too. Near its point that's
// closest to 0, one trip acts like z → az² + b. If it shrinks distances by a share δ, it takes a
// push of about δ² / 4|a| on each trip to move an orbit out. A point only counts as inside if the
// worst that rounding could do is well below that.
import masks
import ./orbit { Point, one, step, zero }

// In one step, rounding moves a point by less than this share of |z|² + |c|.
const relative_step_error = 2.3e-16

// The errors have to be this many times smaller than δ² / |a|. A disk needs more, since δ varies
// across it.
const point_margin = 16.0
const disk_margin = 256.0

// By Koebe's theorem, the set has a disk around c with a quarter of the estimated distance to its
// boundary. Within a fifth, δ is still at least 0.44 of the center's.
const disk_share = 0.2

// Cycles crowd together at a neck or a cusp, and until Newton's method can tell them apart, a step
// only raises its accuracy by a bit or two.
const most_newton_steps = 32

// Near a neck, a few of a cycle's points are about as close to 0, and any of them will do.
const nearly_closest = 1.25

// These points are examined side by side.
pub const probe_count = 16

type Probes {
  re: [F64; probe_count] = [0.0; probe_count],
  im: [F64; probe_count] = [0.0; probe_count],
}

type Probe = Int where 0 <= it < probe_count

inline fn Probes.get(self, k: Probe) -> Point { Point { re: @re[k], im: @im[k] } }

inline fn Probes.set(edit self, k: Probe, point: Point) {
  @re[k] = point.re
  @im[k] = point.im
}

inline fn Probes.of(point_number: fn(Int) -> Point) -> Probes {
  var probes = Probes {}
  for k in 0..probe_count { probes.set(k, point_number(k)) }
  probes
}

inline fn Probes.set_from(edit self, first: Probe, point_number: fn(Probe) -> Point) {
  for k in 0..probe_count {
    point = point_number(k)
    @re[k] = if k >= first { point.re } else { @re[k] }
    @im[k] = if k >= first { point.im } else { @im[k] }
  }
}

// The orbits of real points from -2 to 0 may wander forever, but never past ±c: from there, z² + c
// is between c and c² + c, which is at most -c. Rounding can't cross a bound that's a float.
pub fn is_on_spike(c: Point) -> Bool { c.im == 0.0 and -2.0 <= c.re <= 0.0 }

// A cycle that attracts, or that might.
pub data Cycle {
  period: Size,
  z: Point,  // Its point that's closest to 0, or nearly so.
}

// Each probe has a period of its own, and they never rise.
type Periods = [Int; probe_count]

// So that all of the trips end together, the probes from `first` on start over when its period is
// all that's left. This many more steps then come before the next restart.
data Restart { first: Probe, steps: Int }

fn restarts_for(periods: Periods) -> List<Restart> {
  var restarts = List<Restart>(), next_period = 1
  for first in reverse 0..probe_count {
    if first > 0 and periods[first - 1] == periods[first] { continue }
    restarts.push(Restart { first, steps: periods[first] - next_period })
    next_period = periods[first]
  }

  restarts.reversed()
}

// A move changes the multiplier by 2a times as much. Once |a · move|² is below this share of δ²,
// that's about 6% of δ, which is near enough for `check` to take over.
const settled_move = 1e-3

// The twin would attract if |1 - excess| < 1, that is if |excess|² < 2 Re excess. This is twice as
// wide, since the two excesses are only about opposite.
const twin_reach = 4.0

// Beside a cusp, the rim is where the excess is nearly imaginary. With `twin_reach`, this also
// keeps |excess| below 0.4, since there's no telling where the twin is from farther away.
const rim_slope = 0.1

// Beside a cusp, a cycle has a twin whose excess, which is its multiplier less 1, is about the
// opposite of its own. Near the rim, Newton's method may end at the one that repels, and then has
// to cross over. A wrong guess can only miss a cycle, since `check` has the last word.
inline fn may_have_attracting_twin(excess: Point) -> Bool {
  (excess.norm() < twin_reach * excess.re) & (excess.re < rim_slope * excess.im.abs())
}

// Returns where Newton's method ends, as it looks for points that come back after their periods.
simd fn solve(c: Probes, restarts: [Restart], guess: Probes) -> Probes {
  var z = copy guess
  for _ in 0..most_newton_steps {
    var w = Probes {}, a = Probes {}
    for restart in restarts {
      w.set_from(restart.first, k => step(z.get(k), c.get(k)))
      a.set_from(restart.first, _ => one)
      for _ in 0..restart.steps {
        for k in 0..probe_count {
          a.set(k, a.get(k).times(w.get(k).doubled()))
          w.set(k, step(w.get(k), c.get(k)))
        }
      }
    }

    var moving: u16 = 0
    for k in 0..probe_count {
      multiplier = a.get(k).times(z.get(k).doubled())
      excess = multiplier.minus(one)
      move = w.get(k).minus(z.get(k)).over(excess)

      // A probe that's far from any attracting cycle isn't worth waiting for.
      slack = 1.0 - multiplier.length()
      is_moving = (move.times(a.get(k)).norm() > settled_move * slack * slack) & (slack > -1.0)

      has_twin = (not is_moving) & may_have_attracting_twin(excess)
      to_twin = excess.over(a.get(k))
      z.set(k, z.get(k).minus(if has_twin { to_twin } else { move }))
      moving |= if is_moving | has_twin { u16(1) << k } else { 0 }
    }

    if moving == 0 { break }
  }

  z
}

data Findings {
  z: Probes,
  is_inside: [Bool; probe_count],
  radius: [F64; probe_count],  // The points within this distance are inside too.
}

simd fn examine(c: Probes, periods: Periods, guess: Probes, wants_disks: Bool) -> Findings {
  restarts = restarts_for(periods)
  z = solve(c, restarts, guess)
  if wants_disks { check(c, restarts, z, true) } else { check(c, restarts, z, false) }
}

// Nothing here trusts z, whose error is counted along with rounding's.
inline fn check(c: Probes, restarts: [Restart], z: Probes, wants_disks: Bool) -> Findings {
  trips = walk(c, restarts, z, wants_disks)
  var is_inside = [false; probe_count], radius = [0.0; probe_count]
  for k in 0..probe_count {
    verdict = trips.judge(k, z.get(k))
    is_inside[k] = verdict.is_inside
    reach = trips.disk_radius(k)
    radius[k] = if wants_disks & verdict.allows_disk { reach } else { 0.0 }
  }

  Findings { z, is_inside, radius }
}

// Each probe's trip around its cycle, from a point z that should be on it.
type Trips {
  end: Probes = Probes {},
  dz: Probes = Probes {},  // The end's derivative by z, which is the cycle's multiplier.

  // Only a disk needs the end's derivative by c, and the multiplier's by z and by c.
  dc: Probes = Probes {},
  dz_dz: Probes = Probes {},
  dz_dc: Probes = Probes {},

  a: [F64; probe_count] = [0.0; probe_count],  // This is |a|, in az² + b.

  // How far rounding may have moved the end, in units of `relative_step_error`.
  rounding: [F64; probe_count] = [0.0; probe_count],

  // The squares of how near the points on the way came to 0, and to z.
  closest: [F64; probe_count] = [0.0; probe_count],
  nearest_return: [F64; probe_count] = [0.0; probe_count],
}

inline fn walk(c: Probes, restarts: [Restart], z: Probes, wants_disks: Bool) -> Trips {
  var trips = Trips {}, c_length = [0.0; probe_count]
  for k in 0..probe_count { c_length[k] = c.get(k).length() }
  for restart in restarts {
    trips.take_first_step(restart.first, z, c, c_length)
    for _ in 0..restart.steps {
      for k in 0..probe_count {
        trips.take_step(k, z.get(k), c.get(k), c_length[k], wants_disks)
      }
    }
  }

  trips
}

// The probes from `first` on start over from z.
inline fn Trips.take_first_step(
  edit self,
  first: Probe,
  z: Probes,
  c: Probes,
  c_length: [F64; probe_count],
) {
  @end.set_from(first, k => step(z.get(k), c.get(k)))
  @dz.set_from(first, k => z.get(k).doubled())
  @dc.set_from(first, _ => one)
  @dz_dz.set_from(first, _ => one.doubled())
  @dz_dc.set_from(first, _ => zero)
  for k in 0..probe_count {
    @a[k] = if k >= first { 1.0 } else { @a[k] }
    @rounding[k] = if k >= first { z.get(k).norm() + c_length[k] } else { @rounding[k] }
    @closest[k] = if k >= first { F64.infinity() } else { @closest[k] }
    @nearest_return[k] = if k >= first { F64.infinity() } else { @nearest_return[k] }
  }
}

inline fn Trips.take_step(
  edit self,
  k: Probe,
  z: Point,
  c: Point,
  c_length: F64,
  wants_disks: Bool,
) {
  (at, by_z, by_c) = (@end.get(k), @dz.get(k), @dc.get(k))
  if wants_disks {
    @dz_dz.set(k, by_z.times(by_z).plus(at.times(@dz_dz.get(k))).doubled())
    @dz_dc.set(k, by_z.times(by_c).plus(at.times(@dz_dc.get(k))).doubled())
    @dc.set(k, at.doubled().times(by_c).plus(one))
  }

  @dz.set(k, at.doubled().times(by_z))
  @end.set(k, step(at, c))

  // A step stretches distances by |2z|. A rough square root is good enough for a margin, and is
  // several times faster.
  stretch = F64(F32(4.0 * at.norm()).sqrt())
  @a[k] *= stretch
  @rounding[k] = @rounding[k].mul_add(stretch, at.norm() + c_length)
  @closest[k] = if at.norm() < @closest[k] { at.norm() } else { @closest[k] }
  away = at.minus(z).norm()
  @nearest_return[k] = if away < @nearest_return[k] { away } else { @nearest_return[k] }
}

// z may be error / δ from the true cycle. A trip that comes back within this many times that may
// have gone around a shorter cycle more than once, which would make the disk too large.
const return_margin = 4.0

data Verdict { is_inside: Bool, allows_disk: Bool }

inline fn Trips.judge(self, k: Probe, z: Point) -> Verdict {
  slack = 1.0 - @dz.get(k).length()  // This is δ.
  error = @end.get(k).minus(z).length() + relative_step_error * @rounding[k]
  margin = slack * slack / (error * @a[k])
  is_inside = (slack > 0.0)
    & (margin > point_margin)
    & (z.length() < nearly_closest * @closest[k].sqrt())
    & (@nearest_return[k].sqrt() > return_margin * error / slack)
  Verdict { is_inside, allows_disk: is_inside & (margin > disk_margin) }
}

// The distance to the set's boundary is estimated from how fast the multiplier changes with c, as
// the cycle moves along with it.
inline fn Trips.disk_radius(self, k: Probe) -> F64 {
  bend = @dz_dc.get(k).plus(@dz_dz.get(k).times(@dc.get(k)).over(one.minus(@dz.get(k))))
  distance = (1.0 - @dz.get(k).norm()) / bend.length()
  disk_share * distance
}

// A point, by its position, and a guess at its cycle.
data Suspect { at: Size, cycle: Cycle }

// A guess at a multiplier is rough, so one is followed up even if it's a little above 1.
const largest_guess = 1.15

// At a neck, where the multiplier is 1, the guess is off by up to 0.55, and would lead to the wrong
// cycle. But there the orbit of 0 heads straight for the right one, so Newton's method starts at b.
const neck_reach = 0.6

// After its cycle's period, the orbit of 0 is closer to 0 than it has ever been. The trip there
// then gives a and b, and with them a guess at the cycle's multiplier, which is 1 - √(1 - 4ab).
simd fn add_suspects(
  points: [Point],
  first: Size,
  shortest: Size,
  longest: Size,
  edit suspects: List<Suspect>,
) {
  require first < points.size

  c = Probes.of(k => points[min(first + k, points.size - 1)])
  var z = copy c, a = Probes.of(_ => one), closest = [F64.infinity(); probe_count]
  for period in 1..=longest {
    var closer: u16 = 0
    for k in 0..probe_count {
      norm = z.get(k).norm()
      closer |= if norm < closest[k] { u16(1) << k } else { 0 }
      closest[k] = if norm < closest[k] { norm } else { closest[k] }
    }

    if closer != 0 and period >= shortest {
      var likely: u16 = 0
      for k in 0..probe_count {
        is_likely = guess_multiplier(a.get(k), z.get(k)).norm() < largest_guess * largest_guess
        likely |= if is_likely { u16(1) << k } else { 0 }
      }

      if closer & likely != 0 {
        push_suspects(closer & likely, first, period, a, z, edit suspects)
      }
    }

    for k in 0..probe_count {
      a.set(k, a.get(k).times(z.get(k).doubled()))
      z.set(k, step(z.get(k), c.get(k)))
    }
  }
}

inline fn guess_multiplier(a: Point, b: Point) -> Point {
  square = one.minus(a.times(b).doubled().doubled())
  root_re = (0.5 * (square.length() + square.re)).sqrt()
  root_im = (0.5 * (square.length() - square.re)).sqrt()
  one.minus(Point { re: root_re, im: root_im.copysign(square.im) })
}

inline fn push_suspects(
  probes: u16,
  first: Size,
  period: Size,
  a: Probes,
  b: Probes,
  edit suspects: List<Suspect>,
) {
  var multiplier = Probes {}, guess = Probes {}, rest = u64(probes)
  for k in 0..probe_count { multiplier.set(k, guess_multiplier(a.get(k), b.get(k))) }
  for k in 0..probe_count { guess.set(k, multiplier.get(k).over(a.get(k).doubled())) }

  while rest != 0 {
    k = masks.first_set_bit(rest)
    rest = masks.clear_first_set_bit(rest)
    is_near_neck = multiplier.get(k).minus(one).norm() < neck_reach * neck_reach
    z = if is_near_neck { b.get(k) } else { guess.get(k) }
    suspects.push(Suspect { at: first + k, cycle: Cycle { period, z } })
  }
}

// Looks for each point's own cycle, among the periods in a range that haven't been `tried`.
pub fn identify(points: [Point], shortest: Size, longest: Size, tried: [Size]) -> List<Cycle?> {
  var suspects = List<Suspect>(), cycles: List<Cycle?> = List.filled(points.size, none)
  for first in 0..points.size by probe_count {
    add_suspects(points, first, shortest, longest, edit suspects)
  }

  suspects.retain(suspect => suspect.at < points.size and not tried.has(suspect.cycle.period))
  if shortest < longest { suspects.sort_by_int(suspect => -suspect.cycle.period) }

  // The shortest periods go first, since they may spare the longer ones.
  var chosen = List<Suspect>()
  loop {
    chosen.clear()
    while chosen.size < probe_count and suspects.pop() is some(suspect) {
      if cycles[suspect.at] is none { chosen.push(suspect) }
    }

    chosen.reverse()
    last = chosen.last() else return cycles
    var c = Probes {}, periods = [0; probe_count], guess = Probes {}
    for k in 0..probe_count {
      suspect = chosen.get(k) else last
      c.set(k, points[suspect.at])
      guess.set(k, suspect.cycle.z)
      periods[k] = suspect.cycle.period
    }

    found = examine(c, periods, guess, wants_disks: false)
    for k, suspect in chosen {
      if found.is_inside[k] {
        cycles[suspect.at] = Cycle { period: periods[k], z: found.z.get(k) }
      }
    }
  }
}

pub fn cycle_of(c: Point, longest: Size) -> Cycle? { identify([c], 1, longest, [])[0] }

// With fewer points than this, disks wouldn't pay for the probes that find them.
const disk_crowd = 256

// Identifying more points at a time would only take more memory.
pub const points_at_once = 512

// Returns whether each point is known to be inside, with the cycle's period.
pub fn are_inside(points: [Point], cycle: Cycle) -> List<Bool> {
  var inside = List.filled(points.size, false)
  if points.size >= disk_crowd { cover_with_disks(points, cycle, edit inside) }

  var rest = List<Size>()
  for at in 0..points.size {
    if not inside[at] { rest.push(at) }
    if rest.size < points_at_once and at + 1 < points.size { continue }
    for i, found in identify(rest.map(i => points[i]), cycle.period, cycle.period, []) {
      inside[rest[i]] = found is not none
    }

    rest.clear()
  }

  inside
}

// Probes scattered points that aren't covered yet, for as long as their disks cover many more.
fn cover_with_disks(points: [Point], cycle: Cycle, edit inside: [Bool]) {
  (re, im) = (points.map(point => point.re), points.map(point => point.im))
  var rest = List.filled_by(points.size, at => at)
  while rest.size >= disk_crowd {
    chosen = List.filled_by(probe_count, k => rest[scattered(k, rest.size)])
    c = Probes.of(k => points[chosen[k]])
    found = examine(c, [cycle.period; probe_count], Probes.of(_ => cycle.z), wants_disks: true)
    for k, at in chosen {
      if found.radius[k] > 0.0 and not inside[at] {
        cover(re, im, edit inside, c.get(k), found.radius[k])
      }
    }

    size_before = rest.size
    rest.retain(at => not inside[at])

    // Each point that's covered saves a few trips, and each disk costs a pass over all of them.
    covered = size_before - rest.size
    if covered < 4 * probe_count or covered * cycle.period < points.size { return }
  }
}

// These are Fibonacci numbers, so a hop is 0.618 of the way around. Hops of that golden ratio
// spread out well, but with uneven gaps, so that the probes don't line up in one column of a tile.
const scatter_places = 144
const scatter_hop = 89

// Returns the position of probe k among `size` points. The first is half a hop in, which keeps it
// out of the tile's corner.
pub fn scattered(k: Size, size: Size) -> Size {
  (k * scatter_hop + scatter_hop / 2) % scatter_places * size / scatter_places
}

simd fn cover(re: [F64], im: [F64], edit inside: [Bool], center: Point, radius: F64) {
  require re.size == inside.size, im.size == inside.size

  for i in 0..inside.size {
    is_covered = Point { re: re[i], im: im[i] }.minus(center).norm() < radius * radius
    inside[i] = inside[i] | is_covered
  }
}
