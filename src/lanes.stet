// Advances many orbits side by side, to exactly where the plain loop would take each of them.
//
// Testing for an escape costs as much as a step, so the work is done in two passes. The sprint
// takes a stride of steps between tests, and takes back the stride in which an orbit escaped. The
// finish then takes the few steps that remain, with a test before each.
//
// The sprint relies on an escaped orbit never coming back. That holds when c is inside the circle,
// since |z² + c| >= |z|² - 256 > |z|, and an overflow stays infinite or NaN.
import masks
import ./orbit { Orbit, Point, step }

const stride = 16

// A group's points fit in AVX2's registers. With two groups, the processor can work on one while
// it waits for the other's results.
const group_size = 16
const group_count = 2
const lane_count = group_size * group_count

type Lane = Int where 0 <= it < lane_count

pub data Job {
  orbit: Orbit,
  id: Size,                  // This is for the caller's use.
  is_trapped: Bool = false,  // The orbit has repeated itself exactly, so it can never escape.
}

// Advances each orbit until it escapes, reaches the limit or is found to be trapped.
pub fn advance(edit jobs: [Job], limit: Size) {
  tested claim every i in 0..jobs.size { matches_plain_loop((old jobs)[i], jobs[i], limit) }

  sprint(edit jobs, limit)
  finish(edit jobs, limit)
}

spec fn matches_plain_loop(before: Job, after: Job, limit: Size) -> Bool {
  plain = before.orbit.advanced(limit)
  if before.is_trapped { return identical(after, before) }
  if after.is_trapped { return after.id == before.id and not plain.has_escaped() }
  identical(after, Job { ..before, orbit: plain })
}

type Points<n> { re: [F64; n] = [0.0; n], im: [F64; n] = [0.0; n] }

inline fn Points.get(self, at: Int) -> Point { Point { re: @re[at], im: @im[at] } }

inline fn Points.set(edit self, at: Int, point: Point) {
  @re[at] = point.re
  @im[at] = point.im
}

// This chooses between values without a branch, so that a loop that calls it can be vectorized.
inline fn Points.set_if(edit self, at: Int, is_wanted: Bool, point: Point) {
  @re[at] = if is_wanted { point.re } else { @re[at] }
  @im[at] = if is_wanted { point.im } else { @im[at] }
}

type Lanes {
  z: Points<lane_count> = Points {},
  c: Points<lane_count> = Points {},
  first_z: Points<lane_count> = Points {},  // An orbit that gets back here is trapped.
  count: [Int; lane_count] = [0; lane_count],
}

inline fn Lanes.load(edit self, lane: Lane, orbit: Orbit) {
  @z.set(lane, orbit.z)
  @c.set(lane, orbit.c)
  @first_z.set(lane, orbit.z)
  @count[lane] = orbit.count
}

// Takes a stride in every lane, and returns a bit for each lane that shouldn't take another. An
// idle lane goes on with its old orbit, and its bit means nothing.
inline fn Lanes.take_stride(edit self, limit: Size) -> u64 {
  var done: u64 = 0
  for group in 0..group_count {
    first = group * group_size
    var z = Points<group_size> {}
    for k in 0..group_size { z.set(k, @z.get(first + k)) }

    for _ in 0..stride {
      for k in 0..group_size { z.set(k, step(z.get(k), @c.get(first + k))) }
    }

    var done_in_group: u64 = 0
    for k in 0..group_size {
      lane = first + k
      is_inside = z.get(k).is_inside()
      @z.set_if(lane, is_inside, z.get(k))

      // A count can't wrap, since it stops at the limit, and a guard would cost more than the sum.
      @count[lane] = @count[lane] +% (if is_inside { stride } else { 0 })
      is_back = (z.re[k] == @first_z.re[lane]) & (z.im[k] == @first_z.im[lane])
      is_done = (not is_inside) | is_back | (@count[lane] > limit - stride)
      done_in_group |= if is_done { u64(1) << k } else { 0 }
    }

    done |= done_in_group << first
  }

  done
}

inline fn Job.can_sprint(self, limit: Size) -> Bool {
  not @is_trapped and @orbit.count <= limit - stride and @orbit.c.is_inside()
}

simd fn sprint(edit jobs: [Job], limit: Size) {
  all_lanes: u64 = (1 << lane_count) - 1
  var lanes = Lanes {}, job_in = [0; lane_count], idle = all_lanes, next: Size = 0
  loop {
    while idle != 0 and next < jobs.size {
      if jobs[next].can_sprint(limit) {
        lane = masks.first_set_bit(idle)
        idle = masks.clear_first_set_bit(idle)
        lanes.load(lane, jobs[next].orbit)
        job_in[lane] = next
      }

      next += 1
    }

    if idle == all_lanes { return }

    var done = lanes.take_stride(limit) & ~idle
    idle |= done
    while done != 0 {
      lane = masks.first_set_bit(done)
      done = masks.clear_first_set_bit(done)
      edit job = jobs[job_in[lane]]
      job.is_trapped = lanes.count[lane] > job.orbit.count and lanes.z.get(lane) == job.orbit.z
      job.orbit.z = lanes.z.get(lane)
      job.orbit.count = lanes.count[lane]
    }
  }
}

simd fn finish(edit jobs: [Job], limit: Size) {
  for first in 0..jobs.size by group_size {
    finish_group(edit jobs[first..min(first + group_size, jobs.size)], limit)
  }
}

inline fn finish_group(edit jobs: [Job], limit: Size) {
  require jobs.size <= group_size

  // A lane with no job, or with a trapped one, has no steps left.
  var z = Points<group_size> {}, c = Points<group_size> {}, steps_left = [0; group_size]
  for k, job in jobs {
    z.set(k, job.orbit.z)
    c.set(k, job.orbit.c)
    steps_left[k] = if job.is_trapped { 0 } else { limit - job.orbit.count }
  }

  loop {
    var moved = 0
    for k in 0..group_size {
      moves = z.get(k).is_inside() & (steps_left[k] > 0)
      z.set_if(k, moves, step(z.get(k), c.get(k)))
      steps_left[k] = steps_left[k] -% Int(moves)
      moved |= Int(moves)
    }

    if moved == 0 { break }
  }

  for k, edit job in jobs {
    if job.is_trapped { continue }
    job.orbit.z = z.get(k)
    job.orbit.count = limit - steps_left[k]
  }
}
