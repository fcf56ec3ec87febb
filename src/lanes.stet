// Advances many orbits side by side, to exactly where the plain loop would take each of them.
//
// The orbits are packed into groups of lanes, and all have the same count. Testing for an escape
// costs as much as a step, so a sweep takes each group through a stride of steps between tests. A
// lane that finishes takes the last orbit that's waiting, so the groups stay full. An orbit that
// escaped has its stride taken back, and a binary search then finds the step.
//
// That relies on an escaped orbit never coming back, which holds when c is inside the circle, since
// |z² + c| >= |z|² - 256 > |z|, and an overflow stays infinite or NaN. It also holds for any orbit
// that starts at 0.
part group, leavers, start

import masks
import ./orbit { Fractal, Orbit, Point, escape_norm, step }
import ./fate { Fate, fate_of, iterate, stays_inside, visits }
import ./shortcuts {
  after_pairs, after_stride, arithmetic_holds, can_halve, can_stride, cannot_return, comes_to,
  pair_of_steps,
}

const longest_stride = 1024

// The orbits that finished on the way to a limit.
pub data Round {
  escapes: List<Escapes> = [],
  trapped: List<u32> = [],  // These have repeated themselves exactly, so they can never escape.
}

pub fn Round.add_escape(edit self, id: u32, count: Int, norm: F64) {
  if (@escapes.last()?.size else lane_count) == lane_count { @escapes.push(Escapes {}) }
  edit last = @escapes[@escapes.size - 1]
  (last.id[last.size], last.count[last.size], last.norm[last.size]) = (id, count, norm)
  last.size += 1
}

// An orbit that hasn't finished, with the number that its owner knows it by.
pub data Job { id: u32, z: Point, c: Point }

pub type Orbits {
  pub readonly count: Size = 0,  // The steps that each has taken.
  pub readonly size: Size = 0,
  groups: List<Group> = [],
  halves: Bool = true,       // Each of them `can_halve`.
  may_return: Bool = false,  // One of them might escape and come back.
}

spec fn Orbits.is_sound(self) -> Bool {
  @groups.size == @size.ceil_div(lane_count) and @jobs().all(job => {
    (can_halve(job.z, job.c) or not @halves)
      and (job.c.is_inside() or @may_return or job.z == Point { re: 0.0, im: 0.0 })
  })
}

pub fn Orbits.new(count: Size) -> Orbits { Orbits { count } }

pub inline fn Orbits.get(self, at: Size) -> Job {
  require at < @size

  @groups[at / lane_count].job(at % lane_count)
}

pub fn Orbits.jobs(self) -> List<Job> { List.filled_by(@size, at => @get(at)) }

pub fn Orbits.constants(self) -> List<Point> { List.filled_by(@size, at => @get(at).c) }

// The last orbit takes this one's place.
pub inline fn Orbits.swap_remove(edit self, at: Size) {
  last = @get(@size - 1)
  @groups[at / lane_count].set(at % lane_count, last, last.z)
  @size -= 1
  if @size % lane_count == 0 { @groups.pop() }
}

pub fn Orbits.push(edit self, job: Job) {
  lane = @size % lane_count
  if lane == 0 { @groups.push(Group {}) }
  edit group = @groups[@size / lane_count]
  group.z.set(lane, job.z)
  group.c.set(lane, job.c)
  group.id[lane] = job.id
  @size += 1
  @halves = @halves and can_halve(job.z, job.c)
  @may_return = @may_return or not job.c.is_inside()
}

// Advances each orbit until it escapes, reaches the limit or is found to be trapped.
pub fn Orbits.advance(edit self, limit: Size) -> Round {
  require limit >= @count
  tested claim if (old self).is_sound() {
    @is_sound() and (old self).jobs().all(job => ends_plainly(job, old @count, self, result))
  }

  var round = Round {}, leavers = Leavers {}
  round.escapes.reserve_exact(@groups.size)
  for i, edit group in @groups { group.begin_round(min(@size - i * lane_count, lane_count)) }

  // An orbit may start outside the circle, which the first stride usually shows.
  if @may_return or limit == @count { @sweep(0, edit leavers, edit round) }
  @end_round(limit, edit leavers, edit round)
  round
}

fn Orbits.end_round(edit self, limit: Size, edit leavers: Leavers, edit round: Round) {
  claim @count == limit

  var stride: Size = lap
  while @count < limit and @size > 0 {
    stride = min(if @may_return { 1 } else { stride }, limit - @count)
    size_before = @size
    @sweep(stride, edit leavers, edit round)
    stride = next_stride(stride, @count, size_before, size_before - @size)
  }

  if leavers.escapes.size > 0 { leavers.pass_on(@halves, edit round) }
  @count = limit
}

spec fn ends_plainly(job: Job, count: Size, after: Orbits, round: Round) -> Bool {
  plain = Orbit { z: job.z, c: job.c, count }.advanced(after.count)
  if not plain.has_escaped() {
    return round.trapped.has(job.id)
      or after.jobs().any(open => identical(open, Job { ..job, z: plain.z }))
  }

  round.escapes.any(escapes => {
    List
      .filled_by(escapes.size, k => (escapes.id[k], escapes.count[k], escapes.norm[k].bits()))
      .has((job.id, plain.count, plain.z.norm().bits()))
  })
}

// A longer stride has fewer tests, but wastes more steps at each escape. The best is a little above
// the square root of the steps that an orbit has left, which is guessed from the last sweep.
fn next_stride(stride: Size, count: Size, size: Size, finished: Size) -> Size {
  steps_left = min(stride * size / (finished + 1), 2 * count)
  var next: Size = lap
  while next < longest_stride and next <= stride and next * next <= 2 * steps_left { next *= 2 }

  next
}

// A group is retired while the next one's steps are still under way.
simd fn Orbits.sweep(edit self, stride: Size, edit leavers: Leavers, edit round: Round) {
  var finished = Finished { escaped: 0, trapped: 0 }
  for i in reverse 0..@groups.size {
    @groups[i].prefetch_ids()
    next = take_stride(edit @groups[i], @size - i * lane_count, stride, @halves)
    @retire(i + 1, finished, stride, edit leavers, edit round)
    finished = next
  }

  @retire(0, finished, stride, edit leavers, edit round)
  @end_sweep(stride)
}

fn Orbits.end_sweep(edit self, stride: Size) {
  @groups.truncate(@size.ceil_div(lane_count))
  @count += stride
}

// Refills a group's finished lanes. The groups after it have to have been retired already, so that
// a lane only takes an orbit that's open and has had its stride.
inline fn Orbits.retire(
  edit self,
  i: Size,
  finished: Finished,
  stride: Size,
  edit leavers: Leavers,
  edit round: Round,
) {
  if finished.escaped | finished.trapped == 0 { return }
  used = (u64(1) << min(@size - i * lane_count, lane_count)) - 1
  var lanes = (finished.escaped | finished.trapped) & used, trapped = finished.trapped & used
  while trapped != 0 {
    round.trapped.push(@groups[i].id[masks.first_set_bit(trapped)])
    trapped = masks.clear_first_set_bit(trapped)
  }

  // Within a run, the new orbits all come from one group, and the leavers have room.
  count = @count
  while lanes != 0 {
    last = (@size - 1) / lane_count
    var from = @size - last * lane_count, to: Int = leavers.escapes.size
    run = min(lanes.count_ones(), min(from, lane_count - to))
    for _ in 0..run {
      lane = Lane(63 - lanes.leading_zeros())
      lanes ^= u64(1) << lane
      leavers.set(to, @groups[i].job(lane), count)
      to += Int((finished.escaped >> lane) & 1)
      from -= 1
      @groups[i].set(lane, @groups[last].job(from), @groups[last].first_z.get(from))
    }

    @size -= run
    leavers.escapes.size = to
    leavers.reach = max(leavers.reach, stride)
    if to == lane_count { leavers.pass_on(@halves, edit round) }
  }
}
