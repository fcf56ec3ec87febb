// Advances many orbits side by side, to exactly where the plain loop would take each of them.
//
// The orbits are packed into groups of lanes, and all have the same count. Testing for an escape
// costs as much as a step, so a sweep takes each group through a stride of steps between tests. A
// lane that finishes takes the last orbit that's waiting, so the groups stay full. An orbit that
// escaped has its stride taken back, and a binary search then finds the step.
//
// That relies on an escaped orbit never coming back, which holds when c is inside the circle, since
// |z² + c| >= |z|² - 256 > |z|, and an overflow stays infinite or NaN. It also holds for any orbit
// that starts at 0.
import masks
import ./orbit { Fractal, Orbit, Point, escape_norm, step }

// Six of AVX-512's vectors keep its multipliers busy, and leave just enough registers for c.
const row_size = 8
const row_count = 6
pub const lane_count = row_size * row_count

// Orbits are compared with where they began after each lap.
const lap = 16

const longest_stride = 1024

pub type Lane = Int where 0 <= it < lane_count
pub type LaneCount = Int where 0 <= it <= lane_count

type Points { re: [F64; lane_count] = [0.0; lane_count], im: [F64; lane_count] = [0.0; lane_count] }

inline fn Points.get(self, lane: Lane) -> Point { Point { re: @re[lane], im: @im[lane] } }

inline fn Points.set(edit self, lane: Lane, point: Point) {
  @re[lane] = point.re
  @im[lane] = point.im
}

// The same points as a local value, which the compiler keeps in registers.
type Rows {
  re: [[F64; row_size]; row_count] = [[0.0; row_size]; row_count],
  im: [[F64; row_size]; row_count] = [[0.0; row_size]; row_count],
}

type Row = Int where 0 <= it < row_count
type Column = Int where 0 <= it < row_size

inline fn Rows.get(self, row: Row, k: Column) -> Point {
  Point { re: @re[row][k], im: @im[row][k] }
}

inline fn Rows.set(edit self, row: Row, k: Column, point: Point) {
  @re[row][k] = point.re
  @im[row][k] = point.im
}

inline fn Rows.of(points: Points) -> Rows {
  var rows = Rows {}
  for row in 0..row_count {
    for k in 0..row_size { rows.re[row][k] = points.re[row * row_size + k] }
    for k in 0..row_size { rows.im[row][k] = points.im[row * row_size + k] }
  }

  rows
}

// Two steps in seven operations, where `step` would take eight. The first finds half of the
// imaginary part, which needs no doubling. Scaling by 2 is exact, so this rounds just as `step`
// does, provided that `can_halve`.
inline fn two_steps(z: Point, c: Point) -> Point {
  re = z.re.mul_add(z.re, (-z.im).mul_add(z.im, c.re))
  half_im = z.re.mul_add(z.im, 0.5 * c.im)
  twice_im = 4.0 * half_im
  Point { re: re.mul_add(re, (-half_im).mul_add(twice_im, c.re)), im: re.mul_add(twice_im, c.im) }
}

// Halving loses a bit if the imaginary part is subnormal. It can't get that small, other than 0,
// while each step adds a c.im of ordinary size.
inline fn can_halve(z: Point, c: Point) -> Bool {
  (c.im.abs() >= 1e-200) | ((c.im == 0.0) & (z.im == 0.0))
}

inline fn Rows.take_two_steps(edit self, c: Points, halves: Bool, rows: Size = row_count) {
  for row in 0..row_count {
    if row >= rows { continue }
    for k in 0..row_size {
      (z, its_c) = (@get(row, k), c.get(row * row_size + k))
      @set(row, k, if halves { two_steps(z, its_c) } else { step(step(z, its_c), its_c) })
    }
  }
}

inline fn Rows.take_steps(edit self, c: Points, steps: Size, halves: Bool) {
  for _ in 0..steps / 2 { @take_two_steps(c, halves) }
  if steps % 2 == 0 { return }
  for row in 0..row_count {
    for k in 0..row_size { @set(row, k, step(@get(row, k), c.get(row * row_size + k))) }
  }
}

// Returns a bit for each lane that passes the test.
inline fn lanes_where(passes: fn(Row, Column) -> Bool) -> u64 {
  var lanes: u64 = 0
  for row in 0..row_count {
    var in_row: u8 = 0
    for k in 0..row_size {
      in_row |= if passes(row, k) { u8(1) << k } else { 0 }
    }

    lanes |= u64(in_row) << (row * row_size)
  }

  lanes
}

// This is spelled out so that it compiles to one instruction for each row.
inline fn Rows.has_any_re_of(self, points: Points, rows: Size) -> Bool {
  var columns: u8 = 0
  for k in 0..row_size {
    is_found = (@re[0][k] == points.re[k])
      | (@re[1][k] == points.re[k + row_size])
      | (@re[2][k] == points.re[k + 2 * row_size])
      | (@re[3][k] == points.re[k + 3 * row_size])
      | (rows > 4 and @re[4][k] == points.re[k + 4 * row_size])
      | (rows > 5 and @re[5][k] == points.re[k + 5 * row_size])
    columns |= if is_found { u8(1) << k } else { 0 }
  }

  columns != 0
}

// Moves each point to where its lane has got to, unless that's outside the circle.
inline fn Points.move_if_inside(edit self, z: Rows) {
  for row in 0..row_count {
    for k in 0..row_size {
      lane = row * row_size + k
      is_inside = z.get(row, k).is_inside()
      @re[lane] = if is_inside { z.re[row][k] } else { @re[lane] }
      @im[lane] = if is_inside { z.im[row][k] } else { @im[lane] }
    }
  }
}

type Group {
  z: Points = Points {},
  c: Points = Points {},
  first_z: Points = Points {},  // An orbit that gets back here is trapped.
  id: [u32; lane_count] = [0; lane_count],
}

inline fn Group.begin_round(edit self, used: LaneCount) {
  for lane in 0..lane_count {
    // Without this, an empty lane could sit at 0, and look trapped after every lap.
    @z.re[lane] = if lane < used { @z.re[lane] } else { F64.nan() }
    @first_z.set(lane, @z.get(lane))
  }
}

// A bit for each lane that has finished in either way.
data Finished { escaped: u64, trapped: u64 }

// The lanes after the first `rows` rows have to be empty.
inline fn Group.take_stride(edit self, stride: Size, halves: Bool, rows: Size) -> Finished {
  var z = Rows.of(@z), trapped: u64 = 0
  for _ in 0..stride / lap {
    for _ in 0..lap / 2 { z.take_two_steps(@c, halves, rows) }
    if z.has_any_re_of(@first_z, rows) {
      // Testing with == would make the compiler keep the comparisons above, on every lap.
      trapped |= lanes_where((row, k) => {
        lane = row * row_size + k
        (z.re[row][k] - @first_z.re[lane]).abs() + (z.im[row][k] - @first_z.im[lane]).abs() == 0.0
      })
    }
  }

  z.take_steps(@c, stride % lap, halves)
  @z.move_if_inside(z)
  escaped = lanes_where((row, k) => not z.get(row, k).is_inside())
  Finished { escaped, trapped: trapped & ~escaped }
}

// Up to this many rows take no longer than one does, since each step waits for the last.
const short_rows = 4

simd fn take_stride(edit group: Group, used: Size, stride: Size, halves: Bool) -> Finished {
  if used <= short_rows * row_size { return group.take_stride(stride, false, short_rows) }
  if halves { return group.take_stride(stride, true, row_count) }
  group.take_stride(stride, false, row_count)
}

// Up to a group's worth of orbits that have escaped. The rest of each array means nothing.
pub data Escapes {
  size: LaneCount = 0,
  id: [u32; lane_count] = [0; lane_count],
  count: [Int; lane_count] = [0; lane_count],
  norm: [F64; lane_count] = [0.0; lane_count],  // The square of how far out the orbit landed.
}

// Orbits that are outside the circle already, or will be within `reach` steps.
type Leavers {
  z: Points = Points {},
  c: Points = Points {},
  escapes: Escapes = Escapes {},
  reach: Size = 0,
}

// Takes each orbit to its last point inside the circle, and then one step more.
inline fn Leavers.find_escapes(edit self, halves: Bool) {
  var steps_left = @reach
  while steps_left > 1 {
    steps = steps_left / 2
    steps_left -= steps
    var z = Rows.of(@z)
    z.take_steps(@c, steps, halves)
    for row in 0..row_count {
      for k in 0..row_size {
        // A count can't wrap, since it stops at the limit. A guard would cost more than the sum.
        edit count = @escapes.count[row * row_size + k]
        count = if z.get(row, k).is_inside() { count +% steps } else { count }
      }
    }

    @z.move_if_inside(z)
  }

  for lane in 0..lane_count {
    z = @z.get(lane)
    @escapes.norm[lane] = if z.is_inside() { step(z, @c.get(lane)).norm() } else { z.norm() }
    @escapes.count[lane] = @escapes.count[lane] +% Int(z.is_inside())
  }
}

simd fn find_escapes(edit leavers: Leavers, halves: Bool) {
  if halves { leavers.find_escapes(true) } else { leavers.find_escapes(false) }
}

fn Leavers.pass_on(edit self, halves: Bool, edit round: Round) {
  find_escapes(edit self, halves)
  round.escapes.push(@escapes)
  (@escapes.size, @reach) = (0, 0)
}

// The orbits that finished on the way to a limit.
pub data Round {
  escapes: List<Escapes> = [],
  trapped: List<u32> = [],  // These have repeated themselves exactly, so they can never escape.
}

pub fn Round.add_escape(edit self, id: u32, count: Int, norm: F64) {
  if (@escapes.last()?.size else lane_count) == lane_count { @escapes.push(Escapes {}) }
  edit last = @escapes[@escapes.size - 1]
  (last.id[last.size], last.count[last.size], last.norm[last.size]) = (id, count, norm)
  last.size += 1
}

// An orbit that hasn't finished, with the number that its owner knows it by.
pub data Job { id: u32, z: Point, c: Point }

inline fn Group.job(self, lane: Lane) -> Job {
  Job { id: @id[lane], z: @z.get(lane), c: @c.get(lane) }
}

pub type Orbits {
  pub readonly count: Size = 0,  // The steps that each has taken.
  pub readonly size: Size = 0,
  groups: List<Group> = [],
  halves: Bool = true,       // Each of them `can_halve`.
  may_return: Bool = false,  // One of them might escape and come back.
}

spec fn Orbits.is_sound(self) -> Bool {
  @groups.size == @size.ceil_div(lane_count) and @jobs().all(job => {
    (can_halve(job.z, job.c) or not @halves)
      and (job.c.is_inside() or @may_return or job.z == Point { re: 0.0, im: 0.0 })
  })
}

pub fn Orbits.new(count: Size) -> Orbits { Orbits { count } }

pub inline fn Orbits.get(self, at: Size) -> Job {
  require at < @size

  @groups[at / lane_count].job(at % lane_count)
}

pub fn Orbits.jobs(self) -> List<Job> { List.filled_by(@size, at => @get(at)) }

pub fn Orbits.constants(self) -> List<Point> { List.filled_by(@size, at => @get(at).c) }

// The last orbit takes this one's place.
pub inline fn Orbits.swap_remove(edit self, at: Size) {
  last = @get(@size - 1)
  @groups[at / lane_count].set(at % lane_count, last, last.z)
  @size -= 1
  if @size % lane_count == 0 { @groups.pop() }
}

pub fn Orbits.push(edit self, job: Job) {
  lane = @size % lane_count
  if lane == 0 { @groups.push(Group {}) }
  edit group = @groups[@size / lane_count]
  group.z.set(lane, job.z)
  group.c.set(lane, job.c)
  group.id[lane] = job.id
  @size += 1
  @halves = @halves and can_halve(job.z, job.c)
  @may_return = @may_return or not job.c.is_inside()
}

// Advances each orbit until it escapes, reaches the limit or is found to be trapped.
pub fn Orbits.advance(edit self, limit: Size) -> Round {
  require limit >= @count
  tested claim if (old self).is_sound() {
    @is_sound() and (old self).jobs().all(job => ends_plainly(job, old @count, self, result))
  }

  var round = Round {}, leavers = Leavers {}
  round.escapes.reserve_exact(@groups.size)
  for i, edit group in @groups { group.begin_round(min(@size - i * lane_count, lane_count)) }

  // An orbit may start outside the circle, which the first stride usually shows.
  if @may_return or limit == @count { @sweep(0, edit leavers, edit round) }
  @end_round(limit, edit leavers, edit round)
  round
}

fn Orbits.end_round(edit self, limit: Size, edit leavers: Leavers, edit round: Round) {
  claim @count == limit

  var stride: Size = lap
  while @count < limit and @size > 0 {
    stride = min(if @may_return { 1 } else { stride }, limit - @count)
    size_before = @size
    @sweep(stride, edit leavers, edit round)
    stride = next_stride(stride, @count, size_before, size_before - @size)
  }

  if leavers.escapes.size > 0 { leavers.pass_on(@halves, edit round) }
  @count = limit
}

spec fn ends_plainly(job: Job, count: Size, after: Orbits, round: Round) -> Bool {
  plain = Orbit { z: job.z, c: job.c, count }.advanced(after.count)
  if not plain.has_escaped() {
    return round.trapped.has(job.id)
      or after.jobs().any(open => identical(open, Job { ..job, z: plain.z }))
  }

  round.escapes.any(escapes => {
    List
      .filled_by(escapes.size, k => (escapes.id[k], escapes.count[k], escapes.norm[k].bits()))
      .has((job.id, plain.count, plain.z.norm().bits()))
  })
}

// A longer stride has fewer tests, but wastes more steps at each escape. The best is a little above
// the square root of the steps that an orbit has left, which is guessed from the last sweep.
fn next_stride(stride: Size, count: Size, size: Size, finished: Size) -> Size {
  steps_left = min(stride * size / (finished + 1), 2 * count)
  var next: Size = lap
  while next < longest_stride and next <= stride and next * next <= 2 * steps_left { next *= 2 }

  next
}

// A group is retired while the next one's steps are still under way.
simd fn Orbits.sweep(edit self, stride: Size, edit leavers: Leavers, edit round: Round) {
  var finished = Finished { escaped: 0, trapped: 0 }
  for i in reverse 0..@groups.size {
    @groups[i].prefetch_ids()
    next = take_stride(edit @groups[i], @size - i * lane_count, stride, @halves)
    @retire(i + 1, finished, stride, edit leavers, edit round)
    finished = next
  }

  @retire(0, finished, stride, edit leavers, edit round)
  @end_sweep(stride)
}

fn Orbits.end_sweep(edit self, stride: Size) {
  @groups.truncate(@size.ceil_div(lane_count))
  @count += stride
}

// Refills a group's finished lanes. The groups after it have to have been retired already, so that
// a lane only takes an orbit that's open and has had its stride.
inline fn Orbits.retire(
  edit self,
  i: Size,
  finished: Finished,
  stride: Size,
  edit leavers: Leavers,
  edit round: Round,
) {
  if finished.escaped | finished.trapped == 0 { return }
  used = (u64(1) << min(@size - i * lane_count, lane_count)) - 1
  var lanes = (finished.escaped | finished.trapped) & used, trapped = finished.trapped & used
  while trapped != 0 {
    round.trapped.push(@groups[i].id[masks.first_set_bit(trapped)])
    trapped = masks.clear_first_set_bit(trapped)
  }

  // Within a run, the new orbits all come from one group, and the leavers have room.
  count = @count
  while lanes != 0 {
    last = (@size - 1) / lane_count
    var from = @size - last * lane_count, to: Int = leavers.escapes.size
    run = min(lanes.count_ones(), min(from, lane_count - to))
    for _ in 0..run {
      lane = Lane(63 - lanes.leading_zeros())
      lanes ^= u64(1) << lane
      leavers.set(to, @groups[i].job(lane), count)
      to += Int((finished.escaped >> lane) & 1)
      from -= 1
      @groups[i].set(lane, @groups[last].job(from), @groups[last].first_z.get(from))
    }

    @size -= run
    leavers.escapes.size = to
    leavers.reach = max(leavers.reach, stride)
    if to == lane_count { leavers.pass_on(@halves, edit round) }
  }
}

inline fn Leavers.set(edit self, lane: Lane, job: Job, count: Size) {
  @z.set(lane, job.z)
  @c.set(lane, job.c)
  @escapes.id[lane] = job.id
  @escapes.count[lane] = count
}

inline fn Group.prefetch_ids(self) {
  for lane in 0..lane_count by 16 { @id.prefetch(lane) }
}

inline fn Group.set(edit self, lane: Lane, job: Job, first_z: Point) {
  @z.set(lane, job.z)
  @c.set(lane, job.c)
  @first_z.set(lane, first_z)
  @id[lane] = job.id
}

// Collects the points of a first round. Each group takes its first stride as soon as it's full, so
// one that escapes at once, as most do in a wide view, is never stored.
pub type Start {
  fractal: Fractal,
  stride: Size,
  points: Points = Points {},
  id: [u32; lane_count] = [0; lane_count],
  size: LaneCount = 0,
  orbits: Orbits,
  finished: List<Finished> = [],  // One for each group in `orbits`.
  round: Round = Round {},
  quick_reach: Size = 0,  // The last group was gone within this many steps, unless it's 0.
}

// Advances the orbits of up to `room` points as `advance` would, from their start.
pub fn first_round(
  fractal: Fractal,
  limit: Size,
  room: Size,
  add_points: fn(edit Start),
) -> (Orbits, Round) {
  claim result.0.count == limit

  may_return = fractal is :julia(c) and not c.is_inside()
  stride = if may_return { 0 } else { min(lap, limit) }
  var start = Start { fractal, stride, orbits: Orbits { may_return } }
  start.orbits.groups.reserve_exact(room.ceil_div(lane_count))
  start.round.escapes.reserve_exact(room.ceil_div(lane_count))
  add_points(edit start)
  if start.size > 0 { launch(edit start) }

  var orbits = take start.orbits, round = take start.round, leavers = Leavers {}
  for i, finished in reverse start.finished {
    orbits.retire(i, finished, stride, edit leavers, edit round)
  }

  orbits.end_sweep(stride)
  orbits.end_round(limit, edit leavers, edit round)
  (orbits, round)
}

// Adds `count` points, each with its id.
pub inline fn Start.add(edit self, count: Size, point_number: fn(Size) -> (u32, Point)) {
  var added: Size = 0
  while added < count {
    run = min(count - added, lane_count - @size)
    edit re = @points.re[@size..@size + run]
    edit im = @points.im[@size..@size + run]
    edit ids = @id[@size..@size + run]
    for k in 0..run {
      (id, point) = point_number(added + k)
      (re[k], im[k], ids[k]) = (point.re, point.im, id)
    }

    added += run
    @size += run
    if @size == lane_count { launch(edit self) }
  }
}

// Does what `Fractal.start` does, for each of the new points.
inline fn Start.place(self, edit z: Points, edit c: Points) {
  match @fractal {
    :mandelbrot => for lane in 0..lane_count {
      z.set(lane, Point { re: 0.0, im: 0.0 })
      c.set(lane, @points.get(lane))
    }
    :julia(constant) => for lane in 0..lane_count {
      z.set(lane, @points.get(lane))
      c.set(lane, constant)
    }
  }
}

simd fn launch(edit start: Start) {
  size = replace(edit start.size, 0)
  if start.quick_reach > 0 and start.pass_on_if_gone(size) { return }

  var group = Group { id: start.id }
  start.place(edit group.z, edit group.c)
  halves = lanes_where((row, k) => {
    lane = row * row_size + k
    not can_halve(group.z.get(lane), group.c.get(lane))
  }) == 0

  start.orbits.halves = start.orbits.halves and halves
  group.begin_round(size)
  finished = take_stride(edit group, size, start.stride, start.orbits.halves)
  is_gone = finished.escaped.count_ones() == lane_count and not start.orbits.may_return
  start.quick_reach = if is_gone { start.stride } else { 0 }
  if is_gone and start.pass_on_if_gone(size) { return }

  start.orbits.groups.push(group)
  start.orbits.size += size
  start.finished.push(finished)
}

// Finds the new points' escapes with no stride first, if they all come within `quick_reach` steps.
inline fn Start.pass_on_if_gone(edit self, size: LaneCount) -> Bool {
  var leavers = Leavers { escapes: Escapes { size, id: @id }, reach: @quick_reach }
  @place(edit leavers.z, edit leavers.c)
  leavers.find_escapes(false)
  var is_any_inside = false, highest = 0
  for lane in 0..lane_count {
    is_any_inside = is_any_inside | (leavers.escapes.norm[lane] <= escape_norm)
    highest = max(highest, leavers.escapes.count[lane])
  }

  if is_any_inside { return false }
  @round.escapes.push(leavers.escapes)
  @quick_reach = min(if highest < lap / 2 { lap / 2 } else { lap }, @stride)
  true
}
