// The vector code, which works on one group of lanes at a time.
part of lanes

// Six of AVX-512's vectors keep its multipliers busy, and leave just enough registers for c.
const row_size = 8
const row_count = 6
pub const lane_count = row_size * row_count

// Orbits are compared with where they began after each lap.
const lap = 16

pub type Lane = Int where 0 <= it < lane_count
pub type LaneCount = Int where 0 <= it <= lane_count

type Points { re: [F64; lane_count] = [0.0; lane_count], im: [F64; lane_count] = [0.0; lane_count] }

inline fn Points.get(self, lane: Lane) -> Point { Point { re: @re[lane], im: @im[lane] } }

inline fn Points.set(edit self, lane: Lane, point: Point) {
  @re[lane] = point.re
  @im[lane] = point.im
}

// The same points as a local value, which the compiler keeps in registers.
type Rows {
  re: [[F64; row_size]; row_count] = [[0.0; row_size]; row_count],
  im: [[F64; row_size]; row_count] = [[0.0; row_size]; row_count],
}

type Row = Int where 0 <= it < row_count
type Column = Int where 0 <= it < row_size

inline fn Rows.get(self, row: Row, k: Column) -> Point {
  Point { re: @re[row][k], im: @im[row][k] }
}

inline fn Rows.set(edit self, row: Row, k: Column, point: Point) {
  @re[row][k] = point.re
  @im[row][k] = point.im
}

inline fn Rows.of(points: Points) -> Rows {
  var rows = Rows {}
  for row in 0..row_count {
    for k in 0..row_size { rows.re[row][k] = points.re[row * row_size + k] }
    for k in 0..row_size { rows.im[row][k] = points.im[row * row_size + k] }
  }

  rows
}

inline fn Rows.take_two_steps(edit self, c: Points, halves: Bool, rows: Size = row_count) {
  for row in 0..row_count {
    if row >= rows { continue }
    for k in 0..row_size {
      @set(row, k, pair_of_steps(@get(row, k), c.get(row * row_size + k), halves))
    }
  }
}

inline fn Rows.take_steps(edit self, c: Points, steps: Size, halves: Bool) {
  for _ in 0..steps / 2 { @take_two_steps(c, halves) }
  if steps % 2 == 0 { return }
  for row in 0..row_count {
    for k in 0..row_size { @set(row, k, step(@get(row, k), c.get(row * row_size + k))) }
  }
}

// Returns a bit for each lane that passes the test.
inline fn lanes_where(passes: fn(Row, Column) -> Bool) -> u64 {
  var lanes: u64 = 0
  for row in 0..row_count {
    var in_row: u8 = 0
    for k in 0..row_size {
      in_row |= if passes(row, k) { u8(1) << k } else { 0 }
    }

    lanes |= u64(in_row) << (row * row_size)
  }

  lanes
}

// This is spelled out so that it compiles to one instruction for each row.
inline fn Rows.has_any_re_of(self, points: Points, rows: Size) -> Bool {
  var columns: u8 = 0
  for k in 0..row_size {
    is_found = (@re[0][k] == points.re[k])
      | (@re[1][k] == points.re[k + row_size])
      | (@re[2][k] == points.re[k + 2 * row_size])
      | (@re[3][k] == points.re[k + 3 * row_size])
      | (rows > 4 and @re[4][k] == points.re[k + 4 * row_size])
      | (rows > 5 and @re[5][k] == points.re[k + 5 * row_size])
    columns |= if is_found { u8(1) << k } else { 0 }
  }

  columns != 0
}

// Moves each point to where its lane has got to, unless that's outside the circle.
inline fn Points.move_if_inside(edit self, z: Rows) {
  for row in 0..row_count {
    for k in 0..row_size {
      lane = row * row_size + k
      is_inside = z.get(row, k).is_inside()
      @re[lane] = if is_inside { z.re[row][k] } else { @re[lane] }
      @im[lane] = if is_inside { z.im[row][k] } else { @im[lane] }
    }
  }
}

type Group {
  z: Points = Points {},
  c: Points = Points {},
  first_z: Points = Points {},  // An orbit that gets back here is trapped.
  id: [u32; lane_count] = [0; lane_count],
}

inline fn Group.job(self, lane: Lane) -> Job {
  Job { id: @id[lane], z: @z.get(lane), c: @c.get(lane) }
}

inline fn Group.set(edit self, lane: Lane, job: Job, first_z: Point) {
  @z.set(lane, job.z)
  @c.set(lane, job.c)
  @first_z.set(lane, first_z)
  @id[lane] = job.id
}

inline fn Group.prefetch_ids(self) {
  for lane in 0..lane_count by 16 { @id.prefetch(lane) }
}

inline fn Group.begin_round(edit self, used: LaneCount) {
  for lane in 0..lane_count {
    // Without this, an empty lane could sit at 0, and look trapped after every lap.
    @z.re[lane] = if lane < used { @z.re[lane] } else { F64.nan() }
    @first_z.set(lane, @z.get(lane))
  }
}

// A bit for each lane that has finished in either way.
data Finished { escaped: u64, trapped: u64 }

// The lanes after the first `rows` rows have to be empty.
inline fn Group.take_stride(edit self, stride: Size, halves: Bool, rows: Size) -> Finished {
  var z = Rows.of(@z), trapped: u64 = 0
  for _ in 0..stride / lap {
    for _ in 0..lap / 2 { z.take_two_steps(@c, halves, rows) }
    if z.has_any_re_of(@first_z, rows) {
      // Testing with == would make the compiler keep the comparisons above, on every lap.
      trapped |= lanes_where((row, k) => {
        lane = row * row_size + k
        (z.re[row][k] - @first_z.re[lane]).abs() + (z.im[row][k] - @first_z.im[lane]).abs() == 0.0
      })
    }
  }

  z.take_steps(@c, stride % lap, halves)
  @z.move_if_inside(z)
  escaped = lanes_where((row, k) => not z.get(row, k).is_inside())
  Finished { escaped, trapped: trapped & ~escaped }
}

// Up to this many rows take no longer than one does, since each step waits for the last.
const short_rows = 4

simd fn take_stride(edit group: Group, used: Size, stride: Size, halves: Bool) -> Finished {
  if used <= short_rows * row_size { return group.take_stride(stride, false, short_rows) }
  if halves { return group.take_stride(stride, true, row_count) }
  group.take_stride(stride, false, row_count)
}

// Up to a group's worth of orbits that have escaped. The rest of each array means nothing.
pub data Escapes {
  size: LaneCount = 0,
  id: [u32; lane_count] = [0; lane_count],
  count: [Int; lane_count] = [0; lane_count],
  norm: [F64; lane_count] = [0.0; lane_count],  // The square of how far out the orbit landed.
}

// Orbits that are outside the circle already, or will be within `reach` steps.
type Leavers {
  z: Points = Points {},
  c: Points = Points {},
  escapes: Escapes = Escapes {},
  reach: Size = 0,
}

inline fn Leavers.set(edit self, lane: Lane, job: Job, count: Size) {
  @z.set(lane, job.z)
  @c.set(lane, job.c)
  @escapes.id[lane] = job.id
  @escapes.count[lane] = count
}

// Takes each orbit to its last point inside the circle, and then one step more.
inline fn Leavers.find_escapes(edit self, halves: Bool) {
  var steps_left = @reach
  while steps_left > 1 {
    steps = steps_left / 2
    steps_left -= steps
    var z = Rows.of(@z)
    z.take_steps(@c, steps, halves)
    for row in 0..row_count {
      for k in 0..row_size {
        // A count can't wrap, since it stops at the limit. A guard would cost more than the sum.
        edit count = @escapes.count[row * row_size + k]
        count = if z.get(row, k).is_inside() { count +% steps } else { count }
      }
    }

    @z.move_if_inside(z)
  }

  for lane in 0..lane_count {
    z = @z.get(lane)
    @escapes.norm[lane] = if z.is_inside() { step(z, @c.get(lane)).norm() } else { z.norm() }
    @escapes.count[lane] = @escapes.count[lane] +% Int(z.is_inside())
  }
}

simd fn find_escapes(edit leavers: Leavers, halves: Bool) {
  if halves { leavers.find_escapes(true) } else { leavers.find_escapes(false) }
}

fn Leavers.pass_on(edit self, halves: Bool, edit round: Round) {
  find_escapes(edit self, halves)
  round.escapes.push(@escapes)
  (@escapes.size, @reach) = (0, 0)
}
