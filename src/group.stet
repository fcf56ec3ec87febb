// The vector code, which works on one group of lanes at a time.
part of lanes

// Six of AVX-512's vectors keep its multipliers busy, and leave just enough registers for c.
const row_size = 8
const row_count = 6
pub const lane_count = row_size * row_count

// Orbits are compared with where they began after each lap.
const lap = 16

pub type Lane = Int where 0 <= it < lane_count
pub type LaneCount = Int where 0 <= it <= lane_count

type Points { re: [F64; lane_count] = [0.0; lane_count], im: [F64; lane_count] = [0.0; lane_count] }

inline fn Points.get(self, lane: Lane) -> Point { Point { re: @re[lane], im: @im[lane] } }

inline fn Points.set(edit self, lane: Lane, point: Point) {
  @re[lane] = point.re
  @im[lane] = point.im
}

// The same points as a local value, which the compiler keeps in registers.
type Rows {
  re: [[F64; row_size]; row_count] = [[0.0; row_size]; row_count],
  im: [[F64; row_size]; row_count] = [[0.0; row_size]; row_count],
}

type Row = Int where 0 <= it < row_count
type Column = Int where 0 <= it < row_size

inline fn Rows.get(self, row: Row, k: Column) -> Point {
  Point { re: @re[row][k], im: @im[row][k] }
}

spec fn Rows.at(self, lane: Lane) -> Point { @get(lane / row_size, lane % row_size) }

inline fn Rows.set(edit self, row: Row, k: Column, point: Point) {
  @re[row][k] = point.re
  @im[row][k] = point.im
}

inline fn Rows.of(points: Points) -> Rows {
  claim every lane in 0..lane_count { identical(result.at(lane), points.get(lane)) }

  var rows = Rows {}
  for row in 0..row_count {
    for k in 0..row_size { rows.re[row][k] = points.re[row * row_size + k] }
    for k in 0..row_size { rows.im[row][k] = points.im[row * row_size + k] }
  }

  rows
}

// The first few lanes have taken a pair of steps, and the rest haven't moved.
spec fn Rows.has_paired(self, before: Rows, c: Points, halves: Bool, lanes: Int) -> Bool {
  every lane in 0..lane_count {
    z = before.at(lane)
    identical(@at(lane), if lane < lanes { pair_of_steps(z, c.get(lane), halves) } else { z })
  }
}

inline fn Rows.take_two_steps(edit self, c: Points, halves: Bool, rows: Size = row_count) {
  claim @has_paired(old self, c, halves, rows * row_size)

  for row in 0..row_count {
    invariant @has_paired(old self, c, halves, min(row, rows) * row_size)

    if row >= rows { continue }
    for k in 0..row_size {
      invariant @has_paired(old self, c, halves, row * row_size + k)

      @set(row, k, pair_of_steps(@get(row, k), c.get(row * row_size + k), halves))
    }
  }
}

inline fn Rows.take_steps(edit self, c: Points, steps: Size, halves: Bool) {
  claim every lane in 0..lane_count {
    identical(@at(lane), after_stride((old self).at(lane), c.get(lane), steps, halves))
  }

  @take_pairs(c, steps / 2, halves, row_count)
  if steps % 2 == 1 { @take_one_step(c) }
}

inline fn Rows.take_pairs(edit self, c: Points, pairs: Size, halves: Bool, rows: Size) {
  claim every lane in 0..min(rows * row_size, lane_count) {
    identical(@at(lane), after_pairs((old self).at(lane), c.get(lane), pairs, halves))
  }

  for _ in 0..pairs { @take_two_steps(c, halves, rows) }
}

inline fn Rows.take_one_step(edit self, c: Points) {
  claim every lane in 0..lane_count { identical(@at(lane), step((old self).at(lane), c.get(lane))) }

  for row in 0..row_count {
    for k in 0..row_size { @set(row, k, step(@get(row, k), c.get(row * row_size + k))) }
  }
}

// Returns a bit for each lane that passes the test.
inline fn lanes_where(passes: fn(Row, Column) -> Bool) -> u64 {
  claim every lane in 0..64 {
    has_bit(result, lane) == (lane < lane_count and passes(lane / row_size, lane % row_size))
  }

  var lanes: u64 = 0
  for row in 0..row_count {
    var in_row: u8 = 0
    for k in 0..row_size {
      in_row |= if passes(row, k) { u8(1) << k } else { 0 }
    }

    lanes |= u64(in_row) << (row * row_size)
  }

  lanes
}

// This is spelled out so that it compiles to one instruction for each row.
inline fn Rows.has_any_re_of(self, points: Points, rows: Size) -> Bool {
  var columns: u8 = 0
  for k in 0..row_size {
    is_found = (@re[0][k] == points.re[k])
      | (@re[1][k] == points.re[k + row_size])
      | (@re[2][k] == points.re[k + 2 * row_size])
      | (@re[3][k] == points.re[k + 3 * row_size])
      | (rows > 4 and @re[4][k] == points.re[k + 4 * row_size])
      | (rows > 5 and @re[5][k] == points.re[k + 5 * row_size])
    columns |= if is_found { u8(1) << k } else { 0 }
  }

  columns != 0
}

// Testing with == would make the compiler keep `has_any_re_of`'s comparisons, on every lap.
inline fn Rows.lanes_at(self, points: Points) -> u64 {
  claim every lane in 0..lane_count { not has_bit(result, lane) or @at(lane) == points.get(lane) }

  lanes_where((row, k) => has_no_gap(@get(row, k), points.get(row * row_size + k)))
}

inline fn has_no_gap(a: Point, b: Point) -> Bool {
  claim not result or a == b

  (a.re - b.re).abs() + (a.im - b.im).abs() == 0.0
}

// Moves each point to where its lane has got to, unless that's outside the circle.
inline fn Points.move_if_in_circle(edit self, z: Rows) {
  claim every lane in 0..lane_count {
    identical(@get(lane), if z.at(lane).is_in_circle() { z.at(lane) } else { (old self).get(lane) })
  }

  for row in 0..row_count {
    for k in 0..row_size {
      lane = row * row_size + k
      is_in_circle = z.get(row, k).is_in_circle()
      @re[lane] = if is_in_circle { z.re[row][k] } else { @re[lane] }
      @im[lane] = if is_in_circle { z.im[row][k] } else { @im[lane] }
    }
  }
}

type Group {
  z: Points = Points {},
  c: Points = Points {},
  first_z: Points = Points {},  // An orbit that gets back here has repeated itself.
  id: [u32; lane_count] = [0; lane_count],
}

inline fn Group.job(self, lane: Lane) -> Job {
  Job { id: @id[lane], z: @z.get(lane), c: @c.get(lane) }
}

inline fn Group.set(edit self, lane: Lane, job: Job, first_z: Point) {
  @z.set(lane, job.z)
  @c.set(lane, job.c)
  @first_z.set(lane, first_z)
  @id[lane] = job.id
}

inline fn Group.prefetch_ids(self) {
  for lane in 0..lane_count by 16 { @id.prefetch(lane) }
}

inline fn Group.begin_round(edit self, used: LaneCount) {
  claim every lane in 0..used {
    identical(@job(lane), (old self).job(lane)) and identical(@first_z.get(lane), @z.get(lane))
  }

  for lane in 0..lane_count {
    // Without this, an empty lane could sit at 0, and seem to repeat after every lap.
    @z.re[lane] = if lane < used { @z.re[lane] } else { F64.nan() }
    @first_z.set(lane, @z.get(lane))
  }
}

// A bit for each lane that has finished in either way.
data Finished { escaped: u64, repeated: u64 }

// Each lane in use has moved to where the plain loop would be, unless that escapes on the way.
spec fn Group.has_strided(
  self,
  before: Group,
  finished: Finished,
  used: Int,
  stride: Int,
  halves: Bool,
) -> Bool {
  identical(self, Group { ..before, z: @z })
    and finished.escaped & finished.repeated == 0
    and every lane in 0..min(used, lane_count) {
      (z, c) = (before.z.get(lane), before.c.get(lane))
      if arithmetic_holds() and can_stride(z, c, stride, halves) {
        stays = stays_in_circle(z, c, stride)
        has_bit(finished.escaped, lane) == not stays
          and identical(@z.get(lane), if stays { iterate(z, c, stride) } else { z })
          and (not has_bit(finished.repeated, lane) or visits(@first_z.get(lane), z, c, stride))
      }
    }
}

// The lanes after the first `rows` rows have to be empty.
inline fn Group.take_stride(edit self, stride: Size, halves: Bool, rows: Size) -> Finished {
  claim @has_strided(old self, result, rows * row_size, stride, halves)

  var z = Rows.of(@z), repeated: u64 = 0
  for _laps in 0..stride / lap {
    invariant every lane in 0..min(rows * row_size, lane_count) {
      not has_bit(repeated, lane)
        or comes_to(@first_z.get(lane), @z.get(lane), @c.get(lane), stride / 2, halves)
    }

    z.take_pairs(@c, lap / 2, halves, rows)
    prove every lane in 0..min(rows * row_size, lane_count) {
      identical(z.at(lane), after_pairs(@z.get(lane), @c.get(lane), _laps * 8 + 8, halves))
    } by {
      shortcuts.pairs_add_up(@z.get(lane), @c.get(lane), _laps * 8, 8, halves)
    }

    if z.has_any_re_of(@first_z, rows) { repeated |= z.lanes_at(@first_z) }
  }

  z.take_steps(@c, stride % lap, halves)
  prove every lane in 0..min(rows * row_size, lane_count) {
    identical(z.at(lane), after_stride(@z.get(lane), @c.get(lane), stride, halves))
  } by {
    shortcuts.pairs_add_up(@z.get(lane), @c.get(lane), stride / lap * 8, stride % lap / 2, halves)
  }

  prove every lane in 0..min(rows * row_size, lane_count) {
    if arithmetic_holds() and can_stride(@z.get(lane), @c.get(lane), stride, halves) {
      z.at(lane).is_in_circle() == stays_in_circle(@z.get(lane), @c.get(lane), stride)
        and (not z.at(lane).is_in_circle()
          or identical(z.at(lane), iterate(@z.get(lane), @c.get(lane), stride)))
    }
  } by {
    shortcuts.strides_are_exact(@z.get(lane), @c.get(lane), stride, halves)
  }

  prove every lane in 0..min(rows * row_size, lane_count) {
    if arithmetic_holds()
        and can_stride(@z.get(lane), @c.get(lane), stride, halves)
        and z.at(lane).is_in_circle()
        and has_bit(repeated, lane) {
      visits(@first_z.get(lane), @z.get(lane), @c.get(lane), stride)
    }
  } by {
    shortcuts.visits_are_real(@first_z.get(lane), @z.get(lane), @c.get(lane), stride, halves)
  }

  @z.move_if_in_circle(z)
  escaped = lanes_where((row, k) => not z.get(row, k).is_in_circle())
  Finished { escaped, repeated: repeated & ~escaped }
}

// Up to this many rows take no longer than one does, since each step waits for the last.
const short_rows = 4

simd fn take_stride(edit group: Group, used: Size, stride: Size, halves: Bool) -> Finished {
  claim group.has_strided(old group, result, used, stride, halves)

  if used <= short_rows * row_size { return group.take_stride(stride, false, short_rows) }
  if halves { return group.take_stride(stride, true, row_count) }
  group.take_stride(stride, false, row_count)
}
