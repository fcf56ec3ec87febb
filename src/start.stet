// The first round, in which points become orbits.
part of lanes

// Collects the points of a first round. Each group takes its first stride as soon as it's full, so
// one that escapes at once, as most do in a wide view, is never stored.
pub type Start {
  fractal: Fractal,
  stride: Size,
  points: Points = Points {},
  id: [u32; lane_count] = [0; lane_count],
  size: LaneCount = 0,
  orbits: Orbits,
  finished: List<Finished> = [],  // One for each group in `orbits`.
  round: Round = Round {},
  quick_reach: Size = 0,  // The last group was gone within this many steps, unless it's 0.
}

// Advances the orbits of up to `room` points as `advance` would, from their start.
pub fn first_round(
  fractal: Fractal,
  limit: Size,
  room: Size,
  add_points: fn(edit Start),
) -> (Orbits, Round) {
  claim result.0.count == limit

  may_return = fractal is :julia(c) and not c.is_inside()
  stride = if may_return { 0 } else { min(lap, limit) }
  var start = Start { fractal, stride, orbits: Orbits { may_return } }
  start.orbits.groups.reserve_exact(room.ceil_div(lane_count))
  start.round.escapes.reserve_exact(room.ceil_div(lane_count))
  add_points(edit start)
  if start.size > 0 { launch(edit start) }

  var orbits = take start.orbits, round = take start.round, leavers = Leavers {}
  for i, finished in reverse start.finished {
    orbits.retire(i, finished, stride, edit leavers, edit round)
  }

  orbits.end_sweep(stride)
  orbits.end_round(limit, edit leavers, edit round)
  (orbits, round)
}

// Adds `count` points, each with its id.
pub inline fn Start.add(edit self, count: Size, point_number: fn(Size) -> (u32, Point)) {
  var added: Size = 0
  while added < count {
    run = min(count - added, lane_count - @size)
    edit re = @points.re[@size..@size + run]
    edit im = @points.im[@size..@size + run]
    edit ids = @id[@size..@size + run]
    for k in 0..run {
      (id, point) = point_number(added + k)
      (re[k], im[k], ids[k]) = (point.re, point.im, id)
    }

    added += run
    @size += run
    if @size == lane_count { launch(edit self) }
  }
}

// Does what `Fractal.start` does, for each of the new points.
inline fn Start.place(self, edit z: Points, edit c: Points) {
  match @fractal {
    :mandelbrot => for lane in 0..lane_count {
      z.set(lane, Point { re: 0.0, im: 0.0 })
      c.set(lane, @points.get(lane))
    }
    :julia(constant) => for lane in 0..lane_count {
      z.set(lane, @points.get(lane))
      c.set(lane, constant)
    }
  }
}

simd fn launch(edit start: Start) {
  size = replace(edit start.size, 0)
  if start.quick_reach > 0 and start.pass_on_if_gone(size) { return }

  var group = Group { id: start.id }
  start.place(edit group.z, edit group.c)
  halves = lanes_where((row, k) => {
    lane = row * row_size + k
    not can_halve(group.z.get(lane), group.c.get(lane))
  }) == 0

  start.orbits.halves = start.orbits.halves and halves
  group.begin_round(size)
  finished = take_stride(edit group, size, start.stride, start.orbits.halves)
  is_gone = finished.escaped.count_ones() == lane_count and not start.orbits.may_return
  start.quick_reach = if is_gone { start.stride } else { 0 }
  if is_gone and start.pass_on_if_gone(size) { return }

  start.orbits.groups.push(group)
  start.orbits.size += size
  start.finished.push(finished)
}

// Finds the new points' escapes with no stride first, if they all come within `quick_reach` steps.
inline fn Start.pass_on_if_gone(edit self, size: LaneCount) -> Bool {
  var leavers = Leavers { escapes: Escapes { size, id: @id }, reach: @quick_reach }
  @place(edit leavers.z, edit leavers.c)
  leavers.find_escapes(false)
  var is_any_inside = false, highest = 0
  for lane in 0..lane_count {
    is_any_inside = is_any_inside | (leavers.escapes.norm[lane] <= escape_norm)
    highest = max(highest, leavers.escapes.count[lane])
  }

  if is_any_inside { return false }
  @round.escapes.push(leavers.escapes)
  @quick_reach = min(if highest < lap / 2 { lap / 2 } else { lap }, @stride)
  true
}
