// The first round, in which points become orbits.
part of lanes

// Collects the points of a first round. Each group takes its first stride as soon as it's full, so
// one that escapes at once, as most do in a wide view, is never stored.
pub type Start {
  pub readonly limit: Size,
  points: Points = Points {},
  id: [u32; lane_count] = [0; lane_count],
  size: LaneCount = 0,
  launched: Launched,
  pub readonly given: ProofOnly<List<Outcome>> = proof_only([]),  // One for each point so far.
}
  claim @launched.is_sound()
    and @launched.orbits.size % lane_count == 0
    and @launched.stride <= @limit
  claim same_outcomes(
    @launched.outcomes() + first_outcomes(@launched.fractal, @points, @id, @size),
    @given,
  )

// The groups that have had their first stride.
type Launched {
  fractal: Fractal,
  stride: Size,
  orbits: Orbits,
  finished: List<Finished> = [],  // One for each group in `orbits`.
  round: Round = Round {},
  quick_reach: Size = 0,  // The last group was gone within this many steps, unless it's 0.
}

spec fn Launched.is_sound(self) -> Bool {
  @orbits.is_packed()
    and @orbits.count == 0
    and @orbits.may_return == (@fractal is :julia(c) and not c.is_in_circle())
    and @quick_reach <= @stride <= if @orbits.may_return { 0 } else { lap }
    and all_escape_by(@round.escapes, @stride)
    and @finished.size == @orbits.groups.size
    and every i, finished in @finished { @orbits.group_has_taken(@stride, i, finished) }
}

spec fn Launched.outcomes(self) -> [Outcome] { @orbits.outcomes + @round.outcomes() }

// What the plain loop does with a point.
pub spec fn first_outcome(fractal: Fractal, id: u32, point: Point) -> Outcome {
  orbit = fractal.start(point)
  Outcome { id, fate: fate_of(orbit.z, orbit.c, 0) }
}

spec fn first_outcomes(
  fractal: Fractal,
  points: Points,
  ids: [u32; lane_count],
  size: LaneCount,
) -> [Outcome] {
  range_list(0, size).map(lane => first_outcome(fractal, ids[lane], points.get(lane)))
}

pub spec fn Start.fractal(self) -> Fractal { @launched.fractal }

// Makes room for up to `room` points.
pub fn Start.new(fractal: Fractal, limit: Size, room: Size) -> Start {
  claim identical(result.fractal(), fractal) and result.limit == limit and result.given.is_empty()

  may_return = fractal is :julia(c) and not c.is_in_circle()
  stride = if may_return { 0 } else { min(lap, limit) }
  var launched = Launched { fractal, stride, orbits: Orbits { may_return } }
  launched.orbits.groups.reserve_exact(room.ceil_div(lane_count))
  launched.round.escapes.reserve_exact(room.ceil_div(lane_count))
  Start { limit, launched }
}

// Adds `count` points, each with its id.
pub inline fn Start.add(edit self, count: Size, point_number: fn(Size) -> (u32, Point)) {
  claim identical(@fractal(), (old self).fractal()) and @limit == old @limit
  claim @given.size == old @given.size + count and identical(@given[..old @given.size], old @given)
  claim every k in 0..count {
    (id, point) = point_number(k)
    identical(@given[old @given.size + k], first_outcome(@fractal(), id, point))
  }

  var added: Size = 0
  while added < count {
    invariant added <= count
      and identical(@launched.fractal, old @launched.fractal)
      and @limit == old @limit
    invariant @given.size == old @given.size + added
      and identical(@given[..old @given.size], old @given)
    invariant every k in 0..added {
      (id, point) = point_number(k)
      identical(@given[old @given.size + k], first_outcome(@launched.fractal, id, point))
    }

    run = min(count - added, lane_count - @size)
    spec before = first_outcomes(@launched.fractal, @points, @id, @size)
    edit re = @points.re[@size..@size + run]
    edit im = @points.im[@size..@size + run]
    edit ids = @id[@size..@size + run]
    for k in 0..run {
      (id, point) = point_number(added + k)
      (re[k], im[k], ids[k]) = (point.re, point.im, id)
    }

    added += run
    @size += run
    spec pending = first_outcomes(@launched.fractal, @points, @id, @size)
    prove identical(pending, before + pending[@size - run..])
    @given = proof_only(@given + pending[@size - run..])
    if @size == lane_count { launch(edit @launched, @points, @id, replace(edit @size, 0)) }
  }
}

// Advances the orbits as `advance` would, from their start.
pub fn Start.finish(take self) -> (Orbits, Round) {
  claim result.0.has_run(@given, result.1, @limit)

  var launched = take @launched
  if @size > 0 { launch(edit launched, @points, @id, @size) }
  spec outcomes = launched.outcomes()

  stride = launched.stride
  all_finished = take launched.finished
  var orbits = take launched.orbits, round = take launched.round, leavers = Leavers {}
  for i, finished in reverse all_finished {
    invariant every k in 0..i { orbits.group_has_taken(stride, k, all_finished[k]) }
    invariant same_outcomes(orbits.all_outcomes(leavers, round), outcomes)

    orbits.retire(i, finished, stride, edit leavers, edit round)
  }

  orbits.end_sweep(stride)
  orbits.end_round(@limit, edit leavers, edit round)
  (orbits, round)
}

// Does what `Fractal.start` does, for each of the points.
inline fn place(fractal: Fractal, points: Points, edit z: Points, edit c: Points) {
  claim every lane in 0..lane_count {
    orbit = fractal.start(points.get(lane))
    identical(z.get(lane), orbit.z) and identical(c.get(lane), orbit.c)
  }

  match fractal {
    :mandelbrot => for lane in 0..lane_count {
      z.set(lane, zero)
      c.set(lane, points.get(lane))
    }
    :julia(constant) => for lane in 0..lane_count {
      z.set(lane, points.get(lane))
      c.set(lane, constant)
    }
  }
}

spec fn Launched.follows(self, before: Launched, more: [Outcome]) -> Bool {
  @is_sound()
    and identical(@fractal, before.fractal)
    and @stride == before.stride
    and same_outcomes(@outcomes(), before.outcomes() + more)
}

simd fn launch(edit launched: Launched, points: Points, id: [u32; lane_count], size: LaneCount) {
  proved require launched.is_sound() and launched.orbits.size % lane_count == 0 and size > 0
  claim launched.follows(old launched, first_outcomes(launched.fractal, points, id, size))
  claim size < lane_count or launched.orbits.size % lane_count == 0

  if launched.quick_reach > 0 and launched.pass_on_if_gone(points, id, size) { return }

  var group = Group { id }
  place(launched.fractal, points, edit group.z, edit group.c)
  if not group.can_halve() { launched.stop_halving() }
  group.begin_round(size)
  spec placed = group
  finished = take_stride(edit group, size, launched.stride, launched.orbits.halves)
  is_gone = finished.escaped.count_ones() == lane_count and launched.stride > 0
  launched.quick_reach = if is_gone { launched.stride } else { 0 }
  if is_gone and launched.pass_on_if_gone(points, id, size) { return }

  spec outcomes = first_outcomes(launched.fractal, points, id, size)
  spec sweep = launched.orbits.next_sweep(launched.stride)
  prove every lane in 0..size {
    group.slot(lane, outcomes[lane])
      .has_taken(sweep, has_bit(finished.escaped, lane), has_bit(finished.repeated, lane))
  } by {
    prove placed.slot(lane, outcomes[lane]).can_take(sweep) by {
      unfold placed.slot(lane, outcomes[lane]).can_take(sweep)
    }

    if arithmetic_holds() {
      strides_keep_outcomes(
        placed.slot(lane, outcomes[lane]),
        group.slot(lane, outcomes[lane]),
        sweep,
        has_bit(finished.escaped, lane),
        has_bit(finished.repeated, lane),
      )
    }
  }

  launched.push(group, size, finished, proof_only(outcomes))
}

inline fn Group.can_halve(self) -> Bool {
  claim if result {
    every lane in 0..lane_count { can_halve(@z.get(lane), @c.get(lane)) }
  }

  lanes_where((row, k) => not can_halve(@z.get(row * row_size + k), @c.get(row * row_size + k)))
    == 0
}

inline fn Launched.stop_halving(edit self) {
  proved require @is_sound()
  claim @is_sound()
    and identical(self, Launched { ..old self, orbits: Orbits { ..old @orbits, halves: false } })

  @orbits.halves = false
}

inline fn Launched.push(
  edit self,
  group: Group,
  size: LaneCount,
  finished: Finished,
  outcomes: ProofOnly<List<Outcome>>,
) {
  proved require @is_sound()
    and @orbits.size % lane_count == 0
    and outcomes.size == size
    and size > 0
  proved require finished.escaped & finished.repeated == 0
  proved require every lane in 0..size {
    group.slot(lane, outcomes[lane]).has_taken(
      @orbits.next_sweep(@stride),
      has_bit(finished.escaped, lane),
      has_bit(finished.repeated, lane),
    )
  }

  claim @follows(old self, outcomes) and @orbits.size == old @orbits.size + size

  @orbits.groups.push(group)
  @orbits.size += size
  @orbits.outcomes = proof_only(@orbits.outcomes + outcomes)
  @finished.push(finished)
}

// Finds the new points' escapes with no stride first, if they all come within `quick_reach` steps.
inline fn Launched.pass_on_if_gone(
  edit self,
  points: Points,
  id: [u32; lane_count],
  size: LaneCount,
) -> Bool {
  proved require @is_sound() and not @orbits.may_return and @quick_reach > 0
  claim identical(@orbits, old @orbits) and (result or identical(self, old self))
  claim if result {
    @follows(old self, first_outcomes(@fractal, points, id, size))
  }

  var leavers = Leavers { escapes: Escapes { size, id }, reach: @quick_reach }
  place(@fractal, points, edit leavers.z, edit leavers.c)
  leavers.find_escapes(false)
  var is_any_in_circle = false, highest = 0
  for lane in 0..lane_count {
    is_any_in_circle = is_any_in_circle | (leavers.escapes.norm[lane] <= escape_norm)
    highest = max(highest, leavers.escapes.count[lane])
  }

  if is_any_in_circle { return false }
  prove if arithmetic_holds() {
    identical(leavers.escapes.outcomes(), first_outcomes(@fractal, points, id, size))
  }

  @round.escapes.push(leavers.escapes)
  @quick_reach = min(if highest < lap / 2 { lap / 2 } else { lap }, @stride)
  true
}
