// Advances many orbits side by side, to exactly where the plain loop would take each of them.
//
// The orbits are packed into groups of lanes, and all have the same count. Testing for an escape
// costs as much as a step, so a sweep takes each group through a stride of steps between tests. A
// lane that finishes takes the last orbit that's waiting, so the groups stay full. An orbit that
// escaped has its stride taken back, and a binary search then finds the step.
//
// That relies on an escaped orbit never coming back, which holds when c is inside the circle, since
// |z² + c| >= |z|² - 256 > |z|, and an overflow stays infinite or NaN. It also holds for any orbit
// that starts at 0.
part group, leavers, ledger, start

import masks
import ./orbit { Fractal, Orbit, Point, escape_norm, step }
import ./fate { Fate, fate_of, iterate, leads_to, stays_inside, visits }
import ./shortcuts {
  after_pairs, after_stride, arithmetic_holds, can_halve, can_stride, cannot_return, comes_to,
  pair_of_steps,
}

const longest_stride = 1024

// The orbits that finished on the way to a limit.
pub data Round {
  escapes: List<Escapes> = [],
  trapped: List<u32> = [],  // These have repeated themselves exactly, so they can never escape.
}

pub fn Round.add_escape(edit self, id: u32, count: Int, norm: F64) {
  claim identical(
    outcomes_of(@escapes),
    outcomes_of(old @escapes) + [Outcome { id, fate: :escapes(count, norm) }],
  )
  claim @trapped == old @trapped

  if (@escapes.last()?.size else lane_count) == lane_count { @escapes.push(Escapes {}) }
  edit last = @escapes[@escapes.size - 1]
  (last.id[last.size], last.count[last.size], last.norm[last.size]) = (id, count, norm)
  last.size += 1
}

// An orbit that hasn't finished, with the number that its owner knows it by.
pub data Job { id: u32, z: Point, c: Point }

pub type Orbits {
  pub readonly count: Size = 0,  // The steps that each has taken.
  pub readonly size: Size = 0,
  groups: List<Group> = [],
  halves: Bool = true,  // Each of them `can_halve`.
  may_return: Bool = false,  // One of them might escape and come back.
  pub readonly outcomes: ProofOnly<List<Outcome>> = proof_only([]),  // One for each orbit.
}

pub fn Orbits.new(count: Size) -> Orbits { Orbits { count } }

pub inline fn Orbits.get(self, at: Size) -> Job {
  require at < @size

  @groups[at / lane_count].job(at % lane_count)
}

pub fn Orbits.jobs(self) -> List<Job> { List.filled_by(@size, at => @get(at)) }

pub fn Orbits.constants(self) -> List<Point> { List.filled_by(@size, at => @get(at).c) }

// The last orbit takes this one's place.
pub inline fn Orbits.swap_remove(edit self, at: Size) {
  proved require @is_sound() and at < @size
  claim @is_sound() and @count == old @count and @size == old @size - 1
  claim identical(@outcomes, (old @outcomes).with_item_at(at, (old @outcomes)[@size])[..@size])

  last = @size - 1
  @refill(at / lane_count, at % lane_count, last / lane_count, last % lane_count)
  @size -= 1
  if @size % lane_count == 0 { @groups.pop() }
}

pub fn Orbits.push(edit self, job: Job) {
  proved require @is_sound()
  claim @is_sound() and @count == old @count and @size == old @size + 1
  claim identical(@outcomes, old @outcomes + [job.outcome(@count)])

  lane = @size % lane_count
  if lane == 0 { @groups.push(Group {}) }
  edit group = @groups[@size / lane_count]
  group.z.set(lane, job.z)
  group.c.set(lane, job.c)
  group.id[lane] = job.id
  @size += 1
  @outcomes = proof_only(@outcomes + [job.outcome(@count)])
  @halves = @halves and can_halve(job.z, job.c)
  @may_return = @may_return or not job.c.is_inside()
}

pub fn Orbits.renumber(edit self, new_id: fn(u32) -> u32) {
  proved require @is_sound()
  claim @is_sound() and @count == old @count and @size == old @size
  claim every at, outcome in old @outcomes {
    if arithmetic_holds() {
      identical(@outcomes[at], Outcome { ..outcome, id: new_id(outcome.id) })
    }
  }

  before = replace(edit self, Orbits(@count))
  for at in 0..before.size {
    invariant @is_sound() and @count == before.count and @size == at
    invariant every k in 0..at {
      outcome = before.outcomes[k]
      if arithmetic_holds() {
        identical(@outcomes[k], Outcome { ..outcome, id: new_id(outcome.id) })
      }
    }

    job = before.get(at)
    @push(Job { ..job, id: new_id(job.id) })
  }
}

// Advances each orbit until it escapes, reaches the limit or is found to be trapped.
pub fn Orbits.advance(edit self, limit: Size) -> Round {
  require limit >= @count
  proved require @is_sound()
  claim @has_run(old @outcomes, result, limit)

  var round = Round {}, leavers = Leavers {}
  round.escapes.reserve_exact(@groups.size)
  @begin_round()

  // An orbit may start outside the circle, which the first stride usually shows.
  if @may_return or limit == @count { @sweep(0, edit leavers, edit round) }
  @end_round(limit, edit leavers, edit round)
  round
}

fn Orbits.begin_round(edit self) {
  proved require @is_sound()
  claim @is_packed()
    and @are_under_way()
    and identical(self, Orbits { ..old self, groups: @groups })

  for i, edit group in @groups {
    invariant every at in 0..min(i * lane_count, @slot_count()) {
      slot = (old self).slot(at)
      identical(@slot(at), Slot { ..slot, first_z: slot.job.z })
    }

    group.begin_round(min(@size - i * lane_count, lane_count))
  }
}

fn Orbits.end_round(edit self, limit: Size, edit leavers: Leavers, edit round: Round) {
  proved require @is_packed() and @count <= limit and has_left_by(leavers, round, @mode(), @count)
  proved require @are_open() or (@count < limit and not @may_return and @are_under_way())
  claim @has_run((old self).all_outcomes(old leavers, old round), round, limit)

  var stride: Size = lap
  while @count < limit and @size > 0 {
    invariant @is_packed() and @count <= limit and has_left_by(leavers, round, @mode(), @count)
    invariant @are_open() or (@count < limit and not @may_return and @are_under_way())
    invariant same_outcomes(
      @all_outcomes(leavers, round),
      (old self).all_outcomes(old leavers, old round),
    )

    stride = min(if @may_return { 1 } else { stride }, limit - @count)
    size_before = @size
    @sweep(stride, edit leavers, edit round)
    stride = next_stride(stride, @count, size_before, size_before - @size)
  }

  if leavers.escapes.size > 0 { leavers.pass_on(@halves, proof_only(limit), edit round) }
  @count = limit
}

// A longer stride has fewer tests, but wastes more steps at each escape. The best is a little above
// the square root of the steps that an orbit has left, which is guessed from the last sweep.
fn next_stride(stride: Size, count: Size, size: Size, finished: Size) -> Size {
  steps_left = min(stride * size / (finished + 1), 2 * count)
  var next: Size = lap
  while next < longest_stride and next <= stride and next * next <= 2 * steps_left { next *= 2 }

  next
}

// A group is retired while the next one's steps are still under way.
simd fn Orbits.sweep(edit self, stride: Size, edit leavers: Leavers, edit round: Round) {
  proved require @is_packed() and @can_take(stride, @size) and @allows(stride)
  proved require has_left_by(leavers, round, @mode(), @count)
  claim @is_packed()
    and @are_open()
    and @count == old @count + stride
    and @mode() == (old self).mode()
  claim has_left_by(leavers, round, @mode(), @count)
  claim same_outcomes(
    @all_outcomes(leavers, round),
    (old self).all_outcomes(old leavers, old round),
  )

  var finished = Finished { escaped: 0, trapped: 0 }
  for i in reverse 0..@groups.size {
    invariant @has_room() and @keeps(old self, 0) and @size >= min(i * lane_count + 1, old @size)
    invariant @can_take(stride, i * lane_count)
    invariant @group_has_taken(stride, i, finished) and @are_retired(stride, i + 1)
    invariant has_left_by(leavers, round, @mode(), @count + stride)
    invariant same_outcomes(
      @all_outcomes(leavers, round),
      (old self).all_outcomes(old leavers, old round),
    )

    next = @stride_group(i, stride)
    @retire(i + 1, finished, stride, edit leavers, edit round)
    finished = next
  }

  @retire(0, finished, stride, edit leavers, edit round)
  @end_sweep(stride)
}

inline fn Orbits.stride_group(edit self, i: Size, stride: Size) -> Finished {
  proved require @has_room()
    and i < @groups.size
    and @allows(stride)
    and @can_take(stride, (i + 1) * lane_count)
  claim identical(self, Orbits { ..old self, groups: @groups }) and @groups.size == old @groups.size
  claim every at in 0..@slot_count() {
    at / lane_count == i or identical(@slot(at), (old self).slot(at))
  }

  claim @group_has_taken(stride, i, result)

  @groups[i].prefetch_ids()
  finished = take_stride(edit @groups[i], @size - i * lane_count, stride, @halves)
  prove every at in i * lane_count..min((i + 1) * lane_count, @slot_count()) {
    @slot(at).has_taken(
      @next_sweep(stride),
      has_bit(finished.escaped, at - i * lane_count),
      has_bit(finished.trapped, at - i * lane_count),
    )
  } by {
    lane = at - i * lane_count
    unfold (old self).slot(at).can_take(@next_sweep(stride))
    if arithmetic_holds() {
      strides_keep_outcomes(
        (old self).slot(at),
        @slot(at),
        @next_sweep(stride),
        has_bit(finished.escaped, lane),
        has_bit(finished.trapped, lane),
      )
    }
  }

  finished
}

fn Orbits.end_sweep(edit self, stride: Size) {
  proved require @has_room() and @are_retired(stride, 0)
  claim @is_packed()
    and @are_open()
    and @count == old @count + stride
    and @mode() == (old self).mode()
  claim identical(@outcomes, old @outcomes)

  @groups.truncate(@size.ceil_div(lane_count))
  @count += stride
}

// Refills a group's finished lanes. The groups after it have to have been retired already, so that
// a lane only takes an orbit that's open and has had its stride.
inline fn Orbits.retire(
  edit self,
  i: Size,
  finished: Finished,
  stride: Size,
  edit leavers: Leavers,
  edit round: Round,
) {
  proved require @has_room() and @allows(stride)
  proved require @group_has_taken(stride, i, finished) and @are_retired(stride, i + 1)
  proved require has_left_by(leavers, round, @mode(), @count + stride)
  claim @has_room() and @keeps(old self, i) and @are_retired(stride, i)
  claim has_left_by(leavers, round, @mode(), @count + stride)
  claim same_outcomes(
    @all_outcomes(leavers, round),
    (old self).all_outcomes(old leavers, old round),
  )

  if finished.escaped | finished.trapped == 0 { return }
  used = (u64(1) << min(@size - i * lane_count, lane_count)) - 1
  var lanes = (finished.escaped | finished.trapped) & used
  if lanes == 0 { return }
  round.add_trapped(@groups[i].id, lanes & ~finished.escaped)

  // Within a run, the new orbits all come from one group, and the leavers have room.
  count = @count
  while lanes != 0 {
    invariant @has_room()
      and @keeps(old self, i)
      and @is_retiring(stride, i, lanes, finished.escaped)
    invariant has_left_by(leavers, round, @mode(), count + stride)
    invariant not arithmetic_holds() or every outcome: Outcome {
      @all_outcomes(leavers, round).count_of(outcome)
        == (old self).all_outcomes(old leavers, old round).count_of(outcome)
          + trapped_outcomes(@groups[i].id, lanes & ~finished.escaped, outcome)
    }

    last = (@size - 1) / lane_count
    var from = @size - last * lane_count, to: Int = leavers.escapes.size
    run = min(lanes.count_ones(), min(from, lane_count - to))
    leavers.reach = max(leavers.reach, stride)
    for _taken in 0..run {
      invariant 0 <= to <= lane_count and 0 <= from <= lane_count
      invariant @outcomes.size == @size - _taken and @outcomes.size == last * lane_count + from
      invariant @size <= @groups.size * lane_count
      invariant @keeps(old self, i) and @is_retiring(stride, i, lanes, finished.escaped)
      invariant leavers.is_sound(to, @mode(), count + stride) and leavers.reach >= stride
      invariant not arithmetic_holds() or every outcome: Outcome {
        @outcomes.count_of(outcome)
            + leavers.outcomes(to).count_of(outcome)
            + round.outcomes().count_of(outcome)
          == (old self).all_outcomes(old leavers, old round).count_of(outcome)
            + trapped_outcomes(@groups[i].id, lanes & ~finished.escaped, outcome)
      }

      spec (before, lanes_before, left_before) = (self, lanes, leavers.outcomes(to))
      lane = take_highest_lane(edit lanes)
      spec (slot, has_escaped) = (@slot(i * lane_count + lane), has_bit(finished.escaped, lane))
      prove slot.has_taken(@next_sweep(stride), has_escaped, not has_escaped)
      proof unfold slot.has_taken(@next_sweep(stride), has_escaped, not has_escaped)

      leavers.set(to, @groups[i].job(lane), count)
      to += Int((finished.escaped >> lane) & 1)
      prove not arithmetic_holds()
        or if has_escaped {
          identical(leavers.outcomes(to), left_before + [slot.outcome])
        } else {
          identical(leavers.outcomes(to), left_before)
            and identical(slot.outcome, Outcome { id: @groups[i].id[lane], fate: :stays })
        }

      from -= 1
      @refill(i, lane, last, from)
      prove has_bit(lanes_before & ~finished.escaped, lane) == not has_escaped
      proof one_fewer_trapped(
        before.groups[i].id,
        lanes_before & ~finished.escaped,
        @groups[i].id,
        lanes & ~finished.escaped,
        lane,
      )
    }

    @size -= run
    leavers.escapes.size = to
    if to == lane_count {
      leavers.pass_on(@halves, proof_only(count + stride), edit round)
    }
  }
}

inline fn take_highest_lane(edit lanes: u64) -> Lane {
  claim has_bit(old lanes, result)
  claim every k in 0..64 { has_bit(lanes, k) == (k != result and has_bit(old lanes, k)) }
  claim every k in result..64 { not has_bit(lanes, k) }

  lane = Lane(63 - lanes.leading_zeros())
  lanes ^= u64(1) << lane
  lane
}

// Gives a lane the last orbit, which is at `from` in group `last`.
inline fn Orbits.refill(edit self, i: Size, lane: Lane, last: Size, from: Lane) {
  spec at = i * lane_count + lane
  spec end = last * lane_count + from
  proved require at <= end and @outcomes.size == end + 1 and last < @groups.size
  claim identical(self, Orbits { ..old self, groups: @groups, outcomes: @outcomes })
  claim @groups.size == old @groups.size and @outcomes.size == end
  claim every k in 0..end {
    identical(@slot(k), (old self).slot(if k == at { end } else { k }))
  }

  claim every k in 0..lane_count { k == lane or @groups[i].id[k] == (old @groups)[i].id[k] }
  claim every outcome: Outcome {
    @outcomes.count_of(outcome) + Int(identical((old @outcomes)[at], outcome))
      == (old @outcomes).count_of(outcome)
  }

  @groups[i].set(lane, @groups[last].job(from), @groups[last].first_z.get(from))
  @outcomes = proof_only(@outcomes.with_item_at(at, @outcomes[end])[..end])
}

inline fn Round.add_trapped(edit self, ids: [u32; lane_count], lanes: u64) {
  claim identical(@escapes, old @escapes)
  claim every outcome: Outcome {
    @outcomes().count_of(outcome)
      == (old self).outcomes().count_of(outcome) + trapped_outcomes(ids, lanes, outcome)
  }

  var rest = lanes
  while rest != 0 {
    invariant every outcome: Outcome {
      @outcomes().count_of(outcome) + trapped_outcomes(ids, rest, outcome)
        == (old self).outcomes().count_of(outcome) + trapped_outcomes(ids, lanes, outcome)
    }

    lane = Lane(masks.first_set_bit(rest))
    @trapped.push(ids[lane])
    proof one_fewer_trapped(ids, rest, ids, masks.clear_first_set_bit(rest), lane)
    rest = masks.clear_first_set_bit(rest)
  }
}
