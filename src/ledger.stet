// How the proofs account for every orbit in the lanes.
//
// Each orbit has an outcome, which is its id and its fate. Whatever the lanes do has to conserve
// the outcomes, so no orbit can be lost, reported twice or given another count.
part of lanes

pub spec data Outcome { id: u32, fate: Fate }

pub spec fn same_outcomes(a: [Outcome], b: [Outcome]) -> Bool {
  not arithmetic_holds() or every outcome: Outcome { a.count_of(outcome) == b.count_of(outcome) }
}

pub spec fn Job.outcome(self, count: Int) -> Outcome {
  Outcome { id: @id, fate: fate_of(@z, @c, count) }
}

pub spec fn Escapes.outcome(self, lane: Lane) -> Outcome {
  Outcome { id: @id[lane], fate: :escapes(@count[lane], @norm[lane]) }
}

pub spec fn Escapes.outcomes(self) -> [Outcome] { range_list(0, @size).map(lane => @outcome(lane)) }

pub spec fn outcomes_of(escapes: [Escapes]) -> [Outcome] {
  escapes.flat_map(found => found.outcomes())
}

pub spec fn Round.outcomes(self) -> [Outcome] {
  outcomes_of(@escapes) + @repeated.map(id => Outcome { id, fate: :stays })
}

pub spec fn all_escape_by(escapes: [Escapes], limit: Int) -> Bool {
  not arithmetic_holds() or every outcome in outcomes_of(escapes) { outcome.fate.escapes_by(limit) }
}

// Which shortcuts the lanes are taking.
spec data Mode { halves: Bool, may_return: Bool }

spec fn Orbits.mode(self) -> Mode { Mode { halves: @halves, may_return: @may_return } }

spec fn Mode.suits(self, job: Job) -> Bool {
  (can_halve(job.z, job.c) or not @halves) and (cannot_return(job.z, job.c) or @may_return)
}

// The first `size` leavers have all escaped by this count, and are close enough to be searched for.
spec fn Leavers.is_sound(self, size: LaneCount, mode: Mode, count: Int) -> Bool {
  (@reach <= 1 or not mode.may_return) and every lane in 0..size {
    is_leaving(@job(lane), @escapes.count[lane], min(@escapes.count[lane] + @reach, count), mode)
  }
}

spec fn is_leaving(job: Job, count: Int, end: Int, mode: Mode) -> Bool {
  not arithmetic_holds()
    or (0 <= count <= largest_limit and mode.suits(job) and job.outcome(count).fate.escapes_by(end))
}

spec fn Leavers.outcomes(self, size: LaneCount) -> [Outcome] {
  range_list(0, size).map(lane => Outcome { id: @escapes.id[lane], fate: @fate_at(lane) })
}

// All that a lane holds, with the outcome that its orbit came in with.
spec data Slot { job: Job, first_z: Point, outcome: Outcome }

spec fn Group.slot(self, lane: Lane, outcome: Outcome) -> Slot {
  Slot { job: @job(lane), first_z: @first_z.get(lane), outcome }
}

spec fn Orbits.slot_count(self) -> Int { min(@outcomes.size, @groups.size * lane_count) }

spec fn Orbits.slot(self, at: Int) -> Slot {
  require 0 <= at < @slot_count()

  @groups[at / lane_count].slot(at % lane_count, @outcomes[at])
}

spec fn Orbits.has_room(self) -> Bool {
  @outcomes.size == @size and @size <= @groups.size * lane_count
}

spec fn Orbits.is_packed(self) -> Bool {
  @has_room() and @groups.size * lane_count < @size + lane_count
}

// Between rounds, each orbit still has the outcome that it came in with.
pub spec fn Orbits.is_sound(self) -> Bool {
  @is_packed() and every at in 0..@slot_count() { @slot(at).is_at(@count, @mode()) }
}

spec fn Slot.is_at(self, count: Int, mode: Mode) -> Bool {
  not arithmetic_holds() or (identical(@outcome, @job.outcome(count)) and mode.suits(@job))
}

// In a round, each orbit has also come from its `first_z`.
spec fn Slot.is_under_way(self, count: Int, mode: Mode) -> Bool {
  @is_at(count, mode) and (not arithmetic_holds() or leads_to(@first_z, @job.z, @job.c, count))
}

spec fn Slot.is_open(self, count: Int, mode: Mode) -> Bool {
  @is_under_way(count, mode) and (not arithmetic_holds() or @job.z.is_in_circle())
}

// A sweep takes each slot from `can_take` to `has_taken`.
spec data Sweep { count: Int, stride: Int, mode: Mode }

spec fn Orbits.next_sweep(self, stride: Int) -> Sweep {
  Sweep { count: @count, stride, mode: @mode() }
}

spec fn Slot.can_take(self, sweep: Sweep) -> Bool {
  opaque

  @is_under_way(sweep.count, sweep.mode)
    and (not arithmetic_holds() or can_stride(@job.z, @job.c, sweep.stride, sweep.mode.halves))
}

spec fn Slot.has_taken(self, sweep: Sweep, has_escaped: Bool, has_repeated: Bool) -> Bool {
  opaque

  (count, end, mode) = (sweep.count, sweep.count + sweep.stride, sweep.mode)
  if has_escaped {
    return @is_at(count, mode) and is_leaving(@job, count, end, mode)
  }

  @is_open(end, mode) and (not (arithmetic_holds() and has_repeated) or @outcome.fate is :stays)
}

spec fn Orbits.can_take(self, stride: Int, end: Int) -> Bool {
  every at in 0..min(end, @slot_count()) { @slot(at).can_take(@next_sweep(stride)) }
}

spec fn Orbits.group_has_taken(self, stride: Int, i: Size, finished: Finished) -> Bool {
  first = i * lane_count
  finished.escaped & finished.repeated == 0
    and every at in first..min(first + lane_count, @slot_count()) {
      @slot(at).has_taken(
        @next_sweep(stride),
        has_bit(finished.escaped, at - first),
        has_bit(finished.repeated, at - first),
      )
    }
}

// The groups from this one on have had their stride, and have been retired.
spec fn Orbits.are_retired(self, stride: Int, i: Int) -> Bool {
  every at in max(i, 0) * lane_count..@slot_count() {
    @slot(at).has_taken(@next_sweep(stride), false, false)
  }
}

// Part of the way through retiring a group, when these of its lanes are still to be refilled.
spec fn Orbits.is_retiring(self, stride: Int, i: Size, lanes: u64, escaped: u64) -> Bool {
  i < @groups.size
    and (every lane in 0..64 {
      not has_bit(lanes, lane) or (lane < lane_count and i * lane_count + lane < @slot_count())
    })
    and every at in i * lane_count..@slot_count() {
      (is_finished, has_escaped) =
        (has_bit(lanes, at - i * lane_count), has_bit(escaped, at - i * lane_count))
      @slot(at).has_taken(
        @next_sweep(stride),
        is_finished and has_escaped,
        is_finished and not has_escaped,
      )
    }
}

spec fn Orbits.allows(self, stride: Int) -> Bool {
  @count + stride <= largest_limit and (stride <= 1 or not @may_return)
}

// The orbits that had these outcomes have run to the limit. Each is either still inside the circle,
// or else is in the round, which has nothing else.
pub spec fn Orbits.has_run(self, outcomes: [Outcome], round: Round, limit: Int) -> Bool {
  @count == limit
    and @is_sound()
    and same_outcomes(@outcomes + round.outcomes(), outcomes)
    and none_escape_by(@outcomes, limit)
    and all_escape_by(round.escapes, limit)
}

pub spec fn none_escape_by(outcomes: [Outcome], limit: Int) -> Bool {
  not arithmetic_holds() or every outcome in outcomes { not outcome.fate.escapes_by(limit) }
}

spec fn Orbits.are_under_way(self) -> Bool {
  every at in 0..@slot_count() { @slot(at).is_under_way(@count, @mode()) }
}

spec fn Orbits.are_open(self) -> Bool {
  every at in 0..@slot_count() { @slot(at).is_open(@count, @mode()) }
}

// Nothing has changed but the groups from this one on.
spec fn Orbits.keeps(self, before: Orbits, i: Int) -> Bool {
  @count == before.count
    and @mode() == before.mode()
    and @groups.size == before.groups.size
    and min(i * lane_count, before.slot_count()) <= @slot_count() <= before.slot_count()
    and every at in 0..min(i * lane_count, @slot_count()) { identical(@slot(at), before.slot(at)) }
}

spec fn Orbits.all_outcomes(self, leavers: Leavers, round: Round) -> [Outcome] {
  @outcomes + leavers.outcomes(leavers.escapes.size) + round.outcomes()
}

// What has left the lanes had escaped by this count.
spec fn has_left_by(leavers: Leavers, round: Round, mode: Mode, count: Int) -> Bool {
  leavers.is_sound(leavers.escapes.size, mode, count) and all_escape_by(round.escapes, count)
}

// What a lane's stride does to its slot.
proof fn strides_keep_outcomes(
  slot: Slot,
  moved: Slot,
  sweep: Sweep,
  has_escaped: Bool,
  has_repeated: Bool,
) {
  spec z = slot.job.z
  spec c = slot.job.c
  spec stride = sweep.stride

  require arithmetic_holds(),
    slot.can_take(sweep),
    0 <= sweep.count,
    0 <= stride,
    sweep.count + stride <= largest_limit
  require has_escaped == not stays_in_circle(z, c, stride)
  require identical(moved, Slot {
    ..slot,
    job: Job { ..slot.job, z: if has_escaped { z } else { iterate(z, c, stride) } },
  })

  require not has_repeated or visits(slot.first_z, z, c, stride)

  claim moved.has_taken(sweep, has_escaped, has_repeated)

  fate.steps_keep_fates(z, c, sweep.count, stride)
  if not has_escaped {
    shortcuts.strides_are_exact(z, c, stride, sweep.mode.halves)
    fate.paths_grow(slot.first_z, z, c, sweep.count, stride)
    if has_repeated {
      shortcuts.repeating_orbits_stay(slot.first_z, z, c, sweep.count, stride)
    }
  }
}

// How many of these lanes would give this outcome, if they were reported as repeated.
spec fn repeated_outcomes(ids: [u32; lane_count], lanes: u64, outcome: Outcome) -> Int {
  opaque

  claim lanes != 0 or result == 0

  if outcome.fate is :stays { lanes_with_id(ids, lanes, outcome.id, lane_count) } else { 0 }
}

spec fn lanes_with_id(ids: [u32; lane_count], lanes: u64, id: u32, end: LaneCount) -> Int {
  claim lanes != 0 or result == 0

  if end == 0 { return 0 }
  lanes_with_id(ids, lanes, id, end - 1) + Int(has_bit(lanes, end - 1) and ids[end - 1] == id)
}

proof fn one_fewer_repeated(
  ids: [u32; lane_count],
  lanes: u64,
  new_ids: [u32; lane_count],
  rest: u64,
  lane: Lane,
) {
  require not has_bit(rest, lane)
  require every k in 0..lane_count {
    k == lane or (has_bit(rest, k) == has_bit(lanes, k) and new_ids[k] == ids[k])
  }

  claim every outcome: Outcome {
    repeated_outcomes(ids, lanes, outcome)
      == repeated_outcomes(new_ids, rest, outcome)
        + Int(has_bit(lanes, lane) and identical(outcome, Outcome { id: ids[lane], fate: :stays }))
  }
}
