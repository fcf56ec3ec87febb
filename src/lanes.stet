// Advances many orbits side by side, to exactly where the plain loop would take each of them.
//
// The orbits are packed into groups of lanes, and all have the same count. Testing for an escape
// costs as much as a step, so a sweep takes each group through a stride of steps between tests. A
// lane that finishes takes the last orbit that's waiting, so the groups stay full. An orbit that
// escaped has its stride taken back, and a binary search then finds the step.
//
// That relies on an escaped orbit never coming back, which holds when c is inside the circle, since
// |z² + c| >= |z|² - 256 > |z|, and an overflow stays infinite or NaN. It also holds for any orbit
// that starts at 0. shortcuts.stet has the argument for one orbit, and ledger.stet for all of them.
part group, leavers, ledger, start, sweep

import masks
import ./fate { Fate, fate_of, iterate, leads_to, stays_in_circle, visits }
import ./orbit { Fractal, Orbit, Point, escape_norm, largest_limit, step, zero }
import ./shortcuts {
  after_pairs, after_stride, arithmetic_holds, can_halve, can_stride, cannot_return, comes_to,
  pair_of_steps,
}

const longest_stride = 1024

// The orbits that finished on the way to a limit.
pub data Round {
  escapes: List<Escapes> = [],
  repeated: List<u32> = [],  // These are exactly where they were before, so they never escape.
}

pub fn Round.add_escape(edit self, id: u32, count: Int, norm: F64) {
  claim identical(
    outcomes_of(@escapes),
    outcomes_of(old @escapes) + [Outcome { id, fate: :escapes(count, norm) }],
  )
  claim @repeated == old @repeated

  if (@escapes.last()?.size else lane_count) == lane_count { @escapes.push(Escapes {}) }
  edit last = @escapes[@escapes.size - 1]
  (last.id[last.size], last.count[last.size], last.norm[last.size]) = (id, count, norm)
  last.size += 1
}

// An orbit that hasn't finished, with the number that its owner knows it by.
pub data Job { id: u32, z: Point, c: Point }

pub type Orbits {
  pub readonly count: Size = 0,  // The steps that each has taken.
  pub readonly size: Size = 0,
  groups: List<Group> = [],
  halves: Bool = true,       // Each of them `can_halve`.
  may_return: Bool = false,  // One of them might escape and come back.

  // The outcome that each orbit came in with.
  pub readonly outcomes: ProofOnly<List<Outcome>> = proof_only([]),
}

pub fn Orbits.new(count: Size) -> Orbits { Orbits { count } }

pub inline fn Orbits.get(self, at: Size) -> Job {
  require at < @size

  @groups[at / lane_count].job(at % lane_count)
}

pub fn Orbits.constants(self) -> List<Point> { List.filled_by(@size, at => @get(at).c) }

// The last orbit takes this one's place.
pub inline fn Orbits.swap_remove(edit self, at: Size) {
  proved require @is_sound() and at < @size
  claim @is_sound() and @count == old @count and @size == old @size - 1
  claim identical(@outcomes, (old @outcomes).with_item_at(at, (old @outcomes)[@size])[..@size])

  last = @size - 1
  @refill(at / lane_count, at % lane_count, last / lane_count, last % lane_count)
  @size -= 1
  if @size % lane_count == 0 { @groups.pop() }
}

pub fn Orbits.push(edit self, job: Job) {
  proved require @is_sound()
  claim @is_sound() and @count == old @count and @size == old @size + 1
  claim identical(@outcomes, old @outcomes + [job.outcome(@count)])

  lane = @size % lane_count
  if lane == 0 { @groups.push(Group {}) }
  edit group = @groups[@size / lane_count]
  group.z.set(lane, job.z)
  group.c.set(lane, job.c)
  group.id[lane] = job.id
  @size += 1
  @outcomes = proof_only(@outcomes + [job.outcome(@count)])
  @halves = @halves and can_halve(job.z, job.c)
  @may_return = @may_return or not job.c.is_in_circle()
}

pub fn Orbits.renumber(edit self, new_id: fn(u32) -> u32) {
  proved require @is_sound()
  claim @is_sound() and @count == old @count and @size == old @size
  claim every at, outcome in old @outcomes {
    if arithmetic_holds() {
      identical(@outcomes[at], Outcome { ..outcome, id: new_id(outcome.id) })
    }
  }

  before = replace(edit self, Orbits(@count))
  for at in 0..before.size {
    invariant @is_sound() and @count == before.count and @size == at
    invariant every k in 0..at {
      outcome = before.outcomes[k]
      if arithmetic_holds() {
        identical(@outcomes[k], Outcome { ..outcome, id: new_id(outcome.id) })
      }
    }

    job = before.get(at)
    @push(Job { ..job, id: new_id(job.id) })
  }
}

// Advances each orbit until it escapes, reaches the limit or is found to have repeated itself.
pub fn Orbits.advance(edit self, limit: Size) -> Round {
  require limit >= @count
  proved require @is_sound()
  claim @has_run(old @outcomes, result, limit)

  var round = Round {}, leavers = Leavers {}
  round.escapes.reserve_exact(@groups.size)
  @begin_round()

  // An orbit may start outside the circle, which the first stride usually shows.
  if @may_return or limit == @count { @sweep(0, edit leavers, edit round) }
  @end_round(limit, edit leavers, edit round)
  round
}

fn Orbits.begin_round(edit self) {
  proved require @is_sound()
  claim @is_packed()
    and @are_under_way()
    and identical(self, Orbits { ..old self, groups: @groups })

  for i, edit group in @groups {
    invariant every at in 0..min(i * lane_count, @slot_count()) {
      slot = (old self).slot(at)
      identical(@slot(at), Slot { ..slot, first_z: slot.job.z })
    }

    group.begin_round(min(@size - i * lane_count, lane_count))
  }
}

fn Orbits.end_round(edit self, limit: Size, edit leavers: Leavers, edit round: Round) {
  proved require @is_packed() and @count <= limit and has_left_by(leavers, round, @mode(), @count)
  proved require @are_open() or (@count < limit and not @may_return and @are_under_way())
  claim @has_run((old self).all_outcomes(old leavers, old round), round, limit)

  var stride: Size = lap
  while @count < limit and @size > 0 {
    invariant @is_packed() and @count <= limit and has_left_by(leavers, round, @mode(), @count)
    invariant @are_open() or (@count < limit and not @may_return and @are_under_way())
    invariant same_outcomes(
      @all_outcomes(leavers, round),
      (old self).all_outcomes(old leavers, old round),
    )

    stride = min(if @may_return { 1 } else { stride }, limit - @count)
    size_before = @size
    @sweep(stride, edit leavers, edit round)
    stride = next_stride(stride, @count, size_before, size_before - @size)
  }

  if leavers.escapes.size > 0 { leavers.pass_on(@halves, proof_only(limit), edit round) }
  @count = limit
}

// A longer stride has fewer tests, but wastes more steps at each escape. The best is a little above
// the square root of the steps that an orbit has left, which is guessed from the last sweep.
fn next_stride(stride: Size, count: Size, size: Size, finished: Size) -> Size {
  steps_left = min(stride * size / (finished + 1), 2 * count)
  var next: Size = lap
  while next < longest_stride and next <= stride and next * next <= 2 * steps_left { next *= 2 }

  next
}
