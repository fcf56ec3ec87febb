// Finds the exact step at which each orbit escaped, a group at a time.
part of lanes

// Up to a group's worth of orbits that have escaped. The rest of each array means nothing.
pub data Escapes {
  size: LaneCount = 0,
  id: [u32; lane_count] = [0; lane_count],
  count: [Int; lane_count] = [0; lane_count],
  norm: [F64; lane_count] = [0.0; lane_count],  // The square of how far out the orbit landed.
}

// Orbits that are outside the circle already, or will be within `reach` steps.
type Leavers {
  z: Points = Points {},
  c: Points = Points {},
  escapes: Escapes = Escapes {},
  reach: Size = 0,
}

inline fn Leavers.set(edit self, lane: Lane, job: Job, count: Size) {
  claim @reach == old @reach and @escapes.size == old @escapes.size
  claim identical(@job(lane), job) and @escapes.count[lane] == count
  claim every k in 0..lane {
    identical(@job(k), (old self).job(k)) and @escapes.count[k] == (old @escapes).count[k]
  }

  claim identical(@outcomes(lane), (old self).outcomes(lane))
  claim identical(@outcomes(lane + 1), (old self).outcomes(lane) + [job.outcome(count)])

  @z.set(lane, job.z)
  @c.set(lane, job.c)
  @escapes.id[lane] = job.id
  @escapes.count[lane] = count
}

spec fn Leavers.job(self, lane: Lane) -> Job {
  Job { id: @escapes.id[lane], z: @z.get(lane), c: @c.get(lane) }
}

spec fn Leavers.fate_at(self, lane: Lane) -> Fate {
  fate_of(@z.get(lane), @c.get(lane), @escapes.count[lane])
}

spec fn Leavers.can_search(self, lane: Lane, halves: Bool) -> Bool {
  arithmetic_holds()
    and 0 <= @escapes.count[lane] <= largest_limit
    and (@reach <= 1 or can_stride(@z.get(lane), @c.get(lane), @reach, halves))
}

// Every escape within reach has been found, and every one that was found is the plain loop's.
spec fn Escapes.are_those_of(self, leavers: Leavers, halves: Bool) -> Bool {
  @size == leavers.escapes.size and @id == leavers.escapes.id and every lane in 0..lane_count {
    (fate, count) = (leavers.fate_at(lane), leavers.escapes.count[lane])
    if leavers.can_search(lane, halves) {
      if @norm[lane] <= escape_norm {
        not fate.escapes_by(count + leavers.reach)
      } else {
        identical(fate, :escapes(@count[lane], @norm[lane]))
          and @count[lane] <= count + max(leavers.reach, 1)
      }
    }
  }
}

// Takes each orbit to its last point inside the circle, and then one step more.
inline fn Leavers.find_escapes(edit self, halves: Bool) {
  claim @escapes.are_those_of(old self, halves)

  var steps_left = @reach
  while steps_left > 1 {
    invariant 0 <= steps_left <= @reach and @reach == old @reach and (steps_left > 0 or @reach == 0)
    invariant every lane in 0..lane_count { @is_closing_in(old self, lane, steps_left, halves) }

    steps = steps_left / 2
    spec before = self
    steps_left -= steps
    @try_steps(steps, halves)
    prove every lane in 0..lane_count { @is_closing_in(old self, lane, steps_left, halves) } by {
      if (old self).can_search(lane, halves) {
        (z, c) = (before.z.get(lane), before.c.get(lane))
        fate.steps_keep_fates(z, c, before.escapes.count[lane], steps)
        shortcuts.strides_are_exact(z, c, steps, halves)
      }
    }
  }

  @take_last_step()
}

// The binary search's invariant: an escape that was within reach is within the steps that are left.
spec fn Leavers.is_closing_in(
  self,
  first: Leavers,
  lane: Lane,
  steps_left: Int,
  halves: Bool,
) -> Bool {
  (count, end) = (@escapes.count[lane], first.escapes.count[lane] + first.reach)
  if first.can_search(lane, halves) {
    identical(@fate_at(lane), first.fate_at(lane))
      and 0 <= count <= end - steps_left
      and (steps_left <= 1 or can_stride(@z.get(lane), @c.get(lane), steps_left, halves))
      and (@fate_at(lane).escapes_by(count + steps_left) or not @fate_at(lane).escapes_by(end))
  }
}

// Each lane takes the steps, unless they'd leave it outside the circle.
inline fn Leavers.try_steps(edit self, steps: Size, halves: Bool) {
  claim identical(self, Leavers {
    ..old self,
    z: @z,
    escapes: Escapes { ..old @escapes, count: @escapes.count },
  })

  claim every lane in 0..lane_count {
    (from, count) = ((old @z).get(lane), (old @escapes).count[lane])
    to = after_stride(from, @c.get(lane), steps, halves)
    identical(@z.get(lane), if to.is_in_circle() { to } else { from })
      and @escapes.count[lane] == if to.is_in_circle() { count +% steps } else { count }
  }

  var z = Rows.of(@z)
  z.take_steps(@c, steps, halves)
  for row in 0..row_count {
    for k in 0..row_size {
      // A count can't wrap, since it stops at the limit. A guard would cost more than the sum.
      edit count = @escapes.count[row * row_size + k]
      count = if z.get(row, k).is_in_circle() { count +% steps } else { count }
    }
  }

  @z.move_if_in_circle(z)
}

inline fn Leavers.take_last_step(edit self) {
  claim @escapes.size == old @escapes.size and @escapes.id == old @escapes.id
  claim every lane in 0..lane_count {
    z = (old @z).get(lane)
    last = if z.is_in_circle() { step(z, (old @c).get(lane)) } else { z }
    identical(@escapes.norm[lane], last.norm())
      and @escapes.count[lane] == (old @escapes).count[lane] +% Int(z.is_in_circle())
  }

  for lane in 0..lane_count {
    z = @z.get(lane)
    @escapes.norm[lane] = if z.is_in_circle() { step(z, @c.get(lane)).norm() } else { z.norm() }
    @escapes.count[lane] = @escapes.count[lane] +% Int(z.is_in_circle())
  }
}

simd fn find_escapes(edit leavers: Leavers, halves: Bool) {
  claim leavers.escapes.are_those_of(old leavers, halves)

  if halves { leavers.find_escapes(true) } else { leavers.find_escapes(false) }
}

fn Leavers.pass_on(edit self, halves: Bool, count: ProofOnly<Int>, edit round: Round) {
  proved require @is_sound(@escapes.size, Mode { halves, may_return: @reach <= 1 }, count)
  claim @escapes.size == 0 and @reach == 0 and round.repeated == old round.repeated
  claim same_outcomes(
    round.outcomes(),
    (old round).outcomes() + (old self).outcomes(old @escapes.size),
  )
  claim if all_escape_by(old round.escapes, count) { all_escape_by(round.escapes, count) }

  find_escapes(edit self, halves)
  prove if arithmetic_holds() {
    identical(@escapes.outcomes(), (old self).outcomes(@escapes.size))
  }

  round.escapes.push(@escapes)
  (@escapes.size, @reach) = (0, 0)
}
