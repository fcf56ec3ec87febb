// Takes every group through one stride, and refills the lanes that finish.
part of lanes

// A group is retired while the next one's steps are still under way.
simd fn Orbits.sweep(edit self, stride: Size, edit leavers: Leavers, edit round: Round) {
  proved require @is_packed() and @can_take(stride, @size) and @allows(stride)
  proved require has_left_by(leavers, round, @mode(), @count)
  claim @is_packed()
    and @are_open()
    and @count == old @count + stride
    and @mode() == (old self).mode()
  claim has_left_by(leavers, round, @mode(), @count)
  claim same_outcomes(
    @all_outcomes(leavers, round),
    (old self).all_outcomes(old leavers, old round),
  )

  var finished = Finished { escaped: 0, repeated: 0 }
  for i in reverse 0..@groups.size {
    invariant @has_room() and @keeps(old self, 0) and @size >= min(i * lane_count + 1, old @size)
    invariant @can_take(stride, i * lane_count)
    invariant @group_has_taken(stride, i, finished) and @are_retired(stride, i + 1)
    invariant has_left_by(leavers, round, @mode(), @count + stride)
    invariant same_outcomes(
      @all_outcomes(leavers, round),
      (old self).all_outcomes(old leavers, old round),
    )

    next = @stride_group(i, stride)
    @retire(i + 1, finished, stride, edit leavers, edit round)
    finished = next
  }

  @retire(0, finished, stride, edit leavers, edit round)
  @end_sweep(stride)
}

inline fn Orbits.stride_group(edit self, i: Size, stride: Size) -> Finished {
  proved require @has_room()
    and i < @groups.size
    and @allows(stride)
    and @can_take(stride, (i + 1) * lane_count)
  claim identical(self, Orbits { ..old self, groups: @groups }) and @groups.size == old @groups.size
  claim every at in 0..@slot_count() {
    at / lane_count == i or identical(@slot(at), (old self).slot(at))
  }

  claim @group_has_taken(stride, i, result)

  @groups[i].prefetch_ids()
  finished = take_stride(edit @groups[i], @size - i * lane_count, stride, @halves)
  prove every at in i * lane_count..min((i + 1) * lane_count, @slot_count()) {
    @slot(at).has_taken(
      @next_sweep(stride),
      has_bit(finished.escaped, at - i * lane_count),
      has_bit(finished.repeated, at - i * lane_count),
    )
  } by {
    lane = at - i * lane_count
    unfold (old self).slot(at).can_take(@next_sweep(stride))
    if arithmetic_holds() {
      strides_keep_outcomes(
        (old self).slot(at),
        @slot(at),
        @next_sweep(stride),
        has_bit(finished.escaped, lane),
        has_bit(finished.repeated, lane),
      )
    }
  }

  finished
}

fn Orbits.end_sweep(edit self, stride: Size) {
  proved require @has_room() and @are_retired(stride, 0)
  claim @is_packed()
    and @are_open()
    and @count == old @count + stride
    and @mode() == (old self).mode()
  claim identical(@outcomes, old @outcomes)

  @groups.truncate(@size.ceil_div(lane_count))
  @count += stride
}

// Refills a group's finished lanes. The groups after it have to have been retired already, so that
// a lane only takes an orbit that's open and has had its stride.
inline fn Orbits.retire(
  edit self,
  i: Size,
  finished: Finished,
  stride: Size,
  edit leavers: Leavers,
  edit round: Round,
) {
  proved require @has_room() and @allows(stride)
  proved require @group_has_taken(stride, i, finished) and @are_retired(stride, i + 1)
  proved require has_left_by(leavers, round, @mode(), @count + stride)
  claim @has_room() and @keeps(old self, i) and @are_retired(stride, i)
  claim has_left_by(leavers, round, @mode(), @count + stride)
  claim same_outcomes(
    @all_outcomes(leavers, round),
    (old self).all_outcomes(old leavers, old round),
  )

  if finished.escaped | finished.repeated == 0 { return }
  used = (u64(1) << min(@size - i * lane_count, lane_count)) - 1
  var lanes = (finished.escaped | finished.repeated) & used
  if lanes == 0 { return }
  round.add_repeated(@groups[i].id, lanes & ~finished.escaped)

  // Within a run, the new orbits all come from one group, and the leavers have room. Until its lane
  // is refilled, an orbit that has repeated is in the round too, so the invariants count it twice.
  count = @count
  while lanes != 0 {
    invariant @has_room()
      and @keeps(old self, i)
      and @is_retiring(stride, i, lanes, finished.escaped)
    invariant has_left_by(leavers, round, @mode(), count + stride)
    invariant not arithmetic_holds() or every outcome: Outcome {
      @all_outcomes(leavers, round).count_of(outcome)
        == (old self).all_outcomes(old leavers, old round).count_of(outcome)
          + repeated_outcomes(@groups[i].id, lanes & ~finished.escaped, outcome)
    }

    last = (@size - 1) / lane_count
    var from = @size - last * lane_count, to: Int = leavers.escapes.size
    run = min(lanes.count_ones(), min(from, lane_count - to))
    leavers.reach = max(leavers.reach, stride)
    for _taken in 0..run {
      invariant 0 <= to <= lane_count and 0 <= from <= lane_count
      invariant @outcomes.size == @size - _taken and @outcomes.size == last * lane_count + from
      invariant @size <= @groups.size * lane_count
      invariant @keeps(old self, i) and @is_retiring(stride, i, lanes, finished.escaped)
      invariant leavers.is_sound(to, @mode(), count + stride) and leavers.reach >= stride
      invariant not arithmetic_holds() or every outcome: Outcome {
        @outcomes.count_of(outcome)
            + leavers.outcomes(to).count_of(outcome)
            + round.outcomes().count_of(outcome)
          == (old self).all_outcomes(old leavers, old round).count_of(outcome)
            + repeated_outcomes(@groups[i].id, lanes & ~finished.escaped, outcome)
      }

      spec (before, lanes_before, left_before) = (self, lanes, leavers.outcomes(to))
      lane = take_highest_lane(edit lanes)
      spec (slot, has_escaped) = (@slot(i * lane_count + lane), has_bit(finished.escaped, lane))
      prove slot.has_taken(@next_sweep(stride), has_escaped, not has_escaped)
      proof unfold slot.has_taken(@next_sweep(stride), has_escaped, not has_escaped)

      leavers.set(to, @groups[i].job(lane), count)
      to += Int((finished.escaped >> lane) & 1)
      prove not arithmetic_holds()
        or if has_escaped {
          identical(leavers.outcomes(to), left_before + [slot.outcome])
        } else {
          identical(leavers.outcomes(to), left_before)
            and identical(slot.outcome, Outcome { id: @groups[i].id[lane], fate: :stays })
        }

      from -= 1
      @refill(i, lane, last, from)
      prove has_bit(lanes_before & ~finished.escaped, lane) == not has_escaped
      proof one_fewer_repeated(
        before.groups[i].id,
        lanes_before & ~finished.escaped,
        @groups[i].id,
        lanes & ~finished.escaped,
        lane,
      )
    }

    @size -= run
    leavers.escapes.size = to
    if to == lane_count {
      leavers.pass_on(@halves, proof_only(count + stride), edit round)
    }
  }
}

inline fn take_highest_lane(edit lanes: u64) -> Lane {
  claim has_bit(old lanes, result)
  claim every k in 0..64 { has_bit(lanes, k) == (k != result and has_bit(old lanes, k)) }
  claim every k in result..64 { not has_bit(lanes, k) }

  lane = Lane(63 - lanes.leading_zeros())
  lanes ^= u64(1) << lane
  lane
}

// Gives a lane the last orbit, which is at `from` in group `last`.
inline fn Orbits.refill(edit self, i: Size, lane: Lane, last: Size, from: Lane) {
  spec at = i * lane_count + lane
  spec end = last * lane_count + from
  proved require at <= end and @outcomes.size == end + 1 and last < @groups.size
  claim identical(self, Orbits { ..old self, groups: @groups, outcomes: @outcomes })
  claim @groups.size == old @groups.size and @outcomes.size == end
  claim every k in 0..end {
    identical(@slot(k), (old self).slot(if k == at { end } else { k }))
  }

  claim every k in 0..lane_count { k == lane or @groups[i].id[k] == (old @groups)[i].id[k] }
  claim every outcome: Outcome {
    @outcomes.count_of(outcome) + Int(identical((old @outcomes)[at], outcome))
      == (old @outcomes).count_of(outcome)
  }

  @groups[i].set(lane, @groups[last].job(from), @groups[last].first_z.get(from))
  @outcomes = proof_only(@outcomes.with_item_at(at, @outcomes[end])[..end])
}

inline fn Round.add_repeated(edit self, ids: [u32; lane_count], lanes: u64) {
  claim identical(@escapes, old @escapes)
  claim every outcome: Outcome {
    @outcomes().count_of(outcome)
      == (old self).outcomes().count_of(outcome) + repeated_outcomes(ids, lanes, outcome)
  }

  var rest = lanes
  while rest != 0 {
    invariant every outcome: Outcome {
      @outcomes().count_of(outcome) + repeated_outcomes(ids, rest, outcome)
        == (old self).outcomes().count_of(outcome) + repeated_outcomes(ids, lanes, outcome)
    }

    lane = Lane(masks.first_set_bit(rest))
    @repeated.push(ids[lane])
    proof one_fewer_repeated(ids, rest, ids, masks.clear_first_set_bit(rest), lane)
    rest = masks.clear_first_set_bit(rest)
  }
}
