// What the proofs say of a batch: that it finds just the plain loop's escapes, however it has run.
part of batch

// Every escape that the batch has found, whether or not it has been passed on yet.
pub spec fn Batch.found(self) -> [Outcome] { @passed_on + outcomes_of(@escapes) }

// The batch has found each escape that the plain loop gives under its limit, once, and nothing
// else. The only exception is a point that was parked.
pub spec fn Batch.has_found_just_the_escapes(self) -> Bool {
  not arithmetic_holds() or every outcome: Outcome {
    if outcome.fate.escapes_by(@limit) {
      @found().count_of(outcome) + @set_aside.count_of(outcome) == @points.count_of(outcome)
    } else {
      @found().count_of(outcome) == 0
    }
  }
}

// The escapes that are still to come are those of the open orbits, which are all at the limit.
spec fn Batch.can_carry_on(self) -> Bool {
  @open.count == @limit
    and none_escape_by(@open.outcomes, @limit)
    and (not arithmetic_holds() or every outcome: Outcome {
      outcome.fate is :stays
        or outcome.fate.escapes_by(@limit)
        or @open.outcomes.count_of(outcome) + @set_aside.count_of(outcome)
          == @points.count_of(outcome)
    })
}

// This holds between rounds.
pub spec fn Batch.is_exact(self) -> Bool { @has_found_just_the_escapes() and @can_carry_on() }

// It's the same batch, later on.
pub spec fn Batch.continues(self, before: Batch) -> Bool {
  @is_exact()
    and identical(@points, before.points)
    and identical(@rules, before.rules)
    and @limit >= before.limit
}

// That a parked point never escapes is only tested, so the rules below take it as given.
spec fn Batch.has_parked_safely(self) -> Bool {
  every outcome: Outcome { outcome.fate is :stays or @set_aside.count_of(outcome) == 0 }
}

// Two batches of the same points that have the same limit have found the same escapes, however
// often each was resumed, and in whatever company.
pub proof fn resuming_equals_starting_over(resumed: Batch, fresh: Batch) {
  require arithmetic_holds(), resumed.is_exact(), fresh.is_exact()
  require resumed.has_parked_safely(), fresh.has_parked_safely()
  require identical(resumed.points, fresh.points), resumed.limit == fresh.limit
  claim is_permutation(resumed.found(), fresh.found())
}

// A finished batch has found each escape that the highest limit allows, once, and nothing else.
pub proof fn no_escape_is_missed(batch: Batch, outcome: Outcome) {
  require arithmetic_holds(), batch.is_exact(), batch.is_done(), batch.has_parked_safely()
  claim batch.found().count_of(outcome)
    == if outcome.fate.escapes_by(batch.rules.max_limit) {
      batch.points.count_of(outcome)
    } else {
      0
    }
}

// Two finished batches of the same points have the same escapes, whatever limits they began with.
pub proof fn the_first_limit_changes_nothing(one: Batch, other: Batch) {
  require arithmetic_holds(), one.is_exact(), other.is_exact(), one.is_done(), other.is_done()
  require one.has_parked_safely(), other.has_parked_safely()
  require identical(one.points, other.points), one.rules.max_limit == other.rules.max_limit
  claim is_permutation(one.found(), other.found())
}

pub proof fn only_the_highest_limit_leaves_a_batch_unsettled(batch: Batch) {
  require batch.is_done(), not batch.is_settled()
  claim batch.limit == batch.rules.max_limit
}

// A round has just the escapes that come by its limit, and the later ones are still open.
proof fn rounds_split_outcomes(open: Orbits, round: Round, outcomes: [Outcome], limit: Int) {
  require open.has_run(outcomes, round, limit)
  claim not arithmetic_holds() or every outcome: Outcome {
    (escaped, total) = (outcomes_of(round.escapes).count_of(outcome), outcomes.count_of(outcome))
    if outcome.fate.escapes_by(limit) {
      escaped == total
    } else {
      escaped == 0 and (outcome.fate is :stays or open.outcomes.count_of(outcome) == total)
    }
  }
}

proof fn none_are_counted(outcomes: [Outcome], limit: Int) {
  require arithmetic_holds(), none_escape_by(outcomes, limit)
  claim every outcome: Outcome {
    not outcome.fate.escapes_by(limit) or outcomes.count_of(outcome) == 0
  }
}
