// Lets the last few orbits of many batches run in the same lanes.
part of batch

// From this limit on, a batch shares its lanes with others if its rounds are long enough to repay
// moving its orbits, and they're too few to fill nearly all of its own lanes.
const long_round = 4096
const steps_to_repay_moving = 32
const few_orbits = 12 * lane_count

// Orbits that share lanes are cut into parts, for idle cores to take. Each part leaves a few lanes
// empty, so it has at least this many orbits. The upper limit only saves memory.
const fewest_parts = 4
const smallest_part = 2 * lane_count
const largest_part = 32 * lane_count

// A few orbits would leave most lanes empty through a long round.
fn Batch.needs_company(self) -> Bool {
  @limit >= long_round and 0 < @open.size < min(few_orbits, @limit / steps_to_repay_moving)
}

// Doubles the limits until each batch is done. Those with the same limit share their lanes.
pub fn settle_together(edit batches: [Batch]) {
  proved require every batch in batches { batch.is_exact() }
  claim every batch in batches { batch.is_done() }
  claim every i in 0..batches.size { batches[i].follows((old batches)[i]) }

  while batches.filter_map(batch => batch.running_limit()).min() is some(limit) {
    batches.parallel_each((_, edit batch) => {
      if batch.running_limit() == limit { batch.prepare_round() }
    })

    bounds = part_bounds(batches.map(batch => batch.orbits_running_at(limit)))
    parallel.parts(edit batches, bounds, (_, edit part) => share_round(edit part, limit))
  }
}

// A batch that's done is left alone, and no limit falls.
spec fn Batch.follows(self, before: Batch) -> Bool {
  @continues(before) and (not before.is_done() or identical(self, before))
}

fn Batch.running_limit(self) -> Limit? {
  if @is_done() { none } else { @limit }
}

fn Batch.orbits_running_at(self, limit: Limit) -> Size {
  if @running_limit() == limit { @open.size } else { 0 }
}

// Returns where to cut a list of batches that have these numbers of orbits.
fn part_bounds(sizes: [Size]) -> List<Int> {
  part_size = (sizes.sum(size => Int(size)) / fewest_parts).clamp(smallest_part, largest_part)
  var bounds: List<Int> = [0], filled = 0
  for i, size in sizes {
    if filled >= part_size and size > 0 {
      bounds.push(i)
      filled = 0
    }

    filled += size
  }

  bounds + [sizes.size]
}

// Where an orbit in shared lanes came from.
data Origin { batch: Size, id: u32 }

// An outcome as its own batch knows it.
spec data Owned { batch: Int, outcome: Outcome }

spec fn owned(outcomes: [Outcome], origins: [Origin]) -> [Owned] {
  outcomes.map(outcome => with_owner(outcome, origins))
}

spec fn with_owner(outcome: Outcome, origins: [Origin]) -> Owned {
  origin = origins.get(outcome.id) else return Owned { batch: -1, outcome }
  Owned { batch: origin.batch, outcome: Outcome { ..outcome, id: origin.id } }
}

// These are just the shared outcomes that belong to that batch, under their own ids.
spec fn is_share(outcomes: [Outcome], batch: Int, shared: [Owned]) -> Bool {
  not arithmetic_holds() or every outcome: Outcome {
    outcomes.count_of(outcome) == shared.count_of(Owned { batch, outcome })
  }
}

fn share_round(edit batches: [Batch], limit: Limit) {
  proved require every batch in batches { batch.is_exact() }
  claim every i in 0..batches.size { batches[i].follows((old batches)[i]) }

  first = batches.find_where(batch => batch.running_limit() == limit) else return
  next_limit = batches[first].rules.limit_after(limit)
  var origins = List<Origin>()
  var orbits = gather(batches, limit, edit origins)
  spec gathered = orbits
  round = orbits.advance(next_limit)
  var opens = deal_orbits(orbits, origins, batches.size)
  var rounds = deal_round(round, origins, batches.size, proof_only(next_limit))
  proof owners_keep_outcomes(orbits.outcomes, round.outcomes(), gathered.outcomes, origins)
  for i, edit batch in batches {
    // To each batch that's still to come, the shared round looks like one that it had alone.
    invariant opens.size == batches.size and rounds.size == batches.size
    invariant every k in i..batches.size {
      identical(batches[k], (old batches)[k])
        and (batches[k].running_limit() != limit
          or opens[k].has_run(batches[k].open.outcomes, rounds[k], next_limit))
    }

    if batch.running_limit() != limit { continue }
    before: ProofOnly<Batch> = proof_only(batch)
    swap(edit batch.open, edit opens[i])
    batch.end_round(next_limit, replace(edit rounds[i], Round {}), before)
  }
}

proof fn owners_keep_outcomes(
  open: [Outcome],
  finished: [Outcome],
  before: [Outcome],
  origins: [Origin],
) {
  require same_outcomes(open + finished, before)
  claim not arithmetic_holds() or every x: Owned {
    owned(open, origins).count_of(x) + owned(finished, origins).count_of(x)
      == owned(before, origins).count_of(x)
  }

  permutation_map(open + finished, before, outcome => with_owner(outcome, origins))
}

// Puts the orbits of the batches that are running at this limit in one set of lanes.
fn gather(batches: [Batch], limit: Limit, edit origins: List<Origin>) -> Orbits {
  proved require every batch in batches { batch.is_exact() }
  claim result.is_sound() and result.count == limit
  claim every i, batch in batches {
    batch.running_limit() != limit
      or is_share(batch.open.outcomes, i, owned(result.outcomes, origins))
  }

  var orbits = Orbits(limit)
  for i, batch in batches {
    invariant orbits.is_sound() and orbits.count == limit
    invariant every outcome in orbits.outcomes { outcome.id < origins.size }
    invariant not arithmetic_holds() or every x in owned(orbits.outcomes, origins) { x.batch < i }
    invariant every k in 0..i {
      batches[k].running_limit() != limit
        or is_share(batches[k].open.outcomes, k, owned(orbits.outcomes, origins))
    }

    if batch.running_limit() == limit { join(batch.open, i, edit orbits, edit origins) }
  }

  orbits
}

fn join(open: Orbits, batch: Size, edit orbits: Orbits, edit origins: List<Origin>) {
  proved require open.is_sound() and orbits.is_sound() and orbits.count == open.count
  proved require every outcome in orbits.outcomes { outcome.id < origins.size }
  claim orbits.is_sound() and orbits.count == open.count
  claim every outcome in orbits.outcomes { outcome.id < origins.size }
  claim not arithmetic_holds()
    or identical(
      owned(orbits.outcomes, origins),
      owned(old orbits.outcomes, old origins)
        + open.outcomes.map(outcome => Owned { batch, outcome }),
    )

  for at in 0..open.size {
    invariant not arithmetic_holds()
      or identical(
        owned(orbits.outcomes, origins),
        owned(old orbits.outcomes, old origins)
          + open.outcomes[..at].map(outcome => Owned { batch, outcome }),
      )

    job = open.get(at)
    orbits.push(Job { ..job, id: u32(origins.size) })
    origins.push(Origin { batch, id: job.id })
  }
}

// Returns each batch's orbits that are still open.
fn deal_orbits(orbits: Orbits, origins: [Origin], batch_count: Size) -> List<Orbits> {
  proved require orbits.is_sound() and none_escape_by(orbits.outcomes, orbits.count)
  claim result.size == batch_count
  claim every i, open in result {
    open.is_sound()
      and open.count == orbits.count
      and none_escape_by(open.outcomes, orbits.count)
      and is_share(open.outcomes, i, owned(orbits.outcomes, origins))
  }

  var opens = List.filled(batch_count, Orbits(orbits.count))
  for at in 0..orbits.size {
    invariant every open in opens {
      open.is_sound() and open.count == orbits.count and none_escape_by(open.outcomes, orbits.count)
    }

    invariant every i, open in opens {
      is_share(open.outcomes, i, owned(orbits.outcomes, origins)[..at])
    }

    job = orbits.get(at)
    origin = origins[job.id]
    opens[origin.batch].push(Job { ..job, id: origin.id })
  }

  opens
}

// Returns each batch's part of a round.
fn deal_round(
  round: Round,
  origins: [Origin],
  batch_count: Size,
  limit: ProofOnly<Int>,
) -> List<Round> {
  proved require all_escape_by(round.escapes, limit)
  claim result.size == batch_count and are_shares(result, owned(round.outcomes(), origins), limit)

  var rounds = List.filled(batch_count, Round {})
  for n, found in round.escapes {
    invariant rounds.size == batch_count
    invariant are_shares(rounds, owned(outcomes_of(round.escapes[..n]), origins), limit)

    spec dealt = owned(outcomes_of(round.escapes[..n]), origins)
    for k in 0..found.size {
      invariant rounds.size == batch_count
      invariant are_shares(rounds, dealt + owned(found.outcomes(), origins)[..k], limit)

      origin = origins[found.id[k]]
      rounds[origin.batch].add_escape(origin.id, found.count[k], found.norm[k])
    }
  }

  spec dealt = owned(outcomes_of(round.escapes), origins)
  spec repeated = owned(round.repeated.map(id => Outcome { id, fate: :stays }), origins)
  for n, id in round.repeated {
    invariant rounds.size == batch_count and are_shares(rounds, dealt + repeated[..n], limit)

    rounds[origins[id].batch].repeated.push(origins[id].id)
  }

  rounds
}

spec fn are_shares(rounds: [Round], shared: [Owned], limit: Int) -> Bool {
  every i, round in rounds {
    all_escape_by(round.escapes, limit) and is_share(round.outcomes(), i, shared)
  }
}
