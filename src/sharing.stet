// Lets the last few orbits of many batches run in the same lanes.
part of batch

// From this limit on, a batch shares its lanes with others if its rounds are long enough to repay
// moving its orbits, and they're too few to fill nearly all of its own lanes.
const long_round = 4096
const steps_to_repay_moving = 32
const few_orbits = 12 * lane_count

// Orbits that share lanes are cut into parts, for idle cores to take. Each part leaves a few lanes
// empty, so it has at least this many orbits. The upper limit only saves memory.
const fewest_parts = 4
const smallest_part = 2 * lane_count
const largest_part = 32 * lane_count

// A few orbits would leave most lanes empty through a long round.
fn Batch.needs_company(self) -> Bool {
  @limit >= long_round and 0 < @open.size < min(few_orbits, @limit / steps_to_repay_moving)
}

// Doubles the limits until each batch is done. Those with the same limit share their lanes.
pub fn settle_together(edit batches: [Batch]) {
  claim every batch in batches { batch.is_done() }
  claim every i in 0..batches.size { batches[i].follows((old batches)[i]) }

  while batches.filter_map(batch => batch.running_limit()).min() is some(limit) {
    batches.parallel_each((_, edit batch) => {
      if batch.running_limit() == limit { batch.prepare_round() }
    })

    bounds = part_bounds(batches.map(batch => batch.orbits_running_at(limit)))
    parallel.parts(edit batches, bounds, (_, edit part) => share_round(edit part, limit))
  }
}

// A batch that's done is left alone, and no limit falls.
spec fn Batch.follows(self, before: Batch) -> Bool {
  identical(@rules, before.rules)
    and @limit >= before.limit
    and (not before.is_done() or identical(self, before))
}

fn Batch.running_limit(self) -> Limit? {
  if @is_done() { none } else { @limit }
}

fn Batch.orbits_running_at(self, limit: Limit) -> Size {
  if @running_limit() == limit { @open.size } else { 0 }
}

// Returns where to cut a list of batches that have these numbers of orbits.
fn part_bounds(sizes: [Size]) -> List<Int> {
  part_size = (sizes.sum(size => Int(size)) / fewest_parts).clamp(smallest_part, largest_part)
  var bounds: List<Int> = [0], filled = 0
  for i, size in sizes {
    if filled >= part_size and size > 0 {
      bounds.push(i)
      filled = 0
    }

    filled += size
  }

  bounds + [sizes.size]
}

// Where an orbit in shared lanes came from.
data Origin { batch: Size, id: u32 }

fn share_round(edit batches: [Batch], limit: Limit) {
  claim every i in 0..batches.size { batches[i].follows((old batches)[i]) }

  members = List.filled_by(batches.size, i => i).filter(i => batches[i].running_limit() == limit)
  next_limit = batches[members.first() else return].rules.limit_after(limit)

  var orbits = Orbits(limit), origins = List<Origin>()
  for i in members {
    invariant every k in 0..batches.size { batches[k].follows((old batches)[k]) }

    for job in replace(edit batches[i].open, Orbits(next_limit)).jobs() {
      invariant every origin in origins { members.has(origin.batch) }

      orbits.push(Job { ..job, id: u32(origins.size) })
      origins.push(Origin { batch: i, id: job.id })
    }
  }

  round = orbits.advance(next_limit)
  for at in 0..orbits.size {
    invariant every k in 0..batches.size { batches[k].follows((old batches)[k]) }

    job = orbits.get(at)
    batches[origins[job.id].batch].open.push(Job { ..job, id: origins[job.id].id })
  }

  var rounds = List.filled(batches.size, Round {})
  for id in round.trapped { rounds[origins[id].batch].trapped.push(origins[id].id) }
  for found in round.escapes {
    for k in 0..found.size {
      origin = origins[found.id[k]]
      rounds[origin.batch].add_escape(origin.id, found.count[k], found.norm[k])
    }
  }

  for i in members {
    invariant every k in 0..batches.size { batches[k].follows((old batches)[k]) }

    batches[i].end_round(next_limit, replace(edit rounds[i], Round {}))
  }
}
