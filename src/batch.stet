// The points of one tile, under an iteration limit that rises for as long as they need it to.
import parallel
import ./lanes { Escapes, Job, Orbits, Round, Start, lane_count }
import ./orbit { Fractal, Point }

// Near the set, the limit rises to this many times the highest escape count. With 2 or 4, a picture
// has a few stray black pixels.
const patience = 8

// This many trapped orbits show that a batch reaches into the set. A few could be points with round
// coordinates that land exactly on a cycle at its boundary.
const min_trapped = 8

// A Julia set's batch that's still quiet at this limit sends this many orbits ahead.
const scouting_limit = 16_384
const scout_count = 32

// From this limit on, a batch with fewer than this many open orbits shares its lanes with others.
const long_round = 2048
const few_orbits = 3 * lane_count

// Shared lanes are cut into up to this many parts, for idle cores to take.
const most_parts = 8

// The upper end is the largest Size, which no run could reach.
pub type Limit = Int where 1 <= it <= 1 << 56

pub data Escape {
  count: Size,
  norm: F64,  // The square of how far out the orbit landed.
}

// All that decides how a batch's orbits run.
pub data Rules { fractal: Fractal, min_limit: Limit, max_limit: Limit } where min_limit <= max_limit

pub type Batch {
  pub readonly limit: Limit,
  rules: Rules,
  open: Orbits,                 // The orbits that may still escape.
  escapes: List<Escapes> = [],  // Those that haven't been taken yet.
  highest_count: Size = 0,
  trapped_count: Size = 0,
  has_scouted: Bool = false,
  has_given_up: Bool = false,
}

// `add_points` adds up to `room` points, whose ids rise in the order that scouts are picked in.
pub fn Batch.new(rules: Rules, room: Size, add_points: fn(edit Start)) -> Batch {
  claim result.limit == rules.min_limit

  (open, round) = lanes.first_round(rules.fractal, rules.min_limit, room, add_points)
  var batch = Batch { limit: rules.min_limit, rules, open }
  batch.record(round)
  batch
}

// Returns the escapes that were found since the last call.
pub fn Batch.take_escapes(edit self) -> List<Escapes> { @escapes.take() }

// Carries on from where the open orbits stopped.
fn Batch.resume(edit self, limit: Limit) {
  require limit >= @limit
  claim @limit == limit

  @end_round(limit, @open.advance(limit))
}

fn Batch.end_round(edit self, limit: Limit, take round: Round) {
  claim @limit == limit

  @limit = limit
  @record(round)
}

fn Batch.record(edit self, take round: Round) {
  @trapped_count += round.trapped.size
  @highest_count = max(@highest_count, highest_count(round.escapes))
  if @escapes.is_empty() {
    @escapes = take round.escapes
  } else {
    @escapes.append(take round.escapes)
  }
}

simd fn highest_count(escapes: [Escapes]) -> Int {
  var highest = [0; lane_count]
  for found in escapes {
    for k in 0..lane_count {
      highest[k] = max(highest[k], if k < found.size { found.count[k] } else { 0 })
    }
  }

  highest.max() else 0
}

fn Batch.is_quiet(self) -> Bool { @highest_count <= @limit / patience }

// A batch is settled when no orbit is open, or when it's known to reach into the set and its last
// escape was long ago. A quiet spell alone isn't enough: in a deep zoom, or a Julia set that has
// only just broken apart, whole regions escape after thousands of quiet steps.
pub fn Batch.is_settled(self) -> Bool {
  @open.size == 0 or (@trapped_count >= min_trapped and @is_quiet())
}

// A batch gives up at the highest limit, or if scouts find nothing on the way there.
pub fn Batch.is_done(self) -> Bool { @is_settled() or @limit >= @rules.max_limit or @has_given_up }

// Inside some Julia sets, such as that of -0.75, orbits neither escape nor repeat, so every black
// pixel would run to the highest limit. A few scouts can find that out for the whole batch.
fn Batch.is_worth_scouting(self) -> Bool {
  @rules.fractal is :julia(_)
    and @limit >= scouting_limit
    and @is_quiet()
    and @open.size > scout_count
}

fn Batch.scouts_stay_open(self) -> Bool {
  open = @open.jobs().sorted_by(job => job.id)
  var scouts = Orbits(@limit)
  for i in 0..scout_count { scouts.push(open[i * (open.size - 1) / (scout_count - 1)]) }
  _ = scouts.advance(@rules.max_limit)
  scouts.size == scout_count
}

// Looks ahead before a round, after which the batch may be done without it.
fn Batch.prepare_round(edit self) {
  if not @has_scouted and @is_worth_scouting() {
    @has_scouted = true
    @has_given_up = @scouts_stay_open()
  }
}

fn Rules.limit_after(self, limit: Limit) -> Limit { min(2 * limit, @max_limit) }

// A few orbits would leave most lanes empty through a long round.
fn Batch.needs_company(self) -> Bool { @limit >= long_round and @open.size < few_orbits }

// Doubles the limit until the batch is done, or is better left to `settle_together`.
pub fn Batch.settle_alone(edit self) {
  tested claim old @limit <= @limit <= max(old @limit, @rules.max_limit)
  tested claim @is_done() or @needs_company()
  tested claim if (old self).is_settled() { identical(self, old self) }

  while not @is_done() {
    if @needs_company() {
      @open.shrink_to_fit()
      return
    }

    @prepare_round()
    if not @is_done() { @resume(@rules.limit_after(@limit)) }
  }
}

// Doubles the limits until each batch is done. Those with the same limit share their lanes.
pub fn settle_together(edit batches: [Batch]) {
  while batches.filter_map(batch => batch.running_limit()).min() is some(limit) {
    batches.parallel_each((_, edit batch) => {
      if batch.running_limit() == limit { batch.prepare_round() }
    })

    share_round(edit batches, limit)
  }
}

fn Batch.running_limit(self) -> Limit? {
  if @is_done() { none } else { @limit }
}

// Where an orbit in shared lanes came from.
data Origin { batch: Size, id: Int }

fn share_round(edit batches: [Batch], limit: Limit) {
  members = List.filled_by(batches.size, i => i).filter(i => batches[i].running_limit() == limit)
  next_limit = batches[members.first() else return].rules.limit_after(limit)

  var jobs = List<Job>(), origins = List<Origin>()
  for i in members {
    for job in replace(edit batches[i].open, Orbits(next_limit)).jobs() {
      jobs.push(Job { ..job, id: origins.size })
      origins.push(Origin { batch: i, id: job.id })
    }
  }

  part_size = max(jobs.size.ceil_div(most_parts).round_up(lane_count), 2 * lane_count)
  parts = parallel.map(jobs.chunks(part_size).list(), part => {
    var orbits = Orbits(limit)
    for job in part { orbits.push(job) }
    round = orbits.advance(next_limit)
    (orbits.jobs(), round)
  })

  var rounds = List.filled(batches.size, Round {})
  for (open, round) in parts {
    for job in open {
      batches[origins[job.id].batch].open.push(Job { ..job, id: origins[job.id].id })
    }

    for id in round.trapped { rounds[origins[id].batch].trapped.push(origins[id].id) }
    for found in round.escapes {
      for k in 0..found.size {
        origin = origins[found.id[k]]
        rounds[origin.batch].add_escape(origin.id, found.count[k], found.norm[k])
      }
    }
  }

  for i in members {
    batches[i].end_round(next_limit, replace(edit rounds[i], Round {}))
  }
}
