// The points of one tile, under an iteration limit that rises for as long as they need it to.
import parallel
import ./interior { Cycle, probe_count }
import ./lanes { Escapes, Job, Orbits, Round, Start, lane_count }
import ./orbit { Fractal, Point }

// Near the set, the limit rises to this many times the highest escape count. With 2 or 4, a picture
// has a few stray black pixels.
const patience = 8

// This many trapped orbits show that a batch reaches into the set. A few could be points with round
// coordinates that land exactly on a cycle at its boundary.
const min_trapped = 8

// A Julia set's batch that's still quiet at this limit sends this many orbits ahead.
const scouting_limit = 16_384
const scout_count = 32

// From this limit on, a batch shares its lanes with others if its rounds are long enough to repay
// moving its orbits, and they're too few to fill nearly all of its own lanes.
const long_round = 4096
const steps_to_repay_moving = 32
const few_orbits = 12 * lane_count

const very_long_round = 1 << 22

// Probing for a common cycle has to cost little beside the round that follows. For each period that
// it tries, that round has to have this many steps in all.
const steps_per_probed_period = 24_000
const common_enough = 3

// In longer rounds, each orbit is examined for a cycle of its own, with a period that's this many
// times shorter than the limit.
const one_by_one_limit = 8192
const one_by_one_size = 4
const steps_per_period = 32

// Orbits that share lanes are cut into parts, for idle cores to take. Each part leaves a few lanes
// empty, so it has at least this many orbits. The upper limit only saves memory.
const fewest_parts = 4
const smallest_part = 2 * lane_count
const largest_part = 32 * lane_count

// The upper end is the largest Size, which no run could reach.
pub type Limit = Int where 1 <= it <= 1 << 56

pub data Escape {
  count: Size,
  norm: F64,  // The square of how far out the orbit landed.
}

// All that decides how a batch's orbits run.
pub data Rules { fractal: Fractal, min_limit: Limit, max_limit: Limit, may_park: Bool = true }
  where min_limit <= max_limit

// Scouts are picked from among all of the open orbits, so none of those may have been skipped.
pub fn Rules.can_skip(self, count: Int) -> Bool {
  @fractal is :mandelbrot or count <= scouting_limit
}

pub type Batch {
  pub readonly limit: Limit,
  rules: Rules,
  open: Orbits,                 // The orbits that may still escape.
  escapes: List<Escapes> = [],  // Those that haven't been passed on yet.
  known_counts: List<u32>,      // Those of skipped points, which haven't been reached yet.
  highest_count: Size = 0,
  trapped_count: Size = 0,
  has_scouted: Bool = false,
  has_given_up: Bool = false,
  parked: List<Parked> = [],
  parked_since: Size = 0,     // The limit when the first of those was parked.
  periods: List<Size> = [],   // The open orbits have all been examined for these.
  examined_to: Size = 0,      // And for every period up to this.
  is_thinning: Bool = false,  // Most of the orbits finished in the last round.
}

// A point that's known never to escape, so its orbit is no longer followed. It may or may not have
// been trapped by now.
data Parked { c: Point, pace: F64 }

// `add_points` adds up to `room` points, whose ids rise in the order that scouts are picked in. A
// point whose count is known can be skipped, and its escape still counts toward settling.
pub fn Batch.new(
  rules: Rules,
  room: Size,
  add_points: fn(edit Start),
  take known_counts: List<u32> = [],
) -> Batch {
  claim result.limit == rules.min_limit

  (open, round) = lanes.first_round(rules.fractal, rules.min_limit, room, add_points)
  var batch = Batch { limit: rules.min_limit, rules, open, known_counts }
  batch.record(round)
  batch
}

// Carries on from where the open orbits stopped.
fn Batch.resume(edit self, limit: Limit) {
  require limit >= @limit

  @end_round(limit, @open.advance(limit))
}

fn Batch.end_round(edit self, limit: Limit, take round: Round) {
  // The batch may have been settled before this round, and then these escapes stay unknown.
  has_escapes = not round.escapes.is_empty() or @known_counts.any(count => count <= limit)
  if has_escapes and @settles_with_witnesses(@parked.size) { return }
  @limit = limit
  @record(round)
}

// Follows up to `most` of the parked orbits after all, to see if enough of them have been trapped.
fn Batch.settles_with_witnesses(edit self, most: Size) -> Bool {
  if @limit == @parked_since or not @is_quiet() or @trapped_count + @parked.size < min_trapped {
    return false
  }

  @parked.sort_by(point => -point.pace)
  var trapped = @trapped_count, asked: Size = 0
  while asked < min(most, @parked.size) and trapped < min_trapped {
    end = min(4 * asked + lane_count, @parked.size)
    var witnesses =
      witnesses_for(@parked[asked..end], Rules { ..@rules, max_limit: @limit }, trapped)
    while not witnesses.is_done() {
      witnesses.resume(witnesses.rules.limit_after(witnesses.limit))
    }

    (trapped, asked) = (witnesses.trapped_count, end)
  }

  if trapped >= min_trapped { @trapped_count = trapped }
  trapped >= min_trapped
}

// Returns a batch that follows some parked orbits from their start.
fn witnesses_for(points: [Parked], rules: Rules, trapped_already: Size) -> Batch {
  var witnesses = Batch(Rules { ..rules, may_park: false }, points.size, (edit start) => {
    start.add(points.size, id => (u32(id), points[id].c))
  })

  witnesses.trapped_count += trapped_already
  witnesses
}

// Stops following the orbits that can be shown never to escape.
fn Batch.park_interior(edit self) {
  while @common_cycle() is some(cycle) {
    @periods.push(cycle.period)
    @park(interior.paces(@open.constants(), cycle))
  }

  if @limit < one_by_one_limit or @open.size < one_by_one_size { return }
  longest = @limit / steps_per_period
  found = interior.identify(@open.constants(), @examined_to + 1, longest, @periods)
  @examined_to = longest
  @park(found.map(inside => inside?.pace else 0.0))
}

// Probes a few of the open orbits for a cycle that many of them may have.
fn Batch.common_cycle(self) -> Cycle? {
  longest = min(@limit, @open.size * min(@limit, very_long_round) / steps_per_probed_period)
  if @open.size < probe_count or longest <= @examined_to { return none }
  probes = List.filled_by(probe_count, k => @open.get(interior.scattered(k, @open.size)).c)
  cycles = interior.identify(probes, @examined_to + 1, longest, @periods)
    .filter_map(inside => inside?.cycle)
  cycles.first_where(cycle => cycles.count(other => other.period == cycle.period) >= common_enough)
}

// Parks the open orbits whose pace is above 0.
fn Batch.park(edit self, paces: [F64]) {
  if @parked.is_empty() { @parked_since = @limit }
  @parked.reserve(paces.count(pace => pace > 0.0))
  for at, pace in reverse paces {
    if pace == 0.0 { continue }
    @parked.push(Parked { c: @open.get(at).c, pace })
    @open.swap_remove(at)
  }
}

fn Batch.record(edit self, take round: Round) {
  @trapped_count += round.trapped.size
  @is_thinning = round.escapes.sum(found => Int(found.size)) > 2 * @open.size
  @highest_count = max(@highest_count, highest_count(round.escapes))
  @reach_known_counts()
  if @escapes.is_empty() {
    @escapes = take round.escapes
  } else {
    @escapes.append(take round.escapes)
  }
}

fn Batch.reach_known_counts(edit self) {
  var kept: Size = 0, highest = @highest_count
  for i in 0..@known_counts.size {
    count = @known_counts[i]
    @known_counts[kept] = count
    kept += Int(count > @limit)
    highest = max(highest, Int(count) * Int(count <= @limit))
  }

  @known_counts.truncate(kept)
  @highest_count = highest
}

simd fn highest_count(escapes: [Escapes]) -> Int {
  var highest = [0; lane_count]
  for found in escapes {
    for k in 0..lane_count {
      highest[k] = max(highest[k], if k < found.size { found.count[k] } else { 0 })
    }
  }

  highest.max() else 0
}

fn Batch.is_quiet(self) -> Bool { @highest_count <= @limit / patience }

// A batch is settled when no orbit is open, or when it's known to reach into the set and its last
// escape was long ago. A quiet spell alone isn't enough: in a deep zoom, or a Julia set that has
// only just broken apart, whole regions escape after thousands of quiet steps.
pub fn Batch.is_settled(self) -> Bool {
  (@open.size == 0 and @known_counts.is_empty()) or (@trapped_count >= min_trapped and @is_quiet())
}

// A batch gives up at the highest limit, or if scouts find nothing on the way there.
pub fn Batch.is_done(self) -> Bool { @is_settled() or @limit >= @rules.max_limit or @has_given_up }

// Inside some Julia sets, such as that of -0.75, orbits neither escape nor repeat, so every black
// pixel would run to the highest limit. A few scouts can find that out for the whole batch.
fn Batch.is_worth_scouting(self) -> Bool {
  @rules.fractal is :julia(_)
    and @limit >= scouting_limit
    and @is_quiet()
    and @open.size > scout_count
}

fn Batch.scouts_stay_open(self) -> Bool {
  open = @open.jobs().sorted_by(job => job.id)
  var scouts = Orbits(@limit)
  for i in 0..scout_count { scouts.push(open[i * (open.size - 1) / (scout_count - 1)]) }
  _ = scouts.advance(@rules.max_limit)
  scouts.size == scout_count
}

// Looks ahead before a round, after which the batch may be done without it.
fn Batch.prepare_round(edit self) {
  if not @has_scouted and @is_worth_scouting() {
    @has_scouted = true
    @has_given_up = @scouts_stay_open()
  }

  if @rules.fractal is :mandelbrot and @rules.may_park and not @is_thinning { @park_interior() }

  // Going on past the limit at which it was settled can't change a pixel, but mustn't take long.
  if @open.size >= 2 * lane_count or (@open.size > 0 and @limit >= very_long_round) {
    _ = @settles_with_witnesses(lane_count)
  }
}

fn Rules.limit_after(self, limit: Limit) -> Limit { min(2 * limit, @max_limit) }

// A few orbits would leave most lanes empty through a long round.
fn Batch.needs_company(self) -> Bool {
  @limit >= long_round and 0 < @open.size < min(few_orbits, @limit / steps_to_repay_moving)
}

// Doubles the limit until the batch is done, or is better left to `settle_together`. Each escape
// that's been found is passed on, once.
pub fn Batch.settle_alone(edit self, pass_on: fn([Escapes])) {
  tested claim old @limit <= @limit <= max(old @limit, @rules.max_limit)
  tested claim @is_done() or @needs_company()
  tested claim if (old self).is_settled() { @limit == old @limit and identical(@open, old @open) }

  loop {
    pass_on(@escapes.take())
    if @is_done() { return }
    if @needs_company() {
      @renumber(id => id)  // This gives back the room of the orbits that have finished.
      @parked.shrink_to_fit()
      @known_counts.shrink_to_fit()
      return
    }

    @prepare_round()
    if not @is_done() { @resume(@rules.limit_after(@limit)) }
  }
}

// Gives each open orbit a new id. Their order has to stay the same.
pub fn Batch.renumber(edit self, new_id: fn(u32) -> u32) {
  for job in replace(edit @open, Orbits(@open.count)).jobs() {
    @open.push(Job { ..job, id: new_id(job.id) })
  }
}

pub fn Batch.open_ids(self) -> List<u32> { @open.jobs().map(job => job.id) }

// Doubles the limits until each batch is done. Those with the same limit share their lanes.
pub fn settle_together(edit batches: [Batch]) {
  while batches.filter_map(batch => batch.running_limit()).min() is some(limit) {
    batches.parallel_each((_, edit batch) => {
      if batch.running_limit() == limit { batch.prepare_round() }
    })

    bounds = part_bounds(batches.map(batch => batch.orbits_running_at(limit)))
    parallel.parts(edit batches, bounds, (_, edit part) => share_round(edit part, limit))
  }
}

fn Batch.orbits_running_at(self, limit: Limit) -> Size {
  if @running_limit() == limit { @open.size } else { 0 }
}

// Returns where to cut a list of batches that have these numbers of orbits.
fn part_bounds(sizes: [Size]) -> List<Int> {
  part_size = (sizes.sum(size => Int(size)) / fewest_parts).clamp(smallest_part, largest_part)
  var bounds: List<Int> = [0], filled = 0
  for i, size in sizes {
    if filled >= part_size and size > 0 {
      bounds.push(i)
      filled = 0
    }

    filled += size
  }

  bounds + [sizes.size]
}

fn Batch.running_limit(self) -> Limit? {
  if @is_done() { none } else { @limit }
}

// Where an orbit in shared lanes came from.
data Origin { batch: Size, id: u32 }

fn share_round(edit batches: [Batch], limit: Limit) {
  members = List.filled_by(batches.size, i => i).filter(i => batches[i].running_limit() == limit)
  next_limit = batches[members.first() else return].rules.limit_after(limit)

  var orbits = Orbits(limit), origins = List<Origin>()
  for i in members {
    for job in replace(edit batches[i].open, Orbits(next_limit)).jobs() {
      orbits.push(Job { ..job, id: u32(origins.size) })
      origins.push(Origin { batch: i, id: job.id })
    }
  }

  round = orbits.advance(next_limit)
  for at in 0..orbits.size {
    job = orbits.get(at)
    batches[origins[job.id].batch].open.push(Job { ..job, id: origins[job.id].id })
  }

  var rounds = List.filled(batches.size, Round {})
  for id in round.trapped { rounds[origins[id].batch].trapped.push(origins[id].id) }
  for found in round.escapes {
    for k in 0..found.size {
      origin = origins[found.id[k]]
      rounds[origin.batch].add_escape(origin.id, found.count[k], found.norm[k])
    }
  }

  for i in members {
    batches[i].end_round(next_limit, replace(edit rounds[i], Round {}))
  }
}

// What's known of the limit that a batch would have ended with, had it parked nothing.
pub type Ending = exactly(limit: Limit, is_settled: Bool) | settled_by(Limit) | unknown

// The facts about a finished batch that are needed along with its witnesses' answer.
pub type Question {
  limit: Limit,
  quiet_limit: Limit?,  // The first limit from there on at which it's quiet.
  has_open: Bool,
  asks_all: Bool,
}

// A few more than enough, since some orbits take a very long time to repeat.
const fast_witnesses = min_trapped + 4
const slow_witnesses = 3

pub fn Batch.ending(self) -> Ending {
  if @parked.is_empty() { return :exactly(@limit, @is_settled()) }
  if @trapped_count >= min_trapped and @is_quiet() { :settled_by(@limit) } else { :unknown }
}

// Picks the parked orbits that are likeliest to decide an unknown ending. A batch that becomes
// quiet is settled by its fastest ones. Any other is left unsettled by one that's never trapped.
pub fn Batch.witnesses(self) -> (Batch, Question) {
  var limit = @limit
  while @highest_count > limit / patience and limit < @rules.max_limit {
    limit = @rules.limit_after(limit)
  }

  becomes_quiet = @highest_count <= limit / patience
  chosen = if becomes_quiet {
    best_of(@parked, fast_witnesses, 1.0)
  } else {
    best_of(@parked, if @open.size > 0 { 0 } else { slow_witnesses }, -1.0)
  }

  var witnesses = witnesses_for(chosen, @rules, @trapped_count)
  witnesses.highest_count = @highest_count
  question = Question {
    limit: @limit,
    quiet_limit: if becomes_quiet { limit } else { none },
    has_open: @open.size > 0,
    asks_all: chosen.size == @parked.size,
  }

  (witnesses, question)
}

// Returns the `count` points whose pace is highest, when it's multiplied by `sign`.
fn best_of(points: [Parked], count: Size, sign: F64) -> List<Parked> {
  var best = List<Parked>(), bar = -F64.infinity()
  for point in points {
    if sign * point.pace <= bar { continue }
    best.insert(best.partition_point(other => sign * other.pace >= sign * point.pace), point)
    best.truncate(count)
    if best.size == count { bar = sign * (best.last()?.pace else return best) }
  }

  best
}

pub fn Question.answer(self, witnesses: Batch) -> Ending {
  limit = max(@limit, witnesses.limit)
  if @quiet_limit is some(quiet_limit) and witnesses.trapped_count >= min_trapped {
    return :settled_by(max(limit, quiet_limit))
  }

  if @has_open or witnesses.open.size > 0 {
    if @asks_all or @quiet_limit is none { :exactly(limit, false) } else { :unknown }
  } else {
    if @asks_all { :exactly(limit, true) } else { :unknown }
  }
}
