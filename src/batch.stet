// The points of one tile, under an iteration limit that rises for as long as they need it to.
part parking, sharing

import parallel
import ./interior { Cycle, probe_count }
import ./lanes { Escapes, Job, Orbits, Round, Start, lane_count }
import ./orbit { Fractal, Point }

// Near the set, the limit rises to this many times the highest escape count. With 2 or 4, a picture
// has a few stray black pixels.
const patience = 8

// This many trapped orbits show that a batch reaches into the set. A few could be points with round
// coordinates that land exactly on a cycle at its boundary.
const min_trapped = 8

// A Julia set's batch that's still quiet at this limit sends this many orbits ahead.
const scouting_limit = 16_384
const scout_count = 32

// The upper end is the largest Size, which no run could reach.
pub type Limit = Int where 1 <= it <= 1 << 56

pub data Escape {
  count: Size,
  norm: F64,  // The square of how far out the orbit landed.
}

// All that decides how a batch's orbits run.
pub data Rules { fractal: Fractal, min_limit: Limit, max_limit: Limit, may_park: Bool = true }
  where min_limit <= max_limit

// Scouts are picked from among all of the open orbits, so none of those may have been skipped.
pub fn Rules.can_skip(self, count: Int) -> Bool {
  @fractal is :mandelbrot or count <= scouting_limit
}

pub type Batch {
  pub readonly limit: Limit,
  rules: Rules,
  open: Orbits,                 // The orbits that may still escape.
  escapes: List<Escapes> = [],  // Those that haven't been passed on yet.
  known_counts: List<u32>,      // Those of skipped points, which haven't been reached yet.
  highest_count: Size = 0,
  trapped_count: Size = 0,
  has_scouted: Bool = false,
  has_given_up: Bool = false,
  parked: List<Parked> = [],
  parked_since: Size = 0,     // The limit when the first of those was parked.
  periods: List<Size> = [],   // The open orbits have all been examined for these.
  examined_to: Size = 0,      // And for every period up to this.
  is_thinning: Bool = false,  // Most of the orbits finished in the last round.
}
  claim @rules.min_limit <= @limit <= @rules.max_limit
  claim @open.is_sound()
  claim if @has_given_up { @rules.fractal is :julia(_) and @limit >= scouting_limit }
  claim every method { identical(@rules, old @rules) and @limit >= old @limit }

// Begins a batch of up to `room` points. Their ids have to rise in the order that scouts are picked
// in.
pub fn Rules.start(self, room: Size) -> Start { Start(@fractal, @min_limit, room) }

// A point whose count is known can be skipped, and its escape still counts toward settling.
pub fn Batch.new(rules: Rules, take start: Start, take known_counts: List<u32> = []) -> Batch {
  proved require start.limit == rules.min_limit and identical(start.fractal(), rules.fractal)
  claim result.limit == rules.min_limit

  (open, round) = start.finish()
  var batch = Batch { limit: rules.min_limit, rules, open, known_counts }
  batch.record(round)
  batch
}

// Carries on from where the open orbits stopped.
fn Batch.resume(edit self, limit: Limit) {
  require @limit <= limit <= @rules.max_limit
  proved require not @is_done()  // The limit only rises where it's needed.
  claim @limit == limit or (@limit == old @limit and @is_settled())

  @end_round(limit, @open.advance(limit))
}

fn Batch.end_round(edit self, limit: Limit, take round: Round) {
  require @limit <= limit <= @rules.max_limit
  claim @limit == limit or (@limit == old @limit and @is_settled())

  // The batch may have been settled before this round, and then these escapes stay unknown.
  has_escapes = not round.escapes.is_empty() or @known_counts.any(count => count <= limit)
  if has_escapes and @settles_with_witnesses(@parked.size) { return }
  @limit = limit
  @record(round)
}

fn Batch.record(edit self, take round: Round) {
  @trapped_count += round.trapped.size
  @is_thinning = round.escapes.sum(found => Int(found.size)) > 2 * @open.size
  @highest_count = max(@highest_count, highest_count(round.escapes))
  @reach_known_counts()
  if @escapes.is_empty() {
    @escapes = take round.escapes
  } else {
    @escapes.append(take round.escapes)
  }
}

fn Batch.reach_known_counts(edit self) {
  var kept: Size = 0, highest = @highest_count
  for i in 0..@known_counts.size {
    count = @known_counts[i]
    @known_counts[kept] = count
    kept += Int(count > @limit)
    highest = max(highest, Int(count) * Int(count <= @limit))
  }

  @known_counts.truncate(kept)
  @highest_count = highest
}

simd fn highest_count(escapes: [Escapes]) -> Int {
  var highest = [0; lane_count]
  for found in escapes {
    for k in 0..lane_count {
      highest[k] = max(highest[k], if k < found.size { found.count[k] } else { 0 })
    }
  }

  highest.max() else 0
}

fn Batch.is_quiet(self) -> Bool { @highest_count <= @limit / patience }

// A batch is settled when no orbit is open, or when it's known to reach into the set and its last
// escape was long ago. A quiet spell alone isn't enough: in a deep zoom, or a Julia set that has
// only just broken apart, whole regions escape after thousands of quiet steps.
pub fn Batch.is_settled(self) -> Bool {
  (@open.size == 0 and @known_counts.is_empty()) or (@trapped_count >= min_trapped and @is_quiet())
}

// A batch gives up at the highest limit, or if scouts find nothing on the way there.
pub fn Batch.is_done(self) -> Bool { @is_settled() or @limit >= @rules.max_limit or @has_given_up }

// Inside some Julia sets, such as that of -0.75, orbits neither escape nor repeat, so every black
// pixel would run to the highest limit. A few scouts can find that out for the whole batch.
fn Batch.is_worth_scouting(self) -> Bool {
  @rules.fractal is :julia(_)
    and @limit >= scouting_limit
    and @is_quiet()
    and @open.size > scout_count
}

fn Batch.scouts_stay_open(self) -> Bool {
  open = @open.jobs().sorted_by(job => job.id)
  var scouts = Orbits(@limit)
  for i in 0..scout_count { scouts.push(open[i * (open.size - 1) / (scout_count - 1)]) }
  _ = scouts.advance(@rules.max_limit)
  scouts.size == scout_count
}

// Looks ahead before a round, after which the batch may be done without it.
fn Batch.prepare_round(edit self) {
  claim @limit == old @limit
  claim if @has_given_up and not old @has_given_up { (old self).scouts_stay_open() }

  if not @has_scouted and @is_worth_scouting() {
    @has_scouted = true
    @has_given_up = @scouts_stay_open()
  }

  if @rules.fractal is :mandelbrot and @rules.may_park and not @is_thinning { @park_interior() }

  // Going on past the limit at which it was settled can't change a pixel, but mustn't take long.
  if @open.size >= 2 * lane_count or (@open.size > 0 and @limit >= very_long_round) {
    _ = @settles_with_witnesses(lane_count)
  }
}

fn Rules.limit_after(self, limit: Limit) -> Limit { min(2 * limit, @max_limit) }

// Doubles the limit until the batch is done, or is better left to `settle_together`. Each escape
// that's been found is passed on, once.
pub fn Batch.settle_alone(edit self, pass_on: fn([Escapes])) {
  claim @is_done() or @needs_company()
  claim if (old self).is_done() { identical(self, Batch { ..old self, escapes: [] }) }

  loop {
    pass_on(@escapes.take())
    if @is_done() { return }
    if @needs_company() {
      @renumber(id => id)  // This gives back the room of the orbits that have finished.
      @known_counts.shrink_to_fit()
      return
    }

    @prepare_round()
    if not @is_done() { @resume(@rules.limit_after(@limit)) }
  }
}

// Gives each open orbit a new id. Their order has to stay the same.
pub fn Batch.renumber(edit self, new_id: fn(u32) -> u32) {
  for job in replace(edit @open, Orbits(@open.count)).jobs() {
    @open.push(Job { ..job, id: new_id(job.id) })
  }
}

pub fn Batch.open_ids(self) -> List<u32> { @open.jobs().map(job => job.id) }
