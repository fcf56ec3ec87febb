// The points of one tile, under an iteration limit that rises for as long as they need it to.
part accounts, parking, sharing

import parallel
import ./interior { Cycle, probe_count }
import ./lanes {
  Escapes, Job, Orbits, Outcome, Round, Start, all_escape_by, lane_count, none_escape_by,
  outcomes_of, same_outcomes,
}
import ./orbit { Fractal, Point, largest_limit }
import ./shortcuts { arithmetic_holds }
import ./trap { Trap }

pub type Limit = Int where 1 <= it <= largest_limit

// All that decides how a batch's orbits run.
pub data Rules {
  fractal: Fractal,
  max_limit: Limit,

  // These change no pixel, only the limits that batches reach.
  min_limit: Limit,
  trap: Trap? = none,
  may_park: Bool = true,
} where min_limit <= max_limit, if trap is some(known) { fractal == :julia(known.c) }

// A Julia set's points can only be parked in a trap.
fn Rules.can_park(self) -> Bool { @may_park and (@fractal is :mandelbrot or @trap is not none) }

pub type Batch {
  pub readonly limit: Limit,
  rules: Rules,
  open: Orbits,                 // The orbits that may still escape.
  escapes: List<Escapes> = [],  // Those that haven't been passed on yet.
  known_counts: List<u32>,      // Those of skipped points, which haven't been reached yet.
  periods: List<Size> = [],     // The open orbits have all been examined for these.
  examined_to: Size = 0,        // And for every period up to this.
  is_thinning: Bool = false,    // Most of the orbits finished in the last round.

  // These are the outcomes of all of its points, of the escapes that have been passed on, and of
  // the points that were parked.
  pub readonly points: ProofOnly<List<Outcome>>,
  passed_on: ProofOnly<List<Outcome>> = proof_only([]),
  set_aside: ProofOnly<List<Outcome>> = proof_only([]),
}
  claim @rules.min_limit <= @limit <= @rules.max_limit
  claim @open.is_sound()
  claim @set_aside.is_empty() or @rules.can_park()
  claim every method { identical(@rules, old @rules) and @limit >= old @limit }

// Begins a batch of up to `room` points.
pub fn Rules.start(self, room: Size) -> Start { Start(@fractal, @min_limit, room) }

// A point whose count is known can be skipped, and its escape still counts toward settling.
pub fn Batch.new(rules: Rules, take start: Start, take known_counts: List<u32> = []) -> Batch {
  proved require start.limit == rules.min_limit and identical(start.fractal(), rules.fractal)
  claim result.limit == rules.min_limit and identical(result.rules, rules)
  claim result.is_exact() and identical(result.points, start.given)

  points = start.given
  (open, round) = start.finish()
  proof rounds_split_outcomes(open, round, points, rules.min_limit)
  var batch = Batch { limit: rules.min_limit, rules, open, known_counts, points }
  batch.record(round)
  batch
}

// Carries on from where the open orbits stopped.
fn Batch.resume(edit self, limit: Limit) {
  require @limit <= limit <= @rules.max_limit
  proved require @is_exact() and limit > @limit
  proved require not @is_done()  // The limit only rises where it's needed.
  claim @has_resumed(old self, limit)

  before: ProofOnly<Batch> = proof_only(self)
  @end_round(limit, @open.advance(limit), before)
}

spec fn Batch.has_resumed(self, before: Batch, limit: Limit) -> Bool {
  @continues(before) and identical(@passed_on, before.passed_on) and @limit == limit
}

// `before` is the batch as it was before its open orbits had this round.
fn Batch.end_round(edit self, limit: Limit, take round: Round, before: ProofOnly<Batch>) {
  require @limit <= limit <= @rules.max_limit
  proved require before.is_exact() and not before.is_done() and limit > @limit
  proved require identical(self, Batch { ..before, open: @open })
  proved require @open.has_run(before.open.outcomes, round, limit)
  claim @has_resumed(before, limit)

  proof rounds_split_outcomes(@open, round, before.open.outcomes, limit)
  proof if arithmetic_holds() { none_are_counted(before.open.outcomes, before.limit) }
  @limit = limit
  @record(round)
}

fn Batch.record(edit self, take round: Round) {
  claim identical(@open, old @open) and @limit == old @limit and identical(@points, old @points)
  claim identical(@passed_on, old @passed_on) and identical(@set_aside, old @set_aside)
  claim identical(@found(), (old self).found() + outcomes_of(round.escapes))

  @is_thinning = round.escapes.sum(found => Int(found.size)) > 2 * @open.size
  @known_counts.retain(count => count > @limit)
  if @escapes.is_empty() {
    @escapes = take round.escapes
  } else {
    @escapes.append(take round.escapes)
  }
}

// A batch is settled when none of its points can still escape. A quiet spell doesn't show that,
// however long it is.
pub fn Batch.is_settled(self) -> Bool { @open.size == 0 and @known_counts.is_empty() }

// Only the highest limit can stop a batch that isn't settled.
pub fn Batch.is_done(self) -> Bool { @is_settled() or @limit >= @rules.max_limit }

// Looks ahead before a round, after which the batch may be done without it.
fn Batch.prepare_round(edit self) {
  proved require @is_exact() and not @is_done()
  claim @continues(old self) and @limit == old @limit and identical(@passed_on, old @passed_on)

  if not @rules.can_park() or @is_thinning { return }
  if @rules.trap is some(trap) { @park_caught(trap) } else { @park_interior() }
}

fn Rules.limit_after(self, limit: Limit) -> Limit { min(2 * limit, @max_limit) }

// Doubles the limit until the batch is done, or is better left to `settle_together`. Each escape
// that's been found is passed on, once.
pub fn Batch.settle_alone(edit self, pass_on: fn([Escapes])) {
  proved require @is_exact()
  claim @continues(old self) and @escapes.is_empty()
  claim @is_done() or @needs_company()
  claim if (old self).is_done() {
    identical(self, Batch { ..old self, escapes: [], passed_on: (old self).found() })
  }

  loop {
    invariant @continues(old self)
    invariant not (old self).is_done() or identical(self, old self)

    pass_on(@take_escapes())
    if @is_done() { return }
    if @needs_company() {
      @open.renumber(id => id)  // This gives back the room of the orbits that have finished.
      @known_counts.shrink_to_fit()
      return
    }

    @prepare_round()
    if not @is_done() { @resume(@rules.limit_after(@limit)) }
  }
}

fn Batch.take_escapes(edit self) -> List<Escapes> {
  claim identical(result, old @escapes)
  claim identical(self, Batch { ..old self, escapes: [], passed_on: (old self).found() })

  @passed_on = proof_only(@found())
  @escapes.take()
}

// Gives each open orbit a new id, in `points` too.
pub fn Batch.renumber(edit self, new_id: fn(u32) -> u32) {
  proved require @is_exact() and not @is_done()
  claim @is_exact()
    and @limit == old @limit
    and @open_outcomes().size == (old self).open_outcomes().size
  claim every at, outcome in (old self).open_outcomes() {
    if arithmetic_holds() {
      identical(@open_outcomes()[at], Outcome { ..outcome, id: new_id(outcome.id) })
    }
  }

  @open.renumber(new_id)
  @points = proof_only(@found() + @set_aside + @open.outcomes)
}

pub spec fn Batch.open_outcomes(self) -> [Outcome] { @open.outcomes }

pub fn Batch.open_ids(self) -> List<u32> {
  claim not arithmetic_holds() or result == @open_outcomes().map(outcome => outcome.id)

  List.filled_by(@open.size, at => @open.get(at).id)
}
