// The points of one tile, under an iteration limit that rises for as long as they need it to.
import ./lanes { Escapes, Orbits, Round, Start }
import ./orbit { Fractal, Point }

// Near the set, the limit rises to this many times the highest escape count. With 2 or 4, a picture
// has a few stray black pixels.
const patience = 8

// This many trapped orbits show that a batch reaches into the set. A few could be points with round
// coordinates that land exactly on a cycle at its boundary.
const min_trapped = 8

// A Julia set's batch that's still quiet at this limit sends this many orbits ahead.
const scouting_limit = 16_384
const scout_count = 32

// The upper end is the largest Size, which no run could reach.
pub type Limit = Int where 1 <= it <= 1 << 56

pub data Escape {
  count: Size,
  norm: F64,  // The square of how far out the orbit landed.
}

pub type Batch {
  pub readonly escapes: List<Escapes> = [],
  pub readonly limit: Limit,
  open: Orbits,  // The orbits that may still escape.
  fractal: Fractal,
  highest_count: Size = 0,
  trapped_count: Size = 0,
}

// `add_points` adds up to `room` points, whose ids rise in the order that scouts are picked in.
pub fn Batch.new(fractal: Fractal, limit: Limit, room: Size, add_points: fn(edit Start)) -> Batch {
  claim result.limit == limit

  (open, round) = lanes.first_round(fractal, limit, room, add_points)
  var batch = Batch { limit, open, fractal }
  batch.record(round)
  batch
}

// Carries on from where the open orbits stopped.
fn Batch.resume(edit self, limit: Limit) {
  require limit >= @limit
  claim @limit == limit

  @limit = limit
  @record(@open.advance(limit))
}

fn Batch.record(edit self, take round: Round) {
  @trapped_count += round.trapped.size
  @highest_count = max(@highest_count, highest_count(round.escapes))
  if @escapes.is_empty() {
    @escapes = take round.escapes
  } else {
    @escapes.append(take round.escapes)
  }
}

simd fn highest_count(escapes: [Escapes]) -> Int {
  var highest = [0; lanes.lane_count]
  for found in escapes {
    for k in 0..lanes.lane_count {
      highest[k] = max(highest[k], if k < found.size { found.count[k] } else { 0 })
    }
  }

  highest.max() else 0
}

fn Batch.is_quiet(self) -> Bool { @highest_count <= @limit / patience }

// A batch is settled when no orbit is open, or when it's known to reach into the set and its last
// escape was long ago. A quiet spell alone isn't enough: in a deep zoom, or a Julia set that has
// only just broken apart, whole regions escape after thousands of quiet steps.
pub fn Batch.is_settled(self) -> Bool {
  @open.size == 0 or (@trapped_count >= min_trapped and @is_quiet())
}

// Inside some Julia sets, such as that of -0.75, orbits neither escape nor repeat, so every black
// pixel would run to the highest limit. A few scouts can find that out for the whole batch.
fn Batch.is_worth_scouting(self) -> Bool {
  @fractal is :julia(_) and @limit >= scouting_limit and @is_quiet() and @open.size > scout_count
}

fn Batch.scouts_stay_open(self, max_limit: Limit) -> Bool {
  open = @open.jobs().sorted_by(job => job.id)
  var scouts = Orbits(@limit)
  for i in 0..scout_count { scouts.push(open[i * (open.size - 1) / (scout_count - 1)]) }
  _ = scouts.advance(max_limit)
  scouts.size == scout_count
}

// Doubles the limit until the batch is settled. It gives up at `max_limit`, or if scouts find
// nothing on the way there.
pub fn Batch.settle(edit self, max_limit: Limit) {
  require @limit <= max_limit
  claim old @limit <= @limit <= max_limit
  claim @is_settled() or @limit == max_limit or @is_worth_scouting()
  claim if (old self).is_settled() { identical(self, old self) }

  var has_scouted = false
  while @limit < max_limit and not @is_settled() {
    if not has_scouted and @is_worth_scouting() {
      if @scouts_stay_open(max_limit) { return }
      has_scouted = true
    }

    @resume(min(2 * @limit, max_limit))
  }
}
