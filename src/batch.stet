// The points of one tile, under an iteration limit that rises for as long as they need it to.
import ./lanes
import ./orbit { Fractal, Point }

// Near the set, the limit rises to this many times the highest escape count. With 2 or 4, a picture
// has a few stray black pixels.
const patience = 8

// The upper end is the largest Size, which no run could reach.
pub type Limit = Int where 1 <= it <= 1 << 56

pub data Escape {
  count: Size,
  norm: F64,  // The square of how far out the orbit landed.
}

pub type Batch {
  pub readonly escapes: List<Escape?>,  // One for each point, which is none if it hasn't escaped.
  pub readonly limit: Limit,
  open: List<lanes.Job>,  // The orbits that may still escape.
  highest_count: Size = 0,
  has_trapped_point: Bool = false,
}

pub fn Batch.new(fractal: Fractal, points: [Point], limit: Limit) -> Batch {
  claim result.limit == limit

  var batch = Batch {
    escapes: List.filled(points.size, none),
    limit,
    open: List.filled_by(points.size, id => lanes.Job { orbit: fractal.start(points[id]), id }),
  }

  batch.resume(limit)
  batch
}

// Carries on from where the open orbits stopped.
fn Batch.resume(edit self, limit: Limit) {
  require limit >= @limit
  claim @limit == limit

  @limit = limit
  lanes.advance(edit @open, limit)
  for job in @open {
    if job.is_trapped {
      @has_trapped_point = true
    } else if job.orbit.has_escaped() {
      @escapes[job.id] = Escape { count: job.orbit.count, norm: job.orbit.z.norm() }
      @highest_count = max(@highest_count, job.orbit.count)
    }
  }

  @open.retain(job => not job.is_trapped and not job.orbit.has_escaped())
}

// A batch is settled when no orbit is open, or when it's known to reach into the set and its last
// escape was long ago. A quiet spell alone isn't enough: in a deep zoom, or a Julia set that has
// only just broken apart, whole regions escape after thousands of quiet steps.
pub fn Batch.is_settled(self) -> Bool {
  @open.is_empty() or (@has_trapped_point and @highest_count <= @limit / patience)
}

// Doubles the limit until the batch is settled, or the limit is `max_limit`.
pub fn Batch.settle(edit self, max_limit: Limit) {
  require @limit <= max_limit
  claim old @limit <= @limit <= max_limit
  claim @is_settled() or @limit == max_limit
  claim if (old self).is_settled() { identical(self, old self) }

  while @limit < max_limit and not @is_settled() { @resume(min(2 * @limit, max_limit)) }
}
