// Sets aside the orbits that are known to be inside the Mandelbrot set, without changing any
// result.
//
// Their pixels are black either way. But the rule for settling counts the orbits that have been
// trapped, so a batch that has parked some may run past the limit at which it was settled. That
// only matters if something then escapes. In that case some parked orbits are
// followed after all, as witnesses.
part of batch

// Before a round this long, even a single orbit is worth a look at the witnesses.
const very_long_round = 1 << 22

// Probing for a common cycle has to cost little beside the round that follows. For each period that
// it tries, that round has to have this many steps in all.
const steps_per_probed_period = 24_000
const common_enough = 3

// In longer rounds, each orbit is examined for a cycle of its own, with a period that's this many
// times shorter than the limit.
const one_by_one_limit = 8192
const one_by_one_size = 4
const steps_per_period = 32

// A point that's known never to escape, so its orbit is no longer followed. It may or may not have
// been trapped by now.
data Parked { c: Point, pace: F64 }

// Stops following the orbits that can be shown never to escape.
fn Batch.park_interior(edit self) {
  proved require @is_exact()
    and @can_carry_on()
    and @rules.fractal is :mandelbrot
    and @rules.may_park
  claim @continues(old self) and @can_carry_on()

  while @common_cycle() is some(cycle) {
    @periods.push(cycle.period)
    @park(interior.paces(@open.constants(), cycle))
  }

  if @limit < one_by_one_limit or @open.size < one_by_one_size { return }
  longest = @limit / steps_per_period
  paces = @open.constants().chunks(interior.points_at_once).list().flat_map(points => {
    interior.identify(points, @examined_to + 1, longest, @periods)
      .map(inside => inside?.pace else 0.0)
  })

  @examined_to = longest
  @park(paces)
}

// Probes a few of the open orbits for a cycle that many of them may have.
fn Batch.common_cycle(self) -> Cycle? {
  longest = min(@limit, @open.size * min(@limit, very_long_round) / steps_per_probed_period)
  if @open.size < probe_count or longest <= @examined_to { return none }
  probes = List.filled_by(probe_count, k => @open.get(interior.scattered(k, @open.size)).c)
  cycles = interior.identify(probes, @examined_to + 1, longest, @periods)
    .filter_map(inside => inside?.cycle)
  cycles.first_where(cycle => cycles.count(other => other.period == cycle.period) >= common_enough)
}

// Parks the open orbits whose pace is above 0.
fn Batch.park(edit self, paces: [F64]) {
  proved require @is_exact()
    and @can_carry_on()
    and @rules.fractal is :mandelbrot
    and @rules.may_park
  require paces.size == @open.size
  claim @continues(old self) and @can_carry_on()
  claim every k in old @set_aside.size..@set_aside.size {
    any at, pace in paces {
      pace > 0.0 and identical(@set_aside[k], (old @open).outcomes[at])
    }
  }

  if @parked.is_empty() { @parked_since = @limit }
  @parked.reserve_exact(paces.count(pace => pace > 0.0))
  for at, pace in reverse paces {
    invariant at <= @open.size and identical(@open.outcomes[..at], (old @open).outcomes[..at])

    // Each orbit is either still open or set aside, so none is lost.
    invariant every outcome: Outcome {
      @open.outcomes.count_of(outcome) + @set_aside.count_of(outcome)
        == (old @open).outcomes.count_of(outcome) + (old @set_aside).count_of(outcome)
    }

    if not (pace > 0.0) { continue }
    @set_aside = proof_only(@set_aside + [@open.outcomes[at]])
    @parked.push(Parked { c: @open.get(at).c, pace })
    @open.swap_remove(at)
  }
}

// Follows up to `most` of the parked orbits after all, to see if enough of them have been trapped.
fn Batch.settles_with_witnesses(edit self, most: Size) -> Bool {
  claim if result { @is_calm() } else { @trapped_count == old @trapped_count }
  claim identical(self, Batch { ..old self, parked: @parked, trapped_count: @trapped_count })

  if @limit == @parked_since or not @is_quiet() or @trapped_count + @parked.size < min_trapped {
    return false
  }

  @parked.sort_by(point => -point.pace)
  var trapped = @trapped_count, asked: Size = 0
  while asked < min(most, @parked.size) and trapped < min_trapped {
    end = min(4 * asked + lane_count, @parked.size)
    var witnesses =
      witnesses_for(@parked[asked..end], Rules { ..@rules, max_limit: @limit }, trapped)
    while not witnesses.is_done() {
      witnesses.resume(witnesses.rules.limit_after(witnesses.limit))
    }

    (trapped, asked) = (witnesses.trapped_count, end)
  }

  if trapped >= min_trapped { @trapped_count = trapped }
  trapped >= min_trapped
}

// Returns a batch that follows some parked orbits from their start.
fn witnesses_for(points: [Parked], rules: Rules, trapped_already: Size) -> Batch {
  claim result.is_exact() and result.can_carry_on()

  var start = rules.start(points.size)
  start.add(points.size, id => (u32(id), points[id].c))
  var witnesses = Batch(Rules { ..rules, may_park: false }, start)
  witnesses.trapped_count += trapped_already
  witnesses
}
