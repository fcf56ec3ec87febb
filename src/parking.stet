// Sets aside the orbits that are known to be inside the set. Their pixels are black either way.
part of batch

// A round that's longer than this earns no more probing.
const very_long_round = 1 << 22

// Probing for a common cycle has to cost little beside the round that follows. For each period that
// it tries, that round has to have this many steps in all.
const steps_per_probed_period = 24_000
const common_enough = 3

// In longer rounds, each orbit is examined for a cycle of its own, with a period that's this many
// times shorter than the limit.
const one_by_one_limit = 8192
const one_by_one_size = 4
const steps_per_period = 32

// Stops following a Julia set's orbits that have reached its trap.
fn Batch.park_caught(edit self, trap: Trap) {
  proved require @is_exact() and @rules.can_park()
  claim @continues(old self)

  if not trap.is_worth_checking_at(@limit) { return }
  @park(List.filled_by(@open.size, at => trap.catches(@open.get(at).z)))
}

// Stops following the Mandelbrot set's orbits that can be shown never to escape.
fn Batch.park_interior(edit self) {
  proved require @is_exact() and @rules.fractal is :mandelbrot and @rules.may_park
  claim @continues(old self)

  @park(@open.constants().map(c => interior.is_on_spike(c)))
  while @common_cycle() is some(cycle) {
    @periods.push(cycle.period)
    @park(interior.are_inside(@open.constants(), cycle))
  }

  if @limit < one_by_one_limit or @open.size < one_by_one_size { return }
  longest = @limit / steps_per_period
  inside = @open.constants().chunks(interior.points_at_once).list().flat_map(points => {
    interior.identify(points, @examined_to + 1, longest, @periods).map(cycle => cycle is not none)
  })

  @examined_to = longest
  @park(inside)
}

// Probes a few of the open orbits for a cycle that many of them may have.
fn Batch.common_cycle(self) -> Cycle? {
  longest = min(@limit, @open.size * min(@limit, very_long_round) / steps_per_probed_period)
  if @open.size < probe_count or longest <= @examined_to { return none }
  probes = List.filled_by(probe_count, k => @open.get(interior.scattered(k, @open.size)).c)
  cycles = interior.identify(probes, @examined_to + 1, longest, @periods).filter_map(cycle => cycle)
  cycles.first_where(cycle => cycles.count(other => other.period == cycle.period) >= common_enough)
}

// Parks the open orbits that are marked as inside.
fn Batch.park(edit self, inside: [Bool]) {
  proved require @is_exact() and @rules.can_park()
  require inside.size == @open.size
  claim @continues(old self)
  claim every k in old @set_aside.size..@set_aside.size {
    any at, is_inside in inside {
      is_inside and identical(@set_aside[k], (old @open).outcomes[at])
    }
  }

  for at, is_inside in reverse inside {
    invariant at <= @open.size and identical(@open.outcomes[..at], (old @open).outcomes[..at])

    // Each orbit is either still open or set aside, so none is lost.
    invariant every outcome: Outcome {
      @open.outcomes.count_of(outcome) + @set_aside.count_of(outcome)
        == (old @open).outcomes.count_of(outcome) + (old @set_aside).count_of(outcome)
    }

    if not is_inside { continue }
    @set_aside = proof_only(@set_aside + [@open.outcomes[at]])
    @open.swap_remove(at)
  }
}
