import random

// The orbits have to have the same count.
fn in_lanes(orbits: [Orbit]) -> Orbits {
  var lanes = Orbits(orbits.first()?.count else 0)
  for id, orbit in orbits { lanes.push(Job { id: u32(id), z: orbit.z, c: orbit.c }) }
  lanes
}

fn Orbits.jobs(self) -> List<Job> { List.filled_by(@size, at => @get(at)) }

fn expect_plain_results(orbits: [Orbit], limit: Size) {
  var lanes = in_lanes(orbits), seen = List<u32>()
  round = lanes.advance(limit)
  for escapes in round.escapes {
    for k in 0..escapes.size {
      plain = orbits[escapes.id[k]].advanced(limit)
      expect plain.has_escaped() and escapes.count[k] == plain.count
      expect escapes.norm[k].bits() == plain.z.norm().bits()
      seen.push(escapes.id[k])
    }
  }

  for id in round.repeated { expect not orbits[id].advanced(4 * limit).has_escaped() }
  for job in lanes.jobs() {
    plain = orbits[job.id].advanced(limit)
    expect not plain.has_escaped()
    expect (job.z.re.bits(), job.z.im.bits()) == (plain.z.re.bits(), plain.z.im.bits())
    seen.push(job.id)
  }

  expect (seen + round.repeated).sorted() == List.filled_by(orbits.size, id => u32(id))
}

test "scattered orbits end where the plain loop's do" (seed: u32, size: u8, limit: u8) {
  var rng = random.new(seed), orbits = List<Orbit>()
  head_start = rng.below(100)
  for _ in 0..size {
    point = Point { re: 2.6 * rng.float() - 2.0, im: rng.float() }
    fractal: Fractal = if rng.below(2) == 0 {
      :mandelbrot
    } else {
      :julia(Point { re: -0.8, im: 0.156 })
    }

    orbits.push(Orbit { ..fractal.start(point).advanced(head_start), count: head_start })
  }

  expect_plain_results(orbits, head_start + limit)
}

test "any floats end where the plain loop's do" (points: List<(Point, Point)>, limit: u8) {
  expect_plain_results(points.map(((z, c)) => Orbit { z, c }), limit)
}

test "an escape is exact at every step of a stride, under every limit" {
  orbits =
    List.filled_by(70, i => Fractal.mandelbrot.start(Point { re: -0.75, im: 2.0 / F64(i + 1) }))
  for limit in 0..=3 * lap + 1 { expect_plain_results(orbits, limit) }
}

test "escapes are exact when strides are long, and when whole groups leave at once" {
  orbits = List.filled_by(each(4 * lane_count, 200), i => {
    is_far = i / lane_count % 2 == 1
    Fractal.mandelbrot.start(Point { re: if is_far { 1.0 } else { -0.75 }, im: 0.2 / F64(i + 1) })
  })

  expect_plain_results(orbits, 2500)
}

test "imaginary parts that are too small to halve are still exact" {
  tiny = F64.from_bits(each(1, 3, 12_345))
  expect_plain_results([Fractal.mandelbrot.start(Point { re: -1.9, im: tiny })], 99)
  expect_plain_results(
    [Fractal.julia(Point { re: -1.9, im: 0.0 }).start(Point { re: 0.3, im: tiny })],
    99,
  )
}

test "an orbit that escapes and comes back has still escaped" {
  // Under a large c, some orbits leave the circle for a step and return.
  c = Point { re: -65_792.0, im: 0.0 }
  orbit = Orbit { z: Point { re: 255.999, im: 0.0 }, c }
  expect not step(orbit.z, c).is_in_circle() and step(step(orbit.z, c), c).is_in_circle()
  expect_plain_results([orbit, Orbit { z: step(orbit.z, c), c }], 100)
}

test "an orbit that can't take strides still runs to the limit" {
  fixed = Orbit { z: Point { re: 32.0, im: 0.0 }, c: Point { re: -992.0, im: 0.0 } }
  expect fixed.advanced(100).count == 100
  expect_plain_results([fixed], 100)
}

test "a cycle has repeated after one lap, and an orbit that only lingers hasn't" {
  cycle = Fractal.mandelbrot.start(Point { re: -1.0, im: 0.0 })
  expect in_lanes([cycle]).advance(lap - 1).repeated == []
  expect in_lanes([cycle]).advance(lap).repeated == [0]

  lingering = Fractal.mandelbrot.start(Point { re: 0.25000001, im: 0.0 }).advanced(15_700)
  round = in_lanes([lingering]).advance(40_000)
  expect round.repeated == [] and round.escapes.size == 1
}
