import random
import ./orbit { Fractal }

fn jobs_for(orbits: [Orbit]) -> List<Job> {
  List.filled_by(orbits.size, id => Job { orbit: orbits[id], id })
}

fn bits_of(orbit: Orbit) -> (Int, u64, u64) { (orbit.count, orbit.z.re.bits(), orbit.z.im.bits()) }

fn expect_plain_results(orbits: [Orbit], limit: Size) {
  var jobs = jobs_for(orbits)
  advance(edit jobs, limit)
  for id, job in jobs {
    expect job.id == id
    if job.is_trapped {
      expect not orbits[id].advanced(4 * limit).has_escaped()
    } else {
      expect bits_of(job.orbit) == bits_of(orbits[id].advanced(limit))
    }
  }
}

test "scattered orbits end where the plain loop's do" (seed: u32, size: u8, limit: u8) {
  var rng = random.new(seed), orbits = List<Orbit>()
  for _ in 0..size {
    point = Point { re: 2.6 * rng.float() - 2.0, im: rng.float() }
    fractal: Fractal = if rng.below(2) == 0 {
      :mandelbrot
    } else {
      :julia(Point { re: -0.8, im: 0.156 })
    }

    orbits.push(fractal.start(point).advanced(rng.below(100)))
  }

  expect_plain_results(orbits, limit)
}

test "any floats end where the plain loop's do" (points: List<(Point, Point)>, limit: u8) {
  expect_plain_results(points.map(((z, c)) => Orbit { z, c }), limit)
}

test "an escape is exact at every step of a stride, under every limit" {
  orbits =
    List.filled_by(70, i => Fractal.mandelbrot.start(Point { re: -0.75, im: 2.0 / F64(i + 1) }))
  for limit in 0..=3 * stride + 1 { expect_plain_results(orbits, limit) }
}

test "an orbit that escapes and comes back has still escaped" {
  // Under a large c, some orbits leave the circle for a step and return.
  c = Point { re: -65_792.0, im: 0.0 }
  orbit = Orbit { z: Point { re: 255.999, im: 0.0 }, c }
  expect not step(orbit.z, c).is_inside() and step(step(orbit.z, c), c).is_inside()
  expect_plain_results([orbit], 100)
}

test "an orbit that can't sprint still runs to the limit" {
  fixed = Orbit { z: Point { re: 32.0, im: 0.0 }, c: Point { re: -992.0, im: 0.0 } }
  expect fixed.advanced(100).count == 100
  expect_plain_results([fixed], 100)
}

test "a cycle is trapped after one stride, and an orbit that only lingers isn't" {
  cycle = Fractal.mandelbrot.start(Point { re: -1.0, im: 0.0 })
  lingering = Fractal.mandelbrot.start(Point { re: 0.25000001, im: 0.0 }).advanced(15_700)
  var jobs = jobs_for([cycle, lingering])
  advance(edit jobs, 40_000)
  expect jobs[0].is_trapped and jobs[0].orbit.count == stride
  expect not jobs[1].is_trapped and jobs[1].orbit.has_escaped()
}
