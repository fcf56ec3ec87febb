import ./orbit { zero }
import ./plain { Escape }
import ./view { View }

// Places where orbits take very different times.
table Place       | re: F64            | im: F64          | zoom: F64 {
  whole_set       | -0.6               | 0.0              | 1.0
  far_outside     | 2.0                | 2.0              | 10.0
  deep_inside     | -0.1               | 0.1              | 30.0
  seahorse_valley | -0.75              | 0.1              | 60.0
  spiral          | -0.743643887037151 | 0.13182590420533 | 1e9
}

fn grid(center: Point, zoom: F64) -> List<Point> {
  view = View(center, zoom, 9, 9)
  List.filled_by(81, i => view.pixel_center(i % 9, i / 9))
}

fn Place.points(self) -> List<Point> { grid(Point { re: @re, im: @im }, @zoom) }

fn batch_of(
  fractal: Fractal,
  points: [Point],
  limit: Limit,
  max_limit: Limit = largest_limit,
  may_park: Bool = false,
) -> Batch {
  Rules { fractal, min_limit: limit, max_limit, may_park }.batch_of(points)
}

fn Rules.batch_of(self, points: [Point], known_counts: [u32] = []) -> Batch {
  var start = @start(points.size)
  start.add(points.size, id => (u32(id), points[id]))
  Batch(self, start, known_counts)
}

// Returns an item for each point, which is none if it hasn't escaped.
fn Batch.by_point(self, size: Size = 81) -> List<Escape?> {
  var escapes: List<Escape?> = List.filled(size, none)
  for found in @escapes {
    for k in 0..found.size {
      escapes[found.id[k]] = Escape { count: found.count[k], norm: found.norm[k] }
    }
  }

  escapes
}

fn Batch.counts(self) -> List<Int?> { @by_point().map(escape => escape?.count) }

fn Batch.highest_count(self) -> Int {
  @escapes.flat_map(found => copy found.count[..found.size]).max() else 0
}

// The model. It shares no code with the program.
fn plain_count(fractal: Fractal, point: Point, limit: Int) -> Int? {
  var x = 0.0, y = 0.0, a = point.re, b = point.im
  if fractal is :julia(c) { (x, y, a, b) = (point.re, point.im, c.re, c.im) }
  for count in 0..=limit {
    if x.mul_add(x, y * y) > 65_536.0 { return count }
    (x, y) = (x.mul_add(x, y.mul_add(-y, a)), (2.0 * x).mul_add(y, b))
  }

  none
}

type SmallLimit = Int where 1 <= it <= 2000

test "resuming gives the counts of a fresh start, and of a plain loop" (
  place: Place,
  is_julia: Bool,
  limits: [SmallLimit; 3],
) {
  fractal: Fractal = if is_julia { :julia(Point { re: -0.123, im: 0.745 }) } else { :mandelbrot }
  points = place.points()
  rising = limits.sorted()
  var batch = batch_of(fractal, points, rising[0])
  for limit in rising {
    batch.resume(limit)
    expect batch.by_point() == batch_of(fractal, points, limit).by_point()
    expect batch.counts() == points.map(point => plain_count(fractal, point, limit))
  }
}

fn settled(fractal: Fractal, points: [Point], max_limit: Limit, may_park: Bool = false) -> Batch {
  finished(batch_of(fractal, points, 256, max_limit, may_park))
}

fn Batch.settle_and_keep_escapes(edit self) {
  var escapes = List<Escapes>()
  @settle_alone(found => escapes.extend(found))
  @escapes = escapes
}

fn finished(take batch: Batch) -> Batch {
  batch.settle_and_keep_escapes()
  var batches: List<Batch> = [batch]
  settle_together(edit batches)
  batches.remove(0)
}

test "the limit stays low far outside the set, and deep inside it" {
  expect settled(:mandelbrot, Place.far_outside.points(), 100_000).limit == 256
  expect settled(:mandelbrot, Place.deep_inside.points(), 100_000).limit == 512
}

test "settling stops early, and finds what a much higher limit would" {
  points = each(Place.all).points()
  batch = settled(:mandelbrot, points, 50_000, may_park: true)
  expect batch.is_settled() and batch.limit < 50_000
  expect batch.counts() == points.map(point => plain_count(:mandelbrot, point, 50_000))
}

test "a long quiet spell doesn't settle a batch" {
  // Some of these points escape at once, and the rest take thousands of steps.
  barely_broken = Fractal.julia(Point { re: 0.250001, im: 0.0 })
  points = grid(zero, 1.5)
  expect batch_of(barely_broken, points, 256).by_point()
    == batch_of(barely_broken, points, 1024).by_point()
  expect settled(barely_broken, points, 100_000).by_point().all(escape => escape is not none)
}

test "a straggler that escapes four times later than the rest is found" {
  view = View(Point { re: -0.4, im: 0.3 }, 1.2, 64, 16)
  points = List.filled_by(64 * 16, i => view.pixel_center(i % 64, i / 64))
  expect batch_of(:mandelbrot, points, 512).highest_count() <= 128
  expect settled(:mandelbrot, points, 100_000).highest_count() == 535
}

test "one pixel that sits exactly on a fixed point doesn't settle a batch" {
  cauliflower = Fractal.julia(Point { re: 0.25, im: 0.0 })
  points = grid(Point { re: 0.5, im: 0.0 }, 1000.0)
  expect not batch_of(cauliflower, points, 256).open_ids().has(40)
  expect settled(cauliflower, points, 4000).counts()
    == points.map(point => plain_count(cauliflower, point, 4000))
}

test "a batch whose orbits neither escape nor repeat runs to the highest limit" {
  cauliflower = Fractal.julia(Point { re: 0.25, im: 0.0 })
  batch = settled(cauliflower, grid(zero, 2.0), 50_000)
  expect batch.limit == 50_000 and not batch.is_settled()
}

test "a batch with a trap is settled early, and has the plain loop's escapes" {
  fractal = Fractal.julia(Point { re: each(0.25, -0.75), im: 0.0 })
  points = grid(zero, 2.0)
  rules = Rules { fractal, min_limit: 256, max_limit: 5000, trap: trap.find(fractal, 5000) }
  batch = finished(rules.batch_of(points))
  expect batch.limit <= 2048 and batch.is_settled()
  expect batch.counts() == points.map(point => plain_count(fractal, point, 5000))
}

test "a batch whose orbits all escape late is followed to the end" {
  barely_broken = Fractal.julia(Point { re: 0.25000001, im: 0.0 })
  batch = settled(barely_broken, grid(zero, 2.0), 70_000)
  expect batch.highest_count() > 16_384 and batch.by_point().all(escape => escape is not none)
}

test "a batch that needs more than the highest limit stops there, unsettled" {
  batch = settled(:mandelbrot, Place.spiral.points(), 700)
  expect batch.limit == 700 and not batch.is_settled()
}

expect settled(:mandelbrot, [], 1000).limit == 256

test "batches that share lanes end as they would alone" {
  var batches = Place.all.map(place => batch_of(:mandelbrot, place.points(), 256, 5000))
  batches[4].settle_and_keep_escapes()
  settle_together(edit batches)
  for i, place in Place.all {
    expect plain.Outcome {
      escapes: batches[i].by_point(),
      limit: batches[i].limit,
      is_settled: batches[i].is_settled(),
    } == plain.settle(:mandelbrot, place.points(), 256, 5000)
  }
}

type Doublings = Int where 0 <= it <= 2
type Company = List<(Place, Bool, Doublings)> where it.size <= 4

test "batches of either fractal that join at different limits end as they would alone" (
  company: Company,
) {
  fractals: [Fractal; 2] = [:mandelbrot, :julia(Point { re: -0.123, im: 0.745 })]
  var batches = List<Batch>(), models = List<plain.Outcome>()
  for (place, is_julia, doublings) in company {
    (fractal, points, min_limit) = (fractals[Int(is_julia)], place.points(), 64 << doublings)
    batches.push(batch_of(fractal, points, min_limit, 600))
    models.push(plain.settle(fractal, points, min_limit, 600))
  }

  settle_together(edit batches)
  for i, batch in batches {
    expect plain.Outcome {
      escapes: batch.by_point(),
      limit: batch.limit,
      is_settled: batch.is_settled(),
    } == models[i]
  }
}

fn checked_with_parking(points: [Point], max_limit: Limit) -> Batch {
  batch = settled(:mandelbrot, points, max_limit, may_park: true)
  expect batch.by_point(points.size) == plain.settle(:mandelbrot, points, 256, max_limit).escapes
  batch
}

// A batch needs this many points to be probed for cycles at its first limit.
fn crowd(points: [Point]) -> List<Point> { points.repeat(2) }

test "parking changes no escape" {
  _ = checked_with_parking(crowd(each(Place.all).points()), each(300, 2048, 20_000))
}

test "parked points don't cost their steps" {
  points = crowd(grid(Point { re: -0.7499, im: 0.0 }, 1e5))
  batch = settled(:mandelbrot, points, largest_limit, may_park: true)
  expect batch.limit == 256 and batch.is_settled() and batch.escapes.is_empty()
}

// These escape after about 3,100 and 160 steps.
const stray = Point { re: -0.75, im: 0.001 }
const noisy = Point { re: -0.75, im: 0.02 }

test "a late escape counts, however soon the parked points would have repeated" {
  (fast, slow) =
    (crowd(Place.deep_inside.points()), crowd(grid(Point { re: -0.749, im: 0.0 }, 1e4)))
  expect checked_with_parking(fast + [stray], 8192).highest_count() > 3000
  expect checked_with_parking(slow + [stray], 8192).highest_count() > 3000
}

test "a skipped point's count settles a batch as its orbit would" {
  inside =
    each(crowd(Place.deep_inside.points()), crowd(grid(Point { re: -0.749, im: 0.0 }, 1e4)), [])
  skipped = each(stray, noisy)
  count = plain_count(:mandelbrot, skipped, 8192) else panic("both escape")
  rules = Rules {
    fractal: :mandelbrot,
    min_limit: 256,
    max_limit: 8192,
    may_park: each(false, true),
  }

  batch = finished(rules.batch_of(inside, known_counts: [u32(count)]))
  model = plain.settle(:mandelbrot, inside + [skipped], 256, 8192)
  expect (count <= batch.limit) == (model.escapes[inside.size] is not none)
  expect batch.limit == model.limit or batch.rules.may_park
}
