// That a parked point never escapes isn't proved, so this looks hard for one that does. It finds
// bulbs and copies of the set of every size, down to where rounding matters, and zooms in on their
// boundaries, necks and cusps. There it follows each point that would be parked, and settles each
// crowd of points both with parking and without. It also follows the rims of the Julia sets' traps.
// test/parking.sh builds it with optimizations, and runs it.
import random { Rng }
import /src/batch { Batch, Rules }
import /src/interior { Cycle }
import /src/lanes { Start, lane_count }
import /src/orbit { Fractal, Point }
import /src/trap { Trap }
import /test/components { Component, any_component, component_near, polar, scattered }

const component_count = 300
const neck_count = 60
const crowd_size = 400
const longest_period = 64
const steps_to_follow = 200_000
const max_limit = 40_000

fn cycle_at(c: Point, component: Component) -> Cycle? {
  interior.identify([c], component.period, component.period, [])[0]
}

// Searches the line from a point that passes a test to one that doesn't.
fn last_where(first: Point, last: Point, passes: fn(Point) -> Bool) -> Point {
  var inside = first, outside = last
  for _ in 0..60 {
    middle = Point { re: (inside.re + outside.re) / 2.0, im: (inside.im + outside.im) / 2.0 }
    if passes(middle) { inside = middle } else { outside = middle }
  }

  inside
}

// Returns the last point in some direction that's still taken to be inside.
fn rim_of(component: Component, edit rng: Rng) -> Point {
  outside = scattered(component.center, 8.0 * component.size, edit rng)
  last_where(component.center, outside, c => cycle_at(c, component) is not none)
}

// Returns whether it found a trap, as near to the component's rim as one can be found.
fn try_last_trap(component: Component, edit rng: Rng) -> Bool {
  rim = rim_of(component, edit rng)
  c = last_where(component.center, rim, c => trap.find(:julia(c), max_limit) is not none)
  found = trap.find(:julia(c), max_limit) else return false
  inside = Fractal.mandelbrot.start(c).advanced(steps_to_follow).z
  if not found.catches(inside) { panic("the trap of {c.re},{c.im} misses the orbit of 0") }
  follow_the_caught(found, inside, edit rng)
  true
}

fn start_of(fractal: Fractal, points: [Point], limit: Size) -> Start {
  var start = Start(fractal, limit, points.size)
  start.add(points.size, id => (u32(id), points[id]))
  start
}

// Returns how many of the points would be parked.
fn follow_the_parked(points: [Point], cycle: Cycle?, edit rng: Rng) -> Int {
  alone = interior.identify(points, 1, 4 * longest_period, [])
  together = if cycle is some(common) {
    interior.are_inside(points, common)
  } else {
    List.filled(points.size, false)
  }

  var parked = List<Point>()
  for i, point in points {
    if alone[i] is not none or together[i] { parked.push(point) }
  }

  expect_no_escape(:mandelbrot, parked + parked.map(c => pushed(c, edit rng)))
  parked.size
}

// Moving c pushes each step the same way, which is the worst that rounding could do. The margins
// are meant to allow for more than this.
fn pushed(c: Point, edit rng: Rng) -> Point {
  scattered(c, 1.5 * F64.epsilon() * c.length(), edit rng)
}

// Follows the last points that a trap catches, in all directions from one that's inside it.
fn follow_the_caught(found: Trap, inside: Point, edit rng: Rng) {
  rim = List.filled_by(lane_count, _ => {
    last_where(inside, scattered(inside, 2.0, edit rng), z => found.catches(z))
  })

  for c in [found.c, pushed(found.c, edit rng)] { expect_no_escape(:julia(c), rim) }
}

fn expect_no_escape(fractal: Fractal, points: [Point]) {
  (_, round) = start_of(fractal, points, steps_to_follow).finish()
  found = round.escapes.first() else return
  orbit = fractal.start(points[found.id[0]])
  panic("{orbit} is at or beside a parked point, but escapes after {found.count[0]} steps")
}

// Returns each point's escape count, or 0.
fn settled_counts(points: [Point], may_park: Bool) -> List<Int> {
  rules = Rules { fractal: :mandelbrot, min_limit: 256, max_limit, may_park }
  var counts = List.filled(points.size, 0)
  var batches: List<Batch> = [Batch(rules, start_of(:mandelbrot, points, rules.min_limit))]
  for _ in 0..2 {
    batches[0].settle_alone(
      escapes => for found in escapes {
        for k in 0..found.size { counts[found.id[k]] = found.count[k] }
      }
    )

    batch.settle_together(edit batches)
  }

  counts
}

// Returns how many of the points would be parked.
fn try_crowd(component: Component, center: Point, reach: F64, edit rng: Rng) -> Int {
  points = List.filled_by(crowd_size, _ => scattered(center, reach, edit rng))
  if settled_counts(points, may_park: true) != settled_counts(points, may_park: false) {
    panic("parking changes the counts around {center.re},{center.im}")
  }

  follow_the_parked(points, cycle_at(component.center, component), edit rng)
}

// Tries crowds at the neck or the cusp, and on the rim beside it. Returns how many would be parked.
fn try_neck(component: Component, edit rng: Rng) -> Int {
  var parked = 0
  for depth in [0.1, 1e-3, 1e-5] {
    turns = (rng.float() - 0.5) * depth.pow(2.0 * rng.float())
    inside = component.point_with(polar(1.0 - depth, turns))
    rim = component.point_with(polar(1.0 - 1e-9, turns))
    last = last_where(inside, rim, c => cycle_at(c, component) is not none)
    for reach in [inside.minus(rim).length(), last.minus(rim).length()] {
      parked += try_crowd(component, last, 2.0 * reach, edit rng)
    }
  }

  parked
}

fn main() {
  var rng = random.new(1), components = 0, parked = 0, traps = 0
  while components < component_count {
    guess = scattered(Point { re: -0.75, im: 0.0 }, 1.25, edit rng)
    component = component_near(guess, rng.between(1, longest_period)) else continue
    components += 1
    traps += Int(try_last_trap(component, edit rng))

    for zoom in [0.5, 30.0, 3000.0, 1e7] {
      parked += try_crowd(component, rim_of(component, edit rng), component.size / zoom, edit rng)
    }
  }

  var parked_at_necks = 0
  for _ in 0..neck_count {
    parked_at_necks += try_neck(any_component(200, edit rng), edit rng)
  }

  // Code that parked nothing would pass all of that.
  if parked < component_count * crowd_size / 2 { panic("only {parked} points would be parked") }
  if parked_at_necks < neck_count * crowd_size / 2 { panic("only {parked_at_necks} at necks") }
  if traps < component_count / 4 { panic("only {traps} traps were found") }
  Console.print("followed {parked + parked_at_necks} parked points, and the rims of {traps} traps")
}
