// A slow model of the program, which follows NOTES.md one orbit at a time. It takes no shortcuts,
// and shares only `point_at` and the functions on single colors with the code that it checks.
import ./color { Rgb }
import ./decoding { Image }
import ./orbit { Fractal, Point }
import ./palette
import ./tile { Effort, Scene }

pub data Escape {
  count: Size,
  norm: F64,  // The square of how far out the orbit landed.
}

type Runner { x: F64, y: F64, a: F64, b: F64, count: Size = 0, has_repeated: Bool = false }

fn runner_at(fractal: Fractal, point: Point) -> Runner {
  match fractal {
    :mandelbrot => Runner { x: 0.0, y: 0.0, a: point.re, b: point.im }
    :julia(c) => Runner { x: point.re, y: point.im, a: c.re, b: c.im }
  }
}

fn is_in_circle(x: F64, y: F64) -> Bool { x.mul_add(x, y * y) <= 65_536.0 }

fn Runner.is_open(self) -> Bool { is_in_circle(@x, @y) and not @has_repeated }

// An orbit has repeated itself if it's back where this round began, at a multiple of 16 steps.
fn Runner.run(edit self, limit: Int) {
  (first_x, first_y, first_count) = (@x, @y, @count)
  while @count < limit and @is_open() {
    (@x, @y) = (@x.mul_add(@x, @y.mul_add(-@y, @a)), (2.0 * @x).mul_add(@y, @b))
    @count += 1
    @has_repeated =
      @x == first_x and @y == first_y and (@count - first_count) % 16 == 0 and is_in_circle(@a, @b)
  }
}

fn Runner.escape(self) -> Escape? {
  if is_in_circle(@x, @y) { return none }
  Escape { count: @count, norm: @x.mul_add(@x, @y * @y) }
}

pub data Outcome { escapes: List<Escape?>, limit: Int, is_settled: Bool }

pub fn settle(fractal: Fractal, points: [Point], min_limit: Int, max_limit: Int) -> Outcome {
  var runners = points.map(point => runner_at(fractal, point))
  var limit = min_limit
  loop {
    for edit runner in runners { runner.run(limit) }
    is_settled = not runners.any(runner => runner.is_open())
    if is_settled or limit == max_limit {
      return Outcome { escapes: runners.map(runner => runner.escape()), limit, is_settled }
    }

    limit = min(2 * limit, max_limit)
  }
}

fn settle_in(scene: Scene, points: [Point]) -> Outcome {
  settle(scene.rules.fractal, points, scene.rules.min_limit, scene.rules.max_limit)
}

pub fn draw(scene: Scene) -> (Image, Effort) {
  (width, height) = (scene.view.width, scene.view.height)
  var image = Image { width, height, pixels: List.filled(width * height, color.black) }
  var effort = Effort {}
  for top in 0..height by 64 {
    for left in 0..width by 64 {
      centers = draw_tile(scene, left, top, edit image)
      effort.tiles += 1
      effort.resumed_tiles += Int(centers.limit > scene.rules.min_limit)
      effort.unsettled_tiles += Int(not centers.is_settled)
      effort.highest_limit = max(effort.highest_limit, centers.limit)
    }
  }

  (image, effort)
}

// Returns the outcome for the pixels' centers, which include a margin if edges are smoothed.
fn draw_tile(scene: Scene, left: Int, top: Int, edit image: Image) -> Outcome {
  (right, bottom) = (min(left + 64, image.width), min(top + 64, image.height))
  margin = Int(scene.grid_size > 1)
  width = right - left + 2 * margin
  points = List.filled_by(width * (bottom - top + 2 * margin), i => {
    scene.view.point_at(F64(left - margin + i % width) + 0.5, F64(top - margin + i / width) + 0.5)
  })

  centers = settle_in(scene, points)
  colors = colors_of(scene, centers)
  var edges = List<(Int, Int)>()
  for y in top..bottom {
    for x in left..right {
      at = (y - top + margin) * width + x - left + margin
      image.pixels[y * image.width + x] = colors[at]
      if margin == 0 { continue }
      around = List.filled_by(9, i => colors[at + (i / 3 - 1) * width + i % 3 - 1])
      if around.any(neighbor => color.difference(neighbor, colors[at]) > 8) { edges.push((x, y)) }
    }
  }

  for some_edges in edges.chunks(16_384 / (scene.grid_size * scene.grid_size)) {
    smooth(scene, some_edges, edit image)
  }

  centers
}

fn smooth(scene: Scene, edges: [(Int, Int)], edit image: Image) {
  n = scene.grid_size
  points = List.filled_by(edges.size * n * n, i => {
    (x, y) = edges[i / (n * n)]
    scene.view.point_at(
      F64(x) + (F64(i % n) + 0.5) / F64(n),
      F64(y) + (F64(i / n % n) + 0.5) / F64(n),
    )
  })

  samples = colors_of(scene, settle_in(scene, points))
  for i, (x, y) in edges {
    image.pixels[y * image.width + x] = color.average(samples.chunk(i, n * n))
  }
}

fn colors_of(scene: Scene, outcome: Outcome) -> List<Rgb> {
  outcome.escapes.map(escape => palette.color_of(scene.palette, escape))
}
