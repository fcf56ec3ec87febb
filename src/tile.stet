// Draws one tile. Tiles share nothing, so they can be drawn on any core and in any order.
import ./batch { Batch, Limit }
import ./canvas { Canvas, Place }
import ./color { Light }
import ./lanes { Escapes, Start }
import ./orbit { Fractal, Point }
import ./palette { Palette }
import ./view { View }

// Samples settle in batches of up to this many, which stay in a core's cache.
const samples_per_batch = 16_384

// A sample's id has its pixel's place among the edges, and then this many bits for the sample.
const sample_bits = 8

// The side of the grid of samples in a pixel on an edge. 16 by 16 has one for each 8-bit level.
pub type GridSize = Int where 1 <= it <= 16

// All that decides what a picture looks like.
pub data Scene {
  fractal: Fractal,
  view: View,
  palette: Palette,
  min_limit: Limit,
  max_limit: Limit,
  grid_size: GridSize,
} where min_limit <= max_limit

// A rectangle of pixels.
pub data Tile { left: Int, top: Int, width: Size, height: Size }

// What it took to draw some tiles.
pub data Effort {
  tiles: Int = 0,
  resumed_tiles: Int = 0,
  unsettled_tiles: Int = 0,
  highest_limit: Int = 0,
}

pub fn Effort.add(edit self, other: Effort) {
  @tiles += other.tiles
  @resumed_tiles += other.resumed_tiles
  @unsettled_tiles += other.unsettled_tiles
  @highest_limit = max(@highest_limit, other.highest_limit)
}

fn Scene.settled_batch(self, room: Size, add_points: fn(edit Start)) -> Batch {
  claim @min_limit <= result.limit <= @max_limit

  var batch = Batch(@fractal, @min_limit, room, add_points)
  batch.settle(@max_limit)
  batch
}

// A margin gives a tile's outermost pixels their neighbors, so that smoothing leaves no seams.
pub fn Scene.margin(self) -> Size { Int(@grid_size > 1) }

// Returns the tile's pixels, with their margin.
pub fn Tile.draw(self, scene: Scene) -> (Canvas, Effort) {
  padded = @grown_by(scene.margin())
  batch = scene.settled_batch(
    padded.width * padded.height,
    (edit start) => padded.add_centers(scene.view, edit start),
  )

  var canvas = Canvas(padded.width, padded.height)
  paint(batch.escapes, scene.palette, edit canvas)
  effort = Effort {
    tiles: 1,
    resumed_tiles: Int(batch.limit > scene.min_limit),
    unsettled_tiles: Int(not batch.is_settled()),
    highest_limit: batch.limit,
  }

  if scene.grid_size > 1 {
    for edges in canvas.find_edges().chunks(samples_per_batch / scene.grid_size.pow(2)) {
      padded.smooth(edit canvas, edges, scene)
    }
  }

  (canvas, effort)
}

fn Tile.grown_by(self, margin: Size) -> Tile {
  Tile {
    left: @left - margin,
    top: @top - margin,
    width: @width + 2 * margin,
    height: @height + 2 * margin,
  }
}

// A center's id is its pixel's number.
simd fn Tile.add_centers(self, view: View, edit start: Start) {
  columns = List.filled_by(@width, x => view.pixel_center(@left + x, @top).re)
  ids = List.filled_by(@width * @height, id => id)
  for y in 0..@height {
    (im, row_ids) = (view.pixel_center(@left, @top + y).im, ids.chunk(y, @width))
    start.add(@width, x => (row_ids[x], Point { re: columns[x], im }))
  }
}

simd fn paint(escapes: [Escapes], palette: Palette, edit canvas: Canvas) {
  for found in escapes {
    shades = palette.shades_of(found)
    for k in 0..found.size { canvas.set(found.id[k], palette.shades[shades[k]]) }
  }
}

// Replaces each of the `edges` by the average of a grid of samples.
fn Tile.smooth(self, edit canvas: Canvas, edges: [Place], scene: Scene) {
  tested claim every at in 0..canvas.width * canvas.height {
    edges.any(edge => canvas.number_of(edge) == at) or canvas.get(at) == (old canvas).get(at)
  }

  per_pixel = scene.grid_size * scene.grid_size
  batch = scene.settled_batch(
    edges.size * per_pixel,
    (edit start) => @add_samples(edges, scene, edit start),
  )

  var totals = List.filled(edges.size, color.no_light)
  add_light(batch.escapes, scene.palette, edit totals)
  for i, edge in edges {
    canvas.set(canvas.number_of(edge), color.mean(totals[i], u32(per_pixel)))
  }
}

simd fn Tile.add_samples(self, edges: [Place], scene: Scene, edit start: Start) {
  (view, n) = (scene.view, scene.grid_size)
  xs = edges.map(edge => F64(@left + Int(edge.x)))
  ys = edges.map(edge => F64(@top + Int(edge.y)))
  for sample in 0..n * n {
    (across, down) = ((F64(sample % n) + 0.5) / F64(n), (F64(sample / n) + 0.5) / F64(n))
    start.add(
      edges.size,
      i => ((i <<% sample_bits) | sample, view.point_at(xs[i] + across, ys[i] + down)),
    )
  }
}

simd fn add_light(escapes: [Escapes], palette: Palette, edit totals: [Light]) {
  for found in escapes {
    shades = palette.shades_of(found)
    for k in 0..found.size {
      light = palette.lights[shades[k]]
      edit total = totals[found.id[k] >> sample_bits]

      // This can't wrap, since a pixel has at most 256 samples, of 16 bits each.
      for channel in 0..4 { total[channel] = total[channel] +% light[channel] }
    }
  }
}
