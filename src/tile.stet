// Draws one tile. Tiles share nothing, so they can be drawn on any core and in any order.
import ./batch { Batch, Limit }
import ./color { Rgb }
import ./orbit { Fractal, Point }
import ./palette { Palette }
import ./view { View }

// A pixel is on an edge if it differs from a neighbor by more than this many levels of a channel.
const edge_contrast = 8

// A batch of this many samples stays in a core's cache.
const samples_per_batch = 16_384

// The side of the grid of samples in a pixel on an edge. 16 by 16 has one for each 8-bit level.
pub type GridSize = Int where 1 <= it <= 16

// All that decides what a picture looks like.
pub data Scene {
  fractal: Fractal,
  view: View,
  palette: Palette,
  min_limit: Limit,
  max_limit: Limit,
  grid_size: GridSize,
} where min_limit <= max_limit

// A rectangle of pixels.
pub data Tile { left: Int, top: Int, width: Size, height: Size }

// What it took to draw some tiles.
pub data Effort {
  tiles: Int = 0,
  resumed_tiles: Int = 0,
  unsettled_tiles: Int = 0,
  highest_limit: Int = 0,
}

pub fn Effort.add(edit self, other: Effort) {
  @tiles += other.tiles
  @resumed_tiles += other.resumed_tiles
  @unsettled_tiles += other.unsettled_tiles
  @highest_limit = max(@highest_limit, other.highest_limit)
}

pub fn Scene.settled_batch(self, points: [Point]) -> Batch {
  claim @min_limit <= result.limit <= @max_limit

  var batch = Batch(@fractal, points, @min_limit)
  batch.settle(@max_limit)
  batch
}

fn Scene.colors_of(self, batch: Batch) -> List<Rgb> {
  batch.escapes.map(escape => @palette.color_of(escape))
}

fn Tile.pixel_centers(self, view: View) -> List<Point> {
  var points = List<Point>()
  for y in @top..@top + @height {
    for x in @left..@left + @width { points.push(view.pixel_center(x, y)) }
  }

  points
}

// Returns the tile's pixels, row by row.
pub fn Tile.draw(self, scene: Scene) -> (List<Rgb>, Effort) {
  // A margin gives the outermost pixels their neighbors, so that smoothing leaves no seams.
  margin = Int(scene.grid_size > 1)
  padded = @grown_by(margin)
  batch = scene.settled_batch(padded.pixel_centers(scene.view))
  var pixels = scene.colors_of(batch)
  if scene.grid_size > 1 { padded.smooth(edit pixels, padded.find_edges(pixels), scene) }

  effort = Effort {
    tiles: 1,
    resumed_tiles: Int(batch.limit > scene.min_limit),
    unsettled_tiles: Int(not batch.is_settled()),
    highest_limit: batch.limit,
  }

  (padded.crop(pixels, margin), effort)
}

fn Tile.grown_by(self, margin: Size) -> Tile {
  Tile {
    left: @left - margin,
    top: @top - margin,
    width: @width + 2 * margin,
    height: @height + 2 * margin,
  }
}

fn Tile.crop(self, pixels: [Rgb], margin: Size) -> List<Rgb> {
  var inner = List<Rgb>()
  for y in margin..@height - margin {
    inner.extend(pixels[y * @width + margin..(y + 1) * @width - margin])
  }

  inner
}

// Returns the indexes of the pixels that are on an edge, among those that have eight neighbors.
fn Tile.find_edges(self, pixels: [Rgb]) -> List<Size> {
  to_neighbors = [-1, 1, -@width, @width, -@width - 1, -@width + 1, @width - 1, @width + 1]
  var edges = List<Size>()
  for y in 1..@height - 1 {
    for at in y * @width + 1..(y + 1) * @width - 1 {
      if to_neighbors.any(step => color.difference(pixels[at], pixels[at + step]) > edge_contrast) {
        edges.push(at)
      }
    }
  }

  edges
}

// Replaces each of the `edges` by the average of a grid of samples.
fn Tile.smooth(self, edit pixels: [Rgb], edges: [Size], scene: Scene) {
  claim every at in 0..pixels.size { edges.has(at) or pixels[at] == (old pixels)[at] }

  per_pixel = scene.grid_size * scene.grid_size
  per_batch = samples_per_batch / per_pixel
  for first in 0..edges.size by per_batch {
    end = min(first + per_batch, edges.size)
    samples = scene.colors_of(scene.settled_batch(@sample_points(edges[first..end], scene)))
    for i in 0..end - first {
      pixels[edges[first + i]] = color.average(samples[i * per_pixel..(i + 1) * per_pixel])
    }
  }
}

fn Tile.sample_points(self, edges: [Size], scene: Scene) -> List<Point> {
  offsets = List.filled_by(scene.grid_size, i => (F64(i) + 0.5) / F64(scene.grid_size))
  var points = List<Point>()
  for at in edges {
    (x, y) = (F64(@left + at % @width), F64(@top + at / @width))
    for down in offsets {
      for across in offsets { points.push(scene.view.point_at(x + across, y + down)) }
    }
  }

  points
}
