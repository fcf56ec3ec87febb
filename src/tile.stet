// Draws one tile. Tiles share nothing, so they can be drawn on any core and in any order.
import ./batch { Batch, Limit }
import ./color { Rgb }
import ./orbit { Fractal, Point }
import ./palette { Palette }
import ./view { View }

// All that decides what a picture looks like.
pub data Scene {
  fractal: Fractal,
  view: View,
  palette: Palette,
  min_limit: Limit,
  max_limit: Limit,
} where min_limit <= max_limit

// A rectangle of pixels.
pub data Tile { left: Int, top: Int, width: Size, height: Size }

// What it took to draw some tiles.
pub data Effort {
  tiles: Int = 0,
  resumed_tiles: Int = 0,
  unsettled_tiles: Int = 0,
  highest_limit: Int = 0,
}

pub fn Effort.add(edit self, other: Effort) {
  @tiles += other.tiles
  @resumed_tiles += other.resumed_tiles
  @unsettled_tiles += other.unsettled_tiles
  @highest_limit = max(@highest_limit, other.highest_limit)
}

pub fn Scene.settled_batch(self, points: [Point]) -> Batch {
  claim @min_limit <= result.limit <= @max_limit
  claim result.is_settled() or result.limit == @max_limit

  var batch = Batch(@fractal, points, @min_limit)
  batch.settle(@max_limit)
  batch
}

fn Tile.pixel_centers(self, view: View) -> List<Point> {
  var points = List<Point>()
  for y in @top..@top + @height {
    for x in @left..@left + @width { points.push(view.pixel_center(x, y)) }
  }

  points
}

// Returns the tile's pixels, row by row.
pub fn Tile.draw(self, scene: Scene) -> (List<Rgb>, Effort) {
  batch = scene.settled_batch(@pixel_centers(scene.view))
  pixels = batch.escapes.map(escape => scene.palette.color_of(escape))
  effort = Effort {
    tiles: 1,
    resumed_tiles: Int(batch.limit > scene.min_limit),
    unsettled_tiles: Int(not batch.is_settled()),
    highest_limit: batch.limit,
  }

  (pixels, effort)
}
