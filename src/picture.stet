// Draws a whole picture on all cores, and passes it on as a PNG file.
import parallel
import ./canvas
import ./png
import ./tile { Drawing, Effort, Scene, Tile }
import ./zlib { Checksum }

const tile_size = 64

// Bands of tiles are drawn in strips, whose slowest orbits share lanes. A larger strip would use
// more memory, and a smaller one would leave more lanes empty.
const tiles_per_strip = 100

// Strips are drawn in waves, and kept compressed until their wave is written. A smaller wave would
// leave cores idle more often, while they wait for its slowest strip.
const strips_per_wave = 16

// Calls `add` with each piece of the file, in order. The file records the line `settings`.
pub fn write<E>(
  scene: Scene,
  settings: Str,
  add: fn([u8]) fails E,
  strip_size: Size = tiles_per_strip,
  wave_size: Size = strips_per_wave,
) -> Effort {
  height = scene.view.height

  // A tile with a fine grid has many batches, which fill shared lanes and memory as more tiles
  // would.
  band_size = scene.view.width.ceil_div(tile_size) * scene.grid_size.pow(2).ceil_div(16)
  strip_height = max(strip_size / band_size, 1) * tile_size
  var checksum = Checksum([]), total = Effort {}

  add(png.header(scene.view.width, height, settings))
  for top in 0..height by wave_size * strip_height {
    count = min(wave_size, (height - top).ceil_div(strip_height))
    for (bands, effort) in parallel.filled_by(count, i => {
      strip_top = top + i * strip_height
      draw_strip(scene, strip_top, min(strip_top + strip_height, height))
    }) {
      for band in bands {
        add(band.chunks)
        checksum = checksum.followed_by(band.checksum)
      }

      total.add(effort)
    }
  }

  add(png.trailer(checksum))
  total
}

fn draw_strip(scene: Scene, top: Int, bottom: Int) -> (List<png.Band>, Effort) {
  width = scene.view.width
  var tiles = List<Tile>(), total = Effort {}
  for y in top..bottom by tile_size {
    for x in 0..width by tile_size {
      tiles.push(Tile {
        left: x,
        top: y,
        width: min(tile_size, width - x),
        height: min(tile_size, bottom - y),
      })
    }
  }

  drawings = tile.draw_all(tiles, scene)
  for drawing in drawings { total.add(drawing.effort) }
  bands = drawings.chunks(width.ceil_div(tile_size)).list()
  (parallel.map(bands, band => compress(band, scene)), total)
}

fn compress(band: [Drawing], scene: Scene) -> png.Band {
  margin = scene.margin()
  png.Band(scene.view.width, band[0].canvas.height - 2 * margin, (y, edit row) => {
    for i, drawing in band {
      row.chunk_up_to(i, tile_size * canvas.pixel_size)
        .copy_from(drawing.canvas.row(y + margin, margin))
    }
  })
}
