// Draws a whole picture on all cores, and passes it on as a PNG file.
import parallel
import ./png
import ./tile { Effort, Scene, Tile }
import ./zlib { Checksum }

const tile_size = 64

// Bands of tiles are drawn in waves. A larger wave would use more memory, and a smaller one would
// leave cores idle more often, while they wait for its slowest tile.
const tiles_per_wave = 2048

// Calls `add` with each piece of the file, in order.
pub fn write<E>(scene: Scene, add: fn([u8]) fails E, wave_size: Size = tiles_per_wave) -> Effort {
  band_count = scene.view.height.ceil_div(tile_size)
  bands_per_wave = wave_size.ceil_div(scene.view.width.ceil_div(tile_size))
  var checksum = Checksum([]), total = Effort {}

  add(png.header(scene.view.width, scene.view.height))
  for first in 0..band_count by bands_per_wave {
    count = min(bands_per_wave, band_count - first)
    for (band, effort) in parallel.filled_by(
      count,
      i => draw_band(scene, (first + i) * tile_size),
    ) {
      add(band.chunks)
      checksum = checksum.followed_by(band.checksum)
      total.add(effort)
    }
  }

  add(png.trailer(checksum))
  total
}

fn draw_band(scene: Scene, top: Int) -> (png.Band, Effort) {
  width = scene.view.width
  height = min(tile_size, scene.view.height - top)
  tiles = List.filled_by(width.ceil_div(tile_size), i => {
    Tile { left: i * tile_size, top, width: min(tile_size, width - i * tile_size), height }
  })

  drawn = parallel.map(tiles, tile => tile.draw(scene))

  var rows = List<u8>(), total = Effort {}
  for y in 0..height {
    for (canvas, _) in drawn { rows.extend(canvas.row(y + scene.margin(), scene.margin())) }
  }

  for (_, effort) in drawn { total.add(effort) }
  (png.Band(rows, width), total)
}
