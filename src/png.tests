import random
import ./color
import ./decoding { Image, decode_png }

type Small = Int where 1 <= it <= 30

test "any pixels read back, however they're cut into bands" (
  seed: u32,
  width: Small,
  height: Small,
  band_height: Small,
  brightest: u8,
) {
  // Dim pictures have many ties between Paeth's guesses.
  var rng = random.new(seed), pixels = List.filled(width * height, color.black)
  for edit pixel in pixels {
    for edit channel in pixel { channel = u8(rng.below(Int(brightest) + 1)) }
  }

  var file = header(width, height, "--zoom 1"), checksum = Checksum([])
  for rows in pixels.chunks(width * band_height) {
    band = Band(width, rows.size / width, (y, edit row) => {
      row.copy_from(rows.chunk(y, width).flat_map(pixel => pixel.list()))
    })

    file.extend(band.chunks)
    checksum = checksum.followed_by(band.checksum)
  }

  expect decode_png(file + trailer(checksum)) == Image { width, height, pixels }
}
