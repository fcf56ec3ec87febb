// Writes a PNG file a band of rows at a time, so that a large print is never in memory whole.
// A file is `header`, each band's `chunks` from top to bottom, and then `trailer`.
import crc
import ./canvas { pixel_size }
import ./view { Side }
import ./zlib { Checksum }

const signature: [u8] = [0x89, 'P', 'N', 'G', '\r', '\n', 0x1a, '\n']
const max_chunk_size = 1 << 20
const sub_filter: u8 = 1
const paeth_filter: u8 = 4

pub fn header(width: Side, height: Side) -> List<u8> {
  var fields = List<u8>()
  fields.put_be32(u32(width))
  fields.put_be32(u32(height))
  fields.extend([8, 2, 0, 0, 0])  // 8 bits each of red, green and blue, with no interlacing.
  concat([signature, chunk("IHDR", fields), chunk("sRGB", [0]), chunk("IDAT", zlib.header)])
}

pub data Band { chunks: List<u8>, checksum: Checksum }

pub fn Band.new(pixels: [u8], width: Side) -> Band {
  require pixels.size % (width * pixel_size) == 0

  filtered = filter_rows(pixels, width)
  var chunks = List<u8>()
  for part in zlib.compress_piece(filtered).chunks(max_chunk_size) {
    chunks.append(chunk("IDAT", part))
  }

  Band { chunks, checksum: Checksum(filtered) }
}

// `checksum` is that of all the bands, in order.
pub fn trailer(checksum: Checksum) -> List<u8> {
  chunk("IDAT", zlib.trailer(checksum)) + chunk("IEND", [])
}

fn chunk(name: Str, contents: [u8]) -> List<u8> {
  var bytes = List<u8>()
  bytes.put_be32(u32(contents.size))
  bytes.extend(name)
  bytes.extend(contents)
  bytes.put_be32(crc.crc32(0, bytes[4..]))
  bytes
}

// Replaces each byte by its difference from a guess that's made from the pixels before it.
fn filter_rows(pixels: [u8], width: Side) -> List<u8> {
  row_size = width * pixel_size
  var filtered = List.filled(pixels.size / row_size * (1 + row_size), u8(0))

  // These begin with the black pixel that PNG imagines to the left of each row.
  var row = List.filled(pixel_size + row_size, u8(0)), above = List.filled(row.size, u8(0))
  for y in 0..pixels.size / row_size {
    row[pixel_size..].copy_from(pixels.chunk(y, row_size))

    // The first row can't refer to the band above. Under a row of zeros, Paeth's guess is always
    // the pixel to the left, which is the Sub filter's.
    start = y * (1 + row_size)
    filtered[start] = if y == 0 { sub_filter } else { paeth_filter }
    subtract_guesses(row, above, edit filtered[start + 1..start + 1 + row_size])
    swap(edit row, edit above)
  }

  filtered
}

simd fn subtract_guesses(row: [u8], above: [u8], edit out: [u8]) {
  require row.size == out.size + pixel_size, above.size == row.size

  for i in 0..out.size {
    out[i] = row[i + pixel_size] -% paeth_guess(row[i], above[i + pixel_size], above[i])
  }
}

inline fn paeth_guess(left: u8, up: u8, corner: u8) -> u8 {
  left_error = (i16(up) - i16(corner)).abs()
  up_error = (i16(left) - i16(corner)).abs()
  corner_error = (i16(left) + i16(up) - 2 * i16(corner)).abs()
  if left_error <= min(up_error, corner_error) { return left }
  if up_error <= corner_error { up } else { corner }
}
