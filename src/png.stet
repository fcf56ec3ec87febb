// Writes a PNG file a band of rows at a time, so that a large print is never in memory whole.
// A file is `header`, each band's `chunks` from top to bottom, and then `trailer`.
import crc
import ./canvas { pixel_size }
import ./view { Side }
import ./zlib { Checksum }

pub const signature: [u8] = [0x89, 'P', 'N', 'G', '\r', '\n', 0x1a, '\n']

// A text chunk that holds a picture's settings begins with this keyword and its terminator.
pub const settings_keyword = "fractal\0"

const max_chunk_size = 1 << 20
pub const chunk_overhead = 12
const sub_filter: u8 = 1
const paeth_filter: u8 = 4

pub fn header(width: Side, height: Side, settings: Str) -> List<u8> {
  var fields = List<u8>()
  fields.put_be32(u32(width))
  fields.put_be32(u32(height))
  fields.extend([8, 2, 0, 0, 0])  // 8 bits each of red, green and blue, with no interlacing.
  concat([
    signature,
    chunk("IHDR", fields),
    chunk("sRGB", [0]),
    chunk("tEXt", concat([settings_keyword, settings])),
    chunk("IDAT", zlib.header),
  ])
}

pub data Band { chunks: List<u8>, checksum: Checksum }

// `fill_row` writes the pixels of the row with that number.
pub fn Band.new(width: Side, height: Size, fill_row: fn(Size, edit [u8])) -> Band {
  // These begin with the black pixel that PNG imagines to the left of each row.
  var row = List.filled((1 + width) * pixel_size, u8(0)), above = List.filled(row.size, u8(0))
  var piece = zlib.Piece()
  for y in 0..height {
    fill_row(y, edit row[pixel_size..])
    piece.add(1 + width * pixel_size, (edit filtered) => {
      // The first row can't refer to the band above. Under a row of zeros, Paeth's guess is always
      // the pixel to the left, which is the Sub filter's.
      filtered[0] = if y == 0 { sub_filter } else { paeth_filter }
      subtract_guesses(row, above, edit filtered[1..])
    })

    swap(edit row, edit above)
  }

  (compressed, checksum) = piece.finish()
  var chunks = List<u8>()
  chunks.reserve_exact(compressed.size + chunk_overhead * compressed.size.ceil_div(max_chunk_size))
  for part in compressed.chunks(max_chunk_size) { put_chunk(edit chunks, "IDAT", part) }
  Band { chunks, checksum }
}

// `checksum` is that of all the bands, in order.
pub fn trailer(checksum: Checksum) -> List<u8> {
  chunk("IDAT", zlib.trailer(checksum)) + chunk("IEND", [])
}

fn chunk(name: Str, contents: [u8]) -> List<u8> {
  var bytes = List<u8>()
  put_chunk(edit bytes, name, contents)
  bytes
}

fn put_chunk(edit bytes: List<u8>, name: Str, contents: [u8]) {
  bytes.put_be32(u32(contents.size))
  start = bytes.size
  bytes.extend(name)
  bytes.extend(contents)
  bytes.put_be32(crc.crc32(0, bytes[start..]))
}

// Replaces each byte by its difference from a guess that's made from the pixels before it.
simd fn subtract_guesses(row: [u8], above: [u8], edit out: [u8]) {
  require row.size == out.size + pixel_size, above.size == row.size

  for i in 0..out.size {
    out[i] = row[i + pixel_size] -% paeth_guess(row[i], above[i + pixel_size], above[i])
  }
}

inline fn paeth_guess(left: u8, up: u8, corner: u8) -> u8 {
  left_error = (i16(up) - i16(corner)).abs()
  up_error = (i16(left) - i16(corner)).abs()
  corner_error = (i16(left) + i16(up) - 2 * i16(corner)).abs()
  if left_error <= min(up_error, corner_error) { return left }
  if up_error <= corner_error { up } else { corner }
}
