// Slow decoders for the tests, written from the formats' specifications.
import crc
import cursor/low_bits { Reader }
import ./color { Rgb }

// Maps a code's length and value to its symbol.
type Alphabet = Map<(Int, Int), Int>

fn alphabet(lengths: [Int]) -> Alphabet {
  var symbols = Alphabet(), next = 0
  for length in 1..=15 {
    for symbol, its_length in lengths {
      if its_length != length { continue }
      symbols[(length, next)] = symbol
      next += 1
    }

    next *= 2
  }

  symbols
}

fn read_symbol(edit bits: Reader, symbols: Alphabet) -> Int {
  var code = 0
  for length in 1..=15 {
    code = 2 * code + bits.unsigned(1)
    if symbols.get((length, code)) is some(symbol) { return symbol }
  }

  panic("no symbol has this code")
}

const length_order = [16, 17, 18, 0, 8, 7, 9, 6, 10, 5, 11, 4, 12, 3, 13, 2, 14, 1, 15]

const shortest_matches = [
  3, 4, 5, 6, 7, 8, 9, 10, 11, 13, 15, 17, 19, 23, 27, 31, 35, 43, 51, 59, 67, 83, 99, 115, 131,
  163, 195, 227, 258,
]

const extra_sizes = [
  0, 0, 0, 0, 0, 0, 0, 0, 1, 1, 1, 1, 2, 2, 2, 2, 3, 3, 3, 3, 4, 4, 4, 4, 5, 5, 5, 5, 0,
]

// This leaves out repeated code lengths and far distances, which the program never writes.
fn read_dynamic_block(edit bits: Reader, edit out: List<u8>) {
  literal_count = 257 + bits.unsigned(5)
  distance_count = 1 + bits.unsigned(5)
  var header_lengths = [0; 19], lengths = List<Int>()
  for i in 0..4 + bits.unsigned(4) { header_lengths[length_order[i]] = bits.unsigned(3) }
  header_symbols = alphabet(header_lengths)
  for _ in 0..literal_count + distance_count {
    lengths.push(read_symbol(edit bits, header_symbols))
  }

  expect lengths.all(length => length <= 15)

  literals = alphabet(lengths[..literal_count])
  distances = alphabet(lengths[literal_count..])
  loop {
    symbol = read_symbol(edit bits, literals)
    if symbol == 256 { return }
    if symbol < 256 {
      out.push(u8(symbol))
      continue
    }

    length = shortest_matches[symbol - 257] + bits.unsigned(extra_sizes[symbol - 257])
    distance = 1 + read_symbol(edit bits, distances)
    expect distance <= 4
    for _ in 0..length { out.push(out[out.size - distance]) }
  }
}

pub fn inflate(stream: [u8]) -> List<u8> {
  expect stream[0] == 0x78 and stream.load_be16(0) % 31 == 0
  var bits = low_bits.reader(stream[2..stream.size - 4]), out = List<u8>(), is_last = false
  while not is_last {
    is_last = bits.unsigned(1) == 1
    kind = bits.unsigned(2)
    if kind == 2 {
      read_dynamic_block(edit bits, edit out)
    } else {
      expect kind == 0 and bits.align() == 0 and bits.unsigned(32) == 0xffff_0000
    }
  }

  var low = 1, high = 0
  for byte in out {
    low = (low + byte) % 65_521
    high = (high + low) % 65_521
  }

  expect bits.remaining() == 0 and stream.load_be32(stream.size - 4) == high * 65_536 + low
  out
}

pub data Image { width: Int, height: Int, pixels: List<Rgb> }

pub fn decode_png(file: [u8]) -> Image {
  expect file.starts_with([137, 80, 78, 71, 13, 10, 26, 10])
  var at = 8, names = List<Text>(), stream = List<u8>()
  while at < file.size {
    end = at + 8 + Int(file.load_be32(at))
    expect file.load_be32(end) == crc.crc32(0, file[at + 4..end])
    names.push(file[at + 4..at + 8].utf8_lossy())
    if names.last() == "IDAT" { stream.extend(file[at + 8..end]) }
    at = end + 4
  }

  names.dedup()
  expect names.join(" ") == "IHDR sRGB tEXt IDAT IEND" and file[24..29] == [8, 2, 0, 0, 0]
  (width, height) = (Int(file.load_be32(16)), Int(file.load_be32(20)))
  Image { width, height, pixels: unfilter(inflate(stream), width, height) }
}

fn unfilter(rows: [u8], width: Int, height: Int) -> List<Rgb> {
  expect rows.size == height * (1 + 3 * width)
  var pixels = List.filled(width * height, color.black)
  for y in 0..height {
    row = rows[y * (1 + 3 * width)..]
    expect row[0] is 1 | 4
    for i in 0..3 * width {
      (at, channel) = (y * width + i / 3, i % 3)
      a = if i >= 3 { Int(pixels[at - 1][channel]) } else { 0 }
      b = if y > 0 { Int(pixels[at - width][channel]) } else { 0 }
      c = if i >= 3 and y > 0 { Int(pixels[at - width - 1][channel]) } else { 0 }
      var guess = a
      for other in [b, c] {
        if row[0] == 4 and (a + b - c - other).abs() < (a + b - c - guess).abs() { guess = other }
      }

      pixels[at][channel] = u8.wrap(guess + row[1 + i])
    }
  }

  pixels
}
