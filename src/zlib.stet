// Writes a zlib stream (RFC 1950 and 1951) from pieces that can be compressed on separate cores.
//
// A filtered picture is mostly small numbers and runs of zeros, so this looks for runs of one byte
// and leaves the rest to Huffman codes.
import cursor/low_bits { Writer }
import ./huffman { Code }

pub const header: [u8] = [0x78, 0x01]

const block_size = 1 << 18
const min_run = 3
const max_run = 258
const end_of_block = 256
const symbol_count = 286
const adler_modulus = 65_521

// The Adler-32 checksum of `size` bytes.
pub type Checksum { low: Int = 1, high: Int = 0, size: Int = 0 }

pub fn Checksum.new(bytes: [u8]) -> Checksum {
  var low = 1, high = 0
  for block in bytes.chunks(block_size) {
    for byte in block {
      low += byte
      high += low
    }

    (low, high) = (low % adler_modulus, high % adler_modulus)
  }

  Checksum { low, high, size: bytes.size }
}

pub fn Checksum.followed_by(self, next: Checksum) -> Checksum {
  Checksum {
    low: (@low + next.low - 1).floor_mod(adler_modulus),
    high: (@high + next.high + (@low - 1) * next.size).floor_mod(adler_modulus),
    size: @size + next.size,
  }
}

// Returns whole bytes that can go anywhere between a stream's header and its trailer.
pub fn compress_piece(bytes: [u8]) -> List<u8> {
  var writer = Writer.new()
  for block in bytes.chunks(block_size) { put_block(edit writer, block) }

  // An empty stored block pads the piece to a whole byte.
  writer.put(0, 3)
  writer.finish() + [0, 0, 0xff, 0xff]
}

// Returns an empty final block, and the checksum of all that was compressed.
pub fn trailer(checksum: Checksum) -> List<u8> {
  var bytes: List<u8> = [1, 0, 0, 0xff, 0xff]
  bytes.put_be16(u16(checksum.high))
  bytes.put_be16(u16(checksum.low))
  bytes
}

// A literal byte, the end of a block, or the length of a run, which may have extra bits.
data Token { symbol: u16, extra: u8 = 0, extra_size: u8 = 0 }

fn run_token(length: Int) -> Token {
  require min_run <= length <= max_run

  if length == max_run { return Token { symbol: 285 } }

  // After the first eight lengths, every four symbols take one more extra bit.
  excess = u8(length - min_run)
  extra_size = max(excess.bit_width() - 3, 0)
  Token {
    symbol: u16(257 + 4 * extra_size + Int(excess >> extra_size)),
    extra: excess % (u8(1) << extra_size),
    extra_size: u8(extra_size),
  }
}

// Returns how many bytes from `start` on repeat the one before it.
inline fn run_length(block: [u8], start: Size) -> Size {
  if start == 0 { return 0 }
  var end = start
  while end < min(block.size, start + max_run) and block[end] == block[start - 1] { end += 1 }
  end - start
}

fn tokenize(block: [u8]) -> List<Token> {
  var tokens = List<Token>(), at: Size = 0
  while at < block.size {
    length = run_length(block, at)
    if length >= min_run {
      tokens.push(run_token(length))
      at += length
    } else {
      tokens.push(Token { symbol: block[at] })
      at += 1
    }
  }

  tokens.push(Token { symbol: end_of_block })
  tokens
}

fn put_block(edit writer: Writer, block: [u8]) {
  tokens = tokenize(block)
  var counts = [0; symbol_count]
  for token in tokens { counts[token.symbol] += 1 }
  codes = huffman.codes_for(counts)

  put_block_header(edit writer, codes)
  for token in tokens {
    // A run ends with its distance, which is always 1, and whose code is a single 0 bit.
    code = codes[token.symbol]
    size = code.length + Int(token.extra_size) + Int(token.symbol > end_of_block)
    writer.put(code.bits | (Int(token.extra) << code.length), size)
  }
}

// A header spells out each code's length in four bits. Blocks are too large for that to matter.
const length_codes: List<Code> = huffman.canonical_codes([4; 16])

fn put_block_header(edit writer: Writer, codes: [Code]) {
  writer.put(0b100, 3)  // The block isn't the last, and has codes of its own.
  writer.put(symbol_count - 257, 5)
  writer.put(0, 5)  // There's one distance code.

  // Of the 19 symbols that can describe lengths, the three for repeats come first, and are unused.
  writer.put(19 - 4, 4)
  for _ in 0..3 { writer.put(0, 3) }
  for code in length_codes { writer.put(code.length, 3) }

  for code in codes { writer.put(length_codes[code.length].bits, 4) }
  writer.put(length_codes[1].bits, 4)  // The distance code is one bit long.
}
