// Writes a zlib stream (RFC 1950 and 1951) from pieces that can be compressed on separate cores.
//
// A filtered picture is mostly small numbers and runs of zeros, so this looks for runs of one byte
// and leaves the rest to Huffman codes.
import masks
import ./huffman { Code }

pub const header: [u8] = [0x78, 0x01]

const block_size = 1 << 18
const min_run = 3
const max_run = 258
const end_of_block = 256
const symbol_count = 286
const adler_modulus = 65_521

// The Adler-32 checksum of `size` bytes.
pub type Checksum { low: Int = 1, high: Int = 0, size: Int = 0 }

pub fn Checksum.new(bytes: [u8]) -> Checksum {
  var checksum = Checksum {}
  for block in bytes.chunks(block_size) { checksum = checksum.followed_by(block_checksum(block)) }
  checksum
}

// Sums the bytes in 64 columns. A block has 4,096 rows, which is too few for a sum to wrap.
simd fn block_checksum(block: [u8]) -> Checksum {
  require block.size <= block_size

  var lows = [u32(0); 64], highs = [u32(0); 64]
  whole = block.size / 64 * 64
  for at in 0..whole by 64 {
    row = block[at..at + 64]
    for k in 0..64 {
      lows[k] = lows[k] +% u32(row[k])
      highs[k] = highs[k] +% lows[k]
    }
  }

  var low = 1, high = whole
  for k in 0..64 {
    low += lows[k]
    high += 64 * Int(highs[k]) - k * Int(lows[k])
  }

  for byte in block[whole..] {
    low += byte
    high += low
  }

  Checksum { low: low % adler_modulus, high: high % adler_modulus, size: block.size }
}

pub fn Checksum.followed_by(self, next: Checksum) -> Checksum {
  Checksum {
    low: (@low + next.low - 1).floor_mod(adler_modulus),
    high: (@high + next.high + (@low - 1) * next.size).floor_mod(adler_modulus),
    size: @size + next.size,
  }
}

// Part of a stream, which is compressed a block at a time as its bytes arrive.
pub type Piece { pending: List<u8> = [], bits: Bits = Bits {}, checksum: Checksum = Checksum {} }

pub fn Piece.new() -> Piece { Piece {} }

// Adds `size` bytes, which `fill` writes.
pub fn Piece.add(edit self, size: Size, fill: fn(edit [u8])) {
  @pending.grow_by(size, 0)
  fill(edit @pending.last_items(size))
  if @pending.size >= block_size { @compress(@pending.size / block_size * block_size) }
}

fn Piece.compress(edit self, size: Size) {
  for block in @pending[..size].chunks(block_size) { put_block(edit @bits, block) }
  @checksum = @checksum.followed_by(Checksum(@pending[..size]))
  @pending.remove_range(0, size)
}

// Returns whole bytes that can go anywhere between a stream's header and its trailer.
pub fn Piece.finish(take self) -> (List<u8>, Checksum) {
  @compress(@pending.size)

  // An empty stored block pads the piece to a whole byte.
  @bits.put(0, 3)
  @bits.put(0, (8 - @bits.count) % 8)
  @bits.bytes.extend([0, 0, 0xff, 0xff])
  (take @bits.bytes, @checksum)
}

// Returns an empty final block, and the checksum of all that was compressed.
pub fn trailer(checksum: Checksum) -> List<u8> {
  var bytes: List<u8> = [1, 0, 0, 0xff, 0xff]
  bytes.put_be16(u16(checksum.high))
  bytes.put_be16(u16(checksum.low))
  bytes
}

// Bits are written lowest first. The last few wait in `word` until they fill a byte.
type Bits { bytes: List<u8> = [], word: u64 = 0, count: BitCount = 0 }
type BitCount = Int where 0 <= it < 8

fn Bits.put(edit self, value: Int, size: Size) {
  @word |= u64(value) << @count
  for _ in 0..(@count + size) / 8 {
    @bytes.push(u8.wrap(@word))
    @word >>= 8
  }

  @count = (@count + size) % 8
}

// A literal byte, or else a run, whose tokens start at 256 with the shortest.
type Token = u16 where it < token_count

const token_count = 256 + max_run - min_run + 1

inline fn run_token(length: Int) -> Token { Token(256 + length - min_run) }

// A token is written as a symbol's code, and then these extra bits.
data Spelling { symbol: Int, extra: Int = 0, extra_size: Int = 0 }

const spellings: List<Spelling> = List.filled_by(token_count, spelling)

fn spelling(token: Int) -> Spelling {
  if token < 256 { return Spelling { symbol: token } }

  // A run ends with its distance, which is always 1, and whose code is a single 0 bit.
  if token == run_token(max_run) { return Spelling { symbol: 285, extra_size: 1 } }

  // After the first eight lengths, every four symbols take one more extra bit.
  excess = u8(token - 256)
  extra_size = max(excess.bit_width() - 3, 0)
  Spelling {
    symbol: 257 + 4 * extra_size + Int(excess >> extra_size),
    extra: excess % (u8(1) << extra_size),
    extra_size: extra_size + 1,
  }
}

// Returns a bit for each of the 64 bytes from `at` on, which is set if it repeats the one before.
inline fn repeats_at(block: [u8], at: Size) -> u64 {
  if at > 0 and at + 64 <= block.size {
    bytes = block[at - 1..at + 64]
    return masks.bitmask_x64(k => bytes[k + 1] == bytes[k])
  }

  var repeats: u64 = 0
  for i in max(at, 1)..min(at + 64, block.size) {
    repeats |= u64(block[i] == block[i - 1]) << (i - at)
  }

  repeats
}

// Literals are copied this many at a time, and any extra ones are then overwritten.
const literals_at_once = 32

inline fn put_literals(block: [u8], start: Size, end: Size, edit tokens: [Token]) {
  if end + literals_at_once > block.size {
    for i, byte in block[start..end] { tokens[i] = byte }
    return
  }

  var done: Size = 0
  loop {
    bytes = block[start + done..start + done + literals_at_once]
    edit some_tokens = tokens[done..done + literals_at_once]
    for k in 0..literals_at_once { some_tokens[k] = bytes[k] }
    done += literals_at_once
    if start + done >= end { return }
  }
}

// Each stretch of three or more repeats becomes a run, or several if it's long.
simd fn tokenize(block: [u8]) -> List<Token> {
  var tokens = List<Token>(), count: Size = 0, written_to: Size = 0, run_start: Size = 0
  var repeats = repeats_at(block, 0), earlier_triples: u64 = 0, earlier_runs: u64 = 0
  for at in 0..=block.size by 64 {
    later = repeats_at(block, at + 64)
    triples = repeats & ((repeats >> 1) | (later <<% 63)) & ((repeats >> 2) | (later <<% 62))
    in_runs = triples
      | (triples <<% 1)
      | (triples <<% 2)
      | (earlier_triples >> 63)
      | (earlier_triples >> 62)
    after_runs = (in_runs <<% 1) | (earlier_runs >> 63)
    var starts = in_runs & ~after_runs, ends = after_runs & ~in_runs
    (repeats, earlier_triples, earlier_runs) = (later, triples, in_runs)

    // A run that began before these bytes ends before any other starts.
    var is_carried = after_runs & 1 == 1
    while ends != 0 {
      if not is_carried {
        run_start = at + masks.first_set_bit(starts)
        starts = masks.clear_first_set_bit(starts)
      }

      run_end = at + masks.first_set_bit(ends)
      (ends, is_carried) = (masks.clear_first_set_bit(ends), false)
      room = count + run_start - written_to + literals_at_once + (run_end - run_start) / 256
      if room > tokens.size { tokens.grow_to(room + 4096, 0) }
      put_literals(block, written_to, run_start, edit tokens[count..])
      count += run_start - written_to
      written_to = run_start
      while run_end - written_to >= min_run {
        length = min(run_end - written_to, max_run)
        tokens[count] = run_token(length)
        count += 1
        written_to += length
      }
    }

    if starts != 0 { run_start = at + masks.first_set_bit(starts) }
  }

  tokens.truncate(count)
  for byte in block[written_to..] { tokens.push(byte) }
  tokens
}

// Neighboring tokens are often the same, so they take turns between tallies.
fn count_symbols(tokens: [Token]) -> [Int; symbol_count] {
  var tallies = [[u32(0); token_count]; 4], counts = [0; symbol_count]
  for at in 0..tokens.size / 4 {
    four = tokens.chunk(at, 4)
    for k in 0..4 { tallies[k][four[k]] = tallies[k][four[k]] +% 1 }
  }

  for token in tokens.last_items(tokens.size % 4) { tallies[0][token] += 1 }
  for tally in tallies {
    for token, count in tally { counts[spellings[token].symbol] += count }
  }

  counts[end_of_block] = 1
  counts
}

fn put_block(edit bits: Bits, block: [u8]) {
  tokens = tokenize(block)
  counts = count_symbols(tokens)
  codes = huffman.codes_for(counts)
  put_block_header(edit bits, codes)

  var patterns = Patterns {}
  for token, spelling in spellings {
    code = codes[spelling.symbol]
    patterns.bits[token] = u32(code.bits | (spelling.extra << code.length))
    patterns.sizes[token] = PatternSize(code.length + spelling.extra_size)
  }

  var most_bits = 0
  for symbol, count in counts {
    most_bits += count * (codes[symbol].length + (if symbol > end_of_block { 6 } else { 0 }))
  }

  put_tokens(edit bits, tokens, patterns, most_bits)
  bits.put(codes[end_of_block].bits, codes[end_of_block].length)
}

// A code has up to 15 bits, and a run adds up to 6.
type PatternSize = u8 where it <= 21

type Patterns {
  bits: [u32; token_count] = [0; token_count],
  sizes: [PatternSize; token_count] = [0; token_count],
}

// Two tokens go into a word that's stored whole, and the next one overwrites its unfilled bytes.
simd fn put_tokens(edit bits: Bits, tokens: [Token], patterns: Patterns, most_bits: Size) {
  var at = bits.bytes.size, word = bits.word, count: BitCount = bits.count
  bits.bytes.grow_by(most_bits / 8 + 16, 0)
  edit bytes = bits.bytes[..]
  for i in 0..tokens.size / 2 {
    (first, second) = (tokens[2 * i], tokens[2 * i + 1])
    pair = u64(patterns.bits[first]) | (u64(patterns.bits[second]) << patterns.sizes[first])
    word |= pair << count
    filled = count + Int(patterns.sizes[first]) + Int(patterns.sizes[second])
    bytes.store_le64(at, word)
    at += filled >> 3
    (word, count) = (word >> (filled & 56), filled & 7)
  }

  bits.bytes.truncate(at)
  (bits.word, bits.count) = (word, count)
  for last in tokens.last_items(tokens.size % 2) {
    bits.put(patterns.bits[last], patterns.sizes[last])
  }
}

// A header spells out each code's length in four bits. Blocks are too large for that to matter.
const length_codes: List<Code> = huffman.canonical_codes([4; 16])

fn put_block_header(edit bits: Bits, codes: [Code]) {
  bits.put(0b100, 3)  // The block isn't the last, and has codes of its own.
  bits.put(symbol_count - 257, 5)
  bits.put(0, 5)  // There's one distance code.

  // Of the 19 symbols that can describe lengths, the three for repeats come first, and are unused.
  bits.put(19 - 4, 4)
  for _ in 0..3 { bits.put(0, 3) }
  for code in length_codes { bits.put(code.length, 3) }

  for code in codes { bits.put(length_codes[code.length].bits, 4) }
  bits.put(length_codes[1].bits, 4)  // The distance code is one bit long.
}
