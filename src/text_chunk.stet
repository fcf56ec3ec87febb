// Reads the text in a PNG's tEXt, zTXt or iTXt chunk. It takes a piece at a time, so that a damaged
// size is noticed before it takes in the pixels.
import crc
import gzip
import io

// Without a limit, a small file could fill memory.
const most_unpacked_bytes = 1_000_000

pub data Damaged {}

// The part of a chunk that's still to be read, and the checksum of the rest.
type Rest { size: Size, checksum: u32 }

pub fn holds_text(name: Str) -> Bool { name is "tEXt" | "zTXt" | "iTXt" }

// `input` is just past the keyword and its terminator, which `size` more bytes follow.
pub fn read(edit input: io.Reader, name: Str, keyword: Str, size: Size) -> List<u8> {
  require holds_text(name)

  var rest = Rest { size, checksum: crc.crc32(0, concat([name, keyword])) }, text = List<u8>()
  if rest.read_header(edit input, name) {
    var unpacker = gzip.Decompressor.new(:zlib, most_unpacked_bytes)
    gather(edit text, () => unpacker.next(() => rest.next(edit input))) catch gzip.Error(_) {
      fail Damaged {}
    }
  } else {
    gather(edit text, () => rest.next(edit input))
  }

  if rest.size > 0 or input.fill(4) < 4 or input.buffered().load_be32(0) != rest.checksum {
    fail Damaged {}
  }

  input.skip(4)
  text
}

// Returns whether the text is compressed.
fn Rest.read_header(edit self, edit input: io.Reader, name: Str) -> Bool {
  if name == "tEXt" { return false }
  flag: u8 = if name == "iTXt" { @byte(edit input) } else { 1 }
  method = @byte(edit input)
  if flag > 1 or (flag == 1 and method != 0) { fail Damaged {} }

  // A language and a translated keyword each end with a zero.
  var labels = if name == "iTXt" { 2 } else { 0 }
  while labels > 0 { labels -= Int(@byte(edit input) == 0) }
  flag == 1
}

fn Rest.byte(edit self, edit input: io.Reader) -> u8 {
  piece = @next(edit input, 1) else fail Damaged {}
  piece[0]
}

// Returns none at the chunk's end.
fn Rest.next(edit self, edit input: io.Reader, most: Size = 1 << 16) -> List<u8>? {
  if @size == 0 { return none }
  size = min(input.fill(1), min(@size, most))
  if size == 0 { fail Damaged {} }
  piece = copy input.buffered()[..size]
  input.skip(size)
  @size -= size
  @checksum = crc.crc32(@checksum, piece)
  piece
}

// A text has no zeros.
fn gather<E>(edit text: List<u8>, next: fn() -> List<u8>? fails E) {
  while next() is some(piece) {
    if piece.has(0) { fail Damaged {} }
    text.extend(piece)
  }
}
