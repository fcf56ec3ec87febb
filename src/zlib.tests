import random
import ./decoding { inflate }

fn stream_of(pieces: [List<u8>]) -> List<u8> {
  var stream = copy header, checksum = Checksum([])
  for piece in pieces {
    var compressor = Piece()
    for part in piece.chunks(100_000) {
      compressor.add(part.size, (edit bytes) => bytes.copy_from(part))
    }

    (compressed, its_checksum) = compressor.finish()
    stream.append(compressed)
    checksum = checksum.followed_by(its_checksum)
  }

  stream + trailer(checksum)
}

test "any pieces read back as one stream" (pieces: List<List<u8>>) {
  expect inflate(stream_of(pieces)) == pieces.flat_map(piece => piece)
}

test "runs of every length read back, across blocks, and take little room" {
  var bytes = List<u8>()
  for length in 1..750 { bytes.grow_by(length, u8.wrap(length)) }
  expect bytes.size > block_size

  stream = stream_of([bytes])
  expect inflate(stream) == bytes
  expect stream.size < bytes.size / 100
}

expect trailer(Checksum("Wikipedia")).ends_with([0x11, 0xe6, 0x03, 0x98])

fn plain_tokens(block: [u8]) -> List<Token> {
  var tokens = List<Token>(), at: Size = 0
  while at < block.size {
    var end = at
    while at > 0 and end < min(block.size, at + 258) and block[end] == block[at - 1] { end += 1 }
    tokens.push(if end - at >= 3 { Token(253 + end - at) } else { Token(block[at]) })
    at = if end - at >= 3 { end } else { at + 1 }
  }

  tokens
}

test "runs are found as a plain loop finds them" (seed: u32, stretches: u8) {
  var rng = random.new(seed), block = List<u8>()
  for _ in 0..stretches {
    length = [1, 1, 1 + rng.below(5), 1 + rng.below(70), 257 + rng.below(6)][rng.below(5)]
    block.grow_by(length, u8(rng.below(4)))
  }

  expect tokenize(block) == plain_tokens(block)
}

test "the largest bytes don't overflow a block's checksum" {
  bytes = List.filled(block_size + 65, u8(255))
  n = bytes.size
  expect Checksum(bytes)
    == Checksum { low: (1 + 255 * n) % 65_521, high: (n + 255 * n * (n + 1) / 2) % 65_521, size: n }
}
