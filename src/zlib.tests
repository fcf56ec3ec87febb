import ./decoding { inflate }

fn stream_of(pieces: [List<u8>]) -> List<u8> {
  var stream = copy header, checksum = Checksum([])
  for piece in pieces {
    stream.append(compress_piece(piece))
    checksum = checksum.followed_by(Checksum(piece))
  }

  stream + trailer(checksum)
}

test "any pieces read back as one stream" (pieces: List<List<u8>>) {
  expect inflate(stream_of(pieces)) == pieces.flat_map(piece => piece)
}

test "runs of every length read back, across blocks, and take little room" {
  var bytes = List<u8>()
  for length in 1..750 { bytes.grow_by(length, u8.wrap(length)) }
  expect bytes.size > block_size

  stream = stream_of([bytes])
  expect inflate(stream) == bytes
  expect stream.size < bytes.size / 100
}

expect trailer(Checksum("Wikipedia")).ends_with([0x11, 0xe6, 0x03, 0x98])
