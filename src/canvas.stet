// A tile's pixels, kept as bytes so that they can be compared and copied in bulk.
import masks
import ./color { Rgb }

pub const pixel_size = 3

// A pixel is on an edge if it differs from a neighbor by more than this many levels of a channel.
const edge_contrast = 8

// Edges are found a vector of bytes at a time, which can reach past the last pixel.
const vector_size = 64
const pixels_per_vector = vector_size / pixel_size
const first_channels: u64 = 0x1249_2492_4924_9249

pub type Canvas { pub readonly width: Size, pub readonly height: Size, bytes: List<u8> }
  where width < 1 << 16
    and height < 1 << 16
    and bytes.size == width * height * pixel_size + vector_size

// Returns a canvas that's all black.
pub fn Canvas.new(width: Size, height: Size) -> Canvas {
  Canvas { width, height, bytes: List.filled(width * height * pixel_size + vector_size, u8(0)) }
}

// Pixels are numbered row by row.
pub inline fn Canvas.get(self, at: Int) -> Rgb {
  bytes = @bytes[at * pixel_size..(at + 1) * pixel_size]
  [bytes[0], bytes[1], bytes[2]]
}

pub inline fn Canvas.set(edit self, at: Size, pixel: Rgb) {
  @bytes[at * pixel_size..(at + 1) * pixel_size].copy_from(pixel)
}

// Returns the bytes of row y, without `margin` pixels at each end.
pub fn Canvas.row(self, y: Size, margin: Size) -> [u8] {
  @bytes[(y * @width + margin) * pixel_size..((y + 1) * @width - margin) * pixel_size]
}

pub data Place { x: u16, y: u16 }

pub fn Canvas.number_of(self, place: Place) -> Int { Int(place.y) * @width + Int(place.x) }

// Returns the pixels that are on an edge, among those that have eight neighbors, row by row.
pub simd fn Canvas.find_edges(self) -> List<Place> {
  var edges = List<Place>()
  for y in 1..@height - 1 {
    for x in 1..@width - 1 by pixels_per_vector {
      corner = ((y - 1) * @width + x - 1) * pixel_size
      stride = @width * pixel_size
      channels =
        contrasts(@bytes[corner..], @bytes[corner + stride..], @bytes[corner + 2 * stride..])

      inner = (u64(1) << (min(pixels_per_vector, @width - 1 - x) * pixel_size)) - 1
      var found = (channels | (channels >> 1) | (channels >> 2)) & first_channels & inner
      while found != 0 {
        edges.push(Place { x: u16(x + masks.first_set_bit(found) / pixel_size), y: u16(y) })
        found = masks.clear_first_set_bit(found)
      }
    }
  }

  edges
}

// Returns a bit for each byte after the first pixel of `row`, which is set if it stands out.
inline fn contrasts(above: [u8], row: [u8], below: [u8]) -> u64 {
  require min(above.size, min(row.size, below.size)) >= vector_size + 2 * pixel_size

  masks.bitmask_x64(k => {
    (middle, right) = (k + pixel_size, k + 2 * pixel_size)
    highest = max3(
      max3(above[k], above[middle], above[right]),
      max3(row[k], row[middle], row[right]),
      max3(below[k], below[middle], below[right]),
    )

    lowest = min3(
      min3(above[k], above[middle], above[right]),
      min3(row[k], row[middle], row[right]),
      min3(below[k], below[middle], below[right]),
    )

    max(highest - row[middle], row[middle] - lowest) > edge_contrast
  })
}

inline fn max3(a: u8, b: u8, c: u8) -> u8 { max(a, max(b, c)) }
inline fn min3(a: u8, b: u8, c: u8) -> u8 { min(a, min(b, c)) }
