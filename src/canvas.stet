// A tile's pixels, kept as bytes so that they can be compared and copied in bulk.
import masks
import ./color { Rgb }

pub const pixel_size = 3

// A pixel is on an edge if it differs from a neighbor by more than this many levels of a channel.
const edge_contrast = 8

// Edges are found a vector of bytes at a time, which can reach past the last pixel.
const vector_size = 64
const pixels_per_vector = vector_size / pixel_size
const first_channels: u64 = 0x1249_2492_4924_9249

pub type Canvas { pub readonly width: Size, pub readonly height: Size, bytes: List<u8> }
  where width < 1 << 16
    and height < 1 << 16
    and bytes.size == width * height * pixel_size + vector_size

// Returns a canvas that's all black.
pub fn Canvas.new(width: Size, height: Size) -> Canvas {
  Canvas { width, height, bytes: List.filled(width * height * pixel_size + vector_size, u8(0)) }
}

// Pixels are numbered row by row.
pub inline fn Canvas.get(self, at: Int) -> Rgb {
  bytes = @bytes[at * pixel_size..(at + 1) * pixel_size]
  [bytes[0], bytes[1], bytes[2]]
}

pub inline fn Canvas.set(edit self, at: Size, pixel: Rgb) {
  @bytes[at * pixel_size..(at + 1) * pixel_size].copy_from(pixel)
}

// Returns the bytes of row y, without `margin` pixels at each end.
pub fn Canvas.row(self, y: Size, margin: Size) -> [u8] {
  @bytes[(y * @width + margin) * pixel_size..((y + 1) * @width - margin) * pixel_size]
}

pub data Place { x: u16, y: u16 }

pub fn Canvas.number_of(self, place: Place) -> Int { Int(place.y) * @width + Int(place.x) }

// The rule from NOTES.md. Only a pixel that has all eight neighbors can be on an edge.
pub spec fn Canvas.is_edge(self, x: Int, y: Int) -> Bool {
  opaque

  0 < x < @width - 1
    and 0 < y < @height - 1
    and (@stands_out(x, y, 0) or @stands_out(x, y, 1) or @stands_out(x, y, 2))
}

// Pixels are numbered as in `get`.
pub spec fn Canvas.is_edge_at(self, at: Int) -> Bool {
  opaque

  @width > 0 and @is_edge(at % @width, at / @width)
}

pub proof fn edges_are_numbered(canvas: Canvas, place: Place) {
  require canvas.is_edge(place.x, place.y)
  claim canvas.is_edge_at(canvas.number_of(place))
}

pub spec fn Canvas.differs_only_on_edges_of(self, before: Canvas) -> Bool {
  @width == before.width
    and @height == before.height
    and every at in 0..@width * @height { before.is_edge_at(at) or @get(at) == before.get(at) }
}

spec fn Canvas.stands_out(self, x: Int, y: Int, channel: Int) -> Bool {
  level = @level(x, y, channel)
  any down in -1..=1 {
    any across in -1..=1 { (@level(x + across, y + down, channel) - level).abs() > 8 }
  }
}

spec fn Canvas.level(self, x: Int, y: Int, channel: Int) -> Int {
  @bytes.get((y * @width + x) * pixel_size + channel) else 0
}

// Returns the pixels that are on an edge, row by row.
pub simd fn Canvas.find_edges(self) -> List<Place> {
  claim every place: Place { result.count_of(place) == Int(@is_edge(place.x, place.y)) }

  var edges = List<Place>()
  for y in 1..@height - 1 {
    invariant @lists_edges_before(edges, 0, y)

    for x in 1..@width - 1 by pixels_per_vector {
      invariant @lists_edges_before(edges, x, y)

      add_places(edit edges, @edges_from(x, y), x, y)
    }
  }

  edges
}

spec fn Canvas.lists_edges_before(self, edges: [Place], x: Int, y: Int) -> Bool {
  every place: Place {
    edges.count_of(place)
      == Int(@is_edge(place.x, place.y) and (place.y < y or (place.y == y and place.x < x)))
  }
}

// Returns a bit for the first channel of each edge, among a vector's worth of pixels.
inline fn Canvas.edges_from(self, x: Size, y: Size) -> u64 {
  proved require 0 < x < @width - 1, 0 < y < @height - 1
  claim result & ~first_channels == 0
  claim every k in 0..pixels_per_vector { has_bit(result, k * pixel_size) == @is_edge(x + k, y) }

  corner = ((y - 1) * @width + x - 1) * pixel_size
  stride = @width * pixel_size
  channels = contrasts(@bytes[corner..], @bytes[corner + stride..], @bytes[corner + 2 * stride..])
  prove every k in 0..pixels_per_vector {
    every channel in 0..pixel_size {
      has_bit(channels, k * pixel_size + channel) == @stands_out(x + k, y, channel)
    }
  }

  any_channel(channels, min(pixels_per_vector, @width - 1 - x))
}

// Merges the bits of each of the first few pixels into its first channel's.
inline fn any_channel(channels: u64, pixels: Size) -> u64 {
  proved require pixels <= pixels_per_vector
  claim result & ~first_channels == 0
  claim every k in 0..pixels_per_vector {
    has_bit(result, 3 * k)
      == (k < pixels
        and (has_bit(channels, 3 * k)
          or has_bit(channels, 3 * k + 1)
          or has_bit(channels, 3 * k + 2)))
  }

  inner = (u64(1) << (pixels * pixel_size)) - 1
  (channels | (channels >> 1) | (channels >> 2)) & first_channels & inner
}

inline fn add_places(edit edges: List<Place>, pixels: u64, x: Size, y: Size) {
  proved require pixels & ~first_channels == 0
  claim every place: Place {
    edges.count_of(place)
      == (old edges).count_of(place)
        + Int(place.y == y and has_bit(pixels, (place.x - x) * pixel_size))
  }

  var found = pixels
  while found != 0 {
    invariant found & ~first_channels == 0
    invariant every place: Place {
      edges.count_of(place) + Int(place.y == y and has_bit(found, (place.x - x) * pixel_size))
        == (old edges).count_of(place)
          + Int(place.y == y and has_bit(pixels, (place.x - x) * pixel_size))
    }

    prove masks.first_set_bit(found) % pixel_size == 0
    edges.push(Place { x: u16(x + masks.first_set_bit(found) / pixel_size), y: u16(y) })
    found = masks.clear_first_set_bit(found)
  }
}

// Returns a bit for each byte after the first pixel of `row`, which is set if it stands out.
inline fn contrasts(above: [u8], row: [u8], below: [u8]) -> u64 {
  require min(above.size, min(row.size, below.size)) >= vector_size + 2 * pixel_size

  masks.bitmask_x64(k => {
    (middle, right) = (k + pixel_size, k + 2 * pixel_size)
    highest = max3(
      max3(above[k], above[middle], above[right]),
      max3(row[k], row[middle], row[right]),
      max3(below[k], below[middle], below[right]),
    )

    lowest = min3(
      min3(above[k], above[middle], above[right]),
      min3(row[k], row[middle], row[right]),
      min3(below[k], below[middle], below[right]),
    )

    max(highest - row[middle], row[middle] - lowest) > edge_contrast
  })
}

inline fn max3(a: u8, b: u8, c: u8) -> u8 { max(a, max(b, c)) }
inline fn min3(a: u8, b: u8, c: u8) -> u8 { min(a, min(b, c)) }
