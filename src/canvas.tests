import random
import ./color

type Width = Int where 1 <= it <= 66
type Height = Int where 1 <= it <= 5

test "the edges are the inner pixels that differ from a neighbor by more than 8" (
  seed: u32,
  width: Width,
  height: Height,
) {
  var rng = random.new(seed), canvas = Canvas(width, height), edges = List<Place>()
  darkest = rng.below(247)
  for at in 0..width * height {
    var pixel = color.black
    for edit channel in pixel { channel = u8(darkest + rng.below(10)) }
    canvas.set(at, pixel)
  }

  for y in 1..height - 1 {
    for x in 1..width - 1 {
      around = List.filled_by(9, i => canvas.get((y + i / 3 - 1) * width + x + i % 3 - 1))
      if around.any(neighbor => color.difference(neighbor, around[4]) > 8) {
        edges.push(Place { x: u16(x), y: u16(y) })
      }
    }
  }

  expect canvas.find_edges() == edges
}
