// A Julia set can run out of precision long before its pixels' coordinates do. When orbits pass
// close to 0, squaring shrinks the gaps between them, and adding c then rounds the gaps away. The
// picture turns into blocks there. That can't be told from the view alone, so this follows some
// pixels' orbits. The Mandelbrot set is spared, since each step adds a pixel's own c.
import ./orbit { Fractal, Point, step }
import ./trap { Trap }
import ./view { View }

const probes_per_side = 16

// At any deep zoom, a probe or two may chance to pass right by 0.
const tolerated_probes = 4

// If pixels are farther apart than this, even the square of their gap is far above rounding.
const safe_spacing = 1e-6

// A rounding error that has grown this many times over decides where its orbit goes.
const decisive_growth = 1e12

// A gap only shrinks this far when a cycle in the set is drawing both orbits in.
const vanished_gap = 1e-100

// Once its orbit is in a trap, a gap can't grow this many times over.
const trapped_growth = 1e8

pub fn merges_pixels(fractal: Fractal, view: View, limit: Size, trap: Trap?) -> Bool {
  require if trap is some(known) { fractal == :julia(known.c) }

  :julia(c) = fractal else return false
  if view.spacing > safe_spacing or shrinks_gaps_only_inside(c) { return false }

  shares = List.filled_by(probes_per_side, i => (F64(i) + 0.5) / F64(probes_per_side))
  var merged = 0
  for down in shares {
    for across in shares {
      start = view.point_at(across * F64(view.width), down * F64(view.height))
      merged += Int(merges_with_neighbor(start, c, view.spacing, limit, trap))
    }
  }

  merged > tolerated_probes
}

// A gap only shrinks within 1/2 of 0. For these constants, two steps take that disk into itself.
fn shrinks_gaps_only_inside(c: Point) -> Bool { c.im == 0.0 and -0.75 <= c.re <= 0.25 }

// Returns whether rounding hides the gap to the next pixel's orbit, in a way that would show.
// Orbits inside the set merge too, but they're black either way.
fn merges_with_neighbor(start: Point, c: Point, spacing: F64, limit: Size, trap: Trap?) -> Bool {
  var z = start, gap = spacing, narrowest = spacing
  for count in 1..=limit {
    gap *= 2.0 * z.norm().sqrt() + gap
    narrowest = min(narrowest, gap)
    z = step(z, c)
    if not z.is_in_circle() or gap > narrowest * decisive_growth {
      return narrowest < F64.epsilon()
    }

    if gap < vanished_gap { break }

    // As in a tile, the trap is tried each time that the count doubles.
    if count.count_ones() == 1 and trap is some(known) and known.is_worth_checking_at(count) {
      // A trap may only save time, and mustn't change the verdict. A gap that rounding once hid can
      // go on growing in the trap. If that could still be decisive, the orbit has to be followed.
      is_close_call =
        narrowest < F64.epsilon() and gap * trapped_growth > narrowest * decisive_growth
      if not is_close_call and known.catches(z) { break }
    }
  }

  false
}
