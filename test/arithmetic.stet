// The proofs about the lanes say nothing if `arithmetic_holds_at` is false of even one input. So
// this tries it on millions, aimed at where it's closest to failing.
import random { Rng }
import /src/orbit { Point, step, zero }
import /src/shortcuts { arithmetic_holds_at }

const random_cases = 5_000_000

// Zero, the smallest floats, the limit for halving, the circle, and where squares overflow.
const sizes = [
  0.0,
  5e-324,
  2.3e-308,
  1e-200,
  1.0,
  181.01933598375618,
  256.0,
  65_792.0,
  1.3407807929942596e154,
  F64.max_value(),
]

fn landmarks() -> List<F64> {
  var numbers: List<F64> = [F64.nan()]
  for size in sizes {
    for near in [size.nextafter(0.0), size, size.nextafter(F64.infinity())] {
      numbers.extend([near, -near])
    }
  }

  numbers
}

fn any_float(edit rng: Rng) -> F64 {
  number = match rng.below(4) {
    0 => F64.from_bits(rng.next())
    1 => sizes[rng.below(sizes.size)] * 2.0 * rng.float()
    2 => (1.0 + rng.float()).ldexp(rng.between(-1074, 20))
    else => 300.0 * rng.float()
  }

  if rng.chance(0.5) { number } else { -number }
}

// Parts with few bits have exact squares, which adding c can cancel altogether.
fn any_point(edit rng: Rng) -> Point {
  if rng.chance(0.75) {
    return Point { re: any_float(edit rng), im: any_float(edit rng) }
  }

  exponent = rng.between(-560, 520)
  Point {
    re: F64(rng.between(-15, 15)).ldexp(exponent),
    im: F64(rng.between(-15, 15)).ldexp(exponent),
  }
}

// Returns the number or one of its neighbors.
fn nudged(number: F64, edit rng: Rng) -> F64 {
  number.nextafter([-F64.infinity(), number, F64.infinity()][rng.below(3)])
}

fn hard_constant(z: Point, edit rng: Rng) -> Point {
  square = step(z, zero)
  aim = match rng.below(5) {
    0 => Point { re: -square.re, im: -square.im }
    1 => Point { re: any_float(edit rng), im: -square.im }
    2 => Point { re: z.re.copysign(-square.re), im: z.re.copysign(-square.im) }
    3 => Point { re: 256.0 - square.re, im: any_float(edit rng) }
    else => Point { re: any_float(edit rng), im: any_float(edit rng) }
  }

  Point { re: nudged(aim.re, edit rng), im: nudged(aim.im, edit rng) }
}

fn other_zero(number: F64) -> F64 {
  if number == 0.0 { -number } else { number }
}

fn check(z: Point, c: Point) {
  if arithmetic_holds_at(z, Point { re: other_zero(z.re), im: z.im }, c)
      and arithmetic_holds_at(z, Point { re: z.re, im: other_zero(z.im) }, c) {
    return
  }

  panic("the arithmetic fails at z = {z.re},{z.im} and c = {c.re},{c.im}")
}

fn main() {
  numbers = landmarks()
  points = numbers.flat_map(re => numbers.map(im => Point { re, im }))
  for z in points {
    for c in points { check(z, c) }
  }

  var rng = random.new(1)
  for _ in 0..random_cases {
    z = any_point(edit rng)
    check(z, hard_constant(z, edit rng))
  }
}
