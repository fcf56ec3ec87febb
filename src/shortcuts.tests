// test/arithmetic.stet tries the inputs at which this is closest to failing.
test "the arithmetic holds for any floats" (z: Point, twin: Point, c: Point) {
  expect arithmetic_holds_at(z, z, c) and arithmetic_holds_at(z, twin, c)
}

test "halving would lose a bit of a subnormal, which is why it isn't allowed there" {
  c = Point { re: -1.9, im: F64.from_bits(3) }
  expect not can_halve(zero, c)
  expect bits_of(two_steps(zero, c)) != bits_of(step(step(zero, c), c))
}
