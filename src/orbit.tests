fn escape_count(fractal: Fractal, re: F64, im: F64) -> Int? {
  orbit = fractal.start(Point { re, im }).advanced(1000)
  if orbit.has_escaped() { orbit.count } else { none }
}

test "the plain loop gives the counts that were worked out by hand" {
  expect escape_count(:mandelbrot, 1.0, 0.0) == 5      // 1, 2, 5, 26, 677
  expect escape_count(:mandelbrot, 1.0, 1.0) == 5      // 1+i, 1+3i, -7+7i, 1-97i, -9407-193i
  expect escape_count(:mandelbrot, 0.0, 1.0) is none   // i, -1+i, -i, -1+i
  expect escape_count(:mandelbrot, -2.0, 0.0) is none  // -2, 2, 2
}

test "a point on the circle hasn't escaped, and one that starts outside takes no steps" {
  squaring = Fractal.julia(zero)
  expect escape_count(squaring, 0.0, 256.0) == 1
  expect escape_count(squaring, 0.0, 256.001) == 0
}

// Boll found that the count at -0.75 + εi is close to π / ε. Our large circle adds a few steps.
test "the neck of the Mandelbrot set counts out pi" {
  orbit = Fractal.mandelbrot.start(Point { re: -0.75, im: 0.0001 }).advanced(100_000)
  expect orbit.count == 31_420
}
