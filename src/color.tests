// The slow models compare and average single colors with these two functions.

// Returns the largest difference in any channel.
pub fn difference(a: Rgb, b: Rgb) -> Int {
  var largest = 0
  for channel in 0..3 {
    largest = max(largest, (Int(a[channel]) - Int(b[channel])).abs())
  }

  largest
}

// Averages the light, a channel at a time.
pub fn average(samples: [Rgb]) -> Rgb {
  require samples.size > 0

  var mean = black
  for channel in 0..3 {
    total = samples.sum(sample => light_of_level[sample[channel]])
    mean[channel] = level_of_light[total / samples.size]
  }

  mean
}

test "the average of one color is that color" {
  for level in 0..256 {
    same: Rgb = [u8(level), u8(255 - level), 7]
    expect average([same, same, same]) == same
  }
}

// Half of full light is level 188 in sRGB, and a quarter is 137.
expect average([[255, 255, 0], [255, 0, 0], black, black]) == [188, 137, 0]

expect difference([10, 200, 30], [15, 180, 41]) == 20

test "the mean of the light is the average" (first: Rgb, others: List<Rgb>) {
  var total = light_of(first)
  for other in others {
    for channel in 0..3 { total[channel] += light_of(other)[channel] }
  }

  expect mean(total, u32(1 + others.size)) == average([first] + others)
}
