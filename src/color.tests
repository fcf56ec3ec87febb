test "the average of one color is that color" {
  for level in 0..256 {
    same: Rgb = [u8(level), u8(255 - level), 7]
    expect average([same, same, same]) == same
  }
}

// Half of full light is level 188 in sRGB, and a quarter is 137.
expect average([[255, 255, 0], [255, 0, 0], black, black]) == [188, 137, 0]

expect difference([10, 200, 30], [15, 180, 41]) == 20

test "the mean of the light is the average" (first: Rgb, others: List<Rgb>) {
  var total = light_of(first)
  for other in others {
    for channel in 0..3 { total[channel] += light_of(other)[channel] }
  }

  expect mean(total, u32(1 + others.size)) == average([first] + others)
}
