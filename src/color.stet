// Pixels' colors, and how to average them.
import colors

// A pixel's red, green and blue, in sRGB.
pub type Rgb = [u8; 3]

pub const black: Rgb = [0, 0, 0]

// These convert between sRGB's levels and amounts of light.
const full_light = 65_535

const light_of_level: List<Int> =
  List.filled_by(256, level => scaled(colors.srgb_to_linear(F64(level) / 255.0), full_light))

const level_of_light: List<u8> = List.filled_by(
  full_light + 1,
  light => u8(scaled(colors.linear_to_srgb(F64(light) / F64(full_light)), 255)),
)

fn scaled(share: F64, full: Size) -> Int {
  (share * F64(full)).round().to_int(0, full) else panic("a share is from 0 to 1")
}

// Amounts of red, green and blue light. The fourth number is only there to fill a vector.
pub type Light = [u32; 4]

pub const no_light: Light = [0, 0, 0, 0]

pub inline fn light_of(pixel: Rgb) -> Light {
  var light = no_light
  for channel in 0..3 { light[channel] = u32(light_of_level[pixel[channel]]) }
  light
}

// This can't wrap, since a pixel has at most 256 samples, of 16 bits each.
pub inline fn add_light(edit total: Light, light: Light) {
  for channel in 0..4 { total[channel] = total[channel] +% light[channel] }
}

// Returns the average of some samples, from the sum of their light. An eye averages light too, and
// averaging the levels would darken fine, bright detail.
pub inline fn mean(total: Light, samples: u32) -> Rgb {
  var pixel = black
  for channel in 0..3 { pixel[channel] = level_of_light[total[channel] / samples] }
  pixel
}
