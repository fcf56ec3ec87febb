// A pixel's red, green and blue, in sRGB.
pub type Rgb = [u8; 3]

pub const black: Rgb = [0, 0, 0]
