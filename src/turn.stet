// How far a fractal is turned in its picture.

// An angle counts counterclockwise.
pub type Degrees = F64 where -360.0 <= it <= 360.0, "has to be from -360 to 360"

// One of the two is at least √½, so a step along a row or a column always changes a coordinate.
pub type Turn { pub readonly cos: F64, pub readonly sin: F64 }
  where cos.abs() <= 1.0 and sin.abs() <= 1.0 and (cos.abs() >= 0.7 or sin.abs() >= 0.7)

// Whole quarter turns are made by swapping, since a right angle in radians would be rounded.
pub fn Turn.new(degrees: F64) -> Turn {
  claim if degrees == 0.0 { result.cos == 1.0 and result.sin == 0.0 }

  quarters = (degrees / 90.0).round()
  rest = (degrees - 90.0 * quarters).to_radians()
  (cos, sin) = if rest == 0.0 { (1.0, 0.0) } else { (rest.cos(), rest.sin()) }
  match (quarters.to_int() else panic("an angle is finite")).floor_mod(4) {
    0 => Turn { cos, sin }
    1 => Turn { cos: -sin, sin: cos }
    2 => Turn { cos: -cos, sin: -sin }
    else => Turn { cos: sin, sin: -cos }
  }
}
