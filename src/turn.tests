test "a turn by a multiple of 90 degrees is exact" {
  for quarters in -8..=8 {
    turn = Turn(90.0 * F64(quarters))
    expect (turn.cos, turn.sin)
      == [(1.0, 0.0), (0.0, 1.0), (-1.0, 0.0), (0.0, -1.0)][quarters.floor_mod(4)]
  }
}

test "a turn has its angle's cosine and sine, on either side of a diagonal" {
  for eighths in -2880..=2880 {
    for nudge in [-1e-13, 0.0, 5e-324, 1e-13, 0.1] {
      degrees = F64(eighths) / 8.0 + nudge
      turn = Turn(degrees)
      expect (turn.cos - degrees.to_radians().cos()).abs() < 2e-15
      expect (turn.sin - degrees.to_radians().sin()).abs() < 2e-15
    }
  }
}
