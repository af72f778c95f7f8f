type Heel = Int where -60 <= it <= 60

test "a tile's wet part is the share of its points that are under the surface" (
  heel: Heel,
  depth: u8,
) {
  (angle, level) = (F64(heel.abs()).to_radians(), F64(depth) / 170.0)
  wet = List
    .filled_by(10_000, k => (F64(k % 100) + 0.5, F64(k / 100) + 0.5))
    .count(((x, y)) => (x * angle.sin() + y * angle.cos()) / 100.0 < level)
  expect Tilt(heel).wet_part((level * tile_height).to_int_clamped()).is_near(F64(wet) / 1e4, 0.011)
}

test "water falls within a tile or two of plumb" (heel: Heel) {
  tilt = Tilt(heel)
  var tile = Tile { column: 50, row: 40 }
  while tile.row > 20 {
    if tilt.falls_sideways(tile) { tile.column += tilt.low_side } else { tile.row -= 1 }
  }

  angle = F64(heel).to_radians()
  expect (F64(tile.column - 50) * angle.cos() - 20.0 * angle.sin()).abs() < 1.4
}
