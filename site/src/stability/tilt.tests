type Heel = Int where -60 <= it <= 60

test "a tile's wet part is the share of its points that are under the surface" (
  heel: Heel,
  depth: u8,
) {
  (angle, level) = (F64(heel.abs()).to_radians(), F64(depth) / 170.0)
  wet = List
    .filled_by(10_000, k => (F64(k % 100) + 0.5, F64(k / 100) + 0.5))
    .count(((x, y)) => (x * angle.sin() + y * angle.cos()) / 100.0 < level)
  expect Tilt(heel).wet_part((level * tile_height).to_int_clamped()).is_near(F64(wet) / 1e4, 0.011)
}

test "water falls through just the tiles that a plumb line does" (heel: Heel) {
  (tilt, angle) = (Tilt(heel), F64(heel).to_radians())
  var stream = tilt.from_middle(Tile { column: 50, row: 40 })
  for _ in 0..40 {
    stream = tilt.fall(stream)
    tile = Tile.from_index(stream.index)
    aside = F64(tile.column - 50) * angle.cos() - F64(40 - tile.row) * angle.sin()
    expect aside.abs() <= (angle.cos() + angle.sin().abs()) / 2.0 + 1e-4
  }
}
