import vectors { vec2 }
import ./hull

const tile = Tile { column: 10, row: 20 }

// The steps are counted from the tile's bottom left corner.
fn to_tile_from(across: Steps, up: Steps) -> Int {
  Reach { x: 40_960 + across, y: 81_920 + up, radius_squared: 0 }.to_tile(tile)
}

test to_tile_from {
  2000, 2000 => 0
  4096, 4096 => 0
  -7, 2000   => 49
  2000, 4103 => 49
  -3, -4     => 25
  4099, 4100 => 25
}

test "a reach in meters is put in steps, from the port edge of the grid" {
  expect hull.reach_around(vec2(-1.0, 2.0), 0.5)
    == Reach { x: 188_416, y: 32_768, radius_squared: 8192 * 8192 }
}
