// A circle in the ship's cross-section, such as the pump can draw from or a drop can be shoved
// within. It's measured in steps, and lengths are kept squared, so that they're whole numbers.
import ./grid { Spot, Tile, tile_steps }

// A hand can be dragged well off the grid.
pub const farthest = 1_000_000
pub type Steps = Int where -farthest <= it <= farthest

pub data Reach { x: Steps, y: Steps, radius_squared: Int }

// The square of the distance from its center.
pub fn Reach.to_spot(self, spot: Spot) -> Int {
  (spot.x - @x) * (spot.x - @x) + (spot.y - @y) * (spot.y - @y)
}

pub fn Reach.has(self, spot: Spot) -> Bool { @to_spot(spot) <= @radius_squared }

// The square of the distance from its center to the nearest point of a tile, edges included.
pub fn Reach.to_tile(self, tile: Tile) -> Int {
  claim every spot: Spot {
    if spot.tile() == tile { result <= @to_spot(spot) }
  }

  across = @x.clamp(tile.column * tile_steps, (tile.column + 1) * tile_steps) - @x
  up = @y.clamp(tile.row * tile_steps, (tile.row + 1) * tile_steps) - @y
  across * across + up * up
}

pub fn Reach.touches(self, tile: Tile) -> Bool { @to_tile(tile) <= @radius_squared }

// The spot in a tile that's nearest to its center.
pub fn Reach.nearest_in(self, tile: Tile) -> Spot {
  claim result.tile() == tile
  claim every spot: Spot {
    if spot.tile() == tile { @to_spot(result) <= @to_spot(spot) }
  }

  Spot {
    x: @x.clamp(tile.column * tile_steps, (tile.column + 1) * tile_steps - 1),
    y: @y.clamp(tile.row * tile_steps, (tile.row + 1) * tile_steps - 1),
  }
}

// ## What the distances are
// These are lemmas, and not claims on the functions above, so that their squares don't slow every
// proof that uses a reach.

spec fn squared_distance(reach: Reach, x: Int, y: Int) -> Int {
  (x - reach.x) * (x - reach.x) + (y - reach.y) * (y - reach.y)
}

// Whether a point is in a tile, or on its edge.
spec fn is_on(tile: Tile, x: Int, y: Int) -> Bool {
  0 <= x - tile.column * tile_steps <= tile_steps and 0 <= y - tile.row * tile_steps <= tile_steps
}

pub proof fn a_spot_is_measured_straight(reach: Reach, spot: Spot) {
  claim reach.to_spot(spot) == squared_distance(reach, spot.x, spot.y)
  claim reach.has(spot) == (squared_distance(reach, spot.x, spot.y) <= reach.radius_squared)
}

// No point of a tile is nearer than the tile is said to be.
pub proof fn no_point_is_nearer(reach: Reach, tile: Tile, x: Steps, y: Steps) {
  require is_on(tile, x, y)
  claim reach.to_tile(tile) <= squared_distance(reach, x, y)
  claim if squared_distance(reach, x, y) <= reach.radius_squared { reach.touches(tile) }

  // The nearest point is no farther across than this one.
  left = tile.column * tile_steps
  squares_grow(reach.x.clamp(left, left + tile_steps) - reach.x, x - reach.x)

  // Nor is it farther up or down.
  bottom = tile.row * tile_steps
  squares_grow(reach.y.clamp(bottom, bottom + tile_steps) - reach.y, y - reach.y)
}

proof fn squares_grow(near: Int, far: Int) {
  require near.abs() <= far.abs()
  claim near * near <= far * far
}

// And some point of it is just that near.
pub proof fn some_point_is_as_near(reach: Reach, tile: Tile) {
  spec x = min(max(reach.x, tile.column * tile_steps), tile.column * tile_steps + tile_steps)
  spec y = min(max(reach.y, tile.row * tile_steps), tile.row * tile_steps + tile_steps)
  claim is_on(tile, x, y) and reach.to_tile(tile) == squared_distance(reach, x, y)
  claim if reach.touches(tile) { squared_distance(reach, x, y) <= reach.radius_squared }
}
