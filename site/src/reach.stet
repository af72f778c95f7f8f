// A circle in the ship's cross-section, such as the pump can draw from or a drop can be shoved
// within. It's measured in steps, and lengths are kept squared, so that they're whole numbers.
import ./grid { Spot, Tile, tile_steps }

// A hand can be dragged well off the grid.
pub const farthest = 1_000_000
pub type Steps = Int where -farthest <= it <= farthest

pub data Reach { x: Steps, y: Steps, radius_squared: Int }

// The square of the distance from its center.
pub fn Reach.to_spot(self, spot: Spot) -> Int {
  (spot.x - @x) * (spot.x - @x) + (spot.y - @y) * (spot.y - @y)
}

pub fn Reach.has(self, spot: Spot) -> Bool { @to_spot(spot) <= @radius_squared }

// The square of the distance from its center to the nearest point of a tile, edges included.
pub fn Reach.to_tile(self, tile: Tile) -> Int {
  claim every spot: Spot {
    if spot.tile() == tile { result <= @to_spot(spot) }
  }

  across = @x.clamp(tile.column * tile_steps, (tile.column + 1) * tile_steps) - @x
  up = @y.clamp(tile.row * tile_steps, (tile.row + 1) * tile_steps) - @y
  across * across + up * up
}

pub fn Reach.touches(self, tile: Tile) -> Bool { @to_tile(tile) <= @radius_squared }

// The spot in a tile that's nearest to its center.
pub fn Reach.nearest_in(self, tile: Tile) -> Spot {
  claim result.tile() == tile
  claim every spot: Spot {
    if spot.tile() == tile { @to_spot(result) <= @to_spot(spot) }
  }

  Spot {
    x: @x.clamp(tile.column * tile_steps, (tile.column + 1) * tile_steps - 1),
    y: @y.clamp(tile.row * tile_steps, (tile.row + 1) * tile_steps - 1),
  }
}
