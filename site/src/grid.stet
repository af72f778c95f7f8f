// The ship's cross-section is ruled into square tiles. Places in it are whole numbers, so that the
// rules about them are exact. Columns run from port to starboard, and rows from the keel up.

pub const columns = 100
pub const rows = 52
pub const tile_count = columns * rows

// A tile is this many steps wide, and a step is the least that anything can move.
pub const tile_steps = 4096
pub const tile_meters = 0.25
pub const steps_per_meter = 16_384.0

pub const centerline = columns * tile_steps / 2

pub type Column = Int where 0 <= it < columns
pub type Row = Int where 0 <= it < rows
pub type Across = Int where 0 <= it < columns * tile_steps
pub type Up = Int where 0 <= it < rows * tile_steps

pub data Tile { column: Column, row: Row }
pub data Spot { x: Across, y: Up }

// A wall can be built and taken down. The shell is the ship's own plating, and always stays. Water
// that gets outside has left the ship.
pub type Material = open | wall | shell | outside

pub fn Material.is_solid(self) -> Bool { self is :wall | :shell }

// It's none if there's no such tile.
pub fn Tile.at(column: Int, row: Int) -> Tile? {
  Tile { column: try Column.of(column), row: try Row.of(row) }
}

// The tile's position in a list that has an item for each.
pub fn Tile.index(self) -> Int { @row * columns + @column }

pub fn Tile.from_index(index: Int) -> Tile {
  require 0 <= index < tile_count
  claim result.index() == index

  Tile { column: index % columns, row: index / columns }
}

pub fn Tile.middle(self) -> Spot {
  Spot { x: @column * tile_steps + tile_steps / 2, y: @row * tile_steps + tile_steps / 2 }
}

pub fn Spot.tile(self) -> Tile { Tile { column: @x / tile_steps, row: @y / tile_steps } }

// It's none if there's no such spot.
pub fn Spot.at(x: Int, y: Int) -> Spot? { Spot { x: try Across.of(x), y: try Up.of(y) } }
