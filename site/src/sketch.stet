// The tiles that a drag from one tile to another stands for.
import ./grid { Tile }
import ./layout { Layout, seals }

// A line that's nearly level or upright is made exactly so, since the ship moves under the hand.
pub fn line(from: Tile, to: Tile) -> List<Tile> {
  var across = to.column - from.column, up = to.row - from.row
  if across.abs() * 3 < up.abs() { across = 0 }
  if up.abs() * 3 < across.abs() { up = 0 }

  length = max(max(across.abs(), up.abs()), 1)
  var tiles = List<Tile>()
  for k in 0..=max(across.abs(), up.abs()) {
    tiles.push(Tile {
      column: from.column + (2 * across * k + length).floor_div(2 * length),
      row: from.row + (2 * up * k + length).floor_div(2 * length),
    })
  }

  tiles
}

// A line with every third tile left out.
pub fn baffle(from: Tile, to: Tile) -> List<Tile> {
  var tiles = List<Tile>()
  for k, tile in line(from, to) {
    if k % 3 != 2 { tiles.push(tile) }
  }

  tiles
}

spec fn is_between(tile: Tile, from: Tile, to: Tile) -> Bool {
  (from.row <= tile.row <= to.row or to.row <= tile.row <= from.row)
    and (from.column <= tile.column <= to.column or to.column <= tile.column <= from.column)
}

spec fn is_inside(tile: Tile, from: Tile, to: Tile) -> Bool {
  (from.row < tile.row < to.row or to.row < tile.row < from.row)
    and (from.column < tile.column < to.column or to.column < tile.column < from.column)
}

// All of the rectangle that has these corners.
pub fn block(from: Tile, to: Tile) -> List<Tile> {
  claim every tile: Tile { result.has(tile) == is_between(tile, from, to) }

  var tiles = List<Tile>()
  for row in min(from.row, to.row)..max(from.row, to.row) + 1 {
    for column in min(from.column, to.column)..max(from.column, to.column) + 1 {
      invariant every tile: Tile {
        is_done = tile.row < row or (tile.row == row and tile.column < column)
        tiles.has(tile) == (is_between(tile, from, to) and is_done)
      }

      tiles.push(Tile { column, row })
    }
  }

  tiles
}

// Just the rectangle's edge.
pub fn box(from: Tile, to: Tile) -> List<Tile> {
  claim every tile: Tile {
    result.has(tile) == (is_between(tile, from, to) and not is_inside(tile, from, to))
  }

  block(from, to).filter(tile => {
    tile.column == from.column
      or tile.column == to.column
      or tile.row == from.row
      or tile.row == to.row
  })
}

// A tank has no hole: once its edge is all solid, the rules about partitions hold of its inside.
pub proof fn a_tank_is_walled_off(layout: Layout, from: Tile, to: Tile, inside: Set<Tile>) {
  require every tile in box(from, to) { layout.is_solid(tile) }
  require every tile: Tile { inside.has(tile) == is_inside(tile, from, to) }
  claim seals(layout, inside)
}
