// What each tile of the ship is made of, and how a drop of water may move among them.
import ./grid { Across, Column, Material, Spot, Tile, Up, columns, rows, tile_count, tile_steps }
import ./reach { Reach }

pub data Layout { materials: List<Material> } where materials.size == tile_count

// A drop moves a tile at most, so it can't jump a wall.
pub type Stride = Int where -tile_steps <= it <= tile_steps

pub fn Layout.at(self, tile: Tile) -> Material { @materials[tile.index()] }

pub fn Layout.is_solid(self, tile: Tile) -> Bool { @at(tile).is_solid() }

pub spec fn share_a_side(a: Tile, b: Tile) -> Bool {
  (a.row == b.row and (a.column == b.column + 1 or b.column == a.column + 1))
    or (a.column == b.column and (a.row == b.row + 1 or b.row == a.row + 1))
}

// Whether a set of tiles is walled off: wherever it meets the rest of the ship, one side of the
// border is solid. This is what "never crosses a partition" is stated with. It holds of a
// compartment of any shape, even one whose walls touch only at their corners.
pub spec fn seals(layout: Layout, room: Set<Tile>) -> Bool {
  every a: Tile {
    every b: Tile {
      if share_a_side(a, b) and room.has(a) != room.has(b) {
        layout.at(a) is :wall | :shell or layout.at(b) is :wall | :shell
      }
    }
  }
}

// Where a drop ends up that tries to move across and then up. A blocked part of the move is left
// out, so that water slides along a wall.
pub fn Layout.slide(self, from: Spot, across: Stride, up: Stride) -> Spot {
  proved require not @is_solid(from.tile())
  claim not @is_solid(result.tile())
  claim every room: Set<Tile> {
    if seals(self, room) { room.has(result.tile()) == room.has(from.tile()) }
  }

  // Nothing but a solid tile, or the edge of the grid, holds water back.
  claim result.x == (if @is_clear(from.x + across, from.y) { from.x + across } else { from.x })
  claim result.y == (if @is_clear(result.x, from.y + up) { from.y + up } else { from.y })

  // It passes through nothing solid on its way, so even a wall that's open at its ends stops it.
  claim every x: Across {
    if min(from.x, result.x) <= x <= max(from.x, result.x) {
      not @is_solid(Spot { x, y: from.y }.tile())
    }
  }

  claim every y: Up {
    if min(from.y, result.y) <= y <= max(from.y, result.y) {
      not @is_solid(Spot { x: result.x, y }.tile())
    }
  }

  beside = if @is_clear(from.x + across, from.y) {
    Spot { ..from, x: from.x + across }
  } else {
    from
  }

  if @is_clear(beside.x, beside.y + up) { Spot { ..beside, y: beside.y + up } } else { beside }
}

// The plainest case, stated without `seals`: no move gets past a wall that runs from top to bottom.
pub proof fn a_bulkhead_holds(
  layout: Layout,
  column: Column,
  from: Spot,
  across: Stride,
  up: Stride,
) {
  require every tile: Tile { tile.column != column or layout.at(tile) == :wall }
  require not layout.is_solid(from.tile())
  claim (layout.slide(from, across, up).x < column * tile_steps) == (from.x < column * tile_steps)
}

fn Layout.is_clear(self, x: Int, y: Int) -> Bool {
  claim every spot: Spot {
    if spot.x == x and spot.y == y { result == (@at(spot.tile()) is :open | :outside) }
  }

  Spot.at(x, y) is some(spot) and not @is_solid(spot.tile())
}

// ## Ways within a reach

// Whether a way that keeps within a reach may go through a tile.
pub fn Layout.is_way(self, reach: Reach, tile: Tile) -> Bool {
  @at(tile) == :open and reach.touches(tile)
}

// Whether no way within a reach leads into or out of a set of tiles. That's so of any set that's
// walled off, and also of one that can only be left by the far end of a wall.
pub spec fn seals_within(layout: Layout, reach: Reach, room: Set<Tile>) -> Bool {
  every a: Tile {
    every b: Tile {
      if share_a_side(a, b) and layout.is_way(reach, a) and layout.is_way(reach, b) {
        room.has(a) == room.has(b)
      }
    }
  }
}

// The tiles that a way within a reach joins to `start`.
pub fn Layout.joined(self, reach: Reach, start: Tile) -> Set<Tile> {
  claim result.has(start) == @is_way(reach, start)
  claim every tile in result { @is_way(reach, tile) }
  claim seals_within(self, reach, result)
  claim every room: Set<Tile> {
    if seals_within(self, reach, room) {
      every tile in result { room.has(tile) == room.has(start) }
    }
  }

  var found = Set<Tile>(), waiting = [start].list()
  while waiting.pop() is some(tile) {
    invariant found.has(start) or waiting.has(start) or not @is_way(reach, start)
    invariant every a in found {
      every b: Tile {
        if share_a_side(a, b) and @is_way(reach, b) { found.has(b) or waiting.has(b) }
      }
    }

    invariant every b in waiting {
      b == start or any a in found { share_a_side(a, b) }
    }

    // So the search never leaves any room that it began in.
    invariant every room: Set<Tile> {
      if seals_within(self, reach, room) {
        every a in found { room.has(a) == room.has(start) }
      }
    }

    if @is_way(reach, tile) and found.add(tile) { waiting.extend(beside(tile)) }
  }

  found
}

fn beside(tile: Tile) -> List<Tile> {
  claim every other: Tile { result.has(other) == share_a_side(tile, other) }

  var tiles = List<Tile>()
  if tile.column > 0 { tiles.push(Tile { ..tile, column: tile.column - 1 }) }
  if tile.column < columns - 1 { tiles.push(Tile { ..tile, column: tile.column + 1 }) }
  if tile.row < rows - 1 { tiles.push(Tile { ..tile, row: tile.row + 1 }) }
  if tile.row > 0 { tiles.push(Tile { ..tile, row: tile.row - 1 }) }
  tiles
}

// The one tile that a pump works from: the open tile that it's over, or else the nearest open one.
pub fn Layout.intake(self, reach: Reach) -> Tile? {
  claim if result is some(tile) { @at(tile) == :open }
  claim if Spot.at(reach.x, reach.y) is some(spot) and @at(spot.tile()) == :open {
    result == spot.tile()
  } else {
    result == @nearest_open(reach)
  }

  if Spot.at(reach.x, reach.y) is some(spot) and @at(spot.tile()) == :open { return spot.tile() }
  @nearest_open(reach)
}

// A tie goes to the higher tile, and then to port.
spec fn is_preferred(reach: Reach, a: Tile, b: Tile) -> Bool {
  (reach.to_tile(a), -a.row, a.column) <= (reach.to_tile(b), -b.row, b.column)
}

fn Layout.nearest_open(self, reach: Reach) -> Tile? {
  claim if result is some(tile) { @at(tile) == :open }
  claim every other: Tile {
    if @at(other) == :open { result is some(tile) and is_preferred(reach, tile, other) }
  }

  // The tiles are tried in the order that breaks a tie, so only a nearer one replaces the best.
  var nearest: Tile? = none
  for row in reverse 0..rows {
    invariant every other: Tile {
      if other.row >= row and @at(other) == :open {
        nearest is some(best) and is_preferred(reach, best, other)
      }
    }

    for column in 0..columns {
      invariant if nearest is some(best) {
        best.row > row or (best.row == row and best.column < column)
      }

      tile = Tile { column, row }
      if @at(tile) != :open { continue }
      if nearest is some(best) and reach.to_tile(best) <= reach.to_tile(tile) { continue }
      nearest = tile
    }
  }

  nearest
}

// ## Making room for a wall

const longest_shove = 2 * tile_steps

fn shove_from(spot: Spot) -> Reach {
  // Half a meter is 8,192 steps.
  claim result == Reach { x: spot.x, y: spot.y, radius_squared: 8192 * 8192 }

  Reach { x: spot.x, y: spot.y, radius_squared: longest_shove * longest_shove }
}

// Whether a drop could be shoved from one spot to another.
pub spec fn can_shove(layout: Layout, from: Spot, to: Spot) -> Bool {
  shove_from(from).has(to) and layout.joined(shove_from(from), from.tile()).has(to.tile())
}

// A drop is never shoved to a tile that's any farther, so what's built there can't trap it.
pub fn is_within_a_shove(from: Spot, tile: Tile) -> Bool { shove_from(from).touches(tile) }

// Where a drop goes when `walls` are built. If it's in their way, that's the nearest spot that's
// clear of them, and none if it can't be shoved to any.
pub fn Layout.way_out(self, from: Spot, walls: Set<Tile>) -> Spot? {
  claim if not walls.has(from.tile()) { result == from }
  claim if walls.has(from.tile()) and result is some(to) {
    can_shove(self, from, to) and not walls.has(to.tile())
  }

  claim every to: Spot {
    if can_shove(self, from, to) and not walls.has(to.tile()) { result is not none }
  }

  if not walls.has(from.tile()) { return from }
  reach = shove_from(from)
  @joined(reach, from.tile())
    .keys()
    .filter(tile => not walls.has(tile))
    .map(tile => reach.nearest_in(tile))
    .filter(spot => reach.has(spot))
    .min_by(spot => reach.to_spot(spot))
}
