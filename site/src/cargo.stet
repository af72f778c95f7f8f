// The wagons on the car deck. Each stands for a whole lane of them, seen from the end.
import ./grid { Across, Spot, Tile, centerline, tile_steps }
import ./hull { Point }
import ./layout { Layout }

// Widths and heights are in tiles. `center_height` is that of the weight, above the deck.
pub table Kind | tonnes: Int | width: Int | height: Int | center_height: Int {
  car          | 40          | 8          | 7           | 3
  lorry        | 160         | 10         | 15          | 8
  tanker       | 320         | 12         | 16          | 9
}

// `x` is its middle. `speed` is how fast it's skidding to starboard, in meters a second. `livery`
// picks its color.
pub data Wagon { kind: Kind, x: Across, speed: F64 = 0.0, livery: Size = 0 }

const deck_top = (hull.deck_row + 1) * tile_steps
const port_end = (hull.port_side + 1) * tile_steps
const starboard_end = hull.starboard_side * tile_steps

pub fn Wagon.left(self) -> Int { @x - @kind.width * (tile_steps / 2) }

pub fn Wagon.right(self) -> Int { @x + @kind.width * (tile_steps / 2) }

// The height of its weight above the keel, in steps.
pub fn Wagon.y(self) -> Int {
  // The deck is 7 m up, and a meter is 16,384 steps.
  claim result == 7 * 16_384 + @kind.center_height * 4096

  deck_top + @kind.center_height * tile_steps
}

pub fn Wagon.center(self) -> Point { hull.point_of(Spot { x: @x, y: @y() }) }

pub fn Wagon.covers(self, tile: Tile) -> Bool {
  // It stands on row 27, and a tile that it only touches at an edge doesn't count.
  claim result
    == (1 <= tile.row - 27 <= @kind.height
      and 2 * (@x - tile.middle().x).abs() < (@kind.width + 1) * tile_steps)

  hull.deck_row < tile.row <= hull.deck_row + @kind.height
    and @left() < (tile.column + 1) * tile_steps
    and tile.column * tile_steps < @right()
}

fn Wagon.is_on_deck(self) -> Bool {
  // The deck is 94 tiles wide between the bulwarks.
  claim result == (2 * (@x - centerline).abs() <= (94 - @kind.width) * tile_steps)

  port_end <= @left() and @right() <= starboard_end
}

fn Wagon.is_apart_from(self, other: Wagon) -> Bool {
  claim result == (2 * (@x - other.x).abs() >= (@kind.width + other.kind.width) * tile_steps)

  @right() <= other.left() or other.right() <= @left()
}

pub spec fn Wagon.is_clear_of_walls(self, layout: Layout) -> Bool {
  every tile: Tile {
    if @covers(tile) { layout.at(tile) is not :wall | :shell }
  }
}

// The stretch of deck that a wagon passes over on its way somewhere. Its ends are in steps, and its
// height is in tiles.
data Sweep { left: Int, right: Int, height: Int } where left < right

fn Wagon.sweep_to(self, to: Across) -> Sweep {
  there = Wagon { ..self, x: to }
  Sweep {
    left: min(@left(), there.left()),
    right: max(@right(), there.right()),
    height: @kind.height,
  }
}

spec fn Sweep.covers(self, tile: Tile) -> Bool {
  hull.deck_row < tile.row <= hull.deck_row + @height
    and @left < (tile.column + 1) * tile_steps
    and tile.column * tile_steps < @right
}

fn Sweep.hits_wall(self, layout: Layout) -> Bool {
  proved require @left >= 0
  claim result == any tile: Tile { @covers(tile) and layout.is_solid(tile) }

  for column in @left / tile_steps..(@right - 1) / tile_steps + 1 {
    invariant every tile: Tile {
      if @covers(tile) and tile.column < column { not layout.is_solid(tile) }
    }

    for row in hull.deck_row + 1..hull.deck_row + 1 + @height {
      if Tile.at(column, row) is some(tile) and layout.is_solid(tile) { return true }
    }
  }

  false
}

// Every wagon stays between the ship's sides, and no two are ever in the same place.
pub type Cargo { pub readonly wagons: List<Wagon> = [] }
  claim every wagon in @wagons { wagon.is_on_deck() }
  claim every i, a in @wagons {
    every j, b in @wagons { i == j or a.is_apart_from(b) }
  }

pub fn Cargo.new() -> Cargo { Cargo {} }

// Whether a wagon could stand where it is, if the one at `except` were out of the way.
pub spec fn Cargo.fits(self, wagon: Wagon, layout: Layout, except: Int) -> Bool {
  wagon.is_on_deck()
    and wagon.is_clear_of_walls(layout)
    and every i, other in @wagons { i == except or wagon.is_apart_from(other) }
}

// Whether one of the wagons could stand at every step of the way from where it is to `to`.
pub spec fn Cargo.can_roll(self, index: Size, to: Across, layout: Layout) -> Bool {
  require index < @wagons.size

  wagon = @wagons[index]
  every x: Across {
    if min(wagon.x, to) <= x <= max(wagon.x, to) { @fits(Wagon { ..wagon, x }, layout, index) }
  }
}

// Whether a new wagon could stand there.
pub fn Cargo.has_room(self, wagon: Wagon, layout: Layout) -> Bool {
  claim result == @fits(wagon, layout, -1)

  @is_free(wagon.sweep_to(wagon.x), layout, except: -1)
}

// Whether there's nothing in a stretch of the deck, but for the wagon at `except`.
fn Cargo.is_free(self, sweep: Sweep, layout: Layout, except: Int) -> Bool {
  for i, other in @wagons {
    if i != except and other.left() < sweep.right and sweep.left < other.right() { return false }
  }

  port_end <= sweep.left and sweep.right <= starboard_end and not sweep.hits_wall(layout)
}

// Returns false if there's no room for it.
pub fn Cargo.load(edit self, wagon: Wagon, layout: Layout) -> Bool {
  claim result == (old self).fits(wagon, layout, -1)
  claim if result { identical(@wagons, old @wagons + [wagon]) } else { identical(self, old self) }

  if not @has_room(wagon, layout) { return false }
  @wagons.push(wagon)
  true
}

pub fn Cargo.unload(edit self, index: Size) {
  require index < @wagons.size
  claim identical(@wagons, (old @wagons)[..index] + (old @wagons)[index + 1..])

  _ = @wagons.remove(index)
}

// The same wagons are aboard, none has got past another, and none has got past or into a solid tile
// that's lower than its roof.
pub spec fn only_rolled(before: Cargo, after: Cargo, layout: Layout) -> Bool {
  after.wagons.size == before.wagons.size and every i, was in before.wagons {
    now = after.wagons[i]
    now.kind == was.kind
      and now.livery == was.livery
      and (every j, other in before.wagons { (now.x < after.wagons[j].x) == (was.x < other.x) })
      and every tile: Tile {
        if layout.is_solid(tile) and 1 <= tile.row - hull.deck_row <= was.kind.height {
          (now.x < tile.middle().x) == (was.x < tile.middle().x)
            and now.covers(tile) == was.covers(tile)
        }
      }
  }
}

// Rolls a wagon along the deck, or stops it where it is if something's anywhere in the way.
pub fn Cargo.move(edit self, index: Size, to: Across, speed: F64, layout: Layout) {
  require index < @wagons.size
  spec before = old self
  claim @wagons.size == before.wagons.size
  claim every i, wagon in before.wagons { i == index or identical(@wagons[i], wagon) }
  claim if before.can_roll(index, to, layout) {
    identical(@wagons[index], Wagon { ..before.wagons[index], x: to, speed })
  } else {
    identical(@wagons[index], Wagon { ..before.wagons[index], speed: 0.0 })
  }

  claim only_rolled(before, self, layout)

  proof a_sweep_is_every_step(self, index, to, layout)
  if @is_free(@wagons[index].sweep_to(to), layout, except: index) {
    @wagons[index] = Wagon { ..@wagons[index], x: to, speed }
  } else {
    @wagons[index].speed = 0.0
  }
}

// Whatever is in a sweep is in the wagon's way where the wagon comes nearest to it.
proof fn a_sweep_is_every_step(cargo: Cargo, index: Size, to: Across, layout: Layout) {
  require index < cargo.wagons.size

  spec wagon = cargo.wagons[index]
  claim cargo.is_free(wagon.sweep_to(to), layout, index) == cargo.can_roll(index, to, layout)

  if cargo.can_roll(index, to, layout) {
    // It fits where it's nearest to each other wagon, so none of them is in the sweep.
    prove every other in cargo.wagons {
      cargo.fits(wagon.nearest_on_way(to, other.x), layout, index)
    }

    // The same goes for each solid tile.
    prove every tile: Tile {
      if wagon.sweep_to(to).covers(tile) { not layout.is_solid(tile) }
    } by {
      prove cargo.fits(wagon.nearest_on_way(to, tile.middle().x), layout, index)
    }
  }
}

spec fn Wagon.nearest_on_way(self, to: Across, x: Across) -> Wagon {
  Wagon { ..self, x: x.clamp(min(@x, to), max(@x, to)) }
}

// The index of the wagon that's in a tile.
pub fn Cargo.find(self, tile: Tile) -> Size? {
  claim match result {
    some(index) => index < @wagons.size and @wagons[index].covers(tile)
    none => every wagon in @wagons { not wagon.covers(tile) }
  }

  @wagons.find_where(wagon => wagon.covers(tile))
}
