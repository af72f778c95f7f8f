// The wagons on the car deck. Each stands for a whole lane of them, seen from the end.
import ./grid { Across, Spot, Tile, centerline, tile_steps }
import ./hull { Point }
import ./layout { Layout }

// Widths and heights are in tiles. `center_height` is that of the weight, above the deck.
pub table Kind | label: Str | tonnes: Int | width: Int | height: Int | center_height: Int {
  car          | "Cars"     | 40          | 8          | 7           | 3
  lorry        | "Lorries"  | 160         | 10         | 15          | 8
  tanker       | "Tankers"  | 320         | 12         | 16          | 9
}

// `x` is its middle. `speed` is how fast it's skidding to starboard, in meters a second. `livery`
// picks its color.
pub data Wagon { kind: Kind, x: Across, speed: F64 = 0.0, livery: Size = 0 }

const deck_top = (hull.deck_row + 1) * tile_steps
const port_end = (hull.port_side + 1) * tile_steps
const starboard_end = hull.starboard_side * tile_steps

pub fn Wagon.left(self) -> Int { @x - @kind.width * (tile_steps / 2) }

pub fn Wagon.right(self) -> Int { @x + @kind.width * (tile_steps / 2) }

// The height of its weight above the keel, in steps.
pub fn Wagon.y(self) -> Int {
  // The deck is 7 m up, and a meter is 16,384 steps.
  claim result == 7 * 16_384 + @kind.center_height * 4096

  deck_top + @kind.center_height * tile_steps
}

pub fn Wagon.center(self) -> Point { hull.point_of(Spot { x: @x, y: @y() }) }

pub fn Wagon.covers(self, tile: Tile) -> Bool {
  hull.deck_row < tile.row <= hull.deck_row + @kind.height
    and @left() < (tile.column + 1) * tile_steps
    and tile.column * tile_steps < @right()
}

fn Wagon.is_on_deck(self) -> Bool {
  // The deck is 94 tiles wide between the bulwarks.
  claim result == (2 * (@x - centerline).abs() <= (94 - @kind.width) * tile_steps)

  port_end <= @left() and @right() <= starboard_end
}

fn Wagon.is_apart_from(self, other: Wagon) -> Bool {
  claim result == (2 * (@x - other.x).abs() >= (@kind.width + other.kind.width) * tile_steps)

  @right() <= other.left() or other.right() <= @left()
}

// The stretch of deck that a wagon passes over on its way somewhere. Its ends are in steps, and its
// height is in tiles.
data Sweep { left: Int, right: Int, height: Int }

fn Wagon.sweep_to(self, to: Across) -> Sweep {
  there = Wagon { ..self, x: to }
  Sweep {
    left: min(@left(), there.left()),
    right: max(@right(), there.right()),
    height: @kind.height,
  }
}

fn Sweep.hits_wall(self, layout: Layout) -> Bool {
  for column in @left / tile_steps..=(@right - 1) / tile_steps {
    for row in hull.deck_row + 1..=hull.deck_row + @height {
      if Tile.at(column, row) is some(tile) and layout.is_solid(tile) { return true }
    }
  }

  false
}

// Every wagon stays between the ship's sides, and no two are ever in the same place.
pub type Cargo { pub readonly wagons: List<Wagon> = [] }
  claim every wagon in @wagons { wagon.is_on_deck() }
  claim every i, a in @wagons {
    every j, b in @wagons { i == j or a.is_apart_from(b) }
  }

pub fn Cargo.new() -> Cargo { Cargo {} }

// Whether a new wagon could stand there.
pub fn Cargo.has_room(self, wagon: Wagon, layout: Layout) -> Bool {
  claim if result { wagon.is_on_deck() }
  claim if result {
    every other in @wagons { wagon.is_apart_from(other) }
  }

  @is_free(wagon.sweep_to(wagon.x), layout, except: -1)
}

// Whether there's nothing in a stretch of the deck, but for the wagon at `except`.
fn Cargo.is_free(self, sweep: Sweep, layout: Layout, except: Int) -> Bool {
  for i, other in @wagons {
    if i != except and other.left() < sweep.right and sweep.left < other.right() { return false }
  }

  port_end <= sweep.left and sweep.right <= starboard_end and not sweep.hits_wall(layout)
}

// Returns false if there's no room for it.
pub fn Cargo.load(edit self, wagon: Wagon, layout: Layout) -> Bool {
  if not @has_room(wagon, layout) { return false }
  @wagons.push(wagon)
  true
}

pub fn Cargo.unload(edit self, index: Size) {
  require index < @wagons.size

  _ = @wagons.remove(index)
}

// Rolls a wagon along the deck, or stops it where it is if something's anywhere in the way.
pub fn Cargo.move(edit self, index: Size, to: Across, speed: F64, layout: Layout) {
  require index < @wagons.size

  if @is_free(@wagons[index].sweep_to(to), layout, except: index) {
    @wagons[index] = Wagon { ..@wagons[index], x: to, speed }
  } else {
    @wagons[index].speed = 0.0
  }
}

// The index of the wagon that's in a tile.
pub fn Cargo.find(self, tile: Tile) -> Size? { @wagons.find_where(wagon => wagon.covers(tile)) }
