// The student's hand, and what each tool does in it.
import vectors { vec2 }
import ./cargo { Kind, Wagon }
import ./ferry { Ferry }
import ./grid { Tile, columns, rows, tile_meters }
import ./hull { Point }
import ./sketch

pub table Tool | label: Str | hint: Str {
  pour         | "Pour"     | "Hold anywhere in the ship to pour water there."
  pump         | "Pump"     | "Hold over water to pump it out."
  wall         | "Wall"     | "Drag to draw a solid wall."
  baffle       | "Baffle"   | "Drag to draw a wall with gaps, which slows water down."
  tank         | "Tank"     | "Drag from corner to corner to build a tank."
  cut          | "Cut"      | "Drag across anything yellow to cut a gap in it."
  car          | "Cars"     | "Press the deck to load 40 t. Drag a wagon to move it, or off the deck to unload it."
  lorry        | "Lorries"  | "Press the deck to load 160 t. Drag a wagon to move it, or off the deck to unload it."
  tanker       | "Tankers"  | "Press the deck to load 320 t. Drag a wagon to move it, or off the deck to unload it."
}

table kind_for(tool: Tool) -> Kind? {
  :car    => Kind.car
  :lorry  => Kind.lorry
  :tanker => Kind.tanker
  else    => none
}

pub const pump_reach = 1.2
const pumped_each_step = 3
const hose_speed = 3.5

// A press this many meters outside the hull still counts.
const leeway = 1.0

// `from` is where a press began. `wagon` is the index of the one that's being dragged.
pub data Grip { from: Tile, wagon: Size? = none }

// `at` is a place aboard, so a hose that's held still stays over its tank as she rolls.
pub data Hand { tool: Tool = :pour, at: Point? = none, grip: Grip? = none }

// The nearest tile that could be built on, unless the hand is well away from the ship.
pub fn Hand.tile(self) -> Tile? {
  at = try @at
  if @grip is none and not is_within(at, 0.0) { return none }
  Tile {
    column: (at.x / tile_meters + F64(columns / 2)).to_int_clamped(
      hull.port_side, hull.starboard_side,
    ),
    row: (at.y / tile_meters).to_int_clamped(hull.floor_row - 1, rows - 1),
  }
}

// Whether a point is in the hull, and above a height.
fn is_within(at: Point, bottom: F64) -> Bool {
  at.x.abs() < hull.half_beam + leeway and bottom - leeway < at.y < F64(rows) * tile_meters + leeway
}

pub fn Hand.is_over_deck(self) -> Bool { @at is some(at) and is_within(at, hull.deck_height) }

// The tiles that would be built or cut if the hand let go now.
pub fn Hand.tiles(self) -> List<Tile> {
  to = @tile() else return []
  from = @grip?.from else to
  match @tool {
    :wall => sketch.line(from, to)
    :baffle => sketch.baffle(from, to)
    :tank => sketch.box(from, to)
    :cut => sketch.block(from, to)
    else => []
  }
}

// The wagon that a press would load, if there's room for it.
pub fn Hand.new_wagon(self, ferry: Ferry) -> Wagon? {
  tile = try @tile()
  if @grip is not none or not @is_over_deck() or ferry.cargo.find(tile) is not none { return none }
  Wagon { kind: try kind_for(@tool), x: tile.middle().x, livery: tile.column }
}

pub fn Hand.press(edit self, at: Point, edit ferry: Ferry) {
  (@at, @grip) = (at, none)
  from = @tile() else return
  if @new_wagon(ferry) is some(wagon) and ferry.load(wagon) {
    @grip = Grip { from, wagon: ferry.cargo.wagons.size - 1 }
  } else {
    @grip = Grip {
      from,
      wagon: if kind_for(@tool) is none { none } else { ferry.cargo.find(from) },
    }
  }
}

pub fn Hand.move(edit self, at: Point, edit ferry: Ferry) {
  @at = at
  if @grip?.wagon is some(index) and @tile() is some(tile) {
    ferry.move_wagon(index, tile.middle().x)
  }
}

pub fn Hand.release(edit self, edit ferry: Ferry) {
  grip = @grip else return
  if @tool == :cut { ferry.cut(@tiles()) } else { ferry.build(@tiles()) }
  if grip.wagon is some(index) and not @is_over_deck() { ferry.unload(index) }
  @grip = none
}

// The hose and the pump work for as long as they're held.
pub fn Hand.step(self, edit ferry: Ferry) {
  if @grip is none { return }
  (some(at), some(tile)) = (@at, @tile()) else return
  if @tool == :pump {
    for _ in 0..pumped_each_step { ferry.pump(at, pump_reach) }
  } else if @tool == :pour {
    stream = ferry.motion.direction_aboard(vec2(0.0, -hose_speed))
    for column in tile.column - 1..=tile.column { ferry.pour(Tile { ..tile, column }, stream) }
  }
}
