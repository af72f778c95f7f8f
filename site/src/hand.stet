// The student's hand, and what each tool does in it.
import vectors { vec2 }
import ./cargo { Cargo, Kind, Wagon, only_rolled }
import ./ferry { Ferry, has_intake, just_cut, only_built, only_water_changed }
import ./grid { Tile, columns, rows, tile_meters }
import ./hold { can_draw, nothing_crossed, only_moved_aside }
import ./hull { Point }
import ./layout { Layout, seals }
import ./sketch

pub table Tool | label: Str | hint: Str {
  pour         | "Pour"     | "Hold over any empty space in the ship to pour water there."
  pump         | "Pump"     | "Hold over water to pump it out."
  wall         | "Wall"     | "Drag to draw a solid wall."
  baffle       | "Baffle"   | "Drag to draw a wall with gaps, which slows water down."
  tank         | "Tank"     | "Drag from corner to corner to build a tank."
  cut          | "Cut"      | "Drag across anything yellow to cut a gap in it."
  car          | "Cars"     | "Press the deck to load 40 t. Drag a wagon to move it, or off the deck to unload it."
  lorry        | "Lorries"  | "Press the deck to load 160 t. Drag a wagon to move it, or off the deck to unload it."
  tanker       | "Tankers"  | "Press the deck to load 320 t. Drag a wagon to move it, or off the deck to unload it."
}

pub fn Tool.makes_strokes(self) -> Bool { self is :wall | :baffle | :tank | :cut }

table kind_for(tool: Tool) -> Kind? {
  :car    => Kind.car
  :lorry  => Kind.lorry
  :tanker => Kind.tanker
  else    => none
}

pub const pump_reach = 1.2
const pumped_each_step = 3
const hose_speed = 3.5

// A hand this many meters outside the hull still counts.
const leeway = 1.0

// `from` is where a press began. `wagon` is the index of the one that's being dragged.
pub data Grip { from: Point, wagon: Size? = none }

// `at` is a place aboard, so a hose that's held still stays over its tank as she rolls.
pub data Hand { tool: Tool = :pour, at: Point? = none, grip: Grip? = none }

pub spec fn Hand.is_using(self, tool: Tool) -> Bool { @grip is not none and @tool == tool }

// Whether the wagon that it holds, if any, is one that's aboard.
pub spec fn Hand.suits(self, cargo: Cargo) -> Bool {
  if @grip?.wagon is some(index) {
    index < cargo.wagons.size and @tool is :car | :lorry | :tanker
  }
}

// The nearest tile, unless the hand is well away from the ship and isn't pressing.
pub fn Hand.tile(self) -> Tile? {
  at = try @at
  if @grip is none and not is_within(at, 0.0) { return none }
  nearest_tile(at)
}

// The hand may go to any tile that's inside her, or in the plating round that. This is the nearest.
pub fn kept_aboard(column: Int, row: Int) -> Tile {
  Tile {
    column: column.clamp(hull.port_side, hull.starboard_side),
    row: row.clamp(hull.floor_row - 1, rows - 1),
  }
}

fn nearest_tile(at: Point) -> Tile {
  kept_aboard(
    (at.x / tile_meters + F64(columns / 2)).to_int_clamped(),
    (at.y / tile_meters).to_int_clamped(),
  )
}

// Whether a point is in the hull, and above a height.
fn is_within(at: Point, bottom: F64) -> Bool {
  at.x.abs() < hull.half_beam + leeway and bottom - leeway < at.y < hull.roof_height + leeway
}

pub fn Hand.is_over_deck(self) -> Bool { @at is some(at) and is_within(at, hull.deck_height) }

// Whether two points are both well beyond the same edge of her.
fn are_off_one_edge(a: Point, b: Point) -> Bool {
  (side, top) = (hull.half_beam + leeway, hull.roof_height + leeway)
  (a.x < -side and b.x < -side)
    or (a.x > side and b.x > side)
    or (a.y < -leeway and b.y < -leeway)
    or (a.y > top and b.y > top)
}

// The tiles of the stroke that would be made if the hand let go now.
pub fn Hand.tiles(self) -> List<Tile> {
  end = @at else return []
  start = @grip?.from else end
  if are_off_one_edge(start, end) { return [] }

  (from, to) = (nearest_tile(start), nearest_tile(end))
  match @tool {
    :wall => sketch.line(from, to)
    :baffle => sketch.baffle(from, to)
    :tank => sketch.box(from, to)
    :cut => sketch.block(from, to)
    else => []
  }
}

pub proof fn a_cut_or_a_tank_is_the_same_from_either_end(tool: Tool, a: Point, b: Point) {
  require tool is :cut | :tank

  spec forth = Hand { tool, at: b, grip: Grip { from: a } }
  spec back = Hand { tool, at: a, grip: Grip { from: b } }
  claim every tile: Tile { forth.tiles().has(tile) == back.tiles().has(tile) }
}

// The wagon that a press would load, if there's room for it.
pub fn Hand.new_wagon(self, ferry: Ferry) -> Wagon? {
  tile = try @tile()
  if @grip is not none or not @is_over_deck() or ferry.cargo.find(tile) is not none { return none }
  Wagon { kind: try kind_for(@tool), x: tile.middle().x, livery: tile.column }
}

// The wagons are as they were, but that one of a tool's kind may have joined them.
pub spec fn only_loaded(before: Cargo, after: Cargo, tool: Tool) -> Bool {
  identical(after, before)
    or (after.wagons.last() is some(wagon)
      and wagon.kind == kind_for(tool)
      and identical(after.wagons, before.wagons + [wagon]))
}

pub fn Hand.press(edit self, at: Point, edit ferry: Ferry) {
  claim @tool == old @tool and @suits(ferry.cargo)
  claim identical(ferry.hold, old ferry.hold) and identical(ferry.motion, old ferry.motion)
  claim only_loaded(old ferry.cargo, ferry.cargo, @tool)

  // A stroke can begin anywhere.
  claim if @tool is :wall | :baffle | :tank | :cut { identical(@grip, some(Grip { from: at })) }

  (@at, @grip) = (at, none)
  if @tool.makes_strokes() {
    @grip = Grip { from: at }
  } else if @new_wagon(ferry) is some(wagon) and ferry.load(wagon) {
    @grip = Grip { from: at, wagon: ferry.cargo.wagons.size - 1 }
  } else if @tile() is some(tile) {
    @grip = Grip {
      from: at,
      wagon: if kind_for(@tool) is none { none } else { ferry.cargo.find(tile) },
    }
  }
}

pub fn Hand.move(edit self, at: Point, edit ferry: Ferry) {
  proved require @suits(ferry.cargo)
  claim identical(self, Hand { ..old self, at })
  claim identical(ferry.hold, old ferry.hold) and identical(ferry.motion, old ferry.motion)
  claim only_rolled(old ferry.cargo, ferry.cargo, ferry.hold.layout)
  claim every i, wagon in old ferry.cargo.wagons {
    ferry.cargo.wagons[i].x
      == if @grip?.wagon == i
          and @tile() is some(tile)
          and (old ferry.cargo).can_roll(i, tile.middle().x, ferry.hold.layout) {
            tile.middle().x
          } else {
            wagon.x
          }
  }

  @at = at
  if @grip?.wagon is some(index) and @tile() is some(tile) {
    ferry.move_wagon(index, tile.middle().x)
  }
}

// What letting go does to the walls. Only a tool that's for drawing or cutting changes them.
pub spec fn Hand.drew(self, before: Layout, after: Layout) -> Bool {
  if @is_using(:cut) {
    just_cut(before, after, @tiles())
  } else if @is_using(:wall) or @is_using(:baffle) or @is_using(:tank) {
    only_built(before, after, @tiles())
  } else {
    only_built(before, after, [])
  }
}

// What letting go does to the wagons. Only one that has been dragged off the deck is unloaded.
pub spec fn Hand.unloaded(self, before: Cargo, after: Cargo) -> Bool {
  if @grip?.wagon is some(index) and not @is_over_deck() {
    index < before.wagons.size
      and identical(after.wagons, before.wagons[..index] + before.wagons[index + 1..])
  } else {
    identical(after, before)
  }
}

// Whether both ends of its drag are more than a meter beyond the same edge of her. It checks
// `are_off_one_edge`, and has its own numbers, so that one slip can't change both.
spec fn Hand.has_kept_off(self) -> Bool {
  (some(from), some(to)) = (@grip?.from, @at) else return false
  (from.x < -13.0 and to.x < -13.0)
    or (from.x > 13.0 and to.x > 13.0)
    or (from.y < -1.0 and to.y < -1.0)
    or (from.y > 14.0 and to.y > 14.0)
}

pub fn Hand.release(edit self, edit ferry: Ferry) {
  proved require @suits(ferry.cargo)
  claim @grip is none and identical(ferry.motion, old ferry.motion)
  claim nothing_crossed(old ferry.hold, ferry.hold) and only_moved_aside(old ferry.hold, ferry.hold)
  claim (old self).drew(old ferry.hold.layout, ferry.hold.layout)
  claim (old self).unloaded(old ferry.cargo, ferry.cargo)
  claim if (old self).has_kept_off() {
    every tile: Tile {
      ferry.hold.layout.at(tile) == (old ferry.hold.layout).at(tile)
    }
  }

  grip = @grip else return
  match @tool {
    :wall | :baffle | :tank => ferry.build(@tiles())
    :cut => ferry.cut(@tiles())
    :car | :lorry | :tanker => if grip.wagon is some(index) and not @is_over_deck() {
      ferry.unload(index)
    }
    :pour | :pump => {}
  }

  @grip = none
}

// Whether the hose is running, and the hand itself is in one of these tiles.
pub spec fn Hand.pours_into(self, room: Set<Tile>) -> Bool {
  @is_using(:pour) and @at is some(at) and hull.spot_at(at) is some(spot) and room.has(spot.tile())
}

pub spec fn Hand.pumps_from(self, room: Set<Tile>, layout: Layout) -> Bool {
  @is_using(:pump)
    and @at is some(at)
    and has_intake(layout, room, hull.reach_around(at, pump_reach))
}

// Whether it's beyond her sides, below her keel or above the car deck's roof. It checks
// `hull.is_outside`, and has its own numbers, so that one slip can't change both.
pub spec fn Hand.is_outside(self) -> Bool {
  @at is some(at) and (at.x < -12.0 or at.x > 12.0 or at.y < 0.0 or at.y > 13.0)
}

// The hose and the pump work for as long as they're held.
pub fn Hand.step(self, edit ferry: Ferry) {
  spec before = old ferry
  spec was = old ferry.hold.ledger
  claim only_water_changed(before, ferry)
  claim ferry.hold.ledger.spilled_in == was.spilled_in
  claim ferry.hold.ledger.spilled_out == was.spilled_out
  claim 0 <= ferry.hold.ledger.poured - was.poured <= 2 * Int(@is_using(:pour))
  claim 0 <= ferry.hold.ledger.pumped - was.pumped <= 3 * Int(@is_using(:pump))
  claim every room: Set<Tile> {
    if seals(ferry.hold.layout, room) {
      gain = ferry.hold.tonnes_in(room) - before.hold.tonnes_in(room)
      (gain <= 0 or @pours_into(room)) and (gain >= 0 or @pumps_from(room, ferry.hold.layout))
    }
  }

  claim @is_using(:pour) or @is_using(:pump) or identical(ferry, before)
  claim if @tool == :pump and @is_outside() { identical(ferry, before) }

  // Neither stands idle while it could work.
  claim if @is_using(:pour) and @at is some(at) and hull.spot_at(at) is some(spot) {
    if before.can_take_a_drop(spot.tile(), :pouring) { ferry.hold.ledger.poured > was.poured }
  }

  claim if @is_using(:pump) and not @is_outside() and @at is some(at) {
    every drop in before.hold.drops {
      if can_draw(before.hold.layout, hull.reach_around(at, pump_reach), drop) {
        ferry.hold.ledger.pumped > was.pumped
      }
    }
  }

  if @grip is none { return }
  at = @at else return
  if @tool == :pump and not hull.is_outside(at) {
    for _ in 0..pumped_each_step { ferry.pump(at, pump_reach) }
  } else if @tool == :pour and hull.spot_at(at) is some(spot) {
    hose(spot.tile(), edit ferry)
  }
}

// The hose is two tiles wide: the one under the hand, and the next to port. It's shut unless the
// hand's own is open, since the next could then be behind a wall.
fn hose(under: Tile, edit ferry: Ferry) {
  if ferry.hold.layout.at(under) != :open { return }
  stream = ferry.motion.direction_aboard(vec2(0.0, -hose_speed))
  if Tile.at(under.column - 1, under.row) is some(beside) { ferry.pour(beside, stream) }
  ferry.pour(under, stream)
}
