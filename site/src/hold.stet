// All the water aboard, and the walls that it lies between. Each drop is one tonne. Other modules
// can only change a Hold through these methods, so its rules hold whatever the flow proposes.
import vectors
import ./grid { Material, Spot, Tile }
import ./layout { Layout, Stride, can_shove, is_within_a_shove, seals }
import ./reach { Reach }

// More drops than this would be too slow to move, and far fewer are enough to capsize her.
pub const most_drops = 6000

// How a drop is moving, in meters a second, how white it is, and whether it glints to show the
// current. No rule depends on these.
pub data Stir {
  velocity: vectors.Vec2<F64> = vectors.Vec2.zero(),
  foam: F64 = 0.0,
  glints: Bool = false,
}

pub data Drop { at: Spot, stir: Stir = Stir {} }

// What the flow would like a drop to do next.
pub data Move { across: Stride, up: Stride, stir: Stir = Stir {} }

// The tonnes that have come and gone since the voyage began.
pub data Ledger { poured: Int = 0, spilled_in: Int = 0, pumped: Int = 0, spilled_out: Int = 0 }

// Water is poured by the hose, by the sprinklers, or as a lesson's first water.
pub type Source = pouring | sea

pub type Hold {
  pub readonly layout: Layout,
  pub readonly drops: List<Drop> = [],
  pub readonly ledger: Ledger = Ledger {},
}
  // Every tonne aboard is accounted for, and none of it is inside a wall.
  claim @drops.size == @ledger.poured + @ledger.spilled_in - @ledger.pumped - @ledger.spilled_out
  claim every drop in @drops { not @layout.is_solid(drop.at.tile()) }
  claim @drops.size <= most_drops

pub fn Hold.new(take layout: Layout) -> Hold { Hold { layout } }

// ## Coming and going

// Takes a drop aboard, if it's in an open tile and there's room for one more.
pub fn Hold.add(edit self, drop: Drop, source: Source) {
  spec before = old @ledger
  spec fits = (old @layout).at(drop.at.tile()) == :open and old @drops.size < most_drops
  claim @layout == old @layout
  claim if not fits { identical(self, old self) }
  claim if fits { identical(@drops, old @drops + [drop]) }
  claim if fits and source == :pouring { @ledger == Ledger { ..before, poured: before.poured + 1 } }
  claim if fits and source == :sea {
    @ledger == Ledger { ..before, spilled_in: before.spilled_in + 1 }
  }

  if @layout.at(drop.at.tile()) != :open or @drops.size == most_drops { return }
  @drops.push(drop)
  match source {
    :pouring => @ledger.poured += 1
    :sea => @ledger.spilled_in += 1
  }
}

// Pumps one drop ashore.
fn Hold.pump(edit self, index: Size) {
  require index < @drops.size
  claim @layout == old @layout
  claim identical(@drops, (old @drops)[..index] + (old @drops)[index + 1..])
  claim @ledger == Ledger { ..old @ledger, pumped: old @ledger.pumped + 1 }

  _ = @drops.remove(index)
  @ledger.pumped += 1
}

// Pumps out the nearest drop that it can draw, if there is one.
pub fn Hold.pump_within(edit self, reach: Reach) {
  spec before = old self
  claim @layout == before.layout
  claim @ledger == Ledger { ..before.ledger, pumped: @ledger.pumped }
  claim match before.nearest_to_pump(reach) {
    some(index) => identical(@drops, before.drops[..index] + before.drops[index + 1..])
    none => identical(@drops, before.drops)
  }

  // It takes nothing from any part of the ship that's walled off from its intake.
  claim every room: Set<Tile> {
    if seals(@layout, room) and not (@layout.intake(reach) is some(intake) and room.has(intake)) {
      identical(water_in(self, room), water_in(before, room))
    }
  }

  if @nearest_to_pump(reach) is some(index) { @pump(index) }
}

// A pump can draw a drop that's within its reach, and that a way within that reach joins to it.
pub spec fn can_draw(layout: Layout, reach: Reach, drop: Drop) -> Bool {
  reach.has(drop.at)
    and layout.intake(reach) is some(intake)
    and layout.joined(reach, intake).has(drop.at.tile())
}

fn Hold.nearest_to_pump(self, reach: Reach) -> Size? {
  claim if result is some(index) {
    index < @drops.size and can_draw(@layout, reach, @drops[index])
  }

  claim every drop in @drops {
    if can_draw(@layout, reach, drop) {
      result is some(index) and reach.to_spot(@drops[index].at) <= reach.to_spot(drop.at)
    }
  }

  joined = @layout.joined(reach, try @layout.intake(reach))
  var nearest: Size? = none, least = reach.radius_squared + 1
  for index, drop in @drops {
    invariant match nearest {
      some(best) => best < index
        and joined.has(@drops[best].at.tile())
        and least == reach.to_spot(@drops[best].at)
        and least <= reach.radius_squared
      none => least == reach.radius_squared + 1
    }

    invariant every other in @drops[..index] {
      if joined.has(other.at.tile()) { least <= reach.to_spot(other.at) }
    }

    distance = reach.to_spot(drop.at)
    if distance < least and joined.has(drop.at.tile()) { (nearest, least) = (index, distance) }
  }

  nearest
}

spec fn water_in(hold: Hold, room: Set<Tile>) -> [Drop] {
  hold.drops.filter(drop => room.has(drop.at.tile()))
}

pub spec fn Hold.tonnes_in(self, room: Set<Tile>) -> Int {
  @drops.count(drop => room.has(drop.at.tile()))
}

// Pumps every drop ashore, wherever it lies.
pub fn Hold.pump_dry(edit self) {
  claim @layout == old @layout and @drops.is_empty()
  claim @ledger == Ledger { ..old @ledger, pumped: old @ledger.pumped + old @drops.size }

  @ledger.pumped += @drops.size
  @drops.clear()
}

pub spec fn is_inboard(layout: Layout, room: Set<Tile>) -> Bool {
  every tile in room { layout.at(tile) != :outside }
}

// Gives the sea the drops that have got outside, and returns them.
pub fn Hold.spill_out(edit self) -> List<Drop> {
  claim @layout == old @layout
  claim identical(@drops, (old @drops).filter(drop => @layout.at(drop.at.tile()) != :outside))
  claim identical(result, (old @drops).filter(drop => @layout.at(drop.at.tile()) == :outside))
  claim @ledger == Ledger { ..old @ledger, spilled_out: old @ledger.spilled_out + result.size }
  claim every room: Set<Tile> {
    if is_inboard(@layout, room) { @tonnes_in(room) == (old self).tonnes_in(room) }
  }

  var spilled = List<Drop>(), kept = List<Drop>()
  for done, drop in @drops {
    invariant spilled.size + kept.size == done

    if @layout.at(drop.at.tile()) == :outside { spilled.push(drop) } else { kept.push(drop) }
  }

  @drops = kept
  @ledger.spilled_out += spilled.size
  spilled
}

// ## Flowing

// No drop has come or gone, and none has entered or left any part of the ship that was walled off.
pub spec fn nothing_crossed(before: Hold, after: Hold) -> Bool {
  after.ledger == before.ledger
    and after.drops.size == before.drops.size
    and every room: Set<Tile> {
      if seals(before.layout, room) {
        every i in 0..before.drops.size {
          room.has(after.drops[i].at.tile()) == room.has(before.drops[i].at.tile())
        }
      }
    }
}

// Moves each drop as its move says, so far as the walls allow.
pub fn Hold.flow(edit self, moves: [Move]) {
  require moves.size == @drops.size
  claim @layout == old @layout
  claim nothing_crossed(old self, self)
  claim every room: Set<Tile> {
    if seals(@layout, room) { @tonnes_in(room) == (old self).tonnes_in(room) }
  }

  claim every i, move in moves {
    @drops[i].at == @layout.slide((old @drops)[i].at, move.across, move.up)
  }

  for i, move in moves {
    @drops[i] = Drop { at: @layout.slide(@drops[i].at, move.across, move.up), stir: move.stir }
  }
}

// ## Building

// No drop has moved but those whose tiles are now walls, and none by more than half a meter, which
// is 8,192 steps.
pub spec fn only_moved_aside(before: Hold, after: Hold) -> Bool {
  after.drops.size == before.drops.size and every i, drop in before.drops {
    (across, up) = (after.drops[i].at.x - drop.at.x, after.drops[i].at.y - drop.at.y)
    across * across + up * up <= 8192 * 8192
      and (identical(after.drops[i], drop) or after.layout.at(drop.at.tile()) == :wall)
  }
}

// Builds a stroke's walls in its open tiles, and shoves any water there just aside. They go up all
// at once, so that no drop is passed along from each to the next.
pub fn Hold.build(edit self, stroke: [Tile]) {
  spec before = old self
  claim nothing_crossed(before, self)
  claim only_moved_aside(before, self)
  claim every i, drop in before.drops {
    @drops[i].at == drop.at or can_shove(before.layout, drop.at, @drops[i].at)
  }

  claim every tile: Tile {
    @layout.at(tile) == before.layout.at(tile)
      or (stroke.has(tile) and before.layout.at(tile) == :open and @layout.at(tile) == :wall)
  }

  claim every tile in stroke {
    if @layout.at(tile) == :open {
      any drop in before.drops {
        drop.at.tile() == tile and is_cornered(before.layout, drop, stroke)
      }
    }
  }

  walls = @buildable(stroke)
  @drops = @drops.map(drop => Drop {
    ..drop,
    at: @layout.way_out(drop.at, walls) else panic("every drop has a way out of what's buildable"),
  })

  for tile in walls { @layout.materials[tile.index()] = :wall }
}

// Whether a drop can't be shoved anywhere that's clear of a stroke.
pub spec fn is_cornered(layout: Layout, drop: Drop, stroke: [Tile]) -> Bool {
  every to: Spot {
    if can_shove(layout, drop.at, to) { stroke.has(to.tile()) }
  }
}

// The open tiles of a stroke, less those that are needed for water that has nowhere else to go.
pub fn Hold.buildable(self, stroke: [Tile]) -> Set<Tile> {
  claim every tile in result { stroke.has(tile) and @layout.at(tile) == :open }
  claim every drop in @drops { @layout.way_out(drop.at, result) is not none }
  claim every tile in stroke {
    if @layout.at(tile) == :open and not result.has(tile) {
      any drop in @drops {
        drop.at.tile() == tile and is_cornered(@layout, drop, stroke)
      }
    }
  }

  planned = Set.of(stroke.filter(tile => @layout.at(tile) == :open))
  var walls = planned
  for done, drop in @drops {
    invariant every tile in walls { planned.has(tile) }
    invariant every other in @drops[..done] {
      if walls.has(other.at.tile()) { @layout.way_out(other.at, planned) is not none }
    }

    if @layout.way_out(drop.at, planned) is none { walls.swap_remove(drop.at.tile()) }
  }

  // A tile that's left open can take its neighbors' water, so some of them can be built after all.
  for tile in planned {
    invariant every drop in @drops { @layout.way_out(drop.at, walls) is not none }

    if not walls.add(tile) { continue }
    if @drops.any(
      drop => is_within_a_shove(drop.at, tile) and @layout.way_out(drop.at, walls) is none
    ) {
      walls.swap_remove(tile)
    }
  }

  walls
}

// Takes down a wall. The shell can't be cut.
pub fn Hold.cut(edit self, tile: Tile) {
  claim identical(@drops, old @drops) and @ledger == old @ledger
  claim every other: Tile {
    is_cut = other == tile and (old @layout).at(tile) == :wall
    @layout.at(other) == (if is_cut { Material.open } else { (old @layout).at(other) })
  }

  if @layout.at(tile) == :wall { @layout.materials[tile.index()] = :open }
}
