// The whole ferry. The hull's motion throws the water and the wagons about, and where they end up
// decides how the hull moves next.
import random
import vectors { vec2 }
import ./balance { Balance }
import ./cargo { Cargo, Wagon, only_rolled }
import ./flow/flow { Flow, Leak, drops_per_tile }
import ./grid {
  Across, Column, Material, Row, Spot, Tile, rows, steps_per_meter, tile_meters, tile_steps,
}
import ./hold {
  Drop, Hold, Ledger, Source, Stir, can_draw, is_cornered, most_drops, nothing_crossed,
  only_moved_aside,
}
import ./hull { Point }
import ./inflow
import ./layout { Layout, seals }
import ./motion { Felt, Motion }
import ./reach { Reach }
import ./swell { Swell, gravity }

pub const step_seconds = 1.0 / 60.0

// The grip of wheels on a wet deck, before and after they begin to skid.
const standing_grip = 0.2
const skidding_grip = 0.12

// A stream narrows as it comes through an opening, which so passes only this much of what it might.
const contraction = 0.6

const glint_odds = 12

// The sprinklers hang from the deck above the cars, and together pour this many tonnes a second.
pub const sprinkler_columns: [Column; 6] = [12, 27, 42, 57, 72, 87]
const sprinkler_rate = 15.0

pub type Ferry {
  pub readonly hold: Hold = Hold(hull.bare_layout()),
  pub readonly cargo: Cargo = Cargo(),
  pub readonly motion: Motion = Motion { at: Point.zero() },
  pub is_lashed: Bool = true,
  pub has_sprinklers_on: Bool = false,
  flow: Flow = Flow(),
  chance: random.Rng = random.new(1),
}
  // No wall ever shares a tile with a wagon.
  claim every wagon in @cargo.wagons { wagon.is_clear_of_walls(@hold.layout) }

pub fn Ferry.new(swell: Swell) -> Ferry {
  claim result.hold.ledger == Ledger {} and result.cargo.wagons.is_empty()

  var ferry = Ferry {}
  ferry.refloat(swell)
  ferry
}

pub fn Ferry.balance(self) -> Balance { Balance.of(@hold.drops, @cargo.wagons) }

// Her balance if the same water were frozen amidships, where it couldn't run to the low side.
pub fn Ferry.frozen_balance(self) -> Balance {
  claim result == Balance { ..@balance(), to_starboard: result.to_starboard }
  claim result.to_starboard
    == @cargo.wagons.sum(wagon => wagon.kind.tonnes * (wagon.x - grid.centerline))

  Balance { ..@balance(), to_starboard: Balance.of([], @cargo.wagons).to_starboard }
}

pub fn Ferry.has_capsized(self) -> Bool { @motion.has_capsized() }

// Sets her upright, with whatever she has aboard.
pub fn Ferry.refloat(edit self, swell: Swell) {
  claim identical(self, Ferry { ..old self, motion: Motion.afloat(@balance(), swell) })

  @motion = Motion.afloat(@balance(), swell)
}

// Where a ship with this balance is a step later. A claim can't call `Motion.step` itself, since
// that edits.
pub fn moved_on(motion: Motion, balance: Balance, swell: Swell) -> Motion {
  var next = copy motion
  next.step(balance, swell, step_seconds)
  next
}

// Returns the drops that went overboard.
pub fn Ferry.step(edit self, swell: Swell) -> List<Drop> {
  spec before = old self
  spec was = old @hold.ledger
  claim @hold.layout == before.hold.layout
  claim @is_lashed == before.is_lashed and @has_sprinklers_on == before.has_sprinklers_on
  claim only_rolled(before.cargo, @cargo, @hold.layout)
  claim if @is_lashed { stood_still(before.cargo, @cargo) }

  // She moves by the balance of every drop and wagon, as they lay when the step began.
  claim identical(
    @motion,
    moved_on(before.motion, Balance.of(before.hold.drops, before.cargo.wagons), swell),
  )

  // It never pumps, only the sprinklers pour, and the sea only comes in by an opening under it.
  claim @hold.ledger.pumped == was.pumped
  claim was.poured <= @hold.ledger.poured <= was.poured + Int(@has_sprinklers_on)
  claim @hold.ledger.spilled_in >= was.spilled_in
  claim if @hold.ledger.spilled_in > was.spilled_in {
    any tile: Tile { is_sunken_opening(@hold.layout, @motion, swell, tile) }
  }

  // It spills just the drops that have got outside.
  claim @hold.ledger.spilled_out == was.spilled_out + result.size
  claim every drop in result { @hold.layout.at(drop.at.tile()) == :outside }
  claim every drop in @hold.drops { @hold.layout.at(drop.at.tile()) == :open }

  // A part of her that's walled off loses no water, and gains none unless it has an inlet.
  claim every room: Set<Tile> {
    if is_compartment(@hold.layout, room) {
      @hold.tonnes_in(room) >= before.hold.tonnes_in(room)
        and (@has_inlet(room, swell) or @hold.tonnes_in(room) == before.hold.tonnes_in(room))
    }
  }

  @motion.step(@balance(), swell, step_seconds)
  felt = @motion.felt()
  for index in 0..@cargo.wagons.size { @skid(index, felt) }

  leaks = @leaks(swell)
  @hold.flow(@flow.propose(@hold, felt, leaks, step_seconds))
  @take_in(leaks)
  prove leaks.is_empty() or is_sunken_opening(@hold.layout, @motion, swell, leaks[0].tile)
  @hold.spill_out()
}

// ## Water

// A set of tiles that's walled off, and has none that's outside the hull.
pub spec fn is_compartment(layout: Layout, room: Set<Tile>) -> Bool {
  seals(layout, room) and hold.is_inboard(layout, room)
}

// An open tile in either of her sides, above the car deck, whose middle is under the sea. The curve
// warns a little sooner, since `has_sunken_sill` in stability/curve.stet goes by the tile's sill.
pub spec fn is_sunken_opening(layout: Layout, motion: Motion, swell: Swell, tile: Tile) -> Bool {
  (tile.column == hull.port_side or tile.column == hull.starboard_side)
    and tile.row > hull.deck_row
    and layout.at(tile) == :open
    and depth_of(tile, motion, swell) > 0.0
}

spec fn is_sprinkler(tile: Tile) -> Bool {
  tile.row == rows - 3 and sprinkler_columns.has(tile.column)
}

// Whether the sea or a running sprinkler can put water in any of these tiles.
pub spec fn Ferry.has_inlet(self, room: Set<Tile>, swell: Swell) -> Bool {
  any tile in room {
    is_sunken_opening(@hold.layout, @motion, swell, tile)
      or (@has_sprinklers_on and is_sprinkler(tile))
  }
}

// The meters from the sea's surface down to the middle of a tile.
fn depth_of(tile: Tile, motion: Motion, swell: Swell) -> F64 {
  at = motion.to_world(hull.point_of(tile.middle()))
  swell.level(at.x) - at.y
}

fn Ferry.leaks(self, swell: Swell) -> List<Leak> {
  claim every leak in result { is_sunken_opening(@hold.layout, @motion, swell, leak.tile) }
  claim every tile: Tile {
    if is_sunken_opening(@hold.layout, @motion, swell, tile) {
      any leak in result { leak.tile == tile }
    }
  }

  var leaks = List<Leak>()
  for row in hull.deck_row + 1..rows {
    invariant every tile: Tile {
      if tile.row < row and is_sunken_opening(@hold.layout, @motion, swell, tile) {
        any leak in leaks { leak.tile == tile }
      }
    }

    if @leak_at(Tile { column: hull.port_side, row }, 1.0, swell) is some(leak) { leaks.push(leak) }
    if @leak_at(Tile { column: hull.starboard_side, row }, -1.0, swell) is some(leak) {
      leaks.push(leak)
    }
  }

  leaks
}

fn Ferry.leak_at(self, tile: Tile, inward: F64, swell: Swell) -> Leak? {
  depth = depth_of(tile, @motion, swell)
  if depth > 0.0 and @hold.layout.at(tile) == :open { Leak { tile, inward, depth } } else { none }
}

// Nothing has changed but that one drop has come aboard in a tile, and been counted.
pub spec fn gained_a_drop(before: Hold, after: Hold, tile: Tile, source: Source) -> Bool {
  was = before.ledger
  after.layout == before.layout
    and after.drops.last() is some(drop)
    and drop.at.tile() == tile
    and identical(after.drops, before.drops + [drop])
    and after.ledger.poured == was.poured + Int(source == :pouring)
    and after.ledger.spilled_in == was.spilled_in + Int(source == :sea)
    and after.ledger.pumped == was.pumped
    and after.ledger.spilled_out == was.spilled_out
}

fn Ferry.take_in(edit self, leaks: [Leak]) {
  spec before = old @hold
  claim only_water_changed(old self, self)
  claim @hold.ledger.pumped == before.ledger.pumped
  claim @hold.ledger.spilled_out == before.ledger.spilled_out
  claim 0 <= @hold.ledger.poured - before.ledger.poured <= Int(@has_sprinklers_on)
  claim 0 <= @hold.ledger.spilled_in - before.ledger.spilled_in <= leaks.size
  claim every room: Set<Tile> { @hold.tonnes_in(room) >= before.tonnes_in(room) }
  claim every room: Set<Tile> {
    if @hold.tonnes_in(room) > before.tonnes_in(room) {
      (any leak in leaks { room.has(leak.tile) })
        or (@has_sprinklers_on and any tile in room { is_sprinkler(tile) })
    }
  }

  for done, leak in leaks {
    invariant @hold.ledger == Ledger { ..before.ledger, spilled_in: @hold.ledger.spilled_in }
    invariant 0 <= @hold.ledger.spilled_in - before.ledger.spilled_in <= done

    @ship_sea(leak)
  }

  if @has_sprinklers_on { @sprinkle() }
}

// The sea spills in at Torricelli's speed, for as long as there's room for it.
fn Ferry.ship_sea(edit self, leak: Leak) {
  claim only_water_changed(old self, self)
  claim identical(@hold, old @hold) or gained_a_drop(old @hold, @hold, leak.tile, :sea)

  speed = (2.0 * gravity * leak.depth).sqrt() * contraction
  likelihood = speed * step_seconds / tile_meters * F64(drops_per_tile)
  if @chance.float() < likelihood { @add_drop(leak.tile, vec2(leak.inward * speed, 0.0), :sea) }
}

fn Ferry.sprinkle(edit self) {
  claim only_water_changed(old self, self)
  claim identical(@hold, old @hold) or any tile: Tile {
    is_sprinkler(tile) and gained_a_drop(old @hold, @hold, tile, :pouring)
  }

  if @chance.float() > sprinkler_rate * step_seconds { return }
  column = sprinkler_columns[@chance.below(sprinkler_columns.size)]
  @pour(Tile { column, row: rows - 3 }, vec2(@chance.float() * 4.0 - 2.0, -1.0))
}

// Pours one drop, unless the tile isn't open, she has all the water that she can carry, or
// inflow.stet finds it too full there.
pub fn Ferry.pour(edit self, tile: Tile, velocity: Point) {
  claim only_water_changed(old self, self)
  claim if (old self).can_take_a_drop(tile, :pouring) {
    gained_a_drop(old @hold, @hold, tile, :pouring)
  } else {
    identical(@hold, old @hold)
  }

  @add_drop(tile, velocity, :pouring)
}

pub spec fn Ferry.can_take_a_drop(self, tile: Tile, source: Source) -> Bool {
  @hold.layout.at(tile) == :open
    and @hold.drops.size < most_drops
    and not inflow.is_too_full(@flow, tile, source)
}

pub spec fn only_water_changed(before: Ferry, after: Ferry) -> Bool {
  after.hold.layout == before.hold.layout
    and identical(after, Ferry { ..before, hold: after.hold, chance: after.chance })
}

fn Ferry.add_drop(edit self, tile: Tile, velocity: Point, source: Source) {
  claim only_water_changed(old self, self)
  claim if (old self).can_take_a_drop(tile, source) {
    gained_a_drop(old @hold, @hold, tile, source)
  } else {
    identical(@hold, old @hold)
  }

  if inflow.is_too_full(@flow, tile, source) { return }
  at = Spot {
    x: tile.column * tile_steps + @chance.below(tile_steps),
    y: tile.row * tile_steps + @chance.below(tile_steps),
  }

  @hold.add(
    Drop { at, stir: Stir { velocity, foam: 0.6, glints: @chance.below(glint_odds) == 0 } },
    source,
  )
}

// Pours still water into the open tiles from one column to another, a layer at a time from `bottom`
// up, until that many tonnes are in.
pub fn Ferry.flood(edit self, left: Column, right: Column, bottom: Row, tonnes: Int) {
  claim only_water_changed(old self, self)
  claim @hold.ledger == Ledger { ..old @hold.ledger, poured: @hold.ledger.poured }

  goal = @hold.drops.size + tonnes
  spacing = tile_steps / 2
  for y in bottom * tile_steps + spacing / 2..rows * tile_steps by spacing {
    for x in left * tile_steps + spacing / 2..(right + 1) * tile_steps by spacing {
      if @hold.drops.size == goal { return }
      @hold.add(
        Drop { at: Spot { x, y }, stir: Stir { glints: @chance.below(glint_odds) == 0 } },
        :pouring,
      )
    }
  }
}

// Pumps out the drop that's nearest to a point, of those that are joined to it within reach.
pub fn Ferry.pump(edit self, at: Point, reach: F64) {
  spec before = old @hold
  spec circle = hull.reach_around(at, reach)
  spec can_pump = any drop in before.drops { can_draw(before.layout, circle, drop) }
  claim only_water_changed(old self, self)
  claim @hold.ledger == Ledger { ..before.ledger, pumped: before.ledger.pumped + Int(can_pump) }
  claim every room: Set<Tile> {
    if seals(@hold.layout, room) and not has_intake(@hold.layout, room, circle) {
      @hold.tonnes_in(room) == before.tonnes_in(room)
    }
  }

  @hold.pump_within(hull.reach_around(at, reach))
}

// Whether a pump works from one of these tiles.
pub spec fn has_intake(layout: Layout, room: Set<Tile>, reach: Reach) -> Bool {
  layout.intake(reach) is some(intake) and room.has(intake)
}

pub fn Ferry.pump_dry(edit self) {
  claim only_water_changed(old self, self)
  claim pumped_dry(old @hold, @hold)

  @hold.pump_dry()
}

// All of the water has gone, and been counted as pumped.
pub spec fn pumped_dry(before: Hold, after: Hold) -> Bool {
  after.drops.is_empty()
    and after.ledger.pumped == before.ledger.pumped + before.drops.size
    and after.ledger == Ledger { ..before.ledger, pumped: after.ledger.pumped }
}

// ## Walls

// Nothing has changed but that some of these tiles, which were open, are now walls.
pub spec fn only_built(before: Layout, after: Layout, tiles: [Tile]) -> Bool {
  every tile: Tile {
    after.at(tile) == before.at(tile)
      or (tiles.has(tile) and before.at(tile) == :open and after.at(tile) == :wall)
  }
}

// Nothing has changed but that all of these tiles that were walls are now open.
pub spec fn just_cut(before: Layout, after: Layout, tiles: [Tile]) -> Bool {
  every tile: Tile {
    is_cut = tiles.has(tile) and before.at(tile) == :wall
    after.at(tile) == (if is_cut { Material.open } else { before.at(tile) })
  }
}

// None of these tiles is still open, unless a wagon covers it or its water had nowhere to go.
pub spec fn built_all_it_could(before: Ferry, after: Layout, tiles: [Tile]) -> Bool {
  every tile in tiles {
    if after.at(tile) == :open {
      (any wagon in before.cargo.wagons { wagon.covers(tile) }) or any drop in before.hold.drops {
        drop.at.tile() == tile and is_cornered(before.hold.layout, drop, tiles)
      }
    }
  }
}

// No wall is built through a wagon.
pub fn Ferry.build(edit self, tiles: [Tile]) {
  spec before = old @hold
  claim identical(self, Ferry { ..old self, hold: @hold })
  claim nothing_crossed(before, @hold)
  claim only_moved_aside(before, @hold)
  claim only_built(before.layout, @hold.layout, tiles)
  claim built_all_it_could(old self, @hold.layout, tiles)

  @hold.build(@clear_of_wagons(tiles))
}

// Those of these tiles that `build` would make into walls.
pub fn Ferry.buildable(self, tiles: [Tile]) -> Set<Tile> {
  @hold.buildable(@clear_of_wagons(tiles))
}

fn Ferry.clear_of_wagons(self, tiles: [Tile]) -> List<Tile> {
  tiles.filter(tile => @cargo.find(tile) is none)
}

pub fn Ferry.cut(edit self, tiles: [Tile]) {
  claim identical(self, Ferry { ..old self, hold: @hold })
  claim identical(@hold.drops, old @hold.drops) and @hold.ledger == old @hold.ledger
  claim just_cut(old @hold.layout, @hold.layout, tiles)

  for tile in tiles { @hold.cut(tile) }
}

// ## Wagons

// Returns false if there's no room for it.
pub fn Ferry.load(edit self, wagon: Wagon) -> Bool {
  claim identical(self, Ferry { ..old self, cargo: @cargo })
  claim result == (old @cargo).fits(wagon, @hold.layout, -1)
  claim if result { identical(@cargo.wagons, old @cargo.wagons + [wagon]) }
  claim if not result { identical(self, old self) }

  @cargo.load(wagon, @hold.layout)
}

pub fn Ferry.unload(edit self, index: Size) {
  require index < @cargo.wagons.size
  spec wagons = old @cargo.wagons
  claim identical(self, Ferry { ..old self, cargo: @cargo })
  claim identical(@cargo.wagons, wagons[..index] + wagons[index + 1..])

  @cargo.unload(index)
}

pub fn Ferry.move_wagon(edit self, index: Size, to: Across) {
  require index < @cargo.wagons.size
  spec before = old @cargo
  claim identical(self, Ferry { ..old self, cargo: @cargo })
  claim only_rolled(before, @cargo, @hold.layout)
  claim every i, wagon in before.wagons {
    is_moved = i == index and before.can_roll(index, to, @hold.layout)
    @cargo.wagons[i].x == (if is_moved { to } else { wagon.x })
  }

  @cargo.move(index, to, 0.0, @hold.layout)
}

pub spec fn stood_still(before: Cargo, after: Cargo) -> Bool {
  after.wagons.size == before.wagons.size
    and every i, wagon in before.wagons { after.wagons[i].x == wagon.x }
}

// A wagon that isn't lashed skids once the pull across the deck overcomes its grip.
fn Ferry.skid(edit self, index: Size, felt: Felt) {
  require index < @cargo.wagons.size
  claim identical(self, Ferry { ..old self, cargo: @cargo })
  claim only_rolled(old @cargo, @cargo, @hold.layout)
  claim if @is_lashed { stood_still(old @cargo, @cargo) }

  wagon = @cargo.wagons[index]
  pull = felt.pull(wagon.center(), vec2(wagon.speed, 0.0))
  grip = max(-pull.y, 0.0) * (if wagon.speed == 0.0 { standing_grip } else { skidding_grip })
  pulled = wagon.speed + pull.x * step_seconds
  speed = if @is_lashed {
    0.0
  } else {
    max(pulled.abs() - grip * step_seconds, 0.0) * pulled.sign()
  }

  stride = (speed * step_seconds * steps_per_meter).to_int_clamped(-tile_steps, tile_steps)
  @cargo.move(index, wagon.x + stride, speed, @hold.layout)
}
