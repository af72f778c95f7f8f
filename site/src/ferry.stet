// The whole ferry. The hull's motion throws the water and the wagons about, and where they end up
// decides how the hull moves next.
import random
import vectors { vec2 }
import ./balance { Balance }
import ./cargo { Cargo, Wagon, only_rolled }
import ./flow/flow { Flow, Leak, drops_per_tile }
import ./grid {
  Across, Column, Material, Row, Spot, Tile, rows, steps_per_meter, tile_meters, tile_steps,
}
import ./hold { Drop, Hold, Source, Stir, is_cornered, nothing_crossed, only_moved_aside }
import ./hull { Point }
import ./layout { Layout }
import ./motion { Felt, Motion }
import ./swell { Swell, gravity }

pub const step_seconds = 1.0 / 60.0

// The grip of wheels on a wet deck, before and after they begin to skid.
const standing_grip = 0.2
const skidding_grip = 0.12

// A stream narrows as it comes through an opening, which so passes only this much of what it might.
const contraction = 0.6

const glint_odds = 12

// The sprinklers hang from the deck above the cars, and together pour this many tonnes a second.
pub const sprinkler_columns: [Column; 6] = [12, 27, 42, 57, 72, 87]
const sprinkler_rate = 15.0

pub type Ferry {
  pub readonly hold: Hold = Hold(hull.bare_layout()),
  pub readonly cargo: Cargo = Cargo(),
  pub readonly motion: Motion = Motion { at: Point.zero() },
  pub is_lashed: Bool = true,
  pub has_sprinklers_on: Bool = false,
  flow: Flow = Flow(),
  chance: random.Rng = random.new(1),
}
  // No wall ever shares a tile with a wagon.
  claim every wagon in @cargo.wagons { wagon.is_clear_of_walls(@hold.layout) }

pub fn Ferry.new(swell: Swell) -> Ferry {
  var ferry = Ferry {}
  ferry.refloat(swell)
  ferry
}

pub fn Ferry.balance(self) -> Balance { Balance.of(@hold.drops, @cargo.wagons) }

// Her balance if the same water were frozen amidships, where it couldn't run to the low side.
pub fn Ferry.frozen_balance(self) -> Balance {
  Balance { ..@balance(), to_starboard: Balance.of([], @cargo.wagons).to_starboard }
}

pub fn Ferry.has_capsized(self) -> Bool { @motion.has_capsized() }

// Sets her upright, with whatever she has aboard.
pub fn Ferry.refloat(edit self, swell: Swell) { @motion = Motion.afloat(@balance(), swell) }

// Returns the drops that went overboard.
pub fn Ferry.step(edit self, swell: Swell) -> List<Drop> {
  @motion.step(@balance(), swell, step_seconds)
  felt = @motion.felt()
  for index in 0..@cargo.wagons.size { @skid(index, felt) }

  leaks = @leaks(swell)
  @hold.flow(@flow.propose(@hold, felt, leaks, step_seconds))
  for leak in leaks { @ship_sea(leak) }
  if @has_sprinklers_on { @sprinkle() }
  @hold.spill_out()
}

// ## Water

fn Ferry.leaks(self, swell: Swell) -> List<Leak> {
  var leaks = List<Leak>()
  for row in hull.deck_row + 1..rows {
    for (column, inward) in [(hull.port_side, 1.0), (hull.starboard_side, -1.0)] {
      tile = Tile { column, row }
      at = @motion.to_world(hull.point_of(tile.middle()))
      depth = swell.level(at.x) - at.y
      if depth > 0.0 and @hold.layout.at(tile) == :open { leaks.push(Leak { tile, inward, depth }) }
    }
  }

  leaks
}

// The sea spills in at Torricelli's speed, for as long as there's room for it.
fn Ferry.ship_sea(edit self, leak: Leak) {
  speed = (2.0 * gravity * leak.depth).sqrt() * contraction
  likelihood = speed * step_seconds / tile_meters * F64(drops_per_tile)
  if @chance.float() < likelihood { @add_drop(leak.tile, vec2(leak.inward * speed, 0.0), :sea) }
}

fn Ferry.sprinkle(edit self) {
  if @chance.float() > sprinkler_rate * step_seconds { return }
  column = sprinkler_columns[@chance.below(sprinkler_columns.size)]
  @pour(Tile { column, row: rows - 3 }, vec2(@chance.float() * 4.0 - 2.0, -1.0))
}

// Pours one drop, unless the tile is solid or already full.
pub fn Ferry.pour(edit self, tile: Tile, velocity: Point) { @add_drop(tile, velocity, :hose) }

fn Ferry.add_drop(edit self, tile: Tile, velocity: Point, source: Source) {
  if @flow.fill_at(tile) > 0.9 { return }
  at = Spot {
    x: tile.column * tile_steps + @chance.below(tile_steps),
    y: tile.row * tile_steps + @chance.below(tile_steps),
  }

  @hold.add(
    Drop { at, stir: Stir { velocity, foam: 0.6, glints: @chance.below(glint_odds) == 0 } },
    source,
  )
}

// Pours still water into the open tiles from one column to another, a layer at a time from `bottom`
// up, until that many tonnes are in.
pub fn Ferry.flood(edit self, left: Column, right: Column, bottom: Row, tonnes: Int) {
  goal = @hold.drops.size + tonnes
  spacing = tile_steps / 2
  for y in bottom * tile_steps + spacing / 2..rows * tile_steps by spacing {
    for x in left * tile_steps + spacing / 2..(right + 1) * tile_steps by spacing {
      if @hold.drops.size == goal { return }
      @hold.add(
        Drop { at: Spot { x, y }, stir: Stir { glints: @chance.below(glint_odds) == 0 } },
        :hose,
      )
    }
  }
}

// Pumps out the drop that's nearest to a point, of those that are joined to it within reach.
pub fn Ferry.pump(edit self, at: Point, reach: F64) {
  @hold.pump_within(hull.reach_around(at, reach))
}

pub fn Ferry.pump_dry(edit self) { @hold.pump_dry() }

// ## Walls

// Nothing has changed but that some of these tiles, which were open, are now walls.
pub spec fn only_built(before: Layout, after: Layout, tiles: [Tile]) -> Bool {
  every tile: Tile {
    after.at(tile) == before.at(tile)
      or (tiles.has(tile) and before.at(tile) == :open and after.at(tile) == :wall)
  }
}

// Nothing has changed but that all of these tiles that were walls are now open.
pub spec fn just_cut(before: Layout, after: Layout, tiles: [Tile]) -> Bool {
  every tile: Tile {
    is_cut = tiles.has(tile) and before.at(tile) == :wall
    after.at(tile) == (if is_cut { Material.open } else { before.at(tile) })
  }
}

// No wall is built through a wagon.
pub fn Ferry.build(edit self, tiles: [Tile]) {
  spec before = old @hold
  claim identical(self, Ferry { ..old self, hold: @hold })
  claim nothing_crossed(before, @hold)
  claim only_moved_aside(before, @hold)
  claim only_built(before.layout, @hold.layout, tiles)
  claim every tile in tiles {
    if @hold.layout.at(tile) == :open {
      (any wagon in @cargo.wagons { wagon.covers(tile) }) or any drop in before.drops {
        drop.at.tile() == tile and is_cornered(before.layout, drop, tiles)
      }
    }
  }

  @hold.build(tiles.filter(tile => @cargo.find(tile) is none))
}

pub fn Ferry.cut(edit self, tiles: [Tile]) {
  claim identical(self, Ferry { ..old self, hold: @hold })
  claim identical(@hold.drops, old @hold.drops) and @hold.ledger == old @hold.ledger
  claim just_cut(old @hold.layout, @hold.layout, tiles)

  for done, tile in tiles {
    invariant just_cut(old @hold.layout, @hold.layout, tiles[..done])

    @hold.cut(tile)
  }
}

// ## Wagons

// Returns false if there's no room for it.
pub fn Ferry.load(edit self, wagon: Wagon) -> Bool {
  claim identical(self, Ferry { ..old self, cargo: @cargo })
  claim result == (old @cargo).fits(wagon, @hold.layout, -1)
  claim if result { identical(@cargo.wagons, old @cargo.wagons + [wagon]) }
  claim if not result { identical(self, old self) }

  @cargo.load(wagon, @hold.layout)
}

pub fn Ferry.unload(edit self, index: Size) {
  require index < @cargo.wagons.size
  spec wagons = old @cargo.wagons
  claim identical(self, Ferry { ..old self, cargo: @cargo })
  claim identical(@cargo.wagons, wagons[..index] + wagons[index + 1..])

  @cargo.unload(index)
}

pub fn Ferry.move_wagon(edit self, index: Size, to: Across) {
  require index < @cargo.wagons.size
  spec before = old @cargo
  claim identical(self, Ferry { ..old self, cargo: @cargo })
  claim only_rolled(before, @cargo, @hold.layout)
  claim every i, wagon in before.wagons {
    is_moved = i == index and before.can_roll(index, to, @hold.layout)
    @cargo.wagons[i].x == (if is_moved { to } else { wagon.x })
  }

  @cargo.move(index, to, 0.0, @hold.layout)
}

pub spec fn stood_still(before: Cargo, after: Cargo) -> Bool {
  after.wagons.size == before.wagons.size
    and every i, wagon in before.wagons { after.wagons[i].x == wagon.x }
}

// A wagon that isn't lashed skids once the pull across the deck overcomes its grip.
fn Ferry.skid(edit self, index: Size, felt: Felt) {
  require index < @cargo.wagons.size
  claim identical(self, Ferry { ..old self, cargo: @cargo })
  claim only_rolled(old @cargo, @cargo, @hold.layout)
  claim if @is_lashed { stood_still(old @cargo, @cargo) }

  wagon = @cargo.wagons[index]
  pull = felt.pull(wagon.center(), vec2(wagon.speed, 0.0))
  grip = max(-pull.y, 0.0) * (if wagon.speed == 0.0 { standing_grip } else { skidding_grip })
  pulled = wagon.speed + pull.x * step_seconds
  speed = if @is_lashed {
    0.0
  } else {
    max(pulled.abs() - grip * step_seconds, 0.0) * pulled.sign()
  }

  stride = (speed * step_seconds * steps_per_meter).to_int_clamped(-tile_steps, tile_steps)
  @cargo.move(index, wagon.x + stride, speed, @hold.layout)
}
