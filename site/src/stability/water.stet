// The water that the curve weighs, as the kilos in each tile. A tonne is too coarse for GM, which
// comes from levers of a few centimeters. Other modules can only propose where it should lie, so no
// slip in settling it can lose any, or take it through a partition.
import ../grid { Tile, tile_count }
import ../hold { Drop }
import ../layout { Layout, seals }
import ../reach { Reach, farthest }

pub const kilos_per_tonne = 1000

pub type Water { pub readonly kilos: List<Size> } where kilos.size == tile_count

pub fn Water.at(self, tile: Tile) -> Size { @kilos[tile.index()] }

pub spec fn Water.kilos_in(self, room: Set<Tile>) -> Int {
  range_list(0, tile_count).sum(i => if room.has(Tile.from_index(i)) { @kilos[i] } else { 0 })
}

// It's as much water as these drops are, in all and in any set of tiles.
pub spec fn Water.stands_for(self, drops: [Drop]) -> Bool {
  @kilos.sum() == 1000 * drops.size and every room: Set<Tile> {
    @kilos_in(room) == 1000 * drops.count(drop => room.has(drop.at.tile()))
  }
}

pub fn Water.of(drops: [Drop]) -> Water {
  claim result.stands_for(drops)

  var water = Water { kilos: List.filled(tile_count, 0) }
  for drop in drops { water.add(drop.at.tile(), kilos_per_tonne) }
  water
}

fn Water.add(edit self, tile: Tile, kilos: Int) { @kilos[tile.index()] += kilos }

// ## Compartments

// Open tiles that are all joined to `home`.
pub data Compartment { home: Tile, tiles: List<Tile> }

spec fn Compartment.is_split_by(self, room: Set<Tile>) -> Bool {
  any tile in @tiles { room.has(tile) != room.has(@home) }
}

// Whether no solid partition runs through any of them.
pub spec fn are_undivided(layout: Layout, compartments: [Compartment]) -> Bool {
  every compartment in compartments {
    every room: Set<Tile> {
      if seals(layout, room) { not compartment.is_split_by(room) }
    }
  }
}

const whole_ship = Reach { x: 0, y: 0, radius_squared: farthest * farthest }

// The compartments that it lies in. No tile outside the hull is in one, so her openings are shut.
pub fn Water.compartments(self, layout: Layout) -> List<Compartment> {
  claim are_undivided(layout, result)

  var found = List<Compartment>(), is_found = List.filled(tile_count, false)
  for index, kilos in @kilos {
    if kilos == 0 or is_found[index] { continue }
    home = Tile.from_index(index)
    tiles = layout.joined(whole_ship, home).keys()
    for tile in tiles { is_found[tile.index()] = true }
    found.push(Compartment { home, tiles })
  }

  found
}

// ## Moving

// None has come or gone, and each part of her that's walled off holds just what it did.
pub spec fn is_kept(layout: Layout, before: Water, after: Water) -> Bool {
  after.kilos.sum() == before.kilos.sum() and every room: Set<Tile> {
    if seals(layout, room) { after.kilos_in(room) == before.kilos_in(room) }
  }
}

// Gathers each compartment's water at its home, and deals it out as `wanted` says for each tile, so
// far as it goes.
pub fn Water.rearrange(edit self, compartments: [Compartment], wanted: [Size]) {
  require wanted.size == tile_count
  claim every layout: Layout {
    if are_undivided(layout, compartments) { is_kept(layout, old self, self) }
  }

  for compartment in compartments { @deal(compartment, wanted) }
}

fn Water.deal(edit self, compartment: Compartment, wanted: [Size]) {
  claim @kilos.sum() == old @kilos.sum()
  claim every room: Set<Tile> {
    if not compartment.is_split_by(room) { @kilos_in(room) == (old self).kilos_in(room) }
  }

  home = compartment.home
  for tile in compartment.tiles { @shift(tile, home, @at(tile)) }
  for tile in compartment.tiles { @shift(home, tile, min(wanted[tile.index()], @at(home))) }
}

fn Water.shift(edit self, from: Tile, to: Tile, kilos: Size) {
  claim @kilos.sum() == old @kilos.sum()
  claim every room: Set<Tile> {
    if room.has(from) == room.has(to) { @kilos_in(room) == (old self).kilos_in(room) }
  }

  @add(from, -kilos)
  @add(to, kilos)
}
