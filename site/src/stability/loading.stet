// Her walls, wagons and water at one moment, and what they weigh. It's a copy, so working out her
// curve can't change the voyage, and it's small enough to send to another thread.
import vectors { vec2 }
import ../balance { Balance }
import ../cargo { Wagon }
import ../ferry { Ferry }
import ../grid { Tile, centerline, steps_per_meter, tile_count }
import ../hull { Point }
import ../layout { Layout, seals }
import ./water { Water, is_kept, kilos_per_tonne }

pub data Loading { layout: Layout, wagons: List<Wagon>, water: Water }

pub fn Loading.of(ferry: Ferry) -> Loading {
  claim result.layout == ferry.hold.layout and identical(result.wagons, ferry.cargo.wagons)
  claim result.water.stands_for(ferry.hold.drops)

  Loading {
    layout: ferry.hold.layout,
    wagons: ferry.cargo.wagons,
    water: Water.of(ferry.hold.drops),
  }
}

// Sums over all that's aboard, of its kilos, and of those times its steps to starboard and above
// the keel.
pub data Weight { kilos: Int, to_starboard: Int, above_keel: Int }

// What she weighs when her water has moved. Each tile's water is weighed at its middle.
pub fn Loading.weigh(self, moved: Water) -> Weight {
  // No other water can be weighed than hers, with each compartment's still in it.
  proved require is_kept(@layout, @water, moved)
  spec dry = Balance.of([], @wagons)
  spec tiles = range_list(0, tile_count)
  claim result.kilos
    == 1000 * (hull.light_tonnes + @wagons.sum(wagon => wagon.kind.tonnes)) + @water.kilos.sum()
  claim result.to_starboard
    == 1000 * dry.to_starboard
      + tiles.sum(i => moved.kilos[i] * (Tile.from_index(i).middle().x - centerline))
  claim result.above_keel
    == 1000 * dry.above_keel + tiles.sum(i => moved.kilos[i] * Tile.from_index(i).middle().y)

  ship = Balance.of([], @wagons)
  var sums = Weight {
    kilos: ship.tonnes * kilos_per_tonne,
    to_starboard: ship.to_starboard * kilos_per_tonne,
    above_keel: ship.above_keel * kilos_per_tonne,
  }

  for index, kilos in moved.kilos {
    middle = Tile.from_index(index).middle()
    sums.kilos += kilos
    sums.to_starboard += kilos * (middle.x - centerline)
    sums.above_keel += kilos * middle.y
  }

  sums
}

// Whatever is weighed is all that the ferry has aboard, once each, and each part of her that's
// walled off has just the water that it has now.
pub proof fn all_aboard_is_weighed(ferry: Ferry, moved: Water) {
  require is_kept(ferry.hold.layout, Loading.of(ferry).water, moved)

  spec wagon_tonnes = ferry.cargo.wagons.sum(wagon => wagon.kind.tonnes)
  claim Loading.of(ferry).weigh(moved).kilos
    == 1000 * (hull.light_tonnes + wagon_tonnes + ferry.hold.drops.size)
  claim every room: Set<Tile> {
    if seals(ferry.hold.layout, room) { moved.kilos_in(room) == 1000 * ferry.hold.tonnes_in(room) }
  }
}

pub fn Weight.tonnes(self) -> F64 { F64(@kilos) / F64(kilos_per_tonne) }

// The center of gravity, G.
pub fn Weight.center(self) -> Point {
  vec2(F64(@to_starboard), F64(@above_keel)) / (F64(@kilos) * steps_per_meter)
}
