// Ready-made ships, each of which shows one thing.
import ./cargo { Kind, Wagon }
import ./ferry { Ferry }
import ./flow/flow { drops_per_tile }
import ./grid { Column, Row, Tile, centerline, tile_steps }
import ./hull { deck_row, floor_row }
import ./sketch
import ./swell { Swell, Weather }

// `height` and `period` are the swell's.
pub table Lesson | title: Str    | height: F64 | period: F64 {
  wet_deck       | "Wet deck"    | 4.0         | 12.0
  full_tank      | "Full tank"   | 4.0         | 12.0
  partitions     | "Partitions"  | 4.0         | 12.0
  roll_tank      | "Roll tank"   | 1.5         | 8.5
  loose_cargo    | "Loose cargo" | 1.5         | 8.0
  fire_drill     | "Fire drill"  | 4.5         | 12.0
  empty_ship     | "Empty ship"  | 1.0         | 8.0
}

// What the page says about it.
pub fn Lesson.story(self) -> Str {
  match self {
    :wet_deck => "Just 400 t of water, shin deep, runs to the low side and holds her there. Cut a gap at the foot of the starboard bulwark, on the right, to let it out. Walls drawn now would only pen the water on the low side. See Partitions for walls that were there from the start."
    :full_tank => "The same 400 t on the same sea, in a full tank. It has nowhere to run, so she hardly notices. Cut a gap at the foot of the tank's starboard wall, on the right, and watch the water run out across her hold. A minute later, “Widest heel” is over 10°, and “If frozen” is under 8°."
    :partitions => "The same 400 t on deck, split into four lanes. Each can only run a little way. Cut gaps, and see how many she can spare."
    :roll_tank => "The water in this U swings a quarter of a beat behind the ship, and pushes against her roll. Wall off the duct, or change the period."
    :loose_cargo =>
      "The swell keeps time with her roll, and nothing is lashed. Act before the tankers skid."
    :fire_drill => "The sprinklers are pouring 15 t a second, and she has about a minute. Keep them running, and keep her afloat."
    :empty_ship => "She's yours. Can you build a tank that calms her in an 8 second swell? One that's hung high works best."
  }
}

pub fn Lesson.weather(self) -> Weather { Weather { height: @height, period: @period } }

pub fn Lesson.is_lashed(self) -> Bool { self != :loose_cargo }

pub fn Lesson.has_sprinklers_on(self) -> Bool { self == :fire_drill }

// The first three lessons carry the same water, so that they can be compared.
const shared_tonnes = 400

const on_deck = deck_row + 1

pub fn Lesson.ferry(self) -> Ferry {
  swell = Swell { weather: @weather() }
  var ferry = Ferry(swell)
  match self {
    :wet_deck => {
      fit_usual(edit ferry)
      ferry.flood(40, 96, on_deck, shared_tonnes)
    }
    :full_tank => {
      fit_usual(edit ferry)
      ferry.flood(45, 54, floor_row, shared_tonnes)
    }
    :partitions => {
      fit_usual(edit ferry)
      for column in [26, 49, 50, 73] { wall(edit ferry, column, on_deck, column, on_deck + 7) }
      for (left, right) in [(3, 25), (27, 48), (51, 72), (74, 96)] {
        ferry.flood(left, right, on_deck, shared_tonnes / 4)
      }
    }
    :roll_tank => {
      fit_roll_tank(edit ferry)
      load(edit ferry, [(:lorry, -16), (:car, 0), (:lorry, 16)])
    }
    :loose_cargo => load(edit ferry, [(:tanker, -30), (:lorry, -8), (:tanker, 10), (:tanker, 32)])
    :fire_drill => fit_usual(edit ferry)
    :empty_ship => {}
  }

  (ferry.is_lashed, ferry.has_sprinklers_on) = (@is_lashed(), @has_sprinklers_on())
  ferry.refloat(swell)
  ferry
}

fn wall(edit ferry: Ferry, left: Column, bottom: Row, right: Column, top: Row) {
  ferry.build(sketch.line(Tile { column: left, row: bottom }, Tile { column: right, row: top }))
}

// Each wagon is given with its tiles to starboard.
fn load(edit ferry: Ferry, wagons: [(Kind, Int)]) {
  for livery, (kind, offset) in wagons {
    if not ferry.load(Wagon { kind, x: centerline + offset * tile_steps, livery }) {
      panic("a lesson's wagon has no room")
    }
  }
}

// Four lanes of traffic, two wing bulkheads, and a tank on the keel that holds just the shared
// tonnes.
fn fit_usual(edit ferry: Ferry) {
  load(edit ferry, [(:car, -35), (:lorry, -12), (:lorry, 12), (:car, 35)])
  for column in [21, 78] { wall(edit ferry, column, floor_row, column, deck_row) }
  ferry.build(
    sketch.box(Tile { column: 44, row: floor_row - 1 }, Tile { column: 55, row: floor_row + 10 })
  )
}

// Two wells joined by a duct, as Frahm built them. The water swings in it as in a U-tube, and the
// duct's height tunes that swing to her roll. It's hung under the car deck, because lower down the
// hull's own swing would nearly cancel the pull of the slope.
fn fit_roll_tank(edit ferry: Ferry) {
  (duct_floor, top) = (deck_row - 4, 46)
  wall(edit ferry, 13, duct_floor - 1, 86, duct_floor - 1)
  for column in [13, 86] { wall(edit ferry, column, duct_floor, column, top) }
  for column in [19, 80] { wall(edit ferry, column, deck_row, column, top) }
  ferry.flood(14, 85, duct_floor, 72 * 4 * drops_per_tile)
  for left in [14, 81] {
    ferry.cut(
      sketch.line(Tile { column: left, row: deck_row }, Tile { column: left + 4, row: deck_row })
    )
    ferry.flood(left, left + 4, deck_row, 5 * 9 * drops_per_tile)
  }
}
