import ../helpers/basics { tile }
import ../hull { deck_row, floor_row }
import ../lessons { Lesson }
import ../sketch

fn kilos_between(water: Water, from: Tile, to: Tile) -> Int {
  sketch.block(from, to).sum(part => water.at(part))
}

test "each drop is a thousand kilos in its own tile" {
  water = Water.of([tile(9, 5), tile(9, 5), tile(5, 9)].map(part => Drop { at: part.middle() }))
  expect water.at(tile(9, 5)) == 2000 and water.at(tile(5, 9)) == 1000 and water.kilos.sum() == 3000
}

test "a full tank is one compartment, and so are four lanes whose walls are open at the top" {
  sizes = [Lesson.empty_ship, :full_tank, :partitions].map(lesson => {
    hold = lesson.ferry().hold
    Water.of(hold.drops).compartments(hold.layout).map(compartment => compartment.tiles.size)
  })

  // The car deck is 94 tiles by 23, with an opening of 9 in each side, and four walls of 8.
  expect sizes == [[], [100], [94 * 23 + 2 * 9 - 4 * 8]]
}

test "a wall whose tiles only touch at their corners parts two compartments" {
  var ferry = Lesson.empty_ship.ferry()
  ferry.build(sketch.line(tile(30, floor_row), tile(52, deck_row - 1)))
  water = Water.of([tile(30, 5), tile(31, 4)].map(part => Drop { at: part.middle() }))
  expect water.compartments(ferry.hold.layout).size == 2
}

test "whatever is wanted, the tank and the deck each keep their own" (wishes: List<(Tile, u32)>) {
  var ferry = Lesson.full_tank.ferry()
  ferry.flood(3, 96, deck_row + 1, 7)
  var water = Water.of(ferry.hold.drops), wanted = List.filled(tile_count, Size(0))
  for (place, kilos) in wishes { wanted[place.index()] = kilos }
  water.rearrange(water.compartments(ferry.hold.layout), wanted)
  expect kilos_between(water, tile(45, floor_row), tile(54, floor_row + 9)) == 400_000
  expect kilos_between(water, tile(2, deck_row + 1), tile(97, 50)) == 7000
  expect water.kilos.sum() == 407_000
}

test "water is moved just as it's wanted, if that keeps it in its compartment" {
  var water = Water.of([Drop { at: tile(9, 30).middle() }])
  var wanted = List.filled(tile_count, Size(0))
  wanted[tile(3, 28).index()] = 999
  wanted[tile(97, 38).index()] = 1
  water.rearrange(water.compartments(hull.bare_layout()), wanted)
  expect water.kilos == wanted
}
