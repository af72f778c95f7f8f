import ./grid { columns, rows, tile_count, tile_steps }
import ./helpers/basics { tile }

// Open water with the sea in the first column, and a diagonal wall whose tiles meet only at their
// corners.
fn diagonal_hold() -> Hold {
  var materials = List.filled(tile_count, Material.open)
  for row in 0..rows { materials[tile(0, row).index()] = :outside }
  var hold = Hold(Layout { materials })
  for row in 0..rows { hold.build([tile(row + 5, row)]) }
  hold
}

fn pour_at(edit hold: Hold, at: Tile) { hold.add(Drop { at: at.middle() }, :pouring) }

fn shift(edit hold: Hold, across: Stride, up: Stride) {
  hold.flow(hold.drops.map(_ => Move { across, up }))
}

test "no dance gets a drop through a diagonal wall" (moves: List<(Stride, Stride)>) {
  var hold = diagonal_hold()
  pour_at(edit hold, tile(14, 10))
  for (across, up) in moves {
    shift(edit hold, across, up)
    at = hold.drops[0].at.tile()
    expect at.column < at.row + 5
  }
}

test "a drop goes through a gap that's cut in a wall" {
  var hold = diagonal_hold()
  pour_at(edit hold, tile(14, 10))
  hold.cut(tile(15, 10))
  for _ in 0..2 { shift(edit hold, tile_steps, 0) }
  expect hold.drops[0].at.tile() == tile(16, 10)
}

test "the ledger counts each way that water comes and goes" {
  var hold = diagonal_hold()
  for column in [1, 1, 3, 4] { pour_at(edit hold, tile(column, 20)) }
  for _ in 0..3 { hold.add(Drop { at: tile(9, 20).middle() }, :sea) }
  pour_at(edit hold, tile(25, 20))  // This is in the wall.
  hold.pump(3)
  shift(edit hold, -tile_steps, 0)
  expect hold.spill_out().size == 2
  expect hold.ledger == Ledger { poured: 4, spilled_in: 3, pumped: 1, spilled_out: 2 }
  expect hold.drops.map(drop => drop.at.tile().column) == [2, 8, 8, 8]
}

test "a full ship takes no more" {
  var hold = diagonal_hold()
  for _ in 0..=most_drops { pour_at(edit hold, tile(columns - 1, 0)) }
  expect hold.drops.size == most_drops and hold.ledger.poured == most_drops
}

test "a new wall shoves water to its nearer side" {
  var hold = diagonal_hold()
  middle = tile(50, 3).middle()
  for offset in [-9, 9] {
    hold.add(Drop { at: Spot { ..middle, x: middle.x + offset } }, :pouring)
  }

  hold.build([tile(50, 3)])
  expect hold.layout.at(tile(50, 3)) == :wall
  expect hold.drops.map(drop => drop.at.tile()) == [tile(49, 3), tile(51, 3)]
}

test "a tank's corner is built against two old walls, and its water goes inside" {
  var hold = diagonal_hold()
  hold.build([tile(49, 3), tile(50, 2)])
  pour_at(edit hold, tile(50, 3))
  hold.build([tile(50, 3), tile(51, 3), tile(50, 4)])
  expect hold.layout.at(tile(50, 3)) == :wall and hold.drops[0].at.tile() == tile(51, 4)
}

test "a wall that fills a flooded pipe leaves just the tile that its water needs" {
  var hold = diagonal_hold()
  pipe = List.filled_by(5, k => tile(50 + k, 3))
  hold.build(
    pipe.flat_map(part => [tile(part.column, 2), tile(part.column, 4)]) + [tile(49, 3), tile(55, 3)]
  )
  for part in pipe { pour_at(edit hold, part) }
  hold.build(pipe)
  expect pipe.filter(part => hold.layout.at(part) == :open) == [tile(52, 3)]
  expect hold.drops.map(drop => drop.at.tile().column) == [52; 5]
}

test "a wall can't be built on water that has nowhere to go" {
  var hold = diagonal_hold()
  pour_at(edit hold, tile(50, 3))
  for around in [tile(49, 3), tile(51, 3), tile(50, 2), tile(50, 4)] { hold.build([around]) }
  hold.build([tile(50, 3)])
  expect hold.layout.at(tile(50, 3)) == :open and hold.drops[0].at.tile() == tile(50, 3)
}
