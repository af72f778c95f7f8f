import ./helpers/basics { tile }

test "a line has no hole for water to get through" (from: Tile, to: Tile) {
  tiles = line(from, to)
  expect tiles[0] == from
  for k in 1..tiles.size {
    expect max(
      (tiles[k].column - tiles[k - 1].column).abs(),
      (tiles[k].row - tiles[k - 1].row).abs(),
    ) == 1
  }
}

test "a shaky line is straightened, and a slanted one isn't" {
  expect line(tile(9, 8), tile(10, 4))
    == [tile(9, 8), tile(9, 7), tile(9, 6), tile(9, 5), tile(9, 4)]
  expect line(tile(9, 8), tile(20, 10)).last() == tile(20, 8)
  expect line(tile(9, 8), tile(7, 10)) == [tile(9, 8), tile(8, 9), tile(7, 10)]
}

expect baffle(tile(5, 0), tile(5, 6)).map(tile => tile.row) == [0, 1, 3, 4, 6]
expect block(tile(5, 4), tile(2, 2)).size == 12
expect box(tile(5, 4), tile(2, 2)).size == 10 and not box(tile(5, 4), tile(2, 2)).has(tile(3, 3))
