import ./hold { Hold }

const lorry = Wagon { kind: :lorry, x: centerline }

test "wagons may touch, but not overlap" {
  var cargo = Cargo()
  expect cargo.load(lorry, hull.bare_layout())
  expect not cargo.load(
    Wagon { kind: :car, x: centerline + 9 * tile_steps - 1 },
    hull.bare_layout(),
  )
  expect cargo.load(Wagon { kind: :car, x: centerline + 9 * tile_steps }, hull.bare_layout())

  cargo.move(0, centerline + 1, 2.0, hull.bare_layout())
  expect cargo.wagons[0] == lorry
  cargo.move(0, centerline - 7, -2.0, hull.bare_layout())
  expect cargo.wagons[0] == Wagon { kind: :lorry, x: centerline - 7, speed: -2.0 }
}

test "a car fits under a beam that stops a lorry" {
  var hold = Hold(hull.bare_layout())
  hold.build([Tile { column: 53, row: hull.deck_row + 8 }])
  expect not Cargo().has_room(lorry, hold.layout)
  expect Cargo().has_room(Wagon { kind: :car, x: centerline }, hold.layout)
}

test "a wagon is found by any tile that it covers, until it's unloaded" {
  var cargo = Cargo()
  expect cargo.load(lorry, hull.bare_layout())
  expect cargo.find(Tile { column: 45, row: 28 }) == 0
    and cargo.find(Tile { column: 54, row: 42 }) == 0
  for (column, row) in [(44, 28), (55, 28), (50, 27), (50, 43)] {
    expect cargo.find(Tile.at(column, row) else panic("off the grid")) is none
  }

  cargo.unload(0)
  expect cargo.wagons.is_empty()
}

test "a car rolls under a beam that's on its way, and a lorry doesn't" (is_car: Bool) {
  var hold = Hold(hull.bare_layout()), cargo = Cargo()
  hold.build([Tile { column: 60, row: hull.deck_row + 8 }])
  expect cargo.load(Wagon { kind: if is_car { :car } else { :lorry }, x: centerline }, hold.layout)
  cargo.move(0, centerline + 30 * tile_steps, 0.0, hold.layout)
  expect cargo.wagons[0].x == centerline + (if is_car { 30 * tile_steps } else { 0 })
}
