import ../balance { Balance }
import ../cargo { Wagon }
import ../grid { centerline, tile_steps }
import ../lessons { Lesson }
import ../sketch

test "a dry ship's lever is the one that turns her on a voyage, and is positive to port" {
  wagons = [Wagon { kind: :tanker, x: centerline + 30 * tile_steps }].list()
  found = Curve.of(Loading { layout: hull.bare_layout(), wagons, water: Water.of([]) })
  for heel in -widest_heel..=widest_heel {
    motion = afloat(heel, 12_720.0)
    buoyancy = motion.buoyancy(calm)
    expect motion.heel().is_near(F64(heel), 1e-9) and buoyancy.tonnes.is_near(12_720.0, 0.1)
    expect found.at(heel).lever.is_near(motion.lever(Balance.of([], wagons), buoyancy), 1e-9)
  }

  expect found.at(0).lever < 0.0 and found.at(20).lever > 0.0
}

// The surface meets neither the floor nor the lid within 10°.
test "a slack tank costs her the textbook's lever" {
  var ferry = Lesson.empty_ship.ferry()
  ferry.build(sketch.box(Tile { column: 29, row: 3 }, Tile { column: 70, row: 26 }))
  ferry.flood(30, 69, hull.floor_row, 1600)
  found = Curve.of(Loading.of(ferry))
  for heel in -10..=10 {
    angle = F64(heel).to_radians()
    due = 64.0 * 1000.0 / 12.0 / 14_000.0 * angle.sin() * (1.0 + angle.tan().powi(2) / 2.0)
    expect (found.at(heel).solid_lever - found.at(heel).lever).is_near(due, 0.0002)
  }
}

test "an opening can be under the sea while she's upright" {
  var ferry = Lesson.loose_cargo.ferry()
  for offset in [-41, -19, 21] {
    expect ferry.load(Wagon { kind: :lorry, x: centerline + offset * tile_steps })
  }

  ferry.flood(3, 96, hull.floor_row, 6000)
  expect not Curve.of(Loading.of(ferry)).at(0).has_sunken_sill
  ferry.cut([Tile { column: hull.port_side, row: hull.deck_row + 1 }])
  found = Curve.of(Loading.of(ferry))
  expect found.at(0).has_sunken_sill and not found.at(5).has_sunken_sill
}

// The claims say nothing of a call that panics, so this looks for one.
test "any ship has a curve, whose two lines meet upright" (seed: u32) {
  set_time_limit(4m)
  hold = basins.cluttered(seed)
  found = Curve.of(Loading { layout: hold.layout, wagons: [], water: Water.of(hold.drops) })
  expect found.stations.all(
    station => station.lever.abs() < 12.0 and station.solid_lever.abs() < 12.0
  )
  expect found.at(0).lever == found.at(0).solid_lever
}
