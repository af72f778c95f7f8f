fn drops_at(x: F64, y: F64, tonnes: Size) -> List<Drop> {
  List.filled(tonnes, Drop { at: hull.spot_at(vec2(x, y)) else panic("off the grid") })
}

test "the empty ship is balanced as she was built" {
  empty = Balance.of([], [])
  expect (empty.center() - vec2(0.0, hull.light_center_height)).length() < 0.001
  expect (empty.inertia() / 12_400.0).sqrt().is_near(hull.light_gyration, 0.001)
}

test "water and a tanker move G by what the hand sum gives" {
  // The tanker is 5 m to port, with its weight 9.25 m up.
  tanker = Wagon { kind: :tanker, x: centerline - 5 * 16_384 }
  loaded = Balance.of(drops_at(10.0, 2.0, 280), [tanker])
  expect loaded.tonnes == 13_000
  expect loaded.center().x.is_near((2800.0 - 1600.0) / 13_000.0, 0.001)
  expect loaded.center().y
    .is_near((12_400.0 * hull.light_center_height + 560.0 + 2960.0) / 13_000.0, 0.001)
}

test "weight in the wings makes her harder to turn, and doesn't tilt her" {
  winged = Balance.of(
    drops_at(-10.0, hull.light_center_height, 50) + drops_at(10.0, hull.light_center_height, 50),
    [],
  )
  expect winged.to_starboard == 0
  expect (winged.inertia() - Balance.of([], []).inertia()).is_near(10_000.0, 1.0)
}
