fn drops_at(x: F64, y: F64, tonnes: Size) -> List<Drop> {
  List.filled(tonnes, Drop { at: hull.spot_at(vec2(x, y)) else panic("off the grid") })
}

test "the empty ship is balanced as she was built" {
  empty = Balance.of([], [])
  expect (empty.center() - vec2(0.0, hull.light_center_height)).length() < 0.001
  expect (empty.inertia() / 12_400.0).sqrt().is_near(hull.light_gyration, 0.001)
}

test "water and a tanker move G by what the hand sum gives" {
  // The tanker is 5 m to port, with its weight 9.25 m up.
  tanker = Wagon { kind: :tanker, x: centerline - 5 * 16_384 }
  loaded = Balance.of(drops_at(10.0, 2.0, 280), [tanker])
  expect loaded.tonnes == 13_000
  expect loaded.center().x.is_near((2800.0 - 1600.0) / 13_000.0, 0.001)
  expect loaded.center().y
    .is_near((12_400.0 * hull.light_center_height + 560.0 + 2960.0) / 13_000.0, 0.001)
}

test "weight in the wings makes her harder to turn, and doesn't tilt her" {
  winged = Balance.of(
    drops_at(-10.0, hull.light_center_height, 50) + drops_at(10.0, hull.light_center_height, 50),
    [],
  )
  expect winged.to_starboard == 0
  expect (winged.inertia() - Balance.of([], []).inertia()).is_near(10_000.0, 1.0)
}

test "her inertia is the sum of each weight times the square of its distance from G" (
  spots: List<grid.Spot>,
  wagons: List<Wagon>,
) {
  // Each is its tonnes and its place in meters.
  weights = [(12_400.0, vec2(0.0, 10.9))].list()
    + spots.map(spot => (1.0, vec2(F64(spot.x) / 16_384.0 - 12.5, F64(spot.y) / 16_384.0)))
    + wagons.map(wagon => {
      height = 7.0 + F64(wagon.kind.center_height) / 4.0
      (F64(wagon.kind.tonnes), vec2(F64(wagon.x) / 16_384.0 - 12.5, height))
    })

  total = weights.sum(((tonnes, _)) => tonnes)
  g = vec2(
    weights.sum(((tonnes, at)) => tonnes * at.x),
    weights.sum(((tonnes, at)) => tonnes * at.y),
  ) / total
  inertia = 12_400.0 * 5.9 * 5.9 + weights.sum(((tonnes, at)) => tonnes * (at - g).length_squared())

  // The empty ship's lengths are rounded down to whole steps.
  balance = Balance.of(spots.map(at => Drop { at }), wagons)
  expect (balance.center() - g).length() < 0.0001
  expect (balance.inertia() / inertia).is_near(1.0, 0.0001)
}
