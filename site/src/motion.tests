import ./cargo { Wagon }
import ./grid
import ./helpers/basics { calm }
import ./swell { Weather }

const empty = Balance.of([], [])

// Her heel at each tenth of a second.
fn sail(balance: Balance, weather: Weather, seconds: Int, angle: F64 = 0.0) -> List<F64> {
  var swell = Swell { weather }, heels = List<F64>()
  var motion = Motion { ..Motion.afloat(balance, swell), angle }
  for _ in 0..seconds * 10 {
    swell.step(weather, 0.1)
    motion.step(balance, swell, 0.1)
    heels.push(motion.heel())
  }

  heels
}

fn widest_roll(weather: Weather) -> F64 { sail(empty, weather, 80)[600..].max() else 0.0 }

test "at a draft of 4 m she displaces a box, less its two rounded bilges" {
  buoyancy = Motion { at: vec2(3.0, pivot.y - 4.0) }.buoyancy(calm)
  bilges = 2.0 * 2.5 * 2.5 * (1.0 - 3.1416 / 4.0)
  expect (buoyancy.tonnes / hull.length).is_near(24.0 * 4.0 - bilges, 0.3)
  expect buoyancy.center.x.is_near(3.0, 0.001) and buoyancy.center.y.is_near(-1.96, 0.02)
}

test "a tanker to starboard lists her to starboard, by the textbook's angle" {
  // GM is KB + BM - KG, or 2.39 + 10.51 - 10.86. The tangent of the list is the moment over GM
  // times the displacement.
  loaded = Balance.of([], [Wagon { kind: :tanker, x: grid.centerline + 4 * 16_384 }])
  expected = (320.0 * 4.0 / (12_720.0 * 2.04)).atan().to_degrees()
  expect sail(loaded, calm.weather, 150)[1499].is_near(expected, 0.1)
}

test "pushed over a little she comes back, and pushed too far she capsizes" {
  expect sail(empty, calm.weather, 90, angle: 0.5)[899].abs() < 1.0
  expect sail(empty, calm.weather, 90, angle: 0.9)[899].abs() > 90.0
}

test "she rolls most when the swell keeps time with her" {
  in_time = widest_roll(Weather { height: 1.0, period: 8.0 })
  expect in_time > 2.0 * widest_roll(Weather { height: 1.0, period: 6.0 })
  expect in_time > 4.0 * widest_roll(Weather { height: 1.0, period: 13.0 })
}

test "a point comes back from the world to the same place aboard" {
  motion = Motion { at: vec2(1.0, 2.0), angle: -0.3 }
  expect motion.heel() > 0.0 and motion.to_world(vec2(12.0, pivot.y)).y < 2.0
  back = pivot + motion.direction_aboard(motion.to_world(vec2(5.0, 1.0)) - motion.at)
  expect (back - vec2(5.0, 1.0)).length() < 1e-9
}

test "something at rest aboard feels the deck's own acceleration, reversed" {
  felt = Felt { at_pivot: vec2(0.0, -9.0), spin: 2.0, spin_up: 3.0 }
  expect felt.pull(pivot + vec2(1.0, 0.0), Point.zero()) == vec2(4.0, -12.0)
  expect felt.pull(pivot, vec2(1.0, 0.0)) == vec2(0.0, -13.0)
}

test "the lever rights a small heel by GM times its sine, and adds to a great one" {
  [small, great] = [-0.05, -1.0].map(angle => {
    motion = Motion { ..Motion.afloat(empty, calm), angle }
    motion.lever(empty, motion.buoyancy(calm))
  }) else panic("there are two angles")

  // The empty ship's GM is 2.33 + 10.78 - 10.9.
  expect small.is_near(2.21 * 0.05, 0.005) and great < -1.0
}
