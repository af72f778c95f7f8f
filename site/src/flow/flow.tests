import ../helpers/basics { tile }

const upright = Felt { at_pivot: vec2(0.0, -9.81) }

fn fill(edit hold: Hold, left: Int, right: Int, bottom: Int, top: Int) {
  for y in bottom * 2..top * 2 {
    for x in left * 2..right * 2 {
      at = Spot.at(x * 2048 + 1024, y * 2048 + 1024) else panic("off the grid")
      hold.add(Drop { at }, :pouring)
    }
  }
}

fn wall(edit hold: Hold, column: Int, bottom: Int, top: Int) {
  for row in bottom..top { hold.build([tile(column, row)]) }
}

// A tank 5 m wide, from column 40 up to 60, on the floor of the hold.
fn tank() -> Hold {
  var hold = Hold(hull.bare_layout())
  for column in [39, 60] { wall(edit hold, column, 4, 27) }
  hold
}

// The mean place of the water at each step.
fn run(edit hold: Hold, felt: Felt, seconds: Int) -> List<Point> {
  var flow = Flow(), middles = List<Point>()
  for _ in 0..seconds * 60 {
    hold.flow(flow.propose(hold, felt, [], 1.0 / 60.0))
    middles.push(mean(hold.drops.map(drop => hull.point_of(drop.at))))
  }

  middles
}

fn mean(points: [Point]) -> Point {
  vec2(points.sum(point => point.x), points.sum(point => point.y)) / F64(points.size)
}

test "a heap of water settles level, and takes up the room that it did" {
  var hold = tank()
  fill(edit hold, 40, 45, 4, 20)
  middle = run(edit hold, upright, 25)[1499]

  // It's a meter deep, on a floor that's a meter up.
  expect middle.x.abs() < 0.05 and middle.y.is_near(1.5, 0.04)
  expect hold.drops.all(drop => drop.stir.velocity.length() < 0.5)
}

type Depth = Int where 1 <= it <= 4
type Offset = Int where 0 <= it <= 10

test "a plug of water spreads over the whole floor, however low the lid" (
  depth: Depth,
  offset: Offset,
) {
  set_time_limit(120s)
  var hold = tank()
  for column in 40..60 { wall(edit hold, column, 4 + depth, 5 + depth) }
  fill(edit hold, 40 + offset, 50 + offset, 4, 4 + depth)
  middle = run(edit hold, upright, 25)[1499]
  expect middle.x.abs() < 0.15

  // Each meter of the floor has about its share.
  for meter in 0..5 {
    tonnes = hold.drops.count(drop => (drop.at.tile().column - 40) / 4 == meter)
    expect (tonnes - 8 * depth).abs() <= 2 * depth
  }
}

test "a sheet half a tile thick runs to the low side" {
  var hold = tank()
  fill(edit hold, 45, 55, 4, 5)

  // As a wedge with this slope, it would be 2.5 m long, with its middle a third of that from the
  // wall.
  middle = run(edit hold, Felt { at_pivot: vec2(1.92, -9.62) }, 15)[899]
  expect middle.x.is_near(2.5 - 2.5 / 3.0, 0.2)
}

test "water sloshes at the pace that theory gives" {
  var hold = tank()
  fill(edit hold, 40, 50, 4, 9)
  fill(edit hold, 50, 60, 4, 7)
  middles = run(edit hold, upright, 6)

  // In a tank 5 m wide and 1 m deep, the period is 3.39 s, so it crosses back at a quarter, three
  // quarters and five quarters of that.
  crossings = List.filled_by(359, i => i + 1).filter(i => middles[i - 1].x * middles[i].x < 0.0)
  expect (F64(crossings[2] - crossings[0]) / 60.0).is_near(3.39, 0.25)
}

test "water finds its level through a gap under a wall, and not without one" (has_gap: Bool) {
  var hold = tank()
  wall(edit hold, 50, if has_gap { 6 } else { 4 }, 27)
  fill(edit hold, 40, 50, 4, 12)
  _ = run(edit hold, upright, 15)
  beyond = hold.drops.count(drop => drop.at.tile().column > 50)
  expect if has_gap { 130 < beyond < 165 } else { beyond == 0 }
}

test "water falls from a ceiling" {
  var hold = tank()
  fill(edit hold, 45, 55, 25, 27)
  _ = run(edit hold, upright, 1)
  expect hold.drops.all(drop => drop.at.tile().row < 12)
}
