import ./grid { centerline }
import ./helpers/basics { calm, every_tile }
import ./sketch

const on_deck = hull.deck_row + 1

fn sail(edit ferry: Ferry, seconds: Int) {
  for _ in 0..seconds * 60 { _ = ferry.step(calm) }
}

fn upright_wall(column: Column, bottom: Row, top: Row) -> List<Tile> {
  List.filled_by(top - bottom + 1, k => Tile { column, row: bottom + k })
}

// A ferry in a calm, with lashed tankers this many tiles to starboard.
fn with_tankers(offsets: [Int]) -> Ferry {
  var ferry = Ferry(calm)
  for offset in offsets {
    expect ferry.load(Wagon { kind: :tanker, x: centerline + offset * tile_steps })
  }

  ferry.refloat(calm)
  ferry
}

// The same, held at a heel to starboard. Only this module can set her motion.
pub fn heeled(degrees: F64, tankers: [Int]) -> Ferry {
  var ferry = with_tankers(tankers)
  ferry.motion.angle = -degrees.to_radians()
  ferry
}

// A dry ship that has no wagons, held anywhere.
pub fn held_at(motion: Motion) -> Ferry { Ferry { motion } }

test "a thin sheet on the deck lists her far more than the same water in a full tank" {
  var on_the_deck = with_tankers([4]), below = with_tankers([4])
  on_the_deck.flood(3, 96, on_deck, 736)
  below.build(upright_wall(45, 4, 26) + upright_wall(54, 4, 26))
  below.flood(46, 53, 4, 736)
  sail(edit on_the_deck, 40)
  sail(edit below, 40)
  expect on_the_deck.motion.heel() > 9.0 and 0.0 < below.motion.heel() < 1.0

  // The first rush to the low side throws a little over the rail.
  expect on_the_deck.hold.drops.size > 700 and below.hold.drops.size == 736
}

test "a port in the bulwark spills the deck's water, and it's counted" {
  var ferry = with_tankers([8])
  ferry.flood(3, 96, on_deck, 376)
  ferry.cut(upright_wall(hull.starboard_side, on_deck, on_deck + 2))
  sail(edit ferry, 30)
  expect ferry.hold.drops.size < 120
  expect ferry.hold.ledger == hold.Ledger { poured: 376, spilled_out: 376 - ferry.hold.drops.size }
}

test "the sea spills in only where an opening is under it" (has_port: Bool) {
  var ferry = with_tankers([41, 29, 17])
  ferry.cut(
    upright_wall(if has_port { hull.starboard_side } else { hull.port_side }, on_deck, on_deck + 2)
  )
  ferry.motion.angle = -0.25
  sail(edit ferry, 3)
  expect if has_port {
    ferry.hold.ledger.spilled_in > 20
  } else {
    ferry.hold.ledger.spilled_in == 0
  }
}

// The empty ship draws 4.57 m. At 15° the sea is 3.18 m higher at her low side, so at 7.75 m, which
// is the top of row 30. At 10° it's at 6.67 m, below the car deck.
test "the sea runs inboard through just the openings that are under it, on either side" {
  (side, inward) = each((hull.port_side, 1.0), (hull.starboard_side, -1.0))
  var ferry = Ferry(calm)
  for column in [hull.port_side, hull.starboard_side] {
    ferry.cut(upright_wall(column, on_deck, 37))
  }

  for (degrees, sunken) in [(10.0, 0), (15.0, 3)] {
    angle = inward * degrees.to_radians()
    ferry.motion = Motion { at: vec2(0.0, (10.9 - 4.57) * angle.cos()), angle }
    leaks = ferry.leaks(calm)
    expect leaks.map(leak => leak.tile) == upright_wall(side, on_deck, 37)[..sunken]
    expect leaks.all(leak => leak.inward == inward)
  }

  expect ferry.leaks(calm)[0].depth.is_near((7.75 - 7.125) * 0.966, 0.01)
}

test "the sprinklers pour 15 t a second, from every head, onto the car deck" {
  var ferry = Ferry(calm), heads = Set<Int>()
  ferry.has_sprinklers_on = true
  for _ in 0..20 * 60 {
    before = ferry.hold.ledger.poured
    _ = ferry.step(calm)
    if ferry.hold.ledger.poured > before and ferry.hold.drops.last() is some(drop) {
      heads.add(drop.at.tile().column)
    }
  }

  expect heads.keys().sorted() == [12, 27, 42, 57, 72, 87]
  expect 260 < ferry.hold.ledger.poured < 340
  expect ferry.hold.drops.all(drop => drop.at.tile().row >= on_deck)
}

// Her shell can't be cut, so with every wall gone, this is the only way that water can ever leave.
test "her shell is only open to the sea at her sides, between the car deck and the lintel" {
  var ferry = Ferry(calm)
  all = every_tile()
  ferry.cut(all)
  layout = ferry.hold.layout
  openings = all.filter(tile => {
    layout.at(tile) == :open and [(-1, 0), (1, 0), (0, -1), (0, 1)].any(((across, up)) => {
      next = Tile.at(tile.column + across, tile.row + up) else return true
      layout.at(next) == :outside
    })
  })

  expect openings.sorted_by(tile => tile.column)
    == upright_wall(2, 28, 46) + upright_wall(97, 28, 46)
}

test "wagons skid to the low side unless they're lashed" (is_lashed: Bool) {
  var ferry = with_tankers([41, 29, 17])
  expect ferry.load(Wagon { kind: :car, x: centerline })
  ferry.is_lashed = is_lashed
  sail(edit ferry, 12)
  gap = ferry.cargo.wagons[2].left() - ferry.cargo.wagons[3].right()
  expect if is_lashed { gap == 7 * tile_steps } else { gap < 100 }
}

test "a wall stops at a wagon's roof" {
  var ferry = with_tankers([0])
  ferry.build(upright_wall(50, on_deck, 50))
  expect ferry.hold.layout.at(Tile { column: 50, row: 43 }) == :open
  expect ferry.hold.layout.at(Tile { column: 50, row: 44 }) == :wall
}

test "the pump takes the nearest drop, and none that's out of reach" {
  var ferry = Ferry(calm)
  for column in [48, 50, 60] { ferry.pour(Tile { column, row: 4 }, Point.zero()) }
  ferry.pump(vec2(0.3, 1.1), 1.0)
  expect ferry.hold.drops.map(drop => drop.at.tile().column) == [48, 60]
  for _ in 0..2 { ferry.pump(vec2(0.3, 1.1), 1.0) }
  expect ferry.hold.drops.size == 1 and ferry.hold.ledger.pumped == 2
}

test "the pump draws round the end of a wall only if its reach touches that end" (is_short: Bool) {
  var ferry = Ferry(calm)
  ferry.build(upright_wall(50, 4, if is_short { 8 } else { 9 }))
  ferry.flood(51, 51, 4, 1)

  // It reaches 2.4 m up. The short wall ends at 2.25 m, and the other at 2.5 m.
  ferry.pump(vec2(-0.1, 1.2), 1.2)
  expect ferry.hold.ledger.pumped == (if is_short { 1 } else { 0 })
}

test "from the very middle of a wall, the pump works from above it, or else from port" {
  var ferry = Ferry(calm)
  ferry.build(upright_wall(50, 4, 26))
  for (column, row) in [(49, 10), (51, 10), (60, 26), (60, 28)] {
    ferry.pour(Tile { column, row }, Point.zero())
  }

  for _ in 0..2 {
    for at in [vec2(0.125, 2.6), vec2(2.6, 6.875)] { ferry.pump(at, 1.2) }
  }

  expect ferry.hold.drops.map(drop => drop.at.tile())
    == [Tile { column: 51, row: 10 }, Tile { column: 60, row: 26 }]
}

test "a sealed tank that's overfilled stays sealed and calm" {
  var ferry = Ferry(calm)
  ferry.build(upright_wall(47, 4, 26) + upright_wall(52, 4, 26))
  for _ in 0..2 { ferry.flood(48, 51, 4, 368) }
  sail(edit ferry, 10)
  expect ferry.hold.drops.count(drop => 48 <= drop.at.tile().column <= 51) == 736
  expect ferry.motion.heel().abs() < 0.1
  expect ferry.hold.drops.sum(drop => drop.stir.velocity.length()) / 736.0 < 0.5
}

test "the sea holds water in behind an opening that's under it" {
  var ferry = Ferry(calm)
  ferry.motion.angle = 3.14
  sail(edit ferry, 25)
  before = ferry.hold.ledger.spilled_out
  sail(edit ferry, 5)
  expect ferry.hold.drops.size > 5000 and ferry.hold.ledger.spilled_out - before < 50
}

// ## Plain models of the pump and of drawing, in meters

// These check `Layout.intake`, `joined` and `way_out`, and the sums in reach.stet. They look much
// the same, but call none of that code and have their own numbers, so one slip can't change both.

// The tiles up to 6 each way from one, in the order that breaks a tie: the higher, and then to
// port.
fn patch_around(middle: Tile) -> List<Tile> {
  List
    .filled_by(169, k => Tile.at(middle.column - 6 + k % 13, middle.row + 6 - k / 13))
    .filter_map(tile => tile)
}

// A patch of the ship, with scattered walls and water. Some have few walls, and some are mazes.
fn cluttered(patch: [Tile], edit chance: random.Rng) -> Ferry {
  var ferry = Ferry(calm)
  (wall_odds, wet_odds) = (chance.float() * 0.8, chance.float())
  for tile in patch {
    if chance.float() < wall_odds { ferry.build([tile]) }
  }

  for tile in patch + patch {
    if chance.float() < wet_odds { ferry.pour(tile, Point.zero()) }
  }

  ferry
}

fn meters_between(point: Point, tile: Tile) -> F64 {
  ((hull.point_of(tile.middle()) - point).abs() - 0.125).max(Point.zero()).length()
}

// Those of the tiles that a way through them, side to side, joins to the first.
fn joined_to(first: Tile, tiles: [Tile]) -> List<Tile> {
  var joined = tiles.filter(tile => tile == first)
  loop {
    more = tiles.filter(tile => {
      joined.any(near => (near.column - tile.column).abs() + (near.row - tile.row).abs() <= 1)
    })

    if more.size == joined.size { return joined }
    joined = more
  }
}

test "the pump takes just the water that's joined to it within its reach, nearest first" (
  seed: u32,
) {
  var chance = random.new(seed)
  under = Tile { column: chance.below(grid.columns), row: chance.below(rows) }
  var ferry = cluttered(patch_around(under), edit chance)

  // These quarters of a tile include its middle and its edges, where there are ties.
  at = hull.point_of(under.middle())
    + vec2(F64(chance.below(4) - 2), F64(chance.below(4) - 2)) / 16.0
  open = patch_around(under).filter(tile => {
    ferry.hold.layout.at(tile) == :open and meters_between(at, tile) <= 1.2
  })

  intake = if open.has(under) {
    under
  } else {
    open.min_by(tile => meters_between(at, tile)) else under
  }

  joined = joined_to(intake, open)
  due = ferry.hold.drops
    .filter(drop => joined.has(drop.at.tile()) and (hull.point_of(drop.at) - at).length() < 1.2)
    .sorted_by(drop => (hull.point_of(drop.at) - at).length())

  var left = copy ferry.hold.drops
  for next in due {
    ferry.pump(at, 1.2)
    left.retain(drop => drop != next)
    expect ferry.hold.drops == left
  }

  ferry.pump(at, 1.2)
  expect ferry.hold.drops.size == left.size and ferry.hold.ledger.pumped == due.size
}

// The open tiles that water could get to from a spot without going over half a meter.
fn places_for(spot: Spot, ferry: Ferry) -> List<Tile> {
  near = patch_around(spot.tile()).filter(tile => {
    ferry.hold.layout.at(tile) == :open and meters_between(hull.point_of(spot), tile) <= 0.5
  })

  // A tile's top and starboard edges belong to the next, so its water stays a step short of them.
  joined_to(spot.tile(), near).filter(tile => {
    (left, bottom) = (tile.column * tile_steps, tile.row * tile_steps)
    nearest = Spot {
      x: spot.x.clamp(left, left + tile_steps - 1),
      y: spot.y.clamp(bottom, bottom + tile_steps - 1),
    }

    (hull.point_of(nearest) - hull.point_of(spot)).length() <= 0.5
  })
}

type Shape = wall | baffle | tank

test "a stroke moves only the water in its way, just aside, and builds all that it can" (
  seed: u32,
  shape: Shape,
) {
  var chance = random.new(seed)
  patch = patch_around(Tile { column: chance.below(grid.columns), row: chance.below(rows) })
  before = cluttered(patch, edit chance)
  (from, to) = (patch[chance.below(patch.size)], patch[chance.below(patch.size)])
  stroke = match shape {
    :wall => sketch.line(from, to)
    :baffle => sketch.baffle(from, to)
    :tank => sketch.box(from, to)
  }

  var after = copy before
  after.build(stroke)
  expect after.hold.ledger == before.hold.ledger
  built = patch.filter(tile => after.hold.layout.at(tile) != before.hold.layout.at(tile))
  expect built.all(tile => stroke.has(tile))
  for i, drop in before.hold.drops {
    now = after.hold.drops[i].at
    if built.has(drop.at.tile()) {
      expect (hull.point_of(now) - hull.point_of(drop.at)).length() <= 0.5
      expect places_for(drop.at, before).has(now.tile())
    } else {
      expect now == drop.at
    }
  }

  // A tile is only left if its own water has no place outside the stroke, and if some of the water
  // that ends up there could go nowhere else at all.
  for left in stroke.filter(tile => after.hold.layout.at(tile) == :open) {
    expect before.hold.drops.any(drop => {
      drop.at.tile() == left and places_for(drop.at, before).all(tile => stroke.has(tile))
    })

    expect before.hold.drops.any(drop => {
      stroke.has(drop.at.tile())
        and places_for(drop.at, before).filter(tile => not built.has(tile)) == [left]
    })
  }
}
