import random
import ../grid
import ../helpers/basics { tile }
import ../hold { Drop, Hold }
import ../hull { deck_row, floor_row }
import ../layout { Layout }
import ../sketch

const on_deck = deck_row + 1

fn set(edit layout: Layout, tiles: [Tile], material: grid.Material) {
  for part in tiles {
    if layout.at(part) is :open | :wall { layout.materials[part.index()] = material }
  }
}

fn with_walls(strokes: [List<Tile>]) -> Layout {
  var layout = hull.bare_layout()
  for stroke in strokes { set(edit layout, stroke, :wall) }
  layout
}

fn heaped(at: Tile, tonnes: Int) -> Water {
  Water.of(List.filled(tonnes, Drop { at: at.middle() }))
}

// Each proposal has to be one that's taken just as it stands.
fn settled(layout: Layout, water: Water, heels: [Int]) -> Water {
  compartments = water.compartments(layout)
  var moved = copy water
  for heel in heels {
    wanted = settle(moved, compartments, heel)
    moved.rearrange(compartments, wanted)
    expect moved.kilos == wanted
  }

  moved
}

fn up_to(heel: Int) -> List<Int> { List.filled_by(heel + 1, degrees => degrees) }

fn tonnes_between(water: Water, from: Tile, to: Tile) -> F64 {
  F64(sketch.block(from, to).sum(part => water.at(part))) / 1000.0
}

test "water that's heaped in the air spreads evenly over the deck" {
  water = settled(hull.bare_layout(), heaped(tile(10, 45), 470), [0])
  for column in 3..=96 {
    expect (water.at(tile(column, on_deck)) - 4000).abs() <= 1
    expect (water.at(tile(column, on_deck + 1)) - 1000).abs() <= 1
  }
}

type Height = Int where 2 <= it <= 8
type Degrees = Int where 12 <= it <= 40

test "a lane keeps the wedge that its wall can hold, and what has gone over stays over" (
  height: Height,
  heel: Degrees,
) {
  set_time_limit(120s)
  layout = with_walls([sketch.line(tile(50, on_deck), tile(50, deck_row + height))])
  wedge = 4.0 * F64(height * height) / 2.0 / F64(heel).to_radians().tan()
  heeled = settled(layout, heaped(tile(20, 30), 150), [0, heel / 2, heel])
  for water in [heeled, settled(layout, heeled, [0])] {
    expect tonnes_between(water, tile(2, on_deck), tile(49, 50)).is_near(min(wedge, 150.0), 0.01)
  }
}

test "water spills over a wall, and only rises above it once both sides are full" {
  layout = with_walls([sketch.line(tile(50, on_deck), tile(50, on_deck + 1))])
  beyond = [376, 400, 744, 744 + 94].map(tonnes => {
    water = settled(layout, heaped(tile(20, 30), tonnes), [0])
    tonnes_between(water, tile(51, on_deck), tile(97, 50)).round()
  })

  expect beyond == [0.0, 24.0, 368.0, 368.0 + 46.0]
}

test "water finds one level through a gap that's under it, and not through one that's above it" {
  beyond = [floor_row, floor_row + 8].map(gap => {
    var layout =
      with_walls([20, 30, 40].map(column => sketch.line(tile(column, 4), tile(column, 26))))
    set(edit layout, [tile(30, gap)], :open)
    tonnes_between(settled(layout, heaped(tile(25, 20), 220), [0]), tile(31, 4), tile(39, 26))
  })

  expect beyond[0].is_near(108.0, 0.01) and beyond[1] == 0.0
}

test "what spills from a shelf falls plumb, and so past a wall that it would land behind upright" {
  layout = with_walls([
    sketch.line(tile(40, 24), tile(44, 24)),
    [tile(40, 25), tile(44, 25)],
    sketch.line(tile(50, 4), tile(50, 8)),
  ])

  water = settled(layout, heaped(tile(42, 25), 12), up_to(10))
  expect tonnes_between(water, tile(3, 4), tile(49, 8)) > 3.0
  expect tonnes_between(water, tile(51, 4), tile(96, 26)) == 0.0

  // From 25° on, the rest comes down beyond the wall.
  (before, after) = (settled(layout, water, [25]), settled(layout, water, [25, 35]))
  spilled = tonnes_between(before, tile(41, 25), tile(43, 25))
    - tonnes_between(after, tile(41, 25), tile(43, 25))
  gained = tonnes_between(after, tile(51, 4), tile(96, 26))
    - tonnes_between(before, tile(51, 4), tile(96, 26))
  expect spilled > 1.0 and gained.is_near(spilled, 0.01)
}

type Hole = Int where 10 <= it <= 89

test "water that runs along the deck goes down a hole of one tile, at any place and heel" (
  hole: Hole,
  heel: Heel,
) {
  var layout = hull.bare_layout()
  set(edit layout, [tile(hole, deck_row)], :open)
  water = settled(layout, heaped(tile(if heel < 0 { 96 } else { 3 }, on_deck), 10), [heel])
  expect tonnes_between(water, tile(2, on_deck), tile(97, 50)) == 0.0
}

// It comes off the deck to starboard of the hole, and runs down the hole's starboard side.
test "upright, water falls past a gap in a wall, and past a wall's top" {
  var layout = with_walls([sketch.line(tile(51, floor_row), tile(51, each(10, deck_row)))])
  set(edit layout, [tile(50, deck_row), tile(51, 8)], :open)
  water = settled(layout, heaped(tile(60, 40), 20), [0])
  expect tonnes_between(water, tile(3, floor_row), tile(50, floor_row)) > 19.9
}

test "a squeezed tank is evenly full at any heel" {
  layout = with_walls([sketch.box(tile(44, 10), tile(47, 13))])
  water = settled(layout, heaped(tile(45, 11), 20), [each(0, 1, -33, 60)])
  expect sketch.block(tile(45, 11), tile(46, 12)).map(part => water.at(part)) == [5000; 4]
}

test "none runs out of an opening, however far she heels" {
  water = settled(hull.bare_layout(), heaped(tile(50, 40), 2000), [0, each(60, -60)])
  expect tonnes_between(water, tile(2, on_deck), tile(97, 50)) == 2000.0
}

// ## Any ship

type Heel = Int where -60 <= it <= 60

fn anywhere(edit chance: random.Rng) -> Tile { tile(2 + chance.below(96), 3 + chance.below(48)) }

// Up to 24 walls, baffles, tanks and cuts, and up to 6,000 t in heaps. Generated tiles would mostly
// be at the grid's edges, so these come from a seed.
pub fn cluttered(seed: u32) -> Hold {
  var chance = random.new(seed), layout = hull.bare_layout()
  for _ in 0..chance.below(25) {
    (from, to) = (anywhere(edit chance), anywhere(edit chance))
    match chance.below(4) {
      0 => set(edit layout, sketch.line(from, to), :wall)
      1 => set(edit layout, sketch.baffle(from, to), :wall)
      2 => set(edit layout, sketch.box(from, to), :wall)
      else => set(edit layout, sketch.line(from, to), :open)
    }
  }

  var hold = Hold(layout)
  for _ in 0..=chance.below(15) {
    drop = Drop { at: anywhere(edit chance).middle() }
    for _ in 0..=chance.below(400) { hold.add(drop, :pouring) }
  }

  hold
}

// The least and the most that the surface could be, going by one tile's kilos, give or take two.
fn levels_in(water: Water, at: Tile, tilt: Tilt) -> (Int, Int) {
  depths = List.filled_by(201, k => tilt.span() * k / 200)
  under = depths.partition_point(depth => tilt.wet_part(depth) * 4000.0 < F64(water.at(at) - 2))
  over = depths.partition_point(depth => tilt.wet_part(depth) * 4000.0 <= F64(water.at(at) + 2))
  (
    if under == 0 { Int.min_value() } else { tilt.height(at) + depths[under - 1] },
    if over > 200 { Int.max_value() } else { tilt.height(at) + depths[over] },
  )
}

// Wherever the surface is above the foot of the edge between two tiles, it's the same in both.
fn expect_at_rest(water: Water, layout: Layout, tilt: Tilt) {
  var seen = Set<Tile>()
  for index, kilos in water.kilos {
    if kilos == 0 or not seen.add(Tile.from_index(index)) { continue }
    var waiting = [Tile.from_index(index)].list(), least = Int.min_value(), most = Int.max_value()
    while waiting.pop() is some(at) {
      (low, high) = levels_in(water, at, tilt)
      (least, most) = (max(least, low), min(most, high))
      for (across, up) in [(1, 0), (-1, 0), (0, 1), (0, -1)] {
        next = tile(at.column + across, at.row + up)
        if layout.at(next) != :open { continue }
        surface = max(low, levels_in(water, next, tilt).0)
        if surface > max(tilt.height(at), tilt.height(next)) and seen.add(next) {
          waiting.push(next)
        }
      }
    }

    expect least <= most
  }
}

test "in any ship, each body of water comes to one level, and then stays as it is" (
  seed: u32,
  first: Heel,
  heel: Heel,
) {
  set_time_limit(4m)
  hold = cluttered(seed)
  layout = hold.layout
  water = settled(layout, Water.of(hold.drops), [first, heel])
  expect_at_rest(water, layout, Tilt(heel))
  again = settled(layout, water, [heel])
  for index, kilos in water.kilos { expect (again.kilos[index] - kilos).abs() <= 10 }
}

// Follows one drop from the middle of a tile to the corner where it stops. It falls plumb, and
// slides along whatever it meets. `to_side` and `to_floor` are what's left of its tile each way.
// It checks how basins.stet and tilt.stet make water fall, so it uses nothing of theirs.
fn first_stop(layout: Layout, start: Tile, heel: Int) -> Tile {
  slope = F64(heel.abs()).to_radians().tan()
  var at = start, to_side = 0.5, to_floor = 0.5
  loop {
    (below, beside) = (tile(at.column, at.row - 1), tile(at.column + heel.sign(), at.row))
    (can_fall, can_run) = (layout.at(below) == :open, layout.at(beside) == :open)
    meets_side = to_side < to_floor * slope - 1e-9
    (at, to_side, to_floor) = match (meets_side, can_run, can_fall) {
      (true, true, _) => (beside, 1.0, to_floor - to_side / slope)
      (false, _, true) => (below, to_side - to_floor * slope, 1.0)
      (true, false, true) => (below, 0.0, 1.0)
      (false, true, false) => (beside, 1.0, 0.0)
      (_, false, false) => return at
    }
  }
}

// Upright, a corner may hold nothing, so she's heeled.
test "in any ship, water wets the corner that a drop would run to from there" (seed: u32) {
  set_time_limit(4m)
  var chance = random.new(seed)
  layout = cluttered(seed).layout
  for _ in 0..10 {
    (start, heel) = (anywhere(edit chance), (1 + chance.below(60)) * (chance.below(2) * 2 - 1))
    if layout.at(start) != :open { continue }
    expect settled(layout, heaped(start, 1), [heel]).at(first_stop(layout, start, heel)) > 0
  }
}
