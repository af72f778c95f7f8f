// A voyage, and what its orders do. That each lesson turns out as its text says is tested in
// lessons.tests, and Undo in undo.tests.
import random
import ./grid { Tile }
import ./helpers/basics { AnyPlace, Place, tile }
import ./helpers/voyages {
  changes, drag, hold_tool, pour_until, sail_for, seen_at, tonnes_in, without_swell,
}
import ./sketch

test "a dry ship and her twin roll alike" {
  var world = World(:loose_cargo)
  sail_for(edit world, Settings { weather: Lesson.loose_cargo.weather() }, 20)
  expect world.readings().trace == world.readings().twin_trace
  expect world.readings().trace.widest() > 5.0
}

test "ballast in a full tank to one side lists her, and not her twin, which has it amidships" {
  set_time_limit(120s)
  var world = World(:empty_ship)
  settings = Settings { weather: without_swell(:empty_ship) }
  sail_for(edit world, settings, 30)
  drag(edit world, :tank, (4.1, 2.1), (6.1, 4.1))
  expect 193 <= hold_tool(edit world, :pour, (5.1, 3.9), settings.weather, 10s) <= 199
  sail_for(edit world, settings, 120)
  expect world.trace.widest().is_near(2.1, 0.2) and world.twin_trace.widest() < 0.2
}

test "salvage rights her, keeps her wagons, and counts the water that's pumped" {
  set_time_limit(60s)
  var world = World(:loose_cargo)
  sail_for(edit world, Settings { weather: Lesson.loose_cargo.weather(), is_lashed: false }, 65)
  wreck = world.readings()
  expect wreck.has_capsized and wreck.water_tonnes > 1000

  world.obey(:salvage, Settings { weather: Lesson.loose_cargo.weather() })
  saved = world.readings()
  expect saved.heel == 0.0 and saved.water_tonnes == 0 and saved.wagon_tonnes == 1120
  expect saved.ledger.pumped == wreck.water_tonnes
}

test "the notice of the limit is due from 5,900 t up, unless she has capsized" {
  expect [5899, 5900, 6000].map(water_tonnes => Readings { water_tonnes }.needs_limit_notice())
    == [false, true, true]
  expect not Readings { water_tonnes: 6000, has_capsized: true }.needs_limit_notice()
}

test "a pause stops the ship and her water" {
  var world = World(:wet_deck)
  sail_for(edit world, Settings { weather: Lesson.wet_deck.weather(), is_paused: true }, 1)
  expect world.readings() == World(:wet_deck).readings()
}

test "in the worst sea she may capsize, but nothing runs away" (lesson: Lesson) {
  set_time_limit(120s)
  var world = World(lesson)
  sail_for(
    edit world,
    Settings { weather: Weather { height: 5.0, period: 6.0 }, is_lashed: false },
    25,
  )
  expect world.ferry.motion.at.length() < 20.0 and world.ferry.motion.spin.abs() < 2.0
  expect world.ferry.hold.drops.all(drop => drop.stir.velocity.is_finite())
}

test "both loops are inside the plot in a quick swell, even if she capsizes" {
  set_time_limit(120s)
  (height, period, widest) = each((1.25, 6.0, some(7.4)), (3.75, 8.0, some(23.5)), (4.0, 6.0, none))
  var world = World(:empty_ship)
  sail_for(edit world, Settings { weather: Weather { height, period } }, 120)
  expect (if world.trace.has_gone_over() { none } else { some(world.trace.widest().round_to(1)) })
    == widest
  range = trace.range_for([world.trace, world.twin_trace])
  for sample in world.trace.samples + world.twin_trace.samples {
    (x, y) = sample.place(range)
    expect x.abs() <= 100.0 and y.abs() <= 100.0
  }
}

// One of them is set rolling at up to 128° a second, from up to 64°, and between any two samples.
// So she may go over slowly or quickly, or be thrown back from the brink.
test "a trace has gone over just if its ship has" (is_twin: Bool, heel: i8, rate: i8, steps: u8) {
  set_time_limit(120s)
  var world = World { ..World(:empty_ship), steps }
  angle = (F64(heel) / 2.0).to_radians()
  thrown = Motion { ..world.twin, angle, spin: F64(rate).to_radians() }
  if is_twin { world.twin = thrown } else { world.ferry = ferry.held_at(thrown) }

  var has_capsized = false, has_twin_capsized = false
  for _ in 0..30 {
    world.step(Settings { weather: Lesson.empty_ship.weather() })
    if world.ferry.has_capsized() { has_capsized = true }
    if world.twin.has_capsized() { has_twin_capsized = true }
    expect world.trace.has_gone_over() == has_capsized
    expect world.twin_trace.has_gone_over() == has_twin_capsized
  }
}

// ## The pump

test "the pump can't empty the full tank through its wall, but can from the plating under it" {
  var world = World(:full_tank)
  weather = Lesson.full_tank.weather()
  expect hold_tool(edit world, :pump, (2.0, 1.25), weather, 5s) == 0
  expect world.readings().water_tonnes == 400
  expect hold_tool(edit world, :pump, (0.0, 0.9), weather, 5s) >= 390
}

test "the pump can't empty the full tank from the sea under her keel" {
  var world = World(:full_tank)
  expect hold_tool(edit world, :pump, (0.0, -0.05), Lesson.full_tank.weather(), 5s) == 0
}

test "a held pump stops as it's dragged out of her, and starts again as it's dragged back" {
  set_time_limit(60s)
  var world = World(:wet_deck)
  settings = Settings { weather: without_swell(:wet_deck), tool: :pump }
  sail_for(edit world, settings, 30)
  world.obey(:press(seen_at(world, (11.0, 7.3))), settings)
  world.obey(:point(seen_at(world, (12.5, 7.5))), settings)
  sail_for(edit world, settings, 5)
  expect world.readings().ledger.pumped == 0

  world.obey(:point(seen_at(world, (11.9, 7.5))), settings)
  sail_for(edit world, settings, 5)
  expect world.readings().ledger.pumped > 250
}

test "the pump empties the full tank through a gap in its wall" {
  var world = World(:full_tank)
  drag(edit world, :cut, (1.4, 1.1), (1.4, 1.4))
  expect hold_tool(edit world, :pump, (2.0, 1.25), without_swell(:full_tank), 20s) >= 380
}

test "the pump only reaches the duct from the lower half of the deck's plating" {
  set_time_limit(60s)
  var world = World(:roll_tank)
  weather = Lesson.roll_tank.weather()
  expect hold_tool(edit world, :pump, (2.0, 7.2), weather, 5s) == 0
  expect hold_tool(edit world, :pump, (2.0, 6.95), weather, 5s) == 0
  expect hold_tool(edit world, :pump, (2.0, 6.8), weather, 5s) > 500
}

test "the pump dries one lane, and leaves the next, though their wall is open at the top" {
  set_time_limit(60s)
  var world = World(:partitions)
  sail_for(edit world, Settings { weather: without_swell(:partitions) }, 30)
  inner = tonnes_in(world, 51, 72)
  taken = hold_tool(edit world, :pump, (5.5, 7.2), without_swell(:partitions), 30s)
  expect tonnes_in(world, 74, 96) == 100
  expect taken > 0 and tonnes_in(world, 51, 72) == inner - taken
}

// ## Drawing

// Draws without letting time pass, as in a pause, and expects the water only to have moved aside.
fn draw_gently(edit world: World, tool: Tool, from: Place, to: Place) {
  before = world
  drag(edit world, tool, from, to)
  expect world.readings().ledger == before.readings().ledger
  expect (world.readings().center.x - before.readings().center.x).abs() <= 0.01
  for i, drop in world.ferry.hold.drops {
    expect (hull.point_of(drop.at) - hull.point_of(before.ferry.hold.drops[i].at)).length() <= 0.5
  }
}

fn widest_heel(edit world: World, weather: Weather, seconds: Int) -> F64 {
  var widest = 0.0
  for _ in 0..seconds * 60 {
    world.step(Settings { weather })
    widest = max(widest, world.ferry.motion.heel().abs())
  }

  widest
}

fn are_walls(world: World, tiles: [Tile]) -> Bool {
  tiles.all(tile => world.ferry.hold.layout.is_solid(tile))
}

test "a wall along the duct leaves her upright, whichever way it's drawn" {
  set_time_limit(120s)
  var settled = World(:roll_tank)
  sail_for(edit settled, Settings { weather: without_swell(:roll_tank) }, 60)
  for start in [F32(-7.6), 7.6] {
    var world = copy settled
    draw_gently(edit world, :wall, (start, 6.4), (-start, 6.4))
    expect are_walls(world, sketch.line(Tile { column: 19, row: 25 }, Tile { column: 80, row: 25 }))
    expect world.readings().water_tonnes == 1512 and world.readings().center.x.abs() <= 0.01
    expect widest_heel(edit world, without_swell(:roll_tank), 20) < 1.0
  }
}

test "a tank that's drawn in a flooded hold is sealed, and leaves her upright" {
  set_time_limit(120s)
  var world = World(:empty_ship)
  settings = Settings { weather: without_swell(:empty_ship), tool: :pour }
  for side in [F32(-7.1), 7.1] { drag(edit world, :wall, (side, 0.9), (side, 6.9)) }
  pour_until(edit world, (0.1, 6.0), settings.weather, 2400)
  sail_for(edit world, settings, 60)

  draw_gently(edit world, :tank, (-5.1, 1.4), (5.1, 2.6))
  expect are_walls(world, sketch.box(Tile { column: 29, row: 5 }, Tile { column: 70, row: 10 }))
  expect widest_heel(edit world, settings.weather, 20) < 1.0
}

fn built_in_empty_ship(tool: Tool, from: Place, to: Place) -> List<Tile> {
  var world = World(:empty_ship)
  drag(edit world, tool, from, to)
  changes(world, :empty_ship)
}

test "a wall or a tank can begin in the sea" {
  expect built_in_empty_ship(:wall, (-15.0, 4.1), (15.0, 4.1)).size == 94
  expect built_in_empty_ship(:wall, (0.1, -3.0), (0.1, 6.6)).size == 23
  tank = built_in_empty_ship(:tank, (15.0, 3.1), (8.1, 5.1))
  expect tank.size == 37 and tank == built_in_empty_ship(:tank, (8.1, 5.1), (15.0, 3.1))
}

test "a wall that slopes by just 1 in 3 ends under the hand, and a flatter one is made level" {
  sloped = built_in_empty_ship(:wall, (-3.1, 2.1), (2.9, 4.1))
  expect sloped.size == 25 and sloped[0] == tile(37, 8) and sloped[24] == tile(61, 16)
  expect built_in_empty_ship(:wall, (-3.1, 2.1), (2.9, 3.9))
    == List.filled_by(25, k => tile(37 + k, 8))
}

// ## Any orders

type Deed =
  | press(Tool, AnyPlace)
  | point(AnyPlace)
  | release
  | leave
  | undo
  | pump_dry
  | salvage
  | pause(Bool)

type Deeds = List<Deed> where it.size <= 24

// The claims say nothing of a call that panics, so this looks for one.
test "orders can come in any order and at any place, with the wagons unlashed" (
  lesson: Lesson,
  deeds: Deeds,
) {
  set_time_limit(120s)
  var world = World(lesson)
  var settings = Settings { weather: Weather { height: 5.0, period: 6.0 }, is_lashed: false }
  for deed in deeds {
    match deed {
      :press(tool, at) => {
        settings.tool = tool
        world.obey(:press(seen_at(world, at.place())), settings)
      }
      :point(at) => world.obey(:point(seen_at(world, at.place())), settings)
      :release => world.obey(:release, settings)
      :leave => world.obey(:leave, settings)
      :undo => world.obey(:undo, settings)
      :pump_dry => world.obey(:pump_dry, settings)
      :salvage => world.obey(:salvage, settings)
      :pause(is_paused) => settings.is_paused = is_paused
    }

    for _ in 0..3 { world.step(settings) }
    expect world.readings().heel.is_finite() and world.readings().center.is_finite()
  }
}

// ## Shallow tanks

// The empty ship, once she has settled in a calm, with a tank whose floor is 2.1 m up.
fn with_shallow_tank(half_width: F32, top: F32) -> World {
  var world = World(:empty_ship)
  sail_for(edit world, Settings { weather: without_swell(:empty_ship) }, 30)
  drag(edit world, :tank, (-half_width, 2.1), (half_width, top))
  world
}

// Returns the tonnes aboard once the hose has been held, which all have to have been poured.
fn aboard_after_hose(edit world: World, at: Place, time: Duration) -> Int {
  _ = hold_tool(edit world, :pour, at, world.swell.weather, time)
  expect world.readings().ledger == Ledger { poured: world.readings().water_tonnes }
  world.readings().water_tonnes
}

test "a tank that's one tile deep fills in 30 s, from its middle or its end" {
  set_time_limit(120s)
  var world = with_shallow_tank(11.1, 2.6)
  expect 335 <= aboard_after_hose(edit world, (each(F32(0.1), 10.6), 2.35), 30s) <= 369
  expect world.ferry.hold.drops.all(drop => drop.at.tile().row == 9)
  expect tonnes_in(world, 6, 93) == world.readings().water_tonnes
}

test "a tank that's two tiles deep takes its 704 t" {
  set_time_limit(120s)
  var world = with_shallow_tank(11.1, 2.9)
  expect 690 <= aboard_after_hose(edit world, (0.1, 2.6), 30s) <= 718
}

test "the same tank only part fills if the hose is held at its end" {
  set_time_limit(120s)
  var world = with_shallow_tank(11.1, 2.9)
  expect 290 <= aboard_after_hose(edit world, (10.6, 2.6), 30s) <= 320
}

test "a short tank that's one tile deep fills, and then takes no more" {
  set_time_limit(120s)
  var world = with_shallow_tank(4.1, 2.6)
  for _ in 0..2 {
    expect 122 <= aboard_after_hose(edit world, (0.1, 2.35), 30s) <= 134
  }
}

// A tonne too many would be over 5% of it. Each try scatters its drops differently.
test "a tank of four tiles takes just its 16 t, again and again" {
  set_time_limit(120s)
  var world = with_shallow_tank(0.6, 2.6)
  x = each(F32(-0.1), 0.1, 0.35)
  settings = Settings { weather: world.swell.weather }
  for _ in 0..200 {
    _ = hold_tool(edit world, :pour, (x, 2.35), settings.weather, 250ms)
    expect world.readings().water_tonnes == 16
    world.obey(:pump_dry, settings)
    world.step(settings)
  }
}

test "the hose stops in a space that's one tile deep, if that's under water" {
  set_time_limit(120s)
  var world = World(:empty_ship)
  for side in [F32(-7.1), 7.1] { drag(edit world, :wall, (side, 0.9), (side, 6.9)) }
  drag(edit world, :wall, (-6.1, 1.35), (6.1, 1.35))
  pour_until(edit world, (0.1, 6.0), without_swell(:empty_ship), 1500)
  sail_for(edit world, Settings { weather: without_swell(:empty_ship) }, 30)
  expect aboard_after_hose(edit world, (0.1, 1.1), 10s) == 1500
}

// It's anywhere in the hold that's clear of the bilges, and from one tile long to her whole beam.
test "any tank that's one tile deep fills to within 5% in 30 s, wherever the hose is held" (
  seed: u32,
  is_calm: Bool,
) {
  set_time_limit(4m)
  var world = World(:empty_ship), chance = random.new(seed)
  if is_calm { world.swell.weather.height = 0.0 }
  length = [1 + chance.below(8), 1 + chance.below(94), 94][chance.below(3)]
  (left, row) = (3 + chance.below(95 - length), 7 + chance.below(20))
  world.ferry.build(
    sketch.box(
      Tile { column: left - 1, row: row - 1 },
      Tile { column: left + length, row: row + 1 },
    )
  )

  column = left + [0, chance.below(length), length - 1][chance.below(3)]
  at = hull.point_of(Tile { column, row }.middle()).to_f32()
  expect (aboard_after_hose(edit world, (at.x, at.y), 30s) - 4 * length).abs() * 20 <= 4 * length
}
