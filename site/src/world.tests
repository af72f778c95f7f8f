import ./grid

fn sail_for(edit world: World, settings: Settings, seconds: Int) {
  for _ in 0..seconds * 60 { world.step(settings) }
}

test "the roll tank's loop is under a quarter as wide as its frozen twin's" {
  set_time_limit(60s)
  var world = World(:roll_tank)
  sail_for(edit world, Settings { weather: Lesson.roll_tank.weather() }, 60)
  expect world.readings().trace.widest() * 4.0 < world.readings().twin_trace.widest() < 15.0
}

test "a dry ship and her twin roll alike" {
  var world = World(:loose_cargo)
  sail_for(edit world, Settings { weather: Lesson.loose_cargo.weather() }, 20)
  expect world.readings().trace == world.readings().twin_trace
  expect world.readings().trace.widest() > 5.0
}

test "salvage rights her, keeps her wagons, and counts the water that's pumped" {
  set_time_limit(60s)
  var world = World(:loose_cargo)
  sail_for(edit world, Settings { weather: Lesson.loose_cargo.weather(), is_lashed: false }, 65)
  wreck = world.readings()
  expect wreck.has_capsized and wreck.water_tonnes > 1000

  world.obey(:salvage, Settings { weather: Lesson.loose_cargo.weather() })
  saved = world.readings()
  expect saved.heel == 0.0 and saved.water_tonnes == 0 and saved.wagon_tonnes == 1120
  expect saved.ledger.pumped == wreck.water_tonnes
}

test "a pause stops the ship and her water" {
  var world = World(:wet_deck)
  sail_for(edit world, Settings { weather: Lesson.wet_deck.weather(), is_paused: true }, 1)
  expect world.readings() == World(:wet_deck).readings()
}

test "in the worst sea she may capsize, but nothing runs away" (lesson: Lesson) {
  set_time_limit(120s)
  var world = World(lesson)
  sail_for(
    edit world,
    Settings { weather: Weather { height: 5.0, period: 6.0 }, is_lashed: false },
    25,
  )
  expect world.ferry.motion.at.length() < 20.0 and world.ferry.motion.spin.abs() < 2.0
  expect world.ferry.hold.drops.all(drop => drop.stir.velocity.is_finite())
}

// ## The tools, in the lessons

fn without_swell(lesson: Lesson) -> Weather { Weather { ..lesson.weather(), height: 0.0 } }

// The point of the picture that shows a place aboard.
fn seen_at(world: World, at: (F32, F32)) -> Vec2 {
  scene = world.scene()
  scene.uv_of(scene.ship.apply(vec2(at.0, at.1)))
}

fn drag(edit world: World, tool: Tool, from: (F32, F32), to: (F32, F32)) {
  settings = Settings { weather: world.swell.weather, tool }
  for order in [Order.press(seen_at(world, from)), :point(seen_at(world, to)), :release] {
    world.obey(order, settings)
  }
}

// Returns the tonnes that it took.
fn hold_pump(edit world: World, weather: Weather, at: (F32, F32), seconds: Int) -> Int {
  (settings, before) = (Settings { weather, tool: :pump }, world.readings().ledger.pumped)
  world.obey(:press(seen_at(world, at)), settings)
  sail_for(edit world, settings, seconds)
  world.obey(:release, settings)
  world.readings().ledger.pumped - before
}

test "the pump can't empty the full tank through its wall, but can from the plating under it" {
  var world = World(:full_tank)
  weather = Lesson.full_tank.weather()
  expect hold_pump(edit world, weather, (2.0, 1.25), 5) == 0
  expect world.readings().water_tonnes == 400
  expect hold_pump(edit world, weather, (0.0, 0.9), 5) >= 390
}

test "the pump empties the full tank through a gap in its wall" {
  var world = World(:full_tank)
  drag(edit world, :cut, (1.4, 1.1), (1.4, 1.4))
  expect hold_pump(edit world, without_swell(:full_tank), (2.0, 1.25), 20) >= 380
}

test "the pump only reaches the duct from the lower half of the deck's plating" {
  set_time_limit(60s)
  var world = World(:roll_tank)
  weather = Lesson.roll_tank.weather()
  expect hold_pump(edit world, weather, (2.0, 7.2), 5) == 0
  expect hold_pump(edit world, weather, (2.0, 6.95), 5) == 0
  expect hold_pump(edit world, weather, (2.0, 6.8), 5) > 500
}

fn tonnes_in(world: World, left: grid.Column, right: grid.Column) -> Int {
  world.ferry.hold.drops.count(drop => left <= drop.at.tile().column <= right)
}

test "the pump dries one lane, and leaves the next, though their wall is open at the top" {
  set_time_limit(60s)
  var world = World(:partitions)
  sail_for(edit world, Settings { weather: without_swell(:partitions) }, 30)
  inner = tonnes_in(world, 51, 72)
  taken = hold_pump(edit world, without_swell(:partitions), (5.5, 7.2), 30)
  expect tonnes_in(world, 74, 96) == 92
  expect taken > 0 and tonnes_in(world, 51, 72) == inner - taken
}
