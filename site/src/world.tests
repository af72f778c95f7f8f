fn sail_for(edit world: World, settings: Settings, seconds: Int) {
  for _ in 0..seconds * 60 { world.step(settings) }
}

test "the roll tank's loop is under a quarter as wide as its frozen twin's" {
  set_time_limit(60s)
  var world = World(:roll_tank)
  sail_for(edit world, Settings { weather: Lesson.roll_tank.weather() }, 60)
  expect world.readings().trace.widest() * 4.0 < world.readings().twin_trace.widest() < 15.0
}

test "a dry ship and her twin roll alike" {
  var world = World(:loose_cargo)
  sail_for(edit world, Settings { weather: Lesson.loose_cargo.weather() }, 20)
  expect world.readings().trace == world.readings().twin_trace
  expect world.readings().trace.widest() > 5.0
}

test "salvage rights her, keeps her wagons, and counts the water that's pumped" {
  set_time_limit(60s)
  var world = World(:loose_cargo)
  sail_for(edit world, Settings { weather: Lesson.loose_cargo.weather(), is_lashed: false }, 65)
  wreck = world.readings()
  expect wreck.has_capsized and wreck.water_tonnes > 1000

  world.obey(:salvage, Settings { weather: Lesson.loose_cargo.weather() })
  saved = world.readings()
  expect saved.heel == 0.0 and saved.water_tonnes == 0 and saved.wagon_tonnes == 1120
  expect saved.ledger.pumped == wreck.water_tonnes
}

test "a pause stops the ship and her water" {
  var world = World(:wet_deck)
  sail_for(edit world, Settings { weather: Lesson.wet_deck.weather(), is_paused: true }, 1)
  expect world.readings() == World(:wet_deck).readings()
}

test "in the worst sea she may capsize, but nothing runs away" (lesson: Lesson) {
  set_time_limit(120s)
  var world = World(lesson)
  sail_for(
    edit world,
    Settings { weather: Weather { height: 5.0, period: 6.0 }, is_lashed: false },
    25,
  )
  expect world.ferry.motion.at.length() < 20.0 and world.ferry.motion.spin.abs() < 2.0
  expect world.ferry.hold.drops.all(drop => drop.stir.velocity.is_finite())
}
