// Each lesson has to show what the page says that it does.
import ./helpers/basics { Place, changed_tiles }
import ./helpers/voyages { changes, drag, pour_until, sail_for, tonnes_in, without_swell }
import ./hold { Ledger }
import ./world { Settings, World }

// ## Each ship as it's fitted out

// Her widest heel from the 30th second on. It stops if she capsizes.
fn worst_heel(edit ferry: Ferry, lesson: Lesson, seconds: Int) -> F64 {
  var swell = Swell { weather: lesson.weather() }, worst = 0.0
  for step in 0..seconds * 60 {
    swell.step(lesson.weather(), 1.0 / 60.0)
    _ = ferry.step(swell)
    if ferry.has_capsized() { return 180.0 }
    if step >= 30 * 60 { worst = max(worst, ferry.motion.heel().abs()) }
  }

  worst
}

test "the same water heels her twice as far on an open deck" (lesson: Lesson) {
  set_time_limit(60s)
  if lesson is not :wet_deck | :full_tank | :partitions { return }
  var ferry = lesson.ferry()
  expect ferry.hold.drops.size == 400
  worst = worst_heel(edit ferry, lesson, 60)
  expect if lesson == :wet_deck { 16.0 < worst < 25.0 } else { worst < 8.0 }
}

test "the roll tank calms her, until its duct is blocked" (is_blocked: Bool) {
  set_time_limit(60s)
  var ferry = Lesson.roll_tank.ferry()
  if is_blocked { wall(edit ferry, 50, deck_row - 4, 50, deck_row) }
  worst = worst_heel(edit ferry, :roll_tank, 50)
  expect if is_blocked { worst > 10.0 } else { worst < 3.0 }
}

test "the roll tank's loop is under a quarter as wide as its frozen twin's" {
  set_time_limit(60s)
  var world = World(:roll_tank)
  sail_for(edit world, Settings { weather: Lesson.roll_tank.weather() }, 60)
  expect world.readings().trace.widest() * 4.0 < world.readings().twin_trace.widest() < 15.0
}

test "loose cargo capsizes her, and lashed cargo doesn't" (is_lashed: Bool) {
  set_time_limit(60s)
  var ferry = Lesson.loose_cargo.ferry()
  if is_lashed { ferry.is_lashed = true }
  _ = worst_heel(edit ferry, :loose_cargo, 90)
  expect ferry.has_capsized() != is_lashed
}

test "the sprinklers capsize her, unless she has freeing ports" (has_ports: Bool) {
  set_time_limit(60s)
  var ferry = Lesson.fire_drill.ferry()
  if has_ports {
    for column in [2, 97] {
      ferry.cut(List.filled_by(3, k => Tile { column, row: on_deck + k }))
    }
  }

  _ = worst_heel(edit ferry, :fire_drill, 120)
  expect ferry.has_capsized() != has_ports
}

test "each of the four lanes starts with 100 t, and she floats upright in a calm" {
  set_time_limit(120s)
  var world = World(:partitions)
  for (left, right) in [(3, 25), (27, 48), (51, 72), (74, 96)] {
    expect tonnes_in(world, left, right) == 100
  }

  expect world.readings().ledger == Ledger { poured: 400 }
  sail_for(edit world, Settings { weather: without_swell(:partitions) }, 90)
  expect world.readings().heel.abs() < 0.5
}

// Her twin has the same wagons, so any other list is the water's doing.
test "only the wet deck's water lists her in a calm" (lesson: Lesson) {
  set_time_limit(120s)
  var world = World(lesson)
  sail_for(edit world, Settings { weather: without_swell(lesson) }, 60)
  twin = world.readings().twin_trace.samples.last() else panic("she has sailed")
  expect ((world.readings().heel - twin.heel).abs() > 0.5) == (lesson == :wet_deck)
}

// ## The wet deck's advice

table Remedy | advice: Str {
  walls      | "Draw walls"
  gap        | "Cut a gap at the foot of the starboard bulwark"
}

// The moments fall on each quarter of the swell, before and after she has taken her list.
test "the wet deck's text advises just the remedy that steadies her, whenever it's tried" {
  set_time_limit(120s)
  (remedy, moment) = (each(Remedy.walls, Remedy.gap), each(0, 9, 18, 20, 27))
  var world = World(:wet_deck)
  settings = Settings { weather: Lesson.wet_deck.weather() }
  sail_for(edit world, settings, moment)
  match remedy {
    :walls => for x in [F32(-5.9), 0.1, 5.9] { drag(edit world, :wall, (x, 7.1), (x, 9.4)) }
    :gap => drag(edit world, :cut, (11.9, 7.1), (11.9, 7.6))
  }

  sail_for(edit world, settings, 80)
  is_steady = world.readings().trace.widest() < 8.0
  expect is_steady == (remedy == :gap)
  expect Lesson.wet_deck.story().contains(remedy.advice) == is_steady
}

test "a cut that's dragged in from the sea opens the wet deck's bulwark, and steadies her" {
  set_time_limit(120s)
  var world = World(:wet_deck)
  settings = Settings { weather: Lesson.wet_deck.weather() }
  sail_for(edit world, settings, 20)
  before = world
  drag(edit world, :cut, (15.0, 7.6), (11.0, 7.1))
  expect changed_tiles(before.ferry.hold.layout, world.ferry.hold.layout)
    == [28, 29, 30].map(row => Tile { column: 97, row })
  sail_for(edit world, settings, 80)
  expect world.readings().trace.widest() < 8.0
}

// ## The full tank's advice

test "the gap that the full tank's text advises has her roll more than her twin" {
  set_time_limit(120s)
  var world = World(:full_tank)
  drag(edit world, :cut, (1.4, 1.1), (1.4, 1.6))
  expect changes(world, :full_tank) == [4, 5, 6].map(row => Tile { column: 55, row })
  sail_for(edit world, Settings { weather: Lesson.full_tank.weather() }, 60)
  expect world.readings().trace.widest() > 10.0 and world.readings().twin_trace.widest() < 8.0
  for words in ["Cut a gap at the foot of the tank's starboard wall", "Widest heel", "If frozen"] {
    expect Lesson.full_tank.story().contains(words)
  }
}

// Each cut is given with the words that would lead a student to make it.
test "the full tank's text advises just the cuts that show something, whenever they're made" {
  set_time_limit(120s)
  var uncut = World(:full_tank)
  settings = Settings { weather: Lesson.full_tank.weather() }
  sail_for(edit uncut, settings, each(3, 18))
  cuts: List<(Str, Place, Place)> = [
    ("Cut the tank open", (-1.4, 3.6), (1.4, 3.6)),
    ("Cut the tank open", (-1.4, 3.6), (1.4, 1.1)),
    ("Cut a gap at the foot", (1.4, 1.1), (1.4, 1.1)),
    ("Cut a gap at the foot", (1.4, 1.1), (1.4, 2.1)),
  ]

  for (advice, from, to) in cuts {
    var world = copy uncut
    drag(edit world, :cut, from, to)
    sail_for(edit world, settings, 60)
    expect (world.readings().trace.widest() > 10.0) == Lesson.full_tank.story().contains(advice)
    expect world.readings().twin_trace.widest() < 8.0
  }
}

// ## The empty ship's challenge

// Draws two wells and a duct between them, opens the car deck inside the wells, and pours in 1,300
// t. The heights are those of the duct's floor and of the wells' tops.
fn fit_u_tank(edit world: World, floor: F32, top: F32) {
  drag(edit world, :wall, (-9.1, floor), (9.1, floor))
  drag(edit world, :wall, (-7.6, floor + 1.25), (7.6, floor + 1.25))
  for side in [F32(-1.0), 1.0] {
    drag(edit world, :wall, (side * 9.1, floor), (side * 9.1, top))
    drag(edit world, :wall, (side * 7.6, floor + 1.25), (side * 7.6, top))
    drag(edit world, :cut, (side * 7.9, 6.9), (side * 8.9, 6.9))
  }

  pour_until(edit world, (8.4, top - 0.5), Lesson.empty_ship.weather(), 1300, within: 20s)
}

test "a student's own tank calms the empty ship in an 8 second swell, and best if it's hung high" {
  set_time_limit(120s)
  var bare = World(:empty_ship), high = World(:empty_ship), low = World(:empty_ship)
  expect Lesson.empty_ship.weather().period == 8.0
  expect Lesson.empty_ship.story().contains("calms her in an 8 second swell")
  fit_u_tank(edit high, 5.6, 11.6)
  fit_u_tank(edit low, 1.1, 6.9)
  settings = Settings { weather: Lesson.empty_ship.weather() }
  sail_for(edit bare, settings, 70)
  sail_for(edit high, settings, 70)
  sail_for(edit low, settings, 70)
  expect high.readings().water_tonnes == 1300 and low.readings().water_tonnes == 1300

  // Her twin shows that it's the water's swing that calms her, and not just its weight.
  calmed = high.readings().trace.widest()
  expect calmed < 2.0 and bare.readings().trace.widest() > 10.0
  expect calmed * 4.0 < high.readings().twin_trace.widest()
  expect calmed * 1.3 < low.readings().trace.widest()
}
