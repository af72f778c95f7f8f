// How a test sails a World and works its tools, with no page.
import shading { vec2 }
import ../grid { Column, Tile }
import ../hand { Tool }
import ../lessons { Lesson }
import ../stability/curve { Curve }
import ../stability/loading { Loading }
import ../swell { Weather }
import ../world { Aim, Order, Settings, World }
import ./basics { Place, changed_tiles }

pub fn without_swell(lesson: Lesson) -> Weather { Weather { ..lesson.weather(), height: 0.0 } }

pub fn sail_for(edit world: World, settings: Settings, seconds: Int) {
  for _ in 0..seconds * 60 { world.step(settings) }
}

// ## The tools

// The point of the picture that shows a place aboard.
pub fn seen_at(world: World, at: Place) -> Aim {
  scene = world.scene()
  Aim.seen(scene.uv_of(scene.ship.apply(vec2(at.0, at.1))))
}

// No time passes, as in a pause.
pub fn drag(edit world: World, tool: Tool, from: Place, to: Place) {
  settings = Settings { weather: world.swell.weather, tool }
  for order in [Order.press(seen_at(world, from)), :point(seen_at(world, to)), :release] {
    world.obey(order, settings)
  }
}

// Holds a tool at a place as she sails, and lets go when the time is up, or as soon as she has
// `until_tonnes` aboard. Returns the tonnes that it poured or pumped.
pub fn hold_tool(
  edit world: World,
  tool: Tool,
  at: Place,
  weather: Weather,
  time: Duration,
  until_tonnes: Int? = none,
) -> Int {
  (settings, before) = (Settings { weather, tool }, world.readings().ledger)
  world.obey(:press(seen_at(world, at)), settings)
  for _ in 0..time.ms() * 60 / 1000 {
    if until_tonnes is some(tonnes) and world.ferry.hold.drops.size >= tonnes { break }
    world.step(settings)
  }

  world.obey(:release, settings)
  after = world.readings().ledger
  if tool == :pump { after.pumped - before.pumped } else { after.poured - before.poured }
}

// Holds the hose until that many tonnes are aboard, which has to be within that time.
pub fn pour_until(
  edit world: World,
  at: Place,
  weather: Weather,
  tonnes: Int,
  within: Duration = 1m,
) {
  _ = hold_tool(edit world, :pour, at, weather, within, until_tonnes: tonnes)
  expect world.ferry.hold.drops.size >= tonnes
}

// ## What has come of it

// The tiles that aren't as they were when its lesson began, from the keel up.
pub fn changes(world: World, lesson: Lesson) -> List<Tile> {
  changed_tiles(lesson.ferry().hold.layout, world.ferry.hold.layout)
}

pub fn tonnes_in(world: World, left: Column, right: Column) -> Int {
  world.ferry.hold.drops.count(drop => left <= drop.at.tile().column <= right)
}

pub fn curve_of(world: World) -> Curve { Curve.of(Loading.of(world.ferry)) }
