// Undo, as the world does it. Its button and its keys are tested in views/toolbar.tests.
import ./hand { Tool }
import ./helpers/basics { AnyPlace }
import ./helpers/voyages { changes, curve_of, drag, hold_tool, sail_for, seen_at, without_swell }
import ./hull
import ./lessons { Lesson }
import ./sketch
import ./stability/curve { Curve }
import ./stability/figures
import ./stability/loading { Loading }
import ./world { Order, Settings, World }

fn give(edit voyage: World, order: Order) {
  voyage.obey(order, Settings { weather: voyage.swell.weather })
}

// Every Undo here has to leave the ledger, the wagons and her motion as they were.
fn undo_once(edit voyage: World) {
  before = voyage.readings()
  give(edit voyage, :undo)
  after = voyage.readings()
  expect after.ledger == before.ledger and after.heel == before.heel
  expect after.water_tonnes == before.water_tonnes and after.wagon_tonnes == before.wagon_tonnes
}

fn sail(edit voyage: World, lesson: Lesson, seconds: Int) {
  settings = Settings { weather: lesson.weather(), has_sprinklers_on: lesson.has_sprinklers_on() }
  sail_for(edit voyage, settings, seconds)
}

fn has_gm(voyage: World, due: F64) -> Bool { figures.gm(curve_of(voyage)).is_near(due, 0.03) }

// ## In the lessons

test "Undo takes away a tank and then the wall before it, and leaves a car" {
  var voyage = World(:empty_ship)
  expect not voyage.readings().has_strokes
  drag(edit voyage, :wall, (-15.0, 4.1), (15.0, 4.1))
  wall = changes(voyage, :empty_ship)
  drag(edit voyage, :tank, (-3.1, 1.6), (3.1, 3.1))
  drag(edit voyage, :car, (5.1, 8.0), (5.1, 8.0))
  expect wall.size == 94 and changes(voyage, :empty_ship).size == 94 + 62

  undo_once(edit voyage)
  expect changes(voyage, :empty_ship) == wall and voyage.readings().has_strokes
  undo_once(edit voyage)
  expect changes(voyage, :empty_ship) == [] and not voyage.readings().has_strokes
  undo_once(edit voyage)
  expect changes(voyage, :empty_ship) == [] and voyage.readings().wagon_tonnes == 40
}

test "Undo waits for a held tool, skips strokes that did nothing, and spares walls that were crossed" {
  var voyage = World(:wet_deck)
  drag(edit voyage, :wall, (-15.0, 2.1), (15.0, 2.1))
  drag(edit voyage, :baffle, (-15.0, 2.1), (15.0, 2.1))
  wall = changes(voyage, :wet_deck)
  expect wall.size == 90

  cutting = Settings { weather: Lesson.wet_deck.weather(), tool: :cut }
  voyage.obey(:press(seen_at(voyage, (-9.0, 4.1))), cutting)
  voyage.obey(:point(seen_at(voyage, (9.0, 5.1))), cutting)
  for order in [Order.undo, :leave, :release] {
    voyage.obey(order, cutting)
    expect changes(voyage, :wet_deck) == wall
  }

  undo_once(edit voyage)
  expect changes(voyage, :wet_deck) == [] and not voyage.readings().has_strokes
}

test "the full tank keeps its water once its cut is taken back" {
  set_time_limit(120s)
  var voyage = World(:full_tank)
  drag(edit voyage, :cut, (1.3, 1.1), (1.4, 1.6))
  expect has_gm(voyage, 1.84)
  undo_once(edit voyage)
  expect has_gm(voyage, 2.04)
  sail(edit voyage, :full_tank, 60)
  tiles = voyage.ferry.hold.drops.map(drop => drop.at.tile())
  expect tiles.count(tile => 44 < tile.column < 55 and tile.row < 14) == 400
}

test "the roll tank's duct is opened again under way, and keeps its floor" {
  set_time_limit(120s)
  var voyage = World(:roll_tank)
  drag(edit voyage, :wall, (0.1, 5.6), (0.1, 6.8))
  expect changes(voyage, :roll_tank).size == 4 and has_gm(voyage, 1.64)
  sail(edit voyage, :roll_tank, 20)
  undo_once(edit voyage)
  expect changes(voyage, :roll_tank) == [] and has_gm(voyage, 0.86)
  expect voyage.readings().water_tonnes == 1512
}

fn sea_comes_in(voyage: World) -> List<Int?> {
  levers = curve_of(voyage)
  curve.Side.all.map(side => figures.sea_comes_in(levers, side))
}

test "the wet deck's bulwark comes back after Pump dry, and her water doesn't" {
  set_time_limit(120s)
  var voyage = World(:wet_deck)
  drag(edit voyage, :cut, (15.0, 7.6), (11.0, 7.1))
  expect sea_comes_in(voyage)[1] == 11
  sail(edit voyage, :wet_deck, 80)
  give(edit voyage, :pump_dry)
  undo_once(edit voyage)
  expect changes(voyage, :wet_deck) == [] and sea_comes_in(voyage) == [some(22), some(22)]
  expect voyage.readings().water_tonnes == 0
}

test "the lanes' walls get their height back, and Start over forgets a stroke" {
  var voyage = World(:partitions)
  drag(edit voyage, :cut, (-7.1, 7.6), (7.1, 9.1))
  expect curve_of(voyage).at(10).lever.is_near(0.18, 0.03)
  undo_once(edit voyage)
  expect curve_of(voyage).at(10).lever.is_near(0.31, 0.03)
  drag(edit voyage, :cut, (-7.1, 7.6), (7.1, 9.1))
  give(edit voyage, :begin(:partitions))
  expect not voyage.readings().has_strokes
}

test "a stroke can be taken back after a capsize and a salvage" {
  set_time_limit(120s)
  var voyage = World(:fire_drill)
  drag(edit voyage, :wall, (-3.1, 5.1), (3.1, 5.1))
  while not voyage.ferry.has_capsized() { sail(edit voyage, :fire_drill, 1) }
  give(edit voyage, :salvage)
  expect changes(voyage, :fire_drill).size == 26
  undo_once(edit voyage)
  expect changes(voyage, :fire_drill) == []
}

// ## When something has moved into the gap

test "a gap that water is running through is closed, and the water only moves aside" {
  (lesson, from, to) = each(
    (Lesson.full_tank, (F32(1.3), F32(1.1)), (F32(1.4), F32(1.6))),
    (Lesson.wet_deck, (F32(15.0), F32(7.6)), (F32(11.0), F32(7.1))),
  )

  var voyage = World(lesson)
  drag(edit voyage, :cut, from, to)
  sail(edit voyage, lesson, 2)
  (gap, drops) = (changes(voyage, lesson), voyage.ferry.hold.drops)
  expect drops.any(drop => gap.has(drop.at.tile()))

  undo_once(edit voyage)
  expect changes(voyage, lesson) == []
  for i, drop in voyage.ferry.hold.drops {
    expect voyage.ferry.hold.layout.at(drop.at.tile()) == :open
    expect (hull.point_of(drop.at) - hull.point_of(drops[i].at)).length() <= 0.5
  }
}

test "a wall doesn't come back through a car, and the next Undo goes on to the stroke before" {
  var voyage = World(:empty_ship)
  drag(edit voyage, :wall, (0.1, 7.1), (0.1, 9.4))
  drag(edit voyage, :cut, (0.1, 7.1), (0.1, 9.4))
  drag(edit voyage, :car, (0.1, 8.0), (0.1, 8.0))
  undo_once(edit voyage)
  expect changes(voyage, :empty_ship) == [35, 36, 37].map(row => Tile { column: 50, row })
  undo_once(edit voyage)
  expect changes(voyage, :empty_ship) == [] and not voyage.readings().has_strokes
}

test "a thick wall comes back but for the tiles that its water needs" {
  set_time_limit(120s)
  var voyage = World(:empty_ship)
  for k in 0..8 {
    drag(edit voyage, :wall, (-15.0, 1.1 + F32(k) / 4.0), (15.0, 1.1 + F32(k) / 4.0))
  }

  slab = changes(voyage, :empty_ship)
  drag(edit voyage, :cut, (-15.0, 1.1), (15.0, 2.9))
  _ = hold_tool(edit voyage, :pour, (0.1, 5.0), without_swell(:empty_ship), 4s)

  undo_once(edit voyage)
  (rebuilt, drops) = (changes(voyage, :empty_ship), voyage.ferry.hold.drops)
  expect rebuilt.all(tile => slab.has(tile)) and slab.size * 9 / 10 < rebuilt.size < slab.size
  for tile in slab {
    expect rebuilt.has(tile) != drops.any(drop => drop.at.tile() == tile)
  }
}

// ## A plain model

type Pen = wall | baffle | tank | cut
type Deed = stroke(Pen, AnyPlace, AnyPlace) | undo
type Deeds = List<Deed> where it.size <= 20

// While she's dry and her wagons are lashed, nothing can get into a gap.
test "each Undo brings back the walls from before a stroke, as far as the first ship" (
  deeds: Deeds,
) {
  set_time_limit(120s)
  var voyage = World(:fire_drill), earlier = List<Layout>()
  for deed in deeds + deeds.map(_ => Deed.undo) {
    walls = voyage.ferry.hold.layout
    match deed {
      :stroke(pen, from, to) => {
        tool = Tool.from_name(pen.name) else panic("each pen is a tool")
        drag(edit voyage, tool, from.place(), to.place())
        if voyage.ferry.hold.layout != walls { earlier.push(walls) }
      }
      :undo => {
        undo_once(edit voyage)
        expect voyage.ferry.hold.layout == (earlier.pop() else walls)
      }
    }

    expect voyage.readings().has_strokes == not earlier.is_empty()
  }

  expect changes(voyage, :fire_drill) == []
}

// ## The largest Undo

test "a ship that was built solid, cut hollow and filled to the limit is built again, and sails on" {
  set_time_limit(120s)
  (sea, inside) = (
    World(:empty_ship).swell,
    sketch.block(Tile { column: 3, row: 4 }, Tile { column: 96, row: 50 }),
  )
  var ship = Lesson.empty_ship.ferry()
  ship.build(inside)
  tiles = inside.filter(tile => ship.hold.layout.at(tile) == :wall)
  ship.cut(tiles)
  ship.flood(3, 96, 4, 6000)

  Stroke { tiles, is_cut: true }.take_back(edit ship)
  wet = Set.of(ship.hold.drops.map(drop => drop.at.tile()))
  expect wet.size < 150 and tiles.all(tile => ship.hold.layout.is_solid(tile) != wet.has(tile))

  // The water that was squeezed is let go by taking back the walls round it.
  for _ in 0..60 { _ = ship.step(sea) }
  expect figures.gm(Curve.of(Loading.of(ship))).is_finite()
  Stroke { tiles: tiles.filter(tile => tile.row < hull.deck_row), is_cut: false }.take_back(
    edit ship
  )
  for _ in 0..120 { _ = ship.step(sea) }
  expect ship.hold.drops.size == 6000
    and ship.hold.drops.all(drop => drop.stir.velocity.is_finite())
}
