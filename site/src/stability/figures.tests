import ../helpers/voyages { curve_of, drag, sail_for, without_swell }
import ../hull
import ../lessons { Lesson }
import ../world { Settings, World }
import ./curve { Station }
import ./loading { Loading }

// ## The lessons' ships

// GM is held to 0.03 m, or 0.1 m if it's negative, a lever to 0.02 m, and a rest to 0.3°.

fn expect_gm(levers: Curve, due: F64) {
  expect gm(levers).is_near(due, if due < 0.0 { 0.1 } else { 0.03 })
}

fn expect_lost(levers: Curve, due: F64) {
  expect (solid_gm(levers) - gm(levers)).is_near(due, if gm(levers) < 0.0 { 0.1 } else { 0.03 })
}

fn expect_rests(levers: Curve, due: [F64]) {
  expect rests(levers).size == due.size
  for i, heel in rests(levers) { expect heel.is_near(due[i], 0.3) }
}

fn expect_lever(levers: Curve, degrees: Int, due: F64) {
  for side in Side.all { expect righting(levers, side, degrees).is_near(due, 0.02) }
}

fn expect_vanishing(levers: Curve, to_port: Int, to_starboard: Int) {
  expect Side.all.map(side => vanishing(levers, side))
    == [some(:at(to_port)), some(:at(to_starboard))]
}

fn expect_sea(levers: Curve, to_port: Int, to_starboard: Int) {
  expect Side.all.map(side => sea_comes_in(levers, side)) == [some(to_port), some(to_starboard)]
}

fn expect_one_line(levers: Curve) {
  for station in levers.stations { expect station.lever.is_near(station.solid_lever, 1e-5) }
}

test "the empty ship's curve, and a tanker's list" {
  var voyage = World(:empty_ship)
  empty = curve_of(voyage)
  expect_gm(empty, 2.21)
  expect_one_line(empty)
  expect_rests(empty, [0.0])
  expect_lever(empty, 10, 0.41)
  expect_lever(empty, 20, 0.91)
  for side in Side.all {
    expect greatest(empty, side) is some(best)
      and best.lever.is_near(1.08, 0.02)
      and best.degrees == 25
  }

  expect_vanishing(empty, 40, 40)
  expect_sea(empty, 23, 23)

  drag(edit voyage, :tanker, (10.1, 8.0), (10.1, 8.0))
  listed = curve_of(voyage)
  expect_gm(listed, 2.04)
  expect_rests(listed, [6.9])
  expect greatest(listed, :starboard) is some(best) and best.lever.is_near(0.78, 0.02)
  expect greatest(listed, :port) is some(best) and best.lever.is_near(1.25, 0.02)
  expect_vanishing(listed, 41, 37)
}

test "the wet deck has a negative GM and two rests, as it begins and after a minute" {
  set_time_limit(120s)
  var voyage = World(:wet_deck)
  sail_for(edit voyage, Settings { weather: Lesson.wet_deck.weather() }, each(0, 60))
  wet = curve_of(voyage)
  expect_gm(wet, -2.85)
  expect solid_gm(wet).is_near(1.88, 0.03)
  expect_lost(wet, 4.73)
  expect_rests(wet, [-7.5, 7.5])
  expect_lever(wet, 20, 0.53)
  expect wet.at(20).solid_lever.is_near(0.82, 0.02) and wet.at(-20).solid_lever.is_near(-0.82, 0.02)
  expect_vanishing(wet, 36, 36)
  expect_sea(wet, 22, 22)

  sail_for(edit voyage, Settings { weather: without_swell(:wet_deck) }, 150)
  expect rests(wet).any(heel => heel.is_near(voyage.readings().heel, 0.3))
}

test "a gap in the bulwark lets the sea in sooner, and counts as shut until the water has run out" {
  set_time_limit(120s)
  var voyage = World(:wet_deck)
  drag(edit voyage, :cut, (15.0, 7.6), (11.0, 7.1))
  opened = curve_of(voyage)
  expect_sea(opened, 22, 11)
  expect_lever(opened, 20, 0.53)
  expect voyage.readings().water_tonnes == 400
  sail_for(edit voyage, Settings { weather: Lesson.wet_deck.weather() }, 80)
  expect gm(curve_of(voyage)) > 1.9
}

test "a full tank loses nothing, even if it's squeezed" {
  var voyage = World(:full_tank)
  if each(false, true) { drag(edit voyage, :wall, (0.1, 1.1), (0.1, 2.1)) }
  expect_gm(curve_of(voyage), 2.03)
  expect_one_line(curve_of(voyage))
}

test "a gap in the full tank shows in the curve before any water has moved" {
  var voyage = World(:full_tank)
  drag(edit voyage, :cut, (1.4, 1.1), (1.4, 1.6))
  expect_gm(curve_of(voyage), 1.83)
  expect_rests(curve_of(voyage), [2.7])
}

test "partitions hold the water until it rises over them, and not if their feet are cut" {
  var low = World(:partitions), footless = World(:partitions)
  whole = curve_of(low)
  expect_gm(whole, 1.59)
  expect_lost(whole, 0.29)
  expect_lever(whole, 10, 0.31)
  expect_lever(whole, 20, 0.76)

  drag(edit low, :cut, (-7.1, 7.6), (7.1, 9.1))
  lowered = curve_of(low)
  expect_gm(lowered, 1.59)
  expect_lever(lowered, 10, 0.18)
  expect_lever(lowered, 20, 0.58)

  drag(edit footless, :cut, (-7.1, 7.1), (7.1, 7.1))
  expect_gm(curve_of(footless), -2.82)
}

test "the roll tank costs her GM until its duct is closed" {
  var voyage = World(:roll_tank)
  open = curve_of(voyage)
  expect_gm(open, 0.85)
  expect_lost(open, 0.79)
  expect_vanishing(open, 28, 28)

  drag(edit voyage, :wall, (0.1, 5.6), (0.1, 6.8))
  expect_gm(curve_of(voyage), 1.63)
  expect_vanishing(curve_of(voyage), 37, 37)
}

test "a hole of one tile drains the wet deck alike, wherever it is over the same floor" {
  var voyage = World(:wet_deck)
  hole = each(F32(-4.4), -4.6, -4.9, -5.4)
  drag(edit voyage, :wall, (-0.6, 7.1), (-0.6, 7.1))
  drag(edit voyage, :cut, (hole, 6.9), (hole, 6.9))
  holed = curve_of(voyage)
  expect gm(holed).is_near(-0.15, 0.03)
  expect rests(holed) is [port, starboard]
    and port.is_near(-3.3, 0.2)
    and starboard.is_near(0.9, 0.2)
  expect greatest(holed, :port) is some(best) and best.lever.is_near(0.86, 0.03)
}

fn fire_drill_with(tonnes: Int) -> Curve {
  var ferry = Lesson.fire_drill.ferry()
  ferry.flood(3, 96, hull.deck_row + 1, tonnes)
  Curve.of(Loading.of(ferry))
}

test "a single tonne on deck shows in her GM, and with 1,600 t she can't stay up" {
  (dry, damp) = (fire_drill_with(0), fire_drill_with(1))
  expect_gm(dry, 2.01)
  expect_gm(damp, 1.99)

  // At 2° it's a wedge whose middle is 11.45 m out, in 12,801 t.
  expect (gm(dry) - gm(damp)).is_near(11.45 / 12_801.0 / 0.0349, 0.001)
  doomed = fire_drill_with(1600)
  expect rests(doomed).is_empty()
  for side in Side.all {
    expect greatest(doomed, side) is none and vanishing(doomed, side) is none
  }
}

// ## Odd curves

fn drawn(lever_at: fn(Int) -> F64) -> Curve {
  Curve {
    stations: List.filled_by(121, k => Station {
      lever: lever_at(k - 60),
      solid_lever: 0.0,
      has_sunken_sill: false,
    }),
  }
}

test "a lever that still rights her at 60° hasn't vanished, and a ship may have no opening" {
  straight = drawn(heel => F64(heel) / 100.0)
  expect rests(straight) == [0.0]
  for side in Side.all {
    expect vanishing(straight, side) == :beyond_the_curve and sea_comes_in(straight, side) is none
    expect greatest(straight, side) == Greatest { lever: 0.6, degrees: 60 }
  }
}

test "a lever that comes back only vanishes after its last hump" {
  humps = drawn(heel => (F64(heel) * 180.0 / 16.2).to_radians().sin())
  expect_rests(humps, [-32.4, 0.0, 32.4])
  expect_vanishing(humps, 49, 49)
}

test "a ship that's always turned to starboard has no rest, and is only righted from port" {
  falling = drawn(_ => -0.5)
  expect rests(falling).is_empty() and vanishing(falling, :starboard) is none
  expect vanishing(falling, :port) == :beyond_the_curve
}
