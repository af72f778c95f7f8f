import ./grid { Tile }
import ./helpers/basics { calm }
import ./hold { Stir }

test "a spill falls clear of her side, is slowed by the sea, and is gone" {
  var motes = Motes()
  drop = Drop { at: Tile { column: 98, row: 38 }.middle(), stir: Stir { velocity: vec2(2.0, 0.0) } }
  motes.add_spill(drop, Motion { at: vec2(0.0, 6.0) })
  for _ in 0..120 { motes.step(calm, 1.0 / 60.0) }
  expect 14.0 < motes.all[0].at.x < 15.0 and -3.0 < motes.all[0].at.y < 0.0
  for _ in 0..31 { motes.step(calm, 1.0 / 60.0) }
  expect motes.all.is_empty()
}
