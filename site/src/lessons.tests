// Each lesson has to show what the page says that it does.

// Her widest heel from the 30th second on. It stops if she capsizes.
fn worst_heel(edit ferry: Ferry, lesson: Lesson, seconds: Int) -> F64 {
  var swell = Swell { weather: lesson.weather() }, worst = 0.0
  for step in 0..seconds * 60 {
    swell.step(lesson.weather(), 1.0 / 60.0)
    _ = ferry.step(swell)
    if ferry.has_capsized() { return 180.0 }
    if step >= 30 * 60 { worst = max(worst, ferry.motion.heel().abs()) }
  }

  worst
}

test "the same water heels her twice as far on an open deck" (lesson: Lesson) {
  set_time_limit(60s)
  if lesson is not :wet_deck | :full_tank | :partitions { return }
  var ferry = lesson.ferry()
  expect ferry.hold.drops.size == 400
  worst = worst_heel(edit ferry, lesson, 60)
  expect if lesson == :wet_deck { 16.0 < worst < 25.0 } else { worst < 8.0 }
}

test "the roll tank calms her, until its duct is blocked" (is_blocked: Bool) {
  set_time_limit(60s)
  var ferry = Lesson.roll_tank.ferry()
  if is_blocked { wall(edit ferry, 50, deck_row - 4, 50, deck_row) }
  worst = worst_heel(edit ferry, :roll_tank, 50)
  expect if is_blocked { worst > 10.0 } else { worst < 3.0 }
}

test "loose cargo capsizes her, and lashed cargo doesn't" (is_lashed: Bool) {
  set_time_limit(60s)
  var ferry = Lesson.loose_cargo.ferry()
  if is_lashed { ferry.is_lashed = true }
  _ = worst_heel(edit ferry, :loose_cargo, 90)
  expect ferry.has_capsized() != is_lashed
}

test "the sprinklers capsize her, unless she has freeing ports" (has_ports: Bool) {
  set_time_limit(60s)
  var ferry = Lesson.fire_drill.ferry()
  if has_ports {
    for column in [2, 97] {
      ferry.cut(List.filled_by(3, k => Tile { column, row: on_deck + k }))
    }
  }

  _ = worst_heel(edit ferry, :fire_drill, 120)
  expect ferry.has_capsized() != has_ports
}
