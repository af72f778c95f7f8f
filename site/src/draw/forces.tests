import ../helpers/basics { calm }
import ../lessons { Lesson }
import ../motion { Motion }
import ../swell { Weather }
import ./scene { Pose }
import ./shapes { Shape }

// The strokes of the curved arrow, placed from G. They're about 1.45 m from there. So is the head
// of her weight's arrow, but that's below. So can a long lever be, which is thicker, or the dashes
// at its end, which are faint.
fn curved_arrow(ferry: Ferry, swell: Swell) -> List<Shape> {
  var shapes = Shapes(Pose { origin: -ferry.motion.to_world(ferry.balance().center()).to_f32() })
  add(edit shapes, ferry, swell)
  shapes.list
    .filter(shape => 1.3 < shape.pose.origin.length() < 1.6 and shape.pose.origin.y > -0.9)
    .filter(shape => shape.rounding < 0.06 and shape.color.a == 1.0)
}

// The tanker is to starboard, and would list her by about 7 degrees.
test "the curved arrow points the way that she turns, and is green only if that rights her" {
  (degrees, has_tanker, is_righted) = each(
    (5.0, false, true),
    (-5.0, false, true),
    (48.0, false, false),
    (-48.0, false, false),
    (0.0, true, false),
    (2.0, true, false),
    (-2.0, true, true),
    (12.0, true, true),
  )

  var ship = ferry.heeled(degrees, if has_tanker { [40] } else { [] })
  strokes = curved_arrow(ship, calm)
  _ = ship.step(calm)
  expect (ship.motion.heel().abs() < degrees.abs()) == is_righted
  expect strokes.size == 12
  for stroke in strokes {
    color = stroke.color
    expect if is_righted {
      color.g > 0.8 and color.r < 0.2
    } else {
      color.r > 0.8 and color.g < 0.2
    }
  }

  // It sets out from above G. The two strokes of its head run back from its tip.
  to_starboard = F32(ship.motion.roll_rate().sign())
  (arc, head) = (strokes[..10], strokes[10..])
  expect arc[0].pose.origin.y > 1.4 and arc.all(part => part.pose.origin.x * to_starboard > 0.0)
  for barb in head {
    expect (barb.pose.origin - arc[9].pose.origin).length() < 0.25
    expect barb.pose.origin.cross(barb.pose.turn) * to_starboard > 0.0
  }
}

expect curved_arrow(Ferry(calm), calm).is_empty()

// If there's an arrow, it has to show how she would set off from rest, where no drag acts.
fn expect_true_arrow(ship: Ferry, swell: Swell) {
  let_go = ferry.moved_on(Motion { ..ship.motion, spin: 0.0 }, ship.balance(), swell)
  start = curved_arrow(ship, swell).first() else return
  expect (start.pose.origin.x > 0.0) == (let_go.roll_rate() > 0.0)
  expect (start.color.g > 0.8) == (let_go.roll_rate() * ship.motion.heel() < 0.0)
}

test "the curved arrow is true all through the fire drill's first swells" {
  var ship = Lesson.fire_drill.ferry(), swell = Swell { weather: Lesson.fire_drill.weather() }
  for _ in 0..25 * 60 {
    swell.step(swell.weather, ferry.step_seconds)
    _ = ship.step(swell)
    expect_true_arrow(ship, swell)
  }
}

// The swell is any that the sliders allow. She's up to 2 m above or below her usual draft, and
// heeled by up to 43 degrees.
test "the curved arrow is true at any heel and draft, anywhere on any swell" (
  height: u8,
  period: u8,
  phase: u8,
  heave: i8,
  heel: i8,
) {
  weather = Weather { height: F64(height) / 51.0, period: 6.0 + F64(period) / 32.0 }
  swell = Swell { weather, phase: F64(phase) / 40.0 }
  var motion = Ferry(swell).motion
  motion.at.y += F64(heave) / 64.0
  motion.angle = (F64(heel) / 3.0).to_radians()
  expect_true_arrow(ferry.held_at(motion), swell)
}
