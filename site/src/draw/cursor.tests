import ../hull { Point }
import ../swell { Swell, Weather }
import ./scene { Pose }

const calm = Swell { weather: Weather { height: 0.0, period: 8.0 } }

// The center and the radius of the ring that's drawn for a hose or a pump.
fn ring(hand: Hand, ferry: Ferry) -> (Point, F64) {
  var shapes = Shapes(Pose {})
  add(edit shapes, hand, ferry)
  (shapes.list[0].pose.origin.to_f64(), F64(shapes.list[0].half_size.x))
}

test "a pump that's dragged out over the sea shows no ring round water that it isn't taking" {
  var ferry = Ferry(calm), hand = Hand { tool: :pump }
  ferry.flood(94, 96, hull.deck_row + 1, 6)
  hand.press(vec2(11.0, 7.2).to_f64(), edit ferry)
  hand.move(vec2(15.0, 7.2).to_f64(), edit ferry)
  hand.step(edit ferry)
  (center, radius) = ring(hand, ferry)
  expect ferry.hold.drops.size == 6
  expect ferry.hold.drops.all(drop => (hull.point_of(drop.at) - center).length() > radius)
}
