import ../helpers/basics { calm }
import ../hull { Point }

// She's heeled 30 degrees to starboard, in a picture that has 20 pixels to a meter.
fn heeled(riding: F32) -> Scene {
  motion = Motion { at: Point.zero(), angle: -0.5236 }
  Scene.new(motion, calm, 0.0, vec2(660.0, 620.0), riding)
}

// The pixels from her port rail to her starboard one.
fn across_her(scene: Scene) -> Vec2 {
  (scene.uv_of(scene.ship.apply(vec2(12.0, 9.5))) - scene.uv_of(scene.ship.apply(vec2(-12.0, 9.5))))
    * vec2(660.0, 620.0)
}

test "a heel to starboard dips her right side, unless the camera rides along" {
  expect (across_her(heeled(0.0)) - vec2(415.7, 240.0)).length() < 0.1
  expect (across_her(heeled(1.0)) - vec2(480.0, 0.0)).length() < 0.1
}

test "the pointer finds the place aboard that's drawn under it" (rides_along: Bool) {
  scene = heeled(if rides_along { 1.0 } else { 0.0 })
  drawn_at = scene.uv_of(scene.ship.apply(vec2(5.0, 2.0)))
  expect (scene.aboard_at(drawn_at) - vec2(5.0, 2.0)).length() < 0.001
}
