// The sea that the ship floats in, cut through as she is.
import shading {
  Rgba, Vec2, cos, direction, exp, floor, fract, noise, rgb, sin, smoothstep, srgb, transparent,
  vec2, white,
}
import ./scene { Scene }
import ./section

const shallows = srgb(0x1c9aa5)
pub const deeps = srgb(0x06243f)
const foam = srgb(0xeaf7f4)

// The swell that moves the ship, with a few centimeters of ripple that are only for the eye.
pub fn level(scene: Scene, x: F32) -> F32 {
  ripple = sin(x * 1.7 - scene.time * 2.6) * 0.04 + sin(x * 0.8 + scene.time * 1.7) * 0.05
  cos(x * scene.wavenumber - scene.phase) * scene.amplitude + ripple * (1.0 + scene.gloom)
}

// The sea takes the red out of whatever is under it. This is multiplied in before the sea is drawn.
pub fn tint_at(scene: Scene, at: Vec2) -> Rgba {
  from_hull = section.distance_to_hull(scene.ship.undo(at), section.roof) - 0.05
  white.mix(rgb(0.1, 0.55, 0.75), scene.cover(-min(level(scene, at.x) - at.y, from_hull))).opaque()
}

pub fn color_at(scene: Scene, at: Vec2) -> Rgba {
  depth = level(scene, at.x) - at.y
  from_hull = section.distance_to_hull(scene.ship.undo(at), section.roof) - 0.05
  if min(depth, from_hull) < -scene.pixel { return transparent }

  daylight = exp(depth * -0.3) * (1.0 - scene.gloom * 0.55)
  water =
    deeps.mix(shallows, daylight * 0.75) + shallows * (beams(scene, at) * exp(depth * -0.16) * 0.2)
  churn = 0.08 + scene.gloom * 0.3 + exp(from_hull * -0.8) * 0.5
  froth = 0.05 + noise(vec2(at.x * 2.3 - scene.time, depth * 4.0)).powi(2) * churn
  whiteness = scene.cover(depth - froth) * 0.8 + specks(scene, at) * (0.03 + daylight * 0.2)
  shadow = 1.0 - exp(from_hull * -0.7) * 0.4
  (water * shadow).mix(foam, whiteness).with_alpha(scene.cover(-min(depth, from_hull)) * 0.85)
}

fn beams(scene: Scene, at: Vec2) -> F32 {
  slant = at.x + at.y * 0.45
  noise(vec2(slant * 0.35, scene.time * 0.3)) * noise(vec2(slant * 1.1, scene.time * 0.5 + 9.0))
    * (1.0 - scene.gloom)
}

// Specks in the water show its orbits, which shrink with depth.
fn specks(scene: Scene, at: Vec2) -> F32 {
  orbit = direction(at.x * scene.wavenumber - scene.phase).perpendicular()
  at_rest = (at - orbit * (scene.amplitude * exp(min(at.y, 0.0) * scene.wavenumber))) * 0.7
  square = at_rest.map(floor)
  speck = vec2(noise(square), noise(square + 40.0)) * 0.8 + 0.1
  smoothstep(0.05, 0.015, (at_rest.map(fract) - speck).length())
}
