// The evening sky, a headland, and the sea that lies beyond the ship.
import shading { Rgb, Vec2, exp, mix, noise, saturate, sin, smoothstep, srgb, vec2, white }
import ./scene { Scene }
import ./sea

const horizon: F32 = 6.0
const sun_at = vec2(-17.0, 9.2)

const zenith = srgb(0x3a6ea5)
const afterglow = srgb(0xffd2a1)
const sunlight = srgb(0xffb866)
const cloud_shade = srgb(0x8d8fb5)
const storm_high = srgb(0x222c3d)
const storm_low = srgb(0x7f8f9c)
const land = srgb(0x4f5f8a)
const far_water = srgb(0x14507c)
const sky_on_water = srgb(0x9db4e0)

const wave_rows = 7

pub fn color_at(scene: Scene, at: Vec2) -> Rgb {
  if at.y < sea.level(scene, at.x) - scene.pixel { return sea.deeps }

  var color = if at.y > horizon - 1.0 { headland(scene, at, sky(scene, at)) } else { far_water }
  if at.y < horizon + 1.5 {
    for row in 0..wave_rows { color = wave_row(scene, at, F32(row), color) }
  }

  color.mix(storm_low * 1.6, rain(scene, at) * smoothstep(0.4, 1.0, scene.gloom))
}

fn rain(scene: Scene, at: Vec2) -> F32 {
  smoothstep(0.82, 1.0, noise(vec2((at.x + at.y * 0.35) * 9.0, at.y * 0.7 + scene.time * 14.0)))
    * 0.5
}

fn haze(scene: Scene) -> Rgb { afterglow.mix(storm_low, scene.gloom) }

fn sky(scene: Scene, at: Vec2) -> Rgb {
  height = saturate((at.y - horizon) / 17.0)
  from_sun = (at - sun_at).length()
  clear = haze(scene).mix(zenith.mix(storm_high, scene.gloom), 1.0 - (1.0 - height).powi(3))
  sun = sunlight * (exp(from_sun * -0.22) * 0.7) + white * smoothstep(1.15, 1.0, from_sun)

  // A cloud is lit on its underside, where it's thinner toward the sun.
  thickness = cloud(scene, at)
  lit = saturate((thickness - cloud(scene, at - vec2(0.5, 0.35))) * 5.0 + 0.45)
  cloud_color =
    cloud_shade.mix(afterglow * 1.1, lit).mix(storm_high.mix(storm_low, lit * 0.5), scene.gloom)
  cover = smoothstep(0.52, 0.7, thickness + scene.gloom * 0.22) * smoothstep(0.05, 0.3, height)
  (clear + sun * (1.0 - scene.gloom * 0.9)).mix(cloud_color, cover * 0.85)
}

fn cloud(scene: Scene, at: Vec2) -> F32 {
  drifted = vec2(at.x - scene.time * 0.25, at.y) * vec2(0.09, 0.36)
  noise(drifted) * 0.6
    + noise(drifted * vec2(2.7, 2.1) + 7.0) * 0.28
    + noise(drifted * vec2(8.0, 5.0)) * 0.12
}

fn headland(scene: Scene, at: Vec2, behind: Rgb) -> Rgb {
  far_ridge = smoothstep(6.0, 26.0, at.x) * (2.6 + noise(vec2(at.x * 0.25, 3.0)) * 2.2)
  near_ridge = smoothstep(15.0, 19.0, at.x) * (0.8 + noise(vec2(at.x * 0.5, 9.0)) * 1.1)
  behind
    .mix(land.mix(haze(scene), 0.4), scene.cover(at.y - horizon - far_ridge + 0.2))
    .mix(land.mix(haze(scene), 0.12), scene.cover(at.y - horizon - near_ridge + 0.2))
}

// The rows run from the horizon toward the viewer, each lower, larger and darker than the last.
fn wave_row(scene: Scene, at: Vec2, row: F32, behind: Rgb) -> Rgb {
  nearness = (row / F32(wave_rows)).pow(1.7)
  x = at.x / mix(0.12, 1.0, nearness) + row * 37.0
  swell = sin(x * scene.wavenumber - scene.phase) * scene.amplitude * 0.55
  chop = sin(x * 0.9 - scene.time * 1.3) * 0.1 + sin(x * 0.37 + scene.time * 0.8) * 0.14
  depth = horizon * (1.0 - nearness) + (swell + chop) * nearness - at.y
  if depth < -scene.pixel { return behind }

  ripples =
    noise(vec2(x * 0.45 - scene.time * 0.4, depth / (0.04 + nearness * 0.22) + scene.time * 0.5))
  glitter = smoothstep(0.55, 0.85, ripples)
    * exp(((at.x - sun_at.x) / (2.0 + nearness * 6.0)).powi(2) * -1.0)
  sheen =
    (1.0 - nearness).powi(3) * 0.3 + exp(-depth / (0.1 + nearness * 0.6)) * 0.16 + ripples * 0.04
  water = far_water
    .mix(storm_high, scene.gloom * 0.6)
    .mix(sky_on_water.mix(storm_low, scene.gloom), sheen)
  behind.mix(water + sunlight * (glitter * 0.7 * (1.0 - scene.gloom)), scene.cover(-depth))
}
