// All that stands above the car deck. Its weight is part of the empty ship's, so it's only scenery,
// but its lamps and passengers show which way is down.
import shading { Rgb, Vec2, clamp, random, sin, srgb, vec2 }
import ../ferry { sprinkler_columns }
import ../grid { Tile }
import ../hull
import ./scene { Scene }
import ./section { ink, paint, roof }
import ./shapes { Shapes }

const navy = srgb(0x1d3b6b)
const lounge_light = srgb(0xffd08a)
const lifeboat_color = srgb(0xf26a21)
const funnel_color = srgb(0xd6402f)
const glass = srgb(0x254a70)
const skin = srgb(0x9c6444)

const coats: [Rgb; 5] = [
  srgb(0x27476e), srgb(0xb23a48), srgb(0x2f7f6f), srgb(0x5b3f8c), srgb(0x33363f),
]

const lounge_half: F32 = 9.0
const sun_deck = roof + 2.7

// `down` is the way that gravity seems to pull aboard.
pub fn add(edit shapes: Shapes, scene: Scene, down: Vec2) {
  add_funnel(edit shapes)
  add_wheelhouse(edit shapes, scene)
  add_lounge(edit shapes, scene, down)
  for side in [F32(-1.0), 1.0] {
    add_railing(edit shapes, side)
    add_lifeboat(edit shapes, side, down)
  }
}

fn add_funnel(edit shapes: Shapes) {
  top = F32(hull.funnel_height)
  for x in [F32(-0.5), 0.5] { shapes.box(x - 0.22, top - 0.6, x + 0.22, top + 0.1, ink) }
  shapes.box(-1.5, sun_deck, 1.5, top - 0.3, ink, rounding: 0.35)
  shapes.box(-1.5, sun_deck, 1.5, top - 0.8, funnel_color, shade: 0.7)
  shapes.box(-1.5, top - 1.6, 1.5, top - 1.25, paint)
}

fn add_wheelhouse(edit shapes: Shapes, scene: Scene) {
  top = sun_deck + 1.9
  shapes.stroke(vec2(3.6, top), vec2(3.6, top + 1.3), 0.06, paint)
  radar = sin(scene.time * 2.5) * 0.8
  shapes.stroke(vec2(3.6 - radar, top + 1.35), vec2(3.6 + radar, top + 1.35), 0.08, paint)
  shapes.stroke(vec2(-3.6, top), vec2(-3.6, top + 0.5), 0.12, paint * 0.7)
  shapes.box(-4.1, top + 0.4, -3.1, top + 1.4, paint, rounding: 0.5, shade: 0.4)

  shapes.box(-5.6, sun_deck - 0.3, 5.6, top, paint, rounding: 0.25, shade: 0.3)
  shapes.box(-6.1, top - 0.1, 6.1, top + 0.12, navy, rounding: 0.1)
  for pane in -4..4 {
    left = F32(pane) * 1.3 + 0.08
    shapes.box(left, top - 1.05, left + 1.14, top - 0.3, glass, rounding: 0.1, shade: -1.5)
  }

  // Red is to port and green to starboard.
  for (x, color) in [(F32(-5.8), srgb(0xff4040)), (F32(5.8), srgb(0x30ff90))] {
    shapes.disc(vec2(x, top - 0.4), 0.3, color, alpha: 0.45, blur: 0.35)
    shapes.disc(vec2(x, top - 0.4), 0.12, color)
  }
}

fn add_lounge(edit shapes: Shapes, scene: Scene, down: Vec2) {
  shapes.box(-lounge_half, roof - 0.2, lounge_half, sun_deck, paint, rounding: 0.2)
  shapes.box(
    0.25 - lounge_half,
    roof,
    lounge_half - 0.25,
    sun_deck - 0.25,
    lounge_light,
    shade: 0.5,
  )
  for bay in -3..=3 {
    x = F32(bay) * 2.4
    shapes.box(
      x - 0.85,
      roof + 0.9,
      x + 0.85,
      roof + 1.85,
      srgb(0x8fb4d6),
      rounding: 0.25,
      shade: -0.4,
    )
    if bay < 3 { add_lamp(edit shapes, vec2(x + 1.2, sun_deck - 0.25), down) }
  }

  // Past 50 degrees, they've all made for the boats.
  if down.y > -0.64 { return }
  for number in 0..9 { add_passenger(edit shapes, number, scene.time, down) }
}

fn add_lamp(edit shapes: Shapes, hook: Vec2, down: Vec2) {
  shapes.stroke(hook, hook + down * 0.5, 0.015, ink)
  shapes.disc(hook + down * 0.6, 0.3, paint, alpha: 0.7, blur: 0.3)
  shapes.disc(hook + down * 0.6, 0.13, paint * 1.2)
}

// They stroll about, and keep upright for as long as they can.
fn add_passenger(edit shapes: Shapes, number: Int, time: F32, down: Vec2) {
  stroll = sin(time * (0.1 + random(number) * 0.15) + F32(number) * 2.0) * 0.8
  stagger = clamp(down.x * 2.0, -0.6, 0.6)
  feet = vec2((F32(number) - 4.0) * 1.7 + stroll + stagger, roof + 0.05)
  up = vec2(-down.x, max(-down.y, 0.6)).normalize_or_zero() * (0.72 + random(number + 20) * 0.3)
  stance = vec2(0.1 + down.x.abs() * 0.6 + sin(stroll * 14.0) * 0.07, 0.0)
  for foot in [feet - stance, feet + stance] { shapes.stroke(foot, feet + up * 0.8, 0.07, ink) }
  shapes.stroke(feet + up * 0.85, feet + up * 1.25, 0.18, coats[number % coats.size])
  shapes.disc(feet + up * 1.62, 0.14, skin * (0.5 + random(number + 40) * 1.3))
}

fn add_railing(edit shapes: Shapes, side: F32) {
  for post in 0..4 {
    x = side * (lounge_half - 0.15 - F32(post) * 0.85)
    shapes.stroke(vec2(x, sun_deck), vec2(x, sun_deck + 0.9), 0.025, paint)
  }

  for y in [sun_deck + 0.45, sun_deck + 0.9] {
    shapes.stroke(vec2(side * 5.6, y), vec2(side * (lounge_half - 0.15), y), 0.025, paint)
  }
}

fn add_lifeboat(edit shapes: Shapes, side: F32, down: Vec2) {
  hook = vec2(side * 10.7, sun_deck + 0.3)
  shapes.stroke(vec2(side * lounge_half, sun_deck - 0.5), hook, 0.08, paint)

  // Its gripes let it swing only a little.
  boat = hook + vec2(clamp(down.x * 1.7, -0.5, 0.5), -1.7)
  shapes.stroke(hook, boat, 0.02, ink)
  shapes.box(
    boat.x - 0.75,
    boat.y - 0.2,
    boat.x + 0.75,
    boat.y + 0.8,
    lifeboat_color,
    rounding: 0.4,
  )
  shapes.box(boat.x - 0.4, boat.y + 0.3, boat.x + 0.4, boat.y + 0.55, glass, rounding: 0.1)
  shapes.box(
    boat.x - 1.0,
    boat.y - 0.9,
    boat.x + 1.0,
    boat.y + 0.2,
    lifeboat_color,
    rounding: 0.55,
    shade: 0.6,
  )
  shapes.stroke(boat - vec2(0.98, 0.1), boat + vec2(0.98, -0.1), 0.08, paint)
}

// Each sprinkler has a lamp, which flashes while it runs.
pub fn add_sprinklers(edit shapes: Shapes, time: F32, are_on: Bool) {
  for column in sprinkler_columns {
    head = vec2(F32(hull.point_of(Tile { column, row: 0 }.middle()).x), roof - 0.45)
    shapes.stroke(head, head + vec2(0.0, 0.25), 0.04, funnel_color)
    shapes.stroke(head - vec2(0.13, 0.0), head + vec2(0.13, 0.0), 0.04, funnel_color)
    if are_on {
      shapes.disc(head, 0.3, funnel_color * 1.5, alpha: 0.45 + sin(time * 5.0) * 0.3, blur: 0.4)
    }
  }
}
