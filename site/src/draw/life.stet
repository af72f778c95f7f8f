// What moves around the ship: smoke, spilled water, gulls and fish.
import shading { Vec2, cos, direction, random, sin, smoothstep, srgb, vec2 }
import ../motes { Mote }
import ./scene { Scene }
import ./shapes { Shapes }

const smoke_color = srgb(0xd9d2dc)
const spill_color = srgb(0xbdf1ff)
const feathers = srgb(0xfdf6ee)
const wing_tip = srgb(0x39405a)
const scales = srgb(0xd8f6ff)

pub fn add_smoke(edit shapes: Shapes, motes: [Mote]) {
  for mote in motes {
    if mote.kind != :smoke { continue }
    radius = 0.25 + F32(mote.age) * 0.25
    shapes.disc(
      mote.at.to_f32(),
      radius,
      smoke_color,
      alpha: remaining(mote).powi(2) * 0.3,
      blur: radius * 0.7,
    )
  }
}

pub fn add_spills(edit shapes: Shapes, motes: [Mote]) {
  for mote in motes {
    if mote.kind != :spill { continue }
    (at, tail) = (mote.at.to_f32(), mote.velocity.to_f32() * 0.025)
    shapes.stroke(
      at - tail,
      at,
      0.07,
      spill_color,
      alpha: smoothstep(0.1, 0.75, remaining(mote)) * 0.9,
    )
  }
}

fn remaining(mote: Mote) -> F32 { 1.0 - F32(mote.age / mote.kind.lifetime) }

// They wheel over her wake, and flap in bursts.
pub fn add_gulls(edit shapes: Shapes, time: F32) {
  for number in 0..5 {
    lap = time * (0.09 + random(number) * 0.08) + F32(number) * 2.4
    at = vec2(sin(lap) * 19.0, 11.0 + sin(lap * 2.3 + 1.0) * 1.6 + random(number + 9) * 3.0)
    beat = sin(time * 7.0 + F32(number)) * smoothstep(0.2, 0.7, sin(lap * 9.0))
    size = 0.4 + random(number + 5) * 0.2
    for side in [F32(-1.0), 1.0] {
      add_wing(edit shapes, at, vec2(side, 1.0) * size, beat, cos(lap) * side * -0.3)
    }

    shapes.disc(at, size * 0.2, feathers)
  }
}

fn add_wing(edit shapes: Shapes, body: Vec2, scale: Vec2, beat: F32, bank: F32) {
  wrist = body + direction(0.45 + beat * 0.5 + bank) * scale
  tip = wrist + direction(-0.25 + beat * 0.7 + bank) * scale * 1.1
  shapes.stroke(wrist, tip, 0.03, wing_tip)
  shapes.stroke(wrist, wrist.mix(tip, 0.6), 0.045, feathers)
  shapes.stroke(body, wrist, 0.055, feathers)
}

// A shoal crosses under her keel every so often.
pub fn add_fish(edit shapes: Shapes, scene: Scene) {
  leader = (scene.time * 1.1 + 28.0).floor_mod(110.0) - 45.0
  for number in 0..36 {
    x = leader - random(number) * 9.0 + sin(scene.time * 0.7 + F32(number)) * 0.3
    at = vec2(x, -8.0 + (random(number + 50) - 0.5) * 2.6 + sin(x * 0.25) * 0.9)
    heading = direction(cos(x * 0.25) * 0.22)
    tail = at - heading * 0.3
    fin = heading.rotate(direction(sin(scene.time * 9.0 + F32(number)) * 0.5))
    shapes.stroke(tail, at, 0.055, scales)
    shapes.stroke(tail - fin * 0.22, tail - fin * 0.07, 0.03, scales)
  }
}
