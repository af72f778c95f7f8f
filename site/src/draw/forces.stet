// The diagram that a textbook would draw on her: G, B, and the lever between them.
import math { pi }
import shading { Rgb, Vec2, clamp, direction, srgb, vec2 }
import ../ferry { Ferry }
import ../swell { Swell }
import ./section { ink }
import ./shapes { Shapes }

const weight_color = srgb(0xffffff)
const lift_color = srgb(0x54f0c0)
const overturning_color = srgb(0xff4d5e)

// The shapes have to be on the world, so that the letters stay upright.
pub fn add(edit shapes: Shapes, ferry: Ferry, swell: Swell) {
  (balance, buoyancy) = (ferry.balance(), ferry.motion.buoyancy(swell))
  (g, b) = (ferry.motion.to_world(balance.center()).to_f32(), buoyancy.center.to_f32())
  up = buoyancy.lift(balance).normalize_or_zero().to_f32()

  z = b + up * (g - b).dot(up)
  add_dashes(edit shapes, b, z, lift_color)
  lever = F32(ferry.motion.lever(balance, buoyancy))
  color = if lever * F32(ferry.motion.heel()) > 0.0 { lift_color } else { overturning_color }
  shapes.stroke(g, z, 0.08, color)
  add_turning(edit shapes, g, lever, color)

  add_arrow(edit shapes, g, -up, weight_color)
  add_arrow(edit shapes, b, up, lift_color)
  add_letter_g(edit shapes, g + vec2(0.0, 0.8))
  add_letter_b(edit shapes, b - vec2(0.0, 0.8))
}

// The lever is seldom more than a hand's width, so a curved arrow shows it again, magnified. A
// positive one turns her counterclockwise.
fn add_turning(edit shapes: Shapes, around: Vec2, lever: F32, color: Rgb) {
  sweep = clamp(lever * 8.0, -2.2, 2.2)
  if sweep.abs() < 0.15 { return }
  (start, radius) = (F32(pi / 2.0), F32(1.45))
  add_arc(edit shapes, around, radius, start, start + sweep, color)
  outward = direction(start + sweep)
  add_head(edit shapes, around + outward * radius, outward.perpendicular() * sweep.sign(), color)
}

fn add_dashes(edit shapes: Shapes, from: Vec2, to: Vec2, color: Rgb) {
  step = (to - from).normalize_or_zero() * 0.4
  for k in 0..((to - from).length() / 0.4).to_int_clamped(0, 100) {
    shapes.stroke(from + step * F32(k), from + step * (F32(k) + 0.45), 0.04, color, alpha: 0.7)
  }
}

fn add_arrow(edit shapes: Shapes, from: Vec2, heading: Vec2, color: Rgb) {
  tip = from + heading * 1.7
  shapes.stroke(from, tip, 0.055, color)
  add_head(edit shapes, tip, heading, color)
  shapes.disc(from, 0.23, ink)
  shapes.disc(from, 0.17, color)
}

fn add_head(edit shapes: Shapes, tip: Vec2, heading: Vec2, color: Rgb) {
  for turn in [F32(-0.5), 0.5] {
    shapes.stroke(tip, tip - heading.rotate(direction(turn)) * 0.4, 0.055, color)
  }
}

fn add_letter_g(edit shapes: Shapes, at: Vec2) {
  add_arc(edit shapes, at, 0.3, 0.9, 6.2, weight_color)
  shapes.stroke(at + vec2(0.05, -0.02), at + vec2(0.3, -0.02), 0.045, weight_color)
}

fn add_letter_b(edit shapes: Shapes, at: Vec2) {
  shapes.stroke(at + vec2(-0.2, -0.3), at + vec2(-0.2, 0.3), 0.045, lift_color)
  for y in [F32(-0.3), 0.0, 0.3] {
    shapes.stroke(at + vec2(-0.2, y), at + vec2(0.05, y), 0.045, lift_color)
  }

  for y in [F32(-0.15), 0.15] {
    add_arc(edit shapes, at + vec2(0.05, y), 0.15, -1.57, 1.57, lift_color)
  }
}

fn add_arc(edit shapes: Shapes, center: Vec2, radius: F32, from: F32, to: F32, color: Rgb) {
  turn = (to - from) / 10.0
  for k in 0..10 {
    angle = from + turn * F32(k)
    shapes.stroke(
      center + direction(angle) * radius,
      center + direction(angle + turn) * radius,
      0.045,
      color,
    )
  }
}
