// The wagons, seen from behind.
import shading { Rgb, direction, srgb, vec2 }
import ../cargo { Wagon }
import ../grid { tile_meters }
import ../hull
import ./scene { Pose }
import ./section { ink }
import ./shapes { Shapes }

const liveries: [Rgb; 4] = [srgb(0xe8604c), srgb(0x4fb286), srgb(0xe9e2d0), srgb(0x9b7ede)]
const steel = srgb(0xc3ccd8)
const chassis = srgb(0x566178)
const glass = srgb(0x1b2c44)
const tail_light = srgb(0xff3b30)
const hazard = srgb(0xff8c1a)

// `lean` is how far its body tips on its springs, in radians.
pub fn add(edit shapes: Shapes, wagon: Wagon, lean: F32, is_lashed: Bool) {
  ship = shapes.on
  half = F32(wagon.kind.width) * F32(tile_meters) / 2.0
  height = F32(wagon.kind.height) * F32(tile_meters)
  shapes.on = ship.then(Pose { origin: vec2(F32(wagon.center().x), F32(hull.deck_height)) })
  for side in [F32(-1.0), 1.0] {
    if is_lashed {
      shapes.stroke(vec2(side * half * 0.7, 1.0), vec2(side * (half + 0.45), 0.0), 0.025, steel)
    }

    shapes.box(side * (half - 0.08), 0.0, side * half * 0.55, 0.95, ink * 0.5, rounding: 0.12)
  }

  shapes.on = shapes.on.then(Pose { turn: direction(lean) })
  livery = liveries[wagon.livery % liveries.size]
  match wagon.kind {
    :car => add_car(edit shapes, half, height, livery)
    :lorry => add_lorry(edit shapes, half, height, livery)
    :tanker => add_tanker(edit shapes, half, height, livery)
  }

  add_lights(edit shapes, half)
  shapes.on = ship
}

fn add_car(edit shapes: Shapes, half: F32, height: F32, livery: Rgb) {
  shapes.box(-half * 0.8, 0.8, half * 0.8, height, livery, rounding: 0.32)
  shapes.box(-half * 0.66, 1.17, half * 0.66, height - 0.13, glass, rounding: 0.16)
  shapes.box(-half, 0.35, half, 1.15, livery, rounding: 0.22, shade: 0.5)
}

fn add_lorry(edit shapes: Shapes, half: F32, height: F32, livery: Rgb) {
  shapes.box(-half, 0.68, half, 1.05, chassis, rounding: 0.05)
  shapes.box(-half, 1.05, half, height, livery, rounding: 0.1, shade: 0.4)
  shapes.box(-half, 2.7, half, 3.05, steel, alpha: 0.5)
  shapes.stroke(vec2(0.0, 1.1), vec2(0.0, height - 0.05), 0.02, ink)
  for x in [F32(-0.3), 0.3] {
    shapes.stroke(vec2(x, 1.2), vec2(x, height - 0.2), 0.025, chassis)
  }
}

fn add_tanker(edit shapes: Shapes, half: F32, height: F32, livery: Rgb) {
  middle = vec2(0.0, height - half - 0.1)
  shapes.box(-0.4, height - 0.3, 0.4, height, chassis, rounding: 0.08)
  shapes.box(-half * 0.7, 0.9, half * 0.7, 1.6, chassis * 0.6)
  shapes.box(-half, 0.68, half, 1.0, chassis, rounding: 0.05)
  shapes.disc(middle, half, livery)
  inner = half - 0.2
  shapes.box(-inner, middle.y - inner, inner, middle.y + inner, steel, rounding: inner, shade: 0.7)
  shapes.box(-0.45, middle.y - 0.3, 0.45, middle.y + 0.3, hazard, rounding: 0.05)
  shapes.stroke(middle - vec2(0.4, 0.0), middle + vec2(0.4, 0.0), 0.02, ink)
}

fn add_lights(edit shapes: Shapes, half: F32) {
  shapes.box(-0.25, 0.74, 0.25, 0.9, srgb(0xf5e27a), rounding: 0.03)
  for side in [F32(-1.0), 1.0] {
    shapes.disc(vec2(side * (half - 0.25), 0.85), 0.15, tail_light, alpha: 0.4, blur: 0.2)
    shapes.disc(vec2(side * (half - 0.25), 0.85), 0.09, tail_light)
  }
}
