// Shows what the tool in hand is about to do.
import math { tau }
import shading { Vec2, direction, srgb, vec2, white }
import ../cargo { Wagon }
import ../ferry { Ferry }
import ../grid { Tile, tile_meters }
import ../hand { Hand, pump_reach }
import ../hull
import ./section { add_tiles, wall_color }
import ./shapes { Shapes }

const refusal = srgb(0xff4d5e)
const welcome = srgb(0x7dffb0)
const hose = srgb(0x7fe3ff)

pub fn add(edit shapes: Shapes, hand: Hand, ferry: Ferry) {
  at = hand.at else return
  match hand.tool {
    :pour => if hand.tile() is not none { add_ring(edit shapes, at.to_f32(), 0.45) }
    :pump => if not hull.is_outside(at) { add_ring(edit shapes, at.to_f32(), F32(pump_reach)) }
    :wall | :baffle | :tank => add_plan(edit shapes, hand.tiles(), ferry)
    :cut => add_cut(edit shapes, hand.tiles(), ferry)
    :car | :lorry | :tanker => add_berth(edit shapes, hand, ferry)
  }
}

fn add_ring(edit shapes: Shapes, center: Vec2, radius: F32) {
  shapes.disc(center, radius, hose, alpha: 0.08)
  for k in 0..16 {
    shapes.disc(center + direction(F32(k) * tau / 16.0) * radius, 0.045, hose)
  }
}

// As with a cut, the whole stroke is faint, and the tiles that it would change are solid.
fn add_plan(edit shapes: Shapes, stroke: [Tile], ferry: Ferry) {
  walls = ferry.buildable(stroke)
  for tile in stroke {
    alpha: F32 = if walls.has(tile) { 1.0 } else { 0.2 }
    add_tiles(edit shapes, tile, tile, wall_color.mix(white, 0.5), alpha: alpha)
  }
}

fn add_cut(edit shapes: Shapes, block: [Tile], ferry: Ferry) {
  (some(first), some(last)) = (block.first(), block.last()) else return
  add_tiles(edit shapes, first, last, refusal, margin: 0.05, alpha: 0.2)
  for tile in block {
    if ferry.hold.layout.at(tile) == :wall {
      add_tiles(edit shapes, tile, tile, refusal, margin: 0.03)
    }
  }
}

// A new wagon's berth is green if it fits, and one that's about to be unloaded is red.
fn add_berth(edit shapes: Shapes, hand: Hand, ferry: Ferry) {
  if hand.new_wagon(ferry) is some(wagon) {
    add_outline(edit shapes, wagon, ferry.cargo.has_room(wagon, ferry.hold.layout))
  } else if hand.grip?.wagon is some(index) {
    add_outline(edit shapes, ferry.cargo.wagons[index], hand.is_over_deck())
  }
}

fn add_outline(edit shapes: Shapes, wagon: Wagon, is_welcome: Bool) {
  size = vec2(F32(wagon.kind.width), F32(wagon.kind.height)) * F32(tile_meters)
  (left, deck) = (F32(wagon.center().x) - size.x / 2.0, F32(hull.deck_height))
  color = if is_welcome { welcome } else { refusal }
  shapes.box(left, deck, left + size.x, deck + size.y, color, rounding: 0.2, alpha: 0.25)
}
