// The hull where it's cut through: what's seen inside it, its plating, and the walls.
import gpu
import graphics { RenderPass }
import shading { Rgb, Rgba, Vec2, abs, exp, fract, smoothstep, srgb, transparent, vec2 }
import ../grid { Tile, columns, rows, tile_meters }
import ../hull
import ../layout { Layout }
import ./scene { Pose, Scene, distance_to_box }
import ./shapes { Shapes }

const tile = F32(tile_meters)
const half_beam = F32(hull.half_beam)
const deck = F32(hull.deck_height)
const floor = F32(hull.floor_row) * tile
const lintel = F32(hull.lintel_row) * tile
pub const roof = F32(hull.roof_height)

// The grid covers this much each way from its middle.
pub const half_grid = vec2(F32(columns), F32(rows)) * (tile / 2.0)

pub const ink = srgb(0x0d1422)
pub const paint = srgb(0xf2efe6)
pub const wall_color = srgb(0xffb627)
const antifouling = srgb(0xc8402f)
const hold_color = srgb(0x161f33)
const garage_color = srgb(0x273450)
const lamplight = srgb(0xffd9a0)

// Runs a shader over the whole grid, and gives it each pixel's place aboard.
pub inline fn shade(edit pass: RenderPass, scene: Scene, color_at: pure fn(Vec2) -> Rgba) {
  middle = vec2(0.0, half_grid.y)
  reach = half_grid + 0.25
  pass.draw_quads(
    gpu.Buffer.of([scene.ship.then(Pose { origin: middle })]),
    :alpha,
    pose => scene.quad(pose, reach),
    (pixel, _) => color_at(middle + (pixel.uv * 2.0 - 1.0) * reach * vec2(1.0, -1.0)),
  )
}

// The distance to her outside, up to a height.
pub fn distance_to_hull(at: Vec2, top: F32) -> F32 {
  max(
    distance_to_box(at - vec2(0.0, 20.0), vec2(half_beam, 20.0), F32(hull.bilge_radius)),
    at.y - top,
  )
}

// The distance to the nearest of a row of lines.
fn to_lines(x: F32, spacing: F32) -> F32 { abs(fract(x / spacing + 0.5) - 0.5) * spacing }

// ## Inside

pub fn inside_at(scene: Scene, at: Vec2) -> Rgba {
  color = if at.y > deck { garage(scene, at) } else { lower_hold(scene, at) }

  // A faint line for each meter lets a student read off a depth.
  ruling = scene.cover(min(to_lines(at.x, 1.0), to_lines(at.y, 1.0)) - 0.004)
  (color * (1.0 + ruling * 0.35)).with_alpha(scene.cover(distance_to_hull(at, roof)))
}

fn garage(scene: Scene, at: Vec2) -> Rgb {
  below_lamp = roof - 0.3 - at.y
  beside_lamp = to_lines(at.x - 1.875, 3.75)
  beam = smoothstep(0.7, 0.2, beside_lamp / (below_lamp + 0.5)) * exp(below_lamp * -0.55)
  door = distance_to_box(at - vec2(0.0, deck), vec2(5.5, 4.9), 0.7)
  slats = scene.cover(door) * (0.25 + 0.25 * scene.cover(to_lines(at.y, 0.5) - 0.02))
  frame = scene.cover(abs(door) - 0.07)
  garage_color * (1.0 - slats + frame * 0.9) + lamplight * (beam * 0.16)
}

fn lower_hold(scene: Scene, at: Vec2) -> Rgb {
  // The far bulkhead is a web frame, with holes that lighten it.
  hole = distance_to_box(vec2(to_lines(at.x - 2.0, 4.0), at.y - 4.0), vec2(1.3, 2.0), 1.0)
  relief = 1.0 - scene.cover(hole) * 0.45 + scene.cover(abs(hole) - 0.05) * 0.7
  hold_color * (relief * (0.8 + at.y * 0.09))
}

// ## Steel

pub fn shell_at(scene: Scene, at: Vec2) -> Rgba {
  outside = distance_to_hull(at, roof)
  inboard = half_beam - abs(at.x)
  bottom = min(at.y - floor, (inboard + at.y - floor - 4.5 * tile) * 0.7)
  sides = max(inboard - tile, min(at.y - deck, lintel - at.y))
  steel = max(outside, min(min(bottom, sides), roof - tile - at.y))
  if steel > 0.2 { return transparent }

  manhole = distance_to_box(vec2(to_lines(at.x, 1.5), at.y - floor / 2.0), vec2(0.45, 0.2), 0.2)
  color = antifouling
    .mix(paint, scene.cover(5.2 - at.y))
    .mix(antifouling * 0.15, scene.cover(max(manhole, abs(at.x) - 9.7)))
  ink.mix(color, scene.cover(steel)).with_alpha(scene.cover(steel - 0.05))
}

// All of the outlines go first, so that none shows where two walls meet.
pub fn add_walls(edit shapes: Shapes, layout: Layout) {
  blocks = stacked(runs_of_wall(layout))
  for (first, last) in blocks { add_tiles(edit shapes, first, last, ink, margin: 0.07) }
  for (first, last) in blocks {
    add_tiles(edit shapes, first, last, wall_color, margin: 0.025)
  }
}

// A box over the tiles from one corner up to the opposite one.
pub fn add_tiles(
  edit shapes: Shapes,
  first: Tile,
  last: Tile,
  color: Rgb,
  margin: F32 = 0.0,
  alpha: F32 = 1.0,
) {
  low = hull.point_of(first.middle()).to_f32() - (tile / 2.0 + margin)
  high = hull.point_of(last.middle()).to_f32() + (tile / 2.0 + margin)
  shapes.box(low.x, low.y, high.x, high.y, color, alpha: alpha)
}

// The first and last tiles of each run of wall along a row.
fn runs_of_wall(layout: Layout) -> List<(Tile, Tile)> {
  var runs = List<(Tile, Tile)>()
  for row in 0..rows {
    for column in 0..columns {
      here = Tile { column, row }
      if layout.at(here) != :wall { continue }
      if runs.last() is some((_, last)) and last.row == row and last.column + 1 == column {
        runs[runs.size - 1].1 = here
      } else {
        runs.push((here, here))
      }
    }
  }

  runs
}

// Joins each run to one just like it below, since an upright wall would otherwise show its seams.
fn stacked(runs: [(Tile, Tile)]) -> List<(Tile, Tile)> {
  var blocks = List<(Tile, Tile)>()
  for (first, last) in runs {
    below = blocks.find_last_where(((low, high)) => {
      low.column == first.column and high.column == last.column and high.row + 1 == last.row
    })

    if below is some(index) { blocks[index].1 = last } else { blocks.push((first, last)) }
  }

  blocks
}

// A bare ship has her deck and two bulwarks.
expect stacked(runs_of_wall(hull.bare_layout()))
    .map(((low, high)) => (low.column, low.row, high.column, high.row))
  == [(3, 27, 96, 27), (2, 28, 2, 37), (97, 28, 97, 37)]
