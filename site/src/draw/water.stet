// The water aboard. Each drop is drawn as a soft blob on a texture that's fixed to the ship, and
// the water is wherever the blobs add up to enough.
import gpu
import graphics { Frame, Texture }
import shading { Camera2d, Quad, Rgba, Vec2, rgba, saturate, smoothstep, srgb, transparent, vec2 }
import ../grid { columns, rows }
import ../hold { Drop }
import ../hull
import ./scene { Scene }
import ./section { half_grid }

const pixels_per_tile = 8

// A blob is narrower than a wall, so none shows on the far side of one.
const blob_radius: F32 = 0.22

// The blobs add up to about 3 in still water, and a lone drop's peak is 1.
const surface: F32 = 0.75

const deep = srgb(0x0b8fe0)
const bright = srgb(0x5fe0ff)
const foam = srgb(0xf2fdff)

const grid_view = Camera2d { top_left: vec2(-half_grid.x, 0.0), size: half_grid * 2.0 }

data Blob { at: Vec2, foam: F32, speed: F32, glint: F32 }

// Red has the sum of the blobs. Green and blue have that sum weighted by foam and by speed, and
// alpha has the glints.
pub fn blobs(edit frame: Frame, drops: [Drop]) -> Texture {
  items = gpu.Buffer.of(drops.map(drop => Blob {
    at: hull.point_of(drop.at).to_f32(),
    foam: F32(drop.stir.foam),
    speed: F32(drop.stir.velocity.length()),
    glint: if drop.stir.glints { 1.0 } else { 0.0 },
  }))

  frame.render_to_texture(
    columns * pixels_per_tile,
    rows * pixels_per_tile,
    transparent,
    (edit pass) => {
      pass.camera = grid_view
      pass.draw_quads(
        items,
        :sum,
        blob => Quad.square(blob.at, blob_radius),
        (pixel, blob) => {
          weight = saturate(1.0 - (pixel.uv * 2.0 - 1.0).length_squared()).powi(2)
          rgba(1.0, blob.foam, blob.speed, blob.glint * weight.powi(8)) * weight
        },
      )
    },
  )
}

fn sample(blobs: Texture, at: Vec2) -> Rgba {
  blobs.sample((at - grid_view.top_left) / grid_view.size)
}

pub fn color_at(scene: Scene, blobs: Texture, at: Vec2) -> Rgba {
  here = sample(blobs, at)
  if here.r < 0.2 { return transparent }

  // Light comes from the true vertical, which shows how level the surface is however she heels.
  up = vec2(scene.ship.turn.y, scene.ship.turn.x)
  skin = smoothstep(1.4, 0.5, sample(blobs, at + up * 0.09).r)
  cover =
    (saturate(sample(blobs, at + up * 0.3).r) + saturate(sample(blobs, at + up * 0.7).r)) / 2.0
  color = deep
    .mix(bright, saturate((1.0 - cover) * 0.3 + here.b / here.r * 0.09 + here.a * 0.7))
    .mix(foam, saturate(skin * 0.55 + here.g / here.r * 0.8))
  edge = scene.pixel * 7.0
  color.with_alpha(smoothstep(surface - edge, surface + edge, here.r) * 0.9)
}
