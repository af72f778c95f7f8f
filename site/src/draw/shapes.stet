// Most of the picture is made of rounded boxes, which can also be discs, strokes and glows.
import gpu
import graphics { Fragment, RenderPass }
import shading { Rgb, Rgba, Vec2, smoothstep, vec2 }
import ./scene { Pose, Scene, distance_to_box }

// `blur` is the meters over which its edge fades, and `shade` is how much darker its bottom is.
pub data Shape {
  pose: Pose,
  half_size: Vec2,
  rounding: F32,
  color: Rgba,
  blur: F32 = 0.0,
  shade: F32 = 0.0,
}

// Shapes are given in the coordinates of `on`, which can be changed between them.
pub type Shapes { pub on: Pose, pub readonly list: List<Shape> = [] }

pub fn Shapes.new(on: Pose) -> Shapes { Shapes { on } }

pub fn Shapes.add(edit self, shape: Shape) {
  @list.push(Shape { ..shape, pose: @on.then(shape.pose) })
}

pub fn Shapes.box(
  edit self,
  left: F32,
  bottom: F32,
  right: F32,
  top: F32,
  color: Rgb,
  rounding: F32 = 0.0,
  shade: F32 = 0.0,
  alpha: F32 = 1.0,
) {
  pose = Pose { origin: vec2(left + right, bottom + top) / 2.0 }
  half_size = vec2(right - left, top - bottom).abs() / 2.0
  @add(Shape { pose, half_size, rounding, color: color.with_alpha(alpha), shade })
}

pub fn Shapes.disc(
  edit self,
  at: Vec2,
  radius: F32,
  color: Rgb,
  alpha: F32 = 1.0,
  blur: F32 = 0.0,
) {
  half_size = vec2(radius, radius)
  @add(Shape {
    pose: Pose { origin: at },
    half_size,
    rounding: radius,
    color: color.with_alpha(alpha),
    blur,
  })
}

pub fn Shapes.stroke(edit self, from: Vec2, to: Vec2, radius: F32, color: Rgb, alpha: F32 = 1.0) {
  pose = Pose { origin: from.mix(to, 0.5), turn: (to - from).normalize() else vec2(1.0, 0.0) }
  half_size = vec2((to - from).length() / 2.0 + radius, radius)
  @add(Shape { pose, half_size, rounding: radius, color: color.with_alpha(alpha) })
}

pub fn Shapes.draw(self, edit pass: RenderPass, scene: Scene) {
  pass.draw_quads(
    gpu.Buffer.of(@list),
    :alpha,
    shape => scene.quad(shape.pose, shape.reach(scene)),
    (pixel, shape) => shape.color_at(pixel, scene),
  )
}

// The quad leaves room for the edge to fade.
fn Shape.reach(self, scene: Scene) -> Vec2 { @half_size + (@blur + scene.pixel) }

fn Shape.color_at(self, pixel: Fragment, scene: Scene) -> Rgba {
  distance = distance_to_box((pixel.uv * 2.0 - 1.0) * @reach(scene), @half_size, @rounding)
  fade = @blur + scene.pixel * 0.7
  (@color.rgb() * (1.0 - @shade * pixel.uv.y)).with_alpha(
    @color.a * smoothstep(fade, -fade, distance)
  )
}
