// Draws a frame, from far to near.
import browser
import graphics { Frame }
import shading { Camera2d, Vec2, black, vec2 }
import ../world { World }
import ./sea
import ./sky

// Quads are placed by their share of the picture's width and height.
const whole_picture = Camera2d { top_left: Vec2.zero(), size: vec2(1.0, 1.0) }

pub fn draw(world: World, canvas: HTMLCanvasElement) {
  var frame = Frame.new(canvas)
  scene = world.scene(vec2(F32(frame.width), F32(frame.height)))
  frame.render_to_screen(black, (edit pass) => {
    pass.camera = whole_picture
    pass.fill(pixel => sky.color_at(scene, scene.world_at(pixel.uv)))
    pass.fill_with_alpha(:alpha, pixel => sea.color_at(scene, scene.world_at(pixel.uv)))
  })
}
