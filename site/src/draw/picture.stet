// Draws a frame, from far to near.
import browser
import graphics { Frame }
import shading { Camera2d, Vec2, black, vec2 }
import ../ferry { Ferry }
import ../world { World }
import ./cursor
import ./forces
import ./life
import ./scene { Pose, Scene }
import ./sea
import ./section
import ./shapes { Shapes }
import ./sky
import ./topsides
import ./wagons
import ./water

// Quads are placed by their share of the picture's width and height.
const whole_picture = Camera2d { top_left: Vec2.zero(), size: vec2(1.0, 1.0) }

pub fn draw(world: World, canvas: HTMLCanvasElement) {
  var frame = Frame.new(canvas)
  scene = world.scene()
  blobs = water.blobs(edit frame, world.ferry.hold.drops)
  var walls = Shapes(scene.ship)
  section.add_walls(edit walls, world.ferry.hold.layout)

  frame.render_to_screen(black, (edit pass) => {
    pass.camera = whole_picture
    pass.fill(pixel => sky.color_at(scene, scene.world_at(pixel.uv)))
    distant(world, scene).draw(edit pass, scene)
    section.shade(edit pass, scene, at => section.inside_at(scene, at))
    fittings(world.ferry, scene).draw(edit pass, scene)
    section.shade(edit pass, scene, at => water.color_at(scene, blobs, at))
    walls.draw(edit pass, scene)
    section.shade(edit pass, scene, at => section.shell_at(scene, at))
    pass.fill_with_alpha(:multiply, pixel => sea.tint_at(scene, scene.world_at(pixel.uv)))
    pass.fill_with_alpha(:alpha, pixel => sea.color_at(scene, scene.world_at(pixel.uv)))
    marks(world, scene).draw(edit pass, scene)
  })
}

// What's behind her, in the air and in the sea.
fn distant(world: World, scene: Scene) -> Shapes {
  var shapes = Shapes(Pose {})
  life.add_gulls(edit shapes, scene.time)
  life.add_fish(edit shapes, scene)
  life.add_smoke(edit shapes, world.motes.all)
  shapes
}

// What's on the ship, and behind her water.
fn fittings(ferry: Ferry, scene: Scene) -> Shapes {
  var shapes = Shapes(scene.ship)
  down = ferry.motion.felt().at_pivot.to_f32().normalize_or_zero()
  topsides.add(edit shapes, scene, down)
  topsides.add_sprinklers(edit shapes, scene.time, ferry.has_sprinklers_on)
  for wagon in ferry.cargo.wagons {
    wagons.add(edit shapes, wagon, down.x * -0.1, ferry.is_lashed)
  }

  shapes
}

// What's in front of the sea, and the marks that explain the picture.
fn marks(world: World, scene: Scene) -> Shapes {
  var shapes = Shapes(scene.ship)
  cursor.add(edit shapes, world.hand, world.ferry)
  shapes.on = Pose {}
  life.add_spills(edit shapes, world.motes.all)
  forces.add(edit shapes, world.ferry, world.swell)
  shapes
}
