// What every shader needs to know about one moment: where the camera and the ship are, and what the
// weather is doing.
import shading { Quad, Vec2, direction, smoothstep, vec2 }
import ../motion { Motion }
import ../swell { Swell }

// The picture shows at least this many meters each way.
const least_view = vec2(33.0, 31.0)

// A place and a turn, which is the cosine and sine of an angle. It takes a thing's own coordinates
// into those of whatever it's on.
pub data Pose { origin: Vec2 = Vec2.zero(), turn: Vec2 = vec2(1.0, 0.0) }

pub fn Pose.of(motion: Motion) -> Pose {
  Pose { origin: motion.to_world(vec2(0.0, 0.0).to_f64()).to_f32(), turn: motion.turn().to_f32() }
}

pub fn Pose.apply(self, own: Vec2) -> Vec2 { @origin + own.rotate(@turn) }

pub fn Pose.then(self, inner: Pose) -> Pose {
  Pose { origin: @apply(inner.origin), turn: inner.turn.rotate(@turn) }
}

pub fn Pose.undo(self, outer: Vec2) -> Vec2 { (outer - @origin).rotate(@turn * vec2(1.0, -1.0)) }

// `size` is the meters that the picture shows, and `pixel` the meters in one of its pixels. `gloom`
// runs from 0.0 on a fair evening to 1.0 in a storm.
pub data Scene {
  camera: Pose,
  size: Vec2,
  pixel: F32,
  ship: Pose,
  time: F32,
  amplitude: F32,
  wavenumber: F32,
  phase: F32,
  gloom: F32,
}

// `pixels` is the picture's size. The camera follows most of the ship's heave and sway, and all of
// her roll when `riding` is 1.0.
pub fn Scene.new(motion: Motion, swell: Swell, time: F64, pixels: Vec2, riding: F32) -> Scene {
  pixel = max(least_view.x / pixels.x, least_view.y / pixels.y)
  ship = Pose.of(motion)
  ashore = vec2(0.0, 3.4).mix(motion.at.to_f32() - vec2(0.0, 2.6), 0.7)
  steepness = F32(swell.weather.height / swell.weather.period)
  Scene {
    camera: Pose {
      origin: ashore.mix(ship.apply(vec2(0.0, 8.3)), riding),
      turn: direction(F32(-motion.heel()).to_radians() * riding),
    },
    size: pixels * pixel,
    pixel,
    ship,
    time: F32(time),
    amplitude: F32(swell.weather.height / 2.0),
    wavenumber: F32(swell.wavenumber()),
    phase: F32(swell.phase),
    gloom: smoothstep(0.32, 0.6, steepness),
  }
}

// The place in the world at a point of the picture, which runs from (0, 0) at its top left to (1,
// 1).
pub fn Scene.world_at(self, uv: Vec2) -> Vec2 {
  @camera.apply((uv - 0.5) * @size * vec2(1.0, -1.0))
}

pub fn Scene.uv_of(self, in_world: Vec2) -> Vec2 {
  @camera.undo(in_world) / @size * vec2(1.0, -1.0) + 0.5
}

// The quad of the picture that a rectangle in the world covers.
pub fn Scene.quad(self, pose: Pose, half_size: Vec2) -> Quad {
  center = @uv_of(pose.origin)
  Quad {
    center,
    across: @uv_of(pose.apply(vec2(half_size.x, 0.0))) - center,
    down: @uv_of(pose.apply(vec2(0.0, -half_size.y))) - center,
  }
}

// The place aboard at a point of the picture.
pub fn Scene.aboard_at(self, uv: Vec2) -> Vec2 { @ship.undo(@world_at(uv)) }

// How much of a pixel a thing covers, given the distance to its edge, which is negative inside it.
pub fn Scene.cover(self, distance: F32) -> F32 { smoothstep(@pixel * 0.7, @pixel * -0.7, distance) }

// The distance to a box with rounded corners that's centered on the origin.
pub fn distance_to_box(at: Vec2, half_size: Vec2, rounding: F32) -> F32 {
  beyond = at.abs() - half_size + rounding
  beyond.max(Vec2.zero()).length() + min(max(beyond.x, beyond.y), 0.0) - rounding
}
