// One voyage: the ferry, and the sea that she's on.
import shading { Vec2 }
import ./draw/scene { Scene }
import ./ferry { Ferry, step_seconds }
import ./lessons { Lesson }
import ./swell { Swell, Weather }

pub type World {
  pub readonly ferry: Ferry,
  pub readonly swell: Swell,
  pub readonly time: F64 = 0.0,
}

pub fn World.new(lesson: Lesson) -> World {
  World { ferry: lesson.ferry(), swell: Swell { weather: lesson.weather() } }
}

pub fn World.step(edit self, weather: Weather) {
  @time += step_seconds
  @swell.step(weather, step_seconds)
  _ = @ferry.step(@swell)
}

// `pixels` is the size of the picture.
pub fn World.scene(self, pixels: Vec2) -> Scene {
  Scene.new(@ferry.motion, @swell, @time, pixels, 0.0)
}
