// One voyage: the ferry, the sea that she's on, and the student's hand.
import shading { Vec2, vec2 }
import ./draw/scene { Scene }
import ./ferry { Ferry, step_seconds }
import ./hand { Hand, Tool }
import ./hull { Point }
import ./lessons { Lesson }
import ./swell { Swell, Weather }

// What the page's controls are set to.
pub data Settings { weather: Weather, tool: Tool = :pour, is_paused: Bool = false }

// Something that the student did. A point runs from (0, 0) to (1, 1) across the picture.
pub type Order = press(Vec2) | point(Vec2) | release | leave

// `pixels` is the size of the picture, and `pointer` is where the pointer is in it.
pub type World {
  pub readonly ferry: Ferry,
  pub readonly hand: Hand = Hand {},
  pub pixels: Vec2 = vec2(1.0, 1.0),
  swell: Swell,
  pointer: Vec2? = none,
  time: F64 = 0.0,
}

pub fn World.new(lesson: Lesson) -> World {
  World { ferry: lesson.ferry(), swell: Swell { weather: lesson.weather() } }
}

pub fn World.scene(self) -> Scene { Scene.new(@ferry.motion, @swell, @time, @pixels, 0.0) }

fn World.aboard_at(self, point: Vec2) -> Point { @scene().aboard_at(point).to_f64() }

pub fn World.obey(edit self, order: Order, settings: Settings) {
  match order {
    :press(point) => {
      @pointer = point
      @hand.tool = settings.tool
      @hand.press(@aboard_at(point), edit @ferry)
    }
    :point(point) => {
      @pointer = point
      @hand.move(@aboard_at(point), edit @ferry)
    }
    :release => @hand.release(edit @ferry)
    :leave => (@pointer, @hand.grip) = (none, none)
  }
}

pub fn World.step(edit self, settings: Settings) {
  // Until it grips, the hand stays under the pointer as the ship moves.
  if @hand.grip is none {
    @hand = Hand { tool: settings.tool, at: @pointer.map(point => @aboard_at(point)) }
  }

  if settings.is_paused { return }
  @time += step_seconds
  @swell.step(settings.weather, step_seconds)
  @hand.step(edit @ferry)
  _ = @ferry.step(@swell)
}
