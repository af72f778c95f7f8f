// One voyage: the ferry, the sea that she's on, and the student's hand.
import shading { Vec2, random, vec2 }
import ./draw/scene { Scene }
import ./ferry { Ferry, step_seconds }
import ./hand { Hand, Tool }
import ./hold { Ledger }
import ./hull { Point }
import ./lessons { Lesson }
import ./motes { Motes }
import ./motion { Motion }
import ./swell { Swell, Weather }
import ./trace { Trace, steps_per_sample }

const steps_per_puff = 7

// What the page's controls are set to. With `rides_along`, the camera rolls with the ship.
pub data Settings {
  weather: Weather,
  is_lashed: Bool = true,
  has_sprinklers_on: Bool = false,
  tool: Tool = :pour,
  is_paused: Bool = false,
  rides_along: Bool = false,
}

// Something that the student did. A point runs from (0, 0) to (1, 1) across the picture.
pub type Order = press(Vec2) | point(Vec2) | release | leave | begin(Lesson) | pump_dry | salvage

// What the instruments show. `center` is G, in meters from the keel.
pub data Readings {
  heel: F64 = 0.0,
  has_capsized: Bool = false,
  center: Point = Point.zero(),
  ledger: Ledger = Ledger {},
  water_tonnes: Int = 0,
  wagon_tonnes: Int = 0,
  trace: Trace = Trace(),
  twin_trace: Trace = Trace(),
}

// `twin` is a ship on the same sea whose water is frozen, to compare her with. `pixels` is the size
// of the picture, and `pointer` is where the pointer is in it. `riding` eases between 0.0 and 1.0.
pub type World {
  pub readonly ferry: Ferry,
  pub readonly swell: Swell,
  pub readonly hand: Hand = Hand {},
  pub readonly motes: Motes = Motes(),
  pub pixels: Vec2 = vec2(1.0, 1.0),
  twin: Motion,
  pointer: Vec2? = none,
  riding: F32 = 0.0,
  steps: Int = 0,
  trace: Trace = Trace(),
  twin_trace: Trace = Trace(),
}

pub fn World.new(lesson: Lesson) -> World {
  ferry = lesson.ferry()
  World { twin: ferry.motion, ferry, swell: Swell { weather: lesson.weather() } }
}

pub fn World.scene(self) -> Scene {
  Scene.new(@ferry.motion, @swell, F64(@steps) * step_seconds, @pixels, @riding)
}

fn World.aboard_at(self, point: Vec2) -> Point { @scene().aboard_at(point).to_f64() }

pub fn World.obey(edit self, order: Order, settings: Settings) {
  match order {
    :press(point) => {
      @pointer = point
      @hand.tool = settings.tool
      @hand.press(@aboard_at(point), edit @ferry)
    }
    :point(point) => {
      @pointer = point
      @hand.move(@aboard_at(point), edit @ferry)
    }
    :release => @hand.release(edit @ferry)
    :leave => (@pointer, @hand.grip) = (none, none)
    :begin(lesson) => self = World { ..World(lesson), pixels: @pixels, riding: @riding }
    :pump_dry => @ferry.pump_dry()
    :salvage => @salvage()
  }
}

// She keeps her walls and wagons, so that a design can be mended and tried again.
fn World.salvage(edit self) {
  @ferry.pump_dry()
  @ferry.refloat(@swell)
  (@twin, @trace, @twin_trace) = (@ferry.motion, Trace(), Trace())
}

pub fn World.step(edit self, settings: Settings) {
  @riding += ((if settings.rides_along { 1.0 } else { 0.0 }) - @riding) * 0.1
  @ferry.is_lashed = settings.is_lashed
  @ferry.has_sprinklers_on = settings.has_sprinklers_on

  // Until it grips, the hand stays under the pointer as the ship moves.
  if @hand.grip is none {
    @hand = Hand { tool: settings.tool, at: @pointer.map(point => @aboard_at(point)) }
  }

  if not settings.is_paused { @sail(settings.weather) }
}

fn World.sail(edit self, weather: Weather) {
  @steps += 1
  @swell.step(weather, step_seconds)
  @hand.step(edit @ferry)
  for drop in @ferry.step(@swell) { @motes.add_spill(drop, @ferry.motion) }
  if @steps % steps_per_puff == 0 and not @ferry.has_capsized() {
    @motes.add_smoke(@ferry.motion, F64(random(@steps)) * 2.0 - 1.0)
  }

  @motes.step(@swell, step_seconds)
  @compare_with_twin()
}

fn World.compare_with_twin(edit self) {
  // Nobody can salvage the twin, so it's set upright at once.
  frozen = @ferry.frozen_balance()
  if @twin.has_capsized() { @twin = Motion.afloat(frozen, @swell) }
  @twin.step(frozen, @swell, step_seconds)

  // The traces end where she went over.
  if @steps % steps_per_sample == 0 and not @ferry.has_capsized() {
    @trace.record(@ferry.motion)
    @twin_trace.record(@twin)
  }
}

pub fn World.readings(self) -> Readings {
  Readings {
    heel: @ferry.motion.heel(),
    has_capsized: @ferry.has_capsized(),
    center: @ferry.balance().center(),
    ledger: @ferry.hold.ledger,
    water_tonnes: @ferry.hold.drops.size,
    wagon_tonnes: @ferry.cargo.wagons.sum(wagon => wagon.kind.tonnes),
    trace: @trace,
    twin_trace: @twin_trace,
  }
}
