// One voyage: the ferry, the sea that she's on, and the student's hand.
import shading { Vec2, random, vec2 }
import ./draw/scene { Scene }
import ./balance { Balance }
import ./cargo { only_rolled }
import ./ferry {
  Ferry, is_compartment, is_sunken_opening, moved_on, pumped_dry, step_seconds, stood_still,
}
import ./grid { Tile }
import ./hand { Hand, Tool, only_loaded }
import ./hold { Drop, Ledger, nothing_crossed, only_moved_aside }
import ./hull { Point }
import ./lessons { Lesson }
import ./motes { Motes }
import ./motion { Motion }
import ./swell { Swell, Weather }
import ./trace { Trace, steps_per_sample }
import ./undo { Stroke }

const steps_per_puff = 7

// What the page's controls are set to. With `rides_along`, the camera rolls with the ship.
pub data Settings {
  weather: Weather,
  is_lashed: Bool = true,
  has_sprinklers_on: Bool = false,
  tool: Tool = :pour,
  is_paused: Bool = false,
  rides_along: Bool = false,
}

// Where the student is pointing. A pointer's place runs from (0, 0) to (1, 1) across the picture.
// The keyboard's is a tile, which rolls with the ship.
pub type Aim = seen(Vec2) | aboard(Tile)

// Something that the student did.
pub type Order =
  | press(Aim)
  | point(Aim)
  | release
  | leave
  | undo
  | begin(Lesson)
  | pump_dry
  | salvage

// Where the student is pointing after it. The hand is only shown while there's such a place.
pub fn Order.aim_after(self, before: Aim?) -> Aim? {
  match self {
    :press(aim) | :point(aim) => aim
    :leave | :begin(_) => none
    :release | :undo | :pump_dry | :salvage => before
  }
}

// What the instruments show. `center` is G, in meters from the keel.
pub data Readings {
  heel: F64 = 0.0,
  has_capsized: Bool = false,
  center: Point = Point.zero(),
  ledger: Ledger = Ledger {},
  water_tonnes: Int = 0,
  wagon_tonnes: Int = 0,
  has_strokes: Bool = false,
  trace: Trace = Trace(),
  twin_trace: Trace = Trace(),
}

// The student is warned a little before the model stops taking water.
const warning_tonnes = hold.most_drops - 100

pub fn Readings.needs_limit_notice(self) -> Bool {
  claim result == (@water_tonnes >= 5900 and not @has_capsized)

  @water_tonnes >= warning_tonnes and not @has_capsized
}

// `twin` is a ship on the same sea whose water is frozen, to compare her with. `pixels` is the size
// of the picture, and `aim` is where the student last pointed. `riding` eases between 0.0 and 1.0.
// `strokes` are those that can be taken back, with the latest last.
pub type World {
  pub readonly ferry: Ferry,
  pub readonly swell: Swell,
  pub readonly hand: Hand = Hand {},
  pub readonly motes: Motes = Motes(),
  pub pixels: Vec2 = vec2(1.0, 1.0),
  twin: Motion,
  aim: Aim? = none,
  strokes: List<Stroke> = [],
  riding: F32 = 0.0,
  steps: Int = 0,
  trace: Trace = Trace(),
  twin_trace: Trace = Trace(),
}
  claim @hand.suits(@ferry.cargo)

pub fn World.new(lesson: Lesson) -> World {
  ferry = lesson.ferry()
  World { twin: ferry.motion, ferry, swell: Swell { weather: lesson.weather() } }
}

pub fn World.scene(self) -> Scene {
  Scene.new(@ferry.motion, @swell, F64(@steps) * step_seconds, @pixels, @riding)
}

fn World.aboard_at(self, aim: Aim) -> Point {
  match aim {
    :seen(point) => @scene().aboard_at(point).to_f64()
    :aboard(tile) => hull.point_of(tile.middle())
  }
}

pub fn World.obey(edit self, order: Order, settings: Settings) {
  spec before = old @ferry

  // Only Pump dry and salvage take any water, and no order adds any to a voyage that has begun.
  claim match order {
    :press(_) | :point(_) | :leave => identical(@ferry.hold, before.hold)
    :release => nothing_crossed(before.hold, @ferry.hold)
      and only_moved_aside(before.hold, @ferry.hold)
      and (old @hand).drew(before.hold.layout, @ferry.hold.layout)
    :undo =>
      nothing_crossed(before.hold, @ferry.hold) and only_moved_aside(before.hold, @ferry.hold)
    :pump_dry | :salvage =>
      pumped_dry(before.hold, @ferry.hold) and @ferry.hold.layout == before.hold.layout
    :begin(lesson) => identical(@ferry, lesson.ferry())
  }

  claim match order {
    :press(_) => only_loaded(before.cargo, @ferry.cargo, settings.tool)
    :point(_) => only_rolled(before.cargo, @ferry.cargo, @ferry.hold.layout)
    :release => (old @hand).unloaded(before.cargo, @ferry.cargo)
    :leave | :undo | :pump_dry | :salvage => identical(@ferry.cargo, before.cargo)
    :begin(_) => true
  }

  claim order is :salvage | :begin(_) or identical(@ferry.motion, before.motion)

  // The page goes by this to tell where the hand is.
  claim identical(@aim, order.aim_after(old @aim))

  // A tool is only in use from a press until it's let go.
  claim match order {
    :press(_) => @hand.tool == settings.tool
    :point(_) | :undo | :pump_dry | :salvage =>
      @hand.tool == old @hand.tool and identical(@hand.grip, old @hand.grip)
    :release | :leave | :begin(_) => @hand.grip is none
  }

  // A stroke is kept just if it changed a tile, until it's taken back or the lesson is started
  // over.
  spec kept = old @strokes
  claim match order {
    :release => if every tile: Tile { @ferry.hold.layout.at(tile) == before.hold.layout.at(tile) } {
      identical(@strokes, kept)
    } else {
      @strokes.last() is some(stroke)
        and identical(@strokes, kept + [stroke])
        and stroke.leads(before.hold.layout, @ferry.hold.layout)
    }
    :undo => if old @hand.grip is none and kept.last() is some(stroke) {
      identical(@strokes, kept[..kept.size - 1])
        and stroke.is_taken_back(before, @ferry.hold.layout)
    } else {
      identical(self, old self)
    }
    :begin(_) => @strokes.is_empty()
    :press(_) | :point(_) | :leave | :pump_dry | :salvage => identical(@strokes, kept)
  }

  match order {
    :press(aim) => {
      @aim = aim
      @hand = Hand { tool: settings.tool }
      @hand.press(@aboard_at(aim), edit @ferry)
    }
    :point(aim) => {
      @aim = aim
      @hand.move(@aboard_at(aim), edit @ferry)
    }
    :release => @let_go()
    :leave => (@aim, @hand.grip) = (none, none)
    :undo => if @hand.grip is none and @strokes.pop() is some(stroke) {
      stroke.take_back(edit @ferry)
    }
    :begin(lesson) => self = World { ..World(lesson), pixels: @pixels, riding: @riding }
    :pump_dry => @ferry.pump_dry()
    :salvage => @salvage()
  }
}

fn World.let_go(edit self) {
  (held, before) = (@hand, @ferry.hold.layout)
  @hand.release(edit @ferry)
  if Stroke.made_by(held, before, @ferry.hold.layout) is some(stroke) { @strokes.push(stroke) }
}

// A claim can't call `obey` itself, since that edits.
fn World.after(self, order: Order, settings: Settings) -> World {
  var next = copy self
  next.obey(order, settings)
  next
}

// No slip is beyond mending: an Undo straight after any stroke gives back every tile as it was.
pub proof fn a_slip_can_be_taken_back(world: World, settings: Settings) {
  spec walls = world.ferry.hold.layout
  claim if world.after(:release, settings) returns drawn {
    if drawn.after(:undo, settings) returns undone {
      (every tile: Tile { drawn.ferry.hold.layout.at(tile) == walls.at(tile) })
        or every tile: Tile { undone.ferry.hold.layout.at(tile) == walls.at(tile) }
    }
  }
}

// She keeps her walls and wagons, so that a design can be mended and tried again.
fn World.salvage(edit self) {
  @ferry.pump_dry()
  @ferry.refloat(@swell)
  (@twin, @trace, @twin_trace) = (@ferry.motion, Trace(), Trace())
}

pub fn World.step(edit self, settings: Settings) {
  spec before = old @ferry
  spec was = old @ferry.hold.ledger
  claim identical(@hand.grip, old @hand.grip)
    and (@hand.grip is none or identical(@hand, old @hand))
  claim identical(@aim, old @aim)
  claim @ferry.has_sprinklers_on == settings.has_sprinklers_on
  claim if settings.is_paused {
    identical(@ferry.hold, before.hold)
      and identical(@ferry.cargo, before.cargo)
      and identical(@ferry.motion, before.motion)
  }

  // Otherwise she moves by her balance. A hose or a pump acts first, so that's left to Ferry.step.
  claim if not (settings.is_paused or @hand.is_using(:pour) or @hand.is_using(:pump)) {
    identical(@ferry.motion, moved_on(before.motion, before.balance(), @swell))
  }

  // Sailing leaves the walls alone, and no wagon is lost or jumps anything.
  claim @ferry.hold.layout == before.hold.layout and identical(@strokes, old @strokes)
  claim only_rolled(before.cargo, @ferry.cargo, @ferry.hold.layout)
  claim if settings.is_lashed { stood_still(before.cargo, @ferry.cargo) }

  // Water only comes and goes for a reason.
  claim 0 <= @ferry.hold.ledger.pumped - was.pumped <= 3 * Int(@hand.is_using(:pump))
  claim if @hand.is_outside() { @ferry.hold.ledger.pumped == was.pumped }
  claim 0
    <= @ferry.hold.ledger.poured - was.poured
    <= 2 * Int(@hand.is_using(:pour)) + Int(settings.has_sprinklers_on)
  claim @ferry.hold.ledger.spilled_out >= was.spilled_out
  claim @ferry.hold.ledger.spilled_in >= was.spilled_in
  claim if @ferry.hold.ledger.spilled_in > was.spilled_in {
    any tile: Tile {
      is_sunken_opening(@ferry.hold.layout, @ferry.motion, @swell, tile)
    }
  }

  // A compartment only gains by an inlet of its own, and only loses by a pump that works from it.
  claim every room: Set<Tile> {
    if is_compartment(@ferry.hold.layout, room) {
      gain = @ferry.hold.tonnes_in(room) - before.hold.tonnes_in(room)
      (gain <= 0 or @hand.pours_into(room) or @ferry.has_inlet(room, @swell))
        and (gain >= 0 or @hand.pumps_from(room, @ferry.hold.layout))
    }
  }

  @riding += ((if settings.rides_along { 1.0 } else { 0.0 }) - @riding) * 0.1
  @ferry.is_lashed = settings.is_lashed
  @ferry.has_sprinklers_on = settings.has_sprinklers_on

  // Until it grips, the hand stays under the pointer as the ship moves.
  if @hand.grip is none {
    @hand = Hand { tool: settings.tool, at: @aim.map(aim => @aboard_at(aim)) }
  }

  if not settings.is_paused { @sail(settings.weather) }
}

fn World.sail(edit self, weather: Weather) {
  claim if not (@hand.is_using(:pour) or @hand.is_using(:pump)) {
    identical(@ferry.motion, moved_on(old @ferry.motion, (old @ferry).balance(), @swell))
  }

  @steps += 1
  @swell.step(weather, step_seconds)
  @hand.step(edit @ferry)
  spilled = @ferry.step(@swell)
  @step_motes(spilled)
  @compare_with_twin()
}

// What's only watched has no effect on the voyage.
fn World.step_motes(edit self, spilled: [Drop]) {
  claim identical(self, World { ..old self, motes: @motes })

  for drop in spilled { @motes.add_spill(drop, @ferry.motion) }
  if @steps % steps_per_puff == 0 and not @ferry.has_capsized() {
    @motes.add_smoke(@ferry.motion, F64(random(@steps)) * 2.0 - 1.0)
  }

  @motes.step(@swell, step_seconds)
}

fn World.compare_with_twin(edit self) {
  claim identical(self, World { ..old self, twin: @twin, trace: @trace, twin_trace: @twin_trace })

  // Nobody can salvage the twin, so it's set upright at once.
  frozen = @ferry.frozen_balance()
  if @twin.has_capsized() { @twin = Motion.afloat(frozen, @swell) }
  @twin.step(frozen, @swell, step_seconds)

  // The traces end where she went over. A capsize is recorded even if it falls between samples.
  if @ferry.has_capsized() and @trace.has_gone_over() { return }
  is_due = @steps % steps_per_sample == 0
  if is_due or @ferry.has_capsized() { @trace.record(@ferry.motion) }
  if is_due or @twin.has_capsized() { @twin_trace.record(@twin) }
}

pub fn World.readings(self) -> Readings {
  claim result.ledger == @ferry.hold.ledger
  claim result.has_strokes == (@strokes.size > 0)
  claim result.water_tonnes
    == result.ledger.poured
      + result.ledger.spilled_in
      - result.ledger.pumped
      - result.ledger.spilled_out
  claim hull.light_tonnes + result.water_tonnes + result.wagon_tonnes == @ferry.balance().tonnes
  claim identical(result.center, Balance.of(@ferry.hold.drops, @ferry.cargo.wagons).center())

  // She never sails on unremarked while the limit is keeping water out.
  claim @ferry.hold.drops.size < hold.most_drops
    or @ferry.has_capsized()
    or result.needs_limit_notice()

  Readings {
    heel: @ferry.motion.heel(),
    has_capsized: @ferry.has_capsized(),
    center: @ferry.balance().center(),
    ledger: @ferry.hold.ledger,
    water_tonnes: @ferry.hold.drops.size,
    wagon_tonnes: @ferry.cargo.wagons.sum(wagon => wagon.kind.tonnes),
    has_strokes: not @strokes.is_empty(),
    trace: @trace,
    twin_trace: @twin_trace,
  }
}
