// The page's state: what its controls are set to, the orders that the world has yet to hear, and
// what it last reported.
import ./hand { Tool }
import ./lessons { Lesson }
import ./stability/curve { Curve }
import ./steering { Gesture, Steering }
import ./swell { Weather }
import ./world { Order, Readings, Settings }

pub table Plot | label: Str {
  roll         | "Roll"
  stability    | "Stability"
}

// What's known of the stability of the ship that's showing.
pub type Survey = pending | found(Curve) | capsized | failed

pub fn Survey.curve(self) -> Curve? {
  if self is :found(levers) { levers } else { none }
}

pub var lesson = Lesson.wet_deck
pub var settings = first_settings(:wet_deck)
pub var readings = Readings {}

// These aren't among the settings, so that no world can tell what's being looked at.
pub var plot = Plot.roll
pub var survey = Survey.pending

// Each order is for the lesson that was showing when it was given.
var orders: List<(Lesson, Order)> = []

pub var steering = Steering()

// The settings as they were when each lesson was last left.
var left_with = Map<Lesson, Settings>()

// For what's done on the picture.
pub fn steer(gesture: Gesture) {
  if @steering.hear(gesture, @settings.tool) is some(order) { send(order) }
}

// For what's asked by a button or a shortcut.
pub fn give(order: Order) {
  @steering.follow(order)
  send(order)
}

fn send(order: Order) {
  // Water can't come or go while time stands still.
  if order is :press(_) and @settings.tool is :pour | :pump { @settings.is_paused = false }
  @orders.push((@lesson, order))
}

pub fn take_orders() -> List<(Lesson, Order)> {
  if @orders.is_empty() { [] } else { replace(edit @orders, []) }
}

pub fn show(take latest: Readings) {
  if latest.has_capsized { @survey = :capsized } else if @survey is :capsized { @survey = :pending }
  @readings = latest
}

// A survey takes a while, in which the student may have turned to another lesson.
pub fn show_survey(surveyed: Lesson, take latest: Survey) {
  if surveyed == @lesson and @survey is not :capsized { @survey = latest }
}

// She isn't surveyed while the roll is showing, so the last curve may be long out of date.
pub fn choose_plot(chosen: Plot) {
  if chosen != @plot and @survey is not :capsized { @survey = :pending }
  @plot = chosen
}

// Each lesson has its own ship and conditions, which wait as they were left.
pub fn turn_to(chosen: Lesson) {
  give(:leave)
  @left_with[@lesson] = @settings
  (@lesson, @survey) = (chosen, :pending)
  use_conditions(@left_with.get(chosen) else first_settings(chosen))
}

pub fn start_over() {
  use_conditions(first_settings(@lesson))
  give(:begin(@lesson))
}

fn first_settings(chosen: Lesson) -> Settings {
  Settings {
    weather: chosen.weather(),
    is_lashed: chosen.is_lashed(),
    has_sprinklers_on: chosen.has_sprinklers_on(),
  }
}

// The tool, the pause and the camera are the student's, and go along to every lesson.
fn use_conditions(wanted: Settings) {
  @settings.weather = wanted.weather
  @settings.is_lashed = wanted.is_lashed
  @settings.has_sprinklers_on = wanted.has_sprinklers_on
}

pub fn choose_tool(tool: Tool) { @settings.tool = tool }

pub fn toggle_pause() { @settings.is_paused = not @settings.is_paused }

pub fn set_weather(weather: Weather) { @settings.weather = weather }

pub fn set_lashed(is_lashed: Bool) { @settings.is_lashed = is_lashed }

pub fn set_sprinklers(are_on: Bool) { @settings.has_sprinklers_on = are_on }

pub fn set_riding(rides_along: Bool) { @settings.rides_along = rides_along }
