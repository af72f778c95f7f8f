// The page's state: what its controls are set to, the orders that the world has yet to hear, and
// what it last reported.
import ./hand { Tool }
import ./lessons { Lesson }
import ./swell { Weather }
import ./world { Order, Readings, Settings }

pub var lesson = Lesson.wet_deck
pub var settings = Settings { weather: Lesson.wet_deck.weather() }
pub var readings = Readings {}
var orders: List<Order> = []

pub fn give(order: Order) {
  // Water can't come or go while time stands still.
  if order is :press(_) and @settings.tool is :pour | :pump { @settings.is_paused = false }
  @orders.push(order)
}

pub fn take_orders() -> List<Order> {
  if @orders.is_empty() { [] } else { replace(edit @orders, []) }
}

pub fn show(take latest: Readings) { @readings = latest }

pub fn begin(chosen: Lesson) {
  @lesson = chosen
  @settings.weather = chosen.weather()
  @settings.is_lashed = chosen.is_lashed()
  @settings.has_sprinklers_on = chosen.has_sprinklers_on()
  give(:begin(chosen))
}

pub fn choose_tool(tool: Tool) { @settings.tool = tool }

pub fn toggle_pause() { @settings.is_paused = not @settings.is_paused }

pub fn set_weather(weather: Weather) { @settings.weather = weather }

pub fn set_lashed(is_lashed: Bool) { @settings.is_lashed = is_lashed }

pub fn set_sprinklers(are_on: Bool) { @settings.has_sprinklers_on = are_on }

pub fn set_riding(rides_along: Bool) { @settings.rides_along = rides_along }
