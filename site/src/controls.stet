// The page's state: what its controls are set to, and the orders that the world has yet to hear.
import ./hand { Tool }
import ./lessons { Lesson }
import ./world { Order, Settings }

pub var settings = Settings { weather: Lesson.wet_deck.weather() }
var orders: List<Order> = []

pub fn give(order: Order) {
  // Water can't come or go while time stands still.
  if order is :press(_) and @settings.tool is :pour | :pump { @settings.is_paused = false }
  @orders.push(order)
}

pub fn take_orders() -> List<Order> {
  if @orders.is_empty() { [] } else { replace(edit @orders, []) }
}

pub fn choose_tool(tool: Tool) { @settings.tool = tool }

pub fn toggle_pause() { @settings.is_paused = not @settings.is_paused }
