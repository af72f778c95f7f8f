import test_tabs { BrowserTab, css, wait }
import ./stability { move_hand, open_stability }
import ./toolbar { point_aboard }

with test_tabs

// The wagons' weight, and G's shift.
fn cargo(tab: BrowserTab) -> List<Text> {
  wait(100ms)
  figures = tab.texts(css(".balance dd"))
  [figures[0], figures[3]]
}

const unladen: List<Text> = ["0 t", "0.00 m"]

test "once the mouse has moved the hand, Space waits for an arrow key to bring it back" {
  set_time_limit(16m)
  tab = open_stability(:empty_ship)
  tab.click("Tankers")
  move_hand(tab, ["shift+right"; 8])
  point_aboard(tab, :empty_ship, (-8.0, 8.0))
  tab.press("space")
  expect cargo(tab) == unladen
  move_hand(tab, ["right", "space"])
  expect cargo(tab) == ["320 t", "0.21 m stbd"]
}
