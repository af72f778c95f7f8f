// The looping trace, and the two figures under it.
import test_tabs { BrowserTab, becomes_true, css, wait }
import ../helpers/pages { degrees_in, open_page, open_paused, widest_heels }

with test_tabs

test "the plot has the ship's loop and her twin's, and says how far each has leaned" {
  set_time_limit(16m)
  tab = open_page()
  tab.set_frame_rate(30)
  wait(12s)
  [ship, twin] = widest_heels(tab).filter_map(degrees_in) else panic("there should be two figures")
  expect 14.0 < ship < 24.0 and 3.0 < twin < 10.0
  expect farthest_right(tab, ".ship") > 60.0 and 10.0 < farthest_right(tab, ".twin") < 60.0
}

fn farthest_right(tab: BrowserTab, loop_class: Str) -> F64 {
  points = tab.attribute(css("{loop_class} polyline.old"), "points") else ""
  points.words().list().filter_map(point => point.cut(',').0.to_float()).max() else 0.0
}

test "in a quick swell both loops are drawn whole, and the label gives their scale" {
  set_time_limit(16m)
  tab = open_page()
  tab.set_frame_rate(30)
  tab.click("Empty ship")
  tab.type("Swell height", "1.25")
  tab.type("Period", "6")
  wait(120s)
  expect widest_heels(tab) == ["7.4°", "7.4°"] and tab.texts(css(".range")) == ["15°"]
  for loop_class in [".ship", ".twin"] {
    points = tab.attribute(css("{loop_class} polyline.old"), "points") else ""
    numbers = points.replace(",", " ").words().list().filter_map(number => number.to_float())
    expect numbers.size == 560 and numbers.all(number => number.abs() <= 100.0)
    expect (numbers.chunks(2).map(point => point[0].abs()).max() else 0.0).is_near(7.4 / 0.15, 0.5)
  }
}

test "the plot says that she went over, even if she's thrown over quickly" {
  set_time_limit(16m)
  tab = open_paused(:full_tank)
  tab.set_frame_rate(30)
  tab.click("Lashings")
  tab.type("Swell height", "5")
  tab.type("Period", "6")
  tab.click("Play")
  expect becomes_true(50s, () => tab.is_visible("She has capsized."))
  expect widest_heels(tab)[0] == "over"
}
