// Choosing a tool, the pause and Undo, by their buttons and their keys.
import test_tabs { BrowserTab, becomes_true, css, wait }
import ../helpers/pages {
  drag, figure, move_hand, open_page, open_paused, overall, press_each, water_aboard,
}

with test_tabs

test "the number keys choose tools, and pouring ends a pause" {
  tab = open_page()
  tab.press("6")
  expect tab.texts(css(".tools [aria-pressed=true]")) == ["Cut"]
  expect tab.is_visible("Drag across anything yellow to cut a gap in it.")
  tab.click("Pause")
  tab.press("1")
  expect tab.is_visible("Play")
  tab.click(css("canvas"))
  expect tab.is_visible("Pause")
}

// ## Undo

test "the button and either shortcut each take back one stroke, and leave the tool and the pause" {
  set_time_limit(16m)
  tab = open_paused(:empty_ship, plot: :stability)
  expect tab.is_disabled("Undo")
  drag(tab, :wall, (-15.0, 4.1), (15.0, 4.1))
  drag(tab, :tank, (-3.1, 1.6), (3.1, 3.1))
  drag(tab, :car, (5.1, 8.0), (5.1, 8.0))
  tab.click("Undo")
  press_each(tab, ["z", "ctrl+shift+z"])
  expect not tab.is_disabled("Undo")
  press_each(tab, [each("ctrl+z", "meta+z")])
  expect tab.is_disabled("Undo") and figure(tab, "Wagons") == "40 t"
  expect tab.texts(css(".tools [aria-pressed=true]")) == ["Cars"] and tab.is_visible("Play")

  // The keys still work, though the button that had the focus has been disabled.
  press_each(tab, ["p"])
  expect tab.is_visible("Pause")
}

test "GM follows an Undo within 2 s, wherever the focus is" {
  set_time_limit(16m)
  tab = open_paused(:full_tank, plot: :stability)
  for focused in ["canvas", ".chart", "[aria-label=Period]"] {
    drag(tab, :cut, (1.3, 1.1), (1.4, 1.6))
    expect overall(tab)[0] == "1.84 m"
    tab.press_in(css(focused), "ctrl+z")
    expect becomes_true(2s, () => overall(tab)[0] == "2.04 m")
  }
}

test "Ctrl+Z works under way, and doesn't pause her" {
  set_time_limit(16m)
  tab = open_paused(:roll_tank, plot: :stability)
  drag(tab, :wall, (0.1, 5.6), (0.1, 6.8))
  expect overall(tab)[0] == "1.64 m"
  tab.click("Play")
  wait(2s)
  tab.press("ctrl+z")
  expect becomes_true(2s, () => overall(tab)[0] == "0.86 m")
  expect tab.is_visible("Pause") and water_aboard(tab) == 1512
}

test "Ctrl+Z does nothing while Space holds any tool" {
  set_time_limit(16m)
  tab = open_paused(:empty_ship, plot: :stability)
  drag(tab, :wall, (-15.0, 4.1), (15.0, 4.1))
  for tool in Tool.all {
    move_hand(tab, ["up", key_for(tool)])
    tab.key_down("space")
    press_each(tab, ["ctrl+z", "escape"])
    tab.key_up("space")
    expect not tab.is_disabled("Undo")
  }

  press_each(tab, ["ctrl+z"])
  expect tab.is_disabled("Undo")
}

test "a click on Undo does nothing while Space holds a wall, which is then built" {
  set_time_limit(16m)
  tab = open_paused(:full_tank, plot: :stability)
  drag(tab, :cut, (1.3, 1.1), (1.4, 1.6))
  tab.click("Wall")
  move_hand(tab, ["up"])
  tab.key_down("space")
  tab.press("shift+up")
  tab.click("Undo")
  tab.key_up("space")
  wait(1s)
  expect overall(tab)[0] == "1.84 m"

  // The wall shows by keeping a car out, until it's taken back.
  for wagons in ["400 t", "440 t"] {
    drag(tab, :car, (0.1, 7.2), (0.1, 7.2))
    expect figure(tab, "Wagons") == wagons
    if wagons == "440 t" { drag(tab, :car, (0.1, 7.2), (0.1, 3.0)) }
    expect overall(tab)[0] == "1.84 m"
    tab.click("Undo")
    wait(1s)
  }

  expect overall(tab)[0] == "2.04 m" and tab.is_disabled("Undo")
}

type Way = ctrl_z | cmd_z | mouse | finger

// The pointer goes by place, since the button may be disabled.
fn ask_for_undo(tab: BrowserTab, way: Way) {
  match way {
    :ctrl_z => tab.press("ctrl+z")
    :cmd_z => tab.press("meta+z")
    :mouse => {
      button = tab.bounding_box(css(".undo"))
      tab.point_at(css("main"), button.x + 20.0, button.y + 20.0)
      tab.pointer_down()
      tab.pointer_up()
    }
    :finger => {
      button = tab.bounding_box(css(".undo"))
      tab.finger_down(css("main"), button.x + 20.0, button.y + 20.0)
      tab.finger_up()
    }
  }

  wait(100ms)
}

// Returns how many there were.
fn take_all_back(tab: BrowserTab, way: Way) -> Int {
  var strokes = 0
  wait(100ms)
  while not tab.is_disabled("Undo") {
    ask_for_undo(tab, way)
    strokes += 1
    expect strokes <= 2
  }

  strokes
}

test "no way of asking for an Undo loses a stroke while Space holds one, even if it's the first" {
  set_time_limit(16m)
  tab = open_paused(:empty_ship, has_touch: true)
  tab.click("Wall")
  for way in Way.all {
    for strokes in 1..=2 {
      for stroke in 1..=strokes {
        move_hand(tab, ["right"])
        tab.key_down("space")
        if stroke == strokes { ask_for_undo(tab, way) }
        tab.key_up("space")
        wait(100ms)
      }

      expect take_all_back(tab, way) == strokes
    }
  }
}

test "each lesson keeps its own strokes, until it's started over" {
  set_time_limit(16m)
  tab = open_paused(:partitions, plot: :stability)
  tab.press_in(css(".chart"), "shift+left")
  lever = css(".levers figcaption .free strong")
  drag(tab, :cut, (-7.1, 7.6), (7.1, 9.1))
  expect tab.texts(lever) == ["0.18 m"]

  tab.click("Empty ship")
  wait(100ms)
  expect tab.is_disabled("Undo")
  tab.press("ctrl+z")
  tab.click("Partitions")
  wait(500ms)
  expect tab.texts(lever) == ["0.18 m"]
  tab.click("Undo")
  wait(500ms)
  expect tab.texts(lever) == ["0.31 m"]

  drag(tab, :cut, (-7.1, 7.6), (7.1, 9.1))
  expect not tab.is_disabled("Undo")
  tab.click("Start over")
  wait(100ms)
  expect tab.is_disabled("Undo")
}
