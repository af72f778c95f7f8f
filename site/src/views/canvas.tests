// Working the tools on the picture, by the mouse, the fingers and the keys.
import random
import test_tabs { BrowserTab, css, wait }
import ../hand { Tool }
import ../helpers/pages {
  begin_drag, drag, drag_by_keys, figure, ledger, lift, move_hand, open_paused, overall,
  point_aboard, press_each, slide_aboard, touch_aboard,
}
import ./toolbar { key_for }
import ./wording

with test_tabs

// ## The mouse

test "a wagon that's gripped off its middle centers itself on the hand, and can't be undone" {
  set_time_limit(16m)
  tab = open_paused(:empty_ship, plot: :stability)
  drag(tab, :tanker, (0.1, 8.0), (0.1, 8.0))
  expect overall(tab)[3] == "0.1° stbd"
  drag(tab, :tanker, (1.3, 9.0), (1.4, 9.0))
  expect figure(tab, "Wagons") == "320 t" and figure(tab, "G shift") == "0.03 m stbd"
  expect overall(tab)[3] == "1.0° stbd" and tab.is_disabled("Undo")
}

test "a click on the sky ends a pause with the pump, and not with a wall or a car" {
  set_time_limit(16m)
  tab = open_paused(:wet_deck)
  for tool in [Tool.wall, Tool.car, Tool.pump] {
    drag(tab, tool, (-15.0, 16.0), (-15.0, 16.0))
    expect tab.texts(css(".pause")) == [if tool == :pump { "Pause" } else { "Play" }]
  }

  expect figure(tab, "Pumped") == "−0 t"
}

// ## The fingers

test "a second finger can't load a wagon, or drag or drop the one that the first holds" {
  set_time_limit(16m)
  tab = open_paused(:full_tank, has_touch: true)
  tab.click("Cars")
  touch_aboard(tab, 1, (0.1, 8.0))
  touch_aboard(tab, 2, (5.9, 8.0))
  expect figure(tab, "Wagons") == "440 t"

  // If the car had followed it off the deck, letting go would unload it.
  slide_aboard(tab, 2, (5.9, 3.0))
  lift(tab, 1)
  lift(tab, 2)
  expect figure(tab, "Wagons") == "440 t"

  // Alone, that finger can load a car there. Nor does another's lifting end its drag.
  touch_aboard(tab, 2, (5.9, 8.0))
  touch_aboard(tab, 1, (-5.9, 8.0))
  lift(tab, 1)
  expect figure(tab, "Wagons") == "480 t"
  slide_aboard(tab, 2, (5.9, 3.0))
  lift(tab, 2)
  expect figure(tab, "Wagons") == "440 t"
}

test "the hose runs until its touch ends, even if that's cut short" {
  set_time_limit(16m)
  tab = open_paused(:full_tank, has_touch: true)
  touch_aboard(tab, 1, (4.0, 5.0))
  poured = figure(tab, "Poured")
  expect poured != "+400 t"
  wait(100ms)
  expect figure(tab, "Poured") != poured

  if each(true, false) { tab.cancel_touch() } else { tab.finger_up() }
  wait(100ms)
  stopped = ledger(tab)
  wait(500ms)
  expect ledger(tab) == stopped
}

test "a finger keeps the hand until it's lifted, even if the lesson is turned under it" {
  set_time_limit(16m)
  tab = open_paused(:partitions, has_touch: true)
  tab.click("Cars")
  touch_aboard(tab, 1, (0.1, 3.0))
  tab.press_in("Partitions", "left")
  for wagons in ["400 t", "440 t"] {
    touch_aboard(tab, 2, (0.1, 8.0))
    lift(tab, 2)
    expect figure(tab, "Wagons") == wagons
    if wagons == "400 t" { lift(tab, 1) }
  }
}

// ## The keys

test "a wagon can be loaded with the keyboard alone" {
  tab = open_paused(:full_tank)
  move_hand(tab, ["down"])
  drag_by_keys(tab, :car, [])
  expect figure(tab, "Wagons") == "440 t"
}

test "every tool works by the keyboard" {
  set_time_limit(16m)
  (tab, tool) = (open_paused(:full_tank), each(Tool.all))
  move_hand(tab, ["down"])
  match tool {
    :pour => {
      drag_by_keys(tab, :pour, [])
      expect figure(tab, "Poured") != "+400 t"
    }
    :pump => {
      drag_by_keys(tab, :pump, [])
      expect figure(tab, "Pumped") == "−0 t"
      drag_by_keys(tab, :pump, ["shift+down"; 6])
      expect figure(tab, "Pumped") != "−0 t"
    }

    // A wall shows by keeping a car out. This one is 3 m from where its stroke began.
    :wall | :baffle | :tank | :cut => {
      for _ in 0..3 { tab.press("shift+up") }
      drag_by_keys(tab, if tool == :cut { Tool.wall } else { tool }, ["shift+down"; 3])
      if tool == :cut { drag_by_keys(tab, :cut, ["shift+up"; 3]) }
      drag_by_keys(tab, :car, [])
      expect figure(tab, "Wagons") == (if tool == :cut { "440 t" } else { "400 t" })
    }
    :car | :lorry | :tanker => {
      drag_by_keys(tab, tool, [])
      expect figure(tab, "Wagons") != "400 t"
      drag_by_keys(tab, tool, ["shift+down"; 2])
      expect figure(tab, "Wagons") == "400 t"
    }
  }
}

test "the arrow keys move the hand by a quarter of a meter, or a whole one, as far as her side" {
  tab = open_paused(:empty_ship)
  move_hand(tab, ["down", "up"])

  // It starts 0.125 m to starboard, and 320 t in 12,720 moves G by a fortieth as much as itself.
  drag_by_keys(tab, :tanker, ["shift+right", "shift+right", "right"])
  expect figure(tab, "G shift") == "0.06 m stbd"

  // The hand stops 11.875 m to port, so 2 m back it can pick the tanker up again.
  drag_by_keys(tab, :tanker, ["shift+left"; 20])
  for _ in 0..8 { tab.press("right") }
  drag_by_keys(tab, :tanker, ["shift+right"])
  expect figure(tab, "Wagons") == "320 t" and figure(tab, "G shift") == "0.22 m port"
}

test "a hose that's held by the keyboard stops when it's let go, or on Escape or Tab" {
  set_time_limit(16m)
  tab = open_paused(:full_tank)
  move_hand(tab, ["down"])
  tab.key_down("space")
  wait(200ms)
  match each("space", "escape", "tab") {
    "space" => tab.key_up("space")
    "escape" => {
      tab.press("escape")
      tab.key_repeat("space")
    }
    else => tab.press("tab")
  }

  wait(100ms)
  stopped = ledger(tab)
  wait(500ms)
  expect stopped[0] != "+400 t" and ledger(tab) == stopped
}

test "a wall that Space holds is dropped if a button takes the focus from the picture" {
  set_time_limit(16m)
  tab = open_paused(:empty_ship)
  tab.click("Wall")
  move_hand(tab, ["up"])
  tab.key_down("space")
  tab.press("shift+up")
  button = each(none, some("Tank"), some("Play"))
  if button is some(label) { tab.click(label) }
  tab.key_up("space")
  wait(100ms)
  expect tab.is_disabled("Undo") == (button is not none)
}

// ## The keys and a pointer together

test "the keys can't drag or drop a wagon that a finger holds, nor a finger one that they hold" {
  set_time_limit(16m)
  tab = open_paused(:full_tank, has_touch: true)
  tab.click("Cars")
  tab.focus(css("canvas"))
  touch_aboard(tab, 1, (5.9, 8.0))
  for key in ["shift+down", "shift+down", "space", "shift+up", "shift+up"] { tab.press(key) }
  wait(100ms)
  expect figure(tab, "Wagons") == "440 t"
  slide_aboard(tab, 1, (5.9, 3.0))
  lift(tab, 1)
  expect figure(tab, "Wagons") == "400 t"

  tab.press("down")
  tab.key_down("space")
  touch_aboard(tab, 1, (5.9, 8.0))
  slide_aboard(tab, 1, (5.9, 3.0))
  lift(tab, 1)
  expect figure(tab, "Wagons") == "440 t"
  for _ in 0..2 { tab.press("shift+down") }
  tab.key_up("space")
  wait(100ms)
  expect figure(tab, "Wagons") == "400 t"
}

// The wagons' weight, and G's shift.
fn cargo(tab: BrowserTab) -> List<Text> {
  wait(100ms)
  [figure(tab, "Wagons"), figure(tab, "G shift")]
}

const unladen: List<Text> = ["0 t", "0.00 m"]

test "once the mouse has moved the hand, Space waits for an arrow key to bring it back" {
  set_time_limit(16m)
  tab = open_paused(:empty_ship, plot: :stability)
  tab.click("Tankers")
  move_hand(tab, ["shift+right"; 8])
  point_aboard(tab, (-8.0, 8.0))
  tab.press("space")
  expect cargo(tab) == unladen
  move_hand(tab, ["right", "space"])
  expect cargo(tab) == ["320 t", "0.21 m stbd"]
}

// All that can move the hand, or take it out of the picture.
type Act =
  | arrow
  | hover
  | click
  | arrow_while_pressing
  | mouse_off
  | escape
  | tab_away
  | turn
  | start_over

// The pointer presses in the hold, where nothing can be loaded.
fn perform(tab: BrowserTab, act: Act, arrow: Str) {
  if act is :hover | :click | :arrow_while_pressing | :mouse_off {
    point_aboard(tab, (-8.0, 3.0))
    point_aboard(tab, (-7.0, 3.0))
  }

  match act {
    :arrow => tab.press(arrow)
    :hover => {}
    :click | :arrow_while_pressing => {
      tab.pointer_down()
      if act == :arrow_while_pressing { tab.press(arrow) }
      tab.pointer_up()
    }
    :mouse_off => tab.hover(css("aside h1"))
    :escape => tab.press("escape")
    :tab_away => tab.press("tab")
    :turn => for title in ["Fire drill", "Empty ship"] { tab.click(title) }
    :start_over => tab.click("Start over")
  }

  tab.focus(css("canvas"))
}

test "whatever came before, Space only presses where the keys are showing the hand" {
  set_time_limit(16m)
  tab = open_paused(:empty_ship)
  tab.click("Tankers")
  tab.focus(css("canvas"))
  var chance = random.new(1), meters = 0.125
  drawn = List.filled_by(40, _ => Act.all[chance.below(Act.all.size)])
  for act in Act.all.flat_map(other => [Act.arrow, other]) + drawn + [Act.arrow] {
    way = if meters.abs() > 8.0 { -meters.sign() } else { F64(chance.below(2) * 2 - 1) }
    perform(tab, act, if way > 0.0 { "shift+right" } else { "shift+left" })
    tab.key_down("space")
    if act == :arrow {
      meters += way
      expect cargo(tab) == ["320 t", wording.to_a_side(meters * 320.0 / 12_720.0, 2, " m")]

      // The tanker is dragged off the deck again.
      move_hand(tab, ["shift+down"; 2])
      tab.key_up("space")
      move_hand(tab, ["shift+up"; 2])
    } else {
      tab.key_up("space")
    }

    expect cargo(tab) == unladen
  }
}

test "Escape drops a cut that the pointer holds, and it doesn't count as a stroke" {
  set_time_limit(16m)
  tab = open_paused(:wet_deck, plot: :stability)
  for tool in [Tool.wall, Tool.baffle] { drag(tab, tool, (-15.0, 2.1), (15.0, 2.1)) }
  begin_drag(tab, :cut, (-9.0, 4.1), (9.0, 5.1))
  press_each(tab, ["ctrl+z", "escape"])
  tab.pointer_up()
  wait(100ms)
  expect not tab.is_disabled("Undo")
  tab.click("Undo")
  wait(100ms)
  expect tab.is_disabled("Undo") and tab.is_visible("Play")
}

test "Escape drops a cut that a finger holds, if the picture has the focus" {
  set_time_limit(16m)
  escapes = each(true, false)
  tab = open_paused(:full_tank, plot: :stability, has_touch: true)
  tab.click("Cut")
  tab.focus(css("canvas"))
  touch_aboard(tab, 1, (1.1, 1.1))
  slide_aboard(tab, 1, (2.6, 2.0))
  if escapes { tab.press("escape") }
  lift(tab, 1)
  wait(500ms)
  expect overall(tab)[0] == (if escapes { "2.04 m" } else { "1.84 m" })
  expect tab.is_disabled("Undo") == escapes
}

test "Escape doesn't take a wagon from the pointer, even if a stroke's tool has been chosen since" {
  set_time_limit(16m)
  tab = open_paused(:empty_ship, plot: :stability)
  begin_drag(tab, :car, (5.1, 8.0), (5.1, 3.0))
  press_each(tab, [key_for(:wall), "escape"])
  expect figure(tab, "Wagons") == "40 t"
  tab.pointer_up()
  wait(100ms)
  expect figure(tab, "Wagons") == "0 t"
}
