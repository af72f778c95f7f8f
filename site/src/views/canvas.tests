import random
import test_tabs { BrowserTab, css, wait }
import ../helpers/pages { figure, move_hand, open_paused, point_aboard }
import ./wording

with test_tabs

// The wagons' weight, and G's shift.
fn cargo(tab: BrowserTab) -> List<Text> {
  wait(100ms)
  [figure(tab, "Wagons"), figure(tab, "G shift")]
}

const unladen: List<Text> = ["0 t", "0.00 m"]

test "once the mouse has moved the hand, Space waits for an arrow key to bring it back" {
  set_time_limit(16m)
  tab = open_paused(:empty_ship, plot: :stability)
  tab.click("Tankers")
  move_hand(tab, ["shift+right"; 8])
  point_aboard(tab, (-8.0, 8.0))
  tab.press("space")
  expect cargo(tab) == unladen
  move_hand(tab, ["right", "space"])
  expect cargo(tab) == ["320 t", "0.21 m stbd"]
}

// All that can move the hand, or take it out of the picture.
type Act =
  | arrow
  | hover
  | click
  | arrow_while_pressing
  | mouse_off
  | escape
  | tab_away
  | turn
  | start_over

// The pointer presses in the hold, where nothing can be loaded.
fn perform(tab: BrowserTab, act: Act, arrow: Str) {
  if act is :hover | :click | :arrow_while_pressing | :mouse_off {
    point_aboard(tab, (-8.0, 3.0))
    point_aboard(tab, (-7.0, 3.0))
  }

  match act {
    :arrow => tab.press(arrow)
    :hover => {}
    :click | :arrow_while_pressing => {
      tab.pointer_down()
      if act == :arrow_while_pressing { tab.press(arrow) }
      tab.pointer_up()
    }
    :mouse_off => tab.hover(css("aside h1"))
    :escape => tab.press("escape")
    :tab_away => tab.press("tab")
    :turn => for title in ["Fire drill", "Empty ship"] { tab.click(title) }
    :start_over => tab.click("Start over")
  }

  tab.focus(css("canvas"))
}

test "whatever came before, Space only presses where the keys are showing the hand" {
  set_time_limit(16m)
  tab = open_paused(:empty_ship)
  tab.click("Tankers")
  tab.focus(css("canvas"))
  var chance = random.new(1), meters = 0.125
  drawn = List.filled_by(40, _ => Act.all[chance.below(Act.all.size)])
  for act in Act.all.flat_map(other => [Act.arrow, other]) + drawn + [Act.arrow] {
    way = if meters.abs() > 8.0 { -meters.sign() } else { F64(chance.below(2) * 2 - 1) }
    perform(tab, act, if way > 0.0 { "shift+right" } else { "shift+left" })
    tab.key_down("space")
    if act == :arrow {
      meters += way
      expect cargo(tab) == ["320 t", wording.to_a_side(meters * 320.0 / 12_720.0, 2, " m")]

      // The tanker is dragged off the deck again.
      move_hand(tab, ["shift+down"; 2])
      tab.key_up("space")
      move_hand(tab, ["shift+up"; 2])
    } else {
      tab.key_up("space")
    }

    expect cargo(tab) == unladen
  }
}
