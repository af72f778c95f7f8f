// That everything fits in a window of any size, and that nothing covers her.
import test_tabs { BrowserTab, becomes_true, css, wait }
import ../hand { Tool }
import ../helpers/pages { move_hand, open_page, open_paused, overall, pixels_down_to, water_aboard }
import ../lessons { Lesson }

with test_tabs

// ## Over the picture

test "a phone has room for every tool" {
  tab = open_page(window: (360, 740))
  last = tab.bounding_box("Pause")
  expect last.x + last.width <= 360.0 and not tab.overflows_horizontally(css("aside"))
}

test "on a phone that's held sideways, the tools don't cover her hold" {
  tab = open_page(window: (740, 360))
  expect tab.bounding_box(css(".tools")).y > pixels_down_to(tab, 1.0)
}

// She can be worked on from the floor of her hold, 1 m up, to her roof at 13 m.
test "in a window of any shape, no button covers her inside, and no tool is cut off" {
  set_time_limit(16m)
  tab = open_page()
  for width in [320, 360, 568, 667, 760, 761, 844, 932, 980, 1400] {
    for height in [320, 360, 430, 568, 740, 1100] {
      // The smallest phone is 568 pixels wide when it's held sideways.
      if height <= width < 568 { continue }
      tab.resize(width, height)
      (picture, bar) = (tab.bounding_box(css("canvas")), tab.bounding_box(css(".lessons")))
      expect tab.bounding_box(css(".tools")).y > pixels_down_to(tab, 1.0)
      expect bar.y + bar.height < pixels_down_to(tab, 13.0)
      for tool in tab.bounding_boxes(css(".tools button")) {
        expect tool.x >= 0.0 and tool.x + tool.width <= picture.width
      }
    }
  }
}

test "every button fits in one row on the picture, and its label fits in it" {
  set_time_limit(16m)
  tab = open_paused(:wet_deck, plot: :stability)
  tab.click("Play")
  for (width, height) in [(980, 620), (961, 620), (360, 740), (337, 740)] {
    tab.resize(width, height)
    (picture, buttons) = (tab.bounding_box(css("canvas")), tab.bounding_boxes(css(".tools button")))
    expect buttons.size == 11 and buttons.all(button => button.y == buttons[0].y)
    expect buttons[0].x >= 8.0 and buttons[10].x + buttons[10].width <= picture.width - 8.0
    for label in Tool.all.map(tool => tool.label) + ["Undo", "Pause"] {
      expect not tab.overflows_horizontally(label)
    }
  }
}

// ## The panel

test "no lesson's text runs into the plot, even in a short window" {
  set_time_limit(16m)
  tab = open_page()
  for lesson in Lesson.all {
    tab.click(lesson.title)
    text = tab.bounding_box(css(".lesson p"))
    expect text.y + text.height <= tab.bounding_box(css(".plot")).y
  }
}

// Letters of the ledger's size take up four fifths of one of its lines.
fn expect_readable(tab: BrowserTab, labels: Str) {
  line = tab.bounding_box(css(".ledger dt", text: "Poured"))
  for label in tab.bounding_boxes(css(labels)) { expect label.height >= line.height * 0.8 }
}

test "both plots' labels are as large as the ledger's text, in any window" {
  set_time_limit(16m)
  tab = open_paused(:wet_deck)
  for (width, height) in [(980, 620), (568, 320), (320, 568), (1400, 1100)] {
    tab.resize(width, height)
    tab.click("Roll")
    expect_readable(tab, ".plot text")
    tab.click("Stability")
    wait(500ms)
    expect_readable(tab, ".chart text, .stability [data-tip]")
    expect not tab.overflows_horizontally(css("aside, .sides"))
  }
}

test "at 980 by 620, the curve and its figures are seen without scrolling in every lesson" {
  set_time_limit(16m)
  tab = open_paused(:wet_deck, plot: :stability)
  for lesson in Lesson.all {
    tab.click(lesson.title)
    wait(500ms)
    (text, shown) = (tab.bounding_box(css(".lesson p")), tab.bounding_box(css(".stability")))
    expect tab.bounding_box(css("aside h1")).y > 0.0 and tab.count(css(".marker")) == 1

    // A scroll bar can push the text onto one more line.
    expect text.y + text.height < shown.y and shown.y + shown.height <= 620.0 - 21.0
  }
}

// The full tank's text is the longest.
test "at 980 by 620, two flooding rests are seen without scrolling" {
  set_time_limit(16m)
  tab = open_paused(:full_tank)
  tab.type("Swell height", "0")
  move_hand(tab, ["shift+up"])
  tab.key_down("space")
  expect becomes_true(20s, () => 1300 <= water_aboard(tab) < 1400)
  tab.key_up("space")
  for label in ["Pause", "Cut", "Stability"] { tab.click(label) }
  move_hand(tab, ["shift+down"].list() + ["shift+left"; 12])
  tab.key_down("space")
  move_hand(tab, ["down"].list() + ["shift+right"; 24])
  tab.key_up("space")
  wait(1s)
  expect overall(tab)[3].split(',').list().count(rest => rest.ends_with("(flooding)")) == 2

  (shown, chart) = (tab.bounding_box(css(".stability")), tab.bounding_box(css(".chart")))
  last = tab.bounding_box(css(".sides tbody tr:last-child"))
  expect last.y + last.height <= shown.y + shown.height <= 620.0 - 21.0
  expect tab.bounding_box(css(".chart > svg")) == chart and chart.height > 140.0
  expect not tab.overflows_horizontally(css("aside"))
}

test "on a phone, a dangerous GM doesn't make the whole page scroll" {
  set_time_limit(16m)
  tab = open_paused(:wet_deck, plot: :stability, window: (360, 740))
  expect tab.count(css(".peril")) == 1
  tab.scroll_by(css(".tools"), 0.0, 300.0)
  wait(500ms)
  expect tab.bounding_box(css("main")).y == 0.0
}
