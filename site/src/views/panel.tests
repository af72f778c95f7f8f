import test_tabs { BrowserTab, becomes_true, css, wait }
import ../helpers/pages { move_hand, open_paused, overall, water_aboard }
import ../lessons { Lesson }

with test_tabs

// Letters of the ledger's size take up four fifths of one of its lines.
fn expect_readable(tab: BrowserTab, labels: Str) {
  line = tab.bounding_box(css(".ledger dt", text: "Poured"))
  for label in tab.bounding_boxes(css(labels)) { expect label.height >= line.height * 0.8 }
}

test "both plots' labels are as large as the ledger's text, in any window" {
  set_time_limit(16m)
  tab = open_paused(:wet_deck)
  for (width, height) in [(980, 620), (568, 320), (320, 568), (1400, 1100)] {
    tab.resize(width, height)
    tab.click("Roll")
    expect_readable(tab, ".plot text")
    tab.click("Stability")
    wait(500ms)
    expect_readable(tab, ".chart text, .stability [data-tip]")
    expect not tab.overflows_horizontally(css("aside, .sides"))
  }
}

test "at 980 by 620, the curve and its figures are seen without scrolling in every lesson" {
  set_time_limit(16m)
  tab = open_paused(:wet_deck, plot: :stability)
  for lesson in Lesson.all {
    tab.click(lesson.title)
    wait(500ms)
    (text, shown) = (tab.bounding_box(css(".lesson p")), tab.bounding_box(css(".stability")))
    expect tab.bounding_box(css("aside h1")).y > 0.0 and tab.count(css(".marker")) == 1

    // A scroll bar can push the text onto one more line.
    expect text.y + text.height < shown.y and shown.y + shown.height <= 620.0 - 21.0
  }
}

// The full tank's text is the longest.
test "at 980 by 620, two flooding rests are seen without scrolling" {
  set_time_limit(16m)
  tab = open_paused(:full_tank)
  tab.type("Swell height", "0")
  move_hand(tab, ["shift+up"])
  tab.key_down("space")
  expect becomes_true(20s, () => 1300 <= water_aboard(tab) < 1400)
  tab.key_up("space")
  for label in ["Pause", "Cut", "Stability"] { tab.click(label) }
  move_hand(tab, ["shift+down"].list() + ["shift+left"; 12])
  tab.key_down("space")
  move_hand(tab, ["down"].list() + ["shift+right"; 24])
  tab.key_up("space")
  wait(1s)
  expect overall(tab)[3].split(',').list().count(rest => rest.ends_with("(flooding)")) == 2

  (shown, chart) = (tab.bounding_box(css(".stability")), tab.bounding_box(css(".chart")))
  last = tab.bounding_box(css(".sides tbody tr:last-child"))
  expect last.y + last.height <= shown.y + shown.height <= 620.0 - 21.0
  expect tab.bounding_box(css(".chart > svg")) == chart and chart.height > 140.0
  expect not tab.overflows_horizontally(css("aside"))
}

test "on a phone, a dangerous GM doesn't make the whole page scroll" {
  set_time_limit(16m)
  tab = open_paused(:wet_deck, plot: :stability, window: (360, 740))
  expect tab.count(css(".peril")) == 1
  tab.scroll_by(css(".tools"), 0.0, 300.0)
  wait(500ms)
  expect tab.bounding_box(css("main")).y == 0.0
}
