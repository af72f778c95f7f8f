import test_tabs { BrowserTab, css, open_blank_tab, wait }

with test_tabs

fn open_paused(width: Int, height: Int) -> BrowserTab {
  tab = open_blank_tab()
  tab.resize(width, height)
  tab.visit("/")
  tab.click("Pause")
  tab
}

// Letters of the ledger's size take up four fifths of one of its lines.
fn expect_readable(tab: BrowserTab, labels: Str) {
  line = tab.bounding_box(css(".ledger dt", text: "Poured"))
  for label in tab.bounding_boxes(css(labels)) { expect label.height >= line.height * 0.8 }
}

test "the roll plot's labels are as large as the ledger's text, in any window" {
  set_time_limit(16m)
  tab = open_paused(980, 620)
  for (width, height) in [(980, 620), (568, 320), (320, 568), (1400, 1100)] {
    tab.resize(width, height)
    expect_readable(tab, ".plot text")
  }
}
