import test_tabs { BrowserTab, TestColor, css, open_blank_tab, wait }

with test_tabs

fn open_with_gpu() -> BrowserTab {
  tab = open_blank_tab()
  tab.add_gpu()
  tab.resize(660, 620)
  tab.visit("/")
  wait(50ms)
  tab
}

test "a warm sky lies over a deep sea" {
  tab = open_with_gpu()
  (sky, deep) = (tab.color_at(css("canvas"), 10.0, 235.0), tab.color_at(css("canvas"), 10.0, 610.0))
  expect sky.r > 200 and sky.r > sky.b
  expect deep.r < 30 and deep.b > 60
}
