import test_tabs { BrowserTab, TestColor, css, open_blank_tab, wait }

with test_tabs

// The picture is 660 by 620 pixels, which makes 20 to a meter.
fn open_with_gpu() -> BrowserTab {
  tab = open_blank_tab()
  tab.add_gpu()
  tab.resize(660, 620)
  tab.visit("/")
  wait(50ms)
  tab
}

// As the first lesson begins she's upright on a crest, with her keel 464 pixels down the picture.
fn color_aboard(tab: BrowserTab, x: F64, y: F64) -> TestColor {
  tab.color_at(css("canvas"), 330.0 + x * 20.0, 464.0 - y * 20.0)
}

fn is_water(color: TestColor) -> Bool { color.b > 190 and color.g > 120 and color.r < color.b - 30 }

fn is_wall(color: TestColor) -> Bool { color.r > 220 and 150 < color.g < 200 and color.b < 90 }

fn is_dark(color: TestColor) -> Bool { color.r < 90 and color.g < 90 and color.b < 110 }

test "the first picture has the sky, the sea, the hull, its walls and its water" {
  set_time_limit(2m)
  tab = open_with_gpu()
  (sky, sea, keel) =
    (color_aboard(tab, -15.0, 9.5), color_aboard(tab, -15.0, 4.0), color_aboard(tab, 0.75, 0.5))
  expect sky.r > 200 and sky.r > sky.b
  expect sea.r < 50 and sea.g > 100 and sea.b > 100
  expect keel.r > 170 and keel.g < 90
  expect is_wall(color_aboard(tab, -7.125, 3.0)) and is_dark(color_aboard(tab, -6.5, 3.0))

  // The water starts on the starboard part of the deck, and there's none below it.
  expect is_water(color_aboard(tab, 6.0, 7.2))
  expect is_dark(color_aboard(tab, -6.0, 7.2)) and is_dark(color_aboard(tab, 6.0, 6.5))
}

test "the wagons stand on the deck, under a lit lounge and a red funnel" {
  set_time_limit(2m)
  tab = open_with_gpu()
  (car, lorry) = (color_aboard(tab, -8.75, 8.05), color_aboard(tab, -3.7, 9.0))
  expect car.r > 190 and car.g < 120
  expect lorry.g > 130 and lorry.r < 100
  (lounge, funnel) = (color_aboard(tab, 8.5, 15.2), color_aboard(tab, 0.0, 18.1))
  expect lounge.r > 220 and lounge.b < 170
  expect funnel.r > 150 and funnel.g < 90
}
