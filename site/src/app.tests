// What belongs to the page as a whole, such as its notices. Each view's tests are beside it in
// views/, and those of what's drawn are in draw/picture.tests.
import test_tabs { BrowserTab, becomes_true, css, wait }
import ./helpers/pages {
  degrees_in, drag, drag_by_keys, figure, move_hand, open_page, overall, pixels_down_to,
  water_aboard, widest_heels,
}

with test_tabs

// It begins once she's under way, as a reader would.
test "the example in README.md runs as it's shown" {
  set_time_limit(16m)
  tab = open_page()
  tab.set_frame_rate(30)
  wait(3s)
  for label in ["Pause", "Start over", "Stability"] { tab.click(label) }
  wait(500ms)
  expect overall(tab)[0] == "Danger: −2.84 m" and overall(tab)[3] == "7.5° port, 7.5° stbd"

  drag(tab, :cut, (15.0, 7.6), (11.0, 7.1))
  tab.click("Play")
  wait(80s)
  expect figure(tab, "Spilled out") == "−400 t" and water_aboard(tab) == 0
  expect overall(tab)[0] == "2.02 m" and overall(tab)[3] == "0.0°"
  tab.click("Roll")
  expect degrees_in(widest_heels(tab)[0]) is some(widest) and widest < 8.0
}

test "whatever has a tooltip can be reached by the keyboard" {
  tab = open_page()
  expect tab.count(css("[data-tip]"))
    == tab.count(css("button[data-tip], [data-tip][tabindex='0']"))
}

// ## The notice of a capsize

test "loose cargo capsizes her, and she can be salvaged" {
  set_time_limit(16m)
  tab = open_page()
  tab.set_frame_rate(30)
  tab.click("Loose cargo")
  expect becomes_true(70s, () => tab.is_visible("She has capsized."))
  expect widest_heels(tab)[0] == "over"

  // The sea fills her to the limit, but only the capsize is announced.
  expect becomes_true(20s, () => water_aboard(tab) == 6000)
  expect tab.is_visible("She has capsized.") and not tab.is_visible(limit_notice)
  tab.click("Salvage her")
  wait(200ms)
  expect not tab.is_visible("She has capsized.") and water_aboard(tab) == 0
}

// ## The notice of the model's limit

const limit_notice = "The model carries 6,000 t of water at most."

// Moves the hose some meters by an arrow key, and holds it until that many tonnes are aboard.
fn pour_by_keys(tab: BrowserTab, arrow: Str, meters: Int, tonnes: Int) {
  for _ in 0..meters { tab.press("shift+{arrow}") }
  tab.key_down("space")
  expect becomes_true(60s, () => water_aboard(tab) >= tonnes)
  tab.key_up("space")
  wait(200ms)
}

// Fire drill in a calm, with about 5,800 t in her hold and its wings, and the hose under the deck.
fn open_nearly_full() -> BrowserTab {
  tab = open_page(has_gpu: true)
  tab.set_gpu_drawing(false)
  tab.set_frame_rate(30)
  for label in ["Fire drill", "Sprinklers"] { tab.click(label) }
  tab.type("Swell height", "0")
  move_hand(tab, ["down"; 3])
  pour_by_keys(tab, "left", 9, 900)
  pour_by_keys(tab, "right", 18, 1800)
  pour_by_keys(tab, "left", 9, 5800)
  tab
}

// It's all on the picture, under the lessons and above her roof, and so is clear of the tools.
fn expect_notice_out_of_the_way(tab: BrowserTab) {
  (notice, picture) = (tab.bounding_box(css(".limit")), tab.bounding_box(css("canvas")))
  bar = tab.bounding_box(css(".lessons"))
  expect notice.x >= 0.0 and notice.x + notice.width <= picture.width
  expect notice.y >= bar.y + bar.height and notice.y + notice.height < pixels_down_to(tab, 13.0)
}

// Filling her is slow, so this one test looks at all that the notice has to do.
test "a hold that's filled to the limit brings a notice, which Pump dry removes" {
  set_time_limit(16m)
  tab = open_nearly_full()
  expect not tab.is_visible(limit_notice)
  pour_by_keys(tab, "left", 0, 5900)
  expect water_aboard(tab) < 6000 and tab.is_visible(limit_notice)
  pour_by_keys(tab, "left", 0, 6000)
  expect tab.is_visible(limit_notice) and not tab.has_text(css("aside"), "model")
  expect tab.has_text(
    css(".stage [role=status]"),
    "It then keeps out the hose, the sprinklers and the sea, so she may survive what a real ship wouldn't.",
  )

  expect tab.is_visible(css(".keys"))
  expect not tab.bounding_box(css(".limit")).overlaps(tab.bounding_box(css(".keys")))
  tab.click("Pause")
  for (width, height) in [(320, 568), (568, 320), (740, 360), (1400, 1100), (980, 620)] {
    tab.resize(width, height)
    expect_notice_out_of_the_way(tab)
  }

  // A wall that's begun on the notice is built down to the deck, where it keeps a car out.
  notice = tab.bounding_box(css(".limit"))
  tab.click("Wall")
  tab.point_at(css("canvas"), 332.0, notice.y + notice.height / 2.0)
  tab.pointer_down()
  tab.point_at(css("canvas"), 332.0, 400.0)
  tab.pointer_up()
  move_hand(tab, ["shift+up"])
  drag_by_keys(tab, :car, [])
  expect figure(tab, "Wagons") == "400 t"
  for _ in 0..23 { tab.press("right") }
  drag_by_keys(tab, :car, [])
  expect figure(tab, "Wagons") == "440 t"

  tab.click("Pump dry")
  wait(200ms)
  expect not tab.is_visible(limit_notice)
}
