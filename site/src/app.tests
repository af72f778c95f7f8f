import test_tabs { BrowserTab, becomes_true, css, wait }
import ./helpers/pages {
  drag_by_keys, figure, ledger, lift, move_hand, open_page, open_paused, touch_aboard, water_aboard,
  widest_heels,
}
import ./lessons { Lesson }

with test_tabs

test "the first lesson advises a gap, warns against walls, and points to Partitions" {
  tab = open_page()
  text = tab.texts(css(".lesson p"))[0]
  expect text.contains("Cut a gap at the foot of the starboard bulwark")
  expect text.contains("Walls drawn now would only pen the water on the low side")
  expect text.contains("See Partitions for walls that were there from the start")
}

test "the panel gives the full tank's loading, and counts what's pumped" {
  tab = open_paused(:full_tank)
  expect ledger(tab) == ["+400 t", "−0 t", "+0 t", "−0 t"]

  // G is (12,400 × 10.9 + 400 × 2.25 + 80 × 7.75 + 320 × 9) / 13,200 meters up.
  expect tab.texts(css(".balance dd")) == ["400 t", "0.0°", "10.57 m", "0.00 m"]

  tab.click("Pump dry")
  wait(100ms)
  expect ledger(tab) == ["+400 t", "−400 t", "+0 t", "−0 t"]
  expect water_aboard(tab) == 0
  tab.click("Start over")
  wait(100ms)
  expect water_aboard(tab) == 400
}

test "a stray arrow key on the lessons doesn't throw away the student's ship" {
  set_time_limit(16m)
  tab = open_paused(:full_tank, has_touch: true)
  tab.click("Cars")
  touch_aboard(tab, 1, (0.1, 8.0))
  lift(tab, 1)
  tab.press_in("Full tank", "right")
  wait(100ms)
  expect figure(tab, "Wagons") == "400 t"
  tab.press("left")
  wait(100ms)
  expect figure(tab, "Wagons") == "440 t"
}

test "whatever has a tooltip can be reached by the keyboard" {
  tab = open_page()
  expect tab.count(css("[data-tip]"))
    == tab.count(css("button[data-tip], [data-tip][tabindex='0']"))
}

type Errand = visit(Lesson) | start_over | pump_dry | flip_lashings | flip_sprinklers | calm_sea
type Errands = List<Errand> where it.size <= 10

// What the panel should show of a lesson.
data Shown { water: Int, height: F64, is_lashed: Bool, has_sprinklers_on: Bool }

fn at_first(lesson: Lesson) -> Shown {
  Shown {
    water: lesson.ferry().hold.drops.size,
    height: lesson.height,
    is_lashed: lesson.is_lashed(),
    has_sprinklers_on: lesson.has_sprinklers_on(),
  }
}

test "each lesson stays as it was left, until it's started over" (errands: Errands) {
  set_time_limit(16m)
  tab = open_paused(:wet_deck)
  var lesson = Lesson.wet_deck, due = Map.of(Lesson.all, one => (one, at_first(one)))
  for errand in errands {
    match errand {
      :visit(next) => {
        tab.click(next.title)
        lesson = next
      }
      :start_over => {
        tab.click("Start over")
        due[lesson] = at_first(lesson)
      }
      :pump_dry => {
        wait(100ms)
        expect tab.is_disabled("Pump dry") == (due[lesson].water == 0)
        if due[lesson].water > 0 { tab.click("Pump dry") }
        due[lesson].water = 0
      }
      :flip_lashings => {
        tab.click("Lashings")
        due[lesson].is_lashed = not due[lesson].is_lashed
      }
      :flip_sprinklers => {
        tab.click("Sprinklers")
        due[lesson].has_sprinklers_on = not due[lesson].has_sprinklers_on
      }
      :calm_sea => {
        tab.type("Swell height", "0")
        due[lesson].height = 0.0
      }
    }
  }

  for each_lesson, shown in due {
    tab.click(each_lesson.title)
    wait(100ms)
    expect water_aboard(tab) == shown.water
    expect tab.texts(css(".figure"))[0] == "{shown.height.to_fixed(2)} m"
    expect tab.is_checked("Lashings") == shown.is_lashed
    expect tab.is_checked("Sprinklers") == shown.has_sprinklers_on
  }
}

test "no tool's button, switch or slider pours or pumps the full tank by itself" {
  set_time_limit(16m)
  tab = open_paused(:full_tank)
  for label in ["Play", "Lashings", "Ride along"].list() + Tool.all.map(tool => tool.label) {
    tab.click(label)
    wait(100ms)
  }

  tab.type("Swell height", "1")
  tab.type("Period", "9")
  wait(100ms)
  expect ledger(tab) == ["+400 t", "−0 t", "+0 t", "−0 t"]
}

test "the sliders show their settings, and the sprinklers follow their switch" {
  set_time_limit(16m)
  tab = open_page()
  tab.click("Fire drill")
  expect tab.texts(css(".figure")) == ["4.50 m", "12.00 s"] and tab.is_checked("Sprinklers")
  tab.click("Sprinklers")
  tab.type("Swell height", "0")
  tab.type("Period", "7.5")
  wait(1s)
  expect tab.texts(css(".figure")) == ["0.00 m", "7.50 s"]
  dry = ledger(tab)
  wait(1s)
  expect ledger(tab) == dry
  tab.click("Sprinklers")
  wait(1s)
  expect figure(tab, "Poured") != dry[0]
}

test "loose cargo capsizes her, and she can be salvaged" {
  set_time_limit(16m)
  tab = open_page()
  tab.set_frame_rate(30)
  tab.click("Loose cargo")
  expect becomes_true(70s, () => tab.is_visible("She has capsized."))
  expect widest_heels(tab)[0] == "over"

  // The sea fills her to the limit, but only the capsize is announced.
  expect becomes_true(20s, () => water_aboard(tab) == 6000)
  expect tab.is_visible("She has capsized.") and not tab.is_visible(limit_notice)
  tab.click("Salvage her")
  wait(200ms)
  expect not tab.is_visible("She has capsized.") and water_aboard(tab) == 0
}

test "a phone has room for every tool" {
  tab = open_page(window: (360, 740))
  last = tab.bounding_box("Pause")
  expect last.x + last.width <= 360.0 and not tab.overflows_horizontally(css("aside"))
}

// How far down the window a height aboard is. The picture shows at least 33 m by 31 m, and as the
// first lesson begins, its middle is 7.7 m above her keel.
fn pixels_down_to(tab: BrowserTab, height: F64) -> F64 {
  picture = tab.bounding_box(css("canvas"))
  picture.y
    + picture.height / 2.0
    + (7.7 - height) * min(picture.width / 33.0, picture.height / 31.0)
}

test "on a phone that's held sideways, the tools don't cover her hold" {
  tab = open_page(window: (740, 360))
  expect tab.bounding_box(css(".tools")).y > pixels_down_to(tab, 1.0)
}

// She can be worked on from the floor of her hold, 1 m up, to her roof at 13 m.
test "in a window of any shape, no button covers her inside, and no tool is cut off" {
  set_time_limit(16m)
  tab = open_page()
  for width in [320, 360, 568, 667, 760, 761, 844, 932, 980, 1400] {
    for height in [320, 360, 430, 568, 740, 1100] {
      // The smallest phone is 568 pixels wide when it's held sideways.
      if height <= width < 568 { continue }
      tab.resize(width, height)
      (picture, bar) = (tab.bounding_box(css("canvas")), tab.bounding_box(css(".lessons")))
      expect tab.bounding_box(css(".tools")).y > pixels_down_to(tab, 1.0)
      expect bar.y + bar.height < pixels_down_to(tab, 13.0)
      for tool in tab.bounding_boxes(css(".tools button")) {
        expect tool.x >= 0.0 and tool.x + tool.width <= picture.width
      }
    }
  }
}

test "no lesson's text runs into the plot, even in a short window" {
  set_time_limit(16m)
  tab = open_page()
  for lesson in Lesson.all {
    tab.click(lesson.title)
    text = tab.bounding_box(css(".lesson p"))
    expect text.y + text.height <= tab.bounding_box(css(".plot")).y
  }
}

// ## The notice of the model's limit

const limit_notice = "The model carries 6,000 t of water at most."

// Moves the hose some meters by an arrow key, and holds it until that many tonnes are aboard.
fn pour_by_keys(tab: BrowserTab, arrow: Str, meters: Int, tonnes: Int) {
  for _ in 0..meters { tab.press("shift+{arrow}") }
  tab.key_down("space")
  expect becomes_true(60s, () => water_aboard(tab) >= tonnes)
  tab.key_up("space")
  wait(200ms)
}

// Fire drill in a calm, with about 5,800 t in her hold and its wings, and the hose under the deck.
fn open_nearly_full() -> BrowserTab {
  tab = open_page(has_gpu: true)
  tab.set_gpu_drawing(false)
  tab.set_frame_rate(30)
  for label in ["Fire drill", "Sprinklers"] { tab.click(label) }
  tab.type("Swell height", "0")
  move_hand(tab, ["down"; 3])
  pour_by_keys(tab, "left", 9, 900)
  pour_by_keys(tab, "right", 18, 1800)
  pour_by_keys(tab, "left", 9, 5800)
  tab
}

// It's all on the picture, under the lessons and above her roof, and so is clear of the tools.
fn expect_notice_out_of_the_way(tab: BrowserTab) {
  (notice, picture) = (tab.bounding_box(css(".limit")), tab.bounding_box(css("canvas")))
  bar = tab.bounding_box(css(".lessons"))
  expect notice.x >= 0.0 and notice.x + notice.width <= picture.width
  expect notice.y >= bar.y + bar.height and notice.y + notice.height < pixels_down_to(tab, 13.0)
}

// Filling her is slow, so this one test looks at all that the notice has to do.
test "a hold that's filled to the limit brings a notice, which Pump dry removes" {
  set_time_limit(16m)
  tab = open_nearly_full()
  expect not tab.is_visible(limit_notice)
  pour_by_keys(tab, "left", 0, 5900)
  expect water_aboard(tab) < 6000 and tab.is_visible(limit_notice)
  pour_by_keys(tab, "left", 0, 6000)
  expect tab.is_visible(limit_notice) and not tab.has_text(css("aside"), "model")
  expect tab.has_text(
    css(".stage [role=status]"),
    "It then keeps out the hose, the sprinklers and the sea, so she may survive what a real ship wouldn't.",
  )

  expect tab.is_visible(css(".keys"))
  expect not tab.bounding_box(css(".limit")).overlaps(tab.bounding_box(css(".keys")))
  tab.click("Pause")
  for (width, height) in [(320, 568), (568, 320), (740, 360), (1400, 1100), (980, 620)] {
    tab.resize(width, height)
    expect_notice_out_of_the_way(tab)
  }

  // A wall that's begun on the notice is built down to the deck, where it keeps a car out.
  notice = tab.bounding_box(css(".limit"))
  tab.click("Wall")
  tab.point_at(css("canvas"), 332.0, notice.y + notice.height / 2.0)
  tab.pointer_down()
  tab.point_at(css("canvas"), 332.0, 400.0)
  tab.pointer_up()
  move_hand(tab, ["shift+up"])
  drag_by_keys(tab, :car, [])
  expect figure(tab, "Wagons") == "400 t"
  for _ in 0..23 { tab.press("right") }
  drag_by_keys(tab, :car, [])
  expect figure(tab, "Wagons") == "440 t"

  tab.click("Pump dry")
  wait(200ms)
  expect not tab.is_visible(limit_notice)
}
