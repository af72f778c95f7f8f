import test_tabs { BrowserTab, TestColor, becomes_true, css, wait }
import ./helpers/basics { Place }
import ./helpers/pages {
  begin_drag, degrees_in, drag_by_keys, figure, ledger, lift, move_hand, open_page, open_paused,
  slide_aboard, touch_aboard, water_aboard, widest_heels,
}
import ./lessons { Lesson }

with test_tabs

// As the first lesson begins she's upright on a crest, with her keel 464 pixels down the picture.
// These numbers aren't taken from the scene, as the pointer's are, so that they check the scene.
fn color_aboard(tab: BrowserTab, x: F64, y: F64) -> TestColor {
  tab.color_at(css("canvas"), 330.0 + x * 20.0, 464.0 - y * 20.0)
}

fn is_water(color: TestColor) -> Bool { color.b > 190 and color.g > 120 and color.r < color.b - 30 }

fn is_wall(color: TestColor) -> Bool { color.r > 220 and 150 < color.g < 200 and color.b < 90 }

fn is_dark(color: TestColor) -> Bool { color.r < 90 and color.g < 90 and color.b < 110 }

test "the first picture has the sky, the sea, the hull, its walls and its water" {
  set_time_limit(16m)
  tab = open_page(has_gpu: true)
  (sky, sea, keel) =
    (color_aboard(tab, -15.0, 9.5), color_aboard(tab, -15.0, 4.0), color_aboard(tab, 0.75, 0.5))
  expect sky.r > 200 and sky.r > sky.b
  expect sea.r < 50 and sea.g > 100 and sea.b > 100
  expect keel.r > 170 and keel.g < 90
  expect is_wall(color_aboard(tab, -7.125, 3.0)) and is_dark(color_aboard(tab, -6.5, 3.0))

  // The water starts on the starboard part of the deck, and there's none below it.
  expect is_water(color_aboard(tab, 6.0, 7.2))
  expect is_dark(color_aboard(tab, -6.0, 7.2)) and is_dark(color_aboard(tab, 6.0, 6.5))
}

test "the wagons stand on the deck, under a lit lounge and a red funnel, and G and B are marked" {
  set_time_limit(16m)
  tab = open_page(has_gpu: true)
  (car, lorry) = (color_aboard(tab, -8.75, 8.05), color_aboard(tab, -3.7, 9.0))
  expect car.r > 190 and car.g < 120
  expect lorry.g > 130 and lorry.r < 100
  (lounge, funnel) = (color_aboard(tab, 8.5, 15.2), color_aboard(tab, 0.0, 18.1))
  expect lounge.r > 220 and lounge.b < 170
  expect funnel.r > 150 and funnel.g < 90

  // G is 10.7 m up, and the water holds it 0.07 m to starboard. B is at half her draft.
  (g, b) = (color_aboard(tab, 0.07, 10.72), color_aboard(tab, 0.0, 2.45))
  expect g.r > 240 and g.g > 240 and g.b > 240
  expect b.g > 220 and b.r < 120

  // The water is tipping her, so the curved arrow is red, and runs to starboard from above G.
  arrow = color_aboard(tab, 0.45, 12.12)
  expect arrow.r > 200 and arrow.g < 110 and is_dark(color_aboard(tab, -0.3, 12.12))
}

// The picture is only drawn at the end, since each frame of it is slow in a test.
fn show_drag(tab: BrowserTab, tool: Tool, from: Place, to: Place) {
  tab.set_gpu_drawing(false)
  begin_drag(tab, tool, from, to)
  tab.set_gpu_drawing(true)
  wait(50ms)
}

fn let_go(tab: BrowserTab) {
  tab.pointer_up()
  wait(50ms)
}

test "a wall is shown as it's dragged, built when it's let go, and can be cut" {
  set_time_limit(16m)
  tab = open_page(has_gpu: true)
  tab.press("p")
  show_drag(tab, :wall, (4.125, 1.1), (4.3, 6.0))
  planned = color_aboard(tab, 4.125, 3.0)
  expect planned.r > 220 and planned.b > 150
  let_go(tab)
  expect is_wall(color_aboard(tab, 4.125, 3.0))

  show_drag(tab, :cut, (3.5, 2.5), (4.8, 3.5))
  doomed = color_aboard(tab, 4.125, 3.0)
  expect doomed.r > 220 and doomed.g < 110
  let_go(tab)
  expect is_dark(color_aboard(tab, 4.125, 3.0)) and is_wall(color_aboard(tab, 4.125, 5.0))
}

test "a cut that's dragged in from the sea is shown on the bulwark, and opens it" {
  set_time_limit(16m)
  tab = open_page(has_gpu: true)
  tab.press("p")
  show_drag(tab, :cut, (15.0, 8.9), (11.0, 8.1))
  doomed = color_aboard(tab, 11.875, 8.5)
  expect doomed.r > 220 and doomed.g < 110
  let_go(tab)
  expect is_dark(color_aboard(tab, 11.85, 8.5)) and is_wall(color_aboard(tab, 11.875, 7.5))
}

test "a cut that's taken back is seen to be wall again, while she's paused" {
  set_time_limit(16m)
  tab = open_page(has_gpu: true)
  tab.press("p")
  show_drag(tab, :cut, (-8.0, 2.5), (-6.0, 3.5))
  let_go(tab)
  expect is_dark(color_aboard(tab, -7.125, 3.0))
  tab.press("ctrl+z")
  wait(50ms)
  expect is_wall(color_aboard(tab, -7.125, 3.0)) and is_dark(color_aboard(tab, -6.5, 3.0))
}

test "a tanker is loaded where the deck is pressed" {
  set_time_limit(16m)
  tab = open_page(has_gpu: true)
  tab.press("p")
  expect is_dark(color_aboard(tab, -0.7, 9.9))
  show_drag(tab, :tanker, (0.1, 8.0), (0.1, 8.0))
  let_go(tab)
  expect color_aboard(tab, -0.7, 9.9).r > 150
}

test "the number keys choose tools, and pouring ends a pause" {
  tab = open_page()
  tab.press("6")
  expect tab.texts(css(".tools [aria-pressed=true]")) == ["Cut"]
  expect tab.is_visible("Drag across anything yellow to cut a gap in it.")
  tab.click("Pause")
  tab.press("1")
  expect tab.is_visible("Play")
  tab.click(css("canvas"))
  expect tab.is_visible("Pause")
}

test "the first lesson advises a gap, warns against walls, and points to Partitions" {
  tab = open_page()
  text = tab.texts(css(".lesson p"))[0]
  expect text.contains("Cut a gap at the foot of the starboard bulwark")
  expect text.contains("Walls drawn now would only pen the water on the low side")
  expect text.contains("See Partitions for walls that were there from the start")
}

test "the panel gives the full tank's loading, and counts what's pumped" {
  tab = open_paused(:full_tank)
  expect ledger(tab) == ["+400 t", "−0 t", "+0 t", "−0 t"]

  // G is (12,400 × 10.9 + 400 × 2.25 + 80 × 7.75 + 320 × 9) / 13,200 meters up.
  expect tab.texts(css(".balance dd")) == ["400 t", "0.0°", "10.57 m", "0.00 m"]

  tab.click("Pump dry")
  wait(100ms)
  expect ledger(tab) == ["+400 t", "−400 t", "+0 t", "−0 t"]
  expect water_aboard(tab) == 0
  tab.click("Start over")
  wait(100ms)
  expect water_aboard(tab) == 400
}

test "a second finger can't load a wagon, or drag or drop the one that the first holds" {
  set_time_limit(16m)
  tab = open_paused(:full_tank, has_touch: true)
  tab.click("Cars")
  touch_aboard(tab, 1, (0.1, 8.0))
  touch_aboard(tab, 2, (5.9, 8.0))
  expect figure(tab, "Wagons") == "440 t"

  // If the car had followed it off the deck, letting go would unload it.
  slide_aboard(tab, 2, (5.9, 3.0))
  lift(tab, 1)
  lift(tab, 2)
  expect figure(tab, "Wagons") == "440 t"

  // Alone, that finger can load a car there. Nor does another's lifting end its drag.
  touch_aboard(tab, 2, (5.9, 8.0))
  touch_aboard(tab, 1, (-5.9, 8.0))
  lift(tab, 1)
  expect figure(tab, "Wagons") == "480 t"
  slide_aboard(tab, 2, (5.9, 3.0))
  lift(tab, 2)
  expect figure(tab, "Wagons") == "440 t"
}

test "the hose runs until its touch ends, even if that's cut short" {
  set_time_limit(16m)
  tab = open_paused(:full_tank, has_touch: true)
  touch_aboard(tab, 1, (4.0, 5.0))
  poured = figure(tab, "Poured")
  expect poured != "+400 t"
  wait(100ms)
  expect figure(tab, "Poured") != poured

  if each(true, false) { tab.cancel_touch() } else { tab.finger_up() }
  wait(100ms)
  stopped = ledger(tab)
  wait(500ms)
  expect ledger(tab) == stopped
}

test "a stray arrow key on the lessons doesn't throw away the student's ship" {
  set_time_limit(16m)
  tab = open_paused(:full_tank, has_touch: true)
  tab.click("Cars")
  touch_aboard(tab, 1, (0.1, 8.0))
  lift(tab, 1)
  tab.press_in("Full tank", "right")
  wait(100ms)
  expect figure(tab, "Wagons") == "400 t"
  tab.press("left")
  wait(100ms)
  expect figure(tab, "Wagons") == "440 t"
}

test "a wagon can be loaded with the keyboard alone" {
  tab = open_paused(:full_tank)
  move_hand(tab, ["down"])
  drag_by_keys(tab, :car, [])
  expect figure(tab, "Wagons") == "440 t"
}

test "every tool works by the keyboard" {
  set_time_limit(16m)
  (tab, tool) = (open_paused(:full_tank), each(Tool.all))
  move_hand(tab, ["down"])
  match tool {
    :pour => {
      drag_by_keys(tab, :pour, [])
      expect figure(tab, "Poured") != "+400 t"
    }
    :pump => {
      drag_by_keys(tab, :pump, [])
      expect figure(tab, "Pumped") == "−0 t"
      drag_by_keys(tab, :pump, ["shift+down"; 6])
      expect figure(tab, "Pumped") != "−0 t"
    }

    // A wall shows by keeping a car out. This one is 3 m from where its stroke began.
    :wall | :baffle | :tank | :cut => {
      for _ in 0..3 { tab.press("shift+up") }
      drag_by_keys(tab, if tool == :cut { Tool.wall } else { tool }, ["shift+down"; 3])
      if tool == :cut { drag_by_keys(tab, :cut, ["shift+up"; 3]) }
      drag_by_keys(tab, :car, [])
      expect figure(tab, "Wagons") == (if tool == :cut { "440 t" } else { "400 t" })
    }
    :car | :lorry | :tanker => {
      drag_by_keys(tab, tool, [])
      expect figure(tab, "Wagons") != "400 t"
      drag_by_keys(tab, tool, ["shift+down"; 2])
      expect figure(tab, "Wagons") == "400 t"
    }
  }
}

test "the arrow keys move the hand by a quarter of a meter, or a whole one, as far as her side" {
  tab = open_paused(:empty_ship)
  move_hand(tab, ["down", "up"])

  // It starts 0.125 m to starboard, and 320 t in 12,720 moves G by a fortieth as much as itself.
  drag_by_keys(tab, :tanker, ["shift+right", "shift+right", "right"])
  expect figure(tab, "G shift") == "0.06 m stbd"

  // The hand stops 11.875 m to port, so 2 m back it can pick the tanker up again.
  drag_by_keys(tab, :tanker, ["shift+left"; 20])
  for _ in 0..8 { tab.press("right") }
  drag_by_keys(tab, :tanker, ["shift+right"])
  expect figure(tab, "Wagons") == "320 t" and figure(tab, "G shift") == "0.22 m port"
}

test "a hose that's held by the keyboard stops when it's let go, or on Escape or Tab" {
  set_time_limit(16m)
  tab = open_paused(:full_tank)
  move_hand(tab, ["down"])
  tab.key_down("space")
  wait(200ms)
  match each("space", "escape", "tab") {
    "space" => tab.key_up("space")
    "escape" => {
      tab.press("escape")
      tab.key_repeat("space")
    }
    else => tab.press("tab")
  }

  wait(100ms)
  stopped = ledger(tab)
  wait(500ms)
  expect stopped[0] != "+400 t" and ledger(tab) == stopped
}

test "the keys can't drag or drop a wagon that a finger holds, nor a finger one that they hold" {
  set_time_limit(16m)
  tab = open_paused(:full_tank, has_touch: true)
  tab.click("Cars")
  tab.focus(css("canvas"))
  touch_aboard(tab, 1, (5.9, 8.0))
  for key in ["shift+down", "shift+down", "space", "shift+up", "shift+up"] { tab.press(key) }
  wait(100ms)
  expect figure(tab, "Wagons") == "440 t"
  slide_aboard(tab, 1, (5.9, 3.0))
  lift(tab, 1)
  expect figure(tab, "Wagons") == "400 t"

  tab.press("down")
  tab.key_down("space")
  touch_aboard(tab, 1, (5.9, 8.0))
  slide_aboard(tab, 1, (5.9, 3.0))
  lift(tab, 1)
  expect figure(tab, "Wagons") == "440 t"
  for _ in 0..2 { tab.press("shift+down") }
  tab.key_up("space")
  wait(100ms)
  expect figure(tab, "Wagons") == "400 t"
}

test "whatever has a tooltip can be reached by the keyboard" {
  tab = open_page()
  expect tab.count(css("[data-tip]"))
    == tab.count(css("button[data-tip], [data-tip][tabindex='0']"))
}

type Errand = visit(Lesson) | start_over | pump_dry | flip_lashings | flip_sprinklers | calm_sea
type Errands = List<Errand> where it.size <= 10

// What the panel should show of a lesson.
data Shown { water: Int, height: F64, is_lashed: Bool, has_sprinklers_on: Bool }

fn at_first(lesson: Lesson) -> Shown {
  Shown {
    water: lesson.ferry().hold.drops.size,
    height: lesson.height,
    is_lashed: lesson.is_lashed(),
    has_sprinklers_on: lesson.has_sprinklers_on(),
  }
}

test "each lesson stays as it was left, until it's started over" (errands: Errands) {
  set_time_limit(16m)
  tab = open_paused(:wet_deck)
  var lesson = Lesson.wet_deck, due = Map.of(Lesson.all, one => (one, at_first(one)))
  for errand in errands {
    match errand {
      :visit(next) => {
        tab.click(next.title)
        lesson = next
      }
      :start_over => {
        tab.click("Start over")
        due[lesson] = at_first(lesson)
      }
      :pump_dry => {
        wait(100ms)
        expect tab.is_disabled("Pump dry") == (due[lesson].water == 0)
        if due[lesson].water > 0 { tab.click("Pump dry") }
        due[lesson].water = 0
      }
      :flip_lashings => {
        tab.click("Lashings")
        due[lesson].is_lashed = not due[lesson].is_lashed
      }
      :flip_sprinklers => {
        tab.click("Sprinklers")
        due[lesson].has_sprinklers_on = not due[lesson].has_sprinklers_on
      }
      :calm_sea => {
        tab.type("Swell height", "0")
        due[lesson].height = 0.0
      }
    }
  }

  for each_lesson, shown in due {
    tab.click(each_lesson.title)
    wait(100ms)
    expect water_aboard(tab) == shown.water
    expect tab.texts(css(".figure"))[0] == "{shown.height.to_fixed(2)} m"
    expect tab.is_checked("Lashings") == shown.is_lashed
    expect tab.is_checked("Sprinklers") == shown.has_sprinklers_on
  }
}

test "no tool's button, switch or slider pours or pumps the full tank by itself" {
  set_time_limit(16m)
  tab = open_paused(:full_tank)
  for label in ["Play", "Lashings", "Ride along"].list() + Tool.all.map(tool => tool.label) {
    tab.click(label)
    wait(100ms)
  }

  tab.type("Swell height", "1")
  tab.type("Period", "9")
  wait(100ms)
  expect ledger(tab) == ["+400 t", "−0 t", "+0 t", "−0 t"]
}

test "the sliders show their settings, and the sprinklers follow their switch" {
  set_time_limit(16m)
  tab = open_page()
  tab.click("Fire drill")
  expect tab.texts(css(".figure")) == ["4.50 m", "12.00 s"] and tab.is_checked("Sprinklers")
  tab.click("Sprinklers")
  tab.type("Swell height", "0")
  tab.type("Period", "7.5")
  wait(1s)
  expect tab.texts(css(".figure")) == ["0.00 m", "7.50 s"]
  dry = ledger(tab)
  wait(1s)
  expect ledger(tab) == dry
  tab.click("Sprinklers")
  wait(1s)
  expect figure(tab, "Poured") != dry[0]
}

test "loose cargo capsizes her, and she can be salvaged" {
  set_time_limit(16m)
  tab = open_page()
  tab.set_frame_rate(30)
  tab.click("Loose cargo")
  expect becomes_true(70s, () => tab.is_visible("She has capsized."))
  expect widest_heels(tab)[0] == "over"

  // The sea fills her to the limit, but only the capsize is announced.
  expect becomes_true(20s, () => water_aboard(tab) == 6000)
  expect tab.is_visible("She has capsized.") and not tab.is_visible(limit_notice)
  tab.click("Salvage her")
  wait(200ms)
  expect not tab.is_visible("She has capsized.") and water_aboard(tab) == 0
}

test "the plot says that she went over, even if she's thrown over quickly" {
  set_time_limit(16m)
  tab = open_paused(:full_tank)
  tab.set_frame_rate(30)
  tab.click("Lashings")
  tab.type("Swell height", "5")
  tab.type("Period", "6")
  tab.click("Play")
  expect becomes_true(50s, () => tab.is_visible("She has capsized."))
  expect widest_heels(tab)[0] == "over"
}

// When the camera rides along, her keel stays 476 pixels down the picture however she rolls.
fn pixel_riding(x: F64, y: F64) -> (F64, F64) { (330.0 + x * 20.0, 476.0 - y * 20.0) }

fn color_riding(tab: BrowserTab, x: F64, y: F64) -> TestColor {
  (across, down) = pixel_riding(x, y)
  tab.color_at(css("canvas"), across, down)
}

fn sail_unseen(tab: BrowserTab, time: Duration) {
  tab.set_gpu_drawing(false)
  wait(time)
  tab.set_gpu_drawing(true)
  wait(35ms)
}

fn pour_riding(tab: BrowserTab, x: F64, y: F64, time: Duration) {
  (across, down) = pixel_riding(x, y)
  tab.point_at(css("canvas"), across, down)
  tab.pointer_down()
  sail_unseen(tab, time)
}

test "poured water falls to the floor, and what's poured over the rail is seen to spill" {
  set_time_limit(16m)
  tab = open_page(has_gpu: true)
  tab.set_gpu_drawing(false)
  tab.click("Empty ship")
  tab.click("Ride along")
  tab.type("Swell height", "0")
  sail_unseen(tab, 1s)
  expect is_wall(color_riding(tab, 10.0, 6.875)) and is_dark(color_riding(tab, 2.0, 1.1))
  pour_riding(tab, 2.0, 5.0, 3s)
  expect color_riding(tab, 1.9, 3.0).b > 190 and color_riding(tab, 2.0, 1.1).b > 190

  tab.pointer_up()
  pour_riding(tab, -11.9, 10.5, 3s)
  expect figure(tab, "Spilled out") != "−0 t"

  // The spill is a scatter of drops, so this looks over a patch. Nothing else there is so blue.
  patch = List.filled_by(30, k => (-12.2 - F64(k % 6) * 0.15, 9.8 - F64(k / 6) * 0.3))
  expect patch.any(((x, y)) => is_spray(color_riding(tab, x, y)))
}

fn is_spray(color: TestColor) -> Bool { color.b > 225 and color.g > 200 and color.r < color.g }

test "the voyage goes on while the GPU is away, and is drawn again when it's back" {
  set_time_limit(16m)
  tab = open_page(has_gpu: true)
  tab.press("p")
  tab.set_gpu_drawing(false)
  tab.lose_gpu(missing_for: 3s)
  wait(2.5s)
  expect tab.is_visible("This page needs WebGPU to draw the ship.")
  tab.click("Pump dry")
  sail_unseen(tab, 4s)
  expect not tab.is_visible("This page needs WebGPU to draw the ship.")
  expect is_wall(color_aboard(tab, -7.125, 3.0)) and is_dark(color_aboard(tab, 6.0, 7.2))
}

test "the plot has the ship's loop and her twin's, and says how far each has leaned" {
  set_time_limit(16m)
  tab = open_page()
  tab.set_frame_rate(30)
  wait(12s)
  [ship, twin] = widest_heels(tab).filter_map(degrees_in) else panic("there should be two figures")
  expect 14.0 < ship < 24.0 and 3.0 < twin < 10.0
  expect farthest_right(tab, ".ship") > 60.0 and 10.0 < farthest_right(tab, ".twin") < 60.0
}

fn farthest_right(tab: BrowserTab, loop_class: Str) -> F64 {
  points = tab.attribute(css("{loop_class} polyline.old"), "points") else ""
  points.words().list().filter_map(point => point.cut(',').0.to_float()).max() else 0.0
}

test "in a quick swell both loops are drawn whole, and the label gives their scale" {
  set_time_limit(16m)
  tab = open_page()
  tab.set_frame_rate(30)
  tab.click("Empty ship")
  tab.type("Swell height", "1.25")
  tab.type("Period", "6")
  wait(120s)
  expect widest_heels(tab) == ["7.4°", "7.4°"] and tab.texts(css(".range")) == ["15°"]
  for loop_class in [".ship", ".twin"] {
    points = tab.attribute(css("{loop_class} polyline.old"), "points") else ""
    numbers = points.replace(",", " ").words().list().filter_map(number => number.to_float())
    expect numbers.size == 560 and numbers.all(number => number.abs() <= 100.0)
    expect (numbers.chunks(2).map(point => point[0].abs()).max() else 0.0).is_near(7.4 / 0.15, 0.5)
  }
}

test "a phone has room for every tool" {
  tab = open_page(window: (360, 740))
  last = tab.bounding_box("Pause")
  expect last.x + last.width <= 360.0 and not tab.overflows_horizontally(css("aside"))
}

// How far down the window a height aboard is. The picture shows at least 33 m by 31 m, and as the
// first lesson begins, its middle is 7.7 m above her keel.
fn pixels_down_to(tab: BrowserTab, height: F64) -> F64 {
  picture = tab.bounding_box(css("canvas"))
  picture.y
    + picture.height / 2.0
    + (7.7 - height) * min(picture.width / 33.0, picture.height / 31.0)
}

test "on a phone that's held sideways, the tools don't cover her hold" {
  tab = open_page(window: (740, 360))
  expect tab.bounding_box(css(".tools")).y > pixels_down_to(tab, 1.0)
}

// She can be worked on from the floor of her hold, 1 m up, to her roof at 13 m.
test "in a window of any shape, no button covers her inside, and no tool is cut off" {
  set_time_limit(16m)
  tab = open_page()
  for width in [320, 360, 568, 667, 760, 761, 844, 932, 980, 1400] {
    for height in [320, 360, 430, 568, 740, 1100] {
      // The smallest phone is 568 pixels wide when it's held sideways.
      if height <= width < 568 { continue }
      tab.resize(width, height)
      (picture, bar) = (tab.bounding_box(css("canvas")), tab.bounding_box(css(".lessons")))
      expect tab.bounding_box(css(".tools")).y > pixels_down_to(tab, 1.0)
      expect bar.y + bar.height < pixels_down_to(tab, 13.0)
      for tool in tab.bounding_boxes(css(".tools button")) {
        expect tool.x >= 0.0 and tool.x + tool.width <= picture.width
      }
    }
  }
}

test "no lesson's text runs into the plot, even in a short window" {
  set_time_limit(16m)
  tab = open_page()
  for lesson in Lesson.all {
    tab.click(lesson.title)
    text = tab.bounding_box(css(".lesson p"))
    expect text.y + text.height <= tab.bounding_box(css(".plot")).y
  }
}

// ## The notice of the model's limit

const limit_notice = "The model carries 6,000 t of water at most."

// Moves the hose some meters by an arrow key, and holds it until that many tonnes are aboard.
fn pour_by_keys(tab: BrowserTab, arrow: Str, meters: Int, tonnes: Int) {
  for _ in 0..meters { tab.press("shift+{arrow}") }
  tab.key_down("space")
  expect becomes_true(60s, () => water_aboard(tab) >= tonnes)
  tab.key_up("space")
  wait(200ms)
}

// Fire drill in a calm, with about 5,800 t in her hold and its wings, and the hose under the deck.
fn open_nearly_full() -> BrowserTab {
  tab = open_page(has_gpu: true)
  tab.set_gpu_drawing(false)
  tab.set_frame_rate(30)
  for label in ["Fire drill", "Sprinklers"] { tab.click(label) }
  tab.type("Swell height", "0")
  move_hand(tab, ["down"; 3])
  pour_by_keys(tab, "left", 9, 900)
  pour_by_keys(tab, "right", 18, 1800)
  pour_by_keys(tab, "left", 9, 5800)
  tab
}

// It's all on the picture, under the lessons and above her roof, and so is clear of the tools.
fn expect_notice_out_of_the_way(tab: BrowserTab) {
  (notice, picture) = (tab.bounding_box(css(".limit")), tab.bounding_box(css("canvas")))
  bar = tab.bounding_box(css(".lessons"))
  expect notice.x >= 0.0 and notice.x + notice.width <= picture.width
  expect notice.y >= bar.y + bar.height and notice.y + notice.height < pixels_down_to(tab, 13.0)
}

// Filling her is slow, so this one test looks at all that the notice has to do.
test "a hold that's filled to the limit brings a notice, which Pump dry removes" {
  set_time_limit(16m)
  tab = open_nearly_full()
  expect not tab.is_visible(limit_notice)
  pour_by_keys(tab, "left", 0, 5900)
  expect water_aboard(tab) < 6000 and tab.is_visible(limit_notice)
  pour_by_keys(tab, "left", 0, 6000)
  expect tab.is_visible(limit_notice) and not tab.has_text(css("aside"), "model")
  expect tab.has_text(
    css(".stage [role=status]"),
    "It then keeps out the hose, the sprinklers and the sea, so she may survive what a real ship wouldn't.",
  )

  expect tab.is_visible(css(".keys"))
  expect not tab.bounding_box(css(".limit")).overlaps(tab.bounding_box(css(".keys")))
  tab.click("Pause")
  for (width, height) in [(320, 568), (568, 320), (740, 360), (1400, 1100), (980, 620)] {
    tab.resize(width, height)
    expect_notice_out_of_the_way(tab)
  }

  // A wall that's begun on the notice is built down to the deck, where it keeps a car out.
  notice = tab.bounding_box(css(".limit"))
  tab.click("Wall")
  tab.point_at(css("canvas"), 332.0, notice.y + notice.height / 2.0)
  tab.pointer_down()
  tab.point_at(css("canvas"), 332.0, 400.0)
  tab.pointer_up()
  move_hand(tab, ["shift+up"])
  drag_by_keys(tab, :car, [])
  expect figure(tab, "Wagons") == "400 t"
  for _ in 0..23 { tab.press("right") }
  drag_by_keys(tab, :car, [])
  expect figure(tab, "Wagons") == "440 t"

  tab.click("Pump dry")
  wait(200ms)
  expect not tab.is_visible(limit_notice)
}
