// What the GPU draws, read back pixel by pixel.
import test_tabs { BrowserTab, TestColor, css, wait }
import ../hand { Tool }
import ../helpers/basics { Place }
import ../helpers/pages { begin_drag, figure, open_page }

with test_tabs

// As the first lesson begins she's upright on a crest, with her keel 464 pixels down the picture.
// These numbers aren't taken from the scene, as the pointer's are, so that they check the scene.
fn color_aboard(tab: BrowserTab, x: F64, y: F64) -> TestColor {
  tab.color_at(css("canvas"), 330.0 + x * 20.0, 464.0 - y * 20.0)
}

fn is_water(color: TestColor) -> Bool { color.b > 190 and color.g > 120 and color.r < color.b - 30 }

fn is_wall(color: TestColor) -> Bool { color.r > 220 and 150 < color.g < 200 and color.b < 90 }

fn is_dark(color: TestColor) -> Bool { color.r < 90 and color.g < 90 and color.b < 110 }

test "the first picture has the sky, the sea, the hull, its walls and its water" {
  set_time_limit(16m)
  tab = open_page(has_gpu: true)
  (sky, sea, keel) =
    (color_aboard(tab, -15.0, 9.5), color_aboard(tab, -15.0, 4.0), color_aboard(tab, 0.75, 0.5))
  expect sky.r > 200 and sky.r > sky.b
  expect sea.r < 50 and sea.g > 100 and sea.b > 100
  expect keel.r > 170 and keel.g < 90
  expect is_wall(color_aboard(tab, -7.125, 3.0)) and is_dark(color_aboard(tab, -6.5, 3.0))

  // The water starts on the starboard part of the deck, and there's none below it.
  expect is_water(color_aboard(tab, 6.0, 7.2))
  expect is_dark(color_aboard(tab, -6.0, 7.2)) and is_dark(color_aboard(tab, 6.0, 6.5))
}

test "the wagons stand on the deck, under a lit lounge and a red funnel, and G and B are marked" {
  set_time_limit(16m)
  tab = open_page(has_gpu: true)
  (car, lorry) = (color_aboard(tab, -8.75, 8.05), color_aboard(tab, -3.7, 9.0))
  expect car.r > 190 and car.g < 120
  expect lorry.g > 130 and lorry.r < 100
  (lounge, funnel) = (color_aboard(tab, 8.5, 15.2), color_aboard(tab, 0.0, 18.1))
  expect lounge.r > 220 and lounge.b < 170
  expect funnel.r > 150 and funnel.g < 90

  // G is 10.7 m up, and the water holds it 0.07 m to starboard. B is at half her draft.
  (g, b) = (color_aboard(tab, 0.07, 10.72), color_aboard(tab, 0.0, 2.45))
  expect g.r > 240 and g.g > 240 and g.b > 240
  expect b.g > 220 and b.r < 120

  // The water is tipping her, so the curved arrow is red, and runs to starboard from above G.
  arrow = color_aboard(tab, 0.45, 12.12)
  expect arrow.r > 200 and arrow.g < 110 and is_dark(color_aboard(tab, -0.3, 12.12))
}

// ## The tools

// The picture is only drawn at the end, since each frame of it is slow in a test.
fn show_drag(tab: BrowserTab, tool: Tool, from: Place, to: Place) {
  tab.set_gpu_drawing(false)
  begin_drag(tab, tool, from, to)
  tab.set_gpu_drawing(true)
  wait(50ms)
}

fn let_go(tab: BrowserTab) {
  tab.pointer_up()
  wait(50ms)
}

test "a wall is shown as it's dragged, built when it's let go, and can be cut" {
  set_time_limit(16m)
  tab = open_page(has_gpu: true)
  tab.press("p")
  show_drag(tab, :wall, (4.125, 1.1), (4.3, 6.0))
  planned = color_aboard(tab, 4.125, 3.0)
  expect planned.r > 220 and planned.b > 150
  let_go(tab)
  expect is_wall(color_aboard(tab, 4.125, 3.0))

  show_drag(tab, :cut, (3.5, 2.5), (4.8, 3.5))
  doomed = color_aboard(tab, 4.125, 3.0)
  expect doomed.r > 220 and doomed.g < 110
  let_go(tab)
  expect is_dark(color_aboard(tab, 4.125, 3.0)) and is_wall(color_aboard(tab, 4.125, 5.0))
}

test "a cut that's dragged in from the sea is shown on the bulwark, and opens it" {
  set_time_limit(16m)
  tab = open_page(has_gpu: true)
  tab.press("p")
  show_drag(tab, :cut, (15.0, 8.9), (11.0, 8.1))
  doomed = color_aboard(tab, 11.875, 8.5)
  expect doomed.r > 220 and doomed.g < 110
  let_go(tab)
  expect is_dark(color_aboard(tab, 11.85, 8.5)) and is_wall(color_aboard(tab, 11.875, 7.5))
}

test "a cut that's taken back is seen to be wall again, while she's paused" {
  set_time_limit(16m)
  tab = open_page(has_gpu: true)
  tab.press("p")
  show_drag(tab, :cut, (-8.0, 2.5), (-6.0, 3.5))
  let_go(tab)
  expect is_dark(color_aboard(tab, -7.125, 3.0))
  tab.press("ctrl+z")
  wait(50ms)
  expect is_wall(color_aboard(tab, -7.125, 3.0)) and is_dark(color_aboard(tab, -6.5, 3.0))
}

test "a tanker is loaded where the deck is pressed" {
  set_time_limit(16m)
  tab = open_page(has_gpu: true)
  tab.press("p")
  expect is_dark(color_aboard(tab, -0.7, 9.9))
  show_drag(tab, :tanker, (0.1, 8.0), (0.1, 8.0))
  let_go(tab)
  expect color_aboard(tab, -0.7, 9.9).r > 150
}

// ## Under way

// When the camera rides along, her keel stays 476 pixels down the picture however she rolls.
fn pixel_riding(x: F64, y: F64) -> (F64, F64) { (330.0 + x * 20.0, 476.0 - y * 20.0) }

fn color_riding(tab: BrowserTab, x: F64, y: F64) -> TestColor {
  (across, down) = pixel_riding(x, y)
  tab.color_at(css("canvas"), across, down)
}

fn sail_unseen(tab: BrowserTab, time: Duration) {
  tab.set_gpu_drawing(false)
  wait(time)
  tab.set_gpu_drawing(true)
  wait(35ms)
}

fn pour_riding(tab: BrowserTab, x: F64, y: F64, time: Duration) {
  (across, down) = pixel_riding(x, y)
  tab.point_at(css("canvas"), across, down)
  tab.pointer_down()
  sail_unseen(tab, time)
}

test "poured water falls to the floor, and what's poured over the rail is seen to spill" {
  set_time_limit(16m)
  tab = open_page(has_gpu: true)
  tab.set_gpu_drawing(false)
  tab.click("Empty ship")
  tab.click("Ride along")
  tab.type("Swell height", "0")
  sail_unseen(tab, 1s)
  expect is_wall(color_riding(tab, 10.0, 6.875)) and is_dark(color_riding(tab, 2.0, 1.1))
  pour_riding(tab, 2.0, 5.0, 3s)
  expect color_riding(tab, 1.9, 3.0).b > 190 and color_riding(tab, 2.0, 1.1).b > 190

  tab.pointer_up()
  pour_riding(tab, -11.9, 10.5, 3s)
  expect figure(tab, "Spilled out") != "−0 t"

  // The spill is a scatter of drops, so this looks over a patch. Nothing else there is so blue.
  patch = List.filled_by(30, k => (-12.2 - F64(k % 6) * 0.15, 9.8 - F64(k / 6) * 0.3))
  expect patch.any(((x, y)) => is_spray(color_riding(tab, x, y)))
}

fn is_spray(color: TestColor) -> Bool { color.b > 225 and color.g > 200 and color.r < color.g }

test "the voyage goes on while the GPU is away, and is drawn again when it's back" {
  set_time_limit(16m)
  tab = open_page(has_gpu: true)
  tab.press("p")
  tab.set_gpu_drawing(false)
  tab.lose_gpu(missing_for: 3s)
  wait(2.5s)
  expect tab.is_visible("This page needs WebGPU to draw the ship.")
  tab.click("Pump dry")
  sail_unseen(tab, 4s)
  expect not tab.is_visible("This page needs WebGPU to draw the ship.")
  expect is_wall(color_aboard(tab, -7.125, 3.0)) and is_dark(color_aboard(tab, 6.0, 7.2))
}
