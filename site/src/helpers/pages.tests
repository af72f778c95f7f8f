// How a test opens the page, works its tools and reads its panel.
import shading { vec2 }
import test_tabs { BrowserTab, css, open_blank_tab, wait }
import ../controls { Plot }
import ../hand { Tool }
import ../lessons { Lesson }
import ../views/toolbar { key_for }
import ../world { World }
import ./basics { Place }
import ./voyages { seen_at }

// ## Opening it

// Beside the panel, the picture is then 660 by 620 pixels, which makes 20 to a meter.
const usual_window = (980, 620)
const usual_picture = vec2(660.0, 620.0)

// The first lesson is under way. Nothing is drawn without a GPU, which is much quicker.
pub fn open_page(
  window: (Int, Int) = usual_window,
  has_gpu: Bool = false,
  has_touch: Bool = false,
) -> BrowserTab {
  tab = open_blank_tab()
  if has_gpu { tab.add_gpu() }
  if has_touch { tab.add_touch_screen() }
  tab.resize(window.0, window.1)
  tab.visit("/")
  if has_gpu { wait(50ms) }
  tab
}

// A lesson is paused as it begins, and the panel has caught up with it.
pub fn open_paused(
  lesson: Lesson,
  plot: Plot = :roll,
  window: (Int, Int) = usual_window,
  has_touch: Bool = false,
) -> BrowserTab {
  tab = open_page(window: window, has_touch: has_touch)
  for label in ["Pause", lesson.title, plot.label] { tab.click(label) }
  wait(if plot == :stability { 500ms } else { 100ms })
  tab
}

// ## The pointer and the fingers

// The pixel of the picture that shows a place aboard. The window has to be the usual one, and she
// has to be where she was as her lesson began.
fn pixel_of(tab: BrowserTab, at: Place) -> (F64, F64) {
  title = tab.texts(css(".lessons [aria-selected=true]"))[0]
  var voyage = World(
    Lesson.all.first_where(lesson => lesson.title == title) else panic("no lesson is {title}")
  )
  voyage.pixels = usual_picture
  :seen(seen) = seen_at(voyage, at) else panic("it's a point of the picture")
  (F64(seen.x * usual_picture.x), F64(seen.y * usual_picture.y))
}

// How far down the window a height aboard is. The picture shows at least 33 m by 31 m, and as the
// first lesson begins, its middle is 7.7 m above her keel.
pub fn pixels_down_to(tab: BrowserTab, height: F64) -> F64 {
  picture = tab.bounding_box(css("canvas"))
  picture.y
    + picture.height / 2.0
    + (7.7 - height) * min(picture.width / 33.0, picture.height / 31.0)
}

pub fn point_aboard(tab: BrowserTab, at: Place) {
  (x, y) = pixel_of(tab, at)
  tab.point_at(css("canvas"), x, y)
}

pub fn begin_drag(tab: BrowserTab, tool: Tool, from: Place, to: Place) {
  tab.click(tool.label)
  point_aboard(tab, from)
  tab.pointer_down()
  point_aboard(tab, to)
}

// It waits for her curve to follow.
pub fn drag(tab: BrowserTab, tool: Tool, from: Place, to: Place) {
  begin_drag(tab, tool, from, to)
  tab.pointer_up()
  wait(500ms)
}

pub fn touch_aboard(tab: BrowserTab, finger: Int, at: Place) {
  (x, y) = pixel_of(tab, at)
  tab.finger_down(css("canvas"), x, y, finger: finger)
  wait(100ms)
}

pub fn slide_aboard(tab: BrowserTab, finger: Int, to: Place) {
  (x, y) = pixel_of(tab, to)
  tab.finger_move(css("canvas"), x, y, finger: finger)
  wait(100ms)
}

pub fn lift(tab: BrowserTab, finger: Int) {
  tab.finger_up(finger: finger)
  wait(100ms)
}

// ## The keys

// Presses these keys wherever the focus is, and lets the panel follow each.
pub fn press_each(tab: BrowserTab, keys: [Str]) {
  for key in keys {
    tab.press(key)
    wait(100ms)
  }
}

// Gives the picture the focus, and presses these keys. The hand starts amidships, just over the
// deck.
pub fn move_hand(tab: BrowserTab, keys: [Str]) {
  tab.focus(css("canvas"))
  for key in keys { tab.press(key) }
}

// Holds Space while it presses these keys.
pub fn drag_by_keys(tab: BrowserTab, tool: Tool, keys: [Str]) {
  tab.press(key_for(tool))
  tab.key_down("space")
  for key in keys { tab.press(key) }
  wait(100ms)
  tab.key_up("space")
  wait(100ms)
}

// ## Reading the panel

// One figure of the ledger or the balance, by its name, such as "Poured" or "Wagons".
pub fn figure(tab: BrowserTab, name: Str) -> Text {
  index = tab.texts(css(".ledger dt, .balance dt")).find(name) else panic("there's no {name}")
  tab.texts(css(".ledger dd, .balance dd"))[index]
}

// Poured, Pumped, Spilled in and Spilled out.
pub fn ledger(tab: BrowserTab) -> List<Text> { tab.texts(css(".ledger dd")) }

// In tonnes, which have to be written as in "1,512 t".
pub fn water_aboard(tab: BrowserTab) -> Int {
  shown = tab.texts(css(".aboard strong"))
  tonnes = shown[0].replace(",", "").replace(" t", "").to_int() else panic("it's not in tonnes")
  expect shown == ["{tonnes.with_commas()} t"]
  tonnes
}

// Widest heel and If frozen.
pub fn widest_heels(tab: BrowserTab) -> List<Text> { tab.texts(css(".plot strong")) }

// GM, Solid GM, Lost to free water and Rests at.
pub fn overall(tab: BrowserTab) -> List<Text> { tab.texts(css(".overall dd")) }

// The rows of her stability on each side, under their heading.
pub fn sides(tab: BrowserTab) -> List<Text> { tab.texts(css(".sides tr")) }

pub fn degrees_in(text: Str) -> F64? { text.cut_text("°").0.to_float() }
