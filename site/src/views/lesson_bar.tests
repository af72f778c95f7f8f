// Turning from lesson to lesson, and starting one over.
import test_tabs { css, wait }
import ../helpers/pages { figure, lift, open_page, open_paused, touch_aboard, water_aboard }

with test_tabs

test "the first lesson advises a gap, warns against walls, and points to Partitions" {
  tab = open_page()
  text = tab.texts(css(".lesson p"))[0]
  expect text.contains("Cut a gap at the foot of the starboard bulwark")
  expect text.contains("Walls drawn now would only pen the water on the low side")
  expect text.contains("See Partitions for walls that were there from the start")
}

test "a stray arrow key on the lessons doesn't throw away the student's ship" {
  set_time_limit(16m)
  tab = open_paused(:full_tank, has_touch: true)
  tab.click("Cars")
  touch_aboard(tab, 1, (0.1, 8.0))
  lift(tab, 1)
  tab.press_in("Full tank", "right")
  wait(100ms)
  expect figure(tab, "Wagons") == "400 t"
  tab.press("left")
  wait(100ms)
  expect figure(tab, "Wagons") == "440 t"
}

test "the swell belongs to a lesson, and the tool, the camera and the pause to the student" {
  set_time_limit(16m)
  tab = open_paused(:roll_tank)
  for label in ["Tank", "Ride along"] { tab.click(label) }
  tab.type("Period", "11")
  for (label, due) in [
    ("Loose cargo", "8.00 s"), ("Roll tank", "11.00 s"), ("Start over", "8.50 s"),
  ] {
    tab.click(label)
    wait(100ms)
    expect tab.texts(css(".figure"))[1] == due
    expect tab.is_checked("Ride along") and tab.is_visible("Play")
    expect tab.texts(css(".tools [aria-pressed=true]")) == ["Tank"]
  }
}

type Errand = visit(Lesson) | start_over | pump_dry | flip_lashings | flip_sprinklers | calm_sea
type Errands = List<Errand> where it.size <= 10

// What the panel should show of a lesson.
data Shown { water: Int, height: F64, is_lashed: Bool, has_sprinklers_on: Bool }

fn at_first(lesson: Lesson) -> Shown {
  Shown {
    water: lesson.ferry().hold.drops.size,
    height: lesson.height,
    is_lashed: lesson.is_lashed(),
    has_sprinklers_on: lesson.has_sprinklers_on(),
  }
}

test "each lesson stays as it was left, until it's started over" (errands: Errands) {
  set_time_limit(16m)
  tab = open_paused(:wet_deck)
  var lesson = Lesson.wet_deck, due = Map.of(Lesson.all, one => (one, at_first(one)))
  for errand in errands {
    match errand {
      :visit(next) => {
        tab.click(next.title)
        lesson = next
      }
      :start_over => {
        tab.click("Start over")
        due[lesson] = at_first(lesson)
      }
      :pump_dry => {
        wait(100ms)
        expect tab.is_disabled("Pump dry") == (due[lesson].water == 0)
        if due[lesson].water > 0 { tab.click("Pump dry") }
        due[lesson].water = 0
      }
      :flip_lashings => {
        tab.click("Lashings")
        due[lesson].is_lashed = not due[lesson].is_lashed
      }
      :flip_sprinklers => {
        tab.click("Sprinklers")
        due[lesson].has_sprinklers_on = not due[lesson].has_sprinklers_on
      }
      :calm_sea => {
        tab.type("Swell height", "0")
        due[lesson].height = 0.0
      }
    }
  }

  for each_lesson, shown in due {
    tab.click(each_lesson.title)
    wait(100ms)
    expect water_aboard(tab) == shown.water
    expect tab.texts(css(".figure"))[0] == "{shown.height.to_fixed(2)} m"
    expect tab.is_checked("Lashings") == shown.is_lashed
    expect tab.is_checked("Sprinklers") == shown.has_sprinklers_on
  }
}
