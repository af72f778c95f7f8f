// How her curve is drawn, scaled and read.
import test_tabs { BrowserTab, becomes_true, css, wait }
import ../helpers/pages { drag, figure, move_hand, open_paused, point_aboard, sides, water_aboard }
import ../lessons { Lesson }
import ../stability/loading { Loading }

with test_tabs

fn reading(tab: BrowserTab) -> List<Text> { tab.texts(css(".levers figcaption > span")) }

test "both lines can be read at every whole degree by the pointer" {
  set_time_limit(16m)
  tab = open_paused(:wet_deck, plot: :stability)
  width = tab.bounding_box(css(".chart")).width
  for heel in -60..=60 {
    tab.point_at(css(".chart"), (F64(heel + 60) / 120.0 * width).clamp(0.6, width - 0.6), 50.0)
    expect tab.attribute(css(".chart"), "aria-valuenow") == "{heel}"
    if heel == -20 {
      expect reading(tab) == ["At 20° port", "Lever −0.53 m", "Solid −0.81 m"]
    }

    if heel == 0 {
      expect reading(tab) == ["At 0°", "Lever 0.00 m", "Solid 0.00 m"]
    }
  }
}

test "the keys read them a degree at a time, or ten, as far as the ends" {
  set_time_limit(16m)
  tab = open_paused(:partitions, plot: :stability)
  expect reading(tab)[..2] == ["At 20° stbd", "Lever 0.76 m"]
  tab.press_in(css(".chart"), "shift+left")
  expect reading(tab)[..2] == ["At 10° stbd", "Lever 0.31 m"]
  heels = ["right", "end", "right", "left", "home", "left", "shift+right"].map(key => {
    tab.press(key)
    reading(tab)[0]
  })

  expect heels
    == ["11° stbd", "60° stbd", "60° stbd", "59° stbd", "60° port", "60° port", "50° port"].map(
      heel => "At {heel}"
    )
}

// The heels and levers that a line is drawn through, on a plot that runs to 1.5 m.
fn drawn(tab: BrowserTab, line: Str) -> List<(Int, F64)> {
  points = tab.attribute(css(".chart {line}"), "points") else panic("a line has points")
  points.words().list().filter_map(point => {
    (x, y) = point.cut(',')
    (((try x.to_float()) * 1.2 - 60.0).round().to_int_clamped(), 1.5 - (try y?.to_float()) * 0.03)
  })
}

test "each line is dashed from where the sea comes in on that side" {
  set_time_limit(16m)
  tab = open_paused(:wet_deck, plot: :stability)
  tab.click("Cut")
  move_hand(tab, ["shift+right"; 12])
  tab.press("down")
  tab.press("space")
  wait(500ms)
  expect sides(tab)[3] == "Sea comes in 22° 11°"
  expect tab.texts(css(".lever-scale text"))
    == ["−1.5 m", "−1 m", "−0.5 m", "0 m", "0.5 m", "1 m", "1.5 m"]
  for (line, due) in [(".free", 0.53), (".solid", 0.82)] {
    parts = [".dashed:first-child", "polyline:not(.dashed)", ".dashed:last-child"].map(
      part => drawn(tab, "{line} {part}")
    )
    expect parts.map(part => (part[0].0, part[part.size - 1].0, part.size))
      == [(-22, -60, 39), (-22, 11, 34), (11, 60, 50)]
    expect parts[2][9].0 == 20 and parts[2][9].1.is_near(due, 0.02)
  }
}

test "the marker follows her heel" {
  set_time_limit(16m)
  tab = open_paused(:wet_deck, plot: :stability)
  tab.click("Play")
  for _ in 0..3 {
    wait(3s)
    (chart, marker) = (tab.bounding_box(css(".chart")), tab.bounding_box(css(".marker text")))
    heel = ((marker.x + marker.width / 2.0 - chart.x) / chart.width - 0.5) * 120.0
    (degrees, side) = figure(tab, "Heel").cut_text("°")
    expect degrees.to_float() is some(shown) and heel.abs().is_near(shown, 0.3)
    expect side == (if heel > 0.0 { " stbd" } else { " port" })
  }
}

// ## The scale

// A curve that's flat but for one lever of one line.
fn range_with(heel: Heel, lever: F64, is_solid: Bool) -> F64 {
  flat = Station { lever: 0.0, solid_lever: 0.0, has_sunken_sill: false }
  odd = if is_solid { Station { ..flat, solid_lever: lever } } else { Station { ..flat, lever } }
  range_for(Curve { stations: List.filled_by(121, k => if k - 60 == heel { odd } else { flat }) })
}

test "the scale grows to hold a lever that rights her, and no other" (is_solid: Bool) {
  for (lever, due) in [(0.2, 1.5), (1.5, 1.5), (1.51, 2.0), (2.0, 2.0), (2.9, 3.0), (4.1, 5.0)] {
    for heel in [-60, -1, 1, 60] {
      righting = if heel > 0 { lever } else { -lever }
      expect range_with(heel, righting, is_solid) == due
      expect range_with(heel, -righting, is_solid) == 1.5
      expect range_with(0, righting, is_solid) == 1.5
    }
  }
}

test "a scale is labeled at its ends, and never crowded" {
  expect rulings(2.0) == [-2.0, -1.0, 0.0, 1.0, 2.0] and rulings(4.0).size == 9
  expect rulings(5.0) == [-5.0, -2.5, 0.0, 2.5, 5.0]
}

test "every lesson begins with a scale of 1.5 m" (lesson: Lesson) {
  expect range_for(Curve.of(Loading.of(lesson.ferry()))) == 1.5
}

test "the wet deck's tails run off the plot, where they have no dots but can still be read" {
  set_time_limit(16m)
  tab = open_paused(:wet_deck, plot: :stability)
  expect drawn(tab, ".free .dashed:last-child").last() is some((60, tail))
    and tail.is_near(-2.77, 0.01)
  expect tab.count(css(".chart circle")) == 2
  tab.press_in(css(".chart"), "end")
  expect reading(tab)[..2] == ["At 60° stbd", "Lever −2.77 m"]
  expect tab.count(css(".chart circle")) == 0
}

test "1,000 t in her starboard wing takes the scale to 2 m" {
  set_time_limit(16m)
  tab = open_paused(:empty_ship, plot: :stability)
  tab.set_frame_rate(30)
  drag(tab, :wall, (7.1, 1.0), (7.1, 6.8))
  for label in ["Roll", "Pour"] { tab.click(label) }
  tab.type("Swell height", "0")
  point_aboard(tab, (9.5, 6.4))
  tab.pointer_down()
  expect becomes_true(20s, () => 1000 <= water_aboard(tab) < 1100)
  tab.pointer_up()
  for label in ["Pause", "Stability"] { tab.click(label) }
  wait(500ms)
  expect tab.texts(css(".sides td"))[1].first_bytes(4).to_float() is some(to_port)
    and to_port.is_near(1.69, 0.03)
  expect tab.texts(css(".lever-scale text")) == ["−2 m", "−1 m", "0 m", "1 m", "2 m"]
}
