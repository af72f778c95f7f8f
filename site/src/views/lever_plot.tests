import test_tabs { BrowserTab, css, wait }
import ./stability { move_hand, open_stability }

with test_tabs

fn reading(tab: BrowserTab) -> List<Text> { tab.texts(css(".levers figcaption > span")) }

test "both lines can be read at every whole degree by the pointer" {
  set_time_limit(16m)
  tab = open_stability(:wet_deck)
  width = tab.bounding_box(css(".chart")).width
  for heel in -60..=60 {
    tab.point_at(css(".chart"), (F64(heel + 60) / 120.0 * width).clamp(0.6, width - 0.6), 50.0)
    expect tab.attribute(css(".chart"), "aria-valuenow") == "{heel}"
    if heel == -20 {
      expect reading(tab) == ["At 20° port", "Lever −0.53 m", "Solid −0.81 m"]
    }

    if heel == 0 {
      expect reading(tab) == ["At 0°", "Lever 0.00 m", "Solid 0.00 m"]
    }
  }
}

test "the keys read them a degree at a time, or ten, as far as the ends" {
  set_time_limit(16m)
  tab = open_stability(:partitions)
  expect reading(tab)[..2] == ["At 20° stbd", "Lever 0.76 m"]
  tab.press_in(css(".chart"), "shift+left")
  expect reading(tab)[..2] == ["At 10° stbd", "Lever 0.31 m"]
  heels = ["right", "end", "right", "left", "home", "left", "shift+right"].map(key => {
    tab.press(key)
    reading(tab)[0]
  })

  expect heels
    == ["11° stbd", "60° stbd", "60° stbd", "59° stbd", "60° port", "60° port", "50° port"].map(
      heel => "At {heel}"
    )
}

// The heels and levers that a line is drawn through, on a plot that runs to 3 m.
fn drawn(tab: BrowserTab, line: Str) -> List<(Int, F64)> {
  points = tab.attribute(css(".chart {line}"), "points") else panic("a line has points")
  points.words().list().filter_map(point => {
    (x, y) = point.cut(',')
    (((try x.to_float()) * 1.2 - 60.0).round().to_int_clamped(), 3.0 - (try y?.to_float()) * 0.06)
  })
}

test "each line is dashed from where the sea comes in on that side" {
  set_time_limit(16m)
  tab = open_stability(:wet_deck)
  tab.click("Cut")
  move_hand(tab, ["shift+right"; 12])
  tab.press("down")
  tab.press("space")
  wait(500ms)
  expect tab.texts(css(".sides tr"))[3] == "Sea comes in 22° 11°"
  expect tab.texts(css(".lever-scale text")) == ["−3 m", "−2 m", "−1 m", "0 m", "1 m", "2 m", "3 m"]
  for (line, due) in [(".free", 0.53), (".solid", 0.82)] {
    parts = [".dashed:first-child", "polyline:not(.dashed)", ".dashed:last-child"].map(
      part => drawn(tab, "{line} {part}")
    )
    expect parts.map(part => (part[0].0, part[part.size - 1].0, part.size))
      == [(-22, -60, 39), (-22, 11, 34), (11, 60, 50)]
    expect parts[2][9].0 == 20 and parts[2][9].1.is_near(due, 0.02)
  }
}

test "the marker follows her heel" {
  set_time_limit(16m)
  tab = open_stability(:wet_deck)
  tab.click("Play")
  for _ in 0..3 {
    wait(3s)
    (chart, marker) = (tab.bounding_box(css(".chart")), tab.bounding_box(css(".marker text")))
    heel = ((marker.x + marker.width / 2.0 - chart.x) / chart.width - 0.5) * 120.0
    (degrees, side) = tab.texts(css(".balance dd"))[1].cut_text("°")
    expect degrees.to_float() is some(shown) and heel.abs().is_near(shown, 0.3)
    expect side == (if heel > 0.0 { " stbd" } else { " port" })
  }
}

test "the scale grows to hold a long lever" {
  ranges = [2.9, -3.2, 4.1].map(lever => range_for(Curve {
    stations: List.filled(121, Station {
      lever: 0.0,
      solid_lever: lever,
      has_sunken_opening: false,
    }),
  }))

  expect ranges == [3, 4, 6]
}
