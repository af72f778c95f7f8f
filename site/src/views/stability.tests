// The figures of her stability, and how they keep up with her.
import test_tabs { BrowserTab, becomes_true, css, wait }
import ../helpers/pages { degrees_in, drag, move_hand, open_page, open_paused, overall, sides }
import ../helpers/voyages { curve_of, pour_until, without_swell }
import ../stability/curve { Station }
import ../world { World }

with test_tabs

const wet_deck_figures: List<Text> = ["Danger: −2.84 m", "1.89 m", "4.73 m", "7.5° port, 7.5° stbd"]
const dry_figures: List<Text> = ["2.02 m", "2.02 m", "0.00 m", "0.0°"]

test "the switch begins on Roll, works by keyboard, and stays from lesson to lesson" {
  set_time_limit(16m)
  tab = open_page()
  expect tab.is_visible("If frozen0.0°") and not tab.is_visible("Solid GM")
  tab.press_in("Roll", "right")
  for label in ["Full tank", "Start over"] { tab.click(label) }
  expect tab.is_visible("Solid GM") and tab.count(css(".twin")) == 0
  tab.press_in("Stability", "left")
  expect tab.count(css("figcaption .twin")) == 1 and not tab.is_visible("Solid GM")
}

test "the wet deck's GM is marked as a danger, and the figures follow the pump while she's paused" {
  set_time_limit(16m)
  tab = open_paused(:wet_deck, plot: :stability)
  expect overall(tab) == wet_deck_figures and tab.count(css(".peril")) == 1
  expect sides(tab) == [
    "Heeled to Port Starboard",
    "Greatest lever 0.66 m at 24° 0.66 m at 24°",
    "Vanishes 36° 36°",
    "Sea comes in 22° 22°",
  ]

  tab.click("Pump dry")
  wait(500ms)
  expect overall(tab) == dry_figures and tab.count(css(".peril")) == 0
}

test "a tanker to starboard shows on each side's own figures" {
  set_time_limit(16m)
  tab = open_paused(:empty_ship, plot: :stability)
  expect overall(tab) == ["2.22 m", "2.22 m", "0.00 m", "0.0°"]
  tab.click("Tankers")
  move_hand(tab, ["shift+right"; 10])
  tab.press("space")
  wait(500ms)
  expect overall(tab) == ["2.05 m", "2.05 m", "0.00 m", "6.9° stbd"]
  expect sides(tab)[1..3] == ["Greatest lever 1.24 m at 25° 0.78 m at 25°", "Vanishes 41° 37°"]
}

test "a rest at which the sea comes in is marked as flooding, and one on her other side isn't" {
  set_time_limit(16m)
  tab = open_paused(:empty_ship, plot: :stability)
  for x in [F32(9.9), 6.6, 3.4] { drag(tab, :tanker, (x, 8.0), (x, 8.0)) }
  expect_rests(tab, "13.4° stbd", "22° 22°", dangers: 0)
  drag(tab, :cut, (15.0, 7.6), (11.7, 7.1))
  expect_rests(tab, "Danger: 13.4° stbd (flooding)", "22° 10°", dangers: 1)
  expect overall(tab)[0] == "1.73 m"
  tab.click("Undo")
  wait(500ms)
  expect_rests(tab, "13.4° stbd", "22° 22°", dangers: 0)
  drag(tab, :cut, (-15.0, 7.6), (-11.7, 7.1))
  expect_rests(tab, "13.4° stbd", "10° 22°", dangers: 0)
}

fn expect_rests(tab: BrowserTab, rests: Str, sea: Str, dangers: Int = 0) {
  expect overall(tab)[3] == rests and sides(tab)[3] == "Sea comes in {sea}"
  expect tab.count(css(".whole .peril")) == dangers and tab.count(css(".whole svg")) == dangers
}

test "a gap in the wet deck's bulwark is above both of her rests" {
  set_time_limit(16m)
  tab = open_paused(:wet_deck, plot: :stability)
  drag(tab, :cut, (15.0, 7.6), (11.7, 7.1))
  expect_rests(tab, "7.5° port, 7.6° stbd", "22° 11°")
}

test "of the fire drill's two rests with 1,000 t on deck, only the one by the gap is flooding" {
  set_time_limit(120s)
  var voyage = World(:fire_drill)
  pour_until(edit voyage, (0.1, 9.0), without_swell(:fire_drill), 1000)
  voyages.drag(edit voyage, :cut, (15.0, 7.6), (11.7, 7.1))
  rests = rests_of(curve_of(voyage))
  expect rests.map(rest => degrees_in(rest.text())?.round()) == [some(17.0), some(17.0)]
  expect rests[0].text().ends_with("° port") and rests[1].text().ends_with("° stbd (flooding)")
}

type Degrees = Int where -59 <= it <= 59
type Hundredths = Int where -8 <= it <= 8
type Margin = Int where -2 <= it <= 2

// She rests within a rounding of a whole degree. The sea comes in about that far to each side, or
// never. What's due is read from the panel's own words.
test "a rest is flooding just if its heel, as shown, has reached the sea's for its side" (
  degrees: Degrees,
  hundredths: Hundredths,
  to_port: Margin?,
  to_starboard: Margin?,
) {
  levers = Curve {
    stations: List.filled_by(121, k => Station {
      lever: F64(k - 60 - degrees) - F64(hundredths) / 100.0,
      solid_lever: 0.0,
      has_sunken_sill: [(60 - k, to_port), (k - 60, to_starboard)].any(
        ((heel, margin)) => margin is some(extra) and heel >= max(degrees.abs() + extra, 0)
      ),
    }),
  }

  [rest] = rests_of(levers) else panic("a straight line has one rest")
  is_due = [(Side.port, "stbd"), (Side.starboard, "port")].any(((side, other)) => {
    sea = degrees_in(sea_text(levers, side)) else return false
    not rest.text().contains(other) and degrees_in(rest.text()) is some(heel) and heel >= sea
  })

  expect rest.text().ends_with(" (flooding)") == is_due and rest.is_flooding == is_due
}

// One of these waits falls while the wet deck's curve is being worked out.
test "another lesson's figures never show, whenever the lesson is turned" {
  set_time_limit(16m)
  tab = open_paused(:wet_deck)
  for milliseconds in 0..70 by 5 {
    for label in ["Wet deck", "Roll"] { tab.click(label) }
    wait(400ms)
    tab.click("Stability")
    wait(Duration.from_ms(milliseconds))
    tab.click("Empty ship")
    always(() => overall(tab)[0] is "…" | "2.22 m", () => wait(500ms))
    expect overall(tab)[0] == "2.22 m"
  }
}

test "figures from before a spell on Roll aren't shown again" {
  set_time_limit(16m)
  tab = open_paused(:wet_deck, plot: :stability)
  for label in ["Roll", "Pump dry"] { tab.click(label) }
  wait(5s)
  tab.click("Stability")
  expect overall(tab) == ["…"; 4]
  wait(500ms)
  expect overall(tab) == dry_figures
}

const no_curve = "She has capsized, and has no curve until she's salvaged."

test "the fire drill leaves her no rest, and then no curve until she's salvaged" {
  set_time_limit(16m)
  tab = open_page()
  tab.set_frame_rate(30)
  tab.click("Fire drill")
  wait(45s)
  tab.click("Stability")
  expect becomes_true(60s, () => tab.is_visible("She can't stay up"))
  expect sides(tab)[1..3] == ["Greatest lever none none", "Vanishes none none"]
  expect becomes_true(60s, () => tab.is_visible("She has capsized."))
  always(() => tab.is_visible(no_curve) and tab.count(css(".chart")) == 0, () => wait(1s))

  tab.click("Empty ship")
  expect not tab.is_visible(no_curve)
  tab.click("Fire drill")
  wait(500ms)
  expect tab.is_visible(no_curve)

  for label in ["Sprinklers", "Salvage her"] { tab.click(label) }
  wait(500ms)
  expect overall(tab) == dry_figures and not tab.is_visible(no_curve)
}

// The two tabs are open together, so that their frames fall at the same moments.
test "looking at her stability changes nothing about a minute on the wet deck" {
  set_time_limit(16m)
  (rolling, surveyed) = (open_page(), open_page())
  for tab in [rolling, surveyed] { tab.set_frame_rate(30) }
  surveyed.click("Stability")
  panel = css(".ledger dd, .balance dd")
  var seen = Set<List<Text>>()
  for _ in 0..60 {
    wait(1s)
    expect rolling.texts(panel) == surveyed.texts(panel)
    seen.add(rolling.texts(panel))
  }

  expect seen.size > 30 and overall(surveyed) == wet_deck_figures
}

test "the Tab key comes to each term, which is then explained" {
  set_time_limit(16m)
  tab = open_paused(:wet_deck, plot: :stability)
  var unexplained = Term.all.list()
  for _ in 0..20 {
    tab.press("tab")
    wait(400ms)
    unexplained.retain(term => not tab.is_visible(term.meaning))
  }

  expect unexplained == []
}
