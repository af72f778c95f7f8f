// The ledger, the balance, the sliders and the switches.
import test_tabs { css, wait }
import ../helpers/pages { figure, ledger, open_page, open_paused, water_aboard }
import ../hand { Tool }

with test_tabs

test "the panel gives the full tank's loading, and counts what's pumped" {
  tab = open_paused(:full_tank)
  expect ledger(tab) == ["+400 t", "−0 t", "+0 t", "−0 t"]

  // G is (12,400 × 10.9 + 400 × 2.25 + 80 × 7.75 + 320 × 9) / 13,200 meters up.
  expect tab.texts(css(".balance dd")) == ["400 t", "0.0°", "10.57 m", "0.00 m"]

  tab.click("Pump dry")
  wait(100ms)
  expect ledger(tab) == ["+400 t", "−400 t", "+0 t", "−0 t"]
  expect water_aboard(tab) == 0
  tab.click("Start over")
  wait(100ms)
  expect water_aboard(tab) == 400
}

test "no tool's button, switch or slider pours or pumps the full tank by itself" {
  set_time_limit(16m)
  tab = open_paused(:full_tank)
  for label in ["Play", "Lashings", "Ride along"].list() + Tool.all.map(tool => tool.label) {
    tab.click(label)
    wait(100ms)
  }

  tab.type("Swell height", "1")
  tab.type("Period", "9")
  wait(100ms)
  expect ledger(tab) == ["+400 t", "−0 t", "+0 t", "−0 t"]
}

test "the sliders show their settings, and the sprinklers follow their switch" {
  set_time_limit(16m)
  tab = open_page()
  tab.click("Fire drill")
  expect tab.texts(css(".figure")) == ["4.50 m", "12.00 s"] and tab.is_checked("Sprinklers")
  tab.click("Sprinklers")
  tab.type("Swell height", "0")
  tab.type("Period", "7.5")
  wait(1s)
  expect tab.texts(css(".figure")) == ["0.00 m", "7.50 s"]
  dry = ledger(tab)
  wait(1s)
  expect ledger(tab) == dry
  tab.click("Sprinklers")
  wait(1s)
  expect figure(tab, "Poured") != dry[0]
}
