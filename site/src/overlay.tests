import test_tabs { BrowserTab, css, wait }
import ./page_helpers {
  Hand, first_dollars, funds, open_page, open_paused, press_times, reading, spot_at,
}

with test_tabs

// How many pixels from the window's left edge the middle of something is.
fn middle(tab: BrowserTab, selector: Str) -> F64 {
  box = tab.bounding_box(css(selector))
  box.x + box.width / 2.0
}

test "the first hollow has an amber label, which a tool works through, and which goes with it" {
  set_time_limit(4m)
  tab = open_paused()
  expect reading(tab, ".depth") == "43 cm" and tab.count(css(".impassable")) == 0
  expect (middle(tab, ".depth") / 25.0 - 24.45).abs() < 0.05

  y = (tab.bounding_box(css(".depth")).y + 9.0 - 300.0) / 25.0
  Hand.mouse.work_at(tab, spot_at(24.5, y), held_for: 1s)
  expect funds(tab) == 54_192 and tab.count(css(".depth")) == 0
}

test "a label stays with its hollow as the view zooms, and goes when that's out of view" {
  set_time_limit(4m)
  tab = open_paused()
  press_times(tab, "+", 3)
  expect (middle(tab, ".depth") - 450.0 - 6.45 * 25.0 * 1.25 * 1.25 * 1.25).abs() < 1.0

  press_times(tab, "+", 3)
  expect tab.count(css(".depth")) == 0
}

test "on a phone, the hollow that the bus waits for has a red label" {
  set_time_limit(4m)
  tab = open_page(:phone)
  wait(45s)
  expect reading(tab, ".impassable") == "70 cm" and 0.0 < middle(tab, ".impassable") < 390.0
}

test "Gravel's marker shows the price of leveling its reach, for as long as there is one" {
  set_time_limit(4m)
  tab = open_paused()
  for (key, x, price) in [("1", 2.0, ""), ("2", 24.5, ""), ("1", 24.5, "$20,808")] {
    tab.press(key)
    Hand.mouse.move_to(tab, spot_at(x, -2.0))
    wait(100ms)
    expect reading(tab, ".price") == price
  }

  expect middle(tab, ".price") == middle(tab, ".depth")
  expect not tab.bounding_box(css(".price")).overlaps(tab.bounding_box(css(".depth")))

  Hand.mouse.work_at(tab, spot_at(24.5, -0.5))
  rest = first_dollars(reading(tab, ".price"))
  expect 0 < rest < 20_808 and funds(tab) - rest == 75_000 - 20_808

  Hand.mouse.work_at(tab, spot_at(24.5, -0.5), held_for: 1s)
  expect tab.count(css(".price")) == 0
}
