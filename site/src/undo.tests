import test_tabs { BrowserTab, becomes_true, css, wait }
import ./page_helpers {
  Hand, book_rows, build, color_at, date, draw, funds, is_gravel, is_water, open_page, open_paused,
  picture_pixel, press_times, reading, resume, spot_at,
}

with test_tabs

fn click_undo(tab: BrowserTab) {
  tab.click("Undo")
  wait(100ms)
}

fn has_pipe_at(tab: BrowserTab, x: F64) -> Bool {
  draw(tab)
  cap = color_at(tab, x, -3.35)
  cap.r > 200 and cap.b < 100
}

test "Z takes back a stroke of Gravel once it's let go, and the pond and its label return" {
  set_time_limit(4m)
  tab = open_paused()
  expect tab.is_disabled("Undo")

  Hand.mouse.put_down(tab, spot_at(24.5, -2.0))
  wait(1s)
  press_times(tab, "z", 1)
  draw(tab)
  expect funds(tab) == 54_192 and tab.is_disabled("Undo") and is_gravel(color_at(tab, 24.4, 0.3))

  Hand.mouse.lift(tab)
  wait(100ms)
  expect tab.is_enabled("Undo")

  press_times(tab, "z", 1)
  draw(tab)
  expect tab.is_visible("Undone. You got back $20,808.") and funds(tab) == 75_000
  expect reading(tab, ".depth, .price") == "43 cm | $20,808" and tab.count(css(".impassable")) == 0
  expect is_water(color_at(tab, 24.4, 0.3)) and tab.is_disabled("Undo")
}

test "Undo takes out just the last pipe, after a refused press and the plow, and only once" {
  set_time_limit(4m)
  tab = open_paused()
  for x in [5.5, 10.7, 11.0] { build(tab, "Cooling pipe", x) }
  expect funds(tab) == 57_000 and has_pipe_at(tab, 10.65)

  tab.click("Plow")
  Hand.mouse.drag(tab, spot_at(1.0, 0.0), spot_at(35.0, 0.0))
  click_undo(tab)
  expect funds(tab) == 66_000 and has_pipe_at(tab, 5.55) and not has_pipe_at(tab, 10.65)

  press_times(tab, "z", 1)
  expect funds(tab) == 66_000 and tab.count(css(".toast")) == 1

  build(tab, "Cooling pipe", 11.0)
  tab.press("o")
  expect book_rows(tab)[0] == "Year 1 $0 $0 $0 $0 $0 $18,000 $57,000 1.04 m²"
}

test "Undo takes out the second layer of insulation, and leaves the road as high as it was" {
  set_time_limit(4m)
  tab = open_paused()
  for _ in 0..2 { build(tab, "Insulation", 20.0) }
  expect funds(tab) == 72_300

  click_undo(tab)
  draw(tab)
  foam = color_at(tab, 20.0, 0.44)
  expect funds(tab) == 73_650 and foam.r > 200 and foam.g < 150
  expect is_gravel(color_at(tab, 20.0, 0.34))

  build(tab, "Gravel", 20.0)
  expect reading(tab, ".advice") == "The road is already level there."

  for _ in 0..2 {
    build(tab, "Insulation", 20.0)
    expect funds(tab) == 72_300
  }

  expect reading(tab, ".advice") == "There's no room for more insulation there."
}

test "a Fill now is undone with its call-out, once the office is closed" {
  set_time_limit(4m)
  tab = open_paused()
  tab.press("o")
  tab.type("Depth", "0")
  tab.click("Fill now")
  wait(100ms)
  press_times(tab, "z", 1)
  expect funds(tab) == 52_192 and tab.count(css("[aria-label=Undo]:disabled")) == 1

  tab.click("Back to the road")
  press_times(tab, "z", 1)
  expect tab.is_visible("Undone. You got back $22,808.")

  tab.press("o")
  expect reading(tab, ".quote strong") == "$22,808"
  expect book_rows(tab)[0] == "Year 1 $0 $0 $0 $0 $0 $0 $75,000 1.04 m²"
}

test "the chance outlasts a pause and the help, but not ten seconds of the world's time" {
  set_time_limit(32m)
  for (key, time, is_in_time) in [
    ("p", 9s, true),
    ("p", 11s, false),
    ("f", 2200ms, true),
    ("f", 3s, false),
  ] {
    tab = open_paused()
    build(tab, "Cooling pipe", 5.5)
    wait(20s)
    tab.press("?")
    wait(20s)
    tab.press("escape")
    tab.press(key)
    wait(time)
    expect funds(tab) == 70_000 and tab.is_enabled("Undo") == is_in_time

    if is_in_time { click_undo(tab) } else { press_times(tab, "z", 1) }
    expect funds(tab) == (if is_in_time { 79_000 } else { 70_000 })
    expect not is_in_time or reading(tab, ".date dd") == "August"
    expect has_pipe_at(tab, 5.55) == not is_in_time
    tab.close()
  }
}

test "gravel that the bus has crossed can't be undone" {
  set_time_limit(4m)
  tab = open_paused()
  Hand.mouse.work_at(tab, spot_at(24.5, -2.0), held_for: 1s)
  resume(tab)
  wait(1s)
  expect tab.is_enabled("Undo")

  wait(5s)
  expect tab.is_disabled("Undo")
  expect becomes_true(4s, () => tab.is_visible("A smooth ride. Fares bring in $8,000."))
  expect funds(tab) == 62_192
}

test "June's order ends the chance, and so does a new road" {
  set_time_limit(8m)
  tab = open_page()
  tab.press("o")
  tab.click("Every June")
  tab.press("escape")
  wait(34s)
  build(tab, "Insulation", 20.0)
  expect date(tab) == "Year 2 | June" and tab.is_enabled("Undo")
  expect becomes_true(5s, () => reading(tab, ".toast").starts_with("The crew filled the road"))
  expect tab.is_disabled("Undo")

  build(tab, "Insulation", 2.0)
  expect tab.is_enabled("Undo")

  tab.click("New road")
  tab.click("Start over")
  expect tab.is_disabled("Undo")

  press_times(tab, "z", 3)
  wait(200ms)
  expect funds(tab) == 75_000 and tab.count(css(".toast")) == 0
}

test "a finger's pipe is undone by a tap, but not while a finger is down with a tool" {
  set_time_limit(4m)
  tab = open_page(:phone)
  tab.tap("Cooling pipe")
  tab.tap(css("canvas"))
  wait(100ms)
  expect funds(tab) == 66_000

  // The first wait ends before the finger's stroke starts.
  tab.tap("Plow")
  Hand.finger.put_down(tab, picture_pixel(195.0, 390.0))
  for time in [100ms, 300ms] {
    expect tab.is_disabled("Undo")
    tab.press("z")
    wait(time)
  }

  Hand.finger.lift(tab)
  wait(100ms)
  expect funds(tab) == 66_000

  tab.tap("Undo")
  wait(100ms)
  expect funds(tab) == 75_000
}

test "within one frame, Z takes back the stroke before it, and never a Fill now after it" {
  set_time_limit(4m)
  tab = open_paused()
  tab.press("3")
  Hand.mouse.put_down(tab, spot_at(5.5, 3.0))
  Hand.mouse.lift(tab)
  press_times(tab, "z", 1)
  expect funds(tab) == 75_000 and tab.is_visible("Undone. You got back $9,000.")

  for key in ["z", "o", "home"] { tab.press(key) }
  tab.click("Fill now")
  wait(100ms)
  expect funds(tab) == 52_192
}

test "the keys still work once Undo has been pressed and is disabled, and the help lists its key" {
  set_time_limit(4m)
  tab = open_paused()
  build(tab, "Cooling pipe", 5.5)
  click_undo(tab)
  tab.press("?")
  expect reading(tab, ".help .shortcuts").contains("Undo Z")
}
