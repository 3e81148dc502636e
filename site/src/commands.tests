import test_tabs { BoundingBox, BrowserTab, becomes_true, css, wait }
import ./page_helpers {
  Hand, color_at, date, draw, funds, key_of, open_page, open_paused, press_command, press_times,
  reading, spot_at,
}

with test_tabs

test "a pause stops the calendar but not the crew, and fast forward is four times as fast" {
  set_time_limit(4m)
  tab = open_page()
  tab.click("Pause")
  wait(8s)
  tab.press("3")
  Hand.mouse.work_at(tab, spot_at(5.0, 3.0))
  expect reading(tab, ".date dd") == "July" and funds(tab) == 66_000

  tab.press("f")
  wait(5750ms)
  expect reading(tab, ".date dd") == "January"
  expect tab.attribute("Fast forward", "aria-pressed") == "true"
  expect tab.attribute("Pause", "aria-pressed") == "false"
}

test "a new road is only started if that's confirmed" {
  set_time_limit(4m)
  tab = open_page()
  wait(9s)
  tab.click("New road")
  tab.click("Cancel")
  wait(200ms)
  expect funds(tab) == 79_000

  tab.click("New road")
  tab.click("Start over")
  wait(200ms)
  expect reading(tab, ".dashboard dd") == "July | 10 °C | $75,000"
    and tab.count(css(".marks li")) == 0
}

test "the help stops the world, and shows that the ground has settled by what has drained" {
  set_time_limit(4m)
  tab = open_page()
  tab.click("How it works")
  wait(8s)
  expect reading(tab, ".date dd") == "July"
  expect reading(tab, ".ledger dt") == "Ice drained | Ground settled | Soil lost"
  expect reading(tab, ".ledger dd") == "1.04 m² | 1.04 m² | 0.00 m²"

  tab.click("Back to the road")
  wait(8s)
  expect reading(tab, ".date dd") == "August"
}

test "the view of temperatures shows thawed ground warm and frozen ground cold, and reads them out" {
  set_time_limit(4m)
  tab = open_page()
  tab.press("t")
  draw(tab)
  (thawed, frozen) = (color_at(tab, 2.0, 0.6), color_at(tab, 2.0, 6.0))
  expect thawed.r > 180 and thawed.r > thawed.b + 40 and frozen.b > 180 and frozen.b > frozen.r + 50
  expect reading(tab, ".heat-scale strong") == "Point at the ground"

  Hand.mouse.move_to(tab, spot_at(2.0, 9.0))
  wait(100ms)
  expect reading(tab, ".heat-scale strong") == "Here -3.0 °C"
}

test "holding P down leaves the world paused" {
  set_time_limit(4m)
  tab = open_page()
  tab.key_down("p")
  tab.key_repeat("p")
  tab.key_up("p")
  expect tab.attribute("Pause", "aria-pressed") == "true"
}

test "the help lists each tool's key under the name that's on its button" {
  set_time_limit(4m)
  tab = open_page()
  tab.press("?")
  expect reading(tab, ".help .shortcuts")
    .starts_with("Gravel 1 Insulation 2 Cooling pipe 3 Plow 4 Look 5")
}

// The page's words and buttons, and where the first hollow's label and any crosshair are.
fn appearance(tab: BrowserTab) -> (Text, List<BoundingBox>) {
  wait(100ms)
  (tab.screen(), tab.bounding_boxes(css(".depth, .crosshair")))
}

// Without this, a loop over the commands could skip one unnoticed.
test "every command's key changes the page" {
  set_time_limit(4m)
  tab = open_paused()
  tab.press("3")
  Hand.mouse.work_at(tab, spot_at(18.0, 0.0))
  press_times(tab, "up", 1)
  for command in commands {
    before = appearance(tab)
    press_command(tab, command)
    expect appearance(tab) != before
    if tab.count(css("dialog")) > 0 { tab.press("escape") }
  }
}

test "whichever key is held down, its repeats switch nothing on or off" {
  set_time_limit(4m)
  tab = open_page()
  for command in commands {
    key = key_of(command)
    tab.key_down(key)
    pressed = tab.texts(css("[aria-pressed=true]"))
    tab.key_repeat(key)
    tab.key_up(key)
    expect tab.texts(css("[aria-pressed=true]")) == pressed
    tab.press("escape")
  }
}

test "the waiting bus can still be helped through after ten seconds of thought about a new road" {
  set_time_limit(4m)
  tab = open_page()
  wait(45s)
  tab.click("New road")
  wait(10s)
  expect date(tab) == "Year 2 | August" and funds(tab) == 83_000
  expect reading(tab, ".record") == "The bus got through in 1 of 1 summer."

  tab.click("Cancel")
  Hand.mouse.work_at(tab, spot_at(24.0, 0.0), held_for: 1s)
  expect becomes_true(8s, () => tab.is_visible("A bumpy ride. Fares bring in only $4,500."))
  expect reading(tab, ".record") == "The bus got through in 2 of 2 summers."
}

test "Escape from New road goes on at the pace that the world had" {
  set_time_limit(4m)
  tab = open_page()
  for (pace, month_later) in [("Pause", "July"), ("Fast forward", "August")] {
    tab.click(pace)
    tab.click("New road")
    wait(20s)
    expect date(tab) == "Year 1 | July"

    tab.press("escape")
    wait(200ms)
    expect reading(tab, ".date dd") == "July" and tab.attribute(pace, "aria-pressed") == "true"

    wait(2s)
    expect reading(tab, ".date dd") == month_later
  }
}

// A finger holds Gravel on the hollow as each key is pressed, since the crew has a time of its own.
test "whichever command opens a dialog, nothing happens behind it, and no time is made up after" {
  set_time_limit(16m)
  tab = open_page(:tablet)
  var dialogs = 0
  for command in commands {
    tab.reload()
    wait(200ms)
    Hand.finger.put_down(tab, spot_at(24.4, 0.0))
    wait(200ms)
    press_command(tab, command)
    if tab.count(css("dialog")) > 0 {
      dialogs += 1
      before = reading(tab, ".dashboard")
      wait(10s)
      expect reading(tab, ".dashboard") == before

      tab.press("escape")
      wait(200ms)
      expect reading(tab, ".date dd") == "July"
    }

    Hand.finger.lift(tab)
  }

  expect dialogs >= 3
}
