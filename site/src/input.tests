import test_tabs { BrowserTab, css, wait }
import ./page_helpers {
  Hand, color_at, draw, funds, ground_at, is_frozen_soil, is_ice, open_page, open_paused, pause,
  press_times, reading, spot_at,
}

with test_tabs

test "two fingers zoom in, and then the Look tool drags the view without spending" {
  set_time_limit(4m)
  tab = open_page(:tablet)
  tab.click("Cooling pipe")

  // This doubles the size of the picture. The places below are named by what was there before.
  Hand.finger.put_down(tab, spot_at(16.0, 0.0))
  wait(100ms)
  Hand.second_finger.put_down(tab, spot_at(20.0, 0.0))
  Hand.finger.move_to(tab, spot_at(14.0, 0.0))
  Hand.second_finger.move_to(tab, spot_at(22.0, 0.0))
  for hand in [Hand.finger, :second_finger] { hand.lift(tab) }
  draw(tab)
  expect is_ice(color_at(tab, 14.8, 4.0)) and is_frozen_soil(color_at(tab, 24.4, 7.0))

  tab.click("Look")
  Hand.mouse.drag(tab, spot_at(16.4, 2.0), spot_at(24.4, 2.0))
  draw(tab)
  expect is_ice(color_at(tab, 24.4, 7.0)) and funds(tab) == 75_000
}

test "a tap and a long press each sink one pipe" {
  set_time_limit(4m)
  tab = open_page(:tablet)
  tab.click("Cooling pipe")
  for (x, time) in [(8.0, 10ms), (24.0, 1s)] {
    Hand.finger.click(tab, spot_at(x, 3.2), held_for: time)
    wait(300ms)
  }

  expect funds(tab) == 57_000
  expect reading(tab, ".advice").starts_with("Press in the ground")
}

test "random clicks and keys never break the page" {
  set_time_limit(4m)
  open_page().run_random_steps(40)
}

test "random clicks and keys that start in the office never break the page" {
  set_time_limit(4m)
  tab = open_page()
  tab.press("o")
  tab.run_random_steps(40)
}

test "a drag spends nothing more once Look has been chosen" {
  set_time_limit(4m)
  tab = open_page()
  tab.press("2")
  Hand.mouse.put_down(tab, spot_at(3.15, 0.0))
  tab.press("5")
  Hand.mouse.move_to(tab, spot_at(15.0, 0.0))
  wait(200ms)
  expect funds(tab) == 73_650
}

// Each drag starts on level road, and goes on over a hollow that could take gravel or boards.
test "whichever tool is put down for whichever other, the drag that began with it does no more" {
  set_time_limit(16m)
  tab = open_paused()
  for held in 1..=5 {
    for chosen in 1..=5 {
      if chosen == held { continue }

      tab.press("{held}")
      Hand.mouse.put_down(tab, spot_at(F64(chosen) * 2.0, 0.0))
      wait(100ms)
      before = funds(tab)
      tab.press("{chosen}")
      Hand.mouse.move_to(tab, spot_at(24.4, 0.0))
      wait(100ms)
      Hand.mouse.lift(tab)
      wait(100ms)
      expect funds(tab) == before
    }
  }
}

test "a finger that moves at once insulates all 13 columns that it passes" {
  set_time_limit(4m)
  tab = open_page(:tablet)
  tab.click("Insulation")
  Hand.finger.drag(tab, spot_at(3.12, 3.2), spot_at(6.12, 3.2), delay: 50ms, held_for: 300ms)
  expect funds(tab, after: 300ms) == 69_150
}

test "however soon a finger moves or lifts, its stroke starts where it went down" {
  set_time_limit(4m)
  tab = open_paused(:tablet)
  var left = 75_000
  for k, (delay, held_for) in [(10ms, 10ms), (100ms, 300ms), (300ms, 10ms)] {
    x = 3.12 + F64(k) * 9.0
    for key in ["2", "3"] {
      tab.press(key)
      Hand.finger.drag(
        tab,
        spot_at(x, 3.2),
        spot_at(x + 3.0, 3.2),
        delay: delay,
        held_for: held_for,
      )
      wait(200ms)
    }

    left -= 13 * 450 + 9_000

    // A second pipe is refused only if the first is there.
    Hand.mouse.work_at(tab, spot_at(x, 3.0))
    expect reading(tab, ".advice") == "That's too near another pipe."
    expect funds(tab) == left
  }
}

// The crosshair starts in the middle of the window, and each press moves it by a 64th of that.
test "a player with only a keyboard fills the first hollow, and gets a smooth ride" {
  set_time_limit(4m)
  tab = open_page()
  press_times(tab, "right", 11)
  tab.key_down("space")
  wait(1s)
  tab.key_up("space")
  wait(7s)
  expect tab.attribute(css(".marks li"), "aria-label") == "Year 1: Smooth"
}

fn open_paused_in_winter() -> BrowserTab {
  tab = open_page()
  tab.press("f")
  wait(6s)
  pause(tab)
  tab
}

// Two windows play the same road. In each, a tool goes from 21.9 m to 24.2 m, at 3 m down.
test "each tool does from the keyboard just what it does from the mouse" {
  set_time_limit(16m)
  (by_mouse, by_keys) = (open_paused_in_winter(), open_paused_in_winter())
  press_times(by_keys, "down", 8)
  press_times(by_keys, "right", 11)

  // Look does nothing, and the second plow finds the snow gone.
  for key in ["5", "1", "2", "3", "4", "4"] {
    by_mouse.press(key)
    Hand.mouse.drag(by_mouse, spot_at(21.96, 3.0), spot_at(24.2, 3.0), held_for: 1s)

    by_keys.press(key)
    press_times(by_keys, "left", 4)
    by_keys.key_down("space")
    by_keys.key_repeat("space")
    press_times(by_keys, "right", 4)
    wait(1s)
    by_keys.key_up("space")
    wait(100ms)
    expect funds(by_keys) == funds(by_mouse)
    expect reading(by_keys, ".advice") == reading(by_mouse, ".advice")
  }

  for tab in [by_mouse, by_keys] { tab.press("t") }
  expect reading(by_keys, ".heat-scale strong") == reading(by_mouse, ".heat-scale strong")
}

test "Space spends nothing before the crosshair shows, nor once a dialog or the mouse takes over" {
  set_time_limit(4m)
  tab = open_page()
  tab.press("2")
  tab.focus(css("canvas"))
  tab.press("space")
  wait(100ms)
  expect funds(tab) == 75_000 and tab.count(css(".crosshair")) == 1

  // Space is let go in the help, where the canvas doesn't hear it.
  tab.key_down("space")
  tab.press("?")
  tab.key_up("space")
  tab.press("escape")
  press_times(tab, "right", 5)
  expect funds(tab) == 73_650

  tab.key_down("space")
  Hand.mouse.move_to(tab, spot_at(2.0, 0.0))
  wait(100ms)
  expect funds(tab) == 72_300 and tab.count(css(".crosshair")) == 0
}

test "the arrows carry Space's stroke along, unless a zoom has ended it" {
  set_time_limit(4m)
  for (zooms, left) in [(false, 69_150), (true, 73_650)] {
    tab = open_paused(:laptop)
    for key in ["2", "right"] { tab.press(key) }
    tab.key_down("space")
    expect funds(tab, after: 100ms) == 73_650

    if zooms { press_times(tab, "+", 1) }
    press_times(tab, "right", 5)
    expect funds(tab) == left
    tab.close()
  }
}

test "an arrow key ends the mouse's stroke, which can then be undone" {
  set_time_limit(4m)
  tab = open_paused(:laptop)
  tab.press("2")
  Hand.mouse.put_down(tab, ground_at(2.0))
  expect funds(tab, after: 100ms) == 73_650

  tab.press("right")
  Hand.mouse.move_to(tab, ground_at(15.0))
  Hand.mouse.lift(tab)
  expect funds(tab, after: 100ms) == 73_650

  tab.press("z")
  expect funds(tab, after: 100ms) == 75_000
}

test "the keys zoom in, and the view moves when the crosshair reaches its edge" {
  set_time_limit(4m)
  tab = open_paused()

  // This nearly doubles the size of the picture. Places are named by what was there before.
  press_times(tab, "+", 3)
  draw(tab)
  expect is_ice(color_at(tab, 14.8, 4.0)) and is_frozen_soil(color_at(tab, 24.4, 7.0))

  // The wedge that's 24.4 m along comes to the middle.
  press_times(tab, "right", 31 + 22)
  draw(tab)
  expect is_ice(color_at(tab, 18.0, 7.0)) and is_frozen_soil(color_at(tab, 14.0, 7.0))

  press_times(tab, "-", 3)
  draw(tab)
  expect is_ice(color_at(tab, 24.4, 4.0)) and is_frozen_soil(color_at(tab, 2.0, 3.0))
}
