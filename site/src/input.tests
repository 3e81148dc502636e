import test_tabs { BrowserTab, css, wait }
import ./page_helpers {
  color_at, drag, draw, funds, is_frozen_soil, is_ice, open_page, open_paused, pause, press_times,
  reading,
}

with test_tabs

test "two fingers zoom in, and then the Look tool drags the view without spending" {
  set_time_limit(4m)
  tab = open_page(:tablet)
  tab.click("Cooling pipe")

  // This doubles the size of the picture. The places below are named by what was there before.
  tab.finger_down(css("canvas"), 400.0, 300.0)
  wait(100ms)
  tab.finger_down(css("canvas"), 500.0, 300.0, finger: 2)
  tab.finger_move(css("canvas"), 350.0, 300.0)
  tab.finger_move(css("canvas"), 550.0, 300.0, finger: 2)
  tab.finger_up()
  tab.finger_up(finger: 2)
  draw(tab)
  expect is_ice(color_at(tab, 14.8, 4.0)) and is_frozen_soil(color_at(tab, 24.4, 7.0))

  tab.click("Look")
  drag(tab, (16.4, 2.0), (24.4, 2.0))
  draw(tab)
  expect is_ice(color_at(tab, 24.4, 7.0)) and funds(tab) == 75_000
}

test "a tap and a long press each sink one pipe" {
  set_time_limit(4m)
  tab = open_page(:tablet)
  tab.click("Cooling pipe")
  for (x, time) in [(200.0, 10ms), (600.0, 1s)] {
    tab.finger_down(css("canvas"), x, 380.0)
    wait(time)
    tab.finger_up()
    wait(300ms)
  }

  expect funds(tab) == 57_000
  expect reading(tab, ".advice").starts_with("Press in the ground")
}

test "the controls fit a phone" {
  set_time_limit(4m)
  tab = open_page()
  tab.resize(360, 740)
  tab.press("t")
  wait(200ms)
  boxes = tab.bounding_boxes(css(".panel"))
  expect boxes.size == 4
  for k, box in boxes {
    expect 0.0 <= box.x and box.x + box.width <= 360.0 and box.y + box.height <= 740.0
    expect not boxes[..k].any(other => other.overlaps(box))
  }
}

test "the controls keep clear of the advice on a small phone that's on its side" {
  set_time_limit(4m)
  tab = open_page()
  tab.resize(568, 320)
  tab.press("2")
  wait(200ms)
  controls = tab.bounding_box(css(".controls"))
  expect controls.x + controls.width <= 568.0
  expect not tab.bounding_boxes(css(".dashboard, .advice")).any(box => box.overlaps(controls))
}

test "random clicks and keys never break the page" {
  set_time_limit(4m)
  open_page().run_random_steps(40)
}

test "random clicks and keys that start in the office never break the page" {
  set_time_limit(4m)
  tab = open_page()
  tab.press("o")
  tab.run_random_steps(40)
}

test "a drag spends nothing more once Look has been chosen" {
  set_time_limit(4m)
  tab = open_page()
  tab.press("2")
  page_helpers.point_at(tab, 3.15, 0.0)
  tab.pointer_down()
  tab.press("5")
  page_helpers.point_at(tab, 15.0, 0.0)
  wait(200ms)
  expect funds(tab) == 73_650
}

// Each drag starts on level road, and goes on over a hollow that could take gravel or boards.
test "whichever tool is put down for whichever other, the drag that began with it does no more" {
  set_time_limit(16m)
  tab = open_paused()
  for held in 1..=5 {
    for chosen in 1..=5 {
      if chosen == held { continue }

      tab.press("{held}")
      page_helpers.point_at(tab, F64(chosen) * 2.0, 0.0)
      tab.pointer_down()
      wait(100ms)
      before = funds(tab)
      tab.press("{chosen}")
      page_helpers.point_at(tab, 24.4, 0.0)
      wait(100ms)
      tab.pointer_up()
      wait(100ms)
      expect funds(tab) == before
    }
  }
}

// A finger goes down, moves 3 m to the right after a while, and lifts after another.
fn swipe(tab: BrowserTab, from_pixel: F64, before_moving: Duration, after_moving: Duration) {
  tab.finger_down(css("canvas"), from_pixel, 380.0)
  wait(before_moving)
  tab.finger_move(css("canvas"), from_pixel + 75.0, 380.0)
  wait(after_moving)
  tab.finger_up()
  wait(300ms)
}

test "a finger that moves at once insulates all 13 columns that it passes" {
  set_time_limit(4m)
  tab = open_page(:tablet)
  tab.click("Insulation")
  swipe(tab, 78.0, 50ms, 300ms)
  expect funds(tab) == 69_150
}

test "however soon a finger moves or lifts, its stroke starts where it went down" {
  set_time_limit(4m)
  tab = open_paused(:tablet)
  var left = 75_000
  for k, (before_moving, after_moving) in [(10ms, 10ms), (100ms, 300ms), (300ms, 10ms)] {
    from_pixel = 78.0 + F64(k) * 225.0
    tab.press("2")
    swipe(tab, from_pixel, before_moving, after_moving)
    tab.press("3")
    swipe(tab, from_pixel, before_moving, after_moving)
    left -= 13 * 450 + 9_000

    // A second pipe is refused only if the first is there.
    drag(tab, (from_pixel / 25.0, 3.0), (from_pixel / 25.0, 3.0))
    expect reading(tab, ".advice") == "That's too near another pipe."
    expect funds(tab) == left
  }
}

// The crosshair starts in the middle of the window, and each press moves it by a 64th of that.
test "a player with only a keyboard fills the first hollow, and gets a smooth ride" {
  set_time_limit(4m)
  tab = open_page()
  press_times(tab, "right", 11)
  tab.key_down("space")
  wait(1s)
  tab.key_up("space")
  wait(7s)
  expect tab.attribute(css(".marks li"), "aria-label") == "Year 1: Smooth"
}

fn open_paused_in_winter() -> BrowserTab {
  tab = open_page()
  tab.press("f")
  wait(6s)
  pause(tab)
  tab
}

// Two windows play the same road. In each, a tool goes from 21.9 m to 24.2 m, at 3 m down.
test "each tool does from the keyboard just what it does from the mouse" {
  set_time_limit(16m)
  (by_mouse, by_keys) = (open_paused_in_winter(), open_paused_in_winter())
  press_times(by_keys, "down", 8)
  press_times(by_keys, "right", 11)

  // Look does nothing, and the second plow finds the snow gone.
  for key in ["5", "1", "2", "3", "4", "4"] {
    by_mouse.press(key)
    drag(by_mouse, (21.96, 3.0), (24.2, 3.0), time: 1s)

    by_keys.press(key)
    press_times(by_keys, "left", 4)
    by_keys.key_down("space")
    by_keys.key_repeat("space")
    press_times(by_keys, "right", 4)
    wait(1s)
    by_keys.key_up("space")
    wait(100ms)
    expect funds(by_keys) == funds(by_mouse)
    expect reading(by_keys, ".advice") == reading(by_mouse, ".advice")
  }

  for tab in [by_mouse, by_keys] { tab.press("t") }
  expect reading(by_keys, ".heat-scale strong") == reading(by_mouse, ".heat-scale strong")
}

test "Space spends nothing before the crosshair shows, nor once a dialog or the mouse takes over" {
  set_time_limit(4m)
  tab = open_page()
  tab.press("2")
  tab.focus(css("canvas"))
  tab.press("space")
  wait(100ms)
  expect funds(tab) == 75_000 and tab.count(css(".crosshair")) == 1

  // Space is let go in the help, where the canvas doesn't hear it.
  tab.key_down("space")
  tab.press("?")
  tab.key_up("space")
  tab.press("escape")
  press_times(tab, "right", 5)
  expect funds(tab) == 73_650

  tab.key_down("space")
  page_helpers.point_at(tab, 2.0, 0.0)
  wait(100ms)
  expect funds(tab) == 72_300 and tab.count(css(".crosshair")) == 0
}

test "the keys zoom in, and the view moves when the crosshair reaches its edge" {
  set_time_limit(4m)
  tab = open_paused()

  // This nearly doubles the size of the picture. Places are named by what was there before.
  press_times(tab, "+", 3)
  draw(tab)
  expect is_ice(color_at(tab, 14.8, 4.0)) and is_frozen_soil(color_at(tab, 24.4, 7.0))

  // The wedge that's 24.4 m along comes to the middle.
  press_times(tab, "right", 31 + 22)
  draw(tab)
  expect is_ice(color_at(tab, 18.0, 7.0)) and is_frozen_soil(color_at(tab, 14.0, 7.0))

  press_times(tab, "-", 3)
  draw(tab)
  expect is_ice(color_at(tab, 24.4, 4.0)) and is_frozen_soil(color_at(tab, 2.0, 3.0))
}
