import test_tabs { BrowserTab, becomes_true, css, wait }
import ./commands
import ./page_helpers {
  Hand, Spot, center_of, funds, ground_at, is_about, open_paused, pause, pixel, press_command,
  resume,
}

with test_tabs

fn double_click(tab: BrowserTab, spot: Spot, hand: Hand = :mouse) {
  hand.click(tab, spot)
  wait(80ms)
  hand.click(tab, spot)
}

test "a double click on the office's Back to the road buys nothing, so Z undoes the Fill now" {
  set_time_limit(4m)
  tab = open_paused(:laptop)
  for key in ["3", "o"] { tab.press(key) }
  tab.click("Fill now")
  filled = funds(tab, after: 300ms)
  expect is_about(filled, 59_150)

  double_click(tab, center_of(tab, "Back to the road"))
  expect funds(tab, after: 300ms) == filled and tab.count(css("dialog")) == 0

  tab.press("z")
  expect funds(tab, after: 300ms) == 75_000
}

test "a double click on Cancel or Start over, or to close the help, buys nothing" {
  set_time_limit(4m)
  tab = open_paused(:laptop)
  for (tool, key, button) in [
    ("3", "n", some("Cancel")),
    ("3", "?", some("Back to the road")),
    ("3", "?", none),
    ("1", "n", some("Start over")),
  ] {
    tab.press(tool)
    tab.press(key)
    double_click(tab, if button is some(label) { center_of(tab, label) } else { ground_at(2.0) })
    expect funds(tab, after: 300ms) == 75_000 and tab.count(css("dialog")) == 0
    wait(300ms)
  }
}

test "a double tap on Cancel buys nothing" {
  set_time_limit(4m)
  tab = open_paused(:phone)
  for key in ["3", "n"] { tab.press(key) }
  double_click(tab, center_of(tab, "Cancel"), hand: :finger)
  expect funds(tab, after: 300ms) == 75_000 and tab.count(css("dialog")) == 0
}

test "a double click on a notice's × buys nothing" {
  set_time_limit(4m)
  tab = open_paused(:laptop)
  resume(tab)
  tab.press("3")
  expect becomes_true(10s, () => tab.is_visible("A bumpy ride. Fares bring in only $4,000."))

  double_click(tab, center_of(tab, "Dismiss"))
  expect funds(tab, after: 300ms) == 79_000 and tab.count(css(".toast")) == 0
}

test "after Cancel, a press there that's soon buys nothing, and one that's later or elsewhere does" {
  set_time_limit(4m)
  tab = open_paused(:laptop)
  tab.press("3")
  for (delay, is_same_spot, held_for, left) in [
    (400ms, true, 1s, 75_000),
    (700ms, true, 0s, 66_000),
    (200ms, false, 0s, 57_000),
  ] {
    tab.press("n")
    cancel = center_of(tab, "Cancel")
    Hand.mouse.click(tab, cancel)
    wait(delay)
    Hand.mouse.click(tab, if is_same_spot { cancel } else { ground_at(5.5) }, held_for: held_for)
    expect funds(tab, after: 300ms) == left
  }
}

test "a click in the ground just after Escape sinks a pipe" {
  set_time_limit(4m)
  tab = open_paused(:laptop)
  for key in ["3", "o", "escape"] { tab.press(key) }
  wait(100ms)
  Hand.mouse.click(tab, ground_at(18.0))
  expect funds(tab, after: 300ms) == 66_000
}

test "Space just after a click on Cancel sinks a pipe" {
  set_time_limit(4m)
  tab = open_paused(:laptop)
  for key in ["3", "right", "n"] { tab.press(key) }
  Hand.mouse.click(tab, center_of(tab, "Cancel"))
  for key in ["left", "space"] { tab.press(key) }
  expect funds(tab, after: 100ms) == 66_000
}

// Whether a press sinks a pipe. That's then undone, with its notice left to fade.
fn sinks_a_pipe(tab: BrowserTab, hand: Hand, spot: Spot, held_for: Duration = 0s) -> Bool {
  before = funds(tab)
  hand.click(tab, spot, held_for: held_for)
  spent = before - funds(tab, after: 300ms)
  expect spent is 0 | 9_000
  if spent > 0 { tab.press("z") }
  wait(600ms)
  spent > 0
}

// Each button of the open dialog, and a place outside it.
fn places_to_click(tab: BrowserTab) -> List<Spot> {
  buttons = tab.bounding_boxes(css("dialog button:enabled"))
  buttons.map(box => pixel(box.x + box.width / 2.0, box.y + box.height / 2.0)) + [ground_at(2.0)]
}

test "whichever dialog is open and wherever it's clicked, the next press there is idle just if that closed it" {
  set_time_limit(16m)
  tab = open_paused(:laptop)
  var closings = 0
  for command in commands.commands {
    press_command(tab, command)
    if tab.count(css("dialog")) == 0 { continue }

    places = places_to_click(tab)
    for hand in [Hand.mouse, :finger] {
      for spot in places {
        tab.reload()
        wait(200ms)
        pause(tab)
        tab.press("3")
        press_command(tab, command)
        hand.click(tab, spot)
        wait(100ms)
        has_closed = tab.count(css("dialog")) == 0
        if has_closed { closings += 1 } else { tab.press("escape") }
        expect sinks_a_pipe(tab, hand, spot) == not has_closed
      }
    }

    tab.press("escape")
  }

  expect closings >= 2 * 6
}

// Leaves one notice showing, and returns where its × is.
fn show_notice(tab: BrowserTab) -> Spot {
  while tab.count(css(".toast")) > 0 { tab.click(css(".toast:first-child button")) }
  expect sinks_a_pipe(tab, :mouse, ground_at(5.5))
  center_of(tab, "Dismiss")
}

test "a press after a closing is idle within 30 pixels and half a second, by any hand, however long" {
  set_time_limit(16m)
  tab = open_paused(:laptop)
  tab.press("3")
  for (closer, presser) in [(Hand.mouse, Hand.mouse), (:finger, :finger), (:mouse, :finger)] {
    for (dx, dy, delay, held_for, is_idle) in [
      (0.0, 0.0, 490ms, 1s, true),
      (0.0, 0.0, 510ms, 0s, false),
      (-20.0, 21.0, 10ms, 0s, true),
      (-22.0, 23.0, 10ms, 0s, false),
      (-29.0, 0.0, 300ms, 300ms, true),
      (0.0, 31.0, 300ms, 300ms, false),
    ] {
      cross = show_notice(tab)
      closer.click(tab, cross)
      wait(delay)
      expect sinks_a_pipe(tab, presser, cross.moved(dx, dy), held_for: held_for) == not is_idle
    }
  }
}

test "a closing isn't forgotten for a later one, nor for the notices that Start over removes" {
  set_time_limit(4m)
  tab = open_paused(:laptop)
  tab.press("3")
  cross = show_notice(tab)
  Hand.mouse.click(tab, cross)
  tab.press("n")
  tab.click("Cancel")
  expect not sinks_a_pipe(tab, :mouse, cross)

  _ = show_notice(tab)
  tab.press("n")
  start_over = center_of(tab, "Start over")
  Hand.mouse.click(tab, start_over)
  wait(200ms)
  expect tab.count(css(".toast")) == 0 and not sinks_a_pipe(tab, :mouse, start_over)
}

test "a key that closes a dialog, or a click that closes nothing, leaves the next press working" {
  set_time_limit(4m)
  tab = open_paused(:laptop)
  tab.press("3")

  // A browser reports Enter on a button as a click in the window's corner.
  tab.press("n")
  tab.press_in("Cancel", "enter")
  expect sinks_a_pipe(tab, :mouse, pixel(4.0, 4.0))

  for target in [css(".toast"), "Cooling pipe"] {
    box = tab.bounding_box(target)
    Hand.mouse.click(tab, pixel(box.x + 20.0, box.y + box.height - 5.0))
    expect sinks_a_pipe(tab, :mouse, pixel(box.x + 20.0, box.y + box.height + 10.0))
  }
}
