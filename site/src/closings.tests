import test_tabs { BrowserTab, becomes_true, css, wait }
import ./page_helpers {
  Hand, Pixel, center_of, ground_at, is_about, open_laptop, open_phone, settled_funds,
}

with test_tabs

fn double_click(tab: BrowserTab, pixel: Pixel, hand: Hand = :mouse) {
  hand.click(tab, pixel)
  wait(80ms)
  hand.click(tab, pixel)
}

test "a double click on the office's Back to the road buys nothing, so Z undoes the Fill now" {
  set_time_limit(4m)
  tab = open_laptop()
  for key in ["3", "o"] { tab.press(key) }
  tab.click("Fill now")
  filled = settled_funds(tab)
  expect is_about(filled, 59_150)

  double_click(tab, center_of(tab, "Back to the road"))
  expect settled_funds(tab) == filled and tab.count(css("dialog")) == 0

  tab.press("z")
  expect settled_funds(tab) == 75_000
}

test "a double click on Cancel or Start over, or to close the help, buys nothing" {
  set_time_limit(4m)
  tab = open_laptop()
  for (tool, key, button) in [
    ("3", "n", some("Cancel")),
    ("3", "?", some("Back to the road")),
    ("3", "?", none),
    ("1", "n", some("Start over")),
  ] {
    tab.press(tool)
    tab.press(key)
    double_click(tab, if button is some(label) { center_of(tab, label) } else { ground_at(2.0) })
    expect settled_funds(tab) == 75_000 and tab.count(css("dialog")) == 0
    wait(300ms)
  }
}

test "a double tap on Cancel buys nothing" {
  set_time_limit(4m)
  tab = open_phone()
  for key in ["p", "3", "n"] { tab.press(key) }
  double_click(tab, center_of(tab, "Cancel"), hand: :finger)
  expect settled_funds(tab) == 75_000 and tab.count(css("dialog")) == 0
}

test "a double click on a notice's × buys nothing" {
  set_time_limit(4m)
  tab = open_laptop()
  for key in ["p", "3"] { tab.press(key) }
  expect becomes_true(10s, () => tab.is_visible("A bumpy ride. Fares bring in only $4,000."))

  double_click(tab, center_of(tab, "Dismiss"))
  expect settled_funds(tab) == 79_000 and tab.count(css(".toast")) == 0
}

test "after Cancel, a press there that's soon buys nothing, and one that's later or elsewhere does" {
  set_time_limit(4m)
  tab = open_laptop()
  tab.press("3")
  for (delay, is_same_spot, held_for, funds) in [
    (400ms, true, 1s, 75_000),
    (700ms, true, 0s, 66_000),
    (200ms, false, 0s, 57_000),
  ] {
    tab.press("n")
    cancel = center_of(tab, "Cancel")
    Hand.mouse.click(tab, cancel)
    wait(delay)
    Hand.mouse.click(tab, if is_same_spot { cancel } else { ground_at(5.5) }, held_for: held_for)
    expect settled_funds(tab) == funds
  }
}

test "a click in the ground just after Escape sinks a pipe" {
  set_time_limit(4m)
  tab = open_laptop()
  for key in ["3", "o", "escape"] { tab.press(key) }
  wait(100ms)
  Hand.mouse.click(tab, ground_at(18.0))
  expect settled_funds(tab) == 66_000
}
