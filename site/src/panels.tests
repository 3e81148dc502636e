// What a press does on the words and the panels that lie over the picture.
import test_tabs { BrowserTab, css, wait }
import ./page_helpers {
  Hand, center_of, ground_at, open_laptop, open_phone, reading, settled_funds,
}

with test_tabs

test "a click on the advice or the scale buys nothing, and one on a label sinks a pipe" {
  set_time_limit(4m)
  tab = open_laptop()
  for key in ["3", "t"] { tab.press(key) }
  for (target, funds) in [(".advice", 75_000), (".heat-scale", 75_000), (".depth", 66_000)] {
    Hand.mouse.click(tab, center_of(tab, css(target)))
    expect settled_funds(tab) == funds
  }
}

test "a tap on the advice buys nothing" {
  set_time_limit(4m)
  tab = open_phone()
  for key in ["p", "3"] { tab.press(key) }
  Hand.finger.click(tab, center_of(tab, css(".advice")))
  expect settled_funds(tab) == 75_000
}

test "a stroke that began on the picture goes on across the advice" {
  set_time_limit(4m)
  tab = open_laptop()
  tab.press("2")
  (x, y) = center_of(tab, css(".advice"))
  Hand.mouse.put_down(tab, (ground_at(8.0).0, y))
  for along in [x, ground_at(28.0).0] { Hand.mouse.move_to(tab, (along, y)) }
  Hand.mouse.lift(tab)
  expect settled_funds(tab) == 43_500
}
