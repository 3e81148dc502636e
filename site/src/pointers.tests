// Which of several fingers and the mouse may work the tool.
import test_tabs { BrowserTab, css, wait }
import ./page_helpers { Hand, center_of, ground_at, open_laptop, settled_funds }

with test_tabs

test "a nudge of the mouse neither moves nor ends a finger's stroke" {
  set_time_limit(4m)
  tab = open_laptop()
  tab.press("2")
  (x, y) = ground_at(34.0)
  Hand.mouse.move_to(tab, (x, y))
  Hand.finger.put_down(tab, ground_at(2.0))
  expect settled_funds(tab) == 73_650

  for pixel in [(x + 1.0, y), center_of(tab, css(".dashboard"))] {
    Hand.mouse.move_to(tab, pixel)
    expect settled_funds(tab) == 73_650
  }

  Hand.finger.move_to(tab, ground_at(5.0))
  Hand.finger.lift(tab)
  expect settled_funds(tab) == 69_150
}
