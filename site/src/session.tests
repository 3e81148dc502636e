import test_tabs { css, wait }
import ./page_helpers { open_phone, wedges_on_phone }

with test_tabs

test "a view that's following the bus stops as soon as a finger is down" {
  set_time_limit(4m)
  tab = open_phone()
  tab.click("Cooling pipe")
  wait(2s)
  pointed_at = wedges_on_phone(tab)
  tab.finger_down(css("canvas"), 195.0, 500.0)
  expect wedges_on_phone(tab) == pointed_at
}
