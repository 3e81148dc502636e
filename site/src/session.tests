import test_tabs { BrowserTab, css, wait }
import ./page_helpers { open_phone, wedges_on_phone }

with test_tabs

test "a view that's following the bus stops as soon as a finger is down" {
  set_time_limit(4m)
  tab = open_phone()
  tab.click("Cooling pipe")
  wait(2s)
  pointed_at = wedges_on_phone(tab)
  tab.finger_down(css("canvas"), 60.0, 500.0)
  expect wedges_on_phone(tab) == pointed_at
}

type Hold = finger | mouse | space | mouse_on_panel

fn Hold.begin(self, tab: BrowserTab) {
  match self {
    :finger => tab.finger_down(css("canvas"), 195.0, 390.0)
    :mouse => {
      tab.point_at(css("canvas"), 195.0, 390.0)
      tab.pointer_down()
    }
    :space => {
      tab.focus(css("canvas"))
      tab.key_down("space")
    }
    :mouse_on_panel => {
      tab.hover(css(".dashboard"))
      tab.pointer_down()
    }
  }
}

fn Hold.end(self, tab: BrowserTab) {
  match self {
    :finger => tab.finger_up()
    :mouse | :mouse_on_panel => tab.pointer_up()
    :space => tab.key_up("space")
  }
}

// Look starts no stroke, so only the press itself can stop the view.
test "whatever is held down, the view stands still until it's let go" {
  set_time_limit(8m)
  tab = open_phone()
  tab.click("Look")
  for hold in Hold.all {
    pointed_at = wedges_on_phone(tab)
    hold.begin(tab)
    expect wedges_on_phone(tab) == pointed_at

    hold.end(tab)
    expect wedges_on_phone(tab) != pointed_at
  }
}

test "a press that ends in a dialog doesn't hold the view for good" {
  set_time_limit(8m)
  tab = open_phone()
  tab.click("Look")
  for hold in Hold.all {
    hold.begin(tab)
    pointed_at = wedges_on_phone(tab)
    tab.press("?")
    hold.end(tab)
    tab.press("escape")
    expect wedges_on_phone(tab) != pointed_at
  }
}
