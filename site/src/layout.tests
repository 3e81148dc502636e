// Whether the page and the office fit a small window.
import test_tabs { BrowserTab, css, wait }
import ./page_helpers {
  Device, build, funds, open_page, open_paused, pause, press_times, wait_for_date,
}

with test_tabs

test "the controls fit a phone" {
  set_time_limit(4m)
  tab = open_page()
  tab.resize(360, 740)
  tab.press("t")
  wait(200ms)
  boxes = tab.bounding_boxes(css(".panel"))
  expect boxes.size == 4
  for k, box in boxes {
    expect 0.0 <= box.x and box.x + box.width <= 360.0 and box.y + box.height <= 740.0
    expect not boxes[..k].any(other => other.overlaps(box))
  }
}

test "the controls keep clear of the advice on a small phone that's on its side" {
  set_time_limit(4m)
  tab = open_page()
  tab.resize(568, 320)
  tab.press("2")
  wait(200ms)
  controls = tab.bounding_box(css(".controls"))
  expect controls.x + controls.width <= 568.0
  expect not tab.bounding_boxes(css(".dashboard, .advice")).any(box => box.overlaps(controls))
}

fn expect_controls_to_fit(tab: BrowserTab, width: Int, height: Int) {
  tab.resize(width, height)
  wait(200ms)
  buttons = tab.bounding_boxes(css(".controls button, .tools button"))
  words = tab.bounding_boxes(css(".dashboard, .funds, .advice, .heat-scale, .toast"))
  expect buttons.size == 7 + 5
  for box in buttons + words {
    expect 0.0 <= box.x and box.x + box.width <= F64(width)
    expect 0.0 <= box.y and box.y + box.height <= F64(height)
  }

  expect not buttons.any(button => words.any(box => box.overlaps(button)))
  expect tab.bounding_box(css(".funds")).y == tab.bounding_box(css(".date")).y
}

// A touch screen has larger buttons, and Insulation has the longest advice.
test "every control fits a small window, clear of the funds and the advice, even with $103,000" {
  set_time_limit(32m)
  for device in [Device.desktop, :tablet] {
    tab = open_paused(device)
    windows = [(320, 568), (390, 780), (844, 390), (320, 480), (568, 320), (667, 375)]
    build(tab, "Insulation", 20.0)
    for key in ["z", "t"] { press_times(tab, key, 1) }
    expect tab.count(css(".toast")) == 1
    for (width, height) in windows { expect_controls_to_fit(tab, width, height) }

    tab.press("f")
    wait(53s)
    wait_for_date(tab, "Year 7 | February")
    pause(tab)
    wait(6s)
    expect funds(tab) == 103_000
    for (width, height) in windows { expect_controls_to_fit(tab, width, height) }
    tab.close()
  }
}

test "the office fits a phone" {
  set_time_limit(4m)
  tab = open_page()
  tab.resize(360, 740)
  tab.click("Road office")
  box = tab.bounding_box(css(".office"))
  expect 0.0 <= box.x and box.x + box.width <= 360.0 and box.y + box.height <= 740.0
  expect not tab.overflows_horizontally(css(".office"))
  expect not tab.overflows_horizontally(css(".books"))
}

test "the office's controls fit a window that's 320 pixels wide" {
  set_time_limit(4m)
  tab = open_page(:tablet)
  tab.resize(320, 568)
  tab.press("o")
  boxes = tab.bounding_boxes(css(".office, .office button, .office input"))
  expect boxes.size >= 7 and boxes.all(box => 0.0 <= box.x and box.x + box.width <= 320.0)
}
